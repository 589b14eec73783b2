// What accepted records register, and which taps are recognized.
import ../main { with_server }
import ../samples { inspection, survey_of, tap, village, water_system }
import ./helpers {
  add_device, admin, column, id_at, registered, registered_codes, statuses, upload,
}

with main

test "accepted records are registered, and point to each other by permanent ids" {
  with_server(() => {
    phone = add_device("phone")
    reply = upload(phone, survey_of("k-1") + [village("v2"), water_system("s2", "v3")])
    [_, tap_id, system_id, village_id, other_id] =
      [0, 1, 2, 3, 4].map(index => id_at(reply, index)) else panic("five ids")
    expect registered() == [2, 1, 1, 1]

    expect phone.get("/taps?village_id={village_id}").json_at("items.0")
      == """
        \{"id":"{tap_id}","village_id":"{village_id}","water_system_id":"{system_id}",
        "code":"K1","latitude":28.000000,"longitude":84.000000}
        """.replace("\n", "")
    expect phone.get("/water-systems?village_id={village_id}").text_at("items.0.id") == system_id
    expect phone.get("/inspections?tap_id={tap_id}").text_at("items.0.condition") == "working"
    expect phone.get("/taps?village_id={other_id}").int_at("items.size") == 0
    expect phone.get("/water-systems?village_id={other_id}").int_at("items.size") == 0
    expect phone.get("/inspections?tap_id={other_id}").int_at("items.size") == 0
  })
}

test "each value is registered as it was sent" {
  with_server(() => {
    phone = add_device("phone")
    _ = upload(phone, [
      `{"temp_id":"v","kind":"village","name":"Sikles","district":"Kaski","households":120}`,
      water_system("s", "v", source: "borehole"),
      tap("t", "v", "s", "K1", latitude: 28.376543),
      inspection("i", "t", on_day: "2026-12-31").replace(`"working"`, `"leaking","notes":"Drips"`),
    ])

    for (list, field, value) in [
      ("villages", "name", `"Sikles"`),
      ("villages", "district", `"Kaski"`),
      ("villages", "households", "120"),
      ("water-systems", "name", `"Upper"`),
      ("water-systems", "source", `"borehole"`),
      ("taps", "code", `"K1"`),
      ("taps", "latitude", "28.376543"),
      ("taps", "longitude", "84.000000"),
      ("inspections", "inspected_on", `"2026-12-31"`),
      ("inspections", "condition", `"leaking"`),
      ("inspections", "notes", `"Drips"`),
    ] {
      expect phone.get("/{list}").json_at("items.0.{field}") == value
    }
  })
}

test "any device can refer to a permanent id, if it's registered as the right kind" {
  with_server(() => {
    village_id = id_at(upload(add_device("phone"), [village("v")]), 0)
    reply = upload(add_device("tablet"), [
      water_system("good", village_id),
      water_system("unknown", "7b0c3a1e-52f4-4c8e-9d67-0a1b2c3d4e5f"),
      inspection("wrong-kind", village_id),
    ])
    expect statuses(reply) == "accepted held held"
    expect reply.text_at("records.1.problems.0.message") == "isn't a registered id"
    expect reply.text_at("records.2.problems.0.message") == "refers to a record of kind village"
  })
}

test "a tap that two devices record is registered once, with both inspections" {
  with_server(() => {
    first = upload(add_device("phone"), survey_of("KV-17"))
    second = upload(add_device("tablet"), survey_of("kv १७"))
    id = id_at(first, 1)
    expect id_at(second, 1) == id
    expect column(first, "records", "recognized") == "false false false false"
    expect column(second, "records", "recognized") == "false true false false"
    expect registered() == [2, 2, 1, 2]
    expect admin().get("/inspections?tap_id={id}").int_at("items.size") == 2
  })
}

test "a registered code at another place is held, and isn't merged" {
  with_server(() => {
    phone = add_device("phone")
    _ = upload(phone, survey_of("K1"))
    reply = upload(phone, [tap("far", "v", "s", "K1", latitude: 28.1), inspection("i2", "far")])
    expect statuses(reply) == "held held"
    expect reply.text_at("records.0.problems.0.message").contains("over 100 m away at 28.0")
  })
}

test "neighbors whose codes differ in a break between digits are two taps" {
  with_server(() => {
    parents = [village("v"), water_system("s", "v")]
    first = upload(
      add_device("phone"),
      [
        tap("a", "v", "s", "W1-12"),
        tap("b", "v", "s", "W11-2", latitude: 28.0005),
        tap("c", "v", "s", "kv-017"),
      ] + parents,
    )
    expect column(first, "records", "recognized") == "false false false false false"

    second = upload(
      add_device("tablet"),
      [tap("a", "v", "s", "w 1 - १२"), tap("b", "v", "s", "W112"), tap("c", "v", "s", "KV 017")]
        + parents,
    )
    expect column(second, "records", "recognized") == "true false true false false"
    expect id_at(second, 0) == id_at(first, 0)
    expect registered_codes() == ["KV017", "W1-12", "W11-2", "W112"]
  })
}
