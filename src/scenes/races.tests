// Callers who act at the same time, and requests that meet a crash or lose their replies.
import json
import tasks
import server/scenarios { becomes_true, wait }
import ../main { with_server }
import ../samples { practice_survey, survey_of, tap, village, water_system }
import ./helpers {
  add_device, add_tap, admin, column, discard, discard_losing, expect_conflict, four_villages,
  id_at, listed, merge, registered, repair_district, show, supply, upload, with_key,
}

with main

test "a parent and its children that arrive at once don't miss each other" {
  with_server(() => {
    (phone, records) = (add_device("phone"), survey_of("K1"))
    parts = [copy records[..3], copy records[3..]]
    simulate(only: [], () => { _ = tasks.map_index(2, i => upload(phone, parts[i])) })
    expect registered() == [1, 1, 1, 1]
  })
}

test "a batch that's sent twice at once, as another device sends its tap, registers that once" {
  with_server(() => {
    phone = add_device("phone")
    devices = [copy phone, phone, add_device("tablet")]
    replies = simulate(only: [], () => tasks.map_index(3, i => upload(devices[i], survey_of("K1"))))
    expect replies.all(reply => id_at(reply, 1) == id_at(replies[0], 1))
    expect registered() == [2, 2, 1, 2]
  })
}

test "of two repairs at once only one is saved, and it releases a child that arrives with them" {
  with_server(() => {
    phone = add_device("phone")
    _ = upload(phone, [village("v", name: "")])
    codes = simulate(only: [], () => tasks.map_index(3, i => {
      if i == 2 { return upload(phone, [water_system("s", "v")]).status() }
      admin()
        .patch("/devices/2/records/v", json.object().text("name", "Name {i}").finish())
        .status()
    }))

    expect codes.sorted() == [200, 200, 409] and registered() == [1, 1, 0, 0]
    expect admin().get("/villages").text_at("items.0.name") == "Name {codes.find(200) else -1}"
  })
}

test "a parent that's supplied just as the device's own copy arrives is stored once" {
  with_server(() => {
    phone = add_device("phone")
    _ = upload(phone, [water_system("s", "v")])
    (supplied, uploaded) = simulate(
      only: [],
      () => tasks.all(
        () => supply("v", village("v", name: "Supplied")),
        () => upload(phone, [village("v", name: "Uploaded")]),
      ),
    )

    name = admin().get("/villages").text_at("items.0.name")
    expect (supplied.status(), uploaded.text_at("records.0.upload"), name) is (
      201,
      "conflict",
      "Supplied",
    ) | (409, "new", "Uploaded")
    expect registered() == [1, 1, 0, 0]
  })
}

test "of two devices that send one code from far apart at once, one is accepted and one held" {
  with_server(() => {
    devices = [add_device("phone"), add_device("tablet")]
    replies = simulate(only: [], () => tasks.map_index(2, i => {
      sent = tap("t", "v", "s", "K1", latitude: 28.0 + F64(i))
      upload(devices[i], [sent, water_system("s", "v"), village("v")])
    }))

    expect replies.map(reply => reply.text_at("records.0.status")).sorted() == ["accepted", "held"]
    expect registered() == [2, 2, 1, 0]
  })
}

test "whatever fails, a batch is saved whole or not at all, and sending it again is safe" {
  set_time_limit(5m)
  with_server(() => {
    phone = add_device("phone")
    first = simulate(() => upload(phone, survey_of("K1")))
    expect becomes_true(1m, () => phone.get("/records").end is :status(200))
    saved = phone.get("/records").int_at("items.size")
    expect saved == 0 and registered() == [0, 0, 0, 0]
      or saved == 4 and registered() == [1, 1, 1, 1]

    again = upload(phone, survey_of("K1"))
    expect registered() == [1, 1, 1, 1]
    if first.end is :status(200) {
      expect column(again, "records", "id") == column(first, "records", "id")
    }
  })
}

test "a repair's retry shows what it released, even if the reply was lost" {
  with_server(() => {
    _ = upload(add_device("phone"), survey_of("K1", name: ""))
    (sita, name) = (with_key("k"), `{"name":"Sikles"}`)
    _ = simulate(only: [:lost_reply], () => sita.patch("/devices/2/records/v", name))
    expect column(sita.patch("/devices/2/records/v", name), "released", "temp_id") == "v s t i"
  })
}

test "of two opposite merges at once one is made, and an upload under both ids is all kept" {
  with_server(() => {
    (x, y, _, _) = four_villages()
    tablet = add_device("tablet")
    systems = List.filled_by(100, n => water_system("s{n}", if n < 50 { x } else { y }))
    replies = simulate(only: [], () => tasks.map_index(3, i => match i {
      0 => merge("villages", x, y)
      1 => merge("villages", y, x)
      else => upload(tablet, systems)
    }))

    done = replies[..2].find_where(reply => reply.status() == 200) else panic("neither was made")
    expect_conflict(replies[1 - done], "same_entry")
    kept = replies[done].text_at("into")
    expect listed("/villages", "id").filter(id => id == x or id == y) == [kept]
    expect listed("/water-systems", "village_id") == List.filled(100, kept)
  })
}

test "three merges in a ring at once leave one entry, which every id leads to" {
  with_server(() => {
    (p, q, r, s) = four_villages()
    ring = [p, q, r]
    codes = simulate(only: [], () => {
      tasks.map_index(3, i => merge("villages", ring[i], ring[(i + 1) % 3]).status())
    })

    expect codes.sorted() == [200, 200, 409]
    left = listed("/villages", "id").filter(id => id != s)
    expect left.size == 1 and listed("/merges", "into") == left + left
  })
}

test "a tap that arrives just as its code's tap is merged isn't left held" {
  with_server(() => {
    (kept, duplicate) = (add_tap("KV-017", 28.0), add_tap("KV-17", 28.0008))
    phone = add_device("phone")
    (merged, uploaded) = simulate(
      only: [],
      () => tasks.all(
        () => merge("taps", duplicate, kept),
        () => upload(phone, survey_of("KV-17", latitude: 27.9995)),
      ),
    )

    expect (uploaded.text_at("records.1.status"), merged.int_at("released.size")) is ("held", 2)
      | ("accepted", 0)
    expect listed("/inspections", "tap_id") == List.filled(3, kept)
  })
}

test "whatever fails, a merge is saved whole or not at all, and its retry shows what it released" {
  set_time_limit(5m)
  with_server(() => {
    (kept, duplicate) = (add_tap("KV-017", 28.0), add_tap("KV-17", 28.0008))
    _ = upload(add_device("phone"), survey_of("KV-17", latitude: 27.9995))
    sita = with_key("k")
    _ = simulate(() => merge("taps", duplicate, kept, by: sita))
    expect becomes_true(1m, () => admin().get("/merges").end is :status(200))
    expect registered() == [3, 3, 2, 2] or registered() == [3, 3, 1, 3]

    expect column(merge("taps", duplicate, kept, by: sita), "released", "temp_id") == "t i"
    expect registered() == [3, 3, 1, 3] and listed("/merges", "id") == [duplicate]
  })
}

test "a discard that races a repair either comes too late, or leaves nothing accepted" {
  with_server(() => {
    _ = upload(add_device("phone"), practice_survey())
    (discarded, repaired) =
      simulate(only: [], () => tasks.all(() => discard("v"), () => repair_district("v")))
    expect (discarded.status(), repaired.status(), listed("/records", "status").join(" ")) is (
      409,
      200,
      "accepted accepted accepted",
    ) | (204, 404, "held held")
    expect registered() == if repaired.status() == 200 { [1, 1, 1, 0] } else { [0, 0, 0, 0] }
  })
}

test "a discard that races the upload of a parent never costs an accepted record" {
  with_server(() => {
    phone = add_device("phone")
    _ = upload(phone, [water_system("s", "v")])
    (discarded, uploaded) =
      simulate(only: [], () => tasks.all(() => discard("s"), () => upload(phone, [village("v")])))
    expect (discarded.status(), uploaded.int_at("released.size"), show("s").status()) is (
      409,
      1,
      200,
    ) | (204, 0, 404)
  })
}

test "a discard that races the upload of a correction never takes more than was agreed" {
  seen = each(0, 1)
  with_server(() => {
    (phone, correction) = (add_device("phone"), village("v", name: "Ghandruk"))
    _ = upload(phone, [village("v", name: ""), village("v", name: "-")][..=seen])
    (discarded, uploaded) = simulate(
      only: [],
      () => tasks.all(() => discard_losing(seen, "v"), () => upload(phone, [correction])),
    )

    kept = listed("/conflicts", "content.name") + listed("/villages", "name")
    expect kept.has("Ghandruk")
    expect (discarded.status(), uploaded.text_at("records.0.upload")) is (204, "new")
      | (409, "conflict")
  })
}

test "of two discards at once one is made, and a batch that's repeated meanwhile adds nothing" {
  with_server(() => {
    (phone, records) = (add_device("phone"), [village("v", name: ""), village("v", name: "-")])
    _ = upload(phone, records)
    codes = simulate(only: [], () => tasks.map_index(3, i => {
      if i == 2 { upload(phone, records).status() } else { discard_losing(1, "v").status() }
    }))

    expect codes.sorted() == [200, 204, 404]
    expect listed("/records", "temp_id") == [] and listed("/conflicts", "temp_id") == []
  })
}

test "whatever fails, a discard is saved whole or not at all, and its retry gets 204" {
  set_time_limit(5m)
  with_server(() => {
    (phone, records) = (add_device("phone"), [village("v", name: ""), village("v", name: "-")])
    _ = upload(phone, records)
    _ = simulate(() => discard_losing(1, "v", by: with_key("k")))

    // That's the route's time limit. A retry gets 503 while a stalled request has its key.
    wait(2m)
    expect becomes_true(1m, () => admin().get("/records").end is :status(200))
    expect listed("/records", "temp_id") == listed("/conflicts", "temp_id")

    expect discard_losing(1, "v", by: with_key("k")).status() == 204
    expect column(upload(phone, records), "rejected", "index") == "0 1"
    expect listed("/records", "temp_id") == [] and listed("/conflicts", "temp_id") == []
  })
}
