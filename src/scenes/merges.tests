// Merging what was registered twice, and finding it.
import json
import uuid
import server/scenarios { TestClient, anonymous, move_clock }
import ../main { with_server }
import ../samples { inspection, survey_of, tap, village, water_system, with_households }
import ./helpers {
  add_account, add_device, add_tap, admin, all_lists, column, expect_conflict, expect_merged,
  four_villages, id_at, listed, merge, show, statuses, suggestion, suggestions, upload, with_key,
}

with main

// Two devices have each registered Sikles and its system, and the second's K4 is held.
data Twins { tablet: TestClient, batch: List<Text>, va: Text, sa: Text, vb: Text, sb: Text }

fn upload_twins() -> Twins {
  first = upload(add_device("phone"), [
    with_households(village("v"), "80"),
    water_system("s", "v"),
    tap("k1", "v", "s", "K1"),
    tap("k2", "v", "s", "K2"),
  ])

  tablet = add_device("tablet")
  batch = [
    with_households(village("v", name: "SIKLES"), "95"),
    water_system("s", "v").replace("Upper", "upper"),
    tap("k2", "v", "s", "K2"),
    tap("k3", "v", "s", "K3"),
    tap("k4", "v", "s", "K4", latitude: 0.0),
  ]

  second = upload(tablet, batch)
  expect statuses(second) == "accepted accepted accepted accepted held"
  Twins {
    tablet,
    batch,
    va: id_at(first, 0),
    sa: id_at(first, 1),
    vb: id_at(second, 0),
    sb: id_at(second, 1),
  }
}

// ## Merges

test "a merged village or system leaves its list, and what's under it moves to the kept one" {
  with_server(() => {
    Twins { va, sa, vb, sb, .. } = upload_twins()
    expect_merged(merge("villages", vb, va), vb, va)
    expect listed("/villages", "id") == [va] and listed("/villages", "households") == ["80"]
    for id in [va, vb] {
      expect listed("/taps?village_id={id}", "code").sorted() == ["K1", "K2", "K3"]
      expect listed("/taps?village_id={id}", "village_id") == [va, va, va]
      expect listed("/water-systems?village_id={id}", "village_id") == [va, va]
    }

    expect_merged(merge("water-systems", sb, sa), sb, sa)
    expect listed("/water-systems", "id") == [sa] and listed("/water-systems", "name") == ["Upper"]
    expect listed("/taps", "water_system_id") == [sa, sa, sa]
  })
}

test "a system can be merged into another village's, and its taps stay in their own" {
  with_server(() => {
    Twins { va, sa, vb, sb, .. } = upload_twins()
    expect_merged(merge("water-systems", sb, sa), sb, sa)
    expect listed("/water-systems", "village_id") == [va]
    expect listed("/water-systems?village_id={vb}", "id") == []
    expect listed("/taps?village_id={vb}", "water_system_id") == [sa]
  })
}

test "old ids go on working after a merge" {
  with_server(() => {
    Twins { tablet, batch, va, sa, vb, sb } = upload_twins()
    expect_merged(merge("villages", vb, va), vb, va)
    expect_merged(merge("water-systems", sb, sa), sb, sa)

    again = upload(tablet, batch)
    expect column(again, "records", "upload") == "repeat repeat repeat repeat repeat"
    expect id_at(again, 0) == vb and again.text_at("records.0.merged_into") == va
    expect again.json_at("records.2.merged_into") == "null"

    expect statuses(upload(tablet, [tap("k5", "v", "s", "K5")])) == "accepted"
    expect statuses(upload(add_device("third"), [tap("k6", vb, sb, "K6")])) == "accepted"
    repair = admin().patch("/devices/3/records/k4", `{"latitude":28}`)
    expect repair.text_at("record.status") == "accepted"
    expect listed("/taps", "village_id") == List.filled(6, va)
    expect listed("/taps", "water_system_id") == List.filled(6, sa)
    expect suggestions() == []
  })
}

test "an id follows later merges, and can't be merged elsewhere or into itself" {
  with_server(() => {
    (p, q, r, s) = four_villages()
    expect_merged(merge("villages", p, q), p, q)
    expect_merged(merge("villages", q, r), q, r)
    expect listed("/merges", "id") == [p, q] and listed("/merges", "into") == [r, r]

    before = admin().get("/merges").body
    expect_merged(merge("villages", p, q), p, r)
    expect_merged(merge("villages", p, p), p, r)
    expect_conflict(merge("villages", p, s), "already_merged")
    expect_conflict(merge("villages", r, p), "same_entry")
    expect_conflict(merge("villages", r, r), "same_entry")
    expect admin().get("/merges").body == before

    expect_merged(merge("villages", s, p), s, r)
    expect listed("/villages", "id") == [r]
  })
}

test "any account can page through the merges, and see who made each and when" {
  with_server(() => {
    Twins { tablet, va, sa, vb, sb, .. } = upload_twins()
    expect_merged(merge("water-systems", sb, sa, by: add_account("sita", "coordinator")), sb, sa)
    move_clock(24h)
    expect_merged(merge("villages", vb, va), vb, va)

    first = tablet.get("/merges?limit=1")
    second = tablet.get("/merges?limit=1&after={first.text_at("next")}")
    for (page, id, kind, into, by, day) in [
      (first, sb, "water_system", sa, 4, "2027-03-01"),
      (second, vb, "village", va, 1, "2027-03-02"),
    ] {
      at = page.text_at("items.0.merged_at")
      item = json.object().text("id", id).text("kind", kind).text("into", into).int("merged_by", by)
      expect page.json_at("items") == "[{item.text("merged_at", at).finish()}]"
      expect at.starts_with("{day}T09:")
    }

    expect anonymous().get("/merges").status() == 401
  })
}

test "a record keeps its id, and shows where that now leads" {
  with_server(() => {
    (p, q, r, s) = four_villages()
    held = upload(add_device("tablet"), [village("held", name: "")])
    expect held.json_at("records.0.merged_into") == "null"
    expect_merged(merge("villages", p, q), p, q)
    expect_merged(merge("villages", q, r), q, r)

    expect show("P").text_at("merged_into") == r
    expect listed("/records?device_id=2", "id") == [p, q, r, s]
    shown = admin().get("/records?device_id=2")
    expect [0, 1, 2, 3].map(index => shown.json_at("items.{index}.merged_into"))
      == [json.quote(r), json.quote(r), "null", "null"]
  })
}

test "a merge that's refused changes nothing" {
  with_server(() => {
    phone = add_device("phone")
    reply = upload(phone, survey_of("K1") + [village("v2"), inspection("i2", "t")])
    (system_id, village_id, other_id) = (id_at(reply, 2), id_at(reply, 3), id_at(reply, 4))
    before = all_lists()
    for id in [system_id, "{uuid.max_value}", "v"] {
      expect merge("villages", id, village_id).status() == 404
      for body in [`{}`, `{"into":null}`, `{"into":7}`, `{"into":"v2"}`, "[]", ""] {
        expect admin().post("/villages/{id}/merge", body).status() == 400
      }
    }

    expect admin().post("/villages/{village_id}/merge", `{}`).status() == 400
    expect merge("villages", village_id, system_id).status() == 404
    expect merge("villages", village_id, "{uuid.max_value}").status() == 404
    expect merge("water-systems", village_id, other_id).status() == 404
    expect merge("inspections", id_at(reply, 0), id_at(reply, 5)).status() == 404
    expect merge("villages", village_id, other_id, by: phone).status() == 403
    expect all_lists() == before and phone.get("/merges").int_at("items.size") == 0
  })
}

test "a merge with another field beside `into` is refused" {
  with_server(() => {
    reply = upload(add_device("phone"), [village("a"), village("b")])
    body = json.object().text("into", id_at(reply, 1)).text("why", "same").finish()
    expect admin().post("/villages/{id_at(reply, 0)}/merge", body).status() == 400
    expect listed("/merges", "id") == []
  })
}

test "a merged tap's code is judged by the kept tap, which releases records on every device" {
  with_server(() => {
    (kept, duplicate) = (add_tap("KV-017", 28.0), add_tap("KV-17", 28.0008))
    (third, fourth) = (add_device("third"), add_device("fourth"))
    for device in [copy fourth, copy third] {
      expect statuses(upload(device, survey_of("KV-17", latitude: 27.9995)))
        == "held held accepted accepted"
    }

    sita = with_key("k")
    reply = merge("taps", duplicate, kept, by: sita)
    expect reply.text_at("id") == duplicate and reply.text_at("into") == kept
    expect column(reply, "released", "temp_id") == "t t i i"
    expect column(reply, "released", "device_id") == "5 4 5 4"
    expect column(reply, "released", "recognized") == "true true false false"
    expect column(reply, "released", "id").starts_with("{kept} {kept} ")
    expect merge("taps", duplicate, kept, by: sita).body == reply.body
    expect_merged(merge("taps", duplicate, kept), duplicate, kept)

    expect listed("/taps", "code") == ["KV017"]
    for id in [kept, duplicate] {
      expect listed("/inspections?tap_id={id}", "tap_id") == List.filled(4, kept)
    }

    far = upload(third, [tap("far", "v", "s", "KV-17", latitude: 28.0015)])
    expect statuses(far) == "held" and column(far, "records.0.problems", "field") == "code"
    expect far.text_at("records.0.problems.0.message")
      == "belongs to tap {kept}, which is over 100 m away at 28.000000, 84.000000"
    expect admin().get("/repairs").json_at("items.0.problems") == far.json_at("records.0.problems")
  })
}

test "a tap is only merged into one that's near, which is the one that `into` leads to" {
  with_server(() => {
    (a, b, c) = (add_tap("A", 28.0), add_tap("B", 28.0008), add_tap("C", 28.0016))
    (far, before) = (add_tap("D", 28.01), all_lists())
    expect_conflict(merge("taps", a, far), "too_far")
    expect all_lists() == before and listed("/merges", "id") == []

    expect_merged(merge("taps", b, c), b, c)
    expect_conflict(merge("taps", a, b), "too_far")
    expect_conflict(merge("taps", b, far), "already_merged")
  })
}

test "a code follows its tap through later merges, and a retry shows where ids lead by then" {
  with_server(() => {
    (a, b, c) = (add_tap("A", 28.0), add_tap("B", 28.0008), add_tap("C", 28.0016))
    phone = add_device("phone")
    _ = upload(
      phone,
      survey_of("A", latitude: 28.0012) + [tap("further", "v", "s", "A", latitude: 28.002)],
    )
    sita = with_key("k")
    expect column(merge("taps", a, b, by: sita), "released", "temp_id") == "t i"
    expect column(merge("taps", b, c), "released", "id") == c

    retry = merge("taps", a, b, by: sita)
    expect retry.text_at("into") == c and column(retry, "released", "temp_id") == "t i"
    expect retry.text_at("released.0.id") == b and retry.text_at("released.0.merged_into") == c

    expect statuses(upload(phone, [inspection("i2", "t"), inspection("i3", a)]))
      == "accepted accepted"
    expect listed("/inspections?tap_id={a}", "tap_id") == List.filled(6, c)
  })
}

// ## Finding duplicates

test "all the villages with one name and district are suggested, whatever the case of A to Z" {
  with_server(() => {
    phone = add_device("phone")
    reply = upload(phone, [
      village("a"),
      village("b", name: "SIKLES"),
      village("c", name: " sikles ").replace("Kaski", "KASKI"),
      village("d", name: "सिक्लेस"),
      village("e", name: "सिक्लेस"),
      village("elsewhere").replace("Kaski", "Lamjung"),
      village("capital", name: "Ā"),
      village("small", name: "ā"),
    ])

    latin = suggestion("village", "same_name", [0, 1, 2].map(index => id_at(reply, index)))
    devanagari = suggestion("village", "same_name", [id_at(reply, 3), id_at(reply, 4)])
    expect suggestions() == [copy latin, copy devanagari].sorted()
    expect phone.get("/duplicates").status() == 403

    expect merge("villages", id_at(reply, 4), id_at(reply, 3)).status() == 200
    expect merge("villages", id_at(reply, 1), id_at(reply, 5)).status() == 200
    expect suggestions() == [suggestion("village", "same_name", [id_at(reply, 0), id_at(reply, 2)])]
  })
}

test "systems with one name are suggested once their villages are one" {
  with_server(() => {
    reply = upload(add_device("phone"), [
      village("v"),
      village("v2", name: "Tangting"),
      water_system("s", "v"),
      water_system("s2", "v2").replace("Upper", "UPPER"),
      water_system("s3", "v").replace("Upper", "Lower"),
    ])

    expect suggestions() == []
    expect merge("villages", id_at(reply, 0), id_at(reply, 1)).status() == 200
    expect suggestions()
      == [suggestion("water_system", "same_name", [id_at(reply, 2), id_at(reply, 3)])]
  })
}

test "two villages or systems that share a tap are suggested until they're merged" {
  with_server(() => {
    Twins { tablet, va, sa, vb, sb, .. } = upload_twins()
    expect suggestions() == [
      suggestion("village", "same_name", [va, vb]),
      suggestion("village", "shared_tap", [va, vb]),
      suggestion("water_system", "shared_tap", [sa, sb]),
    ]

    expect_merged(merge("villages", vb, va), vb, va)
    expect suggestions() == [
      suggestion("water_system", "same_name", [sa, sb]),
      suggestion("water_system", "shared_tap", [sa, sb]),
    ]

    expect_merged(merge("water-systems", sb, sa), sb, sa)
    expect suggestions() == []
  })
}

test "a merged tap is shared too, each pair comes once, and a held record doesn't count" {
  with_server(() => {
    phone = add_device("phone")
    reply = upload(phone, [
      village("p", name: "P"),
      village("q", name: "Q"),
      village("r", name: "R"),
      water_system("s", "p"),
      tap("a", "p", "s", "A"),
      tap("b", "q", "s", "B"),
      tap("held", "r", "missing", "A"),
    ])

    (p, q, r) = (id_at(reply, 0), id_at(reply, 1), id_at(reply, 2))
    expect suggestions() == []
    expect merge("taps", id_at(reply, 5), id_at(reply, 4)).status() == 200
    expect suggestions() == [suggestion("village", "shared_tap", [p, q])]

    _ = upload(phone, [tap("c", "q", "s", "C"), tap("c2", p, "s", "C"), tap("c3", "p", "s", "C")])
    expect suggestions() == [suggestion("village", "shared_tap", [p, q])]
    expect_merged(merge("villages", q, r), q, r)
    expect suggestions() == [suggestion("village", "shared_tap", [p, r])]
  })
}
