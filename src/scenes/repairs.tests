// Seeing what's held, and releasing it by a repair or a supplied parent.
import json
import server/scenarios { move_clock }
import ../main { with_server }
import ../samples { inspection, survey_of, tap, village, water_system, with_households }
import ./helpers {
  add_account, add_device, admin, column, id_at, listed, registered, show, statuses, stored_rows,
  supply, upload,
}

with main

// ## Held records

test "a held record says what's wrong with it, and what it's waiting for" {
  with_server(() => {
    records = [tap("t", "v", "s", "?"), village("v", name: ""), water_system("self", "self")]
    reply = upload(add_device("phone"), records)
    expect column(reply, "records.0.problems", "field") == "code"
    expect column(reply, "records.0.waiting_for", "temp_id") == "v s"
    expect column(reply, "records.0.waiting_for", "state") == "held missing"
    expect column(reply, "records.2.problems", "field") == "village"

    shown = show("t")
    expect shown.json_at("waiting_for") == reply.json_at("records.0.waiting_for")
    expect shown.text_at("content.code") == "?"
  })
}

test "a coordinator sees every device's records, and a device only its own" {
  with_server(() => {
    (phone, tablet) = (add_device("phone"), add_device("tablet"))
    _ = upload(phone, [village("a"), village("b", name: "")])
    _ = upload(tablet, [water_system("c", "a")])
    expect column(admin().get("/records?status=held"), "items", "temp_id") == "b c"
    expect column(admin().get("/records?status=accepted"), "items", "temp_id") == "a"
    expect column(admin().get("/records?device_id=2"), "items", "temp_id") == "a b"
    next = admin().get("/records?limit=2").text_at("next")
    expect admin().get("/records?after={next}").text_at("items.0.waiting_for.0.state") == "missing"

    expect column(tablet.get("/records"), "items", "temp_id") == "c"
    expect tablet.get("/records?device_id=2").int_at("items.size") == 0
    expect tablet.get("/devices/2/records/a").status() == 404
    expect phone.get("/devices/2/records/a").status() == 200
  })
}

// ## Repairs

test "a repair releases the record's dependents, and a repeat of the batch doesn't undo it" {
  with_server(() => {
    (phone, records) = (add_device("phone"), survey_of("K1", name: ""))
    _ = upload(phone, records + [inspection("late", "t", on_day: "2083-11-17")])
    reply = admin().patch("/devices/2/records/v", `{"name":"Sikles"}`)
    expect reply.text_at("record.status") == "accepted"
    expect column(reply, "released", "temp_id") == "v s t i"

    again = upload(phone, records)
    expect column(again, "records", "upload") == "repeat repeat repeat repeat"
    expect statuses(again) == "accepted accepted accepted accepted"

    shown = phone.get("/devices/2/records/v")
    expect shown.text_at("content.name") == "Sikles" and shown.text_at("sent.name") == ""
    expect shown.int_at("repaired_by") == 1
  })
}

test "a record can be repaired a step at a time, including its kind and its references" {
  with_server(() => {
    id = id_at(upload(add_device("phone"), [village("v")]), 0)
    _ = upload(add_device("tablet"), [`{"temp_id":"s","kind":"system","name":"A","note":1}`])
    path = "/devices/3/records/s"
    first = admin().patch(path, `{"kind":"water_system","note":null}`)
    expect column(first, "record.problems", "field") == "source village"
    expect admin().get(path).json_at("content") == `{"kind":"water_system","name":"A"}`

    changes = json.object().text("source", "well").put("village", samples.reference(id)).finish()
    expect column(admin().patch(path, changes), "released", "kind") == "water_system"
  })
}

test "only a coordinator repairs, and only a held record" {
  with_server(() => {
    phone = add_device("phone")
    _ = upload(phone, [village("good"), village("bad", name: "")])
    name = `{"name":"Tangting"}`
    expect phone.patch("/devices/2/records/bad", name).status() == 403
    expect admin().patch("/devices/2/records/good", name).status() == 409
    expect admin().patch("/devices/2/records/none", name).status() == 404
    expect admin().patch("/devices/9/records/bad", name).status() == 404
    expect admin().patch("/devices/2/records/bad", "[]").status() == 400
    expect admin().patch("/devices/2/records/bad", `{"temp_id":"other"}`).status() == 400
  })
}

test "a future date stays bad until a coordinator confirms it" {
  with_server(() => {
    phone = add_device("phone")
    _ = upload(phone, survey_of("K1") + [inspection("early", "t", on_day: "2027-03-02")])
    move_clock(48h)
    expect upload(phone, [village("v2")]).int_at("released.size") == 0
    expect column(admin().patch("/devices/2/records/early", `{}`), "released", "temp_id") == "early"
  })
}

test "a coordinator can supply a parent that's being waited for" {
  with_server(() => {
    phone = add_device("phone")
    _ = upload(phone, survey_of("K1")[..3])
    expect phone.post("/devices/2/records/v", village("v")).status() == 403
    expect supply("s", village("s")).status() == 409
    expect supply("other", village("other")).status() == 409

    reply = supply("v", village("v"))
    expect reply.status() == 201 and column(reply, "released", "temp_id") == "v s t i"

    // The device's own copy turns up after all.
    late = upload(phone, [village("v", name: "Siklis")])
    expect id_at(late, 0) == reply.text_at("record.id")
    expect registered() == [1, 1, 1, 1]
  })
}

test "a parent can't be supplied as a kind that nothing awaits, and the real one still gets in" {
  with_server(() => {
    phone = add_device("phone")
    _ = upload(phone, [village("v"), tap("t", "v", "s", "K1")])
    _ = upload(add_device("tablet"), [water_system("other", "s")])
    before = stored_rows()
    for name in ["Sikles", ""] {
      refusal = supply("s", village("s", name))
      expect refusal.status() == 409 and refusal.text_at("code") == "wrong_kind"
    }

    expect stored_rows() == before and registered() == [1, 0, 0, 0]
    expect show("s").status() == 404

    own = upload(phone, [water_system("s", "v")])
    expect own.text_at("records.0.upload") == "new" and statuses(own) == "accepted"
    expect column(own, "released", "temp_id") == "t"
  })
}

test "a supplied parent with bad values is refused, and is told of each" {
  with_server(() => {
    _ = upload(add_device("phone"), [water_system("s", "v")])
    refusal = supply("v", `{"kind":"village","name":"Sikles","district":"","households":-1}`)
    expect refusal.status() == 400
    expect refusal.text_at("error").starts_with("district: must be one line of 1 to 200")
    expect refusal.text_at("error")
      .ends_with("; households: must be a whole number from 0 to 100000")

    misspelled = supply("v", village("v").replace("village", "vilage"))
    expect misspelled.status() == 400 and misspelled.text_at("error").starts_with("kind: must be")

    reply = supply("v", village("v"))
    expect reply.status() == 201 and column(reply, "released", "temp_id") == "v s"
  })
}

test "a supplied tap can't have a far tap's code or be its own parent, but may wait for one" {
  with_server(() => {
    _ = upload(add_device("phone"), survey_of("K1") + [inspection("i2", "t2")])
    far = supply("t2", tap("t2", "v", "s", "K1", latitude: 28.009))
    expect far.status() == 400 and far.text_at("error").starts_with("code: belongs to tap")

    circular = supply("t2", tap("t2", "v", "t2", "K2"))
    expect circular.status() == 400
    expect circular.text_at("error") == "water_system: refers to a record of kind tap"

    reply = supply("t2", tap("t2", "v", "s2", "K2"))
    expect reply.status() == 201 and reply.text_at("record.status") == "held"
    expect reply.int_at("record.problems.size") == 0
    expect column(reply, "record.waiting_for", "temp_id") == "s2"
  })
}

test "a supplied parent leaves out its nulls, and counts as what was first sent" {
  with_server(() => {
    (phone, sita) = (add_device("phone"), add_account("sita", "coordinator"))
    _ = upload(phone, [water_system("s", "v")])
    body = `{"kind":"village","name":"Sikles","district":"Kaski","households":null}`
    expect sita.post("/devices/2/records/v", body).status() == 201

    shown = show("v")
    for member in ["sent", "content"] {
      expect shown.json_at(member) == `{"district":"Kaski","kind":"village","name":"Sikles"}`
    }

    expect shown.int_at("repaired_by") == 3 and shown.int_at("conflicts") == 0
    expect column(upload(phone, [village("v")]), "records", "upload") == "repeat"
    with_null = with_households(village("v"), "null")
    expect column(upload(phone, [with_null]), "records", "upload") == "conflict"
  })
}

test "a coordinator sees the best repairs across devices, and each frees what it said" {
  with_server(() => {
    phone = add_device("phone")
    _ = upload(phone, [village("v", name: ""), water_system("s", "v")])
    _ = upload(add_device("tablet"), survey_of("K1")[..3])
    best = admin().get("/repairs")
    expect column(best, "items", "device_id") == "3 2" and column(best, "items", "frees") == "4 2"
    expect column(best, "items", "action") == "supply repair"
    expect column(best, "items.1.problems", "field") == "name"
    expect column(admin().get("/repairs?limit=1"), "items", "device_id") == "3"
    expect column(admin().get("/repairs?device_id=2"), "items", "device_id") == "2"
    expect phone.get("/repairs").status() == 403

    expect admin().post("/devices/3/records/v", village("v")).int_at("released.size") == 4
    expect admin().patch("/devices/2/records/v", `{"name":"A"}`).int_at("released.size") == 2
    expect admin().get("/repairs").int_at("items.size") == 0
  })
}

test "the ranking lists 20 unless it's asked for 1 to 500, and ties go by temporary id" {
  with_server(() => {
    _ = upload(add_device("phone"), List.filled_by(25, n => village("v{34 - n}", name: "")))
    expect listed("/repairs", "temp_id") == List.filled_by(20, n => Text("v{10 + n}"))
    for limit in [0, 501] { expect admin().get("/repairs?limit={limit}").status() == 400 }

    nobody = admin().get("/repairs?device_id=999")
    expect nobody.status() == 200 and nobody.int_at("items.size") == 0
  })
}

test "mending a misspelled kind frees nothing while the record's own parent is held" {
  with_server(() => {
    _ = upload(add_device("phone"), [
      village("bad", name: ""),
      village("good"),
      water_system("s", "bad").replace("water_system", "water system"),
      tap("t", "good", "s", "K1"),
    ])

    best = admin().get("/repairs")
    expect column(best, "items", "temp_id") == "bad s" and column(best, "items", "frees") == "1 0"
    expect admin().patch("/devices/2/records/s", `{"kind":"water_system"}`).int_at("released.size")
      == 0
  })
}
