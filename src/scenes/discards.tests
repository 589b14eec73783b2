// Discarding held records, and what then becomes of their batches and their retries.
import ../main { with_server }
import ../samples {
  inspection, practice_survey, survey_of, tap, village, water_system, without_district,
}
import ./helpers {
  add_device, admin, all_lists, column, discard, discard_losing, expect_conflict, listed,
  repair_district, show, statuses, stored_rows, supply, upload, waits_of, with_key,
}

with main

test "a discarded record leaves the lists, and can't be shown, repaired or discarded again" {
  with_server(() => {
    phone = add_device("phone")
    _ = upload(phone, [village("v1"), village("junk").replace(`"name":"Sikles",`, "")])
    expect listed("/repairs", "temp_id") == ["junk"]
    before = all_lists()

    reply = discard("junk")
    expect reply.status() == 204 and reply.body == ""
    for caller in [phone, admin()] {
      expect column(caller.get("/records"), "items", "temp_id") == "v1"
    }

    expect listed("/repairs", "temp_id") == [] and all_lists() == before
    expect show("junk").status() == 404 and repair_district("junk").status() == 404
    expect discard("junk").status() == 404
  })
}

test "what refers to a discarded record waits for it as missing, and it can be supplied" {
  with_server(() => {
    _ = upload(add_device("phone"), practice_survey())
    expect discard("v").status() == 204
    expect waits_of("s") == "v: missing" and waits_of("t") == "v s: missing held"
    for (field, value) in [
      ("temp_id", "v"),
      ("action", "supply"),
      ("frees", "3"),
      ("blocks", "2"),
    ] {
      expect listed("/repairs", field) == [value]
    }

    reply = supply("v", village("v", name: "Ghandruk"))
    expect reply.status() == 201 and column(reply, "released", "temp_id") == "v s t"
  })
}

test "a discarded record's temporary id is free, and a retry spares the record that takes it" {
  with_server(() => {
    (phone, sita) = (add_device("phone"), with_key("k"))
    _ = upload(phone, practice_survey())
    expect discard("v", by: sita).status() == 204

    real = upload(phone, [without_district("v", "Ghandruk")])
    expect column(real, "records", "upload") == "new" and statuses(real) == "held"
    expect show("v").text_at("sent.name") == "Ghandruk" and listed("/conflicts", "temp_id") == []

    before = stored_rows()
    expect discard("v", by: sita).status() == 204 and stored_rows() == before
    expect column(repair_district("v"), "released", "temp_id") == "v s t"
  })
}

test "a discard takes its record's conflicts, and spares another device's" {
  with_server(() => {
    for device in [add_device("a"), add_device("b")] {
      _ = upload(device, [without_district("x", "Test")])
      expect column(upload(device, [without_district("x", "Trial")]), "records", "upload")
        == "conflict"
    }

    before = admin().get("/devices/3/records/x").body
    expect discard_losing(1, "x").status() == 204
    expect listed("/conflicts", "device_id") == ["3"] and listed("/repairs", "device_id") == ["3"]
    expect admin().get("/devices/3/records/x").body == before
  })
}

test "a record's page counts a worker's correction, and a discard doesn't take it unseen" {
  with_server(() => {
    phone = add_device("phone")
    _ = upload(phone, survey_of("K1") + [inspection("i1", "t").replace("working", "test")])
    expect show("i1").int_at("conflicts") == 0
    for _ in 0..2 {
      _ = upload(phone, [inspection("i1", "t").replace("working", "broken")])
    }

    for caller in [phone, admin()] {
      expect caller.get("/devices/2/records/i1").int_at("conflicts") == 1
    }

    before = stored_rows()
    expect_conflict(discard("i1"), "has_conflicts")
    expect_conflict(discard_losing(0, "i1"), "has_conflicts")
    for count in ["-1", "x", "1.5", ""] {
      expect admin().delete("/devices/2/records/i1?conflicts={count}").status() == 400
    }

    expect stored_rows() == before and listed("/records?status=held", "temp_id") == ["i1"]
    expect listed("/conflicts", "content.condition") == ["broken"]

    repair = admin().patch("/devices/2/records/i1", `{"condition":"broken"}`)
    expect repair.text_at("record.status") == "accepted"
    expect_conflict(discard("i1"), "already_accepted")
  })
}

test "a discard takes up to as many conflicts as the coordinator agrees to lose" {
  with_server(() => {
    phone = add_device("phone")
    versions = ["Test", "Trial", "Demo"].map(name => without_district("x", name))
    for version in versions { _ = upload(phone, [version]) }
    _ = upload(phone, [without_district("y", "Test")])

    // A refusal doesn't use up its key.
    expect_conflict(discard_losing(1, "x", by: with_key("k")), "has_conflicts")
    expect discard_losing(2, "x", by: with_key("k")).status() == 204
    expect listed("/conflicts", "temp_id") == []
    expect column(upload(phone, versions), "rejected", "index") == "0 1 2"
    expect discard_losing(5, "y").status() == 204 and discard_losing(5, "y").status() == 404
  })
}

test "a discard that's refused changes nothing" {
  with_server(() => {
    phone = add_device("phone")
    _ = upload(
      phone,
      survey_of("K1") + [tap("again", "v", "s", "K1"), water_system("held", "lost")],
    )
    _ = upload(phone, [village("v", name: "Other"), village("held")])
    expect show("again").text_at("recognized") == "true"
    before = (stored_rows(), all_lists(), admin().get("/repairs").body)

    for temp_id in ["v", "again"] { expect_conflict(discard(temp_id), "already_accepted") }
    for path in ["2/records/lost", "2/records/no.good", "999/records/held", "1/records/held"] {
      expect admin().delete("/devices/{path}").status() == 404
    }

    expect discard("held", by: phone).status() == 403
    expect (stored_rows(), all_lists(), admin().get("/repairs").body) == before
  })
}

test "a discard's bad count of conflicts is refused before its record is looked for" {
  with_server(() => {
    _ = upload(add_device("phone"), [village("a"), village("b")])
    for temp_id in ["a", "none"] { expect discard_losing(-1, temp_id).status() == 400 }
    expect discard_losing(1, "none").status() == 404
  })
}

test "a record that's been repaired or supplied can be discarded" {
  with_server(() => {
    _ = upload(add_device("phone"), [village("v", name: ""), tap("t", "w", "s", "K1")])
    expect repair_district("v").text_at("record.status") == "held"
    expect discard("v").status() == 204

    expect supply("s", water_system("s", "w")).text_at("record.status") == "held"
    expect discard("s").status() == 204 and waits_of("t") == "w s: missing missing"
    expect listed("/records", "temp_id") == ["t"]
  })
}

test "a retry of a discarded record's repair gets 404, whatever has its temporary id by then" {
  with_server(() => {
    (phone, path) = (add_device("phone"), "/devices/2/records/v")
    _ = upload(phone, [`{"temp_id":"v","kind":"village"}`])
    (first, second) = (with_key("first"), with_key("second"))
    expect first.patch(path, `{"name":"Test"}`).text_at("record.status") == "held"
    expect discard("v").status() == 204
    expect first.patch(path, `{"name":"Test"}`).status() == 404
    expect first.patch(path, `{"name":"Test"}`).body == show("v").body

    _ = upload(phone, [without_district("v", "Ghandruk")])
    expect first.patch(path, `{"name":"Test"}`).status() == 404
    for _ in 0..2 {
      expect column(second.patch(path, `{"district":"Kaski"}`), "released", "temp_id") == "v"
      expect first.patch(path, `{"name":"Test"}`).status() == 404
    }

    expect listed("/villages", "name") == ["Ghandruk"]
  })
}

test "a retry of a discarded record's supply gets 404, and doesn't supply it again" {
  with_server(() => {
    _ = upload(add_device("phone"), [tap("t", "w", "s", "K1")])
    (path, record) = ("/devices/2/records/s", water_system("s", "w"))
    expect with_key("first").post(path, record).status() == 201
    expect discard("s").status() == 204
    expect with_key("first").post(path, record).status() == 404 and show("s").status() == 404

    for _ in 0..2 {
      expect with_key("second").post(path, record).status() == 201
      expect with_key("first").post(path, record).status() == 404
    }
  })
}

test "a batch that's repeated after a discard brings back neither the record nor its conflicts" {
  with_server(() => {
    phone = add_device("phone")
    odd = `{"temp_id":"v","kind":"village","name":"घान्द्रुक \u0000\ud83d\\"}`
    records = [odd, water_system("s", "v"), village("v", name: "Trial")]
    expect column(upload(phone, records), "records", "upload") == "new new conflict"
    expect repair_district("v").text_at("record.status") == "held"
    expect discard_losing(1, "v").status() == 204

    // The second time, the real thing has that temporary id.
    for _ in 0..2 {
      before = stored_rows()
      again = upload(phone, records)
      expect column(again, "records", "temp_id") == "s"
        and column(again, "rejected", "index") == "0 2"
      expect again.text_at("rejected.0.reason").contains("discarded") and stored_rows() == before
      _ = upload(phone, [village("v", name: "Ghandruk")])
    }

    expect listed("/villages", "name") == ["Ghandruk"] and listed("/conflicts", "temp_id") == []
  })
}

test "what was discarded doesn't shut out the real thing, another temporary id or another device" {
  with_server(() => {
    (phone, junk) = (add_device("phone"), village("v", name: ""))
    _ = upload(phone, [junk])
    expect discard("v").status() == 204

    reply = upload(phone, [junk, village("v"), village("v2", name: "")])
    expect column(reply, "rejected", "index") == "0"
      and column(reply, "records", "upload") == "new new"
    expect column(upload(add_device("tablet"), [junk]), "records", "upload") == "new"
  })
}

test "a coordinator can supply just what was discarded, and the device's copy is then a repeat" {
  with_server(() => {
    (phone, records) = (add_device("phone"), [water_system("s", "v"), tap("t", "v", "s", "K1")])
    _ = upload(phone, records)
    for _ in 0..2 {
      expect discard("s").status() == 204
      expect column(upload(phone, records), "rejected", "index") == "0"
      expect supply("s", records[0]).status() == 201
      expect column(upload(phone, records), "records", "upload") == "repeat repeat"
    }
  })
}

test "a supplied record's discard only shuts out the device's own copy if that had arrived" {
  has_arrived = each(false, true)
  with_server(() => {
    (phone, own) = (add_device("phone"), water_system("s", "v"))
    _ = upload(phone, [tap("t", "v", "s", "K1")])
    expect supply("s", own).text_at("record.status") == "held"
    if has_arrived {
      expect column(upload(phone, [own]), "records", "upload") == "repeat"
    }

    expect discard("s").status() == 204

    reply = upload(phone, [own])
    expect (column(reply, "records", "upload"), column(reply, "rejected", "index"))
      == if has_arrived { ("", "0") } else { ("new", "") }
  })
}
