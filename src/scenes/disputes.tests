// Inspections that come in a batch which reuses their tap's temporary id for another tap.
import server/scenarios { TestClient, kill, start }
import ../main { with_server }
import ../samples { inspection, survey_of, tap, village, water_system }
import ./helpers {
  add_device, admin, column, discard_losing, listed, show, statuses, stored_rows, supply, upload,
  waits_of,
}

with main

// The device has the accepted tap `t`, which is K1.
fn device_with_tap() -> TestClient {
  phone = add_device("phone")
  expect statuses(upload(phone, survey_of("K1")[1..])) == "accepted accepted accepted"
  phone
}

fn expect_disputed(temp_id: Str) {
  shown = show(temp_id)
  expect shown.text_at("status") == "held" and column(shown, "problems", "field") == "tap"
  message = shown.text_at("problems.0.message")
  expect message.contains("K1") and message.contains("K99")
}

test "an inspection that comes with another tap under its tap's temporary id waits for a repair" {
  with_server(() => {
    (phone, k99) = (device_with_tap(), tap("t", "v", "s", "K99", latitude: 29.0))
    records = [inspection("i", "t"), inspection("j", "t"), k99]
    reply = upload(phone, records)
    expect column(reply, "records", "upload") == "new new conflict"
    expect statuses(reply) == "held held accepted"
    expect reply.json_at("records.0.problems") == show("i").json_at("problems")
    expect listed("/repairs", "temp_id") == ["i", "j"]
    expect listed("/repairs", "action") == ["repair", "repair"]
    expect listed("/repairs", "frees") == ["1", "1"]

    kill()
    start([])
    batches: List<List<Text>> = [records, [village("v2")]]
    for again in batches {
      expect upload(phone, again).int_at("released.size") == 0
      for temp_id in ["i", "j"] { expect_disputed(temp_id) }
    }

    expect column(admin().patch("/devices/2/records/j", `{}`), "released", "temp_id") == "j"
    moved = admin().patch("/devices/2/records/i", `{"tap":{"temp_id":"t2"}}`)
    expect moved.int_at("record.problems.size") == 0 and waits_of("i") == "t2: missing"
    supplied = supply("t2", tap("t2", "v", "s", "K99", latitude: 29.0))
    expect column(supplied, "released", "temp_id") == "t2 i"

    before = stored_rows()
    _ = upload(phone, records)
    expect stored_rows() == before
    for (tap_id, inspection_id) in [("t", "j"), ("t2", "i")] {
      expect listed("/inspections?tap_id={show(tap_id).text_at("id")}", "id")
        == [show(inspection_id).text_at("id")]
    }
  })
}

test "a dispute names the first code that differs, and spares an inspection of the permanent id" {
  with_server(() => {
    phone = device_with_tap()
    taps = ["k-1", "K7", "K8"].map(code => tap("t", "v", "s", code))
    reply = upload(phone, taps + [inspection("i", "t"), inspection("j", show("t").text_at("id"))])
    expect column(reply, "records", "upload") == "conflict conflict conflict new new"
    expect statuses(reply) == "accepted accepted accepted held accepted"
    expect show("t").int_at("conflicts") == 3 and reply.int_at("records.3.problems.size") == 1

    message = reply.text_at("records.3.problems.0.message")
    expect message.contains("K1") and message.contains("K7") and not message.contains("K8")
  })
}

test "a conflict with the same code, with no valid one or in another batch holds no inspection" {
  with_server(() => {
    phone = device_with_tap()
    batches: List<List<Text>> = [
      [tap("t", "v", "s", "k-1", latitude: 28.0001), inspection("a", "t")],
      [tap("t", "v", "s", ""), inspection("b", "t")],
      [tap("t", "v", "s", "K99")],
    ]

    for records in batches {
      expect upload(phone, records).text_at("records.0.upload") == "conflict"
    }

    _ = upload(phone, [inspection("c", "t")])
    expect listed("/inspections", "tap_id") == List.filled(3, show("t").text_at("id"))
  })
}

test "a tap is disputed by its code alone, as last repaired, and a repeat disputes nothing" {
  with_server(() => {
    (phone, first) = (add_device("phone"), tap("t", "v", "s", "K99", latitude: 0.0))
    _ = upload(phone, [first])
    _ = admin().patch("/devices/2/records/t", `{"code":"k 1"}`)
    _ = upload(phone, [first, inspection("repeated", "t")])
    _ = upload(phone, [tap("t", "v", "s", "K1"), inspection("same", "t")])
    _ = upload(phone, [`{"temp_id":"t","kind":"village","code":"K99"}`, inspection("other", "t")])
    _ = upload(phone, [`{"temp_id":"t","kind":"tap","code":"k-99"}`, inspection("i", "t")])
    for temp_id in ["repeated", "same", "other"] {
      expect show(temp_id).int_at("problems.size") == 0
    }

    expect_disputed("i")
    expect waits_of("i") == "t: held"
  })
}

test "two taps under one new temporary id hold its inspection, even once the tap is replaced" {
  with_server(() => {
    phone = add_device("phone")
    records = [inspection("i", "t"), tap("t", "v", "s", "K1"), tap("t", "v", "s", "K99")]
    _ = upload(phone, records)
    expect_disputed("i")
    expect discard_losing(1, "t").status() == 204
    _ = upload(phone, [village("v"), water_system("s", "v")])
    expect column(supply("t", tap("t", "v", "s", "K2")), "released", "temp_id") == "t"
    expect admin().patch("/devices/2/records/i", `{"temp_id":"j"}`).status() == 400
    expect_disputed("i")

    // What was discarded is rejected, and so isn't a conflict.
    expect statuses(upload(phone, records + [inspection("j", "t")])) == "held accepted"
  })
}
