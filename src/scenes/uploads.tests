// Uploading batches: what's stored, what's refused, and what's a repeat or a conflict.
import json
import tasks
import server/scenarios { wait }
import server/test_db
import ../main { with_server }
import ../samples { survey_of, village, water_system, with_households }
import ./helpers {
  add_device, admin, column, discard, id_at, listed, registered, statuses, stored_rows, supply,
  upload,
}

with main

test "a batch's sound records are accepted, and its faulty ones held with their dependents" {
  with_server(() => {
    records = survey_of("K1", name: "\u{0}") + [village("v2"), `{"kind":"village"}`]
    reply = upload(add_device("phone"), records)
    expect statuses(reply) == "held held held held accepted"
    expect id_at(reply, 4).size == 36
    expect column(reply, "rejected", "index") == "5"
    expect upload(admin(), []).status() == 403
  })
}

test "JSON that's odd in one record doesn't spoil the batch, or that record's own page" {
  with_server(() => {
    phone = add_device("phone")
    var records: List<Text> = [
      `{"temp_id":"a","temp_id":"b"}`,
      `{"temp_id":"half","kind":"village","name":"\ud83d","district":"\u0000","\u0000":1e999}`,
      village("v"),
    ]

    for depth in [98, 99, 100, 101, 5000] {
      nested = "[".repeat(depth) + "]".repeat(depth)
      records.push("\{\"temp_id\":\"d{depth}\",\"x\":{nested}}")
      records.push("\{\"temp_id\":\"v\",\"x\":{nested}}")
    }

    reply = upload(phone, records)
    expect statuses(reply).starts_with("held accepted held")
    expect reply.int_at("records.size") + reply.int_at("rejected.size") == records.size
    for temp_id in column(reply, "records", "temp_id").split(' ') {
      expect phone.get("/devices/2/records/{temp_id}").status() == 200
    }

    expect admin().get("/conflicts").status() == 200 and admin().get("/repairs").status() == 200
  })
}

test "a name that was cut in the middle of a character is held, and doesn't spoil the batch" {
  with_server(() => {
    phone = add_device("phone")
    cut = concat([
      `{"temp_id":"cut","kind":"village","district":"K","name":"`,
      "घान".bytes[..8],
      `"}`,
    ])
    body = concat([`{"records":[`, cut, ",", village("v"), "]}"])
    for arrivals in ["new new", "repeat repeat"] {
      reply = phone.call_with_bytes("POST", "/batches", body)
      expect reply.status() == 200 and column(reply, "records", "upload") == arrivals
      expect statuses(reply) == "held accepted"
      expect column(reply, "records.0.problems", "field") == "name"
    }
  })
}

test "a name or a district with no letter or digit is held" {
  with_server(() => {
    reply = upload(add_device("phone"), [
      village("blank", name: "\u{200B}"),
      village("dash").replace("Kaski", "-"),
      village("five", name: "५"),
      village("joined", name: "गोर्\u{200D}खा"),
    ])

    expect statuses(reply) == "held held accepted accepted"
    expect column(reply, "records.0.problems", "field") == "name"
    expect column(reply, "records.1.problems", "field") == "district"
    expect test_db.rows("select name from village order by name")
      == [[some("गोर्\u{200D}खा")], [some("५")]]
  })
}

test "a whole number of households is accepted however it's written, and repeats go by spelling" {
  with_server(() => {
    phone = add_device("phone")
    for (written, count) in [("42.0", "42"), ("4.2e1", "42"), ("0.0", "0"), ("1e5", "100000")] {
      reply = upload(phone, [with_households(village(written.replace(".", "_")), written)])
      expect statuses(reply) == "accepted"
      place = listed("/villages", "id").find(id_at(reply, 0)) else panic("it isn't listed")
      expect phone.get("/villages").json_at("items.{place}.households") == count
    }

    for index, written in ["42.5", "100001.0", `"42"`] {
      reply = upload(phone, [with_households(village("bad{index}"), written)])
      expect statuses(reply) == "held"
        and column(reply, "records.0.problems", "field") == "households"
    }

    again = upload(phone, ["42.0", "42"].map(written => with_households(village("42_0"), written)))
    expect column(again, "records", "upload") == "repeat conflict"
  })
}

type Field = temp_id | kind | name | households | code | latitude | notes | village | tap | other
type Damage = List<(Field, json.Sample)> where it.size <= 6

test "no value in any field costs the rest of the batch, or makes a repeat new" (damage: Damage) {
  set_time_limit(5m)
  var records = survey_of("K1")
  for (field, value) in damage {
    for sound in survey_of("K2") {
      var tree = json.parse(sound).root().tree()
      _ = tree.put("temp_id", :text("damaged{records.size}"))
      _ = tree.put(field.name, value.tree())
      records.push(tree.root().json())
    }
  }

  with_server(() => {
    phone = add_device("phone")
    reply = upload(phone, records)
    expect statuses(reply).starts_with("accepted accepted accepted accepted")
    expect reply.int_at("records.size") + reply.int_at("rejected.size") == records.size

    before = stored_rows()
    expect not column(upload(phone, records), "records", "upload").contains("new")
    expect stored_rows() == before
    expect admin().get("/repairs").status() == 200
  })
}

test "a body that isn't a batch, or was cut short, is refused whole" {
  with_server(() => {
    phone = add_device("phone")
    for body in ["", "[]", `{}`, `{"records":{}}`, "\{\"records\":[{village("v")}"[..]] {
      expect phone.post("/batches", body).status() == 400
    }

    expect upload(phone, []).status() == 200 and registered() == [0, 0, 0, 0]
  })
}

test "a bare NaN or Infinity in a batch is read as null" {
  with_server(() => {
    phone = add_device("phone")
    records: List<Text> = [
      `{"temp_id":"v","kind":"village","name":"NaN","district":"Kaski","households": NaN}`,
      water_system("s", "v"),
      """
        \{"temp_id": "t", "kind": "tap", "code": "K1", "latitude": NaN, "longitude": -Infinity,
        "village": \{"temp_id": "v"}, "water_system": \{"temp_id": "s"}}
        """,
    ]

    reply = upload(phone, records)
    expect reply.status() == 200 and statuses(reply) == "accepted accepted held"
    expect column(reply, "records.2.problems", "field") == "latitude longitude"
    expect test_db.rows("select name from village where households is null") == [[some("NaN")]]

    with_nulls = records.map(text => text.replace(" NaN", " null").replace("-Infinity", "null"))
    for again in [records, with_nulls] {
      expect column(upload(phone, again), "records", "upload") == "repeat repeat repeat"
    }
  })
}

test "a batch that's broken in another way is told where" {
  with_server(() => {
    refusal = add_device("phone").post("/batches", `{"records":[{"temp_id":"n5"},oops]}`)
    expect refusal.status() == 400 and stored_rows() == []
    expect refusal.text_at("error") == `the body isn't JSON, near: ":[{"temp_id":"n5"},oops]}`
  })
}

test "a repair or a supplied parent can't have a NaN or an Infinity" {
  with_server(() => {
    _ = upload(add_device("phone"), [village("bad", name: ""), water_system("s", "v")])
    before = stored_rows()
    for word in ["NaN", "Infinity", "-Infinity"] {
      body = "\{\"kind\":\"village\",\"name\":\"A\",\"district\":\"B\",\"households\":{word}}"
      expect admin().patch("/devices/2/records/bad", body).status() == 400
      expect supply("v", body).status() == 400
    }

    expect stored_rows() == before
  })
}

test "a batch can take ten minutes over a slow link, and holds up nobody meanwhile" {
  with_server(() => {
    slow = add_device("phone").with_slow_body(10m).with_timeout(15m)
    tablet = add_device("tablet")
    records = survey_of("K1") + List.filled_by(500, n => village("v{n}", name: "x".repeat(200)))
    (first, second) = tasks.all(
      () => upload(slow, records),
      () => {
        wait(1m)
        upload(tablet, survey_of("K1"))
      },
    )

    expect second.text_at("records.1.recognized") == "false"
    expect first.text_at("records.1.recognized") == "true"
  })
}

test "a parent that comes late releases what was waiting for it" {
  with_server(() => {
    phone = add_device("phone")
    expect statuses(upload(phone, survey_of("K1")[..3])) == "held held held"
    expect column(upload(phone, [village("v")]), "released", "temp_id") == "s t i"
  })
}

test "a batch that's uploaded twice creates nothing new" {
  with_server(() => {
    (phone, records) = (add_device("phone"), survey_of("K1") + [village("v")])
    first = upload(phone, records)
    expect column(first, "records", "upload") == "new new new new repeat"

    before = test_db.rows("select * from record order by arrival")
    again = upload(phone, records)
    expect column(again, "records", "upload") == "repeat repeat repeat repeat repeat"
    expect column(again, "records", "id") == column(first, "records", "id")
    expect test_db.rows("select * from record order by arrival") == before
    expect registered() == [1, 1, 1, 1]
  })
}

test "other content under a used temporary id is a conflict, and the first record stands" {
  with_server(() => {
    phone = add_device("phone")
    id = id_at(upload(phone, [village("v")]), 0)
    reply = upload(phone, [village("v", name: "Tangting")])
    expect reply.text_at("records.0.upload") == "conflict" and id_at(reply, 0) == id
  })
}

test "each conflicting version is kept once, for a coordinator to see" {
  with_server(() => {
    phone = add_device("phone")
    records = [
      village("v"),
      village("v", name: "B"),
      village("v", name: "B"),
      village("v", name: "C"),
    ]
    expect column(upload(phone, records), "records", "upload") == "new conflict conflict conflict"
    before = stored_rows()
    _ = upload(phone, records)
    expect stored_rows() == before
    expect column(admin().get("/conflicts"), "items", "content.name") == "C B"
    expect phone.get("/conflicts").status() == 403
  })
}

test "a long batch's receipt has every sort of outcome, in the batch's order" {
  with_server(() => {
    (phone, junk) = (add_device("phone"), village("junk", name: ""))
    _ = upload(phone, [junk, water_system("s", "late")])
    expect discard("junk").status() == 204

    temp_ids = List.filled_by(600, n => Text("v{n}"))
    rest: List<Text> = [junk, "7", village("v0"), village("v0", name: "Tangting"), village("late")]
    reply = upload(phone, temp_ids.map(temp_id => village(temp_id)) + rest)
    expect column(reply, "records", "temp_id") == "{temp_ids.join(" ")} v0 v0 late"
    expect column(reply, "records", "upload") == "new ".repeat(600) + "repeat conflict new"
    expect statuses(reply) == "accepted ".repeat(603).trim()
    expect column(reply, "rejected", "index") == "600 601"
    expect column(reply, "released", "temp_id") == "s" and listed("/conflicts", "temp_id") == ["v0"]
  })
}

test "two devices can use the same temporary id" {
  with_server(() => {
    (phone, tablet) = (add_device("phone"), add_device("tablet"))
    expect statuses(upload(tablet, [water_system("s", "v")])) == "held"

    on_phone = upload(phone, [village("v")])
    expect on_phone.int_at("released.size") == 0

    on_tablet = upload(tablet, [village("v")])
    expect column(on_tablet, "released", "temp_id") == "s"
    expect id_at(on_tablet, 0) != id_at(on_phone, 0)
  })
}
