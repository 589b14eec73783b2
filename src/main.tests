// These tests run the real server beside an empty database, on a simulated network and clock.
import error
import json
import sql
import tasks
import uuid { Uuid }
import server/access_test { Customer }
import server/db { Schema }
import server/request_search
import server/scenarios { TestClient, anonymous, becomes_true, start, wait }
import server/test_db
import server/two_worlds
import ./audit
import ./batch { Entry }
import ./comparison
import ./model
import ./samples {
  inspection, practice_survey, survey_of, tap, village, water_system, with_households,
  without_district,
}
import ./scenes/helpers {
  add_device, add_tap, admin, column, device_with_id, discard, discard_losing, execute,
  expect_conflict, expect_merged, expect_refusal, four_villages, id_at, listed, merge, registered,
  registered_codes, repair_district, show, statuses, suggestion, suggestions, supply, upload,
  with_key,
}

with main

// Whatever the scene does, it has to leave tables that keep the rules.
pub fn with_server(scene: fn()) {
  with_unaudited_server(() => {
    scene()
    audit.expect_rules_hold()
  })
}

// This is for a scene that writes to the tables by hand.
pub fn with_unaudited_server(scene: fn()) { test_db.run(main, database.Migrations.steps, scene) }

// ## Against a model

fn two_devices() -> Map<Int, TestClient> {
  Map.of_pairs([(2, add_device("phone")), (3, add_device("tablet"))])
}

fn compare_with_model(seed: u64) {
  with_server(() => comparison.run(admin(), two_devices(), seed))
}

test "the server agrees with a plain model" {
  set_time_limit(5m)
  compare_with_model(u64(each(0..24)))
}

// `stet test --for 5m` keeps drawing new ones.
test "it agrees from other seeds too" (seed: u64) {
  set_time_limit(5m)
  compare_with_model(seed)
}

test "it agrees through many merges" {
  set_time_limit(5m)
  with_server(() => comparison.run_merges(admin(), two_devices(), u64(each(0..24))))
}

test "it agrees through many discards" {
  set_time_limit(5m)
  with_server(() => comparison.run_discards(admin(), two_devices(), u64(each(0..24))))
}

test "it agrees when temporary ids are reused for other taps" {
  set_time_limit(5m)
  with_server(() => comparison.run_disputes(admin(), two_devices(), u64(each(0..24))))
}

// ## Races and failures

test "a parent and its children that arrive at once don't miss each other" {
  with_server(() => {
    (phone, records) = (add_device("phone"), survey_of("K1"))
    parts = [copy records[..3], copy records[3..]]
    simulate(only: [], () => { _ = tasks.map_index(2, i => upload(phone, parts[i])) })
    expect registered() == [1, 1, 1, 1]
  })
}

test "a batch that's sent twice at once, as another device sends its tap, registers that once" {
  with_server(() => {
    phone = add_device("phone")
    devices = [copy phone, phone, add_device("tablet")]
    replies = simulate(only: [], () => tasks.map_index(3, i => upload(devices[i], survey_of("K1"))))
    expect replies.all(reply => id_at(reply, 1) == id_at(replies[0], 1))
    expect registered() == [2, 2, 1, 2]
  })
}

test "of two repairs at once only one is saved, and it releases a child that arrives with them" {
  with_server(() => {
    phone = add_device("phone")
    _ = upload(phone, [village("v", name: "")])
    codes = simulate(only: [], () => tasks.map_index(3, i => {
      if i == 2 { return upload(phone, [water_system("s", "v")]).status() }
      admin()
        .patch("/devices/2/records/v", json.object().text("name", "Name {i}").finish())
        .status()
    }))

    expect codes.sorted() == [200, 200, 409] and registered() == [1, 1, 0, 0]
    expect admin().get("/villages").text_at("items.0.name") == "Name {codes.find(200) else -1}"
  })
}

test "a parent that's supplied just as the device's own copy arrives is stored once" {
  with_server(() => {
    phone = add_device("phone")
    _ = upload(phone, [water_system("s", "v")])
    (supplied, uploaded) = simulate(
      only: [],
      () => tasks.all(
        () => supply("v", village("v", name: "Supplied")),
        () => upload(phone, [village("v", name: "Uploaded")]),
      ),
    )

    name = admin().get("/villages").text_at("items.0.name")
    expect (supplied.status(), uploaded.text_at("records.0.upload"), name) is (
      201,
      "conflict",
      "Supplied",
    ) | (409, "new", "Uploaded")
    expect registered() == [1, 1, 0, 0]
  })
}

test "of two devices that send one code from far apart at once, one is accepted and one held" {
  with_server(() => {
    devices = [add_device("phone"), add_device("tablet")]
    replies = simulate(only: [], () => tasks.map_index(2, i => {
      sent = tap("t", "v", "s", "K1", latitude: 28.0 + F64(i))
      upload(devices[i], [sent, water_system("s", "v"), village("v")])
    }))

    expect replies.map(reply => reply.text_at("records.0.status")).sorted() == ["accepted", "held"]
    expect registered() == [2, 2, 1, 0]
  })
}

test "whatever fails, a batch is saved whole or not at all, and sending it again is safe" {
  set_time_limit(5m)
  with_server(() => {
    phone = add_device("phone")
    first = simulate(() => upload(phone, survey_of("K1")))
    expect becomes_true(1m, () => phone.get("/records").end is :status(200))
    saved = phone.get("/records").int_at("items.size")
    expect saved == 0 and registered() == [0, 0, 0, 0]
      or saved == 4 and registered() == [1, 1, 1, 1]

    again = upload(phone, survey_of("K1"))
    expect registered() == [1, 1, 1, 1]
    if first.end is :status(200) {
      expect column(again, "records", "id") == column(first, "records", "id")
    }
  })
}

test "a repair's retry shows what it released, even if the reply was lost" {
  with_server(() => {
    _ = upload(add_device("phone"), survey_of("K1", name: ""))
    (sita, name) = (with_key("k"), `{"name":"Sikles"}`)
    _ = simulate(only: [:lost_reply], () => sita.patch("/devices/2/records/v", name))
    expect column(sita.patch("/devices/2/records/v", name), "released", "temp_id") == "v s t i"
  })
}

test "of two opposite merges at once one is made, and an upload under both ids is all kept" {
  with_server(() => {
    (x, y, _, _) = four_villages()
    tablet = add_device("tablet")
    systems = List.filled_by(100, n => water_system("s{n}", if n < 50 { x } else { y }))
    replies = simulate(only: [], () => tasks.map_index(3, i => match i {
      0 => merge("villages", x, y)
      1 => merge("villages", y, x)
      else => upload(tablet, systems)
    }))

    done = replies[..2].find_where(reply => reply.status() == 200) else panic("neither was made")
    expect_conflict(replies[1 - done], "same_entry")
    kept = replies[done].text_at("into")
    expect listed("/villages", "id").filter(id => id == x or id == y) == [kept]
    expect listed("/water-systems", "village_id") == List.filled(100, kept)
  })
}

test "three merges in a ring at once leave one entry, which every id leads to" {
  with_server(() => {
    (p, q, r, s) = four_villages()
    ring = [p, q, r]
    codes = simulate(only: [], () => {
      tasks.map_index(3, i => merge("villages", ring[i], ring[(i + 1) % 3]).status())
    })

    expect codes.sorted() == [200, 200, 409]
    left = listed("/villages", "id").filter(id => id != s)
    expect left.size == 1 and listed("/merges", "into") == left + left
  })
}

test "a tap that arrives just as its code's tap is merged isn't left held" {
  with_server(() => {
    (kept, duplicate) = (add_tap("KV-017", 28.0), add_tap("KV-17", 28.0008))
    phone = add_device("phone")
    (merged, uploaded) = simulate(
      only: [],
      () => tasks.all(
        () => merge("taps", duplicate, kept),
        () => upload(phone, survey_of("KV-17", latitude: 27.9995)),
      ),
    )

    expect (uploaded.text_at("records.1.status"), merged.int_at("released.size")) is ("held", 2)
      | ("accepted", 0)
    expect listed("/inspections", "tap_id") == List.filled(3, kept)
  })
}

test "whatever fails, a merge is saved whole or not at all, and its retry shows what it released" {
  set_time_limit(5m)
  with_server(() => {
    (kept, duplicate) = (add_tap("KV-017", 28.0), add_tap("KV-17", 28.0008))
    _ = upload(add_device("phone"), survey_of("KV-17", latitude: 27.9995))
    sita = with_key("k")
    _ = simulate(() => merge("taps", duplicate, kept, by: sita))
    expect becomes_true(1m, () => admin().get("/merges").end is :status(200))
    expect registered() == [3, 3, 2, 2] or registered() == [3, 3, 1, 3]

    expect column(merge("taps", duplicate, kept, by: sita), "released", "temp_id") == "t i"
    expect registered() == [3, 3, 1, 3] and listed("/merges", "id") == [duplicate]
  })
}

test "a discard that races a repair either comes too late, or leaves nothing accepted" {
  with_server(() => {
    _ = upload(add_device("phone"), practice_survey())
    (discarded, repaired) =
      simulate(only: [], () => tasks.all(() => discard("v"), () => repair_district("v")))
    expect (discarded.status(), repaired.status(), listed("/records", "status").join(" ")) is (
      409,
      200,
      "accepted accepted accepted",
    ) | (204, 404, "held held")
    expect registered() == if repaired.status() == 200 { [1, 1, 1, 0] } else { [0, 0, 0, 0] }
  })
}

test "a discard that races the upload of a parent never costs an accepted record" {
  with_server(() => {
    phone = add_device("phone")
    _ = upload(phone, [water_system("s", "v")])
    (discarded, uploaded) =
      simulate(only: [], () => tasks.all(() => discard("s"), () => upload(phone, [village("v")])))
    expect (discarded.status(), uploaded.int_at("released.size"), show("s").status()) is (
      409,
      1,
      200,
    ) | (204, 0, 404)
  })
}

test "a discard that races the upload of a correction never takes more than was agreed" {
  seen = each(0, 1)
  with_server(() => {
    (phone, correction) = (add_device("phone"), village("v", name: "Ghandruk"))
    _ = upload(phone, [village("v", name: ""), village("v", name: "-")][..=seen])
    (discarded, uploaded) = simulate(
      only: [],
      () => tasks.all(() => discard_losing(seen, "v"), () => upload(phone, [correction])),
    )

    kept = listed("/conflicts", "content.name") + listed("/villages", "name")
    expect kept.has("Ghandruk")
    expect (discarded.status(), uploaded.text_at("records.0.upload")) is (204, "new")
      | (409, "conflict")
  })
}

test "of two discards at once one is made, and a batch that's repeated meanwhile adds nothing" {
  with_server(() => {
    (phone, records) = (add_device("phone"), [village("v", name: ""), village("v", name: "-")])
    _ = upload(phone, records)
    codes = simulate(only: [], () => tasks.map_index(3, i => {
      if i == 2 { upload(phone, records).status() } else { discard_losing(1, "v").status() }
    }))

    expect codes.sorted() == [200, 204, 404]
    expect listed("/records", "temp_id") == [] and listed("/conflicts", "temp_id") == []
  })
}

test "whatever fails, a discard is saved whole or not at all, and its retry gets 204" {
  set_time_limit(5m)
  with_server(() => {
    (phone, records) = (add_device("phone"), [village("v", name: ""), village("v", name: "-")])
    _ = upload(phone, records)
    _ = simulate(() => discard_losing(1, "v", by: with_key("k")))

    // That's the route's time limit. A retry gets 503 while a stalled request has its key.
    wait(2m)
    expect becomes_true(1m, () => admin().get("/records").end is :status(200))
    expect listed("/records", "temp_id") == listed("/conflicts", "temp_id")

    expect discard_losing(1, "v", by: with_key("k")).status() == 204
    expect column(upload(phone, records), "rejected", "index") == "0 1"
    expect listed("/records", "temp_id") == [] and listed("/conflicts", "temp_id") == []
  })
}

// ## What the database refuses, whichever route tries

// Registers a village whose id no record has, and returns that id.
fn add_spare_village() -> Text {
  expect execute("insert into village values ({uuid.max_value}, 'Sikles', 'Kaski')") == 1
  "{uuid.max_value}"
}

test "the database refuses a changed id, a second tap with one code, and a missing parent" {
  with_unaudited_server(() => {
    _ = upload(add_device("phone"), survey_of("K1"))
    other = add_spare_village()
    for id in [some(other), none] {
      expect_refusal(
        "accepted_record_is_final",
        "update record set permanent_id = {id}::text::uuid where kind = 'village'",
      )
    }

    expect execute("""
      insert into tap (id, village_id, water_system_id, code, latitude, longitude)
      select {other}::text::uuid, village_id, id, 'K1', 28, 84 from water_system
      """) fails error.Error { cause: :duplicate(_), .. }
    expect execute("update inspection set tap_id = {other}::text::uuid") fails error.Error {
      cause: :foreign_key(_),
      ..,
    }
  })
}

test "the database refuses to delete a record that's been accepted or repaired" {
  with_server(() => {
    _ = upload(add_device("phone"), [village("good"), village("repaired", name: "")])
    _ = admin().patch("/devices/2/records/repaired", `{"district":"Lamjung"}`)
    for temp_id in ["good", "repaired"] {
      expect_refusal("record_is_kept", "delete from record where temp_id = {temp_id}")
    }
  })
}

test "no discard lets the database delete an accepted record, or a later one that was repaired" {
  with_server(() => {
    phone = add_device("phone")
    _ = upload(phone, [village("good"), village("reused", name: "")])
    expect discard("reused").status() == 204
    _ = upload(phone, [village("reused", name: "-")])
    expect repair_district("reused").text_at("record.status") == "held"
    expect_refusal(
      "accepted_record_is_final",
      "update record set is_discarded = true where temp_id = 'good'",
    )
    for temp_id in ["good", "reused"] {
      expect_refusal("record_is_kept", "delete from record where temp_id = {temp_id}")
    }
  })
}

fn accept_held(kind: Str?, id: Str, is_recognized: Bool = false) -> sql.Statement {
  """
    update record set kind = {kind}, permanent_id = {id}::text::uuid, is_recognized = {is_recognized}
    where temp_id = 'held'
    """
}

const kinds: List<Text> = ["village", "water_system", "tap", "inspection"]

test "the database only accepts a record under an id that's registered as its kind" {
  with_unaudited_server(() => {
    _ = upload(add_device("phone"), [village("held", name: "")])
    id = add_spare_village()
    expect_refusal("record_as_village_fkey", accept_held("village", "{uuid.nil}"))
    for kind in kinds[1..] {
      expect_refusal("record_as_{kind}_fkey", accept_held(kind, id))
    }

    expect_refusal("accepted_record_has_kind", accept_held(none, id))
    expect_refusal("accepted_record_has_kind", accept_held("hamlet", id))
    expect execute(accept_held("village", id)) == 1
  })
}

test "the database refuses to give one id to two records, unless it's a tap that was recognized" {
  with_server(() => {
    reply = upload(add_device("phone"), survey_of("K1").reversed() + [village("held", name: "")])
    for index, kind in kinds {
      id = id_at(reply, index)
      expect_refusal("id_is_given_once", accept_held(kind, id))
      if kind != "tap" {
        expect_refusal("only_taps_are_recognized", accept_held(kind, id, is_recognized: true))
      }
    }
  })
}

test "the database refuses to change or delete a registered row" {
  with_server(() => {
    _ = upload(add_device("phone"), survey_of("K1"))
    expect_refusal("village_is_final", "update village set name = 'Other'")
    expect_refusal("water_system_is_final", "update water_system set name = 'Other'")
    expect_refusal("tap_is_final", "update tap set code = 'K2'")
    expect_refusal("inspection_is_final", "update inspection set condition = 'dry'")
    expect_refusal("record_as_inspection_fkey", "delete from inspection")
  })
}

fn add_merge(kind: Str, id: Str, into: Str) -> sql.Statement {
  """
    insert into merged_entry (id, kind, into_id, merged_by, merged_at)
    values ({id}::text::uuid, {kind}, {into}::text::uuid, 1, now())
    """
}

test "the database refuses a merge that leaves an id with no listed entry of its kind" {
  with_server(() => {
    (p, q, r, _) = four_villages()
    expect_merged(merge("villages", p, q), p, q)
    for (id, into) in [(r, r), (r, p), (q, p), (q, r)] {
      expect_refusal("kept_entry_is_not_merged", add_merge("village", id, into))
    }

    expect_refusal("merged_entry_pkey", add_merge("village", p, r))
    expect_refusal("into_village_fkey", add_merge("village", r, "{uuid.nil}"))
    expect_refusal("as_village_fkey", add_merge("village", "{uuid.nil}", r))
    expect_refusal("water_system_fkey", add_merge("water_system", r, q))
    expect_refusal("tap_fkey", add_merge("tap", r, q))
    expect_refusal("kind_check", add_merge("inspection", r, q))
    expect_refusal("merge_is_kept", "delete from merged_entry")
  })
}

// ## Upgrades

// An earlier build, named for what it lacked, and how many of the migrations it had.
table OldBuild            | steps: Size {
  before_id_rules         | 9   // The next is accepted_or_repaired_record_is_kept.
  before_hyphens          | 17  // The next is shut_out_builds_that_drop_hyphens.
  before_merges           | 21  // The next is shut_out_builds_that_cannot_merge.
  before_discards         | 27  // The next is create_discard.
  before_whole_households | 34  // The next is shut_out_builds_that_discard_unseen.
}

fn OldBuild.migrations(self) -> List<db.Step> { copy database.Migrations.steps[..@steps] }

// How it took its turn.
fn OldBuild.lock(self) -> sql.Statement {
  match self {
    :before_id_rules | :before_hyphens => "select id from intake_lock for update"
    :before_merges => "select id from intake_turn for update"
    :before_discards => "select id from registry_turn for update"
    :before_whole_households => "select id from record_turn for update"
  }
}

// The scene stores what that build did for devices 2 and 3, and then calls `upgrade`.
fn with_database_from(build: OldBuild, scene: fn()) {
  test_db.run(main, build.migrations(), autostart: false, () => {
    _ = execute("insert into account (name, role) values ('phone', 'device'), ('tablet', 'device')")

    // That build had finished its own upgrade, so only a later migration can ask for a release.
    if build == :before_whole_households {
      _ = execute("update record_turn set is_release_due = false")
    }

    scene()
  })
}

// Each device has an accepted village `v` and system `s`.
fn with_parents_from_before_hyphens(scene: fn()) {
  with_database_from(:before_hyphens, () => {
    for device in [2, 3] {
      (village_id, system_id) = (new_id(), new_id())
      _ = execute("insert into village values ({village_id}, 'Sikles', 'Kaski')")
      _ = execute("insert into water_system values ({system_id}, {village_id}, 'Upper', 'spring')")
      store_old(device, village("v"), village_id)
      store_old(device, water_system("s", "v"), system_id)
    }

    scene()
  })
}

fn new_id() -> Uuid { uuid.v4(Random.bytes(16)) }

fn store_old(
  device: Int,
  record: Str,
  id: Uuid? = none,
  is_recognized: Bool = false,
  sent: Str? = none,
) {
  var tree = json.parse(record).root().tree()
  some(:text(temp_id)) = tree.remove("temp_id") else panic("it has a temporary id")
  Entry { kind, content, .. } = Entry(temp_id, tree)
  _ = execute("""
    insert into record
      (device_id, temp_id, sent, content, written_at, kind, permanent_id, is_recognized)
    values ({device}, {temp_id}, {sent else content[..]}, {content}, now(), {kind}, {id}, {is_recognized})
    """)
}

// Registers device 2's tap at 28.0, 84.0.
fn register_old(record: Str, old_code: Str, sent: Str? = none) -> Uuid {
  id = new_id()
  _ = execute("""
    insert into tap select {id}, village_id, id, {old_code}, 28, 84 from water_system
    where id = (select permanent_id from record where device_id = 2 and temp_id = 's')
    """)

  store_old(2, record, id, sent: sent)
  id
}

fn is_serving() -> Bool { anonymous().get("/healthz").end is :status(200) }

fn upgrade() {
  start([])
  expect becomes_true(1m, is_serving)
}

fn old_id(device: Int, temp_id: Str) -> Text {
  admin().get("/devices/{device}/records/{temp_id}").text_at("id")
}

test "a copy of an older build can't take its turn after the upgrade" {
  build = each(OldBuild.all)
  with_database_from(build, () => {
    expect execute(build.lock()) == 1
    upgrade()
    expect execute(build.lock()) fails error.Error { code: "42P01", .. }  // There's no such table.
  })
}

// ## Upgrading from before the database had rules about ids

const old_rows: Sql = """
  insert into account (name, role) values ('phone', 'device');
  insert into village values ('00000000-0000-0000-0000-000000000001', 'Sikles', 'Kaski');
  insert into record (device_id, temp_id, sent, content, written_at, kind, permanent_id)
  select 2, 'v', body, body, now(), 'village', id
  from village, (select '\{"district":"Kaski","kind":"village","name":"Sikles"}' as body) sent
  """

test "records from before the database had rules about ids are kept, and come under them" {
  test_db.run(main, OldBuild.before_id_rules.migrations(), inserts: [old_rows], () => {
    expect_refusal("record_as_village_fkey", "delete from village")
    phone = device_with_id(2)
    reply = upload(phone, [village("v"), water_system("s", "v")])
    expect column(reply, "records", "upload") == "repeat new" and registered() == [1, 1, 0, 0]
  })
}

// ## Upgrading from when no hyphen in a code counted

test "the upgrade gives a tap its hyphens, and releases the tap that was held for its code" {
  with_parents_from_before_hyphens(() => {
    id = register_old(tap("a", "v", "s", "W1-12"), "W112")
    store_old(2, tap("b", "v", "s", "W11-2", latitude: 28.1))
    store_old(2, inspection("i", "b"))
    upgrade()

    expect admin().get("/records?status=held").int_at("items.size") == 0
    expect registered() == [2, 2, 2, 1] and registered_codes() == ["W1-12", "W11-2"]
    reply = upload(device_with_id(3), [tap("a", "v", "s", "W1-12")])
    expect id_at(reply, 0) == "{id}"
    audit.expect_rules_hold()
  })
}

test "after the upgrade, each old tap is recognized from the spelling that registered it" {
  set_time_limit(5m)
  var taps = List<Text>(), old_codes = List<Text>(), expected = List<Text>()
  for n, spelling in samples.spellings(3) {
    typed = "{spelling}{n}x{n}y{spelling}"
    expected.push(model.shown_code(typed))
    old_codes.push(model.read_plate(typed).join(""))

    // The code has to be found among fields that the service doesn't know.
    odd = `{"a":{"code":"1-1"},"b":"\"code\":\"2-2\u0000\\u0000\ud83d","code\u0000":1e999999,`
    taps.push(odd + tap("t{n}", "v", "s", typed)[1..])
  }

  with_parents_from_before_hyphens(() => {
    ids = List.filled_by(taps.size, n => "{register_old(taps[n], old_codes[n])}")
    upgrade()
    expect registered_codes() == expected.sorted()
    expect column(upload(device_with_id(3), taps), "records", "id") == ids.join(" ")
    audit.expect_rules_hold()
  })
}

test "the upgrade goes by a tap's repaired code, and a record that was recognized keeps its id" {
  with_parents_from_before_hyphens(() => {
    id = register_old(tap("a", "v", "s", "W1-12"), "W112", sent: `{"code":"W11-2?"}`)
    store_old(3, tap("merged", "v", "s", "W11-2"), id, is_recognized: true)
    upgrade()
    expect registered_codes() == ["W1-12"]

    reply =
      upload(device_with_id(3), [tap("merged", "v", "s", "W11-2"), tap("b", "v", "s", "W11-2")])
    expect column(reply, "records", "upload") == "repeat new"
    expect id_at(reply, 0) == "{id}" and registered_codes() == ["W1-12", "W11-2"]
  })
}

test "of the taps that the upgrade frees, the first that was uploaded has the code" {
  with_parents_from_before_hyphens(() => {
    _ = register_old(tap("a", "v", "s", "W1-1-2"), "W112")
    store_old(2, tap("still-far", "v", "s", "W1-1-2", latitude: 29.0))
    store_old(2, tap("first", "v", "s", "W1-12", latitude: 28.1))
    store_old(3, tap("second", "v", "s", "W1-12", latitude: 28.2))
    store_old(3, inspection("early", "first"))
    store_old(3, tap("first", "v", "s", "W11-2", latitude: 28.3))
    store_old(2, tap("second", "v", "s", "W11-2", latitude: 28.4))
    store_old(2, tap("same", "v", "s", "W11-2", latitude: 28.3))
    upgrade()
    expect column(admin().get("/records?status=held"), "items", "temp_id")
      == "second still-far second"
    expect registered() == [2, 2, 3, 1]
    audit.expect_rules_hold()
  })
}

test "a blank name that was accepted stays, and one that was waiting is now held for it" {
  with_parents_from_before_hyphens(() => {
    id = new_id()
    _ = execute("insert into village values ({id}, '-', 'Kaski')")
    store_old(2, village("blank", name: "-"), id)
    store_old(2, water_system("waiting", "late").replace("Upper", "-"))
    upgrade()

    records = [village("blank", name: "-"), water_system("s2", "blank"), village("late")]
    expect statuses(upload(device_with_id(2), records)) == "accepted accepted accepted"
    expect column(show("waiting"), "problems", "field") == "name"
  })
}

test "an upgrade that fails partway is finished by the next start" {
  set_time_limit(5m)
  with_parents_from_before_hyphens(() => {
    _ = register_old(tap("a", "v", "s", "W1-12"), "W112")
    store_old(2, tap("b", "v", "s", "W11-2", latitude: 28.1))
    store_old(2, inspection("i", "b"))
    simulate(() => {
      start([])
      _ = becomes_true(10s, is_serving)
    })

    upgrade()
    expect registered() == [2, 2, 2, 1] and registered_codes() == ["W1-12", "W11-2"]
    audit.expect_rules_hold()
  })
}

test "of two copies that finish the upgrade at once, neither goes on until it's done" {
  with_parents_from_before_hyphens(() => {
    _ = register_old(tap("a", "v", "s", "W1-12"), "W112")
    store_old(2, tap("b", "v", "s", "W11-2", latitude: 28.1))
    store_old(2, inspection("i", "b"))
    with db.Pool = db.new_pool() {
      var opened = test_db.of_scene()
      opened.migrate<database.Migrations>()
    }

    simulate(only: [], () => {
      _ = tasks.map_index(2, _ => {
        with db.Pool = db.new_pool(), db.Db = test_db.of_scene() {
          db.read_committed(tx => upgrades.finish(edit tx))
        }

        expect test_db.rows("select temp_id from record where permanent_id is null") == []
      })
    })

    audit.expect_rules_hold()
  })
}

// ## Upgrading from before merges

test "a tap that was recognized before the upgrade is shared, however it named its parents" {
  by_permanent_id = each(false, true)
  with_parents_from_before_hyphens(() => {
    [[some(village_id)], [some(system_id)]] = test_db.rows(
      "select permanent_id from record where device_id = 3 order by arrival"
    ) else panic("it has a village and a system")
    var record = tap("t", "v", "s", "K1").replace(`{"temp_id":"v"}`, `{"temp_id":"v","id":null}`)
    if by_permanent_id {
      record =
        tap("t", village_id.upper_ascii(), system_id, "K1").replace(`{"id"`, `{"temp_id":null,"id"`)
    }

    odd = `{"a":{"village":{"id":"x"}},"b":"\u0000\\u0000\ud83d","village\u0000":1e999999,`
    id = register_old(tap("t", "v", "s", "K1"), "K1")
    store_old(3, odd + record[1..], id, is_recognized: true)
    store_old(2, tap("again", "v", "s", "K1"), id, is_recognized: true)
    store_old(
      3,
      tap("held", "v", "s", "K1", latitude: 0.0).replace(`{"temp_id":"s"}`, `{"id":"x"}`),
    )
    upgrade()

    (villages, systems) = ([old_id(2, "v"), village_id], [old_id(2, "s"), system_id])
    expect suggestions() == [
      suggestion("village", "same_name", villages),
      suggestion("village", "shared_tap", villages),
      suggestion("water_system", "shared_tap", systems),
    ]

    expect_merged(merge("villages", villages[0], villages[1]), villages[0], villages[1])
    expect_merged(merge("water-systems", systems[0], systems[1]), systems[0], systems[1])
    expect suggestions() == []
      and listed("/taps?village_id={villages[0]}", "village_id") == [village_id]
    audit.expect_rules_hold()
  })
}

// ## Upgrading from before discards

test "a record from before the upgrade can be discarded, and its batch doesn't bring it back" {
  with_parents_from_before_hyphens(() => {
    sent = village("junk", name: "")
    store_old(2, sent)
    _ = execute("update record set repaired_by = 1 where temp_id = 'junk'")
    upgrade()
    expect discard("junk").status() == 204
    expect column(upload(device_with_id(2), [sent]), "rejected", "index") == "0"
    audit.expect_rules_hold()
  })
}

// ## Upgrading from when 42.0 wasn't whole

test "the upgrade releases a village that was only held for its 42.0, and all that waited for it" {
  records = survey_of("K1")[..3] + [
    with_households(village("v"), "42.0"),
    with_households(without_district("w", "Tangting"), "42.0"),
  ]

  with_database_from(:before_whole_households, () => {
    for record in records { store_old(2, record) }
    upgrade()
    expect registered() == [1, 1, 1, 1] and listed("/villages", "households") == ["42"]
    expect listed("/records?status=held", "temp_id") == ["w"]
    expect column(show("w"), "problems", "field") == "district"
    expect column(upload(device_with_id(2), records), "records", "upload")
      == "repeat repeat repeat repeat repeat"
    audit.expect_rules_hold()
  })
}

test "of the taps that such villages free, the first that was uploaded has the code" {
  (first, second) = each((2, 3), (3, 2))
  with_database_from(:before_whole_households, () => {
    store_old(first, tap("a", "v", "s", "A"))
    store_old(second, tap("a", "v", "s", "A", latitude: 29.0))
    store_old(second, tap("b", "v", "s", "B"))
    store_old(first, tap("b", "v", "s", "B", latitude: 29.0))
    for device in [2, 3] {
      for of_tap in ["a", "b"] { store_old(device, inspection("i{of_tap}", of_tap)) }
      store_old(device, water_system("s", "v"))
      store_old(device, with_households(village("v"), "1e2"))
    }

    upgrade()
    expect listed("/records?status=held&device_id={first}", "temp_id") == ["b", "ib"]
    expect listed("/records?status=held&device_id={second}", "temp_id") == ["a", "ia"]
    audit.expect_rules_hold()
  })
}

// ## Access

fn set_up_device(name: Str) -> Customer {
  device = add_device(name)
  _ = upload(device, [village("held-{name}", name: ""), water_system("s-{name}", "lost-{name}")])
  _ = upload(device, [village("held-{name}", name: name)] + survey_of(name))
  path = "/devices/{device.get("/records").int_at("items.0.device_id")}/records"
  _ = device.get("{path}/s-{name}")
  _ = admin().patch("{path}/held-{name}", `{"district":"Lamjung"}`)
  _ = admin().post("{path}/lost-{name}", village("lost-{name}", name: ""))
  _ = upload(device, [inspection("i-{name}", "gone-{name}")])
  _ = admin().post("{path}/gone-{name}", tap("gone-{name}", "lost-{name}", "s-{name}", "G{name}"))
  _ = upload(device, [village("junk-{name}", name: ""), village("junk-{name}", name: "-")])
  _ = admin().delete("{path}/junk-{name}?conflicts=1")
  twins = upload(device, [
    village("v2"),
    water_system("s2", "v2"),
    tap("t2", "v2", "s2", "T{name}"),
    tap("t3", "v", "s", "U{name}", latitude: 28.0008),
    tap("t4", "v2", "s2", "U{name}", latitude: 27.9995),
    village("v3"),
  ])

  _ = merge("taps", id_at(twins, 3), id_at(twins, 2))
  _ = merge("water-systems", id_at(twins, 1), device.get("{path}/s").text_at("id"))
  _ = merge("villages", id_at(twins, 5), id_at(twins, 0))
  Customer {
    people: [device],
    staff: [admin()],
    staff_only: [
      "/accounts/*",
      "/repairs",
      "/conflicts",
      "/duplicates",
      "PATCH POST DELETE /devices/*",
      "POST /villages/*",
      "POST /water-systems/*",
      "POST /taps/*",
    ],
  }
}

// This finds each route by itself, including any that are added later.
test "no device can see or change another's records, or act as a coordinator" {
  set_time_limit(5m)
  registry_paths = ["/villages", "/water-systems", "/taps", "/inspections", "/merges"]
  access_test.run(with_server, set_up_device, registry_paths.map(path => :shared(path)))
}

// This finds the routes by itself too, and each of its short runs ends with the audit.
test "no series of requests gets a 500 or leaves a rule broken" (seed: request_search.Seed) {
  set_time_limit(5m)
  request_search.run(with_server, seed, set_up_device, requests: 150)
}

// Accepted records are in the shared registry, so it's held ones and conflicts that are private.
test "a device can't tell what another has held, by a count, a reason or a refusal" {
  set_time_limit(5m)
  two_worlds.run(with_server, worlds => {
    (phone, tablet) = (add_device("phone"), add_device("tablet"))
    _ = upload(tablet, [water_system("waits", "v")])
    _ = worlds.secretly(
      owner: phone,
      outsiders: [tablet, anonymous()],
      () => upload(phone, survey_of("K1", name: "") + [village("v", name: "Tangting")]),
    )

    // These use the phone's temporary ids, as parents, as other kinds and as its own, and its code.
    _ = upload(tablet, [inspection("j", "s"), inspection("k", "t")])
    _ = upload(tablet, [
      village("i"),
      water_system("s2", "i"),
      tap("t", "i", "s2", "K1", latitude: 29.0),
    ])
    worlds.also_get(["/records?device_id=2", "/records?limit=1", "/devices/2/records/v"])
  })
}
