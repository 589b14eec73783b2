// Starting this build on a database that an older one left.
import error
import json
import sql
import tasks
import uuid { Uuid }
import server/db { Schema }
import server/scenarios { anonymous, becomes_true, start }
import server/test_db
import ../audit
import ../batch { Entry }
import ../database
import ../main { with_database }
import ../model
import ../samples {
  inspection, survey_of, tap, village, water_system, with_households, without_district,
}
import ../upgrades
import ./helpers {
  admin, column, device_with_id, discard, execute, expect_merged, expect_refusal, id_at, listed,
  merge, registered, registered_codes, show, statuses, suggestion, suggestions, upload,
}

with main

// An earlier build, named for what it lacked, and how many of the migrations it had.
table OldBuild            | steps: Size {
  before_id_rules         | 9   // The next is accepted_or_repaired_record_is_kept.
  before_hyphens          | 17  // The next is shut_out_builds_that_drop_hyphens.
  before_merges           | 21  // The next is shut_out_builds_that_cannot_merge.
  before_discards         | 27  // The next is create_discard.
  before_whole_households | 34  // The next is shut_out_builds_that_discard_unseen.
}

fn OldBuild.migrations(self) -> List<db.Step> { copy database.Migrations.steps[..@steps] }

// How it took its turn.
fn OldBuild.lock(self) -> sql.Statement {
  match self {
    :before_id_rules | :before_hyphens => "select id from intake_lock for update"
    :before_merges => "select id from intake_turn for update"
    :before_discards => "select id from registry_turn for update"
    :before_whole_households => "select id from record_turn for update"
  }
}

// The scene stores what that build did for devices 2 and 3, and then calls `upgrade`.
fn with_database_from(build: OldBuild, scene: fn()) {
  with_database(build.migrations(), autostart: false, () => {
    _ = execute("insert into account (name, role) values ('phone', 'device'), ('tablet', 'device')")

    // That build had finished its own upgrade, so only a later migration can ask for a release.
    if build == :before_whole_households {
      _ = execute("update record_turn set is_release_due = false")
    }

    scene()
  })
}

// Each device has an accepted village `v` and system `s`.
fn with_parents_from_before_hyphens(scene: fn()) {
  with_database_from(:before_hyphens, () => {
    for device in [2, 3] {
      (village_id, system_id) = (new_id(), new_id())
      _ = execute("insert into village values ({village_id}, 'Sikles', 'Kaski')")
      _ = execute("insert into water_system values ({system_id}, {village_id}, 'Upper', 'spring')")
      store_old(device, village("v"), village_id)
      store_old(device, water_system("s", "v"), system_id)
    }

    scene()
  })
}

fn new_id() -> Uuid { uuid.v4(Random.bytes(16)) }

fn store_old(
  device: Int,
  record: Str,
  id: Uuid? = none,
  is_recognized: Bool = false,
  sent: Str? = none,
) {
  var tree = json.parse(record).root().tree()
  some(:text(temp_id)) = tree.remove("temp_id") else panic("it has a temporary id")
  Entry { kind, content, .. } = Entry(temp_id, tree)
  _ = execute("""
    insert into record
      (device_id, temp_id, sent, content, written_at, kind, permanent_id, is_recognized)
    values ({device}, {temp_id}, {sent else content[..]}, {content}, now(), {kind}, {id}, {is_recognized})
    """)
}

// Registers device 2's tap at 28.0, 84.0.
fn register_old(record: Str, old_code: Str, sent: Str? = none) -> Uuid {
  id = new_id()
  _ = execute("""
    insert into tap select {id}, village_id, id, {old_code}, 28, 84 from water_system
    where id = (select permanent_id from record where device_id = 2 and temp_id = 's')
    """)

  store_old(2, record, id, sent: sent)
  id
}

fn is_serving() -> Bool { anonymous().get("/healthz").end is :status(200) }

fn upgrade() {
  start([])
  expect becomes_true(1m, is_serving)
}

fn old_id(device: Int, temp_id: Str) -> Text {
  admin().get("/devices/{device}/records/{temp_id}").text_at("id")
}

test "a copy of an older build can't take its turn after the upgrade" {
  build = each(OldBuild.all)
  with_database_from(build, () => {
    expect execute(build.lock()) == 1
    upgrade()
    expect execute(build.lock()) fails error.Error { code: "42P01", .. }  // There's no such table.
  })
}

// ## Upgrading from before the database had rules about ids

const old_rows: Sql = """
  insert into account (name, role) values ('phone', 'device');
  insert into village values ('00000000-0000-0000-0000-000000000001', 'Sikles', 'Kaski');
  insert into record (device_id, temp_id, sent, content, written_at, kind, permanent_id)
  select 2, 'v', body, body, now(), 'village', id
  from village, (select '\{"district":"Kaski","kind":"village","name":"Sikles"}' as body) sent
  """

test "records from before the database had rules about ids are kept, and come under them" {
  with_database(OldBuild.before_id_rules.migrations(), inserts: [old_rows], () => {
    expect_refusal("record_as_village_fkey", "delete from village")
    phone = device_with_id(2)
    reply = upload(phone, [village("v"), water_system("s", "v")])
    expect column(reply, "records", "upload") == "repeat new" and registered() == [1, 1, 0, 0]
  })
}

// ## Upgrading from when no hyphen in a code counted

test "the upgrade gives a tap its hyphens, and releases the tap that was held for its code" {
  with_parents_from_before_hyphens(() => {
    id = register_old(tap("a", "v", "s", "W1-12"), "W112")
    store_old(2, tap("b", "v", "s", "W11-2", latitude: 28.1))
    store_old(2, inspection("i", "b"))
    upgrade()

    expect admin().get("/records?status=held").int_at("items.size") == 0
    expect registered() == [2, 2, 2, 1] and registered_codes() == ["W1-12", "W11-2"]
    reply = upload(device_with_id(3), [tap("a", "v", "s", "W1-12")])
    expect id_at(reply, 0) == "{id}"
    audit.expect_rules_hold()
  })
}

test "after the upgrade, each old tap is recognized from the spelling that registered it" {
  set_time_limit(5m)
  var taps = List<Text>(), old_codes = List<Text>(), expected = List<Text>()
  for n, spelling in samples.spellings(3) {
    typed = "{spelling}{n}x{n}y{spelling}"
    expected.push(model.shown_code(typed))
    old_codes.push(model.read_plate(typed).join(""))

    // The code has to be found among fields that the service doesn't know.
    odd = `{"a":{"code":"1-1"},"b":"\"code\":\"2-2\u0000\\u0000\ud83d","code\u0000":1e999999,`
    taps.push(odd + tap("t{n}", "v", "s", typed)[1..])
  }

  with_parents_from_before_hyphens(() => {
    ids = List.filled_by(taps.size, n => "{register_old(taps[n], old_codes[n])}")
    upgrade()
    expect registered_codes() == expected.sorted()
    expect column(upload(device_with_id(3), taps), "records", "id") == ids.join(" ")
    audit.expect_rules_hold()
  })
}

test "the upgrade goes by a tap's repaired code, and a record that was recognized keeps its id" {
  with_parents_from_before_hyphens(() => {
    id = register_old(tap("a", "v", "s", "W1-12"), "W112", sent: `{"code":"W11-2?"}`)
    store_old(3, tap("merged", "v", "s", "W11-2"), id, is_recognized: true)
    upgrade()
    expect registered_codes() == ["W1-12"]

    reply =
      upload(device_with_id(3), [tap("merged", "v", "s", "W11-2"), tap("b", "v", "s", "W11-2")])
    expect column(reply, "records", "upload") == "repeat new"
    expect id_at(reply, 0) == "{id}" and registered_codes() == ["W1-12", "W11-2"]
  })
}

test "of the taps that the upgrade frees, the first that was uploaded has the code" {
  with_parents_from_before_hyphens(() => {
    _ = register_old(tap("a", "v", "s", "W1-1-2"), "W112")
    store_old(2, tap("still-far", "v", "s", "W1-1-2", latitude: 29.0))
    store_old(2, tap("first", "v", "s", "W1-12", latitude: 28.1))
    store_old(3, tap("second", "v", "s", "W1-12", latitude: 28.2))
    store_old(3, inspection("early", "first"))
    store_old(3, tap("first", "v", "s", "W11-2", latitude: 28.3))
    store_old(2, tap("second", "v", "s", "W11-2", latitude: 28.4))
    store_old(2, tap("same", "v", "s", "W11-2", latitude: 28.3))
    upgrade()
    expect column(admin().get("/records?status=held"), "items", "temp_id")
      == "second still-far second"
    expect registered() == [2, 2, 3, 1]
    audit.expect_rules_hold()
  })
}

test "a blank name that was accepted stays, and one that was waiting is now held for it" {
  with_parents_from_before_hyphens(() => {
    id = new_id()
    _ = execute("insert into village values ({id}, '-', 'Kaski')")
    store_old(2, village("blank", name: "-"), id)
    store_old(2, water_system("waiting", "late").replace("Upper", "-"))
    upgrade()

    records = [village("blank", name: "-"), water_system("s2", "blank"), village("late")]
    expect statuses(upload(device_with_id(2), records)) == "accepted accepted accepted"
    expect column(show("waiting"), "problems", "field") == "name"
  })
}

test "an upgrade that fails partway is finished by the next start" {
  set_time_limit(5m)
  with_parents_from_before_hyphens(() => {
    _ = register_old(tap("a", "v", "s", "W1-12"), "W112")
    store_old(2, tap("b", "v", "s", "W11-2", latitude: 28.1))
    store_old(2, inspection("i", "b"))
    simulate(() => {
      start([])
      _ = becomes_true(10s, is_serving)
    })

    upgrade()
    expect registered() == [2, 2, 2, 1] and registered_codes() == ["W1-12", "W11-2"]
    audit.expect_rules_hold()
  })
}

test "of two copies that finish the upgrade at once, neither goes on until it's done" {
  with_parents_from_before_hyphens(() => {
    _ = register_old(tap("a", "v", "s", "W1-12"), "W112")
    store_old(2, tap("b", "v", "s", "W11-2", latitude: 28.1))
    store_old(2, inspection("i", "b"))
    with db.Pool = db.new_pool() {
      var opened = test_db.of_scene()
      opened.migrate<database.Migrations>()
    }

    simulate(only: [], () => {
      _ = tasks.map_index(2, _ => {
        with db.Pool = db.new_pool(), db.Db = test_db.of_scene() {
          db.read_committed(tx => upgrades.finish(edit tx))
        }

        expect test_db.rows("select temp_id from record where permanent_id is null") == []
      })
    })

    audit.expect_rules_hold()
  })
}

// ## Upgrading from before merges

test "a tap that was recognized before the upgrade is shared, however it named its parents" {
  by_permanent_id = each(false, true)
  with_parents_from_before_hyphens(() => {
    [[some(village_id)], [some(system_id)]] = test_db.rows(
      "select permanent_id from record where device_id = 3 order by arrival"
    ) else panic("it has a village and a system")
    var record = tap("t", "v", "s", "K1").replace(`{"temp_id":"v"}`, `{"temp_id":"v","id":null}`)
    if by_permanent_id {
      record =
        tap("t", village_id.upper_ascii(), system_id, "K1").replace(`{"id"`, `{"temp_id":null,"id"`)
    }

    odd = `{"a":{"village":{"id":"x"}},"b":"\u0000\\u0000\ud83d","village\u0000":1e999999,`
    id = register_old(tap("t", "v", "s", "K1"), "K1")
    store_old(3, odd + record[1..], id, is_recognized: true)
    store_old(2, tap("again", "v", "s", "K1"), id, is_recognized: true)
    store_old(
      3,
      tap("held", "v", "s", "K1", latitude: 0.0).replace(`{"temp_id":"s"}`, `{"id":"x"}`),
    )
    upgrade()

    (villages, systems) = ([old_id(2, "v"), village_id], [old_id(2, "s"), system_id])
    expect suggestions() == [
      suggestion("village", "same_name", villages),
      suggestion("village", "shared_tap", villages),
      suggestion("water_system", "shared_tap", systems),
    ]

    expect_merged(merge("villages", villages[0], villages[1]), villages[0], villages[1])
    expect_merged(merge("water-systems", systems[0], systems[1]), systems[0], systems[1])
    expect suggestions() == []
      and listed("/taps?village_id={villages[0]}", "village_id") == [village_id]
    audit.expect_rules_hold()
  })
}

// ## Upgrading from before discards

test "a record from before the upgrade can be discarded, and its batch doesn't bring it back" {
  with_parents_from_before_hyphens(() => {
    sent = village("junk", name: "")
    store_old(2, sent)
    _ = execute("update record set repaired_by = 1 where temp_id = 'junk'")
    upgrade()
    expect discard("junk").status() == 204
    expect column(upload(device_with_id(2), [sent]), "rejected", "index") == "0"
    audit.expect_rules_hold()
  })
}

// ## Upgrading from when 42.0 wasn't whole

test "the upgrade releases a village that was only held for its 42.0, and all that waited for it" {
  records = survey_of("K1")[..3] + [
    with_households(village("v"), "42.0"),
    with_households(without_district("w", "Tangting"), "42.0"),
  ]

  with_database_from(:before_whole_households, () => {
    for record in records { store_old(2, record) }
    upgrade()
    expect registered() == [1, 1, 1, 1] and listed("/villages", "households") == ["42"]
    expect listed("/records?status=held", "temp_id") == ["w"]
    expect column(show("w"), "problems", "field") == "district"
    expect column(upload(device_with_id(2), records), "records", "upload")
      == "repeat repeat repeat repeat repeat"
    audit.expect_rules_hold()
  })
}

test "of the taps that such villages free, the first that was uploaded has the code" {
  (first, second) = each((2, 3), (3, 2))
  with_database_from(:before_whole_households, () => {
    store_old(first, tap("a", "v", "s", "A"))
    store_old(second, tap("a", "v", "s", "A", latitude: 29.0))
    store_old(second, tap("b", "v", "s", "B"))
    store_old(first, tap("b", "v", "s", "B", latitude: 29.0))
    for device in [2, 3] {
      for of_tap in ["a", "b"] { store_old(device, inspection("i{of_tap}", of_tap)) }
      store_old(device, water_system("s", "v"))
      store_old(device, with_households(village("v"), "1e2"))
    }

    upgrade()
    expect listed("/records?status=held&device_id={first}", "temp_id") == ["b", "ib"]
    expect listed("/records?status=held&device_id={second}", "temp_id") == ["a", "ia"]
    audit.expect_rules_hold()
  })
}
