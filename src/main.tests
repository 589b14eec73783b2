// A scene runs the real server beside an empty database, on a simulated network and clock. Those
// here cover all of the routes together, and scenes/ has a file for each subject.
import sql
import server/access_test { Customer }
import server/db { Schema }
import server/request_search
import server/scenarios { TestClient, anonymous }
import server/test_db
import server/two_worlds
import ./audit
import ./comparison
import ./samples { inspection, survey_of, tap, village, water_system }
import ./scenes/helpers { add_device, admin, id_at, merge, upload }

with main

// Whatever the scene does, it has to leave tables that keep the rules.
pub fn with_server(scene: fn()) {
  with_unaudited_server(() => {
    scene()
    audit.expect_rules_hold()
  })
}

// This is for a scene that writes to the tables by hand.
pub fn with_unaudited_server(scene: fn()) { with_database(database.Migrations.steps, scene) }

// The database starts with just `migrations` and `inserts`, and the server runs the rest.
pub fn with_database(
  migrations: [db.Step],
  autostart: Bool = true,
  inserts: [Sql] = [],
  scene: fn(),
) {
  test_db.run(main, migrations, autostart: autostart, inserts: inserts, scene)
}

// ## Against a model

fn two_devices() -> Map<Int, TestClient> {
  Map.of_pairs([(2, add_device("phone")), (3, add_device("tablet"))])
}

fn compare_with_model(seed: u64) {
  with_server(() => comparison.run(admin(), two_devices(), seed))
}

test "the server agrees with a plain model" {
  set_time_limit(5m)
  compare_with_model(u64(each(0..24)))
}

// `stet test --for 5m` keeps drawing new ones.
test "it agrees from other seeds too" (seed: u64) {
  set_time_limit(5m)
  compare_with_model(seed)
}

test "it agrees through many merges" {
  set_time_limit(5m)
  with_server(() => comparison.run_merges(admin(), two_devices(), u64(each(0..24))))
}

test "it agrees through many discards" {
  set_time_limit(5m)
  with_server(() => comparison.run_discards(admin(), two_devices(), u64(each(0..24))))
}

test "it agrees when temporary ids are reused for other taps" {
  set_time_limit(5m)
  with_server(() => comparison.run_disputes(admin(), two_devices(), u64(each(0..24))))
}

// ## Access

fn set_up_device(name: Str) -> Customer {
  device = add_device(name)
  _ = upload(device, [village("held-{name}", name: ""), water_system("s-{name}", "lost-{name}")])
  _ = upload(device, [village("held-{name}", name: name)] + survey_of(name))
  path = "/devices/{device.get("/records").int_at("items.0.device_id")}/records"
  _ = device.get("{path}/s-{name}")
  _ = admin().patch("{path}/held-{name}", `{"district":"Lamjung"}`)
  _ = admin().post("{path}/lost-{name}", village("lost-{name}", name: ""))
  _ = upload(device, [inspection("i-{name}", "gone-{name}")])
  _ = admin().post("{path}/gone-{name}", tap("gone-{name}", "lost-{name}", "s-{name}", "G{name}"))
  _ = upload(device, [village("junk-{name}", name: ""), village("junk-{name}", name: "-")])
  _ = admin().delete("{path}/junk-{name}?conflicts=1")
  twins = upload(device, [
    village("v2"),
    water_system("s2", "v2"),
    tap("t2", "v2", "s2", "T{name}"),
    tap("t3", "v", "s", "U{name}", latitude: 28.0008),
    tap("t4", "v2", "s2", "U{name}", latitude: 27.9995),
    village("v3"),
  ])

  _ = merge("taps", id_at(twins, 3), id_at(twins, 2))
  _ = merge("water-systems", id_at(twins, 1), device.get("{path}/s").text_at("id"))
  _ = merge("villages", id_at(twins, 5), id_at(twins, 0))
  Customer {
    people: [device],
    staff: [admin()],
    staff_only: [
      "/accounts/*",
      "/repairs",
      "/conflicts",
      "/duplicates",
      "PATCH POST DELETE /devices/*",
      "POST /villages/*",
      "POST /water-systems/*",
      "POST /taps/*",
    ],
  }
}

// This finds each route by itself, including any that are added later.
test "no device can see or change another's records, or act as a coordinator" {
  set_time_limit(5m)
  registry_paths = ["/villages", "/water-systems", "/taps", "/inspections", "/merges"]
  access_test.run(with_server, set_up_device, registry_paths.map(path => :shared(path)))
}

// This finds the routes by itself too, and each of its short runs ends with the audit.
test "no series of requests gets a 500 or leaves a rule broken" (seed: request_search.Seed) {
  set_time_limit(5m)
  request_search.run(with_server, seed, set_up_device, requests: 150)
}

// Accepted records are in the shared registry, so it's held ones and conflicts that are private.
test "a device can't tell what another has held, by a count, a reason or a refusal" {
  set_time_limit(5m)
  two_worlds.run(with_server, worlds => {
    (phone, tablet) = (add_device("phone"), add_device("tablet"))
    _ = upload(tablet, [water_system("waits", "v")])
    _ = worlds.secretly(
      owner: phone,
      outsiders: [tablet, anonymous()],
      () => upload(phone, survey_of("K1", name: "") + [village("v", name: "Tangting")]),
    )

    // These use the phone's temporary ids, as parents, as other kinds and as its own, and its code.
    _ = upload(tablet, [inspection("j", "s"), inspection("k", "t")])
    _ = upload(tablet, [
      village("i"),
      water_system("s2", "i"),
      tap("t", "i", "s2", "K1", latitude: 29.0),
    ])
    worlds.also_get(["/records?device_id=2", "/records?limit=1", "/devices/2/records/v"])
  })
}
