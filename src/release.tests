import ./samples { held_records, inspection, key_of, tap, village, water_system }

fn accepted_of(records: [Text], take known: Known = Known {}) -> List<Text> {
  held = held_records(records)
  release(edit known, held)
  held.filter_map((key, _) => known.identity(key).map(_ => copy key.temp_id))
}

test "children that come before their parents are accepted with them" {
  records = [inspection("i", "t"), tap("t", "v", "s", "K1"), water_system("s", "v"), village("v")]
  expect accepted_of(records) == ["i", "t", "s", "v"]
}

test "a faulty or missing record holds its dependents, and nothing else" {
  faulty = water_system("s", "v", source: "tanker")
  expect accepted_of([inspection("i", "t"), tap("t", "v", "s", "K1"), faulty, village("v")])
    == ["v"]
  expect accepted_of([inspection("i", "t"), water_system("s", "v"), village("v")]) == ["s", "v"]
}

test "a parent of the wrong kind doesn't count, and nor does a record itself" {
  expect accepted_of([inspection("i", "t"), village("t")]) == ["t"]
  expect accepted_of([water_system("v", "v")]) == []
}

test "a parent from an earlier batch counts only if it's from the same device" {
  device = each(1, 2)
  var known = Known {}
  known.accepted[:temporary(key_of("v", device))] = Identity { id: uuid.max_value, kind: :village }
  expect accepted_of([water_system("s", "v")], known).size == if device == 1 { 1 } else { 0 }
}

test "taps with one code are one tap if they're near, and otherwise the later one is held" {
  held = held_records([
    tap("waits", "v", "missing", "K1", latitude: 29.0),
    tap("first", "v", "s", "K1"),
    tap("near", "v", "s", "k-१", latitude: 28.0005),
    tap("far", "v", "s", "K1", latitude: 28.001),
    tap("other", "v", "s", "K2"),
    water_system("s", "v"),
    village("v"),
  ])

  var known = Known {}
  release(edit known, held)
  ids = held.map((key, _) => known.identity(key)?.id.low)
  expect ids == [none, some(1), some(1), none, some(4), some(5), some(6)]
}
