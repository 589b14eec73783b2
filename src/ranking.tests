import ./samples { held_records, inspection, tap, village, water_system }

// Accepts what it can of `records`, and describes the ranking of the rest.
fn ranking_of(records: [Text]) -> List<Text> {
  var held = held_records(records), known = Known {}
  release.release(edit known, held)
  held.retain((key, _) => known.identity(key) is none)
  for key, record in held { known.held_kinds[key] = record.draft.kind }

  var suggestions = suggest(known, held)
  keep_best(edit suggestions, 10)
  suggestions.map(one => "{one.action.name} {one.temp_id}: frees {one.frees}, blocks {one.blocks}")
}

test "a repair is ranked by what it frees alone, and not by how much depends on it" {
  records = [
    village("v", name: ""),
    water_system("s", "v", source: "tanker"),
    tap("t", "v", "s", "K1"),
    inspection("i", "t"),
    inspection("j", "lost"),
  ]

  expect ranking_of(records) == [
    "supply lost: frees 2, blocks 1",
    "repair v: frees 1, blocks 3",
    "repair s: frees 0, blocks 2",
  ]
}

test "a tap that needs two repairs is freed by neither" {
  records = [village("a"), water_system("s", "a", source: ""), tap("t", "b", "s", "K1")]
  expect ranking_of(records) == ["supply b: frees 1, blocks 1", "repair s: frees 1, blocks 1"]
}

test "taps that would clash with each other aren't both counted" {
  records = [
    village("v"),
    tap("t1", "v", "s", "K1"),
    tap("t2", "v", "s", "K1", latitude: 29.0),
    inspection("i", "t2"),
  ]

  expect ranking_of(records) == ["supply s: frees 2, blocks 3"]
}

test "a waiting tap that clashes with a registered one needs a repair of its own" {
  records = [
    village("v"),
    water_system("s", "v"),
    tap("registered", "v", "s", "K1"),
    tap("far", "v", "lost", "K1", latitude: 29.0),
  ]

  expect ranking_of(records) == ["supply lost: frees 1, blocks 1", "repair far: frees 0, blocks 0"]
}

test "a parent of unknown kind is taken as the kind that frees most" {
  records = [
    Text(`{"temp_id":"x"}`),
    water_system("s", "x"),
    inspection("i", "x"),
    inspection("j", "x"),
  ]
  expect ranking_of(records) == ["repair x: frees 3, blocks 3"]
}

test "a record of unknown kind waits for the parents of the kind that it's taken as" {
  x = Text(`{"temp_id":"x","village":{"temp_id":"lost"}}`)
  expect ranking_of([copy x]) == ["repair x: frees 0, blocks 0"]
  expect ranking_of([copy x, inspection("i", "x")]) == ["repair x: frees 0, blocks 1"]
  expect ranking_of([x, water_system("s", "x")]) == ["repair x: frees 2, blocks 1"]
  expect ranking_of([Text(`{"temp_id":"x","tap":{"temp_id":"x"}}`)])
    == ["repair x: frees 1, blocks 0"]
}

test "a record that refers to itself needs a repair, and nothing is suggested if nothing is held" {
  expect ranking_of([water_system("s", "s")]) == ["repair s: frees 1, blocks 0"]
  expect ranking_of([village("v")]) == []
}
