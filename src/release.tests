import json

pub fn key_of(temp_id: Str, device: Int = 1) -> RecordKey { RecordKey { device, temp_id } }

// Each record is a temporary id and its JSON, and its new id is its place in the list.
pub fn held_records(records: [(Str, Str)]) -> Map<RecordKey, Held> {
  var held = Map<RecordKey, Held>()
  for index, (temp_id, text) in records {
    draft = survey.read(json.parse(text).root(), 1, Clock.now())
    held[key_of(temp_id)] = Held { draft, new_id: Uuid { high: 0, low: u64(index) } }
  }

  held
}

fn accepted_of(records: [(Str, Str)], take known: Known = Known {}) -> List<Text> {
  held = held_records(records)
  release(edit known, held)
  held.filter_map((key, _) => known.identity(key).map(_ => copy key.temp_id))
}

const village: Str = `{"kind":"village","name":"Sikles","district":"Kaski"}`
const system: Str = `{"kind":"water_system","name":"A","source":"well","village":{"temp_id":"v"}}`

const tap: Str = """
  \{"kind": "tap", "code": "K1", "latitude": 28, "longitude": 84,
  "village": \{"temp_id": "v"}, "water_system": \{"temp_id": "s"}}
  """

const inspection: Str =
  `{"kind":"inspection","tap":{"temp_id":"t"},"inspected_on":"2000-01-01","condition":"dry"}`

test "children that come before their parents are accepted with them" {
  records = [("i", inspection), ("t", tap), ("s", system), ("v", village)]
  expect accepted_of(records) == ["i", "t", "s", "v"]
}

test "a faulty or missing record holds its dependents, and nothing else" {
  faulty = system.replace("well", "tanker")
  expect accepted_of([("i", inspection), ("t", tap), ("s", faulty[..]), ("v", village)]) == ["v"]
  expect accepted_of([("i", inspection), ("s", system), ("v", village)]) == ["s", "v"]
}

test "a parent of the wrong kind doesn't count, and nor does a record itself" {
  expect accepted_of([("i", inspection), ("t", village)]) == ["t"]
  expect accepted_of([("v", system)]) == []
}

test "a parent from an earlier batch counts only if it's from the same device" {
  device = each(1, 2)
  var known = Known {}
  known.accepted[:temporary(key_of("v", device))] = Identity { id: uuid.max_value, kind: :village }
  expect accepted_of([("s", system)], known).size == if device == 1 { 1 } else { 0 }
}
