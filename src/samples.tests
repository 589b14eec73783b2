// Records for tests, as a device would upload them.
import json
import uuid { Uuid }
import ./release { Held }
import ./survey { RecordKey }

// Refers to a permanent id if `id` is one, and otherwise to a temporary id.
pub fn reference(id: Str) -> json.Tree {
  text = json.object().text(if id.size == 36 { "id" } else { "temp_id" }, id).finish()
  json.Tree.read_json(text) else panic("it was just written")
}

pub fn village(temp_id: Str, name: Str = "Sikles") -> Text {
  json.object()
    .text("temp_id", temp_id)
    .text("kind", "village")
    .text("name", name)
    .text("district", "Kaski")
    .finish()
}

pub fn water_system(temp_id: Str, in_village: Str, source: Str = "spring") -> Text {
  json.object()
    .text("temp_id", temp_id)
    .text("kind", "water_system")
    .text("name", "Upper")
    .text("source", source)
    .put("village", reference(in_village))
    .finish()
}

pub fn tap(temp_id: Str, in_village: Str, system: Str, code: Str, latitude: F64 = 28.0) -> Text {
  json.object()
    .text("temp_id", temp_id)
    .text("kind", "tap")
    .text("code", code)
    .put("latitude", latitude)
    .int("longitude", 84)
    .put("village", reference(in_village))
    .put("water_system", reference(system))
    .finish()
}

pub fn inspection(temp_id: Str, of_tap: Str, on_day: Str = "2000-01-01") -> Text {
  json.object()
    .text("temp_id", temp_id)
    .text("kind", "inspection")
    .text("inspected_on", on_day)
    .text("condition", "working")
    .put("tap", reference(of_tap))
    .finish()
}

pub fn with_households(record: Str, count: Str) -> Text { "\{\"households\":{count},{record[1..]}" }

pub fn without_district(temp_id: Str, name: Str) -> Text {
  village(temp_id, name).replace(`,"district":"Kaski"`, "")
}

// A village, its system, a tap and an inspection, with the children first.
pub fn survey_of(code: Str, name: Str = "Sikles", latitude: F64 = 28.0) -> List<Text> {
  [
    inspection("i", "t"),
    tap("t", "v", "s", code, latitude),
    water_system("s", "v"),
    village("v", name),
  ]
}

// A village that's held, and a system and a tap that wait for it.
pub fn practice_survey() -> List<Text> {
  [without_district("v", "Test"), water_system("s", "v"), tap("t", "v", "s", "K1")]
}

// Every way to type up to `most` characters of a code, from one or two of each sort.
pub fn spellings(most: Size) -> List<Text> {
  if most == 0 { return [""] }
  longer = spellings(most - 1).flat_map(start => {
    ["I", "i", "0", "9", "९", " ", "-"].map(last => Text("{start}{last}"))
  })

  [Text("")] + longer
}

pub fn key_of(temp_id: Str, device: Int = 1) -> RecordKey { RecordKey { device, temp_id } }

// Each record's new id is its place in the list.
pub fn held_records(records: [Text]) -> Map<RecordKey, Held> {
  var held = Map<RecordKey, Held>()
  for index, text in records {
    record = json.parse(text)
    draft = survey.read(record.root(), 1, Clock.now())
    new_id = Uuid { high: 0, low: u64(index) }
    held[key_of(record.at("temp_id").text())] = Held { draft, new_id }
  }

  held
}
