// Records for tests, as a device would upload them.
import json

// Refers to a permanent id if `id` is one, and otherwise to a temporary id.
pub fn reference(id: Str) -> json.Tree {
  text = json.object().text(if id.size == 36 { "id" } else { "temp_id" }, id).finish()
  json.Tree.read_json(text) else panic("it was just written")
}

pub fn village(temp_id: Str, name: Str = "Sikles") -> Text {
  json.object()
    .text("temp_id", temp_id)
    .text("kind", "village")
    .text("name", name)
    .text("district", "Kaski")
    .finish()
}

pub fn water_system(temp_id: Str, in_village: Str, source: Str = "spring") -> Text {
  json.object()
    .text("temp_id", temp_id)
    .text("kind", "water_system")
    .text("name", "Upper")
    .text("source", source)
    .put("village", reference(in_village))
    .finish()
}

pub fn tap(temp_id: Str, in_village: Str, system: Str, code: Str, latitude: F64 = 28.0) -> Text {
  json.object()
    .text("temp_id", temp_id)
    .text("kind", "tap")
    .text("code", code)
    .put("latitude", latitude)
    .int("longitude", 84)
    .put("village", reference(in_village))
    .put("water_system", reference(system))
    .finish()
}

pub fn inspection(temp_id: Str, of_tap: Str, on_day: Str = "2000-01-01") -> Text {
  json.object()
    .text("temp_id", temp_id)
    .text("kind", "inspection")
    .text("inspected_on", on_day)
    .text("condition", "working")
    .put("tap", reference(of_tap))
    .finish()
}
