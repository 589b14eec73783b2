import ./model
import ./samples

test "two spellings are one code just when a person would read them as the same plate" {
  var codes = Map<List<Text>, Text>(), plates = Map<Text, List<Text>>()
  for typed in samples.spellings(5) {
    plate = model.read_plate(typed)
    code = normalize_code(typed) else {
      expect plate.is_empty()
      continue
    }

    expect plates.get_or_insert(code, plate) == plate
    expect codes.get_or_insert(plate, code) == code

    // What /taps shows can be typed again.
    expect normalize_code(code) == code
  }
}
