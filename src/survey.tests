// 18:15 UTC is midnight in Nepal, so it has just become 2 March there.
fn midnight() -> Moment {
  time.parse("2027-03-01T18:15:00Z") else panic("it's a valid time")
}

fn draft_of(text: Str) -> Draft { read(json.parse(text).root(), 7, midnight()) }

const village: Str = `{"kind":"village","name":" घान्द्रुक ","district":"Kaski","households":120}`
const system: Str = `{"kind":"water_system","name":"A","source":"spring","village":{"temp_id":"v"}}`

const tap: Str = """
  \{"kind": "tap", "code": "kv-017", "latitude": 28.37654321, "longitude": 83.8,
  "village": \{"id": "7b0c3a1e-52f4-4c8e-9d67-0a1b2c3d4e5f"}, "water_system": \{"temp_id": "s"}}
  """

const inspection: Str =
  `{"kind":"inspection","tap":{"temp_id":"t"},"inspected_on":"2027-03-02","condition":"dry"}`

// Returns the bad fields of `record` once `field` has been set to the JSON `value`.
fn bad_fields(record: Str, field: Str, value: Str) -> List<Text> {
  var tree = json.parse(record).root().tree()
  _ = tree.put(field, json.parse(value).root().tree())
  read(tree.root(), 7, midnight()).problems.map(problem => copy problem.field)
}

fn check_field(record: Str, field: Str, good: [Str], bad: [Str]) {
  for value in good { expect bad_fields(record, field, value) == [] }
  for value in bad { expect bad_fields(record, field, value) == [field] }
}

test "a sound record's values are tidied, and its temporary ids belong to its device" {
  expected = Village { name: "घान्द्रुक", district: "Kaski", households: 120 }
  expect draft_of(village).values == :village(expected)

  draft = draft_of(tap)
  expect draft.values == :tap(Site { code: "KV017", latitude: 28.376543, longitude: 83.8 })
  expect draft.references[0].kind == :village and draft.references[0].target is :permanent(_)
  expect draft.references[1].target == :temporary(RecordKey { device: 7, temp_id: "s" })
}

test "each field takes the values at its limits, and none beyond them" {
  (longest, too_long) = (json.quote("क".repeat(200)), json.quote("क".repeat(201)))
  check_field(village, "kind", [], [`"hamlet"`, "null", "1"])
  check_field(village, "name", [longest[..]], [too_long[..], `" "`, `"a\u0000"`, "null", "5"])
  check_field(village, "district", [`"K"`], [`""`, `"a\nb"`, `"a\ud83d"`])
  check_field(village, "name", [`"र्\u200dय"`], [`"a\u0085b"`, `"a\u2028b"`, `"a\u2029b"`])
  check_field(village, "households", ["0", "100000", "null"], ["-1", "100001", "1.5", `"3"`])
  check_field(village, "unknown", ["[]"], [])
  check_field(system, "source", [`"well"`], [`"Well"`, "null"])
  check_field(tap, "code", [`"1"`], [`""`, "17"])
  check_field(tap, "latitude", ["26.3", "30.5"], ["26.299999", "30.500001", "1e999", `"28"`])
  check_field(tap, "longitude", ["80", "88.3"], ["79.999999", "88.300001", "0"])
  check_field(inspection, "condition", [`"working"`], [`"fine"`])
  check_field(inspection, "inspected_on", [`"2000-01-01"`], [`"1999-12-31"`, `"2027-02-30"`])

  (notes, more_notes) = (json.quote("क".repeat(2000)), json.quote("क".repeat(2001)))
  check_field(inspection, "notes", [notes[..], `"a\nb"`], [more_notes[..], `"\u0000"`])
}

// Ways to write `digits` times ten to the `power`, with the point at each place among them.
fn spellings(digits: Str, power: Int) -> List<Text> {
  var found: List<Text> = ["{digits}e{power}", "0.00{digits}E{power + digits.size + 2}"]
  for point in 1..=digits.size {
    mantissa = "{digits[..point]}.{digits[point..]}{"0".repeat(20)}"
    exponent = power + digits.size - point
    found.push(if exponent == 0 { mantissa } else { "{mantissa}e{exponent}" })
  }

  found
}

fn households_in(written: Str) -> Int? {
  some(:village(values)) = draft_of(village.replace("120", written)).values else return none
  values.households
}

type NearBounds = Int where 1 <= it <= 100_010

test "households go by a number's exact value, however that's written" (drawn: NearBounds) {
  count = each(drawn, 100_000, 100_001)
  expected = if count <= 100_000 { some(count) } else { none }
  for written in spellings("{count}", 0) + spellings("{count}00", -2) {
    expect households_in(written) == expected
    expect households_in("-{written}") is none and households_in(json.quote(written)) is none
  }

  // A float would round the second of these to a whole number.
  for written in spellings("{count}5", -1) + spellings("{count}{"0".repeat(19)}1", -20) {
    expect households_in(written) is none
  }
}

test "zero is whole with any sign or exponent, and what a float takes for zero isn't" {
  for written in ["0.0", "-0", "-0.0", "0e999999", "0.000E-999999"] {
    expect households_in(written) == 0
  }

  check_field(village, "households", [], ["1e-999", "1e999", "true", "[1]"])
}

test "one character is a name just if it's a letter or a digit that shows, in any script" {
  hangul_fillers = [0x115F, 0x1160, 0x3164, 0xFFA0]  // Unicode calls these blanks letters.
  for code in 0..0x20000 {
    character = Char.of(u32(code)) else continue
    category = unicode.category(character).label
    is_good = (category.starts_with("L") or category == "Nd") and not hangul_fillers.has(code)
    expect (bad_fields(village, "name", json.quote("{character}")) == []) == is_good
  }

  check_field(village, "district", [`"-a-"`], [`"- -"`, `"\u200b\u200d"`])
  check_field(system, "name", [`"(१)"`], [`"?"`, `"\u093e"`])
}

test "an inspection can't be dated after the day in Nepal on which it was written" {
  expect draft_of(inspection).problems == []
  expect read(json.parse(inspection).root(), 7, midnight() - 1s).problems.size == 1
  check_field(inspection, "inspected_on", [], [`"2027-03-03"`, `"2083-11-17"`])
}

test "a reference has exactly one id" {
  both = `{"temp_id":"v","id":"7b0c3a1e-52f4-4c8e-9d67-0a1b2c3d4e5f"}`
  bad = ["null", `"v"`, `{}`, `{"id":"v"}`, `{"temp_id":"a/b"}`, `{"temp_id":1}`, both]
  check_field(system, "village", [`{"temp_id":"-1","id":null}`], bad)
}

test "every problem is reported at once, and a record's good references are kept" {
  draft = draft_of(`{"kind":"tap","latitude":83.8,"longitude":28.3,"village":{"temp_id":"v"}}`)
  fields = draft.problems.map(problem => copy problem.field)
  expect fields == ["code", "latitude", "longitude", "water_system"]
  expect draft.references.size == 1
}

test "a record with no problems has its values and all its references" (sample: json.Sample) {
  var tree = json.parse(each(village, system, tap, inspection)).root().tree()
  field = each("kind", "name", "households", "code", "latitude", "notes", "village", "tap")
  _ = tree.put(field, sample.tree())
  draft = read(tree.root(), 7, midnight())
  if draft.problems.is_empty() {
    expect draft.values is not none
      and draft.kind is some(kind)
      and draft.references.map(reference => reference.kind) == kind.parents()
  }
}
