// Each is a piece of a body, and what it should be read as.
const pieces: List<(Text, Text)> = [("NaN", "null"), ("Infinity", "null"), ("-Infinity", "null")]
  + [
    `"NaN"`,
    `"\" -Infinity\\"`,
    `{"Infinity": `,
    `{`,
    `}`,
    `[`,
    `]`,
    `,`,
    `:1`,
    `1`,
    `-NaN`,
    `nan`,
    `/**/`,
  ].map(same => (Text(same), Text(same)))

// Returns its records, or else what the device is told.
fn outcome(body: Str) -> (List<Text>, Text) {
  batch = read(body) catch e {
    return ([], e.sentence().map(((_, values)) => copy values[0].1) else e.public_message())
  }

  (batch.records.map(raw => raw.json()), "")
}

test "a NaN or an Infinity is null wherever a value may stand, and nothing else is changed" {
  var sent = "", meant = ""
  for _ in 0..each(1..=4) {
    (piece, meaning) = pieces[each(0..pieces.size)]
    sent.add(piece)
    meant.add(meaning)
  }

  (records, refusal) = outcome("\{\"records\": [7, {sent}]}")
  if json.try_decode<Batch>("\{\"records\": [7, {meant}]}") is some(batch) {
    expect refusal == "" and records == batch.records.map(raw => raw.json())
  } else {
    expect refusal.starts_with("the body isn't JSON")
  }
}

test "a refusal quotes the body as it was sent, for 20 characters on each side of the break" {
  values: List<Text> =
    [`"घान्द्रुक"`, `{"a":1,"a":2}`] + List.filled(30, Text(each("NaN", "Infinity", "-Infinity")))
  at = each(0..=values.size)
  before = "\{\"records\":[{values[..at].map(value => Text("{value},")).join("")}"
  after = each("?", "क", ",", "-NaN") + values[at..].map(value => Text(",{value}")).join("")
  var quoted = ""
  for character in before.char_list().last_items(20) + after.char_list().first_items(20) {
    quoted.push_char(character)
  }

  expect outcome(before + after).1 == "the body isn't JSON, near: {quoted}"
}

test "JSON that isn't a batch is told what to send" {
  too_many = "\{\"records\": [{"NaN,".repeat(5000)}NaN]}"
  body = each("[]", "NaN", `{"records":NaN}`, `{"records":[],"records":[]}`, too_many[..])
  expect outcome(body).1.starts_with("send a JSON object")
}

test "any bytes are read or refused with 400" (body: List<u8>) {
  _ = read(body) catch e { expect e.status == 400 }
}
