// Splits a batch into its records, so that one that can't be read doesn't spoil the others.
import error
import json { Json, RawJson }
import sha256
import ./refusals
import ./survey { Kind }

const max_records = 5000
pub const max_record_bytes = 64 << 10

pub type Records = List<RawJson> where it.size <= max_records
pub data Batch is Json { records: Records }

// A route that took a Batch as its input would refuse all of it for a member that one record
// repeats, or for one record's broken UTF-8.
pub fn read(body: [u8]) -> Batch {
  text = body.utf8_lossy()
  json.decode<Batch>(replace_non_finite(text, _ => "null")) catch json.Error(_) {
    if find_break(text) is some(at) {
      fail refusals.bad_request(
        "the body isn't JSON",
        "the body isn't JSON, near: {around(text, at)}",
      )
    }

    fail error.bad_request("send a JSON object whose \"records\" is a list of at most 5000")
  }
}

const non_finite: List<Text> = ["NaN", "Infinity", "-Infinity"]

// Replaces those words outside quotes. Where no value may stand, their stand-in isn't JSON either.
// json.make_strict won't do, since it also lets in comments and trailing commas.
fn replace_non_finite(text: Str, stand_in: fn(Str) -> Text) -> Text {
  var replaced = "", copied = 0, at = 0, is_quoted = false
  while at < text.size {
    match text[at] {
      '"' => is_quoted = not is_quoted
      '\\' if is_quoted => at += 1
      'N' | 'I' | '-' if not is_quoted => {
        if non_finite.first_where(each => text.bytes[at..].starts_with(each)) is some(word) {
          replaced.add(text[copied..at])
          replaced.add(stand_in(word))
          at += word.size
          copied = at
          continue
        }
      }
      else => {}
    }

    at += 1
  }

  replaced.add(text[copied..])
  replaced
}

// Returns where `text` stops being JSON. Each word becomes a list of its own size, to keep that
// place.
fn find_break(text: Str) -> Size? {
  aligned = replace_non_finite(text, word => "[{" ".repeat(word.size - 2)}]")
  _ = json.decode<RawJson>(aligned) catch json.Error(e) { return e.offset }
  none
}

// Returns up to 20 characters on each side of `at`. A character has at most 4 bytes.
fn around(text: Str, at: Size) -> Text {
  before = text.first_bytes(at)
  after = text[before.size..]
  var excerpt = ""
  for character in before.last_bytes(80).char_list().last_items(20) { excerpt.push_char(character) }
  for character in after.first_bytes(80).char_list().first_items(20) {
    excerpt.push_char(character)
  }

  excerpt
}

// `content` is the record without its temporary id, and with its members sorted, so that a repeat
// compares equal however it's laid out.
pub data Entry { temp_id: Text, kind: Kind?, content: Text }

pub fn Entry.new(temp_id: Str, record: json.Tree) -> Entry {
  var content = ""
  record.root().write_sorted_json(edit content)
  Entry { temp_id, kind: survey.kind_of(record.root()), content }
}

// discards.discard works out the same in SQL. A temporary id has no spaces.
pub fn Entry.digest(self) -> List<u8> {
  digest = sha256.sha256("{@temp_id} {@content}")
  copy digest[..]
}

// `index` is the record's place in the batch.
pub data Item { index: Int, entry: Entry }

// A record that can't even be held. Nothing of it is stored.
pub data Rejected is Json { index: Int, reason: Literal }

pub fn Batch.split(self) -> (List<Item>, List<Rejected>) {
  var items = List<Item>(), rejected = List<Rejected>()
  for index, raw in @records {
    if raw.text().size > max_record_bytes {
      rejected.push(Rejected { index, reason: "it's over 64 KiB" })
      continue
    }

    var tree = json.parse(raw.text()).root().tree() catch json.Error(_) {
      rejected.push(Rejected { index, reason: "it repeats a member, or is nested too deeply" })
      continue
    }

    if tree.remove("temp_id") is some(:text(temp_id)) and survey.is_temp_id(temp_id) {
      items.push(Item { index, entry: Entry(temp_id, tree) })
    } else {
      reason: Literal = "it needs a temp_id of 1 to 100 ASCII letters, digits, '-', '_' or ':'"
      rejected.push(Rejected { index, reason })
    }
  }

  (items, rejected)
}

// Returns the first item for each temporary id that isn't already `used`, leaving out those whose
// indexes are in `discarded`.
pub fn new_items(items: [Item], used: Set<Text>, discarded: Set<Int>) -> Map<Text, Item> {
  // A temporary id only ever makes one record, so a batch that has been stored adds nothing.
  claim every temp_id, item in result {
    not used.has(temp_id) and item.entry.temp_id == temp_id and items.has(item)
  }

  // Nor does it bring back what's been discarded since.
  claim every _, item in result { not discarded.has(item.index) }

  // No new record is taken for a repeat.
  claim every item in items {
    used.has(item.entry.temp_id) or discarded.has(item.index) or result.has(item.entry.temp_id)
  }

  var found = Map<Text, Item>()
  for item in items {
    if discarded.has(item.index) { continue }
    temp_id = item.entry.temp_id
    if not used.has(temp_id) and not found.has(temp_id) { found[temp_id] = item }
  }

  found
}

test "records that can't be identified are set apart from the rest" {
  deep = "[".repeat(200) + "]".repeat(200)
  (items, rejected) = json.decode<Batch>("""
    \{"records": [7, \{"temp_id": 7}, \{"temp_id": "a b"}, \{"temp_id": "a", "temp_id": "b"},
    \{"temp_id": "c", "x": {deep}}, \{"z": "\\ud83d", "temp_id": "ok", "a": 1}]}
    """)
    .split()
  expect rejected.map(each => each.index) == [0, 1, 2, 3, 4]
  expect items.map(item => copy item.entry)
    == [Entry { temp_id: "ok", kind: none, content: `{"a":1,"z":"�"}` }]
}
