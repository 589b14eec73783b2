// Splits a batch into its records, so that one that can't be read doesn't spoil the others.
import json { Json, RawJson }
import ./survey { Kind }

pub const max_records = 5000

pub type Records = List<RawJson> where it.size <= max_records
pub data Batch is Json { records: Records }

// `content` is the record without its temporary id, and with its members sorted, so that a repeat
// compares equal however it's laid out.
pub data Entry { temp_id: Text, kind: Kind?, content: Text }

pub fn Entry.new(temp_id: Str, record: json.Tree) -> Entry {
  var content = ""
  record.root().write_sorted_json(edit content)
  Entry { temp_id, kind: survey.kind_of(record.root()), content }
}

// A record that has no usable temporary id can't even be held, since nothing could refer to it.
pub data Rejected is Json { index: Int, reason: Literal }

pub fn Batch.split(self) -> (List<Entry>, List<Rejected>) {
  var entries = List<Entry>(), rejected = List<Rejected>()
  for index, raw in @records {
    var tree = json.parse(raw.text()).root().tree() catch json.Error(_) {
      rejected.push(Rejected { index, reason: "it repeats a member, or is nested too deeply" })
      continue
    }

    if tree.remove("temp_id") is some(:text(temp_id)) and survey.is_temp_id(temp_id) {
      entries.push(Entry(temp_id, tree))
    } else {
      reason: Literal = "it needs a temp_id of 1 to 100 ASCII letters, digits, '-', '_' or ':'"
      rejected.push(Rejected { index, reason })
    }
  }

  (entries, rejected)
}

test "records that can't be identified are set apart from the rest" {
  deep = "[".repeat(200) + "]".repeat(200)
  (entries, rejected) = json.decode<Batch>("""
    \{"records": [7, \{"temp_id": 7}, \{"temp_id": "a b"}, \{"temp_id": "a", "temp_id": "b"},
    \{"temp_id": "c", "x": {deep}}, \{"z": "\\ud83d", "temp_id": "ok", "a": 1}]}
    """)
    .split()
  expect rejected.map(each => each.index) == [0, 1, 2, 3, 4]
  expect entries == [Entry { temp_id: "ok", kind: none, content: `{"a":1,"z":"�"}` }]
}
