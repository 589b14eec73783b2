// Finds the inspections that may be of another tap than the one that they refer to. A reference
// means the first record under its temporary id, but a device that has reused that id for another
// tap probably meant the new one. An accepted inspection can't be moved, so these are held.
import json
import server/db { Tx }
import ./batch { Entry }
import ./lookups
import ./storage { Stored, WithSent }
import ./survey { Dispute }
import ./turns { Turn }

// Marks those of a batch's new records that are disputed, before they're stored. `others` has the
// batch's repeats and conflicts.
pub fn mark(edit tx: Tx, turn: Turn, edit added: List<Stored>, others: [Entry]) {
  versions = others.filter(entry => entry.kind == :tap).group_by(entry => copy entry.temp_id)
  if versions.is_empty() { return }

  // The places in `added` of the inspections of each of those taps.
  var inspections = Map<Text, List<Int>>()
  for at, record in added {
    if inspected_tap(record) is some(temp_id) and versions.has(temp_id) {
      inspections.get_or_insert(temp_id, []).push(at)
    }
  }

  var disputes = Map<Text, Dispute>()
  for tap in added {
    if inspections.has(tap.temp_id)
        and dispute_of(WithSent.of_new(tap), versions[tap.temp_id]) is some(dispute) {
      disputes[tap.temp_id] = dispute
    }
  }

  for part in inspections.keys().chunks(lookups.max_found_at_once) {
    for temp_id, tap in lookups.find_all(edit tx, turn, part) {
      if dispute_of(tap, versions[temp_id]) is some(dispute) { disputes[temp_id] = dispute }
    }
  }

  for temp_id, dispute in disputes {
    for at in inspections[temp_id] { added[at].dispute = json.AsText(dispute) }
  }
}

// Returns none unless it's an inspection that refers to a temporary id.
fn inspected_tap(record: Stored) -> Text? {
  if record.kind != :inspection { return none }
  [survey.Reference { target: :temporary(key), .. }] = record.draft().references else return none
  copy key.temp_id
}

// `versions` are what a batch has under the stored record's temporary id. The first conflict with
// another code disputes it.
fn dispute_of(tap: WithSent, versions: [Entry]) -> Dispute? {
  stored_code = try tap_code(tap.record.content)
  for version in versions {
    if tap.is_repeated_by(version) { continue }
    if tap_code(version.content) is some(code) and code != stored_code {
      return Dispute { stored_code, conflicting_code: code }
    }
  }

  none
}

// No quota covers accepted taps, and a Doc is much quicker to build than storage.parse's Tree.
fn tap_code(content: Str) -> Text? {
  record = json.parse(content) catch _ { panic("a record's content is JSON") }
  survey.tap_code(record.root())
}
