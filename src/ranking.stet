// Works out which repairs would free the most work, by trying each one on the records that depend
// on it. A record has at most four ancestors, so trying them all takes linear time.
import graph
import json { Json }
import uuid
import ./reasons
import ./release { Held, Identity, Known }
import ./survey { Draft, Kind, Problem, RecordKey }

pub type Action = repair | supply

pub data Suggestion is Json {
  device_id: Int,
  temp_id: Text,
  kind: Kind?,
  action: Action,
  frees: Int,   // How many records this change alone would let in, including this one.
  blocks: Int,  // How many held records depend on this one, whatever else they need.
  problems: List<Problem>,
}

// Keeps the `limit` best.
pub fn keep_best(edit suggestions: List<Suggestion>, limit: Size) {
  suggestions.sort_by(each => (-each.frees, -each.blocks, each.device_id, each.temp_id[..]))
  suggestions.truncate(limit)
}

// Returns a suggestion for each held record that has a problem of its own, and each missing parent.
pub fn suggest(known: Known, held: Map<RecordKey, Held>) -> List<Suggestion> {
  waits = Waits(known, held)
  var suggestions = List<Suggestion>()
  for key, record in held {
    problems = reasons.explain(known, record.draft).problems
    if not problems.is_empty() {
      suggestions.push(suggestion(known, held, waits, key, problems))
    }
  }

  for key, _ in waits.children {
    if not held.has(key) { suggestions.push(suggestion(known, held, waits, key, [])) }
  }

  suggestions
}

// The held records that wait for each parent, the kinds that they need it to be, and each record's
// place in the order of arrival.
type Waits {
  children: Map<RecordKey, List<RecordKey>> = Map(),
  wanted_kinds: Map<RecordKey, List<Kind>> = Map(),
  places: Map<RecordKey, Int> = Map(),
}

fn Waits.new(known: Known, held: Map<RecordKey, Held>) -> Waits {
  var waits = Waits {}
  for key, record in held {
    place = waits.places.size
    waits.places[key] = place
    for reference in record.draft.references {
      if reference.target is :temporary(parent)
          and reasons.obstacle(known, reference) is some(:wait(_)) {
        waits.children.get_or_insert(parent, []).push(key)
        waits.wanted_kinds.get_or_insert(parent, []).push_unique(reference.kind)
      }
    }
  }

  waits
}

// They're in order of arrival, which decides between two taps that have one code.
fn Waits.dependents(self, parent: RecordKey) -> List<RecordKey> {
  found = graph.reachable([copy parent], key => @children.get(key).map(keys => copy keys) else [])
  found.keys().filter(key => key != parent).sorted_by(key => @places[key])
}

fn suggestion(
  known: Known,
  held: Map<RecordKey, Held>,
  waits: Waits,
  key: RecordKey,
  problems: [Problem],
) -> Suggestion {
  dependents = waits.dependents(key)
  outcomes = supposed_kinds(held, waits, key).map(kind => {
    if held.get(key) is some(record) and would_wait(known, key, record.draft, kind) {
      return (kind, 0)
    }

    (kind, if kind is some(own) { count_freed(known, held, key, own, dependents) } else { 1 })
  })

  (kind, frees) = outcomes.max_by(((_, freed)) => freed) else panic("there's always one")
  action: Action = if held.has(key) { :repair } else { :supply }
  RecordKey { device: device_id, temp_id } = key
  Suggestion { device_id, temp_id, kind, action, frees, blocks: dependents.size, problems }
}

// A repair keeps a record's kind. One that's missing or has no kind may be any that others need.
fn supposed_kinds(held: Map<RecordKey, Held>, waits: Waits, key: RecordKey) -> List<Kind?> {
  if held.get(key) is some(record) and record.draft.kind is some(own) { return [some(own)] }
  wanted = waits.wanted_kinds.get(key) else return [none]
  wanted.map(kind => some(kind))
}

// A repair mends the values and points each bad reference at an accepted record. It leaves the good
// references alone, so the record may still have to wait. With no `kind`, it may need any of them.
fn would_wait(known: Known, key: RecordKey, draft: Draft, kind: Kind?) -> Bool {
  (draft.references + draft.possible_references).any(reference => {
    if kind is some(own) and not own.parents().has(reference.kind) { return false }
    reference.target != :temporary(key) and reasons.obstacle(known, reference) is some(:wait(_))
  })
}

// Supposes that `key` is accepted as a `kind`, and counts it and the dependents that would follow.
fn count_freed(
  known: Known,
  held: Map<RecordKey, Held>,
  key: RecordKey,
  kind: Kind,
  dependents: [RecordKey],
) -> Int {
  records = Map.of(dependents, dependent => (copy dependent, copy held[dependent]))
  var trial = relevant_part(known, records)
  trial.accepted[:temporary(key)] = Identity { id: uuid.nil, kind }
  release.release(edit trial, records)
  1 + records.count((each, _) => trial.identity(each) is not none)
}

// Copying all of `known` for each trial would take quadratic time.
fn relevant_part(known: Known, records: Map<RecordKey, Held>) -> Known {
  var part = Known {}
  for _, record in records {
    for reference in record.draft.references {
      if known.accepted.get(reference.target) is some(parent) {
        part.accepted[reference.target] = parent
      }
    }

    if record.draft.site() is some(site) and known.taps.get(site.code) is some(tap) {
      part.taps[site.code] = tap
    }
  }

  part
}
