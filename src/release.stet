// Decides which held records can be accepted. A new record is held first too, so uploads and
// repairs both come through `release`.
import sql { Row }
import uuid { Uuid }
import ./survey { Draft, Kind, RecordKey, Reference, Target }

// What an accepted record became.
pub data Identity is Row { id: Uuid, kind: Kind }

// As much of what has been accepted as the records in hand refer to.
pub data Known { accepted: Map<Target, Identity> = Map() }

// `new_id` is drawn beforehand, in case the record is accepted.
pub data Held { draft: Draft, new_id: Uuid }

pub fn Known.identity(self, key: RecordKey) -> Identity? { @accepted.get(:temporary(key)) }

pub fn Known.resolves(self, reference: Reference) -> Bool {
  @accepted.get(reference.target) is some(parent) and parent.kind == reference.kind
}

fn Known.can_accept(self, draft: Draft) -> Bool {
  draft.problems.is_empty() and draft.references.all(reference => @resolves(reference))
}

// Adds to `known` each of the records that can be accepted, in whatever order they're listed.
pub fn release(edit known: Known, records: Map<RecordKey, Held>) {
  claim keeps_identities(old known, known)

  // No accepted record has a bad value, or points to one that isn't accepted.
  claim every key, held in records {
    if is_newly_accepted(old known, known, key) { is_ready(known, held.draft) }
  }

  // No record is left held that could be accepted.
  claim every key, held in records {
    if is_ready(known, held.draft) { known.accepted.has(:temporary(key)) }
  }

  // Nothing else is accepted, so what one device sends never stands in for another's record.
  claim every target, _ in known.accepted {
    (old known).accepted.has(target) or target is :temporary(key) and records.has(key)
  }

  release_kind(edit known, records, :village)
  release_kind(edit known, records, :water_system)
  release_kind(edit known, records, :tap)
  release_kind(edit known, records, :inspection)
}

fn release_kind(edit known: Known, records: Map<RecordKey, Held>, kind: Kind) {
  claim keeps_identities(old known, known)
  claim every target, identity in known.accepted {
    (old known).accepted.has(target)
      or identity.kind == kind
        and target is :temporary(key)
        and records.get(key) is some(held)
        and is_ready(old known, held.draft)
  }

  claim every key, held in records {
    if held.draft.kind == kind and is_ready(known, held.draft) {
      known.accepted.has(:temporary(key))
    }
  }

  for key, held in records {
    if held.draft.kind == kind and known.identity(key) is none and known.can_accept(held.draft) {
      known.accepted[:temporary(key)] = Identity { id: held.new_id, kind }
    }
  }
}

// ## The terms that the claims use

// It's valid, and everything it refers to has been accepted as the kind that it needs.
spec fn is_ready(known: Known, draft: Draft) -> Bool {
  draft.kind is not none and draft.problems.size == 0 and every reference in draft.references {
    known.accepted.get(reference.target) is some(parent) and parent.kind == reference.kind
  }
}

spec fn is_newly_accepted(before: Known, after: Known, key: RecordKey) -> Bool {
  after.accepted.has(:temporary(key)) and not before.accepted.has(:temporary(key))
}

// What was accepted stays accepted, under the same permanent id.
spec fn keeps_identities(before: Known, after: Known) -> Bool {
  every target, identity in before.accepted { after.accepted.get(target) == identity }
}
