// Decides which held records can be accepted. A new record is held first too, so uploads and
// repairs both come through `release`.
import sql { Row }
import uuid { Uuid }
import ./survey { Draft, Kind, RecordKey, Reference, Target }
import ./tap_site { Site }

// What an accepted record became.
pub data Identity is Row { id: Uuid, kind: Kind }

// The tap that a code belongs to. If that was merged, this has the kept tap's id and position.
pub data RegisteredTap is Row { id: Uuid, site: Site }

// As much of the database as matters to the records in hand: what they refer to, and the
// taps that have their codes.
pub data Known {
  accepted: Map<Target, Identity> = Map(),
  taps: Map<Text, RegisteredTap> = Map(),
  held_kinds: Map<RecordKey, Kind?> = Map(),  // The parents that were held when this was loaded.
}

// `new_id` is drawn beforehand, in case the record is accepted.
pub data Held { draft: Draft, new_id: Uuid }

pub fn Known.identity(self, key: RecordKey) -> Identity? { @accepted.get(:temporary(key)) }

pub fn Known.resolves(self, reference: Reference) -> Bool {
  @accepted.get(reference.target) is some(parent) and parent.kind == reference.kind
}

// Returns the tap that has this record's code but stands somewhere else. One of the two probably
// has a typo, and merging them would put inspections on the wrong tap.
pub fn Known.clash(self, draft: Draft) -> read RegisteredTap? {
  claim (result is not none)
    == (draft.values is some(:tap(site))
      and @taps.get(site.code) is some(tap)
      and not tap_site.is_near(tap.site, site))

  site = try draft.site()
  tap = try @taps.get(site.code)
  if tap_site.is_near(tap.site, site) { none } else { tap }
}

pub fn Known.can_accept(self, draft: Draft) -> Bool {
  draft.problems.is_empty()
    and @clash(draft) is none
    and draft.references.all(reference => @resolves(reference))
}

// A tap that's already registered keeps its id, and anything else gets a new one.
fn Known.assign_id(edit self, held: Held) -> Uuid {
  site = held.draft.site() else return held.new_id
  @taps.get_or_insert(site.code, RegisteredTap { id: held.new_id, site }).id
}

// Adds to `known` each of the records that can be accepted, in whatever order they're listed. If
// two new taps have one code, the first is registered.
pub fn release(edit known: Known, records: Map<RecordKey, Held>) {
  claim keeps_identities(old known, known)

  // No accepted record has a bad value, or points to one that isn't accepted.
  claim every key, held in records {
    if is_newly_accepted(old known, known, key) { is_ready(known, held.draft) }
  }

  // That's of all the values and parents that its kind needs, so none can have been left out.
  claim every key, held in records {
    if is_newly_accepted(old known, known, key) { has_values_and_parents(known, held.draft) }
  }

  // No record is left held that could be accepted.
  claim every key, held in records {
    if is_ready(known, held.draft) { known.accepted.has(:temporary(key)) }
  }

  // Nothing else is accepted, so what one device sends never stands in for another's record.
  claim every target, _ in known.accepted {
    (old known).accepted.has(target) or target is :temporary(key) and records.has(key)
  }

  // All the records of one tap get one id, and any other record gets its own new id.
  claim every key, held in records {
    if is_newly_accepted(old known, known, key) { has_right_identity(known, key, held) }
  }

  // A tap that stays held doesn't take its code, or others would be matched to a held record.
  claim every code, tap in known.taps {
    (old known).taps.has(code) or is_from_accepted_record(known, records, code, tap)
  }

  // Parents are of earlier kinds than their children, so one pass for each kind is enough.
  for done, kind in Kind.all {
    invariant keeps_identities(old known, known)
    invariant every target, _ in known.accepted {
      (old known).accepted.has(target) or target is :temporary(key) and records.has(key)
    }

    invariant every key, held in records {
      if is_newly_accepted(old known, known, key) {
        is_ready(known, held.draft) and has_right_identity(known, key, held)
      }
    }

    invariant every key, held in records {
      if held.draft.kind is some(own) and Int(own) < done and is_ready(known, held.draft) {
        known.accepted.has(:temporary(key))
      }
    }

    invariant every code, tap in known.taps {
      (old known).taps.has(code) or is_from_accepted_record(known, records, code, tap)
    }

    release_kind(edit known, records, kind)
  }
}

fn release_kind(edit known: Known, records: Map<RecordKey, Held>, kind: Kind) {
  claim keeps_identities(old known, known)
  claim every target, identity in known.accepted {
    (old known).accepted.has(target)
      or identity.kind == kind
        and target is :temporary(key)
        and records.get(key) is some(held)
        and is_ready(known, held.draft)
        and has_right_identity(known, key, held)
  }

  claim every key, held in records {
    if held.draft.kind == kind and is_ready(known, held.draft) {
      known.accepted.has(:temporary(key))
    }
  }

  claim every code, tap in known.taps {
    (old known).taps.has(code) or is_from_accepted_record(known, records, code, tap)
  }

  for key, held in records {
    if held.draft.kind == kind and known.identity(key) is none and known.can_accept(held.draft) {
      id = known.assign_id(held)
      known.accepted[:temporary(key)] = Identity { id, kind }
    }
  }
}

// ## The terms that the claims use

// It has no bad values, and if it's a tap, no tap that's far away has its code.
spec fn is_valid(known: Known, draft: Draft) -> Bool {
  draft.kind is not none
    and draft.problems.size == 0
    and if draft.values is some(:tap(site)) and known.taps.get(site.code) is some(tap) {
      tap_site.is_near(tap.site, site)
    }
}

// It's valid, and everything it refers to has been accepted as the kind that it needs.
pub spec fn is_ready(known: Known, draft: Draft) -> Bool {
  is_valid(known, draft) and every reference in draft.references {
    known.accepted.get(reference.target) is some(parent) and parent.kind == reference.kind
  }
}

pub spec fn has_values_and_parents(known: Known, draft: Draft) -> Bool {
  kind = draft.kind else return false
  draft.values is not none and every parent: Kind {
    if survey.needs_parent(kind, parent) {
      any reference in draft.references { known.accepted.get(reference.target)?.kind == parent }
    }
  }
}

spec fn is_newly_accepted(before: Known, after: Known, key: RecordKey) -> Bool {
  after.accepted.has(:temporary(key)) and not before.accepted.has(:temporary(key))
}

// What was accepted stays accepted, under the same permanent id.
spec fn keeps_identities(before: Known, after: Known) -> Bool {
  every target, identity in before.accepted { after.accepted.get(target) == identity }
    and every code, tap in before.taps { after.taps.get(code) == tap }
}

spec fn has_right_identity(known: Known, key: RecordKey, held: Held) -> Bool {
  identity = known.accepted.get(:temporary(key)) else return false
  held.draft.kind == identity.kind
    and if held.draft.values is some(:tap(site)) {
      known.taps.get(site.code) is some(tap) and identity.id == tap.id
    } else {
      identity.id == held.new_id
    }
}

spec fn is_from_accepted_record(
  known: Known,
  records: Map<RecordKey, Held>,
  code: Str,
  tap: RegisteredTap,
) -> Bool {
  tap.site.code == code and any key, held in records {
    known.accepted.has(:temporary(key))
      and held.new_id == tap.id
      and held.draft.values == :tap(tap.site)
  }
}
