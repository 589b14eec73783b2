// Says why a record is held. That's worked out when it's asked, since what other devices upload can
// change it.
import json { Json }
import ./release { Known }
import ./survey { Draft, Kind, Problem, RecordKey, Reference }

pub type ParentState = missing | held

// A parent from the same device, and the kind that it has to be.
pub data Awaited { temp_id: Text, kind: Kind, state: ParentState }

// A problem is the record's own, and needs a repair. A wait ends when the parent is accepted.
pub data Reasons is Json { problems: List<Problem> = [], waiting_for: List<Awaited> = [] }

pub type Obstacle = problem(Problem) | wait(Awaited)

// Returns none if the reference is to an accepted record of the right kind.
pub fn obstacle(known: Known, reference: Reference) -> Obstacle? {
  claim (result is none) == known.resolves(reference)

  if known.accepted.get(reference.target) is some(parent) {
    if parent.kind == reference.kind { return none }
    return some(wrong_kind(reference, parent.kind))
  }

  match reference.target {
    // Permanent ids are random, so one that's unknown now will never be given out.
    :permanent(_) =>
      :problem(Problem { field: reference.kind.name, message: "isn't a registered id" })
    :temporary(key) => {
      if known.held_kinds.get(key) is some(some(kind)) and kind != reference.kind {
        return some(wrong_kind(reference, kind))
      }

      state: ParentState = if known.held_kinds.has(key) { :held } else { :missing }
      :wait(Awaited { temp_id: key.temp_id, kind: reference.kind, state })
    }
  }
}

fn wrong_kind(reference: Reference, actual: Kind) -> Obstacle {
  :problem(Problem {
    field: reference.kind.name,
    message: "refers to a record of kind {actual.name}",
  })
}

pub fn explain(known: Known, draft: Draft) -> Reasons {
  // A record that can't be accepted always has a reason, and one that can has none.
  claim (result.problems.is_empty() and result.waiting_for.is_empty()) == known.can_accept(draft)

  var reasons = Reasons { problems: draft.problems }
  if known.clash(draft) is some(tap) {
    place = "{tap.site.latitude}, {tap.site.longitude}"
    message = "belongs to tap {tap.id}, which is over 100 m away at {place}"
    reasons.problems.push(Problem { field: "code", message })
  }

  for reference in draft.references {
    match obstacle(known, reference) else continue {
      :problem(problem) => reasons.problems.push(problem)
      :wait(awaited) => reasons.waiting_for.push(awaited)
    }
  }

  reasons
}
