// Coordinators ask what to repair first, repair or discard held records, and supply parents that
// never arrived.
import error
import json { Json, Tree }
import uuid { Uuid }
import server/db { Db, Tx }
import server/http { Attempt, Created }
import server/row_ids
import server/verbs { Verbs }
import ./access { Coordinator }
import ./backlog
import ./batch { Entry }
import ./discards
import ./intake
import ./lookups
import ./ranking { Suggestion }
import ./reasons
import ./records { Summary }
import ./refusals
import ./storage { Stored }
import ./survey { TempId }
import ./turns { Turn }

pub fn add_routes(edit router: http.Router<Text>) {
  router.with(http.Options { time_limit: 2m, cpu: 5s }, group => {
    group.query("GET /repairs", list_best_repairs)
    group.change_then("PATCH /devices/:device_id/records/:temp_id", repair, outcome_of_repair)
    group.change_then("POST /devices/:device_id/records/:temp_id", supply, outcome_of_supply)
    group.change("DELETE /devices/:device_id/records/:temp_id", discard)
  })
}

type Limit = Int where 1 <= it <= 500
data Wanted is http.Query { device_id: Int? = none, limit: Limit = 20 }
data BestRepairs is Json { items: List<Suggestion> }

// A repair only frees records of its own device, so one device's are in memory at a time.
fn list_best_repairs(coordinator: Coordinator, edit tx: Tx, wanted: Wanted) -> BestRepairs {
  var items = List<Suggestion>()
  for device in access.devices_with_held_records(coordinator, edit tx) {
    if wanted.device_id is some(id) and id != device.id { continue }

    held = backlog.read_held(backlog.held_by(edit tx, device))
    known = backlog.load_known(edit tx, access.records_of(device).read_only(), held)
    items.append(ranking.suggest(known, held))
    ranking.keep_best(edit items, wanted.limit)
  }

  BestRepairs { items }
}

// `released` has everything that the change let in, including the record itself.
data Outcome is Json { record: Summary, released: List<Summary> }

// What's kept for a retry. The reply itself can be too large to keep, so it's made from this.
// `discards` is how many earlier records had that temporary id. Builds with no discards left it
// out.
data Change is Json { device_id: Int, temp_id: Text, turn_id: Uuid, discards: Int = 0 }
Change is row_ids.Searchable { skip temp_id }

type Saved = http.Noted<db.NoNote, Change>

fn saved(edit tx: Tx, turn: Turn, temp_id: Str) -> Saved {
  earlier = discards.count(edit tx, turn.device, temp_id)
  Saved {
    note: (),
    reply: Change { device_id: turn.device.id, temp_id, turn_id: turn.id, discards: earlier },
  }
}

// These reply with the 404, since returning none would be a 409, and failing would be a 5xx.
fn outcome_of_repair(coordinator: Coordinator, edit tx: Tx, change: Change) -> Attempt<Outcome>? {
  found = outcome(coordinator, edit tx, change) else return :refused(error.not_found())
  :passed(found)
}

fn outcome_of_supply(
  coordinator: Coordinator,
  edit tx: Tx,
  change: Change,
) -> Attempt<Created<Outcome>>? {
  found = outcome(coordinator, edit tx, change) else return :refused(error.not_found())
  :passed(Created(found))
}

// Returns none if the record has been discarded, even if another now has its temporary id.
fn outcome(coordinator: Coordinator, edit tx: Tx, change: Change) -> Outcome? {
  device = access.act_for(coordinator, edit tx, change.device_id)
  if discards.count(edit tx, device, change.temp_id) != change.discards { return none }

  own = access.records_of(device).read_only()
  stored = tx.one<Stored>("select * from {own} where temp_id = {change.temp_id}")
    else panic("only a discard deletes a repaired or supplied record")
  Outcome {
    record: records.summarize_one(edit tx, own, stored),
    released: records.released_in(edit tx, own, change.turn_id),
  }
}

// Sets the members that `changes` has, and removes those that are null. The change is saved even if
// the record still has problems, so it can be repaired a step at a time.
fn repair(
  coordinator: Coordinator,
  edit tx: Tx,
  device_id: Int,
  temp_id: TempId,
  changes: Tree,
) -> Saved {
  turn = turns.take_turn(edit tx, access.act_for(coordinator, edit tx, device_id))
  stored = find_held(edit tx, turn, temp_id)
  entry = entry_of(temp_id, stored.tree(), changes)
  repaired = Stored {
    ..stored,
    kind: entry.kind,
    content: entry.content,
    written_at: Clock.now(),
    repaired_by: access.account_number(coordinator.id),
  }

  intake.replace_held(edit tx, turn, repaired)
  saved(edit tx, turn, temp_id)
}

type Count = Int where it >= 0

// How many of the record's conflicts the coordinator agrees to lose. Any may be a true correction.
data Agreed is http.Query { conflicts: Count = 0 }

fn discard(coordinator: Coordinator, edit tx: Tx, device_id: Int, temp_id: TempId, agreed: Agreed) {
  // It only succeeds by discarding, and only discards the one record that was named.
  claim if succeeds { discards.discard returned _ }
  claim never uses Db.write except [discards.discard]
  claim before discards.discard(_, turn, discarded) {
    discarded == temp_id and any access.act_for(_, _, named) returned device {
      named == device_id and device.id == turn.device.id
    }
  }

  // The conflicts that go with it were counted in the same turn, and are no more than was agreed.
  claim before discards.discard(_, turn, discarded) {
    any lookups.count_conflicts(_, counting, counted) returned count {
      counting.id == turn.id
        and counting.device.id == turn.device.id
        and counted == discarded
        and count <= agreed.conflicts
    }
  }

  turn = turns.take_turn(edit tx, access.act_for(coordinator, edit tx, device_id))
  _ = find_held(edit tx, turn, temp_id)
  if lookups.count_conflicts(edit tx, turn, temp_id) > agreed.conflicts {
    fail error.conflict(
      "that record has more conflicts than ?conflicts= agrees to lose, so read /conflicts first",
      code: "has_conflicts",
    )
  }

  discards.discard(edit tx, turn, temp_id)
}

fn find_held(edit tx: Tx, turn: Turn, temp_id: Str) -> Stored {
  stored = error.found(lookups.find(edit tx, turn, temp_id))
  if stored.permanent_id is not none {
    fail error.conflict("that record has already been accepted", code: "already_accepted")
  }

  stored
}

// Only a temporary id that's being waited for can be supplied. Any other may be one that the device
// has yet to use. What's supplied shuts out the device's own copy, so it has to be sound.
fn supply(
  coordinator: Coordinator,
  edit tx: Tx,
  device_id: Int,
  temp_id: TempId,
  record: Tree,
) -> Saved {
  turn = turns.take_turn(edit tx, access.act_for(coordinator, edit tx, device_id))
  if lookups.find(edit tx, turn, temp_id) is not none {
    fail error.conflict("that record has already arrived", code: "not_missing")
  }

  target = survey.Target.temporary(survey.RecordKey { device: device_id, temp_id })
  var awaited_kinds = Set<survey.Kind>()
  for stored in backlog.held_by(edit tx, turn.device) {
    for reference in stored.draft().references {
      if reference.target == target { awaited_kinds.add(reference.kind) }
    }
  }

  if awaited_kinds.is_empty() {
    fail error.conflict("no held record refers to that temporary id", code: "not_awaited")
  }

  entry = entry_of(temp_id, storage.parse(`{}`), record)
  if entry.kind is some(kind) and not awaited_kinds.has(kind) {
    fail error.conflict(
      "no held record refers to that temporary id as that kind",
      code: "wrong_kind",
    )
  }

  supplied = Stored {
    ..storage.new_record(turn.device, entry, Clock.now()),
    is_uploaded: false,
    repaired_by: access.account_number(coordinator.id),
  }

  problems = problems_if_stored(edit tx, turn, supplied)
  if not problems.is_empty() {
    message = problems.map(problem => Text("{problem.field}: {problem.message}")).join("; ")
    fail refusals.bad_request("the record has problems", message)
  }

  intake.add_supplied(edit tx, turn, supplied)
  saved(edit tx, turn, temp_id)
}

fn problems_if_stored(edit tx: Tx, turn: Turn, record: Stored) -> List<survey.Problem> {
  held = backlog.read_held([copy record])
  var known = backlog.load_known(edit tx, access.records_of(turn.device).read_only(), held)
  known.held_kinds[record.key()] = record.kind  // It may name itself as a parent.
  reasons.explain(known, held[record.key()].draft).problems
}

fn entry_of(temp_id: Str, take record: Tree, changes: Tree) -> Entry {
  :object(fields) = changes else fail error.bad_request("the body must be a JSON object")
  for index, name in fields.names {
    value = fields.values[index]
    if name == "temp_id" {
      error.check(value.as_text() == temp_id, "a record's temp_id can't be changed")
    } else if value is :null {
      _ = record.remove(name)
    } else {
      _ = record.put(name, value)
    }
  }

  entry = Entry(temp_id, record)
  error.check(entry.content.size <= batch.max_record_bytes, "the record would be over 64 KiB")
  entry
}

test "what an older build kept for a retry is about the first record with its temporary id" {
  kept = `{"device_id":2,"temp_id":"v","turn_id":"7b0c3a1e-52f4-4c8e-9d67-0a1b2c3d4e5f"}`
  expect json.decode<Change>(kept).discards == 0
}
