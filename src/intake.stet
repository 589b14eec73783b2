// Takes a record from held to accepted. It's stored or repaired as held, and then `settle` accepts
// all of its device's records that are ready.
import sql { Row }
import uuid { Uuid }
import server/db { Db, Tx }
import ./access
import ./backlog
import ./quota
import ./registry
import ./release { Held, Known }
import ./storage { Stored, WithSent }
import ./survey { Kind, RecordKey }
import ./turns { Turn }

// ## Storing held records

// Stores `records` as held, and then settles.
pub fn submit(edit tx: Tx, turn: Turn, records: [Stored]) -> List<Stored> {
  claim never uses Db.write except [insert_held, settle]
  claim if succeeds {
    after insert_held(_, _, _) returned _ { settle(_, turn) returned _ }
  }

  if records.is_empty() { return [] }
  insert_held(edit tx, turn, records)
  settle(edit tx, turn)
}

fn insert_held(edit tx: Tx, turn: Turn, records: [Stored]) {
  rows = records.map(record => WithSent.of_new(record))
  _ = tx.insert_all(access.records_of(turn.device), rows)
}

// Stores a parent that a coordinator has supplied, and then settles.
pub fn add_supplied(edit tx: Tx, turn: Turn, supplied: Stored) {
  claim if succeeds {
    after submit(_, _, _) returned _ { quota.refuse_growth(_, _) returned _ }
  }

  before = quota.backlog_of(edit tx, turn)
  _ = submit(edit tx, turn, [copy supplied])
  quota.refuse_growth(before, quota.backlog_of(edit tx, turn))
}

// Gives a held record its repaired content, which ends any dispute, and then settles.
pub fn replace_held(edit tx: Tx, turn: Turn, repaired: Stored) {
  claim never uses Db.write except [update_held, settle]
  claim if succeeds {
    after update_held(_, _, _) returned _ { settle(_, turn) returned _ }
  }

  claim if succeeds {
    after settle(_, _) returned _ { quota.refuse_growth(_, _) returned _ }
  }

  before = quota.backlog_of(edit tx, turn)
  update_held(edit tx, turn, repaired)
  _ = settle(edit tx, turn)
  quota.refuse_growth(before, quota.backlog_of(edit tx, turn))
}

fn update_held(edit tx: Tx, turn: Turn, repaired: Stored) {
  tx.must_change("""
    update {access.records_of(turn.device)}
    set kind = {repaired.kind}, content = {repaired.content}, written_at = {repaired.written_at},
      repaired_by = {repaired.repaired_by}, dispute = null
    where temp_id = {repaired.temp_id}
    """)
}

// Notes that the device has now sent its own copies of these held records, just as they were
// supplied.
pub fn note_uploaded(edit tx: Tx, turn: Turn, temp_ids: [Text]) {
  if temp_ids.is_empty() { return }
  tx.execute(
    "update {access.records_of(turn.device)} set is_uploaded = true where temp_id = any({temp_ids})"
  )
}

// ## Accepting those that are ready

// Accepts each of the device's records that's ready. Returns those, with parents before children.
pub fn settle(edit tx: Tx, turn: Turn) -> List<Stored> {
  // It never stops early: all of the device's held rows are judged, and it returns that answer.
  claim if succeeds {
    any backlog.held_by(_, device) returned loaded {
      device.id == turn.device.id
        and any accept_ready(_, judged, _) returned ready { judged == loaded and ready == result }
    }
  }

  // A held record can only be waiting for one from its own device. A new tap may clash with another
  // device's, but can't release it.
  rows = backlog.held_by(edit tx, turn.device)
  accept_and_save(edit tx, turn, rows)
}

// An upsert gives each of many rows its own id without a join. They all exist, so the columns with
// defaults here are never saved, and are only sent because an insert needs them. `sent` is one of
// access.Records's fixed columns, so the upsert can't set that.
data Acceptance is Row {
  device_id: Int,
  temp_id: Text,
  permanent_id: Uuid?,
  is_recognized: Bool,
  kind: Kind?,
  sent: Text = "",
  content: Text = "",
  written_at: Moment = Moment.epoch(),
}

// Accepts those of the held `rows` that are ready, and returns them as `settle` does.
pub fn accept_and_save(edit tx: Tx, turn: Turn, take rows: List<Stored>) -> List<Stored> {
  held = backlog.read_held(rows)
  var known = backlog.load_known(edit tx, access.records_of(turn.device).read_only(), held)
  accepted = accept_ready(edit known, rows, held)
  registry.add(edit tx, known, held)
  acceptances = accepted.map(saved => {
    Stored { device_id, temp_id, permanent_id, is_recognized, kind, .. } = saved
    Acceptance { device_id, temp_id, permanent_id, is_recognized, kind }
  })

  _ = tx.insert_all(access.records_of(turn.device), acceptances, on_conflict: """
    (device_id, temp_id) do update
    set permanent_id = excluded.permanent_id, is_recognized = excluded.is_recognized,
      accepted_in = {turn.id}
    """)

  accepted
}

// Adds the held `rows` that are ready to `known`, and returns them as they're to be saved.
fn accept_ready(
  edit known: Known,
  take rows: List<Stored>,
  held: Map<RecordKey, Held>,
) -> List<Stored> {
  require rows.all(stored => known.identity(stored.key()) is none)
  proved require backlog.are_drafts_of(rows, held)

  // No accepted row has a bad value, or lacks a parent, or points to one that isn't accepted.
  claim every saved in result {
    release.is_ready(known, saved.draft()) and release.has_values_and_parents(known, saved.draft())
  }

  // No inspection is accepted while it may be of another tap.
  claim every saved in result { saved.dispute is none }

  // No row that's ready is left held.
  claim every stored in rows {
    if release.is_ready(known, stored.draft()) {
      any saved in result { saved.key() == stored.key() }
    }
  }

  // Whatever counts as an accepted parent either was one already, or is saved as one now.
  claim every target, identity in known.accepted {
    (old known).accepted.get(target) == identity or any saved in result {
      target == :temporary(saved.key()) and saved.permanent_id == identity.id
    }
  }

  // Accepting a row gives it an id, and changes nothing else in it.
  claim every saved in result {
    saved.permanent_id is not none and any stored in rows {
      saved
        == Stored { ..stored, permanent_id: saved.permanent_id, is_recognized: saved.is_recognized }
    }
  }

  release.release(edit known, held)

  // The rows are moved, since a backlog from before repairs had a quota may not fit in memory
  // twice.
  var accepted = List<Stored>()
  for at, stored in take rows {
    invariant every saved in accepted {
      held.get(saved.key()) is some(record)
        and record.draft == saved.draft()
        and known.identity(saved.key()) is not none
        and (old known).identity(saved.key()) is none
    }

    invariant every done in (old rows)[..at] {
      if known.identity(done.key()) is some(identity) {
        any saved in accepted {
          saved.key() == done.key() and saved.permanent_id == identity.id
        }
      }
    }

    id = (known.identity(stored.key()) else continue).id
    is_recognized = id != held[stored.key()].new_id
    accepted.push(Stored { ..stored, permanent_id: id, is_recognized })
  }

  accepted.sort_by(rank_of_kind)
  accepted
}

fn rank_of_kind(accepted: Stored) -> Int {
  Int(accepted.kind else panic("an accepted record has a kind"))
}
