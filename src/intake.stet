// Stores records, and accepts those that are ready. Every write to a record goes through here.
import sql { Row }
import uuid { Uuid }
import server/db { Db, Tx }
import ./access { Device, Records, TapRun }
import ./quota
import ./registry
import ./release { Held, Identity, Known }
import ./storage { Stored, WithSent }
import ./survey { Kind, RecordKey }
import ./turns { MergeTurn, Turn }

// Stores `records` as held, and then settles.
pub fn submit(edit tx: Tx, turn: Turn, records: [Stored]) -> List<Stored> {
  claim never uses Db.write except [insert_held, settle]
  claim if succeeds {
    after insert_held(_, _, _) returned _ { settle(_, turn) returned _ }
  }

  if records.is_empty() { return [] }
  insert_held(edit tx, turn, records)
  settle(edit tx, turn)
}

fn insert_held(edit tx: Tx, turn: Turn, records: [Stored]) {
  rows = records.map(record => WithSent.of_new(record))
  _ = tx.insert_all(access.records_of(turn.device), rows)
}

// Stores a parent that a coordinator has supplied, and then settles.
pub fn add_supplied(edit tx: Tx, turn: Turn, supplied: Stored) {
  claim if succeeds {
    after submit(_, _, _) returned _ { quota.refuse_growth(_, _) returned _ }
  }

  before = quota.backlog_of(edit tx, turn)
  _ = submit(edit tx, turn, [copy supplied])
  quota.refuse_growth(before, quota.backlog_of(edit tx, turn))
}

// Gives a held record its repaired content, which ends any dispute, and then settles.
pub fn replace_held(edit tx: Tx, turn: Turn, repaired: Stored) {
  claim never uses Db.write except [update_held, settle]
  claim if succeeds {
    after update_held(_, _, _) returned _ { settle(_, turn) returned _ }
  }

  claim if succeeds {
    after settle(_, _) returned _ { quota.refuse_growth(_, _) returned _ }
  }

  before = quota.backlog_of(edit tx, turn)
  update_held(edit tx, turn, repaired)
  _ = settle(edit tx, turn)
  quota.refuse_growth(before, quota.backlog_of(edit tx, turn))
}

fn update_held(edit tx: Tx, turn: Turn, repaired: Stored) {
  tx.must_change("""
    update {access.records_of(turn.device)}
    set kind = {repaired.kind}, content = {repaired.content}, written_at = {repaired.written_at},
      repaired_by = {repaired.repaired_by}, dispute = null
    where temp_id = {repaired.temp_id}
    """)
}

// Notes that the device has now sent its own copies of these held records, just as they were
// supplied.
pub fn note_uploaded(edit tx: Tx, turn: Turn, temp_ids: [Text]) {
  if temp_ids.is_empty() { return }
  tx.execute(
    "update {access.records_of(turn.device)} set is_uploaded = true where temp_id = any({temp_ids})"
  )
}

// Makes `duplicate` lead to `kept`. Both have to be listed, as a `kind`. Returns the ids of the
// devices on which that released records.
pub fn merge(edit tx: Tx, turn: MergeTurn, kind: Kind, duplicate: Uuid, kept: Uuid) -> List<Int> {
  claim never uses Db.write except [registry.add_merge, settle]
  claim before settle(_, _) { registry.add_merge(_, _, kind, duplicate, kept) returned _ }

  // A merge of taps never skips a device that it found to have a held tap.
  claim if succeeds and kind == :tap {
    any access.devices_with_held_taps(_, _) returned devices {
      every device in devices {
        any settle(_, settled) returned _ { settled.device.id == device.id }
      }
    }
  }

  registry.add_merge(edit tx, turn.coordinator, kind, duplicate, kept)

  // A merged parent counted as accepted already, so all that can turn valid is a tap whose code now
  // has another position. It's recognized and takes no code, so the devices' order doesn't matter.
  if kind != :tap { return [] }
  var device_ids = List<Int>()
  waiting = access.devices_with_held_taps(turn.coordinator, edit tx)
  for at, device in waiting {
    invariant every done in waiting[..at] {
      any settle(_, settled) returned _ { settled.device.id == done.id }
    }

    if not settle(edit tx, turn.for_device(device)).is_empty() { device_ids.push(device.id) }
  }

  device_ids
}

// Accepts each of the device's records that's ready. Returns those, with parents before children.
fn settle(edit tx: Tx, turn: Turn) -> List<Stored> {
  // It never stops early: all of the device's held rows are judged, and it returns that answer.
  claim if succeeds {
    any held_by(_, device) returned loaded {
      device.id == turn.device.id
        and any accept_ready(_, judged, _) returned ready { judged == loaded and ready == result }
    }
  }

  // A held record can only be waiting for one from its own device. A new tap may clash with another
  // device's, but can't release it.
  rows = held_by(edit tx, turn.device)
  accept_and_save(edit tx, turn, rows)
}

// Releases the villages and taps that an older build held but that are now valid, and whatever that
// frees. It does that once when a migration asks, and a copy that starts meanwhile waits for it.
pub fn finish_upgrade(edit tx: Tx) {
  claim before accept_and_save(_, _, _) { turns.take_turn(_, _) returned _ }

  // An ordinary start only reads, as it may find a database that takes no writes just now.
  due = access.intake_lock().where("is_release_due")
  if tx.one<Int>("select id from {due}") is none { return }
  if tx.execute_and_count("update {due} set is_release_due = false") == 0 { return }

  // Taps are left until all of their parents are in.
  for device in access.devices_with_held_villages(edit tx) {
    turn = turns.take_turn(edit tx, device)
    parents = tx.all<Stored>("""
      select {storage.columns} from {access.records_of(turn.device)}
      where permanent_id is null and kind in ('village', 'water_system') order by arrival
      """)

    _ = accept_and_save(edit tx, turn, parents)
  }

  // Of two taps with one code, the first that was uploaded gets it, whichever device that was.
  var released_in = Map<Int, Turn>()
  for TapRun { device, first_arrival, last_arrival } in access.runs_of_held_taps(edit tx) {
    turn = turns.take_turn(edit tx, device)
    taps = tx.all<Stored>("""
      select {storage.columns} from {access.records_of(turn.device)}
      where permanent_id is null and kind = 'tap'
        and arrival between {first_arrival} and {last_arrival} order by arrival
      """)

    if not accept_and_save(edit tx, turn, taps).is_empty() { released_in[turn.device.id] = turn }
  }

  for _, turn in released_in { _ = settle(edit tx, turn) }
}

// An upsert gives each of many rows its own id without a join. They all exist, so the columns with
// defaults here are never saved, and are only sent because an insert needs them.
data Acceptance is Row {
  device_id: Int,
  temp_id: Text,
  permanent_id: Uuid?,
  is_recognized: Bool,
  kind: Kind?,
  sent: Text = "",
  content: Text = "",
  written_at: Moment = Moment.epoch(),
}

fn accept_and_save(edit tx: Tx, turn: Turn, take rows: List<Stored>) -> List<Stored> {
  held = read_held(rows)
  var known = load_known(edit tx, access.records_of(turn.device).read_only(), held)
  accepted = accept_ready(edit known, rows, held)
  registry.add(edit tx, known, held)
  acceptances = accepted.map(saved => {
    Stored { device_id, temp_id, permanent_id, is_recognized, kind, .. } = saved
    Acceptance { device_id, temp_id, permanent_id, is_recognized, kind }
  })

  _ = tx.insert_all(access.records_of(turn.device), acceptances, on_conflict: """
    (device_id, temp_id) do update
    set permanent_id = excluded.permanent_id, is_recognized = excluded.is_recognized,
      accepted_in = {turn.id}
    """)

  accepted
}

// Adds the held `rows` that are ready to `known`, and returns them as they're to be saved.
fn accept_ready(
  edit known: Known,
  take rows: List<Stored>,
  held: Map<RecordKey, Held>,
) -> List<Stored> {
  require rows.all(stored => known.identity(stored.key()) is none)
  proved require are_drafts_of(rows, held)

  // No accepted row has a bad value, or lacks a parent, or points to one that isn't accepted.
  claim every saved in result {
    release.is_ready(known, saved.draft()) and release.has_values_and_parents(known, saved.draft())
  }

  // No inspection is accepted while it may be of another tap.
  claim every saved in result { saved.dispute is none }

  // No row that's ready is left held.
  claim every stored in rows {
    if release.is_ready(known, stored.draft()) {
      any saved in result { saved.key() == stored.key() }
    }
  }

  // Whatever counts as an accepted parent either was one already, or is saved as one now.
  claim every target, identity in known.accepted {
    (old known).accepted.get(target) == identity or any saved in result {
      target == :temporary(saved.key()) and saved.permanent_id == identity.id
    }
  }

  // Accepting a row gives it an id, and changes nothing else in it.
  claim every saved in result {
    saved.permanent_id is not none and any stored in rows {
      saved
        == Stored { ..stored, permanent_id: saved.permanent_id, is_recognized: saved.is_recognized }
    }
  }

  release.release(edit known, held)

  // The rows are moved, since a backlog from before repairs had a quota may not fit in memory
  // twice.
  var accepted = List<Stored>()
  for at, stored in take rows {
    invariant every saved in accepted {
      held.get(saved.key()) is some(record)
        and record.draft == saved.draft()
        and known.identity(saved.key()) is not none
        and (old known).identity(saved.key()) is none
    }

    invariant every done in (old rows)[..at] {
      if known.identity(done.key()) is some(identity) {
        any saved in accepted {
          saved.key() == done.key() and saved.permanent_id == identity.id
        }
      }
    }

    id = (known.identity(stored.key()) else continue).id
    is_recognized = id != held[stored.key()].new_id
    accepted.push(Stored { ..stored, permanent_id: id, is_recognized })
  }

  accepted.sort_by(rank_of_kind)
  accepted
}

fn rank_of_kind(accepted: Stored) -> Int {
  Int(accepted.kind else panic("an accepted record has a kind"))
}

// They're in the order in which they arrived.
pub fn held_by(edit tx: Tx, device: Device) -> List<Stored> {
  tx.all<Stored>("""
    select {storage.columns} from {access.records_of(device)} where permanent_id is null
    order by arrival
    """)
}

pub fn read_held(rows: [Stored]) -> Map<RecordKey, Held> {
  claim are_drafts_of(rows, result)

  var held = Map<RecordKey, Held>()
  for stored in rows {
    if held.has(stored.key()) { panic("the table has one row for each key") }
    held[stored.key()] = Held { draft: stored.draft(), new_id: uuid.v4(Random.bytes(16)) }
  }

  held
}

data Parent is Row { device_id: Int, temp_id: Text, permanent_id: Uuid?, kind: Kind? }

// Looks up everything that `held` refers to or may, and the taps that have its codes.
pub fn load_known(edit tx: Tx, records: sql.Rows<Records>, held: Map<RecordKey, Held>) -> Known {
  var devices = Set<Int>(), temp_ids = Set<Text>(), ids = Set<Uuid>()
  for _, record in held {
    for reference in record.draft.references + record.draft.possible_references {
      match reference.target {
        :temporary(key) => {
          devices.add(key.device)
          temp_ids.add(key.temp_id)
        }
        :permanent(id) => ids.add(id)
      }
    }
  }

  // With several devices this may find a few rows too many, which does no harm. A join on the pairs
  // takes quadratic time for a device that's newer than the table's statistics, which
  // test/stale_statistics.py would catch.
  parents = tx.all<Parent>("""
    select device_id, temp_id, permanent_id, kind from {records}
    where device_id = any({devices.keys()}) and temp_id = any({temp_ids.keys()})
    """)

  var known = Known {}
  for parent in parents {
    key = RecordKey { device: parent.device_id, temp_id: parent.temp_id }
    if parent.permanent_id is some(id) {
      kind = parent.kind else panic("an accepted record has a kind")
      known.accepted[:temporary(key)] = Identity { id, kind }
    } else {
      known.held_kinds[key] = parent.kind
    }
  }

  for identity in registry.identities(edit tx, ids.keys()) {
    known.accepted[:permanent(identity.id)] = identity
  }

  codes = held.filter_map((_, record) => record.draft.site().map(site => copy site.code))
  for tap in registry.taps_with(edit tx, codes) { known.taps[tap.site.code] = tap }
  known
}

// ## The terms that the claims use

spec fn are_drafts_of(rows: [Stored], held: Map<RecordKey, Held>) -> Bool {
  every stored in rows {
    held.get(stored.key()) is some(record)
      and record.draft == stored.draft()
      and if stored.dispute is not none { not record.draft.problems.is_empty() }
  }
    and every key, _ in held {
      any stored in rows { stored.key() == key }
    }
}
