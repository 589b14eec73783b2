// Coordinators merge an entry that was registered twice into the one that's kept.
import error
import json { Json }
import sql { Row }
import uuid { Uuid }
import server/db { Db, Page, Tx }
import server/http { SignedIn }
import server/owned
import server/verbs { Verbs }
import ./access { Coordinator }
import ./intake
import ./records
import ./registry { Listed }
import ./survey { Kind }
import ./tap_site
import ./turns { MergeTurn }

pub fn add_routes(edit router: http.Router<Text>) {
  router.read("GET /merges", list_merges)

  // A merge waits for its turn behind any uploads.
  router.with(http.Options { time_limit: 2m, cpu: 5s }, group => {
    group.change_then("POST /villages/:id/merge", merge_village, outcome)
    group.change_then("POST /water-systems/:id/merge", merge_water_system, outcome)
    group.change_then("POST /taps/:id/merge", merge_tap, outcome)
  })
}

// `number` is given in a merge's turn, so it's the order in which they were made.
data Merge is Row {
  number: Int = 0,
  id: Uuid,
  kind: Kind,
  into_id: Uuid,
  merged_by: Int,
  merged_at: Moment,
}

Merge is Json {
  skip number
  into_id as "into"
}

fn list_merges(_: SignedIn<Text>, paging: owned.Wanted<500>) -> Page<Merge> {
  db.page<Merge>(access.merges(), "number", paging.page())
}

data Wanted is Json { into: Uuid }

// What's kept for a retry, whose reply shows where the id leads by then. `device_ids` has the
// devices whose records were released.
data Change is Json { kind: Kind, id: Uuid, turn_id: Uuid, device_ids: List<Int> }

type Saved = http.Noted<db.NoNote, Change>

// These take `id` as text, since a bad body is refused before a bad id.
fn merge_village(coordinator: Coordinator, edit tx: Tx, id: Str, wanted: Wanted) -> Saved {
  merge(coordinator, edit tx, :village, id, wanted.into)
}

fn merge_water_system(coordinator: Coordinator, edit tx: Tx, id: Str, wanted: Wanted) -> Saved {
  merge(coordinator, edit tx, :water_system, id, wanted.into)
}

fn merge_tap(coordinator: Coordinator, edit tx: Tx, id: Str, wanted: Wanted) -> Saved {
  merge(coordinator, edit tx, :tap, id, wanted.into)
}

fn merge(coordinator: Coordinator, edit tx: Tx, kind: Kind, typed_id: Str, into: Uuid) -> Saved {
  // It decides on what it read in its own turn, so two merges can't each keep the other's
  // duplicate.
  claim before registry.follow(_, _, _) { turns.take_merge_turn(_, _) returned _ }

  // Only the entry that was named is merged, and only while it's listed. It goes into another
  // listed entry of its kind, which is the one that `into` leads to.
  claim before save(_, _, merged_kind, duplicate, target) {
    merged_kind == kind
      and uuid.parse(typed_id) == duplicate
      and duplicate != target
      and any registry.follow(_, own_kind, own_id) returned some(own) {
        own_kind == kind
          and own_id == duplicate
          and own.id == duplicate
          and any registry.follow(_, kept_kind, kept_id) returned some(kept) {
            kept_kind == kind and kept_id == into and kept.id == target and are_near(own, kept)
          }
      }
  }

  id = error.found(uuid.parse(typed_id))
  turn = turns.take_merge_turn(edit tx, coordinator)
  own = error.found(registry.follow(edit tx, kind, id))
  kept = error.found(registry.follow(edit tx, kind, into))
  device_ids: List<Int> = match judge(id, own, kept) {
    :merge => save(edit tx, turn, kind, id, kept.id)
    :already_done => []
    :already_merged =>
      fail error.conflict("that has already been merged into another", code: "already_merged")
    :same_entry => fail error.conflict("those are already one entry", code: "same_entry")
    :too_far => fail error.conflict("those taps are over 100 m apart", code: "too_far")
  }

  Saved { note: (), reply: Change { kind, id, turn_id: turn.id, device_ids } }
}

type Verdict = merge | already_done | already_merged | same_entry | too_far

// `own` is where the duplicate's `id` leads, and `kept` is where `into` does.
fn judge(id: Uuid, own: Listed, kept: Listed) -> Verdict {
  claim (result == :merge) == (own.id == id and kept.id != id and are_near(own, kept))
  claim (result == :already_done) == (own.id != id and own.id == kept.id)
  claim (result == :already_merged) == (own.id != id and own.id != kept.id)
  claim (result == :same_entry) == (own.id == id and kept.id == id)

  // One wrong id never moves a tap's inspections to another part of the valley.
  claim if result == :merge and own.site is some(a) and kept.site is some(b) {
    -0.0011 < a.latitude - b.latitude < 0.0011 and -0.0011 < a.longitude - b.longitude < 0.0011
  }

  if own.id != id {
    return if own.id == kept.id { :already_done } else { :already_merged }
  }

  if kept.id == id { return :same_entry }
  if own.site is some(here) and kept.site is some(there) and not tap_site.is_near(there, here) {
    return :too_far
  }

  :merge
}

// Makes `duplicate` lead to `kept`. Both have to be listed, as a `kind`. Returns the ids of the
// devices on which that released records.
pub fn save(edit tx: Tx, turn: MergeTurn, kind: Kind, duplicate: Uuid, kept: Uuid) -> List<Int> {
  claim never uses Db.write except [registry.add_merge, intake.settle]
  claim before intake.settle(_, _) { registry.add_merge(_, _, kind, duplicate, kept) returned _ }

  // A merge of taps never skips a device that it found to have a held tap.
  claim if succeeds and kind == :tap {
    any access.devices_with_held_taps(_, _) returned devices {
      every device in devices {
        any intake.settle(_, settled) returned _ { settled.device.id == device.id }
      }
    }
  }

  registry.add_merge(edit tx, turn.coordinator, kind, duplicate, kept)

  // A merged parent counted as accepted already, so all that can turn valid is a tap whose code now
  // has another position. It's recognized and takes no code, so the devices' order doesn't matter.
  if kind != :tap { return [] }
  var device_ids = List<Int>()
  waiting = access.devices_with_held_taps(turn.coordinator, edit tx)
  for at, device in waiting {
    invariant every done in waiting[..at] {
      any intake.settle(_, settled) returned _ { settled.device.id == done.id }
    }

    if not intake.settle(edit tx, turn.for_device(device)).is_empty() { device_ids.push(device.id) }
  }

  device_ids
}

data Outcome is Json { id: Uuid, into: Uuid, released: List<records.Summary> }

fn outcome(coordinator: Coordinator, edit tx: Tx, change: Change) -> Outcome? {
  kept = registry.follow(edit tx, change.kind, change.id) else panic("an id stays registered")
  rows = access.records_of_devices(coordinator, change.device_ids)
  Outcome {
    id: change.id,
    into: kept.id,
    released: records.released_in(edit tx, rows, change.turn_id),
  }
}

// ## The terms that the claims use

spec fn are_near(a: Listed, b: Listed) -> Bool {
  if a.site is some(here) and b.site is some(there) { tap_site.is_near(there, here) }
}
