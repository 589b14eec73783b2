// The part of an upgrade that a migration can't do, since it takes this build's rules to judge a
// record.
import server/db { Tx }
import ./access { TapRun }
import ./intake
import ./storage { Stored }
import ./turns { Turn }

// Releases the villages and taps that an older build held but that are now valid, and whatever that
// frees. It does that once when a migration asks, and a copy that starts meanwhile waits for it.
pub fn finish(edit tx: Tx) {
  claim before intake.accept_and_save(_, _, _) { turns.take_turn(_, _) returned _ }

  // An ordinary start only reads, as it may find a database that takes no writes just now.
  due = access.due_release()
  if tx.one<Int>("select id from {due}") is none { return }
  if tx.execute_and_count("update {due} set is_release_due = false") == 0 { return }

  // Taps are left until all of their parents are in.
  for device in access.devices_with_held_villages(edit tx) {
    turn = turns.take_turn(edit tx, device)
    parents = tx.all<Stored>("""
      select {storage.columns} from {access.records_of(turn.device)}
      where permanent_id is null and kind in ('village', 'water_system') order by arrival
      """)

    _ = intake.accept_and_save(edit tx, turn, parents)
  }

  // Of two taps with one code, the first that was uploaded gets it, whichever device that was.
  var to_settle = Map<Int, Turn>()
  for TapRun { device, first_arrival, last_arrival } in access.runs_of_held_taps(edit tx) {
    turn = turns.take_turn(edit tx, device)
    taps = tx.all<Stored>("""
      select {storage.columns} from {access.records_of(turn.device)}
      where permanent_id is null and kind = 'tap'
        and arrival between {first_arrival} and {last_arrival} order by arrival
      """)

    if not intake.accept_and_save(edit tx, turn, taps).is_empty() {
      to_settle[turn.device.id] = turn
    }
  }

  for _, turn in to_settle { _ = intake.settle(edit tx, turn) }
}
