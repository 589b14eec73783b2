// The one lock by which all changes to records and to the registry take turns.
import uuid { Uuid }
import server/db { Tx }
import server/row
import ./access { Coordinator, Device }

// The right to change a device's records. Only one transaction has a Turn at a time, across all
// copies of the server. Otherwise a parent and its child could arrive together and each miss the
// other, and the child would stay held. Its `id` is saved with each record that it accepts.
pub check Turn { pub device: Device, pub id: Uuid }

pub fn take_turn(edit tx: Tx, take device: Device) -> Turn {
  Turn { device, id: wait_for_turn(edit tx) }
}

// The right to merge, which takes the same lock as a Turn.
pub check MergeTurn { pub coordinator: Coordinator, pub id: Uuid }

pub fn take_merge_turn(edit tx: Tx, take coordinator: Coordinator) -> MergeTurn {
  MergeTurn { coordinator, id: wait_for_turn(edit tx) }
}

// That lock covers every device, so a merge may release any one's records.
pub fn MergeTurn.for_device(self, take device: Device) -> Turn { Turn { device, id: @id } }

fn wait_for_turn(edit tx: Tx) -> Uuid {
  _ = row.required(tx.one<Int>("select id from {access.turn_lock()} for update"))
  uuid.v4(Random.bytes(16))
}
