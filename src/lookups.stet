// Finds a device's records by their temporary ids. Each lookup takes a Turn, since what it finds
// mustn't change before it's acted on.
import server/db { Tx }
import server/row
import ./access
import ./batch
import ./storage { Stored, WithSent }
import ./turns { Turn }

pub fn used_temp_ids(edit tx: Tx, turn: Turn, among: [Text]) -> Set<Text> {
  Set.of(
    tx.all<Text>(
      "select temp_id from {access.records_of(turn.device)} where temp_id = any({among})"
    )
  )
}

// The stored records may be far larger than the batch that names them, so a caller of `find_all`
// goes through them in parts of this many.
pub const max_found_at_once = 250

// Returns the rows by their temporary ids.
pub fn find_all(edit tx: Tx, turn: Turn, temp_ids: [Text]) -> Map<Text, WithSent> {
  // A row has two copies of its record, and no quota limits those that were accepted.
  proved require temp_ids.size * 2 * batch.max_record_bytes <= 32 << 20

  rows = access.records_of(turn.device)
  var found = Map<Text, WithSent>()
  for each in take tx.all<WithSent>("select * from {rows} where temp_id = any({temp_ids})") {
    found[copy each.record.temp_id] = each
  }

  found
}

pub fn find(edit tx: Tx, turn: Turn, temp_id: Str) -> Stored? {
  tx.one<Stored>("select * from {access.records_of(turn.device)} where temp_id = {temp_id}")
}

pub fn count_conflicts(edit tx: Tx, turn: Turn, temp_id: Str) -> Int {
  row.required(
    tx.one<Int>("select count(*) from {access.conflicts_of(turn.device)} where temp_id = {temp_id}")
  )
}
