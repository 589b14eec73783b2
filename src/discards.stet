// Deletes held records, and remembers what was sent as them, so that a repeated batch can't bring
// them back. The route is in repairs.stet.
import server/db { Tx }
import server/row
import ./access { Device }
import ./batch { Item }
import ./turns { Turn }

// Deletes a held record and its conflicts. Nothing can become ready by that, since a held record is
// nobody's accepted parent, and has no tap's code.
pub fn discard(edit tx: Tx, turn: Turn, temp_id: Str) {
  record = access.records_of(turn.device).where("temp_id = {temp_id}")
  conflicts = access.conflicts_of(turn.device).where("temp_id = {temp_id}")
  tx.execute("""
    insert into {access.discards_of(turn.device)} (device_id, temp_id, arrival)
    select device_id, temp_id, arrival from {record}
    """)

  // The device may repeat any batch that had one of these, which mustn't create anything.
  tx.execute("""
    insert into {access.discarded_versions_of(turn.device)} (device_id, digest)
    select device_id, sha256(convert_to(temp_id || ' ' || sent, 'UTF8')) from (
      select device_id, temp_id, sent from {record} where is_uploaded
      union all select device_id, temp_id, content from {conflicts}) versions
    on conflict (device_id, digest) do nothing
    """)

  tx.execute("delete from {conflicts}")
  tx.execute("update {record} set is_discarded = true")
  tx.must_change("delete from {record}")
}

// Returns the indexes of the items that the device has sent before, and that were then discarded.
pub fn discarded_indexes(edit tx: Tx, turn: Turn, among: [Item]) -> Set<Int> {
  // Hashing every record would make a large batch about a tenth slower.
  temp_ids = among.map(item => copy item.entry.temp_id)
  freed = Set.of(
    tx.all<Text>(
      "select distinct temp_id from {access.discards_of(turn.device)} where temp_id = any({temp_ids})"
    )
  )
  if freed.is_empty() { return Set() }

  items = among.filter(item => freed.has(item.entry.temp_id))
  digests = items.map(item => item.entry.digest())
  versions = access.discarded_versions_of(turn.device)
  found = Set.of(tx.all<List<u8>>("select digest from {versions} where digest = any({digests})"))

  var indexes = Set<Int>()
  for at, item in items {
    if found.has(digests[at]) { indexes.add(item.index) }
  }

  indexes
}

// Returns how many records have been discarded under that temporary id.
pub fn count(edit tx: Tx, device: Device, temp_id: Str) -> Int {
  row.required(
    tx.one<Int>("select count(*) from {access.discards_of(device)} where temp_id = {temp_id}")
  )
}
