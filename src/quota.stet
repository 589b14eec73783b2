// All of a device's held records are loaded for each change, so there's a limit on them.
import error
import sql { Row }
import server/db { Tx }
import server/row
import ./access
import ./turns { Turn }

const max_held_records = 20_000
const max_held_bytes = 16 << 20

pub data Backlog is Row { records: Int, bytes: Int }

pub fn backlog_of(edit tx: Tx, turn: Turn) -> Backlog {
  row.required(tx.one<Backlog>("""
    select count(*) as records, coalesce(sum(octet_length(content)), 0) as bytes
    from {access.records_of(turn.device)} where permanent_id is null
    """))
}

// If the device is now over its quota, takes back those of the records just `added` that are held.
// The accepted ones stay, so a full backlog never keeps out a sound parent that would clear it.
pub fn enforce(edit tx: Tx, turn: Turn, added: [Text]) {
  backlog = backlog_of(edit tx, turn)
  if backlog.records > max_held_records or backlog.bytes > max_held_bytes {
    held = access.records_of(turn.device).where("permanent_id is null")
    tx.execute("delete from {held} where temp_id = any({added})")
  }
}

// Failing undoes the whole change. An older build may have left a backlog over its quota, and that
// can still be repaired in any way that doesn't add to it.
pub fn refuse_growth(before: Backlog, after: Backlog) {
  claim fails == (after.bytes > 16 * 1024 * 1024 and after.bytes > before.bytes)

  if after.bytes > max(before.bytes, max_held_bytes) {
    fail error.conflict("the device's held records would be over 16 MiB", code: "over_quota")
  }
}
