// Loads held records and all that they refer to, so that they can be judged, ranked or explained.
// Nothing here writes.
import sql { Row }
import uuid { Uuid }
import server/db { Tx }
import ./access { Device, Records }
import ./registry
import ./release { Held, Identity, Known }
import ./storage { Stored }
import ./survey { Kind, RecordKey }

// Returns the device's held records, in the order in which they arrived.
pub fn held_by(edit tx: Tx, device: Device) -> List<Stored> {
  tx.all<Stored>("""
    select {storage.columns} from {access.records_of(device)} where permanent_id is null
    order by arrival
    """)
}

pub fn read_held(rows: [Stored]) -> Map<RecordKey, Held> {
  claim are_drafts_of(rows, result)

  var held = Map<RecordKey, Held>()
  for stored in rows {
    if held.has(stored.key()) { panic("the table has one row for each key") }
    held[stored.key()] = Held { draft: stored.draft(), new_id: uuid.v4(Random.bytes(16)) }
  }

  held
}

data Parent is Row { device_id: Int, temp_id: Text, permanent_id: Uuid?, kind: Kind? }

// Looks up everything that `held` refers to or may, and the taps that have its codes.
pub fn load_known(edit tx: Tx, records: sql.Rows<Records>, held: Map<RecordKey, Held>) -> Known {
  var devices = Set<Int>(), temp_ids = Set<Text>(), ids = Set<Uuid>()
  for _, record in held {
    for reference in record.draft.references + record.draft.possible_references {
      match reference.target {
        :temporary(key) => {
          devices.add(key.device)
          temp_ids.add(key.temp_id)
        }
        :permanent(id) => ids.add(id)
      }
    }
  }

  // With several devices this may find a few rows too many, which does no harm. A join on the pairs
  // takes quadratic time for a device that's newer than the table's statistics, which
  // test/stale_statistics.py would catch.
  parents = tx.all<Parent>("""
    select device_id, temp_id, permanent_id, kind from {records}
    where device_id = any({devices.keys()}) and temp_id = any({temp_ids.keys()})
    """)

  var known = Known {}
  for parent in parents {
    key = RecordKey { device: parent.device_id, temp_id: parent.temp_id }
    if parent.permanent_id is some(id) {
      kind = parent.kind else panic("an accepted record has a kind")
      known.accepted[:temporary(key)] = Identity { id, kind }
    } else {
      known.held_kinds[key] = parent.kind
    }
  }

  for identity in registry.identities(edit tx, ids.keys()) {
    known.accepted[:permanent(identity.id)] = identity
  }

  codes = held.filter_map((_, record) => record.draft.site().map(site => copy site.code))
  for tap in registry.taps_with(edit tx, codes) { known.taps[tap.site.code] = tap }
  known
}

// ## The terms that the claims use

pub spec fn are_drafts_of(rows: [Stored], held: Map<RecordKey, Held>) -> Bool {
  every stored in rows {
    held.get(stored.key()) is some(record)
      and record.draft == stored.draft()
      and if stored.dispute is not none { not record.draft.problems.is_empty() }
  }
    and every key, _ in held {
      any stored in rows { stored.key() == key }
    }
}
