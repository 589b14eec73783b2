// Devices upload batches.
import format
import json { Json }
import uuid { Uuid }
import server/db { Tx }
import server/http
import server/verbs { Verbs }
import ./access { Device }
import ./batch { Batch, Entry, Rejected }
import ./intake { Stored }
import ./survey { Kind }

pub fn add_routes(edit router: http.Router<Text>) {
  // A batch needs no idempotency key, and a repeat should show its records as they are now.
  router.with(http.Options { max_body: 4 << 20, time_limit: 2m, cpu: 5s }, group => {
    group.change("POST /batches", upload, key: :ignored)
  })
}

// A `conflict` has a temporary id that already names a record with other content, which stands.
type Arrival = new | repeat | conflict

type Status = held | accepted
data Summary { temp_id: Text, kind: Kind?, status: Status, id: Uuid?, recognized: Bool }
data Outcome { upload: Arrival, record: format.Flat<Summary> }

// `released` has the records from earlier batches that were waiting for this one.
data Receipt is Json { records: List<Outcome>, rejected: List<Rejected>, released: List<Summary> }

fn summary(stored: Stored) -> Summary {
  status: Status = if stored.permanent_id is none { :held } else { :accepted }
  Summary {
    temp_id: stored.temp_id,
    kind: stored.kind,
    status,
    id: stored.permanent_id,
    recognized: stored.is_recognized,
  }
}

// `stored` is what the device already has under the entry's temporary id.
fn arrival(entry: Entry, stored: Stored?) -> Arrival {
  // A temporary id only ever makes one record.
  claim (result == :new) == (stored is none)

  earlier = stored else return :new
  if earlier.sent == entry.content { :repeat } else { :conflict }
}

fn upload(device: Device, edit tx: Tx, sent: Batch) -> http.Response {
  (entries, rejected) = sent.split()
  turn = intake.take_turn(edit tx, device)
  earlier = intake.find_all(edit tx, turn.device, entries.map(entry => copy entry.temp_id))
  var records = Map.of(earlier, stored => (copy stored.temp_id, copy stored))

  var arrivals = List<Arrival>(), added = List<Stored>()
  now = Clock.now()
  for entry in entries {
    arrived = arrival(entry, records.get(entry.temp_id))
    arrivals.push(arrived)
    if arrived == :new {
      stored = intake.new_record(turn.device, entry, now)
      records[entry.temp_id] = stored
      added.push(stored)
    }
  }

  var released = List<Summary>()
  if not added.is_empty() {
    for stored in intake.submit(edit tx, turn, added) {
      if records.has(stored.temp_id) {
        records[stored.temp_id] = stored
      } else {
        released.push(summary(stored))
      }
    }
  }

  var outcomes = List<Outcome>()
  for index, entry in entries {
    record = format.Flat(summary(records[entry.temp_id]))
    outcomes.push(Outcome { upload: arrivals[index], record })
  }

  http.json(200, json.encode(Receipt { records: outcomes, rejected, released }))
}
