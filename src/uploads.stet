// Devices upload batches.
import format
import json { Json }
import server/db { Tx }
import server/http
import server/verbs { Verbs }
import ./access { Device }
import ./batch { Batch, Entry, Rejected }
import ./conflicts
import ./intake { Stored }
import ./records { Summary }

pub fn add_routes(edit router: http.Router<Text>) {
  // A batch needs no idempotency key, and a repeat should show its records as they are now.
  router.with(http.Options { max_body: 4 << 20, time_limit: 2m, cpu: 5s }, group => {
    group.change("POST /batches", upload, key: :ignored)
  })
}

// A `conflict` has a temporary id that already names a record with other content, which stands.
type Arrival = new | repeat | conflict

data Outcome { upload: Arrival, record: format.Flat<Summary> }

// `released` has the records from earlier batches that were waiting for this one.
data Receipt is Json { records: List<Outcome>, rejected: List<Rejected>, released: List<Summary> }

// `stored` is what the device already has under the entry's temporary id.
fn arrival(entry: Entry, stored: Stored?) -> Arrival {
  // A temporary id only ever makes one record.
  claim (result == :new) == (stored is none)

  earlier = stored else return :new
  if earlier.sent == entry.content { :repeat } else { :conflict }
}

fn upload(device: Device, edit tx: Tx, sent: Batch) -> http.Response {
  (entries, rejected) = sent.split()
  turn = intake.take_turn(edit tx, device)
  earlier = intake.find_all(edit tx, turn.device, entries.map(entry => copy entry.temp_id))
  var named = Map.of(earlier, stored => (copy stored.temp_id, copy stored))

  var arrivals = List<Arrival>(), added = List<Stored>(), conflicting = List<Entry>()
  now = Clock.now()
  for entry in entries {
    arrived = arrival(entry, named.get(entry.temp_id))
    arrivals.push(arrived)
    match arrived {
      :new => {
        stored = intake.new_record(turn.device, entry, now)
        named[entry.temp_id] = stored
        added.push(stored)
      }
      :conflict => conflicting.push(entry)
      :repeat => {}
    }
  }

  var released = List<Stored>()
  if not added.is_empty() {
    for stored in intake.submit(edit tx, turn, added) {
      if named.has(stored.temp_id) { named[stored.temp_id] = stored } else { released.push(stored) }
    }
  }

  conflicts.keep(edit tx, turn.device, conflicting)

  own = access.records_of(turn.device).read_only()
  summaries = Map.of(records.summarize(edit tx, own, named.values()), summary => {
    (copy summary.temp_id, copy summary)
  })

  var outcomes = List<Outcome>()
  for index, entry in entries {
    outcomes.push(Outcome {
      upload: arrivals[index],
      record: format.Flat(summaries[entry.temp_id]),
    })
  }

  receipt = Receipt {
    records: outcomes,
    rejected,
    released: records.summarize(edit tx, own, released),
  }

  http.json(200, json.encode(receipt))
}
