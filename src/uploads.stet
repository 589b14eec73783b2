// Devices upload batches.
import format
import json { Json }
import server/db { Tx }
import server/http
import server/verbs { Verbs }
import ./access { Device }
import ./batch { Entry, Item, Rejected }
import ./conflicts
import ./disputes
import ./intake
import ./records { Summary }

pub fn add_routes(edit router: http.Router<Text>) {
  // A batch needs no idempotency key, and a repeat should show its records as they are now.
  router.with(http.Options { max_body: 4 << 20, time_limit: 2m, cpu: 5s }, group => {
    group.change("POST /batches", upload, key: :ignored)
  })
}

// A `conflict` has a temporary id that already names a record with other content, which stands.
type Arrival = new | repeat | conflict

data Outcome { upload: Arrival, record: format.Flat<Summary> }

// `released` has the records from earlier batches that were waiting for this one.
data Receipt is Json { records: List<Outcome>, rejected: List<Rejected>, released: List<Summary> }

const over_quota: Literal =
  "the device has too many held records, so send it again after some repairs"

const was_discarded: Literal = "a coordinator discarded it, so don't send it again"

fn upload(device: Device, edit tx: Tx, body: http.Body) -> http.Response {
  (items, unreadable) = batch.read(body.bytes).split()
  temp_ids = items.map(item => copy item.entry.temp_id)

  turn = intake.take_turn(edit tx, device)
  discarded = intake.discarded_indexes(edit tx, turn, items)
  new = batch.new_items(items, intake.used_temp_ids(edit tx, turn, temp_ids), discarded)
  now = Clock.now()
  var added = new.map((_, item) => intake.new_record(turn.device, item.entry, now))
  others = items.filter_map(item => {
    is_new = new.get(item.entry.temp_id)?.index == item.index
    if is_new or discarded.has(item.index) { none } else { some(copy item.entry) }
  })

  disputes.mark(edit tx, turn, edit added, others)
  var accepted = intake.submit(edit tx, turn, added)
  intake.enforce_quota(edit tx, turn, new.keys())

  own = access.records_of(turn.device).read_only()
  var outcomes = List<Outcome>(), rejected = unreadable, conflicting = List<Entry>()
  var own_copies = List<Text>()

  for part in items.chunks(intake.max_found_at_once) {
    rows = intake.find_all(edit tx, turn, part.map(item => copy item.entry.temp_id))
    stored = rows.map(row => copy row.record)
    summaries = records.summarize(edit tx, own, stored)
    for Item { index, entry } in part {
      found = stored.find_where(record => record.temp_id == entry.temp_id)

      // What was discarded is only a repeat if a coordinator has supplied just that since.
      if discarded.has(index) and not (found is some(at) and rows[at].is_repeated_by(entry)) {
        rejected.push(Rejected { index, reason: was_discarded })
        continue
      }

      place = found else {
        rejected.push(Rejected { index, reason: over_quota })
        continue
      }

      var arrival = Arrival.new
      if new.get(entry.temp_id)?.index != index {
        arrival = if rows[place].is_repeated_by(entry) { :repeat } else { :conflict }
      }

      if arrival == :conflict { conflicting.push(entry) }
      if arrival == :repeat
          and not stored[place].is_uploaded
          and stored[place].permanent_id is none {
        own_copies.push(entry.temp_id)
      }

      outcomes.push(Outcome { upload: arrival, record: format.Flat(summaries[place]) })
    }
  }

  conflicts.keep(edit tx, turn, conflicting)
  intake.note_uploaded(edit tx, turn, own_copies)
  rejected.sort_by(each => each.index)
  accepted.retain(record => not new.has(record.temp_id))
  released = records.summarize(edit tx, own, accepted)
  http.json(200, json.encode(Receipt { records: outcomes, rejected, released }))
}
