// Devices upload batches. An upload sorts the batch's items, stores the new ones, and then judges
// each item by the row that has its temporary id.
import format
import json { Json }
import server/db { Tx }
import server/http
import server/verbs { Verbs }
import ./access { Device }
import ./batch { Entry, Item, Rejected }
import ./conflicts
import ./discards
import ./disputes
import ./intake
import ./lookups
import ./quota
import ./records { Summary }
import ./storage { Stored, WithSent }
import ./turns { Turn }

pub fn add_routes(edit router: http.Router<Text>) {
  // A batch needs no idempotency key, and a repeat should show its records as they are now.
  router.with(http.Options { max_body: 4 << 20, time_limit: 2m, cpu: 5s }, group => {
    group.change("POST /batches", upload, key: :ignored)
  })
}

// A `conflict` has a temporary id that already names a record with other content, which stands.
type Arrival = new | repeat | conflict

data Outcome { upload: Arrival, record: format.Flat<Summary> }

// `released` has the records from earlier batches that were waiting for this one.
data Receipt is Json { records: List<Outcome>, rejected: List<Rejected>, released: List<Summary> }

fn upload(device: Device, edit tx: Tx, body: http.Body) -> http.Response {
  (items, unreadable) = batch.read(body.bytes).split()
  turn = turns.take_turn(edit tx, device)
  sorted = sort(edit tx, turn, items)
  released = store_new(edit tx, turn, sorted)

  findings = judge_all(edit tx, turn, sorted)
  conflicts.keep(edit tx, turn, findings.conflicting)
  intake.note_uploaded(edit tx, turn, findings.own_copies)

  receipt = Receipt {
    records: findings.outcomes,
    rejected: (unreadable + findings.rejected).sorted_by(each => each.index),
    released: summarize(edit tx, turn, released),
  }

  http.json(200, json.encode(receipt))
}

fn summarize(edit tx: Tx, turn: Turn, rows: [Stored]) -> List<Summary> {
  records.summarize(edit tx, access.records_of(turn.device).read_only(), rows)
}

// ## Sorting and storing

// How an item stands before anything is stored. It's `used` if a stored record or an earlier item
// has its temporary id, and `discarded` if the device has sent just that before and it was
// discarded.
type Standing = new | used | discarded

data Sorted { item: Item, standing: Standing }

fn sort(edit tx: Tx, turn: Turn, take items: List<Item>) -> List<Sorted> {
  discarded = discards.discarded_indexes(edit tx, turn, items)
  used = lookups.used_temp_ids(edit tx, turn, items.map(item => copy item.entry.temp_id))
  new = batch.new_items(items, used, discarded)

  var sorted = List<Sorted>()
  for item in take items {
    standing: Standing = if discarded.has(item.index) {
      :discarded
    } else if new.get(item.entry.temp_id)?.index == item.index {
      :new
    } else {
      :used
    }

    sorted.push(Sorted { item, standing })
  }

  sorted
}

// Stores the new items, as far as the quota allows. Returns the earlier records that they released.
fn store_new(edit tx: Tx, turn: Turn, sorted: [Sorted]) -> List<Stored> {
  now = Clock.now()
  var added = List<Stored>(), others = List<Entry>()
  for Sorted { item, standing } in sorted {
    match standing {
      :new => added.push(storage.new_record(turn.device, item.entry, now))
      :used => others.push(item.entry)
      :discarded => {}
    }
  }

  disputes.mark(edit tx, turn, edit added, others)
  var accepted = intake.submit(edit tx, turn, added)
  added_ids = Set.of(added.map(record => copy record.temp_id))
  quota.enforce(edit tx, turn, added_ids.keys())
  accepted.retain(record => not added_ids.has(record.temp_id))
  accepted
}

// ## Judging

type Verdict = taken(Arrival) | rejected(Literal)

const over_quota: Literal =
  "the device has too many held records, so send it again after some repairs"

const was_discarded: Literal = "a coordinator discarded it, so don't send it again"

// `row` is what has the item's temporary id, now that the new items are stored.
fn judge(sorted: Sorted, row: read WithSent?) -> Verdict {
  is_repeat = row is some(found) and found.is_repeated_by(sorted.item.entry)
  match sorted.standing {
    // What was discarded is only a repeat if a coordinator has supplied just that since.
    :discarded => if is_repeat { :taken(:repeat) } else { :rejected(was_discarded) }

    // Its temporary id had a row, or has just been given one. Nothing else can delete that during
    // this turn, so if it's gone, quota.enforce took it back.
    :new | :used if row is none => :rejected(over_quota)
    :new => :taken(:new)
    :used => :taken(if is_repeat { :repeat } else { :conflict })
  }
}

// Each list is in the batch's order.
data Findings {
  outcomes: List<Outcome> = [],
  rejected: List<Rejected> = [],
  conflicting: List<Entry> = [],
  own_copies: List<Text> = [],  // These held records were supplied, and have now been sent too.
}

fn judge_all(edit tx: Tx, turn: Turn, sorted: [Sorted]) -> Findings {
  var findings = Findings {}
  for part in sorted.chunks(lookups.max_found_at_once) {
    rows = lookups.find_all(edit tx, turn, part.map(each => copy each.item.entry.temp_id))
    shown = summarize(edit tx, turn, rows.map((_, row) => copy row.record))
    summaries = Map.of(shown, summary => (copy summary.temp_id, copy summary))
    for each in part {
      Item { index, entry } = each.item
      match judge(each, rows.get(entry.temp_id)) {
        :rejected(reason) => findings.rejected.push(Rejected { index, reason })
        :taken(arrival) =>
          findings.add(entry, arrival, rows[entry.temp_id].record, summaries[entry.temp_id])
      }
    }
  }

  findings
}

fn Findings.add(edit self, entry: Entry, arrival: Arrival, record: Stored, summary: Summary) {
  @outcomes.push(Outcome { upload: arrival, record: format.Flat(summary) })
  if arrival == :conflict { @conflicting.push(entry) }
  if arrival == :repeat and not record.is_uploaded and record.permanent_id is none {
    @own_copies.push(entry.temp_id)
  }
}
