// Shows records as they were uploaded, with what became of each. A device sees its own, and a
// coordinator sees everyone's.
import error
import format { Flat }
import json { Json }
import sql { Row }
import uuid { Uuid }
import server/db { Page, Tx }
import server/http { MaybeStaff }
import server/owned
import server/row
import server/verbs { Verbs }
import ./access { Records }
import ./backlog
import ./reasons { Reasons }
import ./registry
import ./storage { Stored, WithSent }
import ./survey { Kind }

pub type Status = held | accepted
pub Status is Json

pub data Summary is Json {
  device_id: Int,
  temp_id: Text,
  kind: Kind?,
  status: Status,
  id: Uuid?,
  merged_into: Uuid??,  // It's never left out, so it's null unless `id` has been merged.
  recognized: Bool,
  reasons: Flat<Reasons>,
}

fn held_summary(record: Stored, take why: Reasons) -> Summary {
  Summary {
    device_id: record.device_id,
    temp_id: record.temp_id,
    kind: record.kind,
    status: :held,
    id: none,
    merged_into: some(none),
    recognized: false,
    reasons: Flat(why),
  }
}

data Accepted is Row { device_id: Int, temp_id: Text, kind: Kind, id: Uuid, is_recognized: Bool }

// `kept` says where the merged ids lead.
fn accepted_summary(record: Accepted, kept: Map<Uuid, Uuid>) -> Summary {
  Summary {
    device_id: record.device_id,
    temp_id: record.temp_id,
    kind: record.kind,
    status: :accepted,
    id: record.id,
    merged_into: some(kept.get(record.id)),
    recognized: record.is_recognized,
    reasons: Flat(Reasons {}),
  }
}

// `visible` has to include the records of each device that's in `rows`.
pub fn summarize(edit tx: Tx, visible: sql.Rows<Records>, rows: [Stored]) -> List<Summary> {
  held = backlog.read_held(rows.filter(stored => stored.permanent_id is none))
  known = backlog.load_known(edit tx, visible, held)
  kept = registry.kept_ids(edit tx, rows.filter_map(stored => stored.permanent_id))
  rows.map(stored => {
    id = stored.permanent_id
      else return held_summary(stored, reasons.explain(known, held[stored.key()].draft))
    Stored { device_id, temp_id, is_recognized, .. } = stored
    kind = stored.kind else panic("an accepted record has a kind")
    accepted_summary(Accepted { device_id, temp_id, kind, id, is_recognized }, kept)
  })
}

pub fn summarize_one(edit tx: Tx, visible: sql.Rows<Records>, stored: Stored) -> Summary {
  summarize(edit tx, visible, [copy stored])[0]
}

// Returns those of `rows` that a turn accepted, with parents before children, and each kind in the
// order in which it arrived. There may be too many to load with their content.
pub fn released_in(edit tx: Tx, rows: sql.Rows<Records>, turn_id: Uuid) -> List<Summary> {
  var accepted = tx.all<Accepted>("""
    select device_id, temp_id, kind, permanent_id as id, is_recognized from {rows}
    where accepted_in = {turn_id} and kind is not null and permanent_id is not null
    order by arrival
    """)

  accepted.sort_by(record => Int(record.kind))
  kept = registry.kept_ids(edit tx, accepted.map(record => record.id))
  accepted.map(record => accepted_summary(record, kept))
}

pub fn add_routes(edit router: http.Router<Text>) {
  router.with(http.Options { cpu: 5s }, group => group.query("GET /records", list_records))
  router.query("GET /devices/:device_id/records/:temp_id", show_record)
}

data Filter is http.Query { device_id: Int? = none, status: Status? = none }

fn list_records(
  user: MaybeStaff<Text>,
  edit tx: Tx,
  filter: Filter,
  paging: owned.Wanted<200>,
) -> Page<Summary> {
  visible = access.visible_records(user)
  var rows = copy visible
  if filter.device_id is some(id) { rows = rows.where("device_id = {id}") }
  if filter.status is some(status) {
    rows = rows.where(match status {
      :held => "permanent_id is null"
      :accepted => "permanent_id is not null"
    })
  }

  page = tx.page<Stored>(rows, "device_id, temp_id", paging.page())
  Page { items: summarize(edit tx, visible, page.items), next: page.next }
}

data Detail is Json {
  summary: Flat<Summary>,
  content: json.Tree,
  sent: json.Tree,
  written_at: Moment,
  repaired_by: Int?,
  conflicts: Int,
}

fn show_record(
  user: MaybeStaff<Text>,
  edit tx: Tx,
  device_id: Int,
  temp_id: survey.TempId,
) -> Detail {
  visible = access.visible_records(user)
  WithSent { record: stored, sent } = error.found(
    tx.one<WithSent>(
      "select * from {visible} where device_id = {device_id} and temp_id = {temp_id}"
    )
  )

  summary = Flat(summarize_one(edit tx, visible, stored))
  versions = access.visible_conflicts(user).where("device_id = {device_id} and temp_id = {temp_id}")
  Detail {
    summary,
    content: stored.tree(),
    sent: storage.parse(sent),
    written_at: stored.written_at,
    repaired_by: stored.repaired_by,
    conflicts: row.required(tx.one<Int>("select count(*) from {versions}")),
  }
}
