// States the rules of NOTES.md about what's in the tables, however it got there. It follows the
// references itself, and only asks the service's code whether a value is good and a tap is near.
import json
import server/test_db
import ./survey
import ./tap_site { Site }

data Record {
  device: Int,
  temp_id: Text,
  kind: Text?,
  id: Text?,
  is_recognized: Bool,
  content: Text,
  written_at: Moment,
  is_disputed: Bool,
}

// A row of the registry, as its kind, its id and its parents' ids.
type Registered = List<Text>

fn present(value: Text?) -> Text { copy value else panic("that column isn't null") }

fn number(value: Text?) -> Int {
  present(value).to_int() else panic("that column is a number")
}

fn saved_records() -> List<Record> {
  rows = test_db.rows("""
    select device_id, temp_id, kind, permanent_id, is_recognized::int, content,
      floor(extract(epoch from written_at))::bigint, (dispute is not null)::int
    from record
    """)

  rows.map(row => Record {
    device: number(row[0]),
    temp_id: present(row[1]),
    kind: row[2],
    id: row[3],
    is_recognized: number(row[4]) == 1,
    content: present(row[5]),
    written_at: Moment.from_seconds(number(row[6])),
    is_disputed: number(row[7]) == 1,
  })
}

fn saved_registry() -> List<Registered> {
  rows = test_db.rows("""
    select 'village', id, null::uuid, null::uuid from village
    union all select 'water_system', id, village_id, null from water_system
    union all select 'tap', id, village_id, water_system_id from tap
    union all select 'inspection', id, tap_id, null from inspection
    """)

  rows.map(row => row.filter_map(value => copy value))
}

// Where each merged id leads.
fn saved_merges() -> Map<Text, Text> {
  rows = test_db.rows("select id, into_id from merged_entry")
  Map.of(rows, row => (present(row[0]), present(row[1])))
}

fn Record.draft(self) -> survey.Draft {
  survey.read(json.parse(@content).root(), @device, @written_at)
}

// Returns the ids of its parents, or none unless all of them are accepted as the right kinds.
fn Record.parent_ids(self, records: [Record]) -> List<Text>? {
  kinds: List<Text> = match try @kind {
    "water_system" => ["village"]
    "tap" => ["village", "water_system"]
    "inspection" => ["tap"]
    else => []
  }

  content = json.parse(@content)
  var ids = List<Text>()
  for kind in kinds {
    temp_id = content.at(kind).at("temp_id").as_text()
    id = content.at(kind).at("id").as_text().map(text => text.lower_ascii())
    parent = try records.first_where(other => {
      other.kind == kind
        and if temp_id is some(name) {
          other.device == @device and other.temp_id == name
        } else {
          other.id == id
        }
    })

    ids.push(try parent.id)
  }

  ids
}

pub fn expect_rules_hold() {
  records = saved_records()
  merges = saved_merges()
  var ids_by_code = Map<Text, Text>(), sites = Map<Text, Site>(), expected = List<Registered>()
  for record in records {
    if record.id is some(id) and not record.is_recognized {
      expected.push([present(record.kind), copy id] + (record.parent_ids(records) else []))
      if record.draft().site() is some(site) {
        ids_by_code[site.code] = id
        sites[id] = site
      }
    }
  }

  // The registry has one row for each accepted record that wasn't recognized, with its parents.
  expect saved_registry().sorted() == expected.sorted()

  // The sightings are just what the recognized records named.
  named = records
    .filter(record => record.is_recognized)
    .map(record => { [present(record.id)] + (record.parent_ids(records) else []) })

  sightings = test_db.rows("select tap_id, village_id, water_system_id from tap_sighting")
  expect Set.of(sightings.map(row => row.map(present))) == Set.of(named)

  // Rule 6: a merged id leads to an unmerged entry of its own kind.
  kinds = Map.of(expected, row => (copy row[1], copy row[0]))
  for id, kept in merges { expect kinds[kept] == kinds[id] and not merges.has(kept) }

  for record in records {
    draft = record.draft()
    expect record.kind == draft.kind.map(kind => Text(kind.name))

    var is_valid = draft.problems.is_empty() and not record.is_disputed
    if draft.site() is some(site) and ids_by_code.get(site.code) is some(registered) {
      // An accepted record was judged by the tap whose id it got, which may since have been merged.
      kept = merges.get(registered) else registered
      id = record.id else kept
      is_valid = is_valid and tap_site.is_near(site, sites[id])
      expect (merges.get(id) else id) == kept  // Rule 5.
    }

    is_ready = is_valid and record.parent_ids(records) is not none
    if record.id is not none { expect is_ready }  // Rule 3.
    if is_ready { expect record.id is not none }  // Rule 4.
  }
}
