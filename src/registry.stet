// The villages, systems, taps and inspections that have been accepted. Held records aren't in these
// tables, so their foreign keys can't point to one.
//
// A row names the parents that its record did, even if they've been merged, before or since. The
// lists follow those ids to the kept entries as they're read.
import json { Json }
import sql { Row }
import time { Date }
import uuid { Uuid }
import server/db { Page, Tx }
import server/http { SignedIn }
import server/owned
import server/verbs { Verbs }
import ./access { Coordinator }
import ./release { Held, Identity, Known, RegisteredTap }
import ./survey { Condition, Draft, Kind, RecordKey, Source }
import ./tap_site { Degrees, Site }

pub data Village is Json, Row { id: Uuid, name: Text, district: Text, households: Int? }
pub data WaterSystem is Json, Row { id: Uuid, village_id: Uuid, name: Text, source: Source }

pub data Tap is Json, Row {
  id: Uuid,
  village_id: Uuid,
  water_system_id: Uuid,
  code: Text,
  latitude: Degrees,
  longitude: Degrees,
}

data Inspection is Json, Row {
  id: Uuid,
  tap_id: Uuid,
  inspected_on: Date,
  condition: Condition,
  notes: Text?,
}

// The parents that an accepted tap record named, which may not be its tap's.
pub data Sighting is Row { tap_id: Uuid, village_id: Uuid, water_system_id: Uuid }

// Registers those of `records` that `known` says were accepted under their new ids. A tap that was
// recognized has another id, and only adds a sighting.
pub fn add(edit tx: Tx, known: Known, records: Map<RecordKey, Held>) {
  var villages = List<Village>(), systems = List<WaterSystem>()
  var taps = List<Tap>(), inspections = List<Inspection>(), sightings = List<Sighting>()
  for key, Held { draft, new_id: id } in records {
    identity = known.identity(key) else continue
    if identity.id != id {
      village_id = parent(known, draft, :village)
      water_system_id = parent(known, draft, :water_system)
      sightings.push(Sighting { tap_id: identity.id, village_id, water_system_id })
      continue
    }

    match draft.values else panic("an accepted record's values are good") {
      :village(survey.Village { name, district, households }) =>
        villages.push(Village { id, name, district, households })
      :water_system(survey.WaterSystem { name, source }) =>
        systems.push(WaterSystem { id, village_id: parent(known, draft, :village), name, source })
      :tap(Site { code, latitude, longitude }) => {
        village_id = parent(known, draft, :village)
        water_system_id = parent(known, draft, :water_system)
        taps.push(Tap { id, village_id, water_system_id, code, latitude, longitude })
      }
      :inspection(survey.Inspection { inspected_on, condition, notes }) => {
        tap_id = parent(known, draft, :tap)
        inspections.push(Inspection { id, tap_id, inspected_on, condition, notes })
      }
    }
  }

  _ = tx.insert_all(access.villages(), villages)
  _ = tx.insert_all(access.water_systems(), systems)
  _ = tx.insert_all(access.taps(), taps)
  _ = tx.insert_all(access.inspections(), inspections)
  _ = tx.insert_all(
    access.sightings(),
    sightings,
    on_conflict: "(tap_id, village_id, water_system_id) do nothing",
  )
}

fn parent(known: Known, draft: Draft, kind: Kind) -> Uuid {
  reference = draft.references.first_where(each => each.kind == kind)
    else panic("an accepted record has all of its references")
  (known.accepted.get(reference.target) else panic("an accepted record's parents are accepted")).id
}

// Returns those of `ids` that are registered.
pub fn identities(edit tx: Tx, ids: [Uuid]) -> List<Identity> {
  tx.all<Identity>("""
    select id, 'village' as kind from {access.villages()} where id = any({ids})
    union all select id, 'water_system' from {access.water_systems()} where id = any({ids})
    union all select id, 'tap' from {access.taps()} where id = any({ids})
    union all select id, 'inspection' from {access.inspections()} where id = any({ids})
    """)
}

// A merged tap's code comes with the kept tap's id and position.
pub fn taps_with(edit tx: Tx, codes: [Text]) -> List<RegisteredTap> {
  var taps = tx.all<RegisteredTap>("select * from {access.taps()} where code = any({codes})")
  kept = kept_ids(edit tx, taps.map(tap => tap.id))
  sites = sites_of(edit tx, kept.values())
  for edit tap in taps {
    tap.id = kept.get(tap.id) else continue
    tap.site = Site { ..copy sites[tap.id], code: tap.site.code }
  }

  taps
}

fn sites_of(edit tx: Tx, ids: [Uuid]) -> Map<Uuid, Site> {
  if ids.is_empty() { return Map() }
  taps = tx.all<RegisteredTap>("select * from {access.taps()} where id = any({ids})")
  Map.of(taps, tap => (tap.id, copy tap.site))
}

// ## Merges

// An entry that hasn't been merged. Only a tap has a site.
pub data Listed { id: Uuid, site: Site? }

data Link is Row { id: Uuid, into_id: Uuid }

// Returns where each of `ids` leads, if it's been merged.
pub fn kept_ids(edit tx: Tx, ids: [Uuid]) -> Map<Uuid, Uuid> {
  if ids.is_empty() { return Map() }
  links = tx.all<Link>("select id, into_id from {access.merges()} where id = any({ids})")
  Map.of(links, link => (link.id, link.into_id))
}

// Returns the entry that `id` leads to, or none if it was never registered as a `kind`.
pub fn follow(edit tx: Tx, kind: Kind, id: Uuid) -> Listed? {
  if not identities(edit tx, [id]).has(Identity { id, kind }) { return none }
  kept = kept_ids(edit tx, [id]).get(id) else id
  Listed { id: kept, site: sites_of(edit tx, [kept]).get(kept) }
}

// What led to `duplicate` leads straight to `kept` from now on, so there's never a chain to follow.
pub fn add_merge(edit tx: Tx, by: Coordinator, kind: Kind, duplicate: Uuid, kept: Uuid) {
  tx.execute("update {access.merges()} set into_id = {kept} where into_id = {duplicate}")
  tx.execute("""
    insert into {access.merges()} (id, kind, into_id, merged_by, merged_at)
    values ({duplicate}, {kind}, {kept}, {access.account_number(by.id)}, {Clock.now()})
    """)
}

// Returns every id that leads where `id` does.
fn aliases(edit tx: Tx, id: Uuid) -> List<Uuid> {
  kept = kept_ids(edit tx, [id]).get(id) else id
  [kept] + tx.all<Uuid>("select id from {access.merges()} where into_id = {kept}")
}

// ## What's listed

pub fn listed_villages() -> sql.Rows<Village> {
  """
    select id, name, district, households from {access.villages()}
    where not exists (select 1 from {access.merges()} own where own.id = village.id)
    """
}

pub fn listed_water_systems(rows: sql.Rows<access.WaterSystems>) -> sql.Rows<WaterSystem> {
  """
    select water_system.id, coalesce(village.into_id, village_id) as village_id, name, source
    from {rows} left join {access.merges()} village on village.id = village_id
    where not exists (select 1 from {access.merges()} own where own.id = water_system.id)
    """
}

pub fn listed_taps(rows: sql.Rows<access.Taps>) -> sql.Rows<Tap> {
  """
    select tap.id, coalesce(village.into_id, village_id) as village_id,
      coalesce(system.into_id, water_system_id) as water_system_id, code, latitude, longitude
    from {rows} left join {access.merges()} village on village.id = village_id
      left join {access.merges()} system on system.id = water_system_id
    where not exists (select 1 from {access.merges()} own where own.id = tap.id)
    """
}

fn listed_inspections(rows: sql.Rows<access.Inspections>) -> sql.Rows<Inspection> {
  """
    select inspection.id, coalesce(tap.into_id, tap_id) as tap_id, inspected_on, condition, notes
    from {rows} left join {access.merges()} tap on tap.id = tap_id
    """
}

// ## Routes
// Every account can read the registry, which is how a device learns ids before it goes offline.

pub fn add_routes(edit router: http.Router<Text>) {
  router.read("GET /villages", list_villages)
  router.query("GET /water-systems", list_water_systems)
  router.query("GET /taps", list_taps)
  router.query("GET /inspections", list_inspections)
}

type Paging = owned.Wanted<500>
data InVillage is http.Query { village_id: Uuid? = none }
data OfTap is http.Query { tap_id: Uuid? = none }

fn list_villages(_: SignedIn<Text>, paging: Paging) -> Page<Village> {
  db.page<Village>(listed_villages(), "id", paging.page())
}

fn list_water_systems(
  _: SignedIn<Text>,
  edit tx: Tx,
  filter: InVillage,
  paging: Paging,
) -> Page<WaterSystem> {
  rows = under(edit tx, access.water_systems().read_only(), "village_id", filter.village_id)
  tx.page<WaterSystem>(listed_water_systems(rows), "id", paging.page())
}

fn list_taps(_: SignedIn<Text>, edit tx: Tx, filter: InVillage, paging: Paging) -> Page<Tap> {
  rows = under(edit tx, access.taps().read_only(), "village_id", filter.village_id)
  tx.page<Tap>(listed_taps(rows), "id", paging.page())
}

fn list_inspections(
  _: SignedIn<Text>,
  edit tx: Tx,
  filter: OfTap,
  paging: Paging,
) -> Page<Inspection> {
  rows = under(edit tx, access.inspections().read_only(), "tap_id", filter.tap_id)
  tx.page<Inspection>(listed_inspections(rows), "id", paging.page())
}

// Keeps the rows whose `column` leads where `parent_id` does, or all of them if that's none.
fn under<T: sql.Named>(
  edit tx: Tx,
  take rows: sql.Rows<T>,
  column: sql.Fragment<T>,
  parent_id: Uuid?,
) -> sql.Rows<T> {
  id = parent_id else return rows
  ids = aliases(edit tx, id)

  // Postgres only reads an index in order for `=`, so this uses that where it can.
  rows.where(if ids.size == 1 { "{column} = {id}" } else { "{column} = any({ids})" })
}
