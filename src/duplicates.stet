// Suggests villages and systems that may have been registered twice. Nothing here merges them,
// since villages share names.
import json { Json }
import sql { Row }
import uuid { Uuid }
import server/db { Page }
import server/http
import server/owned
import server/verbs { Verbs }
import ./access { Coordinator }
import ./registry { Sighting }
import ./survey { Kind }

pub fn add_routes(edit router: http.Router<Text>) {
  router.read("GET /duplicates", list_duplicates)
}

type Reason = same_name | shared_tap
Reason is Json
Reason is Row

data Suggestion is Json, Row { kind: Kind, reason: Reason, ids: List<Uuid> }

// Lowering a text in the collation "C" only changes A to Z.
fn same_names() -> sql.Rows<Suggestion> {
  """
    select 'village' as kind, 'same_name' as reason, array_agg(id order by id) as ids
    from {registry.listed_villages()} listed
    group by lower(name collate "C"), lower(district collate "C") having count(*) > 1
    union all
    select 'water_system', 'same_name', array_agg(id order by id)
    from {registry.listed_water_systems(access.water_systems().read_only())} listed
    group by lower(name collate "C"), village_id having count(*) > 1
    """
}

// The parents that accepted tap records named, each with the tap that its id leads to. The record
// that registered a tap only matters once that's merged, since until then the tap has its parents.
fn all_sightings() -> sql.Rows<Sighting> {
  """
    select coalesce(merged.into_id, tap_id) as tap_id, village_id, water_system_id
    from {access.sightings()} left join {access.merges()} merged on merged.id = tap_id
    union all
    select merged.into_id, village_id, water_system_id
    from {access.taps()} join {access.merges()} merged on merged.id = tap.id
    """
}

fn shared_taps() -> sql.Rows<Suggestion> {
  """
    select distinct parent.kind, 'shared_tap' as reason,
      array[least(named, actual), greatest(named, actual)] as ids
    from {all_sightings()} sighting
      join {registry.listed_taps(access.taps().read_only())} kept on kept.id = sighting.tap_id
      cross join lateral (values
        ('village', sighting.village_id, kept.village_id),
        ('water_system', sighting.water_system_id, kept.water_system_id)) parent (kind, id, actual)
      left join {access.merges()} merged on merged.id = parent.id
      cross join lateral (select coalesce(merged.into_id, parent.id) as named) followed
    where named <> actual
    """
}

// All of a suggestion's ids could be too long for a page's `next`, and its first two tell it apart.
data Placed is Row { kind: Kind, reason: Reason, ids: List<Uuid>, first_id: Uuid, second_id: Uuid }

// The names of the kinds, and of the reasons, sort in the order that's wanted.
fn list_duplicates(_: Coordinator, paging: owned.Wanted<500>) -> Page<Suggestion> {
  rows: sql.Rows<Placed> = """
    select kind, reason, ids, ids[1] as first_id, ids[2] as second_id
    from (select * from {same_names()} names union all select * from {shared_taps()} taps) found
    """

  page = db.page<Placed>(rows, "kind, reason, first_id, second_id", paging.page())
  items = page.items.map(each => Suggestion { kind: each.kind, reason: each.reason, ids: each.ids })
  Page { items, next: page.next }
}
