// Suggests villages and systems that may have been registered twice. Nothing here merges them,
// since villages share names.
import json { Json }
import sql { Row }
import uuid { Uuid }
import server/db { Page }
import server/http
import server/owned
import server/verbs { Verbs }
import ./access { Coordinator }
import ./registry
import ./survey { Kind }

pub fn add_routes(edit router: http.Router<Text>) {
  router.read("GET /duplicates", list_duplicates)
}

type Reason = same_name
Reason is Json
Reason is Row

data Suggestion is Json, Row { kind: Kind, reason: Reason, ids: List<Uuid> }

// Lowering a text in the collation "C" only changes A to Z.
fn same_names() -> sql.Rows<Suggestion> {
  """
    select 'village' as kind, 'same_name' as reason, array_agg(id order by id) as ids
    from {registry.listed_villages()} listed
    group by lower(name collate "C"), lower(district collate "C") having count(*) > 1
    union all
    select 'water_system', 'same_name', array_agg(id order by id)
    from {registry.listed_water_systems(access.water_systems().read_only())} listed
    group by lower(name collate "C"), village_id having count(*) > 1
    """
}

// All of a suggestion's ids could be too long for a page's `next`, and its first two tell it apart.
data Placed is Row { kind: Kind, reason: Reason, ids: List<Uuid>, first_id: Uuid, second_id: Uuid }

// The names of the kinds, and of the reasons, sort in the order that's wanted.
fn list_duplicates(_: Coordinator, paging: owned.Wanted<500>) -> Page<Suggestion> {
  rows: sql.Rows<Placed> = """
    select kind, reason, ids, ids[1] as first_id, ids[2] as second_id from {same_names()} found
    """

  page = db.page<Placed>(rows, "kind, reason, first_id, second_id", paging.page())
  items = page.items.map(each => Suggestion { kind: each.kind, reason: each.reason, ids: each.ids })
  Page { items, next: page.next }
}
