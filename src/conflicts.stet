// Keeps what a device sent under a temporary id that already named something else. Batches come in
// any order, so the service can't tell which version is newer, and leaves that to a coordinator.
import json { Json, Tree }
import sha256
import sql { Row }
import server/db { Page, Tx }
import server/http
import server/owned
import server/verbs { Verbs }
import ./access { Coordinator }
import ./batch { Entry }
import ./storage
import ./turns { Turn }

// The digest is what's unique, since content can be too large for an index.
data NewConflict is Row { device_id: Int, temp_id: Text, digest: List<u8>, content: Text }

// Each version is kept once, however often it's sent.
pub fn keep(edit tx: Tx, turn: Turn, entries: [Entry]) {
  rows = entries.map(entry => {
    digest = sha256.sha256(entry.content)
    NewConflict {
      device_id: turn.device.id,
      temp_id: entry.temp_id,
      digest: copy digest[..],
      content: entry.content,
    }
  })

  _ = tx.insert_all(
    access.conflicts_of(turn.device),
    rows,
    on_conflict: "(device_id, temp_id, digest) do nothing",
  )
}

pub fn add_routes(edit router: http.Router<Text>) { router.read("GET /conflicts", list_conflicts) }

data StoredConflict is Row {
  id: Int,
  device_id: Int,
  temp_id: Text,
  content: Text,
  received_at: Moment,
}

data Conflict is Json { device_id: Int, temp_id: Text, content: Tree, received_at: Moment }

// The newest come first.
fn list_conflicts(coordinator: Coordinator, paging: owned.Wanted<100>) -> Page<Conflict> {
  page = db.page<StoredConflict>(access.all_conflicts(coordinator), "id desc", paging.page())
  items = page.items.map(stored => {
    StoredConflict { device_id, temp_id, content, received_at, .. } = stored
    Conflict { device_id, temp_id, content: storage.parse(content), received_at }
  })

  Page { items, next: page.next }
}
