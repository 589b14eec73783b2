// What the scenes share: their callers, the requests that they make, and ways to read the answers.
import json
import sql
import server/db
import server/scenarios { Reply, TestClient, as_user }
import server/test_db
import ../main { admin_token }
import ../samples { survey_of, village }

// ## Callers

fn with_token(name: Str, token: Str) -> TestClient {
  as_user(name).with_header("authorization", "Bearer {token}")
}

pub fn admin() -> TestClient { with_token("admin", admin_token) }

pub fn with_key(key: Str) -> TestClient { admin().with_header("idempotency-key", key) }

// The admin is account 1, so the first account that a test adds is 2.
pub fn add_account(name: Str, role: Str) -> TestClient {
  body = json.object().text("name", name).text("role", role).finish()
  id = admin().post("/accounts", body).int_at("id")
  with_token(name, admin().post("/accounts/{id}/token", "").text_at("token"))
}

pub fn device_with_id(id: Int) -> TestClient {
  with_token("device {id}", admin().post("/accounts/{id}/token", "").text_at("token"))
}

pub fn add_device(name: Str) -> TestClient { add_account(name, "device") }

// ## Requests
// One that names a record by its temporary id means device 2's.

pub fn upload(device: TestClient, records: [Text]) -> Reply {
  device.post("/batches", "\{\"records\": [{records.join(", ")}]}")
}

pub fn show(temp_id: Str) -> Reply { admin().get("/devices/2/records/{temp_id}") }

pub fn repair_district(temp_id: Str) -> Reply {
  admin().patch("/devices/2/records/{temp_id}", `{"district":"Kaski"}`)
}

pub fn supply(temp_id: Str, record: Str) -> Reply {
  admin().post("/devices/2/records/{temp_id}", record)
}

pub fn discard(temp_id: Str, by: TestClient = admin()) -> Reply {
  by.delete("/devices/2/records/{temp_id}")
}

pub fn discard_losing(conflicts: Int, temp_id: Str, by: TestClient = admin()) -> Reply {
  by.delete("/devices/2/records/{temp_id}?conflicts={conflicts}")
}

pub fn merge(list: Str, id: Str, into: Str, by: TestClient = admin()) -> Reply {
  by.post("/{list}/{id}/merge", json.object().text("into", into).finish())
}

// ## Reading replies

// Joins one field from each item of a list in a reply, as in "held accepted".
pub fn column(reply: Reply, list: Str, field: Str) -> Text {
  var values = List<Text>()
  for index in 0..reply.int_at("{list}.size") {
    values.push(reply.text_at("{list}.{index}.{field}"))
  }

  values.join(" ")
}

pub fn statuses(reply: Reply) -> Text { column(reply, "records", "status") }

pub fn id_at(reply: Reply, index: Int) -> Text { reply.text_at("records.{index}.id") }

pub fn expect_conflict(reply: Reply, code: Str) {
  expect reply.status() == 409 and reply.text_at("code") == code
}

pub fn expect_merged(reply: Reply, id: Str, into: Str) {
  expect reply.status() == 200
  expect reply.body == "\{\"id\":\"{id}\",\"into\":\"{into}\",\"released\":[]}"
}

// ## What the service has

// One field from each item of the list at `path`.
pub fn listed(path: Str, field: Str) -> List<Text> {
  column(admin().get(path), "items", field).words().map(word => Text(word))
}

pub fn all_lists() -> List<Text> {
  ["villages", "water-systems", "taps", "inspections"].map(list => admin().get("/{list}").body)
}

// How many villages, systems, taps and inspections are registered.
pub fn registered() -> List<Int> {
  lists = ["villages", "water-systems", "taps", "inspections"]
  lists.map(list => admin().get("/{list}").int_at("items.size"))
}

pub fn registered_codes() -> List<Text> {
  column(admin().get("/taps?limit=500"), "items", "code").words().map(code => Text(code)).sorted()
}

// What a record is waiting for, as in "v s: missing held".
pub fn waits_of(temp_id: Str) -> Text {
  shown = show(temp_id)
  "{column(shown, "waiting_for", "temp_id")}: {column(shown, "waiting_for", "state")}"
}

// Reads /duplicates a page of one at a time.
pub fn suggestions() -> List<Text> {
  var found = List<Text>(), after = ""
  loop {
    page = admin().get("/duplicates?limit=1&after={after}")
    if page.int_at("items.size") > 0 { found.push(page.json_at("items.0")) }
    after = json.parse(page.body).at("next").as_text() else return found
  }
}

pub fn suggestion(kind: Str, reason: Str, ids: [Text]) -> Text {
  json.object().text("kind", kind).text("reason", reason).put("ids", ids.sorted()).finish()
}

// ## Reaching past the routes

pub fn stored_rows() -> List<List<Text?>> {
  test_db.rows("select * from record order by arrival")
    + test_db.rows("select record_conflict::text from record_conflict order by id")
    + test_db.rows("select discard::text from discard order by arrival")
    + test_db.rows("select discarded_version::text from discarded_version order by 1")
}

// Sends a statement that no route does, and returns how many rows it wrote.
pub fn execute(statement: sql.Statement) -> Int {
  with db.Pool = db.new_pool(), db.Db = test_db.of_scene() { db.execute(statement) }
}

pub fn expect_refusal(rule: Str, statement: sql.Statement) {
  expect execute(statement) fails e and "{e.detail()}".contains(rule)
}

// ## Setting a scene

pub fn four_villages() -> (Text, Text, Text, Text) {
  reply = upload(add_device("phone"), ["P", "Q", "R", "S"].map(name => village(name, name)))
  (id_at(reply, 0), id_at(reply, 1), id_at(reply, 2), id_at(reply, 3))
}

// Registers a tap from a new device, and returns its id.
pub fn add_tap(code: Str, latitude: F64) -> Text {
  id_at(upload(add_device(code), survey_of(code, latitude: latitude)), 1)
}
