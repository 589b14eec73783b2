// Who is calling, and which rows they may reach. A statement takes each table from one of these
// functions, and the library adds the owner's condition, so a handler can't forget it.

import error
import json { Json }
import keys
import sql { Row }
import server/auth
import server/db { Tx }
import server/http { MaybeStaff, SignedIn, Staff }
import server/tables
import server/verbs

// ## Callers

// In order of rank, since the library knows a role by its number.
pub type Role = device | coordinator
pub Role is Json
pub Role is Row

// The first migration adds this account, which is a coordinator.
const admin_id: Str = "1"

pub type Coordinator = Staff<Text>

// Each device has an account of its own, which keeps its temporary ids apart from the others'.
pub check Device { pub id: Int }

pub Device is verbs.Caller<Text> {
  checks = ["device"]

  fn admit(take by: SignedIn<Text>, _given: (), edit _tx: verbs.NoDatabase) -> Device {
    if by.role != Int(Role.device) { fail error.forbidden("only a device can upload") }
    Device { id: account_number(by.id) }
  }
}

// A coordinator may change any device's records. Fails with 404 if there's no such device.
pub fn act_for(coordinator: Coordinator, edit tx: Tx, device_id: Int) -> Device {
  id = error.found(
    tx.one<Int>(
      "select id from {accounts(coordinator)} where id = {device_id} and role = {Role.device}"
    )
  )

  Device { id }
}

pub fn account_number(caller_id: Str) -> Int {
  caller_id.to_int() else panic("sign_in gives an account's number")
}

data TokenOwner is Row { id: Int, role: Role }

// The admin's token is a setting. Every other is stored, as its hash.
pub fn sign_in(request: http.SignInRequest, admin_token: keys.Key) -> auth.SignIn<Text> {
  proof = auth.verify_key("ADMIN_TOKEN", request.bearer(), admin_token) catch e {
    return auth.key_unavailable(e)
  }

  if proof is not none {
    return auth.by_proof_lookup(proof, _ => :found(copy admin_id, Int(Role.coordinator)))
  }

  auth.by_hash(request.bearer(), hash => {
    owner = Accounts.whole().find_by_token<TokenOwner>("token_hash", hash) else return :unknown
    :found("{owner.id}", Int(owner.role))
  })
}

// ## Tables

pub type Accounts {}

Accounts is tables.OfMember {
  name = "account"
  member_column = "id"
}

pub fn accounts(coordinator: Coordinator) -> sql.Writable<Accounts, sql.Everyone> {
  Accounts.whole().for_staff(coordinator)
}

pub type Records {}

Records is tables.Shared {
  name = "record"
  fixed = ["device_id", "temp_id", "sent"]
}

// Nothing changes what was first sent, so accepting a record keeps that without loading it.
// `stet test` refuses any update or upsert that sets a fixed column, even one that no test sends.
claim Records.fixed.has("sent")

pub fn records_of(device: Device) -> sql.Writable<Records, sql.Everyone> {
  Records.rows().restrict_to("device_id = {device.id}")
}

pub fn visible_records(user: MaybeStaff<Text>) -> sql.Rows<Records> {
  if user.staff is not none { return Records.rows().read_only() }
  Records.rows().where("device_id = {account_number(user.caller.id)}").read_only()
}

pub fn records_of_devices(_: Coordinator, device_ids: [Int]) -> sql.Rows<Records> {
  Records.rows().where("device_id = any({device_ids})").read_only()
}

pub fn devices_with_held_records(_: Coordinator, edit tx: Tx) -> List<Device> {
  devices_holding(edit tx, Records.rows().read_only())
}

pub fn devices_with_held_taps(_: Coordinator, edit tx: Tx) -> List<Device> {
  devices_holding(edit tx, Records.rows().where("kind = 'tap'").read_only())
}

// It's for the upgrade, which has no caller.
pub fn devices_with_held_villages(edit tx: Tx) -> List<Device> {
  devices_holding(edit tx, Records.rows().where("kind = 'village'").read_only())
}

fn devices_holding(edit tx: Tx, among: sql.Rows<Records>) -> List<Device> {
  ids = tx.all<Int>("select distinct device_id from {among} where permanent_id is null")
  ids.map(id => Device { id })
}

// Held taps that one device uploaded, with no other device's between them.
pub data TapRun { device: Device, first_arrival: Int, last_arrival: Int }

data RunRow is Row { device_id: Int, first_arrival: Int, last_arrival: Int }

// Returns every device's, in the order in which they arrived. It's for the upgrade, which has no
// caller.
pub fn runs_of_held_taps(edit tx: Tx) -> List<TapRun> {
  rows = tx.all<RunRow>("""
    select device_id, min(arrival) as first_arrival, max(arrival) as last_arrival
    from (
      select device_id, arrival, row_number() over (order by arrival)
        - row_number() over (partition by device_id order by arrival) as others_before
      from {Records.rows()} where permanent_id is null and kind = 'tap') taps
    group by device_id, others_before order by first_arrival
    """)

  rows.map(row => {
    RunRow { device_id: id, first_arrival, last_arrival } = row
    TapRun { device: Device { id }, first_arrival, last_arrival }
  })
}

pub type Conflicts {}
Conflicts is tables.Shared { name = "record_conflict" }

pub fn conflicts_of(device: Device) -> sql.Writable<Conflicts, sql.Everyone> {
  Conflicts.rows().restrict_to("device_id = {device.id}")
}

pub fn all_conflicts(_: Coordinator) -> sql.Rows<Conflicts> { Conflicts.rows().read_only() }

pub fn visible_conflicts(user: MaybeStaff<Text>) -> sql.Rows<Conflicts> {
  if user.staff is not none { return Conflicts.rows().read_only() }
  Conflicts.rows().where("device_id = {account_number(user.caller.id)}").read_only()
}

pub type Discards {}
Discards is tables.Shared { name = "discard" }

pub fn discards_of(device: Device) -> sql.Writable<Discards, sql.Everyone> {
  Discards.rows().restrict_to("device_id = {device.id}")
}

pub type DiscardedVersions {}
DiscardedVersions is tables.Shared { name = "discarded_version" }

pub fn discarded_versions_of(device: Device) -> sql.Writable<DiscardedVersions, sql.Everyone> {
  DiscardedVersions.rows().restrict_to("device_id = {device.id}")
}

// This table has one row, and whoever locks that has the turn (turns.stet). A migration shuts out
// an older build by renaming the table, so that its running copies can't take a turn.
pub type ChangeTurn {}
ChangeTurn is tables.Shared { name = "change_turn" }

pub fn turn_lock() -> sql.Writable<ChangeTurn, sql.Everyone> { ChangeTurn.rows() }

// It's the same row, while a migration has left records for upgrades.finish to release. The flag is
// kept there because clearing it then takes the lock, so another copy that's starting has to wait.
pub fn due_release() -> sql.Writable<ChangeTurn, sql.Everyone> {
  ChangeTurn.rows().where("is_release_due")
}

// ## The registry, which all accounts share

pub type Villages {}
Villages is tables.Shared { name = "village" }
pub fn villages() -> sql.Writable<Villages, sql.Everyone> { Villages.rows() }

pub type WaterSystems {}
WaterSystems is tables.Shared { name = "water_system" }
pub fn water_systems() -> sql.Writable<WaterSystems, sql.Everyone> { WaterSystems.rows() }

pub type Taps {}
Taps is tables.Shared { name = "tap" }
pub fn taps() -> sql.Writable<Taps, sql.Everyone> { Taps.rows() }

pub type Sightings {}
Sightings is tables.Shared { name = "tap_sighting" }
pub fn sightings() -> sql.Writable<Sightings, sql.Everyone> { Sightings.rows() }

pub type Inspections {}
Inspections is tables.Shared { name = "inspection" }
pub fn inspections() -> sql.Writable<Inspections, sql.Everyone> { Inspections.rows() }

pub type Merges {}

Merges is tables.Shared {
  name = "merged_entry"
  fixed = ["id", "kind", "number", "merged_by", "merged_at"]
}

pub fn merges() -> sql.Writable<Merges, sql.Everyone> { Merges.rows() }
