// What the database refuses, whichever route tries.
import error
import sql
import uuid
import ../main { with_server, with_unaudited_server }
import ../samples { survey_of, village }
import ./helpers {
  add_device, admin, discard, execute, expect_merged, expect_refusal, four_villages, id_at, merge,
  repair_district, upload,
}

with main

const kinds: List<Text> = ["village", "water_system", "tap", "inspection"]

// Registers a village whose id no record has, and returns that id.
fn add_spare_village() -> Text {
  expect execute("insert into village values ({uuid.max_value}, 'Sikles', 'Kaski')") == 1
  "{uuid.max_value}"
}

fn accept_held(kind: Str?, id: Str, is_recognized: Bool = false) -> sql.Statement {
  """
    update record set kind = {kind}, permanent_id = {id}::text::uuid, is_recognized = {is_recognized}
    where temp_id = 'held'
    """
}

fn add_merge(kind: Str, id: Str, into: Str) -> sql.Statement {
  """
    insert into merged_entry (id, kind, into_id, merged_by, merged_at)
    values ({id}::text::uuid, {kind}, {into}::text::uuid, 1, now())
    """
}

test "the database refuses a changed id, a second tap with one code, and a missing parent" {
  with_unaudited_server(() => {
    _ = upload(add_device("phone"), survey_of("K1"))
    other = add_spare_village()
    for id in [some(other), none] {
      expect_refusal(
        "accepted_record_is_final",
        "update record set permanent_id = {id}::text::uuid where kind = 'village'",
      )
    }

    expect execute("""
      insert into tap (id, village_id, water_system_id, code, latitude, longitude)
      select {other}::text::uuid, village_id, id, 'K1', 28, 84 from water_system
      """) fails error.Error { cause: :duplicate(_), .. }
    expect execute("update inspection set tap_id = {other}::text::uuid") fails error.Error {
      cause: :foreign_key(_),
      ..,
    }
  })
}

test "the database refuses to delete a record that's been accepted or repaired" {
  with_server(() => {
    _ = upload(add_device("phone"), [village("good"), village("repaired", name: "")])
    _ = admin().patch("/devices/2/records/repaired", `{"district":"Lamjung"}`)
    for temp_id in ["good", "repaired"] {
      expect_refusal("record_is_kept", "delete from record where temp_id = {temp_id}")
    }
  })
}

test "no discard lets the database delete an accepted record, or a later one that was repaired" {
  with_server(() => {
    phone = add_device("phone")
    _ = upload(phone, [village("good"), village("reused", name: "")])
    expect discard("reused").status() == 204
    _ = upload(phone, [village("reused", name: "-")])
    expect repair_district("reused").text_at("record.status") == "held"
    expect_refusal(
      "accepted_record_is_final",
      "update record set is_discarded = true where temp_id = 'good'",
    )
    for temp_id in ["good", "reused"] {
      expect_refusal("record_is_kept", "delete from record where temp_id = {temp_id}")
    }
  })
}

test "the database only accepts a record under an id that's registered as its kind" {
  with_unaudited_server(() => {
    _ = upload(add_device("phone"), [village("held", name: "")])
    id = add_spare_village()
    expect_refusal("record_as_village_fkey", accept_held("village", "{uuid.nil}"))
    for kind in kinds[1..] {
      expect_refusal("record_as_{kind}_fkey", accept_held(kind, id))
    }

    expect_refusal("accepted_record_has_kind", accept_held(none, id))
    expect_refusal("accepted_record_has_kind", accept_held("hamlet", id))
    expect execute(accept_held("village", id)) == 1
  })
}

test "the database refuses to give one id to two records, unless it's a tap that was recognized" {
  with_server(() => {
    reply = upload(add_device("phone"), survey_of("K1").reversed() + [village("held", name: "")])
    for index, kind in kinds {
      id = id_at(reply, index)
      expect_refusal("id_is_given_once", accept_held(kind, id))
      if kind != "tap" {
        expect_refusal("only_taps_are_recognized", accept_held(kind, id, is_recognized: true))
      }
    }
  })
}

test "the database refuses to change or delete a registered row" {
  with_server(() => {
    _ = upload(add_device("phone"), survey_of("K1"))
    expect_refusal("village_is_final", "update village set name = 'Other'")
    expect_refusal("water_system_is_final", "update water_system set name = 'Other'")
    expect_refusal("tap_is_final", "update tap set code = 'K2'")
    expect_refusal("inspection_is_final", "update inspection set condition = 'dry'")
    expect_refusal("record_as_inspection_fkey", "delete from inspection")
  })
}

test "the database refuses a merge that leaves an id with no listed entry of its kind" {
  with_server(() => {
    (p, q, r, _) = four_villages()
    expect_merged(merge("villages", p, q), p, q)
    for (id, into) in [(r, r), (r, p), (q, p), (q, r)] {
      expect_refusal("kept_entry_is_not_merged", add_merge("village", id, into))
    }

    expect_refusal("merged_entry_pkey", add_merge("village", p, r))
    expect_refusal("into_village_fkey", add_merge("village", r, "{uuid.nil}"))
    expect_refusal("as_village_fkey", add_merge("village", "{uuid.nil}", r))
    expect_refusal("water_system_fkey", add_merge("water_system", r, q))
    expect_refusal("tap_fkey", add_merge("tap", r, q))
    expect_refusal("kind_check", add_merge("inspection", r, q))
    expect_refusal("merge_is_kept", "delete from merged_entry")
  })
}
