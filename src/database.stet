// The tables.
import server/db
import server/db_rules
import server/idempotency_sql

pub type Migrations {}

// At startup the server runs any of these that it hasn't run before. To change a table, add a step
// at the end, and never edit one that has run.
pub Migrations is db.Schema {
  steps = [
    db.app_id("706fc637daaf70e0"),
    idempotency_sql.create_table,
    db.step(
      "create_account",
      """
        create table account (
          id bigserial primary key,
          name text not null,
          role text not null,
          token_hash bytea unique);
        insert into account (name, role) values ('admin', 'coordinator')
        """,
    ),
    // `content` is JSON, but is kept as text, since jsonb refuses some of what a faulty record has.
    db.step(
      "create_record",
      """
        create table record (
          device_id bigint not null references account,
          temp_id text not null,
          arrival bigserial not null,
          sent text not null,
          content text not null,
          written_at timestamptz not null,
          kind text,
          permanent_id uuid,
          primary key (device_id, temp_id));
        create index held_record on record (device_id, arrival) where permanent_id is null;
        create table intake_lock (id int primary key);
        insert into intake_lock values (1)
        """,
    ),
    db_rules.on_update("accepted_record_is_final", "record", "old.permanent_id is null"),
    db.step(
      "create_registry",
      """
        create table village (
          id uuid primary key,
          name text not null,
          district text not null,
          households int);
        create table water_system (
          id uuid primary key,
          village_id uuid not null references village,
          name text not null,
          source text not null);
        create index water_system_by_village on water_system (village_id, id);
        create table tap (
          id uuid primary key,
          village_id uuid not null references village,
          water_system_id uuid not null references water_system,
          code text not null,
          latitude numeric(8, 6) not null,
          longitude numeric(8, 6) not null);
        create index tap_by_village on tap (village_id, id);
        create table inspection (
          id uuid primary key,
          tap_id uuid not null references tap,
          inspected_on date not null,
          condition text not null,
          notes text);
        create index inspection_by_tap on inspection (tap_id, id)
        """,
    ),
    db.step(
      "recognize_taps",
      """
        alter table tap add constraint tap_registered_once unique (code);
        alter table record add column is_recognized boolean not null default false
        """,
    ),
    db.step("note_repairs", "alter table record add column repaired_by bigint references account"),
    db.step(
      "create_record_conflict",
      """
        create table record_conflict (
          id bigserial primary key,
          device_id bigint not null,
          temp_id text not null,
          digest bytea not null,
          content text not null,
          received_at timestamptz not null default now(),
          foreign key (device_id, temp_id) references record,
          unique (device_id, temp_id, digest))
        """,
    ),
    // quota.enforce only deletes held records that it has just been sent.
    db_rules.on_delete(
      "accepted_or_repaired_record_is_kept",
      "record",
      "old.permanent_id is null and old.repaired_by is null",
    ),
    // An accepted record's id is registered as its kind. A foreign key can't choose its table, so
    // each kind gets a column. Saying this with db_rules made a large release take twice as long.
    db.step(
      "accepted_record_is_registered",
      """
        alter table record
          add constraint accepted_record_has_kind check (permanent_id is null
            or coalesce(kind in ('village', 'water_system', 'tap', 'inspection'), false)),
          add column as_village uuid references village
            generated always as (case when kind = 'village' then permanent_id end) stored,
          add column as_water_system uuid references water_system
            generated always as (case when kind = 'water_system' then permanent_id end) stored,
          add column as_tap uuid references tap
            generated always as (case when kind = 'tap' then permanent_id end) stored,
          add column as_inspection uuid references inspection
            generated always as (case when kind = 'inspection' then permanent_id end) stored
        """,
    ),
    // Two records share an id only if the later one is a tap that was recognized.
    db.step(
      "id_is_given_once",
      """
        alter table record add constraint only_taps_are_recognized
          check (not is_recognized or permanent_id is not null and kind = 'tap');
        create unique index id_is_given_once on record (permanent_id)
          where permanent_id is not null and not is_recognized
        """,
    ),
    db_rules.on_update("village_is_final", "village", "false"),
    db_rules.on_update("water_system_is_final", "water_system", "false"),
    db_rules.on_update("tap_is_final", "tap", "false"),
    db_rules.on_update("inspection_is_final", "inspection", "false"),
    // This is the id of a turns.Turn. It's null in records that were accepted before this step.
    db.step("note_accepting_turn", "alter table record add column accepted_in uuid"),
    // An older build drops every hyphen from a code, so from here on it would merge two taps or
    // register one again. One that's still running can't find its lock, and so changes no record.
    db.step(
      "shut_out_builds_that_drop_hyphens",
      """
        alter table intake_lock rename to intake_turn;
        alter table intake_turn add column is_release_due boolean not null default true
        """,
    ).block_rollback(),
    db_rules.drop("tap_is_final"),
    // Each tap takes the code that its registering record gives. That only adds hyphens, so no two
    // can collide. Postgres can't read JSON that has an escaped NUL in any of its fields.
    db.step(
      "keep_hyphens_between_digits",
      """
        with typed as (
          select permanent_id as id, replace(content, '\\u0000', '\\u0020')::json ->> 'code' as code
          from record where kind = 'tap' and permanent_id is not null and not is_recognized
        ), marked as (
          select id, regexp_replace(
            translate(upper(code collate "C"), '०१२३४५६७८९', '0123456789'),
            '(?<=[0-9])[ -]+(?=[0-9])', '_', 'g') as code
          from typed
        )
        update tap set code = translate(marked.code, '_ -', '-')
        from marked where marked.id = tap.id and strpos(marked.code, '_') > 0
        """,
    ),
    db_rules.on_update("registered_tap_is_final", "tap", "false"),
    // An older build would list merged entries, and recognize taps as them. This stops one that's
    // still running in the same way as before.
    db.step("shut_out_builds_that_cannot_merge", "alter table intake_turn rename to registry_turn")
      .block_rollback(),
    // A merge changes no registered row. `into_id` is where `id` now leads.
    db.step(
      "create_merged_entry",
      """
        create table merged_entry (
          id uuid primary key,
          kind text not null check (kind in ('village', 'water_system', 'tap')),
          into_id uuid not null,
          number bigserial not null unique,
          merged_by bigint not null references account,
          merged_at timestamptz not null,
          into_village uuid references village
            generated always as (case when kind = 'village' then into_id end) stored,
          into_water_system uuid references water_system
            generated always as (case when kind = 'water_system' then into_id end) stored,
          into_tap uuid references tap
            generated always as (case when kind = 'tap' then into_id end) stored,
          as_village uuid references village
            generated always as (case when kind = 'village' then id end) stored,
          as_water_system uuid references water_system
            generated always as (case when kind = 'water_system' then id end) stored,
          as_tap uuid references tap
            generated always as (case when kind = 'tap' then id end) stored);
        create index merged_entry_by_kept on merged_entry (into_id)
        """,
    ),
    db_rules.always(
      "kept_entry_is_not_merged",
      "merged_entry",
      "not exists (select 1 from merged_entry later where later.id = merged_entry.into_id)",
    ),
    db_rules.on_delete("merge_is_kept", "merged_entry", "false"),
    // The parents that a tap's recognized records have named. These only lead to suggestions, and
    // foreign keys made a batch of recognized taps a fifth slower.
    db.step(
      "create_tap_sighting",
      """
        create table tap_sighting (
          tap_id uuid not null,
          village_id uuid not null,
          water_system_id uuid not null,
          primary key (tap_id, village_id, water_system_id))
        """,
    ),
    // As above, Postgres can't read JSON that has an escaped NUL.
    db.step(
      "fill_tap_sighting",
      """
        with named as materialized (
          select device_id, permanent_id, body -> 'village' as village, body -> 'water_system' as system
          from record, cast(replace(content, '\\u0000', '\\u0020') as json) body
          where is_recognized
        )
        insert into tap_sighting
        select distinct permanent_id,
          coalesce((village ->> 'id')::uuid, (select permanent_id from record
            where device_id = named.device_id and temp_id = village ->> 'temp_id')),
          coalesce((system ->> 'id')::uuid, (select permanent_id from record
            where device_id = named.device_id and temp_id = system ->> 'temp_id'))
        from named
        """,
    ),
    // One row for each record that was discarded, so that a retry can tell if its own was.
    db.step(
      "create_discard",
      """
        create table discard (
          device_id bigint not null references account,
          temp_id text not null,
          arrival bigint not null,
          primary key (device_id, temp_id, arrival))
        """,
    ),
    // A discard sets this just before it deletes the row, which nothing else may do to a repaired
    // one. Having the rule look in `discard` made a batch that's over its quota a third slower.
    db.step(
      "mark_discards",
      "alter table record add column is_discarded boolean not null default false",
    ),
    db_rules.on_delete(
      "record_is_kept",
      "record",
      "old.permanent_id is null and (old.repaired_by is null or old.is_discarded)",
    ),
    db_rules.drop("accepted_or_repaired_record_is_kept"),
    // An older build would bring a discarded record back when its batch is repeated.
    db.step(
      "shut_out_builds_that_cannot_discard",
      "alter table registry_turn rename to record_turn",
    ).block_rollback(),
    // What a device had sent as a discarded record, or as its conflict. The digest is
    // batch.Entry.digest, which covers the temporary id.
    db.step(
      "create_discarded_version",
      """
        create table discarded_version (
          device_id bigint not null references account,
          digest bytea not null,
          primary key (device_id, digest))
        """,
    ),
    // Older rows don't say whether they were supplied, so they all count as uploaded.
    db.step(
      "note_uploads",
      "alter table record add column is_uploaded boolean not null default true",
    ),
    // An older build would discard a record's conflicts without the coordinator's agreement.
    db.step("shut_out_builds_that_discard_unseen", "alter table record_turn rename to change_turn")
      .block_rollback(),
    // This is a survey.Dispute, as JSON.
    db.step("note_disputes", "alter table record add column dispute text"),
    // upgrades.finish then releases the villages that were held for a count such as 42.0.
    db.step("release_whole_households", "update change_turn set is_release_due = true"),
  ]
}
