// The tables.
import server/db
import server/db_rules
import server/idempotency_sql

pub type Migrations {}

// At startup the server runs any of these that it hasn't run before. To change a table, add a step
// at the end, and never edit one that has run.
pub Migrations is db.Schema {
  steps = [
    db.app_id("706fc637daaf70e0"),
    idempotency_sql.create_table,
    db.step(
      "create_account",
      """
        create table account (
          id bigserial primary key,
          name text not null,
          role text not null,
          token_hash bytea unique);
        insert into account (name, role) values ('admin', 'coordinator')
        """,
    ),
    // `content` is JSON, but is kept as text, since jsonb refuses some of what a faulty record has.
    db.step(
      "create_record",
      """
        create table record (
          device_id bigint not null references account,
          temp_id text not null,
          arrival bigserial not null,
          sent text not null,
          content text not null,
          written_at timestamptz not null,
          kind text,
          permanent_id uuid,
          primary key (device_id, temp_id));
        create index held_record on record (device_id, arrival) where permanent_id is null;
        create table intake_lock (id int primary key);
        insert into intake_lock values (1)
        """,
    ),
    db_rules.on_update("accepted_record_is_final", "record", "old.permanent_id is null"),
  ]
}
