// A survey intake service on Postgres. Any number of copies can share the database. NOTES.md lists
// the rules that must always hold, and README.md says what's proved and what's tested.

import backoff
import cores
import error
import keys
import settings
import system
import server/config
import server/db { Db }
import server/http
import ./access { Role }
import ./accounts
import ./conflicts
import ./database
import ./discards
import ./duplicates
import ./intake
import ./lookups
import ./merges
import ./quota
import ./records
import ./refusals
import ./registry
import ./repairs
import ./turns
import ./upgrades
import ./uploads

// ## Rules for every route, including any that's added later

// Only these write to the database.
claim never uses Db.write except [
  // These end by releasing whatever has become ready.
  intake.submit,
  intake.replace_held,
  merges.save,
  upgrades.finish,

  // These can't make a record ready.
  quota.enforce,
  intake.note_uploaded,
  discards.discard,
  conflicts.keep,
  accounts.add_account,
  accounts.replace_token,
]

// Records and conflicts only change in a transaction that has taken the turn for their device.
claim before intake.submit(_, turn, _) inside db.change { has_taken(turn) }
claim before intake.replace_held(_, turn, _) inside db.change { has_taken(turn) }
claim before quota.enforce(_, turn, _) inside db.change { has_taken(turn) }
claim before intake.note_uploaded(_, turn, _) inside db.change { has_taken(turn) }
claim before discards.discard(_, turn, _) inside db.change { has_taken(turn) }
claim before conflicts.keep(_, turn, _) inside db.change { has_taken(turn) }

// A record is only discarded if that transaction has found it to be held.
claim before discards.discard(_, turn, temp_id) inside db.change {
  any lookups.find(_, finding, sought) returned some(stored) {
    finding.device.id == turn.device.id and sought == temp_id and stored.permanent_id is none
  }
}

// A merge, and what it releases, has a turn too.
claim before merges.save(_, _, _, _, _) inside db.change { turns.take_merge_turn(_, _) returned _ }

spec fn has_taken(turn: turns.Turn) -> Bool {
  any turns.take_turn(_, _) returned taken { taken.device.id == turn.device.id }
}

fn add_routes(edit router: http.Router<Text>) {
  accounts.add_routes(edit router)
  uploads.add_routes(edit router)
  repairs.add_routes(edit router)
  records.add_routes(edit router)
  conflicts.add_routes(edit router)
  registry.add_routes(edit router)
  merges.add_routes(edit router)
  duplicates.add_routes(edit router)
  router.health("/healthz", () => true)
}

// HOSTS lists the names that the server answers to, and DATABASE_URL names the database.
fn main() {
  system.private_file_modes()  // so that this machine's other users can't read what it saves
  host = settings.host("HOST") else "127.0.0.1"
  port = settings.port("PORT") else 8080
  admin_token = Keys.get("ADMIN_TOKEN") else fail config.invalid("ADMIN_TOKEN", "it isn't set")
  if not keys.has_min_size(admin_token, 16) {
    fail config.invalid("ADMIN_TOKEN", "it's under 16 bytes, so it could be guessed")
  }

  http_config = http.Config { max_body: 65_536, staff_role: Int(Role.coordinator) }

  // Check the settings first, since a migration can't be undone.
  http_config.validate(host)

  // Changes to records take turns by a lock (turns.take_turn). So a team that comes back into
  // range together forms a queue, where serializable transactions would conflict and start again.
  var opened = db.open_from_settings(db.all_read_committed())

  // A large release computes between its statements, which on a busy core can outlast the default.
  opened.idle_transaction_timeout = 30s
  opened.migrate<database.Migrations>()

  // This is safe to repeat, and waits for a database that's down, as the migrations do.
  with Db = opened {
    backoff.retry(
      () => db.transaction(tx => upgrades.finish(edit tx)),
      should_retry: e => error.is_unavailable(e.status, e.cause),
      max_attempts: Int.max_value(),
    )
  }

  // Up to four cores serve requests. They share what's created above, and the database's
  // connections.
  cores.each(config.core_count(port), _ => {
    with Db = opened {
      http.serve(
        host,
        port,
        http_config,
        request => access.sign_in(request, admin_token),
        refusals.respond,
        add_routes,
      )
    }
  })
}
