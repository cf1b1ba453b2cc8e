// An air parcel carrier's billing service. Any number of copies can share the database.
// NOTES.md has the rules that must always hold, and README.md says how they're checked.

import cores
import keys
import settings
import system
import tasks
import server/config
import server/db { Db }
import server/http
import ./access { Requester, Role }
import ./accounts
import ./authorizations
import ./charges
import ./contracts
import ./corrections
import ./database
import ./invoices
import ./refusals
import ./shipments
import ./users
import ./worklist

fn add_routes(edit router: http.Router<Requester>) {
  users.add_routes(edit router)
  accounts.add_routes(edit router)
  contracts.add_routes(edit router)
  authorizations.add_routes(edit router)
  shipments.add_routes(edit router)
  charges.add_routes(edit router)
  invoices.add_routes(edit router)
  refusals.add_routes(edit router)
  corrections.add_routes(edit router)
  worklist.add_routes(edit router)
}

// This makes a connection of its own, so it doesn't wait behind requests, or have to try each of
// theirs after a failover. The library reuses its answer for 250 ms.
fn can_reach(opened: db.Database) -> Bool {
  with db.Pool = db.new_pool(), Db = opened {
    _ = tasks.limit_waits(3s, () => db.one<Int>("select 1")) catch _ { return false }
  }

  true
}

// HOSTS lists the names that the server answers to, and DATABASE_URL names the database.
pub fn main() {
  system.private_file_modes()  // so that this machine's other users can't read what it saves
  host = settings.host("HOST") else "127.0.0.1"
  port = settings.port("PORT") else 8080
  admin_token = Keys.get("ADMIN_TOKEN") else fail config.invalid("ADMIN_TOKEN", "it isn't set")
  if not keys.has_min_size(admin_token, 16) {
    fail config.invalid("ADMIN_TOKEN", "it's under 16 bytes, so it could be guessed")
  }

  // A refusal can't be dated while it's queued for a slot, so nothing queues. As many requests run
  // as the connections and memory allow, and any more get 503.
  http_config = http.Config {
    max_body: 65_536,
    max_running: 1_000_000,
    max_queued: 0,
    staff_role: Int(Role.staff),
  }

  // Check the settings first, since a migration can't be undone.
  http_config.validate(host)

  // Transactions behave as if they ran one at a time, across all copies of the server. So what a
  // handler has checked is still true when it commits.
  var opened = db.open_from_settings(db.all_serializable())

  // While charges pour in for an account, its invoice may only commit once other writes are paused.
  // A full one takes most of a second, so leave room for a slower database.
  opened.max_write_pause = 5s
  opened.migrate<database.Migrations>()

  // Up to four cores serve requests. They share what's created above, and the database's
  // connections. Each has its own copy of anything that's created inside this call
  // (`stet doc SERVICE.cores`).
  cores.each(config.core_count(port), _ => {
    with Db = opened {
      http.serve(
        host,
        port,
        http_config,
        request => access.sign_in(request, admin_token),
        http.json_errors,
        router => {
          add_routes(edit router)
          router.health("/healthz", () => can_reach(opened))
        },
      )
    }
  })
}
