// A service that finds the settings which a test's failing runs share. Any number of copies can
// share the database. NOTES.md lists the rules that must always hold.

import cores
import keys
import settings
import system
import server/config
import server/db { Db }
import server/http
import ./access { Identity, Role }
import ./accounts
import ./analysis
import ./database
import ./experiments
import ./history
import ./submissions

fn add_routes(edit router: http.Router<Identity>) {
  // A repeated run is recognized by its own `key`. The library's `idempotency-key` header would
  // need a table of replies to send again, and some of ours hold a token.
  router.ignore_idempotency_keys()
  accounts.add_routes(edit router)
  submissions.add_routes(edit router)
  history.add_routes(edit router)
  analysis.add_routes(edit router)
  experiments.add_routes(edit router)
  router.health("/healthz", () => true)
}

// HOSTS lists the names that the server answers to, and DATABASE_URL names the database.
fn main() {
  system.private_file_modes()  // so that this machine's other users can't read what it saves
  host = settings.host("HOST") else "127.0.0.1"
  port = settings.port("PORT") else 8080
  admin_token = Keys.get("ADMIN_TOKEN") else fail config.invalid("ADMIN_TOKEN", "it isn't set")
  if not keys.has_min_size(admin_token, 16) {
    fail config.invalid("ADMIN_TOKEN", "it's under 16 bytes, so it could be guessed")
  }

  // A maintainer's list can be 50 MB of JSON, which may take more than the usual 250 ms to encode.
  http_config = http.Config { max_body: 65_536, cpu: 5s, staff_role: Int(Role.maintainer) }

  // Check the settings first, since a migration can't be undone.
  http_config.validate(host)

  // Many machines report on one test at once. At this level they queue for its row, where
  // serializable transactions would conflict and start again.
  var opened = db.open_from_settings(db.all_read_committed())
  opened.migrate<database.Migrations>()

  cores.each(config.core_count(port), _ => {
    with Db = opened {
      http.serve(
        host,
        port,
        http_config,
        request => access.sign_in(request, admin_token),
        http.json_errors,
        add_routes,
      )
    }
  })
}
