// Adjudicates claims to veterans' hiring preference. NOTES.md has the rules that must always hold.
// Any number of copies can share the database.
//
// Settings: DATABASE_URL, HOST, PORT, HOSTS, ADMIN_NAME and ADMIN_PASSWORD.

import cores
import settings
import server/config
import server/db { Db }
import server/http
import server/session
import server/session_sql
import ./access { Role }
import ./case_store
import ./claims
import ./database
import ./people
import ./queue
import ./roles
import ./route_limits
import ./staff

// Only these functions write to the app's tables, so every change to a claim is one that
// `CaseFile.apply` made.
claim never uses Db.write except [
  case_store.change,
  people.add_person,
  roles.invite,
  roles.appoint,
  roles.revoke,
  roles.add_administrator,
]

fn add_routes(edit router: http.Router<Text>) {
  staff.add_routes(edit router)
  people.add_routes(edit router)
  claims.add_routes(edit router)
  queue.add_routes(edit router)
  router.health("/healthz", () => true)
}

fn main() {
  host = settings.host("HOST") else "127.0.0.1"
  port = settings.port("PORT") else 8080
  http_config = http.Config { max_body: 131_072, staff_role: Role.supervisor.rank }

  // Check the settings first, since a migration can't be undone.
  http_config.validate(host)

  var opened = db.open_from_settings(db.all_read_committed())

  // A request works on a file inside its transaction, which the database would end after 3 s of
  // that.
  opened.idle_transaction_timeout = route_limits.for_files.cpu
  opened.migrate<database.Migrations>()
  with Db = opened { roles.add_administrator() }

  cores.each(config.core_count(port), _ => {
    with Db = opened, session.Sessions = session_sql.in_db() {
      http.serve(host, port, http_config, access.sign_in, http.json_errors, add_routes)
    }
  })
}
