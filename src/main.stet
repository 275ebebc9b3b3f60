// Spot checks of append-only logs, from seeded samples. Any number of copies can share the
// database. NOTES.md lists the rules that must always hold.

import cores
import keys
import settings
import system
import server/config
import server/db { Db }
import server/http
import server/tables
import ./access { Bearer, Role }
import ./accounts
import ./audits
import ./database
import ./downloads
import ./findings
import ./logs
import ./planning
import ./runs
import ./samples
import ./uploads

// Every sample is written by this one function, which claims what it holds.
claim never uses access.samples_for_job except [runs.store]

// Only the job, and functions that take an Auditor, can name the tables of seeds, samples and
// findings. So a keeper's request has nothing to read them with.
claim never uses tables.Shared.rows except [
  access.all_logs,
  access.audits,
  access.managed_audits,
  access.samples,
  access.tallies,
  access.tallies_to_lock,
  access.findings,
  access.own_findings,
  runs.run_due_audits,
]

claim never uses tables.Shared.whole except [access.Logs.column, access.Audits.column]

fn add_routes(edit router: http.Router<Bearer>) {
  accounts.add_routes(edit router)
  logs.add_routes(edit router)
  audits.add_routes(edit router)
  samples.add_routes(edit router)
  downloads.add_routes(edit router)
  findings.add_routes(edit router)
  uploads.add_routes(edit router)
  planning.add_routes(edit router)
  router.background(runs.run_due_audits)

  // It's healthy even while the database is down, or an outage would take every copy out of a load
  // balancer at once.
  router.health("/healthz", () => true)
}

// HOSTS lists the names that the server answers to, and DATABASE_URL names the database.
fn main() {
  system.private_file_modes()  // so that this machine's other users can't read what it saves
  host = settings.host("HOST") else "127.0.0.1"
  port = settings.port("PORT") else 8080
  admin_token = Keys.get("ADMIN_TOKEN") else fail config.invalid("ADMIN_TOKEN", "it isn't set")
  if not keys.has_min_size(admin_token, 16) {
    fail config.invalid("ADMIN_TOKEN", "it's under 16 bytes, so it could be guessed")
  }

  http_config = http.Config { max_body: 65_536, staff_role: Int(Role.staff) }

  // Check the settings first, since a migration can't be undone.
  http_config.validate(host)

  // Transactions behave as if they ran one at a time, across all copies of the server. So what a
  // handler has checked is still true when it commits. Uploads are the exception, and take locks.
  var opened = db.open_from_settings(db.all_serializable())
  opened.migrate<database.Migrations>()

  // Up to four cores serve requests. They share what's created above, and the database's
  // connections. Each has its own copy of anything that's created inside this call
  // (`stet doc SERVICE.cores`).
  cores.each(config.core_count(port), _ => {
    with Db = opened {
      http.serve(
        host,
        port,
        http_config,
        request => access.sign_in(request, admin_token),
        http.json_errors,
        add_routes,
      )
    }
  })
}
