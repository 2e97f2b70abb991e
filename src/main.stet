// A repair shop's service, which pairs measured shafts with bearing sleeves. Any number of copies
// can share the database. NOTES.md lists the rules that must always hold, and README.md says what
// keeps each of them.

import cores
import error
import json
import keys
import settings
import system
import tasks
import server/config
import server/db { Db }
import server/http
import ./access { Role }
import ./accounts
import ./approvals
import ./cuts
import ./database
import ./jobs
import ./pairings
import ./parts
import ./plans

// A machinist enters and measures parts, and says when one is off the lathe.
spec fn is_machinists_work(route: Str) -> Bool {
  route == "POST /jobs/:job_id/shafts"
    or route == "POST /jobs/:job_id/sleeves"
    or route == "POST /parts/:id/measurements"
    or route == "POST /cuts/:id/finish"
}

fn add_routes(edit router: http.Router<Text>) {
  // Every other route that saves anything is for engineers, including any that's added later.
  claim before http.Router.adds(_, route, _) {
    if route.writes {
      route.entry is :staff or (route.entry is :credential and is_machinists_work(route.text))
    }
  }

  accounts.add_routes(edit router)
  jobs.add_routes(edit router)
  parts.add_routes(edit router)
  plans.add_routes(edit router)
  pairings.add_routes(edit router)
  cuts.add_routes(edit router)
  approvals.add_routes(edit router)
  router.health("/healthz", database_answers)
}

// An outage and a recovery both have to show within 10 s, even if connections have gone silent. The
// pool was measured to take 2 s to find that out and replace them, so the limit is a little longer.
fn database_answers() -> Bool {
  _ = tasks.limit_waits(2.5s, () => db.one<Int>("select 1")) catch _ { return false }
  true
}

// An error's message is logged, so it can't hold what someone typed. A refusal that names a part's
// tag has a sentence for that, which only the caller sees.
fn show_error(request: http.Request, e: error.Error) -> http.Response {
  (sentence, values) = e.sentence() else return http.json_errors(request, e)
  var message = sentence
  for (name, value) in values { message = message.replace("\{{name}}", value) }
  http.json(e.status, json.object().put("error", message).put("code", e.code).finish())
}

// HOSTS lists the names that the server answers to, and DATABASE_URL names the database.
pub fn main() {
  system.private_file_modes()  // so that this machine's other users can't read what it saves
  host = settings.host("HOST") else "127.0.0.1"
  port = settings.port("PORT") else 8080
  admin_token = Keys.get("ADMIN_TOKEN") else fail config.invalid("ADMIN_TOKEN", "it isn't set")
  if not keys.has_min_size(admin_token, 16) {
    fail config.invalid("ADMIN_TOKEN", "it's under 16 bytes, so it could be guessed")
  }

  http_config = http.Config { max_body: 65_536, staff_role: Int(Role.engineer) }

  // Check the settings first, since a migration can't be undone.
  http_config.validate(host)

  // Transactions behave as if they ran one at a time, across all copies of the server. So what a
  // handler has checked is still true when it commits.
  var opened = db.open_from_settings(db.all_serializable())
  opened.migrate<database.Migrations>()

  // Up to four cores serve requests. They share what's created above, and the database's
  // connections. Each has its own copy of anything that's created inside this call.
  cores.each(config.core_count(port), _ => {
    with Db = opened {
      http.serve(
        host,
        port,
        http_config,
        request => access.sign_in(request, admin_token),
        show_error,
        add_routes,
      )
    }
  })
}
