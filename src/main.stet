// A help queue for a programming lab. NOTES.md lists the rules that must always hold,
// state.stet has the stored data, and rules.stet the rules on every change to it.

import cores
import settings
import system
import server/auth
import server/config
import server/http
import server/members
import server/saved_state
import ./access { instructor_role }
import ./accounts
import ./class
import ./labs
import ./privacy
import ./queue
import ./report
import ./state { database }
import ./tickets
import ./visits

fn add_routes(edit router: http.Router<Text>) {
  accounts.add_routes(edit router)
  class.add_routes(edit router)
  labs.add_routes(edit router)
  tickets.add_routes(edit router)
  queue.add_routes(edit router)
  visits.add_routes(edit router)
  report.add_routes(edit router)
  router.health("/healthz", () => true)
}

fn sign_in(request: http.SignInRequest) -> auth.SignIn<Text> {
  members.identify_caller(request, database.members())
}

fn main() {
  system.private_file_modes()  // so that this machine's other users can't read what it saves
  host = settings.host("HOST") else "127.0.0.1"
  port = settings.port("PORT") else 8080
  http_config = http.Config { max_body: 65_536, staff_role: instructor_role, logged_params: ["id"] }

  // Check the settings first, since opening the data may upgrade it, and that can't be undone.
  http_config.validate(host)
  with saved_state.Store = database.open() {
    members.add_admin_from_env("INSTRUCTOR_NAME", "INSTRUCTOR_PASSWORD", database, instructor_role)
    cores.each(config.core_count(port), _ => {
      http.serve(
        host,
        port,
        http_config,
        sign_in,
        http.coded_errors,
        add_routes,
        store: database.upkeep(),
      )
    })
  }
}
