// A service that tracks whom publishers allow to sell their advertising space. NOTES.md lists what
// must always hold, and README.md says what checks each rule.

import cores
import settings
import system
import server/auth
import server/config
import server/http
import server/members
import server/saved_state
import server/saved_state_disk
import ./accounts
import ./history_routes
import ./impact_routes
import ./in_flight { InFlight }
import ./ledger
import ./manager_routes
import ./proofs/privacy  // only so that it's proved
import ./publishing
import ./queries
import ./sale_routes
import ./state { database, staff_role }
import ./submission_routes

// Recording a sale shows whether its id is in use, so only this route, which is for staff, does it.
claim never uses ledger.Ledger.record_resolved except [sale_routes.record_sales]

// The first account, which comes from the settings, outranks the rest of the staff.
const admin_role = staff_role + 1

// The server ends a request's waits after this long. So it's also how long a check waits for a
// submission that's being saved, before it gets 504.
const request_time_limit = 30s

fn add_routes(edit router: http.Router<Text>) {
  accounts.add_routes(edit router)
  manager_routes.add_routes(edit router)
  submission_routes.add_routes(edit router)
  history_routes.add_routes(edit router)
  sale_routes.add_routes(edit router)
  impact_routes.add_routes(edit router)
  router.health("/healthz", () => true)
}

fn sign_in(request: http.SignInRequest) -> auth.SignIn<Text> {
  members.identify_caller(request, database.members())
}

// HOSTS lists the names that the server answers to, and DATA is the folder for its data.
fn main() {
  system.private_file_modes()  // so that this machine's other users can't read what it saves
  host = settings.host("HOST") else "127.0.0.1"
  port = settings.port("PORT") else 8080

  http_config = http.Config {
    max_body: 65_536,
    time_limit: request_time_limit,
    staff_role,
    logged_params: ["domain", "id"],
  }

  // Check the settings first, since opening the data may upgrade it, and that can't be undone.
  http_config.validate(host)
  store_options = saved_state.Options { max_change_bytes: publishing.max_change_bytes }
  with saved_state.Store = saved_state_disk.open(database, store_options),
      InFlight = in_flight.Submissions() {
    members.add_admin_from_env("ADMIN_NAME", "ADMIN_PASSWORD", database, admin_role)
    cores.each(config.core_count(port), _ => {
      http.serve(
        host,
        port,
        http_config,
        sign_in,
        http.coded_errors,
        add_routes,
        store: database.upkeep(),
        order: queries.KnownNamesOnly {},
      )
    })
  }
}
