// The server's routes.
import server/backend
import server/http
import ./account
import ./account_mail
import ./attendants
import ./highway
import ./history
import ./people
import ./report_log
import ./reports
import ./reset
import ./sample
import ./setup
import ./state { database }
import ./stretches
import ./trips
import ./zones

// To keep one user from filling the server, add `calls_per_tenant` (`stet doc OVERLOAD`).
pub fn config() -> http.Config {
  http.Config {
    logged_params: ["id"],  // The log shows each mutation's id, so it mustn't be a secret.
  }
}

// A file's add_routes serves its queries and mutations.
pub fn add(edit router: backend.Router) {
  account.add_routes(edit router)
  attendants.add_routes(edit router)
  highway.add_routes(edit router)
  history.add_routes(edit router)
  people.add_routes(edit router)
  report_log.add_routes(edit router)
  reports.add_routes(edit router)
  reset.add_routes(edit router)
  sample.add_routes(edit router)
  setup.add_routes(edit router)
  stretches.add_routes(edit router)
  trips.add_routes(edit router)
  zones.add_routes(edit router)
  backend.add_sign_out(edit router, database)
  router.background(() => account_mail.send_codes(database))
  router.background(() => account_mail.send_links(database))
}

// Says who sent each request.
pub fn identify(request: backend.Credentials) -> backend.Identity {
  backend.identify(request, database.members())
}
