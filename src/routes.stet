// The server's routes.
import server/backend
import server/http
import ./account
import ./account_mail
import ./counter
import ./forecast
import ./jobs
import ./log
import ./people
import ./records
import ./reset
import ./shelf
import ./state { database }
import ./time_zone
import ./waiting
import ./workers

pub fn config() -> http.Config {
  http.Config {
    logged_params: ["id"],  // The log shows each mutation's id, so it mustn't be a secret.
  }
}

// A file's add_routes serves its queries and mutations.
pub fn add(edit router: backend.Router) {
  account.add_routes(edit router)
  counter.add_routes(edit router)
  forecast.add_routes(edit router)
  jobs.add_routes(edit router)
  log.add_routes(edit router)
  people.add_routes(edit router)
  records.add_routes(edit router)
  reset.add_routes(edit router)
  shelf.add_routes(edit router)
  time_zone.add_routes(edit router)
  waiting.add_routes(edit router)
  workers.add_routes(edit router)
  backend.add_sign_out(edit router, database)
  router.background(() => account_mail.send_links(database))
}

// Says who sent each request.
pub fn identify(request: backend.Credentials) -> backend.Identity {
  backend.identify(request, database.members())
}
