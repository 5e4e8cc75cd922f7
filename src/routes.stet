// The server's routes.
import server/backend
import server/http
import ./account
import ./account_mail
import ./bays
import ./crew
import ./desk
import ./event
import ./faults
import ./fixes
import ./machines
import ./pairings
import ./records
import ./rounds
import ./sample
import ./scoreboard
import ./teams
import ./people
import ./reset
import ./state { database }

// To keep one user from filling the server, add `calls_per_tenant` (`stet doc OVERLOAD`).
pub fn config() -> http.Config {
  http.Config {
    logged_params: ["id"],  // The log shows each mutation's id, so it mustn't be a secret.
  }
}

// A file's add_routes serves its queries and mutations.
pub fn add(edit router: backend.Router) {
  account.add_routes(edit router)
  bays.add_routes(edit router)
  crew.add_routes(edit router)
  desk.add_routes(edit router)
  event.add_routes(edit router)
  faults.add_routes(edit router)
  fixes.add_routes(edit router)
  machines.add_routes(edit router)
  pairings.add_routes(edit router)
  people.add_routes(edit router)
  records.add_routes(edit router)
  reset.add_routes(edit router)
  rounds.add_routes(edit router)
  sample.add_routes(edit router)
  scoreboard.add_routes(edit router)
  teams.add_routes(edit router)
  backend.add_sign_out(edit router, database)
  router.background(() => account_mail.send_codes(database))
  router.background(() => account_mail.send_links(database))
}

// Says who sent each request.
pub fn identify(request: backend.Credentials) -> backend.Identity {
  backend.identify(request, database.members())
}
