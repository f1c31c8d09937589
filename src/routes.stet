// The server's routes.
import server/backend
import server/http
import ./account
import ./account_mail
import ./ending
import ./games
import ./knockout
import ./knockout_scores
import ./lots
import ./outlook
import ./people
import ./reset
import ./sample
import ./scores
import ./standings
import ./state { database }
import ./teams
import ./tournaments
import ./trials

// To keep one user from filling the server, add `calls_per_tenant` (`stet doc OVERLOAD`).
pub fn config() -> http.Config {
  http.Config {
    logged_params: ["id"],  // The log shows each mutation's id, so it mustn't be a secret.
  }
}

// A file's add_routes serves its queries and mutations.
pub fn add(edit router: backend.Router) {
  // This is the only change to a tournament that needs no director, and no request can make it.
  claim never uses state.State.convert_draws

  account.add_routes(edit router)
  ending.add_routes(edit router)
  games.add_routes(edit router)
  knockout.add_routes(edit router)
  knockout_scores.add_routes(edit router)
  lots.add_routes(edit router)
  outlook.add_routes(edit router)
  people.add_routes(edit router)
  reset.add_routes(edit router)
  sample.add_routes(edit router)
  scores.add_routes(edit router)
  standings.add_routes(edit router)
  teams.add_routes(edit router)
  tournaments.add_routes(edit router)
  trials.add_routes(edit router)
  backend.add_sign_out(edit router, database)
  router.background(() => account_mail.send_codes(database))
  router.background(() => account_mail.send_links(database))
}

// Says who sent each request.
pub fn identify(request: backend.Credentials) -> backend.Identity {
  backend.identify(request, database.members())
}
