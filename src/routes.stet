// The server's routes.
import server/backend
import server/http
import ./account
import ./account_mail
import ./doubts
import ./games
import ./pairs
import ./people
import ./progress
import ./reset
import ./results
import ./rulings
import ./scorecards
import ./stages
import ./standings
import ./state { database }
import ./travellers

pub fn config() -> http.Config {
  http.Config {
    logged_params: ["id"],  // The log shows each mutation's id, so it mustn't be a secret.
  }
}

// A file's add_routes serves its queries and mutations.
pub fn add(edit router: backend.Router) {
  account.add_routes(edit router)
  doubts.add_routes(edit router)
  games.add_routes(edit router)
  pairs.add_routes(edit router)
  people.add_routes(edit router)
  progress.add_routes(edit router)
  reset.add_routes(edit router)
  results.add_routes(edit router)
  rulings.add_routes(edit router)
  scorecards.add_routes(edit router)
  stages.add_routes(edit router)
  standings.add_routes(edit router)
  travellers.add_routes(edit router)
  backend.add_sign_out(edit router, database)
  router.background(() => account_mail.send_codes(database))
  router.background(() => account_mail.send_links(database))
}

// Says who sent each request.
pub fn identify(request: backend.Credentials) -> backend.Identity {
  backend.identify(request, database.members())
}
