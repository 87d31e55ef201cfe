// The server's routes.
import server/backend
import server/http
import ./account
import ./account_mail
import ./computer_turns
import ./disputes
import ./game_view
import ./guesses
import ./home
import ./lobby
import ./people
import ./reset
import ./rivalries
import ./state { database }
import ./turns

pub fn config() -> http.Config {
  http.Config {
    logged_params: ["id"],  // That's an account's. A game's is its invitation, so it's left out.
  }
}

// A file's add_routes serves its queries and mutations.
pub fn add(edit router: backend.Router) {
  account.add_routes(edit router)
  disputes.add_routes(edit router)
  game_view.add_routes(edit router)
  guesses.add_routes(edit router)
  home.add_routes(edit router)
  lobby.add_routes(edit router)
  people.add_routes(edit router)
  reset.add_routes(edit router)
  rivalries.add_routes(edit router)
  turns.add_routes(edit router)
  backend.add_sign_out(edit router, database)
  router.background(() => account_mail.send_codes(database))
  router.background(() => account_mail.send_links(database))
  database.background(edit router, operator => computer_turns.run(operator))
}

// Says who sent each request.
pub fn identify(request: backend.Credentials) -> backend.Identity {
  backend.identify(request, database.members())
}
