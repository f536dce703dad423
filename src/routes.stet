// The server's routes.
import system
import server/backend
import server/http
import ./account
import ./account_mail
import ./board
import ./conversations
import ./driving
import ./news
import ./news_mail
import ./people
import ./reset
import ./riding
import ./state { database }
import ./trips

pub fn config() -> http.Config {
  http.Config {
    logged_params: ["id"],  // The log shows each mutation's id, so it mustn't be a secret.
  }
}

// Disabling an account is one change, however many trips it has, so nobody is ever half out.
const staff_limits = http.Options { memory: system.no_limit, time_limit: 10m }

// A file's add_routes serves its queries and mutations.
pub fn add(edit router: backend.Router) {
  account.add_routes(edit router)
  board.add_routes(edit router)
  conversations.add_routes(edit router)
  driving.add_routes(edit router)
  news.add_routes(edit router)
  router.with(staff_limits, group => people.add_routes(edit group))
  reset.add_routes(edit router)
  riding.add_routes(edit router)
  trips.add_routes(edit router)
  backend.add_sign_out(edit router, database)
  router.background(() => account_mail.send_codes(database))
  router.background(() => account_mail.send_links(database))
  router.background(() => news_mail.send_queued())
}

// Says who sent each request.
pub fn identify(request: backend.Credentials) -> backend.Identity {
  backend.identify(request, database.members())
}
