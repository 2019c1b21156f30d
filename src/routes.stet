// The server's routes.
import server/backend
import server/http
import ./account
import ./account_mail
import ./closing
import ./delivery
import ./desks
import ./moving
import ./people
import ./rankings
import ./reset
import ./reshuffles
import ./results
import ./seating
import ./state { database }

pub fn config() -> http.Config {
  http.Config {
    logged_params: ["id"],  // The log shows each mutation's id, so it mustn't be a secret.
  }
}

// A file's add_routes serves its queries and mutations.
pub fn add(edit router: backend.Router) {
  account.add_routes(edit router)
  closing.add_routes(edit router)
  desks.add_routes(edit router)
  moving.add_routes(edit router)
  people.add_routes(edit router)
  rankings.add_routes(edit router)
  reset.add_routes(edit router)
  reshuffles.add_routes(edit router)
  results.add_routes(edit router)
  seating.add_routes(edit router)
  backend.add_sign_out(edit router, database)
  router.background(() => closing.close_when_due())
  router.background(() => delivery.send_announcements())
  router.background(() => delivery.send_standings())
  router.background(() => delivery.send_changes())
  router.background(() => account_mail.send_codes(database))
  router.background(() => account_mail.send_links(database))
}

// Says who sent each request.
pub fn identify(request: backend.Credentials) -> backend.Identity {
  backend.identify(request, database.members())
}
