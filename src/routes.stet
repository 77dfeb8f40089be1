// The server's routes.
import server/backend
import server/http
import ./account
import ./account_mail
import ./bookings
import ./calendar
import ./crews
import ./logbook
import ./notices
import ./overview
import ./people
import ./plans
import ./repeats
import ./reset
import ./sample
import ./state { database }
import ./tombs

pub fn config() -> http.Config {
  http.Config {
    logged_params: ["id"],  // The log shows each mutation's id, so it mustn't be a secret.
  }
}

// A file's add_routes serves its queries and mutations.
pub fn add(edit router: backend.Router) {
  account.add_routes(edit router)
  bookings.add_routes(edit router)
  calendar.add_routes(edit router)
  crews.add_routes(edit router)
  logbook.add_routes(edit router)
  notices.add_routes(edit router)
  overview.add_routes(edit router)
  people.add_routes(edit router)
  plans.add_routes(edit router)
  repeats.add_routes(edit router)
  reset.add_routes(edit router)
  sample.add_routes(edit router)
  tombs.add_routes(edit router)
  backend.add_sign_out(edit router, database)
  router.background(() => account_mail.send_links(database))
}

// Says who sent each request.
pub fn identify(request: backend.Credentials) -> backend.Identity {
  backend.identify(request, database.members())
}
