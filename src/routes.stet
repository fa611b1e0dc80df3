// The server's routes.
import server/backend
import server/http
import ./account
import ./account_mail
import ./books
import ./chapters
import ./copies
import ./correction_mail
import ./line
import ./needs
import ./pace
import ./people
import ./plans
import ./ready_mail
import ./requests
import ./reservations
import ./reset
import ./state { database }
import ./switches
import ./work

pub fn config() -> http.Config {
  http.Config {
    logged_params: ["id"],  // The log shows each mutation's id, so it mustn't be a secret.
  }
}

// A file's add_routes serves its queries and mutations.
pub fn add(edit router: backend.Router) {
  account.add_routes(edit router)
  books.add_routes(edit router)
  chapters.add_routes(edit router)
  copies.add_routes(edit router)
  line.add_routes(edit router)
  needs.add_routes(edit router)
  pace.add_routes(edit router)
  people.add_routes(edit router)
  plans.add_routes(edit router)
  requests.add_routes(edit router)
  reservations.add_routes(edit router)
  reset.add_routes(edit router)
  switches.add_routes(edit router)
  work.add_routes(edit router)
  backend.add_sign_out(edit router, database)
  router.background(() => account_mail.send_links(database))
  router.background(() => ready_mail.send_queued())
  router.background(() => correction_mail.send_queued())
}

// Says who sent each request.
pub fn identify(request: backend.Credentials) -> backend.Identity {
  backend.identify(request, database.members())
}
