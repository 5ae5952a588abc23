// The server's routes.
import server/backend
import server/http
import ./account
import ./account_mail
import ./answer_mail
import ./checks
import ./complaints
import ./decisions
import ./desk
import ./fares
import ./people
import ./records
import ./refunds
import ./reset
import ./review
import ./state { database }

pub fn config() -> http.Config {
  http.Config {
    logged_params: ["id"],  // The log shows each mutation's id, so it mustn't be a secret.
  }
}

// A file's add_routes serves its queries and mutations.
pub fn add(edit router: backend.Router) {
  account.add_routes(edit router)
  checks.add_routes(edit router)
  complaints.add_routes(edit router)
  decisions.add_routes(edit router)
  desk.add_routes(edit router)
  fares.add_routes(edit router)
  people.add_routes(edit router)
  records.add_routes(edit router)
  records.add_download(edit router)
  refunds.add_routes(edit router)
  refunds.add_download(edit router)
  reset.add_routes(edit router)
  review.add_routes(edit router)
  backend.add_sign_out(edit router, database)
  router.background(() => account_mail.send_codes(database))
  router.background(() => account_mail.send_links(database))
  router.background(() => answer_mail.send_queued())
}

// Says who sent each request.
pub fn identify(request: backend.Credentials) -> backend.Identity {
  backend.identify(request, database.members())
}
