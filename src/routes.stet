// The server's routes.
import server/backend
import server/http
import ./account
import ./account_mail
import ./asking
import ./contacts
import ./conversations
import ./ideas
import ./job_types
import ./mail_settings { with_mailer }
import ./offer_mail
import ./offers
import ./overview
import ./people
import ./profile
import ./request_mail
import ./requests
import ./reset
import ./search
import ./state { database }
import ./suggestions
import ./undoing
import ./waiting

// To keep one user from filling the server, add `calls_per_tenant` (`stet doc OVERLOAD`).
pub fn config() -> http.Config {
  http.Config {
    logged_params: ["id"],  // The log shows each mutation's id, so it mustn't be a secret.
  }
}

// A file's add_routes serves its queries and mutations.
pub fn add(edit router: backend.Router) {
  account.add_routes(edit router)
  asking.add_routes(edit router)
  contacts.add_routes(edit router)
  conversations.add_routes(edit router)
  ideas.add_routes(edit router)
  job_types.add_routes(edit router)
  overview.add_routes(edit router)
  people.add_routes(edit router)
  profile.add_routes(edit router)
  requests.add_routes(edit router)
  reset.add_routes(edit router)
  search.add_routes(edit router)
  suggestions.add_routes(edit router)
  undoing.add_routes(edit router)
  waiting.add_routes(edit router)
  backend.add_sign_out(edit router, database)
  router.background(() => with_mailer(mailer => account_mail.send_codes(database, mailer)))
  router.background(() => account_mail.send_links(database))
  router.background(() => with_mailer(request_mail.send_queued))
  router.background(() => offers.keep_time())
  router.background(() => with_mailer(offer_mail.send_queued))
  router.background(() => offer_mail.keep_time())
}

// Says who sent each request.
pub fn identify(request: backend.Credentials) -> backend.Identity {
  backend.identify(request, database.members())
}
