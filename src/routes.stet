// The server's routes.
import server/backend
import server/http
import ./absences
import ./account
import ./account_mail
import ./deadlines
import ./knowledge
import ./languages
import ./lineup
import ./notices
import ./passages
import ./people
import ./queue
import ./relays
import ./reset
import ./stalls
import ./state { database }
import ./story
import ./turns
import ./words

// To keep one user from filling the server, add `calls_per_tenant` (`stet doc OVERLOAD`).
pub fn config() -> http.Config {
  http.Config {
    logged_params: ["id"],  // The log shows each mutation's id, so it mustn't be a secret.
  }
}

// A file's add_routes serves its queries and mutations.
pub fn add(edit router: backend.Router) {
  absences.add_routes(edit router)
  account.add_routes(edit router)
  deadlines.add_routes(edit router)
  knowledge.add_routes(edit router)
  languages.add_routes(edit router)
  lineup.add_routes(edit router)
  passages.add_routes(edit router)
  people.add_routes(edit router)
  queue.add_routes(edit router)
  relays.add_routes(edit router)
  reset.add_routes(edit router)
  story.add_routes(edit router)
  turns.add_routes(edit router)
  words.add_routes(edit router)
  backend.add_sign_out(edit router, database)
  router.background(() => account_mail.send_codes(database))
  router.background(() => account_mail.send_links(database))
  router.background(() => deadlines.keep_all())
  router.background(() => stalls.review_all())
  router.background(() => notices.send_all())
}

// Says who sent each request.
pub fn identify(request: backend.Credentials) -> backend.Identity {
  backend.identify(request, database.members())
}
