// The server's routes, and the jobs that run beside them.
import server/backend
import server/http
import ./account
import ./account_mail
import ./answers
import ./away
import ./board
import ./deadlines
import ./inbox
import ./leftovers
import ./notices
import ./people
import ./preferences
import ./questions
import ./reset
import ./similar
import ./spread
import ./state { database }
import ./take_down
import ./topics

pub fn config() -> http.Config {
  http.Config {
    logged_params: ["id"],  // The log shows each mutation's id, so it mustn't be a secret.
  }
}

// A file's add_routes serves its queries and mutations.
pub fn add(edit router: backend.Router) {
  account.add_routes(edit router)
  answers.add_routes(edit router)
  away.add_routes(edit router)
  board.add_routes(edit router)
  inbox.add_routes(edit router)
  people.add_routes(edit router)
  preferences.add_routes(edit router)
  questions.add_routes(edit router)
  reset.add_routes(edit router)
  similar.add_routes(edit router)
  spread.add_routes(edit router)
  take_down.add_routes(edit router)
  topics.add_routes(edit router)
  backend.add_sign_out(edit router, database)
  router.background(() => account_mail.send_codes(database))
  router.background(() => account_mail.send_links(database))
  router.background(() => notices.send_all())
  router.background(() => leftovers.fill_all())
  deadlines.add_jobs(edit router)
}

// Says who sent each request.
pub fn identify(request: backend.Credentials) -> backend.Identity {
  backend.identify(request, database.members())
}
