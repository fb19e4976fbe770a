// The server's routes.
import server/backend
import server/http
import server/jobs
import ./account
import ./account_mail
import ./board
import ./check_ins
import ./history
import ./links
import ./manuscripts
import ./new_links
import ./papers
import ./people
import ./reminders
import ./reset
import ./reviewer_mail
import ./reviewers
import ./state { database }

// To keep one user from filling the server, add `calls_per_tenant` (`stet doc OVERLOAD`).
pub fn config() -> http.Config {
  http.Config {
    logged_params: ["id"],  // The log shows each mutation's id, so it mustn't be a secret.
  }
}

// A file's add_routes serves its queries and mutations.
pub fn add(edit router: backend.Router) {
  account.add_routes(edit router)
  board.add_routes(edit router)
  check_ins.add_routes(edit router)
  history.add_routes(edit router)
  links.add_routes(edit router)
  manuscripts.add_routes(edit router)
  new_links.add_routes(edit router)
  papers.add_routes(edit router)
  people.add_routes(edit router)
  reminders.add_routes(edit router)
  reset.add_routes(edit router)
  reviewers.add_routes(edit router)
  backend.add_sign_out(edit router, database)
  router.background(() => account_mail.send_codes(database))
  router.background(() => account_mail.send_password_links(database))
  router.background(() => reviewer_mail.send_queued())
  router.background(() => new_links.serve_queued())
  router.background(() => jobs.when_due(database, db => db.link_expiries(), links.remove_expired))

  // This runs at midnight UTC, when promises lapse. Its save also brings open pages up to date.
  router.background(() => jobs.every(database, "remind reviewers", 24h, reminders.remind_those_due))
}

// Says who sent each request.
pub fn identify(request: backend.Credentials) -> backend.Identity {
  backend.identify(request, database.members())
}
