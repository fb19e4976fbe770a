// Anyone can ask for an address's links to be mailed again.
import time
import server/backend { After, Tx, User }
import server/jobs
import ./account_mail
import ./address
import ./reviewer_mail
import ./state { database, State }

// Every request adds one job and looks at no review, so that neither its reply nor the time that
// takes says who is reviewing. It returns `After` since checking the mail settings needs a port.
export mutation ask(_user: User?, email: Text) -> After<Request, ()> by anyone {
  account_mail.check_can_send()
  After(Request { email })
}

data Request { email: Text }

Request is backend.Change {
  fn save(self, _user: User?, edit _db: State, edit tx: Tx) {
    claim succeeds

    queue(edit tx, @email)
  }
}

// A job holds the id of the address's account, or "" if there's none.
data Requests {}

Requests is jobs.Queue { name = "requests for links" }

fn queue(edit tx: Tx, email: Str) {
  person_id = address.owner_ids(tx.members, email).first() else ""
  Requests {}.add(edit tx, person_id, person_id)
}

// Runs until the server stops.
pub fn serve_queued() {
  Requests {}.run(database, :one_peer, _ => (), (db, tx, id, _) => serve(edit db, edit tx, id))
}

// These mails aren't reminders, so none is recorded as one.
fn serve(edit db: State, edit tx: Tx, person_id: Str) {
  member = tx.members.get(person_id) else return
  if member.disabled { return }

  manuscript_ids = db.papers_awaiting(person_id)
  if manuscript_ids.is_empty() or not db.take_turn_for_links(member.name, time.date(tx.now)) {
    return
  }

  for id in manuscript_ids { reviewer_mail.queue(edit tx, id, person_id) }
}
