// The link in a reviewer's mail, which needs no password. Its code follows the #, which a browser
// doesn't send, and the page passes it in a call's body. So it stays out of the log of requests.
import calls { Seen }
import time { Date }
import server/backend { Now, Tx, User }
import server/members
import ./review { Standing }
import ./state { database, LinkKey, Note, State }
import ./steps { Step }

// A review as a link's holder saw it, so that an old screen can be refused.
pub data LinkVersion { revision: Int }

// Mail gets forwarded, so this has no name, address, id, note or history.
pub data LinkedReview {
  version: LinkVersion,
  reference: Text,
  title: Text,
  standing: Standing,
  due: Date,
  days_left: Int,
  is_confirmed_today: Bool,
  today: Date,
}

pub type Opened = review(LinkedReview) | sign_out_first | not_working

// Mail scanners open links, so this is a query, and changes nothing.
export query open(user: User?, now: Now, code: Text) -> Opened by anyone {
  opened(database.state(), database.members(), user?.id else "", code, time.date(now))
}

// A query that reads the accounts can't take the State, so the proofs call this part of it.
pub fn opened(
  db: State,
  accounts: members.Members,
  caller_id: Str,
  code: Str,
  today: Date,
) -> Opened {
  match db.follow_link(accounts, caller_id, code, today) {
    :not_working => :not_working
    :someone_elses => :sign_out_first
    :usable(linked) => {
      saved = linked.assignment.review
      :review(LinkedReview {
        version: LinkVersion { revision: saved.revision },
        reference: linked.assignment.reference,
        title: linked.assignment.title,
        standing: saved.standing(today),
        due: saved.due,
        days_left: saved.days_left(today),
        is_confirmed_today: saved.confirmed_on == today,
        today,
      })
    }
  }
}

// Confirms the date, or moves it if `due` is another.
export mutation promise(
  _user: User?,
  edit db: State,
  edit tx: Tx,
  code: Text,
  seen: Seen<LinkVersion>,
  due: Date,
  note: Note = "",
) by anyone {
  check_in(edit db, edit tx, code, seen, :promise(due), note)
}

export mutation withdraw(
  _user: User?,
  edit db: State,
  edit tx: Tx,
  code: Text,
  seen: Seen<LinkVersion>,
  note: Note = "",
) by anyone {
  check_in(edit db, edit tx, code, seen, :withdraw, note)
}

fn check_in(
  edit db: State,
  edit tx: Tx,
  code: Str,
  seen: Seen<LinkVersion>,
  step: Step,
  note: Note,
) {
  linked = db.linked(tx, code)
  seen.check_unchanged(LinkVersion { revision: linked.assignment.review.revision })
  db.take_step_by_link(edit tx, linked, step, note)
}

// A link's age is tested at each use. Removing it too keeps it from coming back if the clock does.
pub fn remove_expired(edit db: State, edit _tx: Tx, key: LinkKey) { db.remove_link(key) }
