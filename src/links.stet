// The link in a reviewer's mail, which needs no password. Its code follows the #, which a browser
// doesn't send, and the page passes it in a call's body. So it stays out of the log of requests.
import calls { Seen }
import time { Date }
import server/backend { Now, Tx, User }
import server/members
import ./review { is_live, Standing }
import ./state { database, LinkKey, Note, State }
import ./steps { Step }

// A review as a link's holder saw it, so that an old screen can be refused.
pub data LinkVersion { revision: Int }

// Mail gets forwarded, so this has no name, address, id, note or history.
pub data LinkedReview {
  version: LinkVersion,
  reference: Text,
  title: Text,
  standing: Standing,
  due: Date,
  days_left: Int,
  is_confirmed_today: Bool,
  today: Date,
}

pub type Opened = review(LinkedReview) | sign_out_first | not_working

// Mail scanners open links, so this is a query, and changes nothing.
export query open(user: User?, now: Now, code: Text) -> Opened by anyone {
  opened(database.state(), database.members(), user?.id else "", code, time.date(now))
}

// A query that reads the accounts can't take the State, so the proofs call this part of it.
pub fn opened(
  db: State,
  accounts: members.Members,
  caller_id: Str,
  code: Str,
  today: Date,
) -> Opened {
  claim (result is :not_working)
    == every key: LinkKey { not db.link_works(key, accounts, code, today) }
  claim every key: LinkKey {
    if db.link_works(key, accounts, code, today) {
      if caller_id == "" or caller_id == key.1 {
        result is :review(shown) and is_review_at(shown, db, key, today)
      } else {
        result is :sign_out_first
      }
    }
  }

  match db.follow_link(accounts, caller_id, code, today) {
    :not_working => :not_working
    :someone_elses => :sign_out_first
    :usable(linked) => {
      saved = linked.assignment.review
      :review(LinkedReview {
        version: LinkVersion { revision: saved.revision },
        reference: linked.assignment.reference,
        title: linked.assignment.title,
        standing: saved.standing(today),
        due: saved.due,
        days_left: saved.days_left(today),
        is_confirmed_today: saved.confirmed_on == today,
        today,
      })
    }
  }
}

spec fn is_review_at(shown: LinkedReview, db: State, key: LinkKey, today: Date) -> Bool {
  LinkedReview {
    version,
    reference,
    title,
    standing,
    due,
    days_left,
    is_confirmed_today,
    today: day,
  } = shown

  db.paper(key.0) is some(paper)
    and db.review_by(key.1, key.0) is some(saved)
    and reference == paper.reference
    and title == paper.title
    and version.revision == saved.revision
    and due == saved.due
    and standing == saved.standing(today)
    and days_left == saved.days_left(today)
    and is_confirmed_today == (saved.confirmed_on == today)
    and day == today
}

// Whether the caller held that link and had seen its review as it was, and nothing else has
// changed.
spec fn is_check_in_by(
  key: LinkKey,
  before: State,
  after: State,
  tx: Tx,
  code: Str,
  seen: Seen<LinkVersion>,
) -> Bool {
  before.link_works(key, tx.members, code, time.date(tx.now))
    and (tx.user_id == "" or tx.user_id == key.1)
    and before.review_by(key.1, key.0)?.revision == seen.value.revision
    and after.differs_only_in(before, (key.0, key.1))
}

// Confirms the date, or moves it if `due` is another.
export mutation promise(
  _user: User?,
  edit db: State,
  edit tx: Tx,
  code: Text,
  seen: Seen<LinkVersion>,
  due: Date,
  note: Note = "",
) by anyone {
  claim identical(tx.members, old tx.members)
  claim if succeeds {
    any key: LinkKey {
      is_check_in_by(key, old db, db, old tx, code, seen)
        and db.review_by(key.1, key.0) is some(saved)
        and saved.due == due
        and is_live(saved, time.date(tx.now))
    }
  }

  check_in(edit db, edit tx, code, seen, :promise(due), note)
}

export mutation withdraw(
  _user: User?,
  edit db: State,
  edit tx: Tx,
  code: Text,
  seen: Seen<LinkVersion>,
  note: Note = "",
) by anyone {
  claim identical(tx.members, old tx.members)
  claim if succeeds {
    any key: LinkKey {
      is_check_in_by(key, old db, db, old tx, code, seen)
        and db.review_by(key.1, key.0)?.stage == :withdrawn
    }
  }

  check_in(edit db, edit tx, code, seen, :withdraw, note)
}

fn check_in(
  edit db: State,
  edit tx: Tx,
  code: Str,
  seen: Seen<LinkVersion>,
  step: Step,
  note: Note,
) {
  linked = db.linked(tx, code)
  seen.check_unchanged(LinkVersion { revision: linked.assignment.review.revision })
  db.take_step_by_link(edit tx, linked, step, note)
}

// A link's age is tested at each use. Removing it too keeps it from coming back if the clock does.
pub fn remove_expired(edit db: State, edit _tx: Tx, key: LinkKey) { db.remove_link(key) }
