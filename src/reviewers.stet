// What an editor sees of a manuscript's reviewers, and does about them.
import calls { Seen }
import time { Date }
import server/backend { Now, Tx, User }
import server/members
import ./account
import ./progress { is_progress, Progress }
import ./review { Stage, Standing }
import ./reviewer_mail
import ./state { database, Handled, State }
import ./steps { Step }

// A review as someone saw it when they decided about it. If it has changed since, they're told.
pub data Version { manuscript_id: Text, reviewer_id: Text, revision: Int }

pub data Reviewer {
  version: Version,
  name: Text,
  standing: Standing,
  due: Date,
  agreed_on: Date,
  reopened_on: Date?,
  confirmed_on: Date?,
  reminded_on: Date?,
}

pub data Panel { today: Date, progress: Progress, reviewers: List<Reviewer> }

export query panel(user: User, db: State, now: Now, manuscript_id: Text) -> Panel {
  claim succeeds == db.handles(user, manuscript_id)
  claim if succeeds {
    result.today == time.date(now)
      and db.paper(manuscript_id) is some(paper)
      and is_progress(
        result.progress,
        paper.reviews_needed,
        db.reviews_on(manuscript_id),
        time.date(now),
      )
  }

  (handled, today) = (db.handled(user, manuscript_id), time.date(now))
  Panel { today, progress: db.progress_of(handled, today), reviewers: listed(db, handled, today) }
}

// The reviews in hand come first, then the live promises from the earliest, and then the rest.
pub fn listed(db: State, handled: Handled, today: Date) -> List<Reviewer> {
  reviewers = db.reviewers_of(handled).map(((reviewer_id, saved)) => Reviewer {
    version: Version { manuscript_id: handled.id, reviewer_id, revision: saved.revision },
    name: account.name_of(db, reviewer_id),
    standing: saved.standing(today),
    due: saved.due,
    agreed_on: saved.agreed_on,
    reopened_on: saved.reopened_on,
    confirmed_on: saved.confirmed_on,
    reminded_on: db.last_reminder(handled, reviewer_id),
  })

  reviewers.sorted_by(reviewer => (Int(reviewer.standing), reviewer.due))
}

// How a reviewer's account stands. Only one whose review is awaited is said to be disabled, since
// the screen marks no others. Those who can't sign in still count until their time runs out, as a
// sudden change in the outlook would point at them.
pub type Contact = plain(address: Text) | disabled(address: Text) | cancelled

// Gives one for each of the paper's reviewers, by id.
export query contacts(user: User, manuscript_id: Text) -> Map<Text, Contact> {
  contacts_in(user, database.state(), database.members(), manuscript_id)
}

// A query that reads the accounts can't take the State, so the privacy proof calls this part of it.
pub fn contacts_in(
  user: User,
  db: State,
  accounts: members.Members,
  manuscript_id: Str,
) -> Map<Text, Contact> {
  reviewers = db.reviewers_of(db.handled(user, manuscript_id))
  Map.of(reviewers, ((id, saved)) => (id, Contact(accounts.get(id), saved.stage)))
}

fn Contact.new(found: members.Member?, stage: Stage) -> Contact {
  member = found else return :cancelled  // That's the only way in which an account goes.
  if member.disabled and stage is :awaited { :disabled(member.name) } else { :plain(member.name) }
}

// Records that someone has agreed to review by `due`. That counts once they confirm it.
export mutation add(
  user: User,
  edit db: State,
  edit tx: Tx,
  manuscript_id: Text,
  reviewer_id: Text,
  due: Date,
) {
  handled = db.handled(user, manuscript_id)
  if not account.is_active(tx, reviewer_id) {
    fail calls.invalid("That person can't sign in here any more.", field: "reviewer_id")
  }

  db.take_step(edit tx, handled.id, reviewer_id, :agree(due))
  reviewer_mail.queue(edit tx, handled.id, reviewer_id)
}

export mutation tick_off(user: User, edit db: State, edit tx: Tx, seen: Seen<Version>) {
  decide(user, edit db, edit tx, seen, :receive)
}

export mutation undo_tick(user: User, edit db: State, edit tx: Tx, seen: Seen<Version>) {
  decide(user, edit db, edit tx, seen, :undo_receive)
}

export mutation release(user: User, edit db: State, edit tx: Tx, seen: Seen<Version>) {
  decide(user, edit db, edit tx, seen, :release)
  reviewer_mail.queue(edit tx, seen.value.manuscript_id, seen.value.reviewer_id)
}

fn decide(user: User, edit db: State, edit tx: Tx, seen: Seen<Version>, step: Step) {
  Version { manuscript_id, reviewer_id, .. } = seen.value
  revision = db.review_of(db.handled(user, manuscript_id), reviewer_id).revision
  seen.check_unchanged(Version { manuscript_id, reviewer_id, revision })
  db.take_step(edit tx, manuscript_id, reviewer_id, step)
}
