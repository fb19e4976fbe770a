// A reviewer's own reviews, and checking in on them.
import calls { Seen }
import time { Date }
import server/backend { Now, Tx, User }
import ./history { Event }
import ./review { is_live, Standing }
import ./state { Assignment, State }
import ./steps { Step }

pub type Note = state.Note

// A review as its reviewer saw it. An old screen could otherwise confirm a date that they've moved.
pub data OwnVersion { manuscript_id: Text, revision: Int }

pub data OwnReview {
  version: OwnVersion,
  reference: Text,
  title: Text,
  is_closed: Bool,
  standing: Standing,
  due: Date,
  reopened_on: Date?,
  confirmed_on: Date?,
  days_left: Int,
  events: List<Event>,
}

// `awaited` is in order of date, and `finished` has the newest manuscript first.
pub data Workload { today: Date, awaited: List<OwnReview> = [], finished: List<OwnReview> = [] }

export query mine(user: User, db: State, now: Now) -> Workload {
  today = time.date(now)
  Workload(
    today,
    db.all_assignments(user).map(assignment => OwnReview(db, user, assignment, today)),
  )
}

pub fn OwnReview.new(db: State, user: User, assignment: Assignment, today: Date) -> OwnReview {
  saved = assignment.review
  OwnReview {
    version: OwnVersion { manuscript_id: assignment.manuscript_id, revision: saved.revision },
    reference: assignment.reference,
    title: assignment.title,
    is_closed: assignment.is_closed,
    standing: saved.standing(today),
    due: saved.due,
    reopened_on: saved.reopened_on,
    confirmed_on: saved.confirmed_on,
    days_left: saved.days_left(today),
    events: history.of_review(db, user, assignment.manuscript_id, user.id).reversed(),
  }
}

fn Workload.new(today: Date, take reviews: List<OwnReview>) -> Workload {
  var workload = Workload { today }
  for shown in take reviews {
    if shown.is_closed or shown.standing is :received | :withdrawn | :released {
      workload.finished.push(shown)
    } else {
      workload.awaited.push(shown)
    }
  }

  workload.awaited.sort_by(it => it.due)
  workload.finished.reverse()
  workload
}

// Confirms the date, or moves it if `due` is another.
export mutation promise(
  user: User,
  edit db: State,
  edit tx: Tx,
  seen: Seen<OwnVersion>,
  due: Date,
  note: Note = "",
) {
  // A reviewer who is told that it worked is being counted, on that paper and for that date.
  claim if succeeds {
    db.review_by(user.id, seen.value.manuscript_id) is some(saved)
      and saved.due == due
      and is_live(saved, time.date(tx.now))
  }

  check_in(user, edit db, edit tx, seen, :promise(due), note)
}

export mutation withdraw(
  user: User,
  edit db: State,
  edit tx: Tx,
  seen: Seen<OwnVersion>,
  note: Note = "",
) {
  claim if succeeds {
    db.review_by(user.id, seen.value.manuscript_id)?.stage == :withdrawn
  }

  check_in(user, edit db, edit tx, seen, :withdraw, note)
}

fn check_in(
  user: User,
  edit db: State,
  edit tx: Tx,
  seen: Seen<OwnVersion>,
  step: Step,
  note: Note,
) {
  manuscript_id = seen.value.manuscript_id
  revision = db.assignment(user, manuscript_id).review.revision
  seen.check_unchanged(OwnVersion { manuscript_id, revision })
  db.take_step(edit tx, manuscript_id, user.id, step, note: note)
}
