// When reviewers are reminded to check in.
import calls
import time { Date, days_between }
import server/backend { Tx, User }
import ./account
import ./review { Review }
import ./reviewer_mail
import ./state { State }

// A reviewer is reminded two days before their last day to check in, and again if they miss it.
const days_left_at_reminders = [2, -1]

// A reminder that was missed while the server was down is still due, and one that has been
// overtaken by a check-in or by an editor's reminder isn't.
fn is_due(saved: Review, reminded_on: Date?, today: Date) -> Bool {
  // Nobody is chased for a review that they've delivered or given up, or twice in a day.
  claim if result { saved.stage is :awaited and reminded_on != today }

  heard_on = saved.confirmed_on else saved.started_on()
  last_contact = max(heard_on, reminded_on else heard_on)
  days_left = saved.days_left(today)
  days_left_then = days_left + days_between(last_contact, today)
  saved.stage is :awaited and days_left_at_reminders.any(mark => days_left <= mark < days_left_then)
}

pub fn remind_those_due(edit db: State, edit tx: Tx) {
  today = time.date(tx.now)
  for (key, saved, reminded_on) in db.open_reviews() {
    if is_due(saved, reminded_on, today) and account.is_active(tx, key.1) {
      remind(edit db, edit tx, key.0, key.1)
    }
  }
}

// An editor's own reminder, for a reviewer who isn't being counted.
export mutation send(
  user: User,
  edit db: State,
  edit tx: Tx,
  manuscript_id: Text,
  reviewer_id: Text,
) {
  (handled, today) = (db.handled(user, manuscript_id), time.date(tx.now))
  if handled.manuscript.is_closed { fail calls.invalid("This manuscript has been closed.") }

  match db.review_of(handled, reviewer_id).standing(today) {
    :unconfirmed | :quiet | :lapsed => {}
    :promised => fail calls.invalid("They've checked in, so they don't need a reminder.")
    :received | :withdrawn | :released => fail calls.invalid("Their review is no longer awaited.")
  }

  if not account.is_active(tx, reviewer_id) {
    fail calls.invalid(
      "They get no mail, since they're disabled, or their invitation was cancelled."
    )
  }

  if db.last_reminder(handled, reviewer_id) == today {
    fail calls.invalid("They've already been reminded today.")
  }

  remind(edit db, edit tx, manuscript_id, reviewer_id)
}

fn remind(edit db: State, edit tx: Tx, manuscript_id: Str, reviewer_id: Str) {
  db.note_reminder((manuscript_id, reviewer_id), time.date(tx.now))
  reviewer_mail.queue(edit tx, manuscript_id, reviewer_id)
}
