// The things that can happen to a review, and what each does to it.
import calls
import time { Date, days_between }
import ../share/periods { furthest_days }
import ./review { is_live, Review, Tally }

// A history is never shortened, and a paper's screen loads all of it.
const max_check_ins_a_day = 10

// Only the reviewer promises or withdraws. An editor takes the other steps.
pub type Step = agree(Date) | promise(Date) | withdraw | receive | undo_receive | release | reopen

// `saved` is none for someone who hasn't been on this manuscript.
pub fn apply(saved: Review?, step: Step, today: Date) -> Review {
  claim succeeds == is_possible(step, saved, today)
  claim if succeeds { describes(step, saved, result, today) }

  // A reviewer whose review is awaited can always check in on a new day, however long they've been
  // quiet, and however often they did before.
  claim if step is :promise(due) and saved?.stage == :awaited and saved?.tally?.on != today {
    succeeds == (due >= today and days_between(today, due) <= 365)
  }

  // A check-in counts at once, for the date that was given.
  claim if succeeds and step is :promise(due) { result.due == due and is_live(result, today) }

  match (saved, step) {
    (none, :agree(due)) => agree(due, today)
    (none, _) => fail calls.not_found()
    (some(before), _) => Review { ..advance(before, step, today), revision: before.revision + 1 }
  }
}

fn advance(before: Review, step: Step, today: Date) -> Review {
  match (before.stage, step) {
    (:withdrawn | :released, :agree(due)) => Review { ..agree(due, today), tally: before.tally }
    (_, :agree(_)) => fail calls.invalid("They're already a reviewer here.", field: "reviewer_id")
    (:awaited, :promise(due)) => {
      count = before.check_ins_today(today)
      if count >= max_check_ins_a_day {
        fail calls.invalid(
          "You've checked in on this manuscript {max_check_ins_a_day} times today. Try again tomorrow."
        )
      }

      check_date(due, today)
      Review { ..before, due, confirmed_on: today, tally: Tally { on: today, count: count + 1 } }
    }
    (:awaited, :withdraw) => Review { ..before, stage: :withdrawn, confirmed_on: none }
    (:awaited, :receive) => Review { ..before, stage: :received }
    (:awaited, :release) => Review { ..before, stage: :released, confirmed_on: none }
    (:awaited, :reopen) => Review { ..before, reopened_on: today, confirmed_on: none }
    (:received, :undo_receive) => Review { ..before, stage: :awaited }
    (:awaited, :undo_receive) => fail calls.invalid("This review hasn't been ticked off.")
    (:received, _) => fail calls.invalid("This review has already arrived.")
    (:withdrawn | :released, _) => fail calls.invalid("This review is no longer expected.")
  }
}

fn agree(due: Date, today: Date) -> Review {
  check_date(due, today)
  Review { due, agreed_on: today }
}

fn check_date(due: Date, today: Date) {
  if due < today {
    fail calls.invalid("That date has passed. Choose a new one.", field: "due")
  }

  if days_between(today, due) > furthest_days {
    fail calls.invalid("Choose a date within a year.", field: "due")
  }
}

// When a step has to be accepted. The rules on saved data would all hold if none ever were.
pub spec fn is_possible(step: Step, saved: Review?, today: Date) -> Bool {
  match step {
    :agree(due) =>
      saved?.stage is none | some(:withdrawn | :released) and 0 <= days_between(today, due) <= 365
    :promise(due) => saved is some(before)
      and before.stage is :awaited
      and before.check_ins_today(today) < 10
      and 0 <= days_between(today, due) <= 365
    :withdraw | :receive | :release | :reopen => saved?.stage == :awaited
    :undo_receive => saved?.stage == :received
  }
}

// What each step means. It's written apart from `apply`, so that the rules and a claim can check
// that.
pub fn describes(step: Step, was: Review?, now: Review, today: Date) -> Bool {
  is_agreed = step == :agree(now.due) and now.stage is :awaited and now.confirmed_on is none
  before = was else return is_agreed
  if now.revision <= before.revision { return false }

  keeps_promise = now.due == before.due and now.confirmed_on == before.confirmed_on
  match (before.stage, step, now.stage) {
    (:withdrawn | :released, _, _) => is_agreed
    (:awaited, :promise(due), :awaited) => now.due == due and now.confirmed_on == today
    (:awaited, :withdraw, :withdrawn) | (:awaited, :release, :released) => now.due == before.due
    (:awaited, :receive, :received) | (:received, :undo_receive, :awaited) => keeps_promise
    (:awaited, :reopen, :awaited) => is_restart(before, now, today)
    else => false
  }
}

// Whether an awaited review has started again unconfirmed, as of today, and has kept its date.
pub fn is_restart(was: Review, now: Review, today: Date) -> Bool {
  was.stage is :awaited
    and now.stage is :awaited
    and now.due == was.due
    and now.confirmed_on is none
    and now.reopened_on == today
}
