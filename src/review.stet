// One reviewer's work on one manuscript, and whether it can be counted on. A Review doesn't say who
// the reviewer is, so nothing that's worked out from one can name them.
import time { Date, days_between }
import ../share/periods { first_check_in_days, fresh_days }

// A reviewer withdraws by their own choice, and is released by an editor's.
pub type Stage = awaited | received | withdrawn | released

// How often a reviewer confirmed or moved their date, on the last day that they did either.
pub data Tally { on: Date, count: Size }

pub data Review {
  due: Date,
  agreed_on: Date,
  reopened_on: Date? = none,   // The last day on which it started again, as its paper was reopened.
  confirmed_on: Date? = none,  // The last day on which the reviewer stood by `due`.
  stage: Stage = :awaited,
  revision: Int = 0,     // This goes up with each step, so that a screen that's behind is noticed.
  tally: Tally? = none,  // Only a check-in changes this, so starting again doesn't reset it.
}
  // Otherwise asking someone again would bring back a promise that they'd given up.
  where stage is :awaited | :received or confirmed_on is none

// Where a review stands on a given day. Time alone changes this, so it's never saved.
pub type Standing = received | promised | unconfirmed | quiet | lapsed | withdrawn | released

pub fn Review.standing(self, today: Date) -> Standing {
  claim (result is :promised) == is_live(self, today)
  claim (result is :unconfirmed) == is_new(self, today)
  claim (result is :received) == (@stage is :received)

  match @stage {
    :received => :received
    :withdrawn => :withdrawn
    :released => :released
    :awaited if @due < today => :lapsed
    :awaited if @days_left(today) < 0 => :quiet
    :awaited => if @confirmed_on is none { :unconfirmed } else { :promised }
  }
}

// The day from which the reviewer's first check-in is awaited.
pub fn Review.started_on(self) -> Date { @reopened_on else @agreed_on }

pub fn Review.check_ins_today(self, today: Date) -> Size {
  if @tally is some(tally) and tally.on == today { tally.count } else { 0 }
}

// The days until the reviewer has to check in. It's 0 on the last day, and negative after that.
pub fn Review.days_left(self, today: Date) -> Int {
  days_until_quiet = match @confirmed_on {
    some(confirmed_on) => fresh_days - days_between(confirmed_on, today)
    none => first_check_in_days - days_between(@started_on(), today)
  }

  min(days_until_quiet, days_between(today, @due))
}

// The brief's "live promise", written apart from the code so that claims can hold the code to it.
pub spec fn is_live(review: Review, today: Date) -> Bool {
  review.stage is :awaited
    and review.due >= today
    and review.confirmed_on is some(confirmed_on)
    and days_between(confirmed_on, today) <= 14
}

// A reviewer who still has time for their first check-in since they were added, or since the paper
// was reopened. They hold a place, but give no date.
pub spec fn is_new(review: Review, today: Date) -> Bool {
  review.stage is :awaited
    and review.due >= today
    and review.confirmed_on is none
    and days_between(review.reopened_on else review.agreed_on, today) <= 7
}
