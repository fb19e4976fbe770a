// When a manuscript should have enough reviews in hand.
import time { Date }
import ./manuscript { ReviewCount }
import ./review { is_live, Review }

pub type Outlook = in_hand | expected(Date) | unknown

// If three more reviews are needed, this is the third earliest live promise.
pub fn outlook(needed: ReviewCount, reviews: [Review], today: Date) -> Outlook {
  spec missing = needed - reviews.count(it => it.stage is :received)
  claim (result is :in_hand) == (missing <= 0)
  claim (result is :unknown) == (reviews.count(it => is_live(it, today)) < missing)

  // Enough is promised by that day, and not by any earlier one.
  claim if result is :expected(day) {
    reviews.count(it => is_live(it, today) and it.due <= day) >= missing
      and reviews.count(it => is_live(it, today) and it.due < day) < missing
  }

  // An author is never told a day that has gone, or one that nobody has promised.
  claim if result is :expected(day) {
    day >= today and reviews.any(it => it.stage is :awaited and it.due == day)
  }

  still_needed = needed - reviews.count(it => it.stage is :received)
  if still_needed <= 0 { return :in_hand }

  promises = reviews.filter(it => it.standing(today) is :promised).sorted_by(it => it.due)
  if promises.size < still_needed { return :unknown }

  proof counts_around(promises, still_needed - 1)
  :expected(promises[still_needed - 1].due)
}

// In a list that's sorted by date, a review's place says how many are due by its date.
proof fn counts_around(sorted: [Review], at: Int) {
  require 0 <= at < sorted.size, every i in 1..sorted.size { sorted[i - 1].due <= sorted[i].due }
  claim sorted.count(it => it.due <= sorted[at].due) > at
  claim sorted.count(it => it.due < sorted[at].due) <= at

  day = sorted[at].due
  prove sorted[..at + 1].count(it => it.due <= day) == at + 1
  prove sorted[at..].count(it => it.due < day) == 0
  count_join(sorted[..at + 1], sorted[at + 1..], it => it.due <= day)
  count_join(sorted[..at], sorted[at..], it => it.due < day)
}
