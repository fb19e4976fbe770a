// When a manuscript should have enough reviews in hand.
import time { Date }
import ./manuscript { ReviewCount }
import ./review { is_live, Review }

pub type Outlook = in_hand | expected(Date) | unknown

// If three more reviews are needed, this is the third earliest live promise.
pub fn outlook(needed: ReviewCount, reviews: [Review], today: Date) -> Outlook {
  claim is_outlook(result, needed, reviews, today)

  spec missing = needed - reviews.count(it => it.stage is :received)
  claim (result is :in_hand) == (missing <= 0)
  claim (result is :unknown) == (reviews.count(it => is_live(it, today)) < missing)

  // An author is never told a day that has gone, or one that nobody has promised.
  claim if result is :expected(day) {
    day >= today and reviews.any(it => it.stage is :awaited and it.due == day)
  }

  still_needed = needed - reviews.count(it => it.stage is :received)
  if still_needed <= 0 { return :in_hand }

  promises = reviews.filter(it => it.standing(today) is :promised).sorted_by(it => it.due)
  if promises.size < still_needed { return :unknown }

  day = promises[still_needed - 1].due
  proof counts_around(promises, still_needed - 1)
  proof counts_live(reviews, promises, today, it => it.due <= day)
  proof counts_live(reviews, promises, today, it => it.due < day)
  :expected(day)
}

// The brief's rule, written apart from the code.
pub spec fn is_outlook(
  shown: Outlook,
  needed: ReviewCount,
  reviews: [Review],
  today: Date,
) -> Bool {
  missing = needed - reviews.count(it => it.stage is :received)
  match shown {
    :in_hand => missing <= 0
    :unknown => reviews.count(it => is_live(it, today)) < missing

    // Enough is promised by that day, and not by any earlier one.
    :expected(day) => reviews.count(it => is_live(it, today) and it.due <= day) >= missing
      and reviews.count(it => is_live(it, today) and it.due < day) < missing
  }
}

// Only one outlook fits a paper's reviews, whichever order they're in.
pub proof fn is_unique(
  x: Outlook,
  y: Outlook,
  needed: ReviewCount,
  reviews: [Review],
  reordered: [Review],
  today: Date,
) {
  require is_permutation(reviews, reordered)
  claim if is_outlook(x, needed, reviews, today) and is_outlook(y, needed, reordered, today) {
    identical(x, y)
  }

  prove is_outlook(y, needed, reordered, today) == is_outlook(y, needed, reviews, today)

  if x is :expected(first) and y is :expected(second) {
    prove if first < second {
      reviews.count(it => is_live(it, today) and it.due <= first)
        <= reviews.count(it => is_live(it, today) and it.due < second)
    }

    prove if second < first {
      reviews.count(it => is_live(it, today) and it.due <= second)
        <= reviews.count(it => is_live(it, today) and it.due < first)
    }
  }
}

proof fn counts_live(
  reviews: [Review],
  promises: [Review],
  today: Date,
  is_counted: fn(Review) -> Bool,
) {
  require is_permutation(promises, reviews.filter(it => is_live(it, today)))
  claim promises.count(is_counted) == reviews.count(it => is_live(it, today) and is_counted(it))
}

// In a list that's sorted by date, a review's place says how many are due by its date.
proof fn counts_around(sorted: [Review], at: Int) {
  require 0 <= at < sorted.size, every i in 1..sorted.size { sorted[i - 1].due <= sorted[i].due }
  claim sorted.count(it => it.due <= sorted[at].due) > at
  claim sorted.count(it => it.due < sorted[at].due) <= at

  day = sorted[at].due
  prove sorted[..at + 1].count(it => it.due <= day) == at + 1
  prove sorted[at..].count(it => it.due < day) == 0
  count_join(sorted[..at + 1], sorted[at + 1..], it => it.due <= day)
  count_join(sorted[..at], sorted[at..], it => it.due < day)
}
