// How a review starts, and how its date is promised and moved.
part of state

fn promise_rules(before: State, after: State, edit tx: Tx) {
  today = time.date(tx.now)

  // A later day would hold a place, and keep the paper unflagged, for longer than a week.
  var kept = tx.keeps_rule(
    "a review starts unconfirmed, as of the day that it's added",
    after.reviews.all_changes(before.reviews, ((manuscript_id, _), was, now) => {
      saved = now else return true
      if was is some(earlier) and earlier.stage is :awaited | :received {
        return earlier.agreed_on == saved.agreed_on
          and (earlier.reopened_on == saved.reopened_on
            or is_reopened(before, after, manuscript_id))
      }

      saved.stage is :awaited
        and saved.confirmed_on is none
        and saved.agreed_on == today
        and saved.reopened_on is none
    }),
  )
  proved require kept

  kept = tx.keeps_rule(
    "only the reviewer makes a promise, and never in the past",
    after.reviews.all_changes(before.reviews, (key, was, now) => {
      saved = now else return true
      confirmed_on = saved.confirmed_on else return true
      is_as_before = was?.due == saved.due and was?.confirmed_on == confirmed_on
      is_as_before
        or (is_own(before, after, tx, key) and confirmed_on == today and saved.due >= today)
    }),
  )
  proved require kept

  kept = tx.keeps_rule(
    "a new date is from today to a year ahead",
    after.reviews.all_new_values(
      before.reviews,
      saved => saved.due,
      due => today <= due and time.days_between(today, due) <= 365,
    ),
  )
  proved require kept

  kept = tx.keeps_rule(
    "a reviewer checks in on a paper at most 10 times a day",
    after.reviews.all_changes(before.reviews, (_, was, now) => {
      saved = now else return true
      if was is some(earlier)
          and earlier.stage is :awaited
          and saved.stage is :awaited
          and saved.confirmed_on is not none {
        return earlier.check_ins_today(today) + 1 == saved.check_ins_today(today) <= 10
      }

      saved.tally == was?.tally
    }),
  )
  proved require kept
}
