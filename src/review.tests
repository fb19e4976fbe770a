import ./helpers { march, promise }

test "a promise counts through its date, and lapses the day after" {
  expect promise(10, confirmed_on: 1).standing(march(10)) is :promised
  expect promise(10, confirmed_on: 9).standing(march(11)) is :lapsed
}

test "a check-in counts for 14 days, and then the reviewer has gone quiet" {
  expect promise(30, confirmed_on: 2).standing(march(16)) is :promised
  expect promise(30, confirmed_on: 2).standing(march(17)) is :quiet
}

test "a new reviewer has 7 days for their first check-in, unless they're due sooner" {
  agreed = Review { due: march(30), agreed_on: march(1) }
  expect agreed.standing(march(each(1, 8))) is :unconfirmed
  expect agreed.standing(march(9)) is :quiet
  expect Review { ..agreed, due: march(3) }.standing(march(4)) is :lapsed
}

test "a review that's no longer awaited stands the same on any day" {
  (fresh, today) = (promise(10, confirmed_on: 1), march(each(1, 99)))
  expect Review { ..fresh, stage: :received }.standing(today) is :received
  expect Review { ..fresh, stage: :withdrawn, confirmed_on: none }.standing(today) is :withdrawn
  expect Review { ..fresh, stage: :released, confirmed_on: none }.standing(today) is :released
}

expect promise(30, confirmed_on: 2).days_left(march(10)) == 6
expect promise(12, confirmed_on: 2).days_left(march(10)) == 2
