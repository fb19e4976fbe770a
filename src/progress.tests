import ./helpers { march, promise }

test "a new reviewer holds a place for a week, but gives no date" {
  reviews = [promise(20, 1), Review { due: march(20), agreed_on: march(1) }]
  in_time = Progress(2, reviews, march(8))
  expect in_time.verdict is :waiting and in_time.vacancies == 0 and in_time.outlook is :unknown
  too_late = Progress(2, reviews, march(9))
  expect too_late.verdict is :needs_reviewer and too_late.vacancies == 1
}

test "those who have lapsed, gone quiet or withdrawn each leave a vacancy" {
  withdrawn = Review { due: march(30), agreed_on: march(19), stage: :withdrawn }
  arrived = Review { ..promise(5, 1), stage: :received }
  reviews = [promise(19, 18), promise(30, 1), withdrawn, arrived, promise(30, 19)]
  expect Progress(5, reviews, march(20)) is Progress { received: 1, promised: 1, vacancies: 3, .. }
  expect Progress(2, reviews, march(20)) is Progress { verdict: :on_track, vacancies: 0, .. }
  expect Progress(1, reviews, march(20)) is Progress { verdict: :ready, vacancies: 0, .. }
}

test "one new reviewer holds only one of three empty places" {
  short = Progress(3, [Review { due: march(20), agreed_on: march(1) }], march(1))
  expect short is Progress { verdict: :needs_reviewer, vacancies: 2, .. }
}
