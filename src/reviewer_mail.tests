import ./helpers { march }

type DayOfTheYear = Int where 1 <= it <= 366
type DaysOff = Int where -365 <= it <= 365

test "a mail never words two dates alike" (on: DayOfTheYear, off: DaysOff) {
  (today, due) = (march(on), march(on + off))
  for other in [-366, -365, -31, -1, 1, 31, 365, 366] {
    expect day_in_words(due, today) != day_in_words(march(on + off + other), today)
  }
}
