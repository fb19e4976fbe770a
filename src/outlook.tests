import ./helpers { march, promise }

test "if three more are needed, the outlook is the third earliest live promise" {
  reviews = [promise(25, 1), promise(9, 1), promise(28, 1), promise(12, 1)]
  expect outlook(3, reviews, march(2)) == :expected(march(25))

  // On the 10th, the earliest has lapsed. On the 13th, too few are left.
  expect outlook(3, reviews, march(10)) == :expected(march(28))
  expect outlook(3, reviews, march(13)) is :unknown
}

test "promises for the same day each count" {
  reviews = [promise(9, 1), promise(20, 1), promise(9, 1)]
  expect outlook(2, reviews, march(1)) == :expected(march(9))
}

test "a review in hand is one fewer to wait for, and isn't also a promise" {
  arrived = Review { ..promise(5, 1), stage: :received }
  expect outlook(2, [arrived, promise(9, 1), promise(20, 1)], march(1)) == :expected(march(9))
  expect outlook(2, [arrived], march(1)) is :unknown
  expect outlook(each(1, 2), [arrived, arrived], march(99)) is :in_hand
}

test "an early date from someone who has gone quiet doesn't bring the outlook forward" {
  expect outlook(1, [promise(21, 1), promise(30, 19)], march(20)) == :expected(march(30))
}

expect outlook(1, [], march(1)) is :unknown
