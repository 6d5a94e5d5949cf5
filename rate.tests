test "a rate is kept in lowest terms" {
  expect Rate(6, 14) == Rate(3, 7)
  expect "{Rate(6, 14)}" == "3/7"
  expect "{Rate(max_period, max_period)}" == "1/1"
}

test "a rate is more than nothing, and at most one worker" {
  expect Rate(each(0, -1, Int.min_value()), 7) fails :not_positive
  expect Rate(1, each(0, -7)) fails :not_positive
  expect Rate(-3, -7) fails :not_positive
  expect Rate(8, 7) fails :more_than_one_worker
}

test "a period has to leave room for its deadlines" {
  expect Rate(1, max_period) succeeds
  expect Rate(1, max_period + 1) fails :period_too_long
}
