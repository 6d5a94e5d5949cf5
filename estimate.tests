import ./rate { Rate, max_period }

fn left_of(workers: Int, rates: [Rate]) -> Estimate {
  var left = Estimate.of(workers, 1)
  for rate in rates { left = left.plus(Estimate.of(-rate.slots, rate.period)) }
  left
}

test "an estimate can't tell a full worker from one that's a hair over" {
  expect left_of(1, [Rate(1, 3), Rate(2, 3)]).is_negative() is none
  expect left_of(1, [Rate(1, 4), Rate(3, 4)]).is_negative() == false
}

test "the least rate that there is shows among 100,000 others" {
  rates = List.filled(100_000, Rate(3, 100_000))
  expect left_of(3, rates + [Rate(1, max_period)]).is_negative() == true
  expect left_of(3, rates).plus(Estimate.of(1, max_period)).is_negative() == false
}

test "a rate and its opposite are too close to be called negative" (a: Period, b: Period) {
  rate = Rate(min(a, b), max(a, b))
  expect left_of(0, [rate]).is_negative() == true
  expect left_of(0, [rate]).plus(Estimate.of(rate.slots, rate.period)).is_negative() != true
}

test "the lower of two is negative if either is" {
  (short, spare) = (left_of(0, [Rate(1, 3)]), left_of(1, [Rate(1, 3)]))
  expect short.min(spare).is_negative() == true and spare.min(short).is_negative() == true
  expect spare.min(Estimate.of(0, 1)).is_negative() == false
}

test "nothing is known of a sum that overflows" {
  most = left_of(1 << 36, [])
  expect most.is_negative() == false and most.plus(most).is_negative() is none
  expect left_of(1 << 56, []).min(most).is_negative() is none
}

test "one is only below another if it surely is" {
  (third, half) = (Estimate.of(1, 3), Estimate.of(1, 2))
  expect third.is_below(half) == true and half.is_below(third) == false
  expect third.is_below(Estimate.of(2, 6)) is none
}
