import ./rate { Rate, max_period }

// Takes 1/(k × (k + 1)) of one worker for each k below the limit, which leaves 1/limit. The odd
// ones go first, so that the sum is long on the way.
fn left_by_series(limit: Int) -> Spare {
  var spare = Spare(1)
  for first in [1, 2] {
    for k in first..limit by 2 { spare.add(Gain.taking(Rate(1, k * (k + 1)))) }
  }

  spare
}

test "what was put off is added exactly" {
  var spare = left_by_series(2_000)
  expect spare.put_off.size > 1_000
  spare.add(Gain.taking(Rate(1, 2_000)))
  expect not spare.exact_with([]).is_negative() and spare.put_off.is_empty()
  spare.add(Gain.taking(Rate(1, max_period - 1)))
  spare.add(Gain.freeing(Rate(1, max_period)))
  expect spare.estimate.is_negative() is none and spare.exact_with([]).is_negative()
}

test "nothing is put off while the sum stays short" {
  var spare = Spare(1)
  for k in 1..2_000 { spare.add(Gain.taking(Rate(1, k * (k + 1)))) }
  expect spare.put_off.is_empty()
}

test "tasks that have come and gone leave nothing to add up" {
  var spare = left_by_series(500)
  before = spare.put_off.size
  for p in 0..100 { spare.add(Gain.taking(Rate(1, max_period - p))) }
  for p in 0..100 { spare.add(Gain.freeing(Rate(1, max_period - p))) }
  expect spare.put_off.size == before
}
