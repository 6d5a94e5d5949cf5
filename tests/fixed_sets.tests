// Sets of tasks that leave the workers no idle time at all, which is when a wrong pick shows.

import pfair { Rate }
import random
import ./watch { Watch }

fn run_set(workers: Size, rates: [Rate], slots: Int) {
  var watch = Watch(workers)
  for rate in rates { _ = watch.add(rate) }
  for _ in 0..slots { expect not watch.step().has(none) }
}

// Returns each multiset of `sizes` that adds up to `total`.
fn ways_to_fill(total: Int, sizes: [Int]) -> List<List<Int>> {
  if total == 0 { return [[]] }

  var ways = List<List<Int>>()
  for i, size in sizes {
    if size > total { continue }
    for rest in ways_to_fill(total - size, sizes[i..]) { ways.push(rest + [size]) }
  }

  ways
}

fn run_every_set(workers: Size, period: Int) {
  for way in ways_to_fill(workers * period, List.filled_by(period, i => i + 1)) {
    run_set(workers, way.map(slots => Rate(slots, period)), period)
  }
}

// After one period every lag is 0 again, so the picks repeat from there.
test "every full set with a common period of up to 9 stays even, on up to 3 workers" {
  set_time_limit(120s)
  for workers in 1..=3 {
    for period in 1..=9 { run_every_set(workers, period) }
  }
}

// These are from Anderson and Srinivasan's "Mixed Pfair/ERfair scheduling of asynchronous periodic
// tasks". Each misses a deadline if a tie-breaker is dropped and the ties go the wrong way.
test "the sets that need the tie-breakers stay even, whichever tasks joined first" {
  (workers, first, second) = each(
    (4, List.filled(8, Rate(1, 3)), List.filled(3, Rate(4, 9))),
    (4, List.filled(5, Rate(5, 11)), List.filled(2, Rate(19, 22))),
    (4, List.filled(3, Rate(5, 7)), List.filled(2, Rate(13, 14))),
    (12, List.filled(3, Rate(8, 9)), List.filled(10, Rate(14, 15))),
    (17, List.filled(9, Rate(7, 9)), List.filled(12, Rate(5, 6))),
  )

  run_set(workers, first + second, 90)
  run_set(workers, second + first, 90)
}

test "a random full set stays even" (seed: u64) {
  var rng = random.new(seed)
  workers = 2 + rng.below(7)
  period = 2 + rng.below(119)

  // High rates are the hard ones, so half of the sets have hardly any others.
  least = if rng.below(2) == 0 { 1 } else { period / 2 }
  var rates = List<Rate>(), left = workers * period
  while left > 0 {
    slots = min(left, least + rng.below(period - least + 1))
    rates.push(Rate(slots, period))
    left -= slots
  }

  run_set(workers, rates, 2 * period)
}
