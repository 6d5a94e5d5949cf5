// Lets claims add up rates as whole numbers. They cut a slot into so many ticks that every rate is
// a whole number of them. The code never works that number out.

import ./rate { Period, Rate, max_period }

pub spec data Ticks { count: Int }

pub spec fn ticks_per_slot() -> Int {
  opaque

  claim result > 0

  factorial(max_period)
}

// The number of ticks in 1/period of a slot.
pub spec fn tick_size(period: Period) -> Int {
  opaque

  claim result > 0 and result * period == ticks_per_slot()

  factorial_without(max_period, period)
}

// The number of ticks that a rate takes from each slot.
pub spec fn ticks(rate: Rate) -> Int {
  claim result > 0 and result * rate.period == rate.slots * ticks_per_slot()

  rate.slots * tick_size(rate.period)
}

pub proof fn rates_compare_in_ticks(a: Rate, b: Rate) {
  claim a.is_below(b) == (ticks(a) < ticks(b))
}

spec fn factorial(n: Int) -> Int {
  opaque

  claim result > 0

  if n <= 0 { 1 } else { n * factorial(n - 1) }
}

spec fn factorial_without(n: Int, factor: Int) -> Int {
  opaque

  require 1 <= factor <= n
  claim result > 0 and result * factor == factorial(n)

  if n == factor { factorial(n - 1) } else { n * factorial_without(n - 1, factor) }
}
