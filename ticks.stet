// Lets claims add up rates as whole numbers. They cut a slot into `scale` ticks, where that's a
// multiple of every period concerned, so that each rate is a whole number of ticks in a slot.

import ./rate { Rate }

pub spec fn is_whole(rate: Rate, scale: Int) -> Bool { scale > 0 and scale % rate.period == 0 }

// The number of ticks in 1/period of a slot.
pub spec fn tick_size(rate: Rate, scale: Int) -> Int {
  opaque

  claim if is_whole(rate, scale) { result > 0 and result * rate.period == scale }

  scale / rate.period
}

// The number of ticks that a rate takes from each slot.
pub spec fn ticks(rate: Rate, scale: Int) -> Int {
  claim if is_whole(rate, scale) { result > 0 and result * rate.period == rate.slots * scale }

  rate.slots * tick_size(rate, scale)
}

// To make room for a new period, each tick is cut into that many.
pub proof fn stays_whole(rate: Rate, scale: Int, factor: Int) {
  require is_whole(rate, scale), factor > 0
  claim is_whole(rate, scale * factor)
  claim tick_size(rate, scale * factor) == factor * tick_size(rate, scale)
  claim ticks(rate, scale * factor) == factor * ticks(rate, scale)
}

pub proof fn becomes_whole(rate: Rate, scale: Int) {
  require scale > 0
  claim is_whole(rate, scale * rate.period) and tick_size(rate, scale * rate.period) == scale
}
