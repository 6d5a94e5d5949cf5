// One change in the workers' spare time.

import big { Integer }
import ./estimate { Estimate }
import ./rate { Period, Rate }
import ./ticks { Ticks, tick_size, ticks, ticks_per_slot }

// So many more slots in every period, or fewer if it's negative.
pub type Gain {
  pub readonly slots: Integer,
  pub readonly period: Period,
  pub readonly estimate: Estimate,
}
  claim @estimate.ticks() == @slots.value() * tick_size(@period)

pub spec fn Gain.ticks(self) -> Int { @estimate.ticks() }

pub fn Gain.new(slots: Int, period: Period) -> Gain {
  Gain { slots: Integer.from_int(slots), period, estimate: Estimate.of(slots, period) }
}

// For a gain that will only be added exactly.
pub fn Gain.without_estimate(take slots: Integer, period: Period) -> Gain {
  claim result.ticks() == slots.value() * tick_size(period)

  estimate = Estimate.unknown(proof_only(Ticks { count: slots.value() * tick_size(period) }))
  Gain { slots, period, estimate }
}

pub fn Gain.freeing(rate: Rate) -> Gain {
  claim result.ticks() == ticks(rate)

  Gain(rate.slots, rate.period)
}

pub fn Gain.taking(rate: Rate) -> Gain {
  claim result.ticks() == -ticks(rate)

  Gain(-rate.slots, rate.period)
}

pub fn Gain.is_loss(self) -> Bool {
  claim result == (@ticks() < 0)

  @slots.sign() < 0
}

pub fn Gain.plus(self, other: Gain) -> Gain {
  proved require other.period == @period
  claim result.ticks() == @ticks() + other.ticks()

  Gain { slots: @slots.add(other.slots), period: @period, estimate: @estimate.plus(other.estimate) }
}

pub fn Gain.of_workers(count: Int) -> Gain {
  claim result.ticks() == count * ticks_per_slot()

  Gain(count, 1)
}
