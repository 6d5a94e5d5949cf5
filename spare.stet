// The part of the workers' time that nobody holds. Adding to a long fraction is slow, so that's put
// off until the estimate won't do. By then many of the gains may have cancelled out.

import big { Integer }
import ./estimate { Estimate }
import ./fraction { Fraction }
import ./gain { Gain }
import ./rate { Period }
import ./ticks { tick_size, ticks_per_slot }

pub type Spare {
  estimate: Estimate,
  summed: Fraction,

  // The gains that are yet to be added to that, as the slots in each period. Keeping their
  // estimates too would make the map larger, and adding a task slower.
  put_off: Map<Period, Integer>,
}
  claim @estimate.ticks() == @summed.ticks() + ticks_of(@put_off.entry_list())

spec fn ticks_of(put_off: [MapEntry<Period, Integer>]) -> Int {
  put_off.sum(entry => entry.value.value() * tick_size(entry.key))
}

pub spec fn Spare.ticks(self) -> Int { @estimate.ticks() }

pub fn Spare.new(workers: Size) -> Spare {
  claim result.ticks() == workers * ticks_per_slot()

  Spare { estimate: Estimate.of(workers, 1), summed: Fraction(workers), put_off: Map() }
}

pub fn Spare.add(edit self, gain: Gain) {
  claim @ticks() == (old self).ticks() + gain.ticks()

  @estimate = @estimate.plus(gain.estimate)
  if @summed.is_short() {
    @summed = @summed.plus_gain_reduced(gain)
    return
  }

  earlier = @put_off.swap_remove(gain.period) else Integer.from_int(0)
  slots = earlier.add(gain.slots)
  spec size = tick_size(gain.period)
  prove slots.value() * size == earlier.value() * size + gain.ticks()
  if not slots.is_zero() { @put_off[gain.period] = slots }
}

// Estimates what would be spare with some more gains.
pub fn Spare.estimate_with(self, trial: [Gain]) -> Estimate {
  claim result.ticks() == @ticks() + trial.sum(gain => gain.ticks())

  var left = @estimate
  for gain in trial { left = left.plus(gain.estimate) }
  left
}

// The same, exactly. It adds up what was put off, and keeps that sum for next time.
pub fn Spare.exact_with(edit self, trial: [Gain]) -> Fraction {
  claim @ticks() == (old self).ticks()
  claim result.ticks() == @ticks() + trial.sum(gain => gain.ticks())

  gains = @put_off.map((period, slots) => Gain.without_estimate(slots, period))
  @summed = @summed.plus_gains_reduced(gains)
  @put_off = Map()
  var left = copy @summed
  for gain in trial { left = left.plus_gain_reduced(gain) }
  left
}

// Whether it would be negative with some more gains.
pub fn Spare.is_negative_with(edit self, trial: [Gain]) -> Bool {
  claim @ticks() == (old self).ticks()
  claim result == (@ticks() + trial.sum(gain => gain.ticks()) < 0)

  @estimate_with(trial).is_negative() else @exact_with(trial).is_negative()
}
