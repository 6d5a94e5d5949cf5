// The part of the workers' time that nobody holds. Adding to a long fraction is slow, so that's put
// off until the estimate won't do. By then many of the terms may have cancelled out.

import big { Integer }
import ./estimate { Estimate }
import ./fraction { Fraction, ticks_of }
import ./gain { Gain }
import ./rate { Period }
import ./ticks { ticks_per_slot }

pub type Spare {
  estimate: Estimate,
  summed: Fraction,

  // The slots in each period that are yet to be added to that.
  put_off: Map<Period, Integer>,
}
  claim @estimate.ticks() == @summed.ticks() + ticks_of(@put_off.entry_list())

pub spec fn Spare.ticks(self) -> Int { @estimate.ticks() }

pub fn Spare.new(workers: Size) -> Spare {
  claim result.ticks() == workers * ticks_per_slot()

  Spare { estimate: Estimate.of(workers, 1), summed: Fraction(workers), put_off: Map() }
}

pub fn Spare.add(edit self, gain: Gain) {
  claim @ticks() == (old self).ticks() + gain.ticks()

  @estimate = @estimate.plus(gain.estimate)
  if @summed.is_short() {
    @summed = @summed.add(gain.slots, gain.period)
    return
  }

  earlier = @put_off.swap_remove(gain.period) else Integer.from_int(0)
  slots = earlier.add(gain.slots)
  if not slots.is_zero() { @put_off[gain.period] = slots }
}

// Estimates what would be spare with some more gains.
pub fn Spare.estimate_with(self, trial: [Gain]) -> Estimate {
  claim result.ticks() == @ticks() + trial.sum(gain => gain.ticks())

  var left = @estimate
  for gain in trial { left = left.plus(gain.estimate) }
  left
}

// The same, exactly. It adds up what was put off, and keeps that sum for next time.
pub fn Spare.exact_with(edit self, trial: [Gain]) -> Fraction {
  claim @ticks() == (old self).ticks()
  claim result.ticks() == @ticks() + trial.sum(gain => gain.ticks())

  @summed = @summed.add_all(@put_off.entry_list())
  @put_off = Map()
  var left = copy @summed
  for gain in trial { left = left.add(gain.slots, gain.period) }
  left
}

// Whether it would be negative with some more gains.
pub fn Spare.is_negative_with(edit self, trial: [Gain]) -> Bool {
  claim @ticks() == (old self).ticks()
  claim result == (@ticks() + trial.sum(gain => gain.ticks()) < 0)

  @estimate_with(trial).is_negative() else @exact_with(trial).is_negative()
}
