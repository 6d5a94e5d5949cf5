// The part of the workers' time that nobody holds. Rates with unrelated periods soon add up to a
// fraction that no Int can hold, and rounding it would either overload the workers or turn away a
// task that fits.

part proofs/spare

import big { Integer }
import ./rate { Rate }
import ./ticks { is_whole, ticks }

// A number of workers. It's kept in lowest terms, so tasks that have left don't make it longer.
pub type Spare { pub readonly numerator: Integer, pub readonly denominator: Integer }
  claim @numerator.value() >= 0 and @denominator.value() > 0

// Whether it's exactly `count` ticks in each slot.
pub spec fn Spare.amounts_to(self, count: Int, scale: Int) -> Bool {
  scale > 0 and @numerator.value() * scale == count * @denominator.value()
}

pub fn Spare.new(workers: Size) -> Spare {
  claim result.numerator.value() == workers and result.denominator.value() == 1

  Spare { numerator: Integer.from_int(workers), denominator: Integer.from_int(1) }
}

pub fn Spare.covers(self, rate: Rate) -> Bool {
  claim result == (@numerator.value() * rate.period >= @denominator.value() * rate.slots)

  @numerator.mul_int(rate.period).compare(@denominator.mul_int(rate.slots)) >= 0
}

// Returns what's left once `rate` is taken, or none if there isn't that much.
pub fn Spare.minus(self, rate: Rate) -> Spare? {
  claim (result is not none) == @covers(rate)
  claim if result is some(left) { is_sum(left, self, -rate.slots, rate.period) }

  if @covers(rate) { @add(-rate.slots, rate.period) } else { none }
}

pub fn Spare.plus(self, rate: Rate) -> Spare {
  claim is_sum(result, self, rate.slots, rate.period)

  @add(rate.slots, rate.period)
}

// Whether `sum` is exactly `spare + slots/period`.
pub spec fn is_sum(sum: Spare, spare: Spare, slots: Int, period: Int) -> Bool {
  sum.numerator.value() * (spare.denominator.value() * period)
    == (spare.numerator.value() * period + slots * spare.denominator.value())
      * sum.denominator.value()
}

// Only a factor that the two denominators share can cancel (Knuth, TAOCP 4.5.1), so this takes time
// in proportion to the fraction's length.
fn Spare.add(self, slots: Int, period: Int) -> Spare {
  require period > 0
  proved require @numerator.value() * period + slots * @denominator.value() >= 0
  claim is_sum(result, self, slots, period)

  (own_part, period_part, shared) = cancel(@denominator, period)
  total = @numerator.mul_int(period_part).add(own_part.mul_int(slots))
  prove total.value() * shared == @numerator.value() * period + slots * @denominator.value()
  (numerator, shared_part, _) = cancel(total, shared)
  Spare { numerator, denominator: own_part.mul_int(period_part * shared_part) }
}

// Divides both numbers by their greatest common divisor, and returns them, followed by that
// divisor.
fn cancel(large: Integer, small: Int) -> (Integer, Int, Int) {
  require small > 0
  claim result.2 > 0 and result.1 > 0
  claim result.0.value() * result.2 == large.value() and result.1 * result.2 == small

  division = divide(large, small)
  remainder = division.remainder.to_int() else never
  divisor = small.gcd(remainder)
  spec times = division.quotient.value() * (small / divisor) + remainder / divisor
  prove large.value() == times * divisor
  (divide(large, divisor).quotient, small / divisor, divisor)
}

fn divide(large: Integer, small: Int) -> big.Division {
  require small > 0

  large.div_rem_floor(Integer.from_int(small)) else never
}
