// Exact amounts of the workers' time. Rates with unrelated periods soon add up to a fraction that
// no Int can hold, and rounding it would either overload the workers or turn away a task that fits.

part proofs/fraction

import big { Integer }
import ./rate { Rate }
import ./ticks { Ticks, compares_in_ticks, tick_size, ticks, ticks_per_slot }

// A number of workers, which is negative if a rate that's being tried doesn't fit. It's kept in
// lowest terms, so tasks that have left don't make it longer.
pub type Fraction { numerator: Integer, denominator: Integer, amount: ProofOnly<Ticks> }
  claim @denominator.value() > 0
  claim @numerator.value() * ticks_per_slot() == @amount.count * @denominator.value()

// The ticks that it amounts to in each slot.
pub spec fn Fraction.ticks(self) -> Int { @amount.count }

pub fn Fraction.new(workers: Size) -> Fraction {
  claim result.ticks() == workers * ticks_per_slot()

  Fraction {
    numerator: Integer.from_int(workers),
    denominator: Integer.from_int(1),
    amount: proof_only(Ticks { count: workers * ticks_per_slot() }),
  }
}

pub fn Fraction.is_negative(self) -> Bool {
  claim result == (@ticks() < 0)

  @numerator.compare(Integer.from_int(0)) < 0
}

pub fn Fraction.is_at_least(self, other: Fraction) -> Bool {
  claim result == (@ticks() >= other.ticks())

  proof compares_in_ticks(
    @numerator.value(),
    @denominator.value(),
    @ticks(),
    other.numerator.value(),
    other.denominator.value(),
    other.ticks(),
    ticks_per_slot(),
  )
  @numerator.mul(other.denominator).compare(other.numerator.mul(@denominator)) >= 0
}

pub fn Fraction.minus(self, rate: Rate) -> Fraction {
  claim result.ticks() == @ticks() - ticks(rate)

  @add(Integer.from_int(-rate.slots), rate)
}

pub fn Fraction.plus(self, rate: Rate) -> Fraction {
  claim result.ticks() == @ticks() + ticks(rate)

  @add(Integer.from_int(rate.slots), rate)
}

pub fn Fraction.plus_times(self, rate: Rate, times: Integer) -> Fraction {
  claim result.ticks() == @ticks() + times.value() * ticks(rate)

  @add(times.mul_int(rate.slots), rate)
}

// Adds whole workers, or takes them away if the count is negative. No factor can cancel.
pub fn Fraction.plus_workers(self, count: Int) -> Fraction {
  claim result.ticks() == @ticks() + count * ticks_per_slot()

  Fraction {
    numerator: @numerator.add(@denominator.mul_int(count)),
    denominator: @denominator,
    amount: proof_only(Ticks { count: @ticks() + count * ticks_per_slot() }),
  }
}

// Adds so many slots in each of the rate's periods. Only a factor that the two denominators share
// can cancel (Knuth, TAOCP 4.5.1), so this takes time in proportion to the fraction's length.
fn Fraction.add(self, slots: Integer, rate: Rate) -> Fraction {
  claim result.ticks() == @ticks() + slots.value() * tick_size(rate.period)

  (own_part, period_part, shared) = cancel(@denominator, rate.period)
  total = @numerator.mul_int(period_part).add(own_part.mul(slots))
  spec unreduced = @numerator.value() * rate.period + slots.value() * @denominator.value()
  (numerator, shared_part, _) = cancel(total, shared)
  denominator = own_part.mul_int(period_part * shared_part)
  spec count = @ticks() + slots.value() * tick_size(rate.period)
  proof cross_multiplies(
    numerator.value(),
    denominator.value(),
    unreduced,
    @denominator.value() * rate.period,
    count,
    ticks_per_slot(),
  )
  Fraction { numerator, denominator, amount: proof_only(Ticks { count }) }
}

// Divides both numbers by their greatest common divisor, and returns them, followed by that
// divisor.
fn cancel(large: Integer, small: Int) -> (Integer, Int, Int) {
  require small > 0
  claim result.2 > 0 and result.1 > 0
  claim result.0.value() * result.2 == large.value() and result.1 * result.2 == small

  division = divide(large, small)
  remainder = division.remainder.to_int() else never
  divisor = small.gcd(remainder)
  spec times = division.quotient.value() * (small / divisor) + remainder / divisor
  prove large.value() == times * divisor
  (divide(large, divisor).quotient, small / divisor, divisor)
}

fn divide(large: Integer, small: Int) -> big.Division {
  require small > 0

  large.div_rem_floor(Integer.from_int(small)) else never
}
