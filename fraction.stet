// Exact amounts of the workers' time. Rates with unrelated periods soon add up to a fraction that
// no Int can hold, and rounding it would either overload the workers or turn away a task that fits.
//
// Every function here returns a new fraction. Those whose names end in `reduced` give lowest terms,
// if they start from them, and the other sums may not.

part proofs/fraction

import big { Integer }
import ./gain { Gain }
import ./ticks { Ticks, ticks_per_slot }

// A number of workers, which may be negative.
pub type Fraction { numerator: Integer, denominator: Integer, amount: ProofOnly<Ticks> }
  claim @denominator.value() > 0
  claim @numerator.value() * ticks_per_slot() == @amount.count * @denominator.value()

// The ticks that it amounts to in each slot.
pub spec fn Fraction.ticks(self) -> Int { @amount.count }

pub fn Fraction.new(workers: Size) -> Fraction {
  claim result.ticks() == workers * ticks_per_slot()

  Fraction {
    numerator: Integer.from_int(workers),
    denominator: Integer.from_int(1),
    amount: proof_only(Ticks { count: workers * ticks_per_slot() }),
  }
}

pub fn Fraction.of(gain: Gain) -> Fraction {
  claim result.ticks() == gain.ticks()

  Fraction(0).plus_gain_reduced(gain)
}

fn Fraction.bits(self) -> Int { @denominator.magnitude.bit_length() }

// Whether working with it takes about as little time as with any fraction.
pub fn Fraction.is_short(self) -> Bool { @bits() <= 256 }

pub fn Fraction.is_negative(self) -> Bool {
  claim result == (@ticks() < 0)

  @numerator.compare(Integer.from_int(0)) < 0
}

pub fn Fraction.is_zero(self) -> Bool { @numerator.is_zero() }

// Lowest terms keep tasks that have left from making a sum longer. Only a factor of the period can
// cancel (Knuth, TAOCP 4.5.1), so this takes time in proportion to the fraction's length.
pub fn Fraction.plus_gain_reduced(self, gain: Gain) -> Fraction {
  claim result.ticks() == @ticks() + gain.ticks()

  (own_part, period_part) = cancel(@denominator, gain.period)
  total = @numerator.mul_int(period_part).add(own_part.mul(gain.slots))
  spec unreduced = @numerator.value() * gain.period + gain.slots.value() * @denominator.value()
  (numerator, period_left) = cancel(total, gain.period)
  denominator = own_part.mul_int(period_left)
  spec count = @ticks() + gain.ticks()
  proof cross_multiplies(
    numerator.value(),
    denominator.value(),
    unreduced,
    @denominator.value() * gain.period,
    count,
    ticks_per_slot(),
  )
  Fraction { numerator, denominator, amount: proof_only(Ticks { count }) }
}

// A few gains are added one at a time. Many are added in a single pass, which costs about as much
// as one gain for each 500 bits of the sum.
pub fn Fraction.plus_gains_reduced(self, gains: [Gain]) -> Fraction {
  claim result.ticks() == @ticks() + gains.sum(gain => gain.ticks())

  if gains.size > @bits() / 500 {
    return @plus_fraction_unreduced(unreduced_sum_of(gains)).reduced()
  }

  var sum = copy self
  for gain in gains { sum = sum.plus_gain_reduced(gain) }

  sum
}

// Adds up each half first, since numbers of like size are the quickest to multiply.
fn unreduced_sum_of(gains: [Gain]) -> Fraction {
  claim result.ticks() == gains.sum(gain => gain.ticks())
  decreases gains.size

  if gains.size <= 1 { return Fraction.of(gains.first() else return Fraction(0)) }

  half = gains.size / 2
  unreduced_sum_of(gains[..half]).plus_fraction_unreduced(unreduced_sum_of(gains[half..]))
}

// Cancelling a long sum would cost far more than adding, so only a short one is reduced.
pub fn Fraction.plus_fraction(self, other: Fraction) -> Fraction {
  claim result.ticks() == @ticks() + other.ticks()

  (own_part, other_part) = cancel_long(@denominator, other.denominator)
  sum = sum_over_common_denominator(self, other_part, other, own_part)
  if sum.is_short() or sum.is_zero() { sum.reduced() } else { sum }
}

fn Fraction.plus_fraction_unreduced(self, other: Fraction) -> Fraction {
  claim result.ticks() == @ticks() + other.ticks()

  sum_over_common_denominator(self, other.denominator, other, @denominator)
}

// Each fraction comes with the factor that takes its denominator to the common one.
fn sum_over_common_denominator(
  a: Fraction,
  a_factor: Integer,
  b: Fraction,
  b_factor: Integer,
) -> Fraction {
  proved require a_factor.value() > 0
  proved require a.denominator.value() * a_factor.value()
    == b.denominator.value() * b_factor.value()
  claim result.ticks() == a.ticks() + b.ticks()

  Fraction {
    numerator: a.numerator.mul(a_factor).add(b.numerator.mul(b_factor)),
    denominator: a.denominator.mul(a_factor),
    amount: proof_only(Ticks { count: a.ticks() + b.ticks() }),
  }
}

pub fn Fraction.min(self, other: Fraction) -> Fraction {
  claim result.ticks() == min(@ticks(), other.ticks())

  if @plus_fraction(other.negated()).is_negative() { self } else { other }
}

fn Fraction.negated(self) -> Fraction {
  claim result.ticks() == -@ticks()

  Fraction {
    numerator: @numerator.neg(),
    denominator: @denominator,
    amount: proof_only(Ticks { count: -@ticks() }),
  }
}

fn Fraction.reduced(self) -> Fraction {
  claim result.ticks() == @ticks()

  (numerator, denominator) = cancel_long(@numerator, @denominator)
  Fraction { numerator, denominator, amount: @amount }
}

// Divides both numbers by their greatest common divisor. `big` doesn't prove that it finds one, so
// that's checked.
fn cancel_long(a: Integer, b: Integer) -> (Integer, Integer) {
  proved require b.value() > 0
  claim result.1.value() > 0 and result.0.value() * b.value() == a.value() * result.1.value()

  divisor = a.magnitude.gcd(b.magnitude).to_integer()
  if a.div_rem_floor(divisor) is some(first)
      and b.div_rem_floor(divisor) is some(second)
      and first.remainder.is_zero()
      and second.remainder.is_zero() {
    return (first.quotient, second.quotient)
  }

  (a, b)
}

// The same when one of them is an Int.
fn cancel(large: Integer, small: Int) -> (Integer, Int) {
  require small > 0
  claim result.1 > 0 and small % result.1 == 0
  claim result.0.value() * small == large.value() * result.1

  division = divide(large, small)
  remainder = division.remainder.to_int() else never
  divisor = small.gcd(remainder)
  spec times = division.quotient.value() * (small / divisor) + remainder / divisor
  prove large.value() == times * divisor
  quotient = divide(large, divisor).quotient
  proof cancelling_keeps_ratio(large.value(), small, divisor, quotient.value(), small / divisor)
  (quotient, small / divisor)
}

fn divide(large: Integer, small: Int) -> big.Division {
  require small > 0

  large.div_rem_floor(Integer.from_int(small)) else never
}
