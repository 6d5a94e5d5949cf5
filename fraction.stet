// Exact amounts of the workers' time. Rates with unrelated periods soon add up to a fraction that
// no Int can hold, and rounding it would either overload the workers or turn away a task that fits.

part proofs/fraction

import big { Integer }
import ./rate { Period }
import ./ticks { Ticks, tick_size, ticks_per_slot }

// A period, and so many slots in each.
pub type Term = MapEntry<Period, Integer>

pub spec fn ticks_of(terms: [Term]) -> Int {
  terms.sum(term => term.value.value() * tick_size(term.key))
}

// A number of workers, which may be negative.
pub type Fraction { numerator: Integer, denominator: Integer, amount: ProofOnly<Ticks> }
  claim @denominator.value() > 0
  claim @numerator.value() * ticks_per_slot() == @amount.count * @denominator.value()

// The ticks that it amounts to in each slot.
pub spec fn Fraction.ticks(self) -> Int { @amount.count }

pub fn Fraction.new(workers: Size) -> Fraction {
  claim result.ticks() == workers * ticks_per_slot()

  Fraction {
    numerator: Integer.from_int(workers),
    denominator: Integer.from_int(1),
    amount: proof_only(Ticks { count: workers * ticks_per_slot() }),
  }
}

fn Fraction.bits(self) -> Int { @denominator.magnitude.bit_length() }

// Whether working with it takes about as little time as with any fraction.
pub fn Fraction.is_short(self) -> Bool { @bits() <= 256 }

pub fn Fraction.is_negative(self) -> Bool {
  claim result == (@ticks() < 0)

  @numerator.compare(Integer.from_int(0)) < 0
}

// Adds so many slots in every period. It stays in lowest terms, so tasks that have left don't make
// it longer. Only a factor of the period can cancel (Knuth, TAOCP 4.5.1), so this takes time in
// proportion to the fraction's length.
pub fn Fraction.add(self, slots: Integer, period: Period) -> Fraction {
  claim result.ticks() == @ticks() + slots.value() * tick_size(period)

  (own_part, period_part, _) = cancel(@denominator, period)
  total = @numerator.mul_int(period_part).add(own_part.mul(slots))
  spec unreduced = @numerator.value() * period + slots.value() * @denominator.value()
  (numerator, period_left, _) = cancel(total, period)
  denominator = own_part.mul_int(period_left)
  spec count = @ticks() + slots.value() * tick_size(period)
  proof cross_multiplies(
    numerator.value(),
    denominator.value(),
    unreduced,
    @denominator.value() * period,
    count,
    ticks_per_slot(),
  )
  Fraction { numerator, denominator, amount: proof_only(Ticks { count }) }
}

// Cancelling a long sum would cost far more than adding, so only a short one is reduced.
pub fn Fraction.plus(self, other: Fraction) -> Fraction {
  claim result.ticks() == @ticks() + other.ticks()

  (own_part, other_part) = cancel_long(@denominator, other.denominator)
  sum = @add_scaled(other_part, other, own_part)
  if sum.is_short() or sum.numerator.is_zero() { sum.reduced() } else { sum }
}

pub fn Fraction.min(self, other: Fraction) -> Fraction {
  claim result.ticks() == min(@ticks(), other.ticks())

  if @plus(other.negated()).is_negative() { self } else { other }
}

fn Fraction.negated(self) -> Fraction {
  claim result.ticks() == -@ticks()

  Fraction {
    numerator: @numerator.neg(),
    denominator: @denominator,
    amount: proof_only(Ticks { count: -@ticks() }),
  }
}

// A few terms are added one at a time. Many are added in a single pass, which costs about as much
// as one term for each 500 bits of the sum.
pub fn Fraction.add_all(self, terms: [Term]) -> Fraction {
  claim result.ticks() == @ticks() + ticks_of(terms)

  if terms.size > @bits() / 500 { return @cross_add(sum_of(terms)).reduced() }

  var sum = copy self
  for term in terms { sum = sum.add(term.value, term.key) }

  sum
}

// Adds up each half first, since numbers of like size are the quickest to multiply.
fn sum_of(terms: [Term]) -> Fraction {
  claim result.ticks() == ticks_of(terms)
  decreases terms.size

  if terms.size <= 1 {
    term = terms.first() else return Fraction(0)
    return Fraction(0).add(term.value, term.key)
  }

  half = terms.size / 2
  sum_of(terms[..half]).cross_add(sum_of(terms[half..]))
}

fn Fraction.cross_add(self, other: Fraction) -> Fraction {
  claim result.ticks() == @ticks() + other.ticks()

  @add_scaled(other.denominator, other, @denominator)
}

// Adds two fractions, given factors that make their denominators equal.
fn Fraction.add_scaled(self, factor: Integer, other: Fraction, other_factor: Integer) -> Fraction {
  proved require factor.value() > 0
  proved require @denominator.value() * factor.value()
    == other.denominator.value() * other_factor.value()
  claim result.ticks() == @ticks() + other.ticks()

  Fraction {
    numerator: @numerator.mul(factor).add(other.numerator.mul(other_factor)),
    denominator: @denominator.mul(factor),
    amount: proof_only(Ticks { count: @ticks() + other.ticks() }),
  }
}

fn Fraction.reduced(self) -> Fraction {
  claim result.ticks() == @ticks()

  (numerator, denominator) = cancel_long(@numerator, @denominator)
  Fraction { numerator, denominator, amount: @amount }
}

// Divides both numbers by their greatest common divisor. `big` doesn't prove that it finds one, so
// that's checked.
fn cancel_long(a: Integer, b: Integer) -> (Integer, Integer) {
  proved require b.value() > 0
  claim result.1.value() > 0 and result.0.value() * b.value() == a.value() * result.1.value()

  divisor = a.magnitude.gcd(b.magnitude).to_integer()
  if a.div_rem_floor(divisor) is some(first)
      and b.div_rem_floor(divisor) is some(second)
      and first.remainder.is_zero()
      and second.remainder.is_zero() {
    return (first.quotient, second.quotient)
  }

  (a, b)
}

// The same when one of them is an Int. It returns the divisor too.
fn cancel(large: Integer, small: Int) -> (Integer, Int, Int) {
  require small > 0
  claim result.2 > 0 and result.1 > 0
  claim result.0.value() * result.2 == large.value() and result.1 * result.2 == small

  division = divide(large, small)
  remainder = division.remainder.to_int() else never
  divisor = small.gcd(remainder)
  spec times = division.quotient.value() * (small / divisor) + remainder / divisor
  prove large.value() == times * divisor
  (divide(large, divisor).quotient, small / divisor, divisor)
}

fn divide(large: Integer, small: Int) -> big.Division {
  require small > 0

  large.div_rem_floor(Integer.from_int(small)) else never
}
