// Tells at once whether there's room, unless it's within a hair of running out. An estimate knows
// how far out it can be, so it's never wrong, only unsure.

import ./rate { Period }
import ./ticks { Ticks, tick_size, ticks_per_slot }

// A worker is cut into 2^90 parts. That takes two divisions by this, since one would overflow.
const half_scale = 1 << 45

const scale: i128 = i128(half_scale) * half_scale

// A number of workers, from `low` to `low + error` parts. If a sum overflows, as it would at 2^37
// workers, the error is none and nothing is known.
pub type Estimate { low: i128, error: Size?, amount: ProofOnly<Ticks> }
  claim if @error is some(error) {
    @low * ticks_per_slot() <= @amount.count * scale <= (@low + error) * ticks_per_slot()
  }

// The exact amount that it stands for.
pub spec fn Estimate.ticks(self) -> Int { @amount.count }

// So many slots in every period.
pub fn Estimate.of(slots: Int, period: Period) -> Estimate {
  claim result.ticks() == slots * tick_size(period)

  amount: ProofOnly<Ticks> = proof_only(Ticks { count: slots * tick_size(period) })
  scaled = i128(slots) * half_scale
  (upper, rest) = (scaled.floor_div(period), scaled.floor_mod(period))
  lower = rest * half_scale / period
  low = upper.checked_mul(half_scale)?.checked_add(lower) else return Estimate.unknown(amount)
  error = Size(rest != 0)

  // The two divisions make one long division, so `low` is the quotient rounded down.
  proof bounds_hold_in_ticks(slots, period, low, low + error)
  Estimate { low, error, amount }
}

proof fn bounds_hold_in_ticks(slots: Int, period: Period, low: Int, high: Int) {
  require low * period <= slots * scale <= high * period
  claim low * ticks_per_slot() <= slots * tick_size(period) * scale <= high * ticks_per_slot()
}

pub fn Estimate.unknown(amount: ProofOnly<Ticks>) -> Estimate {
  Estimate { low: 0, error: none, amount }
}

pub fn Estimate.plus(self, other: Estimate) -> Estimate {
  claim result.ticks() == @ticks() + other.ticks()

  amount: ProofOnly<Ticks> = proof_only(Ticks { count: @ticks() + other.ticks() })
  if @error is some(a) and other.error is some(b) and @low.checked_add(other.low) is some(low) {
    return Estimate { low, error: Size.of(a + b), amount }
  }

  Estimate.unknown(amount)
}

pub fn Estimate.min(self, other: Estimate) -> Estimate {
  claim result.ticks() == min(@ticks(), other.ticks())

  amount: ProofOnly<Ticks> = proof_only(Ticks { count: min(@ticks(), other.ticks()) })
  if @error is some(a) and other.error is some(b) {
    return Estimate {
      low: min(@low, other.low),
      error: if @low < other.low { a } else { b },
      amount,
    }
  }

  Estimate.unknown(amount)
}

// Returns none if it's too close to tell.
pub fn Estimate.is_negative(self) -> Bool? {
  claim if result is some(answer) { answer == (@ticks() < 0) }

  error = try @error
  if @low >= 0 { false } else if @low + error < 0 { true } else { none }
}

// Returns none if they're too close to tell.
pub fn Estimate.is_below(self, other: Estimate) -> Bool? {
  claim if result is some(answer) { answer == (@ticks() < other.ticks()) }

  @plus(other.negated()).is_negative()
}

fn Estimate.negated(self) -> Estimate {
  claim result.ticks() == -@ticks()

  amount: ProofOnly<Ticks> = proof_only(Ticks { count: -@ticks() })
  if @error is some(error) and i128(-error).checked_sub(@low) is some(low) {
    return Estimate { low, error, amount }
  }

  Estimate.unknown(amount)
}
