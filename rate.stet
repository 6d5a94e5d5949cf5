// The fraction of one worker's time that a task gets.

// Slots are numbered by Ints, and a deadline can be two periods ahead, so a period has to leave
// room for that.
pub const max_period = 1_000_000_000_000_000_000

pub type Period = Int where 1 <= it <= max_period

// So many slots in every period. It's kept in lowest terms, so that 2/4 == 1/2.
pub type Rate { pub readonly slots: Int, pub readonly period: Int }
  where 1 <= slots <= period <= max_period

pub Rate is Equal

pub Rate is Shown {
  fn text(self) -> Text { "{@slots}/{@period}" }
}

pub type RateError = not_positive | more_than_one_worker | period_too_long

pub RateError is Shown {
  fn text(self) -> Text {
    match self {
      :not_positive => "a rate's slots and period must both be at least 1"
      :more_than_one_worker => "a rate can't be over 1, since a task uses one worker at a time"
      :period_too_long => "a rate's period can't be over {max_period} slots"
    }
  }
}

// Returns the rate of `slots` slots in every `period`.
pub fn Rate.new(slots: Int, period: Int) -> Rate fails RateError {
  claim succeeds == (1 <= slots <= period <= 1_000_000_000_000_000_000)
  claim if succeeds { result.slots * period == slots * result.period }

  if slots < 1 or period < 1 { fail :not_positive }
  if slots > period { fail :more_than_one_worker }
  if period > max_period { fail :period_too_long }

  common = slots.gcd(period)
  Rate { slots: slots / common, period: period / common }
}

internal fn Rate.is_below(self, other: Rate) -> Bool {
  i128(@slots) * other.period < i128(other.slots) * @period
}
