// How a task's change of rate waits for a period end, and then takes effect.

part of task

// A rate that a task will have from slot `starts_at` on.
pub data RateChange { rate: Rate, starts_at: Int } where 0 <= starts_at <= max_start

// Whether it's a raise, or else a cut that frees its room by `max_freed_at`.
pub spec fn RateChange.is_raise_or_timely_cut(self, from: Rate) -> Bool {
  ticks(@rate) >= ticks(from) or @starts_at <= max_freed_at
}

pub spec fn Task.is_period_end(self, slot: Int) -> Bool {
  slot >= @rate_since and (slot - @rate_since) % @rate.period == 0
}

pub spec fn Task.has_change_due(self, now: Int) -> Bool {
  @change is some(change) and change.starts_at <= now
}

// The rate that it's booked to have in this slot.
pub spec fn Task.rate_at(self, slot: Int) -> Rate { booked_rate(@rate, @change, slot) }

pub spec fn booked_rate(present: Rate, waiting: RateChange?, slot: Int) -> Rate {
  if waiting is some(change) and change.starts_at <= slot { change.rate } else { present }
}

// Whether it's what `before` becomes once any change that's due by `now` has taken effect.
pub spec fn Task.is_brought_up_to(self, before: Task, now: Int) -> Bool {
  if before.change is some(change) and change.starts_at <= now {
    @begins(change.rate, change.starts_at)
      and @joined_at == before.joined_at
      and @runs == before.runs
  } else {
    self == before
  }
}

// Returns its first period end that's no earlier than this slot.
internal fn Task.period_end_from(self, slot: Int) -> Int {
  require @rate_since <= slot <= max_freed_at
  claim slot <= result < slot + @rate.period and @is_period_end(result)

  slot + (@rate_since - slot).floor_mod(@rate.period)
}

// Replaces its waiting change. The release of its next piece stays as it is.
internal fn Task.wait_for(edit self, waiting: RateChange?) {
  proved require if waiting is some(change) {
    @is_period_end(change.starts_at)
      and @lag_at(change.starts_at) >= 0
      and change.is_raise_or_timely_cut(@rate)
  }

  claim @has_same_progress(old self) and @change == waiting
  claim @window.release == old @window.release

  @window = next_window(@rate, @rate_since, @runs_at_rate, waiting)
  @change = waiting
}

// By the slot of a change, the task has run every piece of its old rate, so its window is already
// the first of the new one.
internal fn Task.start_change(edit self) {
  proved require @change is some(due) and due.starts_at <= max_count and @is_even_at(due.starts_at)
  claim @is_brought_up_to(old self, max_count) and @window == old @window

  change = @change else never
  proof lag_is_whole(self, change.starts_at)
  self = Task {
    ..self,
    rate: change.rate,
    change: none,
    rate_since: change.starts_at,
    runs_at_rate: 0,
  }
}
