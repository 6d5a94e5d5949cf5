// A task's progress. Its changes of rate and its departure rule are parts of this module, since
// they use the same fields.

part rate_change, departure, proofs/task

import ./limits { max_count, max_freed_at, max_start, one_more }
import ./rate { Rate }
import ./ticks { tick_size, ticks, ticks_per_slot }
import ./window { Window, caught_up_after, could_have_run, due_after, lag }

pub type Task {
  pub readonly rate: Rate,
  pub readonly joined_at: Size,
  pub readonly runs: Size,

  // When its next piece may run, even if that's after its rate changes.
  pub readonly window: Window,

  // The change of rate that's waiting, if any.
  pub readonly change: RateChange?,

  // The slot at which its present rate began, and its runs since then.
  internal readonly rate_since: Size,
  internal readonly runs_at_rate: Size,
} where could_have_run(rate, runs_at_rate)
  claim if @change is some(change) and @lag_at(change.starts_at) == 0 {
    @window.is_after(change.rate, change.starts_at, 0)
  } else {
    @window.is_after(@rate, @rate_since, @runs_at_rate)
  }
  // A change waits for a period end, and no piece of the present rate is run from beyond it.
  claim if @change is some(change) {
    @is_period_end(change.starts_at) and @lag_at(change.starts_at) >= 0
  }
  claim if @change is some(change) { change.is_raise_or_timely_cut(@rate) }
  claim 0 <= @runs - @runs_at_rate <= @rate_since

pub Task is Equal

// How far it would be behind at this time, at its present rate and with no more runs.
pub spec fn Task.lag_at(self, time: Int) -> Int { lag(@rate, time - @rate_since, @runs_at_rate) }

// Its exact share by this time, in ticks. It had had just its share when its present rate began.
pub spec fn Task.share_at(self, time: Int) -> Int {
  (@runs - @runs_at_rate) * ticks_per_slot() + (time - @rate_since) * ticks(@rate)
}

// Whether the task is less than one slot from its exact share at this time.
pub spec fn Task.is_even_at(self, time: Int) -> Bool {
  @rate_since <= time and -@rate.period < @lag_at(time) < @rate.period
}

// Whether it has got just as far at the same rate. Only its waiting change may differ, and with
// that its window.
pub spec fn Task.has_same_progress(self, other: Task) -> Bool {
  @rate == other.rate
    and @joined_at == other.joined_at
    and @rate_since == other.rate_since
    and @runs == other.runs
    and @runs_at_rate == other.runs_at_rate
}

pub spec fn Task.is_one_run_past(self, before: Task) -> Bool {
  @rate == before.rate
    and @joined_at == before.joined_at
    and @rate_since == before.rate_since
    and @runs == before.runs + 1
    and @runs_at_rate == before.runs_at_rate + 1
    and @change == before.change
}

// Whether it has just begun at this rate, with no change waiting.
pub spec fn Task.begins(self, rate: Rate, slot: Int) -> Bool {
  @rate == rate and @rate_since == slot and @runs_at_rate == 0 and @change is none
}

// Whether it's what `before` becomes in the slot that ends at `now`. A change takes effect at its
// own slot, and until then waits as it was.
pub spec fn Task.is_slot_past(self, before: Task, has_run: Bool, now: Int) -> Bool {
  if before.change is some(change) and change.starts_at == now {
    @begins(change.rate, now)
      and @joined_at == before.joined_at
      and @runs == before.runs + Int(has_run)
  } else if has_run {
    @is_one_run_past(before)
  } else {
    self == before
  }
}

internal fn Task.new(rate: Rate, joined_at: Size) -> Task {
  claim result.begins(rate, joined_at) and result.joined_at == joined_at and result.runs == 0
  claim result.is_even_at(joined_at)

  window = Window.after(rate, joined_at, 0)
  Task { rate, joined_at, runs: 0, window, change: none, rate_since: joined_at, runs_at_rate: 0 }
}

internal fn Task.record_run(edit self) {
  proved require @window.release < max_count
  proved require if @change is some(change) { @window.release < change.starts_at }
  claim @is_one_run_past(old self)

  proof if @change is some(change) { lag_is_whole(self, change.starts_at) }

  // It has run at most once in each slot before the release, so its count can't overflow.
  prove @rate_since + @runs_at_rate <= @window.release

  @window = next_window(@rate, @rate_since, @runs_at_rate + 1, @change)
  @runs_at_rate += 1
  @runs = one_more(@runs)
}

fn next_window(rate: Rate, start: Size, runs: Size, waiting: RateChange?) -> Window {
  require could_have_run(rate, runs)
  claim if waiting is some(change) and lag(rate, change.starts_at - start, runs) <= 0 {
    result.is_after(change.rate, change.starts_at, 0)
  } else {
    result.is_after(rate, start, runs)
  }

  window = Window.after(rate, start, runs)
  if waiting is some(change) and window.release >= change.starts_at {
    Window.after(change.rate, change.starts_at, 0)
  } else {
    window
  }
}
