// A task's progress.

import ./limits { max_count, max_freed_at, max_start }
import ./rate { Rate }
import ./ticks { tick_size, ticks, ticks_per_slot }
import ./window { Window, caught_up_after, could_have_run, due_after, lag }

// A rate that a task will have from slot `starts_at` on.
pub data RateChange { rate: Rate, starts_at: Int } where 0 <= starts_at <= max_start

pub spec fn RateChange.frees_in_time(self, from: Rate) -> Bool {
  ticks(@rate) >= ticks(from) or @starts_at <= max_freed_at
}

pub type Task {
  pub readonly rate: Rate,
  pub readonly joined_at: Size,
  pub readonly runs: Size,

  // When its next piece may run, even if that's after its rate changes.
  pub readonly window: Window,

  // The change of rate that's waiting, if any.
  pub readonly change: RateChange?,

  // The slot at which its present rate began, and its runs since then.
  internal readonly rate_since: Size,
  internal readonly runs_at_rate: Size,
} where could_have_run(rate, runs_at_rate)
  claim if @change is some(change) and @lag_at(change.starts_at) == 0 {
    @window.is_after(change.rate, change.starts_at, 0)
  } else {
    @window.is_after(@rate, @rate_since, @runs_at_rate)
  }
  // A change waits for a period end, and no piece of the present rate is run from beyond it.
  claim if @change is some(change) {
    @is_period_end(change.starts_at) and @lag_at(change.starts_at) >= 0
  }
  claim if @change is some(change) { change.frees_in_time(@rate) }
  claim 0 <= @runs - @runs_at_rate <= @rate_since

pub Task is Equal

// How far it would be behind at this time, at its present rate and with no more runs.
pub spec fn Task.lag_at(self, time: Int) -> Int { lag(@rate, time - @rate_since, @runs_at_rate) }

pub spec fn Task.is_period_end(self, slot: Int) -> Bool {
  slot >= @rate_since and (slot - @rate_since) % @rate.period == 0
}

// Its exact share by this time, in ticks. It had had just its share when its present rate began.
pub spec fn Task.share_at(self, time: Int) -> Int {
  (@runs - @runs_at_rate) * ticks_per_slot() + (time - @rate_since) * ticks(@rate)
}

pub spec fn Task.has_change_due(self, now: Int) -> Bool {
  @change is some(change) and change.starts_at <= now
}

// The rate that it's booked to have in this slot.
pub spec fn Task.rate_at(self, slot: Int) -> Rate { booked_rate(@rate, @change, slot) }

pub spec fn booked_rate(present: Rate, waiting: RateChange?, slot: Int) -> Rate {
  if waiting is some(change) and change.starts_at <= slot { change.rate } else { present }
}

// Whether the task is less than one slot from its exact share at this time.
pub spec fn Task.is_even_at(self, time: Int) -> Bool {
  @rate_since <= time and -@rate.period < @lag_at(time) < @rate.period
}

pub spec fn Task.is_one_run_past(self, before: Task) -> Bool {
  @is_runs_past(before, 1) and @change == before.change
}

pub spec fn Task.is_runs_past(self, before: Task, count: Int) -> Bool {
  @rate == before.rate
    and @joined_at == before.joined_at
    and @rate_since == before.rate_since
    and @runs == before.runs + count
    and @runs_at_rate == before.runs_at_rate + count
}

// Whether it has just begun at this rate, with no change waiting.
pub spec fn Task.begins(self, rate: Rate, slot: Int) -> Bool {
  @rate == rate and @rate_since == slot and @runs_at_rate == 0 and @change is none
}

// Whether it's what `before` becomes once any change that's due by `now` has taken effect.
pub spec fn Task.is_brought_up_to(self, before: Task, now: Int) -> Bool {
  if before.change is some(change) and change.starts_at <= now {
    @begins(change.rate, change.starts_at)
      and @joined_at == before.joined_at
      and @runs == before.runs
  } else {
    self == before
  }
}

// Whether it's what `before` becomes in the slot that ends at `now`. A change takes effect at its
// own slot, and until then waits as it was.
pub spec fn Task.is_slot_past(self, before: Task, has_run: Bool, now: Int) -> Bool {
  if before.change is some(change) and change.starts_at == now {
    @begins(change.rate, now)
      and @joined_at == before.joined_at
      and @runs == before.runs + Int(has_run)
  } else if has_run {
    @is_one_run_past(before)
  } else {
    self == before
  }
}

// A task stays even if it runs once its piece is released, or sits out a slot that isn't its last.
pub proof fn stays_even(before: Task, after: Task, slot: Int) {
  require not before.has_change_due(slot)
  claim if before.is_even_at(slot)
      and before.window.release <= slot
      and after.is_one_run_past(before) {
    after.is_even_at(slot + 1)
  }

  claim if before.is_even_at(slot) and slot + 1 < before.window.deadline {
    before.is_even_at(slot + 1)
  }
}

// At a period end a task's share is a whole number of slots, and so is its lag.
proof fn lag_is_whole(task: Task, slot: Int) {
  require task.is_period_end(slot)
  claim task.lag_at(slot) == 0 or task.lag_at(slot).abs() >= task.rate.period
}

// By its next period end a task has paid for its runs, and would be free to leave.
pub proof fn period_end_settles(task: Task, now: Int, slot: Int) {
  require task.is_even_at(now), task.is_period_end(slot), now <= slot
  claim task.lag_at(slot) >= 0 and (slot > now or task.lag_at(slot) == 0)
  claim task.may_leave_at() <= slot

  lag_is_whole(task, slot)
  periods = (slot - task.rate_since) / task.rate.period
  catches_up_in_period(task.rate, task.runs_at_rate, periods)
}

// So a departing share is free within a period, and no later than the task's change would have
// come.
pub proof fn leaves_within_period(task: Task, now: Size) {
  require task.is_even_at(now), not task.has_change_due(now)
  claim task.may_leave_at() <= max_freed_at
  claim if task.change is some(change) { task.may_leave_at() <= change.starts_at }

  period_end_settles(task, now, task.period_end_from(now))
}

proof fn catches_up_in_period(rate: Rate, piece: Int, periods: Int) {
  require 0 <= piece <= periods * rate.slots
  claim caught_up_after(rate, piece) <= periods * rate.period

  (due, gain) = (due_after(rate, piece), rate.period - rate.slots)
  prove due <= periods * rate.period
  prove piece * gain <= periods * gain * rate.slots
  prove due - piece <= periods * gain
}

pub proof fn period_ends_are_apart(task: Task, a: Int, b: Int) {
  claim if task.is_period_end(a) and task.is_period_end(b) and a < b { a + task.rate.period <= b }
}

pub proof fn share_carries_over(before: Task, after: Task, now: Int) {
  require before.is_even_at(now),
    not before.has_change_due(now - 1),
    after.is_brought_up_to(before, now)
  claim after.share_at(now) == before.share_at(now)

  if before.has_change_due(now) { period_end_settles(before, now, now) }
}

pub proof fn is_near_its_share(task: Task, now: Int) {
  require task.is_even_at(now)
  claim (task.share_at(now) - task.runs * ticks_per_slot()).abs() < ticks_per_slot()
}

internal fn Task.new(rate: Rate, joined_at: Size) -> Task {
  claim result.begins(rate, joined_at) and result.joined_at == joined_at and result.runs == 0
  claim result.is_even_at(joined_at)

  window = Window.after(rate, joined_at, 0)
  Task { rate, joined_at, runs: 0, window, change: none, rate_since: joined_at, runs_at_rate: 0 }
}

internal fn Task.record_run(edit self) {
  proved require @window.release < max_count
  proved require if @change is some(change) { @window.release < change.starts_at }
  claim @is_one_run_past(old self)

  proof if @change is some(change) { lag_is_whole(self, change.starts_at) }

  // It has run at most once in each slot before the release, so its count can't overflow.
  prove @rate_since + @runs_at_rate <= @window.release

  @window = next_window(@rate, @rate_since, @runs_at_rate + 1, @change)
  @runs_at_rate += 1

  // `+= 1` would be let off as a count, and left as a guard that importers are warned of.
  @runs = @runs + 1
}

// Returns its first period end that's no earlier than this slot.
internal fn Task.period_end_from(self, slot: Int) -> Int {
  require @rate_since <= slot <= max_freed_at
  claim slot <= result < slot + @rate.period and @is_period_end(result)

  slot + (@rate_since - slot).floor_mod(@rate.period)
}

// Replaces its waiting change. The release of its next piece stays as it is.
internal fn Task.wait_for(edit self, waiting: RateChange?) {
  proved require if waiting is some(change) {
    @is_period_end(change.starts_at)
      and @lag_at(change.starts_at) >= 0
      and change.frees_in_time(@rate)
  }

  claim @is_runs_past(old self, 0) and @change == waiting
  claim @window.release == old @window.release

  @window = next_window(@rate, @rate_since, @runs_at_rate, waiting)
  @change = waiting
}

// By the slot of a change, the task has run every piece of its old rate, so its window is already
// the first of the new one.
internal fn Task.start_change(edit self) {
  proved require @change is some(due) and due.starts_at <= max_count and @is_even_at(due.starts_at)
  claim @is_brought_up_to(old self, max_count) and @window == old @window

  change = @change else never
  proof lag_is_whole(self, change.starts_at)
  self = Task {
    ..self,
    rate: change.rate,
    change: none,
    rate_since: change.starts_at,
    runs_at_rate: 0,
  }
}

fn next_window(rate: Rate, start: Size, runs: Size, waiting: RateChange?) -> Window {
  require could_have_run(rate, runs)
  claim if waiting is some(change) and lag(rate, change.starts_at - start, runs) <= 0 {
    result.is_after(change.rate, change.starts_at, 0)
  } else {
    result.is_after(rate, start, runs)
  }

  window = Window.after(rate, start, runs)
  if waiting is some(change) and window.release >= change.starts_at {
    Window.after(change.rate, change.starts_at, 0)
  } else {
    window
  }
}

// The departure rule. It's when the task would have caught up, had it run its latest piece in that
// piece's last slot. For one that hasn't run at its present rate, it's when that rate began.
pub spec fn Task.may_leave_at(self) -> Int { @rate_since + caught_up_after(@rate, @runs_at_rate) }

// Returns the time until which the task's share has to be held back if it stops running. Its last
// run may have been early, and have put off others' work on the strength of the slots that it would
// sit out afterward. This is the rule of Srinivasan and Anderson's "Fair scheduling of dynamic task
// systems on multiprocessors". A piece that never ran delayed nobody, so it doesn't count.
internal fn Task.share_needed_until(self) -> Int {
  claim result == @may_leave_at()

  // By then its share has paid for every slot that it ran.
  claim @lag_at(result) >= 0

  if @runs_at_rate == 0 { return @rate_since }

  last = Window.after(@rate, @rate_since, @runs_at_rate - 1)
  last.group_deadline else if last.overlaps_next { last.deadline + 1 } else { last.deadline }
}
