// A task's progress, and its place in the PD2 order.

import ./rate { Rate, max_period }
import ./window { Window, caught_up_after, could_have_run, due_after, lag, max_count, max_start }

// Names a task in the scheduler that gave it out, which never gives out the same id again. A task
// that joined earlier has a lower id.
pub type TaskId { pub readonly number: Size }

pub TaskId is Equal, Ordered

pub TaskId is Shown {
  fn text(self) -> Text { "task {@number}" }
}

internal fn TaskId.first() -> TaskId { TaskId { number: 0 } }

internal fn TaskId.next(self) -> TaskId {
  if @number == max_count { out_of_numbers() }
  TaskId { number: @number + 1 }
}

// At a slot or a new task every nanosecond, this would take two years.
pub fn out_of_numbers() -> never { panic("slots and ids are only counted up to 2^56") }

pub spec fn are_distinct(ids: [TaskId]) -> Bool {
  every i in 0..ids.size {
    every j in 0..i { ids[i] != ids[j] }
  }
}

// A rate that a task will have from slot `starts_at` on.
pub data RateChange { rate: Rate, starts_at: Int } where 0 <= starts_at <= max_start

pub type Task {
  pub readonly rate: Rate,
  pub readonly joined_at: Size,
  pub readonly runs: Size,

  // When its next piece may run, even if that's after its rate changes.
  pub readonly window: Window,

  // The change of rate that's waiting, if any.
  pub readonly change: RateChange?,

  // The slot at which its present rate began, and its runs since then.
  internal readonly rate_since: Size,
  internal readonly runs_at_rate: Size,
} where could_have_run(rate, runs_at_rate)
  claim if @change is some(change) and @lag_at(change.starts_at) == 0 {
    @window.is_after(change.rate, change.starts_at, 0)
  } else {
    @window.is_after(@rate, @rate_since, @runs_at_rate)
  }
  // A change waits for a period end, and no piece of the present rate is run from beyond it.
  claim if @change is some(change) {
    @is_period_end(change.starts_at) and @lag_at(change.starts_at) >= 0
  }
  claim 0 <= @runs - @runs_at_rate <= @rate_since

pub Task is Equal

// How far it would be behind at this time, at its present rate and with no more runs.
pub spec fn Task.lag_at(self, time: Int) -> Int { lag(@rate, time - @rate_since, @runs_at_rate) }

pub spec fn Task.is_period_end(self, slot: Int) -> Bool {
  slot >= @rate_since and (slot - @rate_since) % @rate.period == 0
}

// The rate that it's booked to have in this slot.
pub spec fn Task.rate_at(self, slot: Int) -> Rate {
  if @change is some(change) and change.starts_at <= slot { change.rate } else { @rate }
}

// Whether the task is less than one slot from its exact share at this time.
pub spec fn Task.is_even_at(self, time: Int) -> Bool {
  @rate_since <= time and -@rate.period < @lag_at(time) < @rate.period
}

pub spec fn Task.is_one_run_past(self, before: Task) -> Bool {
  @is_runs_past(before, 1) and @change == before.change
}

pub spec fn Task.is_runs_past(self, before: Task, count: Int) -> Bool {
  @rate == before.rate
    and @joined_at == before.joined_at
    and @rate_since == before.rate_since
    and @runs == before.runs + count
    and @runs_at_rate == before.runs_at_rate + count
}

// Whether it has just begun at this rate, with no change waiting.
pub spec fn Task.begins(self, rate: Rate, slot: Int) -> Bool {
  @rate == rate and @rate_since == slot and @runs_at_rate == 0 and @change is none
}

// Whether it's what `before` becomes once any change that's due by `now` has taken effect.
pub spec fn Task.is_brought_up_to(self, before: Task, now: Int) -> Bool {
  if before.change is some(change) and change.starts_at <= now {
    @begins(change.rate, change.starts_at)
      and @joined_at == before.joined_at
      and @runs == before.runs
  } else {
    self == before
  }
}

// A task stays even if it runs once its piece is released, or sits out a slot that isn't its last.
pub proof fn stays_even(before: Task, after: Task, slot: Int) {
  claim if before.is_even_at(slot)
      and before.window.release <= slot
      and after.is_one_run_past(before) {
    after.is_even_at(slot + 1)
  }

  claim if before.is_even_at(slot) and slot + 1 < before.window.deadline {
    before.is_even_at(slot + 1)
  }
}

internal fn Task.new(rate: Rate, joined_at: Size) -> Task {
  claim result.begins(rate, joined_at) and result.joined_at == joined_at and result.runs == 0
  claim result.is_even_at(joined_at)

  window = Window.after(rate, joined_at, 0)
  Task { rate, joined_at, runs: 0, window, change: none, rate_since: joined_at, runs_at_rate: 0 }
}

internal fn Task.record_run(edit self) {
  proved require @window.release < max_count
  proved require if @change is some(change) { @window.release < change.starts_at }
  claim @is_one_run_past(old self)

  @window = next_window(@rate, @rate_since, @runs_at_rate + 1, @change)
  @runs_at_rate += 1
  @runs += 1
}

// Returns its first period end that's no earlier than this slot.
internal fn Task.period_end_from(self, slot: Int) -> Int {
  require @rate_since <= slot <= max_count + max_period

  slot + (@rate_since - slot).floor_mod(@rate.period)
}

// Replaces its waiting change. The release of its next piece stays as it is.
internal fn Task.wait_for(edit self, waiting: RateChange?) {
  proved require if waiting is some(change) {
    @is_period_end(change.starts_at) and @lag_at(change.starts_at) >= 0
  }

  claim @is_runs_past(old self, 0) and @change == waiting
  claim @window.release == old @window.release

  @window = next_window(@rate, @rate_since, @runs_at_rate, waiting)
  @change = waiting
}

// By the slot of a change, the task has run every piece of its old rate, so its window is already
// the first of the new one.
internal fn Task.start_change(edit self) {
  proved require @change is some(due) and due.starts_at <= max_count and @is_even_at(due.starts_at)
  claim @is_brought_up_to(old self, max_count) and @window == old @window

  change = @change else never
  self = Task {
    ..self,
    rate: change.rate,
    change: none,
    rate_since: change.starts_at,
    runs_at_rate: 0,
  }
}

fn next_window(rate: Rate, start: Size, runs: Size, waiting: RateChange?) -> Window {
  require could_have_run(rate, runs)

  window = Window.after(rate, start, runs)
  if waiting is some(change) and window.release >= change.starts_at {
    Window.after(change.rate, change.starts_at, 0)
  } else {
    window
  }
}

// The departure rule. It's when the task would have caught up, had it run its latest piece in that
// piece's last slot. For one that hasn't run at its present rate, it's when that rate began.
pub spec fn Task.may_leave_at(self) -> Int { @rate_since + caught_up_after(@rate, @runs_at_rate) }

// Returns the time until which the task's share has to be held back if it stops running. Its last
// run may have been early, and have put off others' work on the strength of the slots that it would
// sit out afterward. This is the rule of Srinivasan and Anderson's "Fair scheduling of dynamic task
// systems on multiprocessors". A piece that never ran delayed nobody, so it doesn't count.
internal fn Task.share_needed_until(self) -> Int {
  claim result == @may_leave_at()

  // By then its share has paid for every slot that it ran.
  claim @lag_at(result) >= 0

  if @runs_at_rate == 0 { return @rate_since }

  last = Window.after(@rate, @rate_since, @runs_at_rate - 1)
  last.group_deadline else if last.overlaps_next { last.deadline + 1 } else { last.deadline }
}

// The lowest rank runs first. Ranks are compared field by field, so the fields' order matters.
pub data Rank { deadline: Int, stands_alone: Bool, inverted_group_deadline: Int, id: TaskId }

pub Rank is Ordered

pub fn Rank.of(id: TaskId, window: Window) -> Rank {
  group_deadline = if window.overlaps_next { window.group_deadline else 0 } else { 0 }
  Rank {
    deadline: window.deadline,
    stands_alone: not window.overlaps_next,
    inverted_group_deadline: ~group_deadline,
    id,
  }
}

// The PD2 rule. The earlier deadline goes first. On a tie, a piece whose window overlaps the next
// goes first, and if both do, the one with the later group deadline.
pub spec fn goes_first(a: Window, b: Window) -> Bool {
  if a.deadline != b.deadline { return a.deadline < b.deadline }
  if not (a.overlaps_next and b.overlaps_next) { return a.overlaps_next }
  (a.group_deadline else 0) > (b.group_deadline else 0)
}

// Ranks follow PD2, and where it has no preference, the task that joined first goes first.
pub proof fn ranks_follow_pd2(a_id: TaskId, a: Window, b_id: TaskId, b: Window) {
  claim (Rank.of(a_id, a) < Rank.of(b_id, b))
    == (goes_first(a, b) or (not goes_first(b, a) and a_id < b_id))
}
