// A task's progress, and its place in the PD2 order.

import ./rate { Rate }
import ./window { Window, caught_up_after, could_have_run, due_after, lag, max_count }

// Names a task in the scheduler that gave it out, which never gives out the same id again. A task
// that joined earlier has a lower id.
pub type TaskId { pub readonly number: Size }

pub TaskId is Equal, Ordered

pub TaskId is Shown {
  fn text(self) -> Text { "task {@number}" }
}

internal fn TaskId.first() -> TaskId { TaskId { number: 0 } }

internal fn TaskId.next(self) -> TaskId {
  if @number == max_count { out_of_numbers() }
  TaskId { number: @number + 1 }
}

// At a slot or a new task every nanosecond, this would take two years.
pub fn out_of_numbers() -> never { panic("slots and ids are only counted up to 2^56") }

pub spec fn are_distinct(ids: [TaskId]) -> Bool {
  every i in 0..ids.size {
    every j in 0..i { ids[i] != ids[j] }
  }
}

pub type Task {
  pub readonly rate: Rate,
  pub readonly joined_at: Size,
  pub readonly runs: Size,

  // When its next piece may run.
  pub readonly window: Window,
} where could_have_run(rate, runs)
  // Running in the window, and only there, keeps it within a slot of its share.
  claim lag(@rate, @window.release + 1 - @joined_at, @runs + 1) > -@rate.period
  claim lag(@rate, @window.release - @joined_at, @runs + 1) <= -@rate.period
  claim lag(@rate, @window.deadline - @joined_at, @runs) >= @rate.period
  claim lag(@rate, @window.deadline - 1 - @joined_at, @runs) < @rate.period
  claim @window.release < @window.deadline
  claim @window.overlaps_next
    == (lag(@rate, @window.deadline - @joined_at, @runs + 2) > -@rate.period)
  claim (@window.group_deadline is none) == (2 * @rate.slots < @rate.period)
  claim if @window.group_deadline is some(time) {
    time == @joined_at + caught_up_after(@rate, @runs + 1)
  }

// Whether the task is less than one slot from its exact share at this time.
pub spec fn Task.is_even_at(self, time: Int) -> Bool {
  -@rate.period < lag(@rate, time - @joined_at, @runs) < @rate.period
}

pub spec fn Task.is_one_run_past(self, before: Task) -> Bool {
  @rate == before.rate and @joined_at == before.joined_at and @runs == before.runs + 1
}

// A task stays even if it runs once its piece is released, or sits out a slot that isn't its last.
pub proof fn stays_even(before: Task, after: Task, slot: Int) {
  claim if before.is_even_at(slot)
      and before.window.release <= slot
      and after.is_one_run_past(before) {
    after.is_even_at(slot + 1)
  }

  claim if before.is_even_at(slot) and slot + 1 < before.window.deadline {
    before.is_even_at(slot + 1)
  }
}

internal fn Task.new(rate: Rate, joined_at: Size) -> Task {
  claim result.rate == rate and result.joined_at == joined_at and result.runs == 0
  claim result.is_even_at(joined_at)

  Task { rate, joined_at, runs: 0, window: Window.after(rate, joined_at, 0) }
}

internal fn Task.record_run(edit self) {
  proved require @window.release < max_count
  claim @is_one_run_past(old self)

  @window = Window.after(@rate, @joined_at, @runs + 1)
  @runs += 1
}

// The departure rule. It's when the task would have caught up, had it run its latest piece in that
// piece's last slot. For one that has never run, it's when it joined.
pub spec fn Task.may_leave_at(self) -> Int { @joined_at + caught_up_after(@rate, @runs) }

// Returns the time until which the task's share has to be held back if it stops running. Its last
// run may have been early, and have put off others' work on the strength of the slots that it would
// sit out afterward. This is the rule of Srinivasan and Anderson's "Fair scheduling of dynamic task
// systems on multiprocessors". A piece that never ran delayed nobody, so it doesn't count.
internal fn Task.share_needed_until(self) -> Int {
  claim result == @may_leave_at()

  // By then its share has paid for every slot that it ran.
  claim lag(@rate, result - @joined_at, @runs) >= 0

  if @runs == 0 { return @joined_at }

  last = Window.after(@rate, @joined_at, @runs - 1)
  last.group_deadline else if last.overlaps_next { last.deadline + 1 } else { last.deadline }
}

// The lowest rank runs first. Ranks are compared field by field, so the fields' order matters.
pub data Rank { deadline: Int, stands_alone: Bool, inverted_group_deadline: Int, id: TaskId }

pub Rank is Ordered

pub fn Rank.of(id: TaskId, window: Window) -> Rank {
  group_deadline = if window.overlaps_next { window.group_deadline else 0 } else { 0 }
  Rank {
    deadline: window.deadline,
    stands_alone: not window.overlaps_next,
    inverted_group_deadline: ~group_deadline,
    id,
  }
}

// The PD2 rule. The earlier deadline goes first. On a tie, a piece whose window overlaps the next
// goes first, and if both do, the one with the later group deadline.
pub spec fn goes_first(a: Window, b: Window) -> Bool {
  if a.deadline != b.deadline { return a.deadline < b.deadline }
  if not (a.overlaps_next and b.overlaps_next) { return a.overlaps_next }
  (a.group_deadline else 0) > (b.group_deadline else 0)
}

// Ranks follow PD2, and where it has no preference, the task that joined first goes first.
pub proof fn ranks_follow_pd2(a_id: TaskId, a: Window, b_id: TaskId, b: Window) {
  claim (Rank.of(a_id, a) < Rank.of(b_id, b))
    == (goes_first(a, b) or (not goes_first(b, a) and a_id < b_id))
}
