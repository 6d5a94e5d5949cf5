// The part of the proof of PD2's optimality that's about one task. optimality.stet adds it up over
// all of them, and explains the whole. Amounts here are in units of 1/period of a slot, as `lag`'s
// are.

import ./rank { Rank }
import ./rate { Rate }
import ./task { Task, period_end_settles }
import ./task_id { TaskId }
import ./window { caught_up_after, due_after, lag }

// A place in the PD2 order. The pieces within it are those that are due before `deadline`, and
// those that are due at it and, if they ran in their last slots, would leave their tasks behind up
// to `behind_at`.
pub spec data Cutoff { deadline: Int, behind_at: Int }

pub spec fn Cutoff.is_after(self, now: Int) -> Bool { now < @deadline <= @behind_at }

pub spec fn Cutoff.includes(self, task: Task, piece: Int) -> Bool {
  require piece >= 0

  due = task.rate_since + due_after(task.rate, piece)
  due < @deadline
    or (due == @deadline and task.rate_since + caught_up_after(task.rate, piece) > @behind_at)
}

pub spec fn Cutoff.includes_next(self, task: Task) -> Bool {
  @includes(task, task.runs_at_rate + 1)
}

// If a slot isn't filled with pieces within this cutoff, every one that's released gets to run. A
// task can then only be left behind by a piece that ran in its last slot, and overlaps the next.
// This is the cutoff for those pieces.
pub spec fn Cutoff.for_last_slot(self, now: Int) -> Cutoff {
  Cutoff { deadline: now + 1, behind_at: if @deadline == now + 2 { @behind_at } else { now + 1 } }
}

// How far behind a task is with the pieces within a cutoff. It's negative if the task is ahead.
pub spec fn backlog(task: Task, now: Int, cutoff: Cutoff) -> Int {
  opaque

  behind = task.lag_at(now)
  if cutoff.includes_next(task) { return behind }

  // With none of those pieces left, it's ahead until its share has paid for the last of them. And
  // while it isn't free to leave, its share of this slot can't go to a new task.
  ahead = if cutoff.includes(task, task.runs_at_rate) { min(behind, 0) } else { 0 }
  if cutoff.deadline > now + 1 and task.may_leave_at() > now {
    min(ahead, -task.rate.slots)
  } else {
    ahead
  }
}

// The same for a share that's held back. Nobody uses it until then, so it's ahead by that much.
pub spec fn held_backlog(rate: Rate, until: Int, now: Int, cutoff: Cutoff) -> Int {
  opaque

  claim if until <= now { result == 0 }

  end = min(until, if until > cutoff.behind_at { cutoff.deadline } else { cutoff.deadline - 1 })
  -rate.slots * max(0, end - now)
}

// Whether a task has sat out the slot or been run in it, and is still within a slot of its share.
pub spec fn is_even_step(before: Task, after: Task, now: Int, has_run: Bool) -> Bool {
  before.is_even_at(now)
    and after.is_even_at(now + 1)
    and if has_run { after.is_one_run_past(before) } else { after == before }
}

pub proof fn joins_without_backlog(task: Task, cutoff: Cutoff) {
  require task.runs_at_rate == 0
  claim backlog(task, task.rate_since, cutoff) <= 0
}

// This is what makes the departure rule safe.
pub proof fn leaves_without_backlog(task: Task, now: Int, cutoff: Cutoff) {
  require task.is_even_at(now), cutoff.is_after(now)
  claim held_backlog(task.rate, max(now, task.may_leave_at()), now, cutoff)
    <= backlog(task, now, cutoff)

  unfold backlog(task, now, cutoff)
  unfold held_backlog(task.rate, max(now, task.may_leave_at()), now, cutoff)
  pieces_follow(task.rate, task.runs_at_rate)
}

// A change at a period end is like leaving with nothing held back, and joining again.
pub proof fn changes_without_backlog(before: Task, after: Task, now: Int, cutoff: Cutoff) {
  require before.is_even_at(now), is_same_or_restarted(before, after, now)
  claim (after.rate == before.rate and backlog(after, now, cutoff) == backlog(before, now, cutoff))
    or backlog(after, now, cutoff) <= 0 <= backlog(before, now, cutoff)

  if not after.has_same_progress(before) {
    // It has no backlog at the old rate.
    period_end_settles(before, now, now)

    // It starts with none at the new one.
    joins_without_backlog(after, cutoff)
  }
}

pub spec fn is_same_or_restarted(before: Task, after: Task, now: Int) -> Bool {
  after.has_same_progress(before) or (before.is_period_end(now) and after.begins(after.rate, now))
}

// A slot adds no more than a task's rate to its backlog, and a run within the cutoff takes a whole
// slot off.
pub proof fn backlog_follows_runs(
  before: Task,
  after: Task,
  now: Int,
  has_run: Bool,
  cutoff: Cutoff,
) {
  require is_even_step(before, after, now, has_run), cutoff.is_after(now + 1)
  require not has_run or cutoff.includes_next(before)
  claim backlog(after, now + 1, cutoff)
    <= backlog(before, now, cutoff) + before.rate.slots - Int(has_run) * before.rate.period
}

// A task that isn't kept waiting can't be any further behind than its last-slot piece made it.
pub proof fn backlog_clears(before: Task, after: Task, now: Int, has_run: Bool, cutoff: Cutoff) {
  require is_even_step(before, after, now, has_run), cutoff.is_after(now + 1)
  require has_run or before.window.release > now or not cutoff.includes_next(before)
  claim backlog(after, now + 1, cutoff) <= backlog(before, now, cutoff.for_last_slot(now))

  pieces_follow(before.rate, before.runs_at_rate)
  pieces_follow(before.rate, before.runs_at_rate + 1)
}

pub proof fn held_backlog_moves_on(rate: Rate, until: Int, now: Int, cutoff: Cutoff) {
  require cutoff.is_after(now + 1)
  claim held_backlog(rate, until, now + 1, cutoff)
    <= held_backlog(rate, until, now, cutoff) + rate.slots
  claim held_backlog(rate, until, now + 1, cutoff)
    <= held_backlog(rate, until, now, cutoff.for_last_slot(now))
}

// Whatever goes before a piece that's within a cutoff is within it too. This is where the proof
// needs both of PD2's tie-breakers.
pub proof fn cutoff_follows_ranks(a_id: TaskId, a: Task, b_id: TaskId, b: Task, cutoff: Cutoff) {
  require Rank.of(a_id, a.window) < Rank.of(b_id, b.window), cutoff.deadline <= cutoff.behind_at
  require has_present_window(a), has_present_window(b)
  claim if cutoff.includes_next(b) { cutoff.includes_next(a) }

  window_matches(b)
}

// The cutoff for just the pieces that have to run in this slot. No Int gets as far as `behind_at`.
pub spec fn Cutoff.for_due(now: Int) -> Cutoff { Cutoff { deadline: now + 2, behind_at: 1 << 64 } }

// By the end of the slot nobody is ahead with those pieces, and a task that has one is a whole slot
// behind.
pub proof fn due_piece_is_backlog(task: Task, now: Size) {
  require task.is_even_at(now), not task.has_change_due(now)
  claim backlog(task, now, Cutoff.for_due(now)) + task.rate.slots
    >= Int(task.window.deadline <= now + 1) * task.rate.period

  if has_present_window(task) { window_matches(task) }
}

// Whether a task's next piece is one of its present rate.
pub spec fn has_present_window(task: Task) -> Bool {
  task.window.is_after(task.rate, task.rate_since, task.runs_at_rate)
}

proof fn window_matches(task: Task) {
  require has_present_window(task)

  spec window = task.window
  claim window.deadline == task.rate_since + due_after(task.rate, task.runs_at_rate + 1)
  claim task.rate_since + caught_up_after(task.rate, task.runs_at_rate + 1)
    == (window.group_deadline else (window.deadline + Int(window.overlaps_next)))
  claim window.overlaps_next
    == (task.rate_since + caught_up_after(task.rate, task.runs_at_rate + 1) > window.deadline)
}

// How one piece's deadline and catch-up time bound the next one's.
proof fn pieces_follow(rate: Rate, piece: Int) {
  require piece >= 0

  spec due = due_after(rate, piece)
  spec next_due = due_after(rate, piece + 1)
  spec caught_up = caught_up_after(rate, piece)
  spec next_caught_up = caught_up_after(rate, piece + 1)
  claim due < next_due and caught_up <= next_caught_up
  claim (caught_up > due) == (lag(rate, due, piece) > 0)
  claim if caught_up > due + 1 { next_due == due + 1 and next_caught_up == caught_up }
  claim if next_due == due + 1 and next_caught_up > next_due { next_caught_up == caught_up }
}
