// Lemmas about a task's lag as it runs, changes its rate and leaves.

part of task

// A task stays even if it runs once its piece is released, or sits out a slot that isn't its last.
pub proof fn stays_even(before: Task, after: Task, slot: Int) {
  require not before.has_change_due(slot)
  claim if before.is_even_at(slot)
      and before.window.release <= slot
      and after.is_one_run_past(before) {
    after.is_even_at(slot + 1)
  }

  claim if before.is_even_at(slot) and slot + 1 < before.window.deadline {
    before.is_even_at(slot + 1)
  }
}

// At a period end a task's share is a whole number of slots, and so is its lag.
proof fn lag_is_whole(task: Task, slot: Int) {
  require task.is_period_end(slot)
  claim task.lag_at(slot) == 0 or task.lag_at(slot).abs() >= task.rate.period
}

// By its next period end a task has paid for its runs, and would be free to leave.
pub proof fn period_end_settles(task: Task, now: Int, slot: Int) {
  require task.is_even_at(now), task.is_period_end(slot), now <= slot
  claim task.lag_at(slot) >= 0 and (slot > now or task.lag_at(slot) == 0)
  claim task.may_leave_at() <= slot

  lag_is_whole(task, slot)
  periods = (slot - task.rate_since) / task.rate.period
  catches_up_in_period(task.rate, task.runs_at_rate, periods)
}

// So a departing share is free within a period, and no later than the task's change would have
// come.
pub proof fn leaves_within_period(task: Task, now: Size) {
  require task.is_even_at(now), not task.has_change_due(now)
  claim task.may_leave_at() <= max_freed_at
  claim if task.change is some(change) { task.may_leave_at() <= change.starts_at }

  period_end_settles(task, now, task.period_end_from(now))
}

proof fn catches_up_in_period(rate: Rate, piece: Int, periods: Int) {
  require 0 <= piece <= periods * rate.slots
  claim caught_up_after(rate, piece) <= periods * rate.period

  (due, gain) = (due_after(rate, piece), rate.period - rate.slots)
  prove piece * gain <= periods * gain * rate.slots
  prove due - piece <= periods * gain
}

pub proof fn period_ends_are_apart(task: Task, a: Int, b: Int) {
  claim if task.is_period_end(a) and task.is_period_end(b) and a < b { a + task.rate.period <= b }
}

pub proof fn share_carries_over(before: Task, after: Task, now: Int) {
  require before.is_even_at(now),
    not before.has_change_due(now - 1),
    after.is_brought_up_to(before, now)
  claim after.share_at(now) == before.share_at(now)

  if before.has_change_due(now) { period_end_settles(before, now, now) }
}

pub proof fn is_near_its_share(task: Task, now: Int) {
  require task.is_even_at(now)
  claim (task.share_at(now) - task.runs * ticks_per_slot()).abs() < ticks_per_slot()
}
