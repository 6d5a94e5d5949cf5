// A proportionate-fair scheduler. It gives recurring tasks exact fractional rates across several
// identical workers, and never lets one drift a whole slot from its ideal.

pub module

import ./rate
import ./roster { Roster }
import ./seating { Seating }
import ./shares { Shares }
import ./task
import ./window

pub type NoRoom = shares.NoRoom
pub type Rate = rate.Rate
pub type RateError = rate.RateError
pub type Task = task.Task
pub type TaskId = task.TaskId
pub type Window = window.Window

// It never reads a clock. A slot is as long as its caller likes, and passes when `step` is called.
pub type Scheduler { roster: Roster, shares: Shares, seating: Seating }

pub fn Scheduler.new(workers: Size) -> Scheduler {
  Scheduler { roster: Roster(), shares: Shares(workers), seating: Seating(workers) }
}

pub fn Scheduler.workers(self) -> Size { @seating.workers }

// Returns the number of the slot that the next `step` fills. The first is 0.
pub fn Scheduler.now(self) -> Size { @roster.now }

// Returns how far a task has got, and when its next piece is due, or none if it's been removed.
pub fn Scheduler.task(self, id: TaskId) -> Task? { @roster.tasks.get(id) }

// Adds a task, whose share is counted from now. If it doesn't fit, nothing changes.
pub fn Scheduler.add(edit self, rate: Rate) -> TaskId fails NoRoom {
  @shares.reserve(rate)
  @roster.add(rate)
}

// Stops a task at once, and returns the slot from which its share can be reused, which may be now.
// Returns none if the task has already been removed.
pub fn Scheduler.remove(edit self, id: TaskId) -> Int? {
  departing = try @roster.remove(id)
  @seating.forget(id)
  free_at = max(@now(), departing.share_needed_until())
  @shares.hold_back(id, departing.rate, until: free_at)
  @shares.free_due(@now())
  free_at
}

// Fills the current slot and moves on to the next. The result has an item for each worker, which is
// the task that it should run, or none if it's idle.
pub fn Scheduler.step(edit self) -> List<TaskId?> {
  slot = @now()
  picks = @roster.run_slot(@workers())
  @shares.free_due(@now())
  @seating.place(picks, slot)
}
