// A proportionate-fair scheduler. It gives recurring tasks exact fractional rates across several
// identical workers, and never lets one drift a whole slot from its ideal.

pub module

import ./rate
import ./roster { Roster }
import ./seating { Seating }
import ./spare { Spare }
import ./task
import ./window

pub type Rate = rate.Rate
pub type RateError = rate.RateError
pub type Task = task.Task
pub type TaskId = task.TaskId
pub type Window = window.Window

pub data NoRoom {}

NoRoom is Shown {
  fn text(self) -> Text { "the workers have no room for that rate" }
}

// It never reads a clock. A slot is as long as its caller likes, and passes when `step` is called.
pub type Scheduler { roster: Roster, spare: Spare, seating: Seating }

pub fn Scheduler.new(workers: Size) -> Scheduler {
  Scheduler { roster: Roster(), spare: Spare(workers), seating: Seating(workers) }
}

pub fn Scheduler.workers(self) -> Size { @seating.workers }

// Returns the number of the slot that the next `step` fills. The first is 0.
pub fn Scheduler.now(self) -> Size { @roster.now }

// Returns how far a task has got, and when its next piece is due.
pub fn Scheduler.task(self, id: TaskId) -> Task? { @roster.tasks.get(id) }

// Adds a task, whose share is counted from now. If it doesn't fit, nothing changes.
pub fn Scheduler.add(edit self, rate: Rate) -> TaskId fails NoRoom {
  @spare = @spare.minus(rate) else fail NoRoom {}
  @roster.add(rate)
}

// Fills the current slot and moves on to the next. The result has an item for each worker, which is
// the task that it should run, or none if it's idle.
pub fn Scheduler.step(edit self) -> List<TaskId?> {
  slot = @now()
  picks = @roster.run_slot(@workers())
  @seating.place(picks, slot)
}
