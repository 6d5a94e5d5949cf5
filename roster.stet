// Decides which tasks run in each slot. It leaves it to its caller to see that their rates fit.

import sorted { SortedMap }
import ./rate { Rate }
import ./task { Rank, Task, TaskId }

// Each task is in one of the two queues, so a slot never has to look at all the tasks.
pub type Roster {
  pub readonly now: Size = 0,
  pub readonly tasks: Map<TaskId, Task> = Map(),
  next_id: TaskId = TaskId.first(),

  // By the release of the task's next piece.
  waiting: SortedMap<(Int, TaskId), ()> = SortedMap.new(),

  // The tasks whose next piece has been released.
  ready: SortedMap<Rank, ()> = SortedMap.new(),
}

pub fn Roster.new() -> Roster { Roster {} }

pub fn Roster.add(edit self, rate: Rate) -> TaskId {
  id = @next_id
  task = Task(rate, @now)
  @next_id = id.next()
  @tasks[id] = task
  _ = @waiting.put((task.window.release, id), ())
  id
}

pub fn Roster.remove(edit self, id: TaskId) -> Task? {
  task = try @tasks.swap_remove(id)
  _ = @waiting.remove((task.window.release, id))
  _ = @ready.remove(Rank.of(id, task.window))
  task
}

// Picks the tasks for the current slot, most urgent first, and moves on to the next slot.
pub fn Roster.run_slot(edit self, workers: Size) -> List<TaskId> {
  @release_pieces()
  picks = @run_most_urgent(workers)
  @now += 1

  // PD2 is known to meet every deadline when the rates fit, so only a bug could get here.
  if @ready.first() is some(entry) and entry.key.deadline <= @now {
    panic("a task has fallen a whole slot behind")
  }

  picks
}

fn Roster.release_pieces(edit self) {
  while @waiting.first() is some(entry) and entry.key.0 <= @now {
    id = entry.key.1
    _ = @waiting.pop_first()
    _ = @ready.put(Rank.of(id, @tasks[id].window), ())
  }
}

// A task that runs goes back to waiting even if its next piece has already been released, which is
// what keeps it from being picked twice.
fn Roster.run_most_urgent(edit self, workers: Size) -> List<TaskId> {
  var picks = List<TaskId>()
  while picks.size < workers and @ready.pop_first() is some(entry) {
    id = entry.key.id
    edit task = @tasks[id]
    task.record_run()
    _ = @waiting.put((task.window.release, id), ())
    picks.push(id)
  }

  picks
}
