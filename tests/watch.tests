// Watches a scheduler from outside, and checks after each slot that no task has been harmed. It
// knows nothing about windows or PD2.

import pfair { Rate, RateChange, Scheduler, TaskId }

// `lag` is in units of 1/period of a slot.
data Watched { rate: Rate, lag: Int = 0, worker: Size? = none, promised: RateChange? = none }

pub type Watch {
  pub readonly scheduler: Scheduler,
  tasks: Map<TaskId, Watched> = Map(),
  previous: List<TaskId?> = [],
}

pub fn Watch.new(workers: Size) -> Watch { Watch { scheduler: Scheduler(workers) } }

pub fn Watch.add(edit self, rate: Rate) -> TaskId {
  id = @scheduler.add(rate)
  @tasks[id] = Watched { rate }
  id
}

pub fn Watch.change_rate(edit self, id: TaskId, rate: Rate) -> Int {
  starts_at = @scheduler.change_rate(id, rate)
  if rate == @tasks[id].rate {
    expect starts_at == @scheduler.now()
    @tasks[id].promised = none
  } else {
    expect starts_at >= @scheduler.now()
    @tasks[id].promised = RateChange { rate, starts_at }
  }

  @check_promises()
  starts_at
}

// Each change is made at just the slot that was returned, when its task has had exactly its share.
fn Watch.check_promises(edit self) {
  for id, edit task in @tasks {
    if task.promised is some(change) and change.starts_at == @scheduler.now() {
      expect task.lag == 0
      task.rate = change.rate
      task.promised = none
    }

    expect @scheduler.task(id) is some(shown)
      and shown.rate == task.rate
      and shown.change == task.promised
  }
}

pub fn Watch.remove(edit self, id: TaskId) -> Int {
  _ = @tasks.swap_remove(id)
  @scheduler.remove(id) else panic("the task was there")
}

pub fn Watch.set_workers(edit self, workers: Size) {
  @scheduler.set_workers(workers)
  expect @scheduler.workers() == workers
  @previous.truncate(workers)
  for _, edit task in @tasks {
    if task.worker is some(own) and own >= workers { task.worker = none }
  }

  @check_promises()
}

pub fn Watch.step(edit self) -> List<TaskId?> {
  placed = @scheduler.step()
  expect placed.size == @scheduler.workers()
  for worker, occupant in placed {
    id = occupant else continue
    expect @tasks.has(id)
    expect placed.count(other => other == id) == 1
    expect (@previous.find(occupant) else worker) == worker

    // It only moves to make way for a task that's going back to the same worker.
    if @tasks[id].worker is some(own) and own != worker {
      expect placed[own] is some(rival) and @tasks[rival].worker == own
    }
  }

  for id, edit task in @tasks {
    task.lag += task.rate.slots
    if placed.find(some(id)) is some(worker) {
      task.lag -= task.rate.period
      task.worker = worker
    }

    expect -task.rate.period < task.lag < task.rate.period
  }

  @check_promises()
  @previous = placed
  placed
}
