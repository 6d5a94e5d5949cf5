// Decides which tasks run in each slot. It leaves it to its caller to see that their rates fit.

part proofs/roster

import sorted { SortedMap }
import ./limits { max_count, max_freed_at, out_of_numbers }
import ./rank { Rank }
import ./rate { Rate }
import ./task { RateChange, Task, stays_even }
import ./task_id { TaskId, are_distinct }
import ./ticks { ticks }

// Each task is either upcoming or ready, so a slot never has to look at all the tasks.
pub type Roster {
  pub readonly now: Size = 0,
  pub readonly tasks: Map<TaskId, Task> = Map(),
  pub readonly next_id: TaskId = TaskId.first(),

  // The tasks that aren't ready yet, by the release of their next piece.
  upcoming: SortedMap<(Int, TaskId), ()> = SortedMap.new(),

  // The tasks whose next piece has been released.
  ready: SortedMap<Rank, ()> = SortedMap.new(),

  // The tasks that have a change of rate waiting, by its slot.
  changing: SortedMap<(Int, TaskId), ()> = SortedMap.new(),
}
  claim @upcoming.is_valid() and @ready.is_valid() and @changing.is_valid()
  claim every id, _ in @tasks { id < @next_id }
  claim every id, task in @tasks {
    @upcoming.has((task.window.release, id)) != @ready.has(Rank.of(id, task.window))
  }
  claim every entry in @upcoming.entries() {
    @tasks.get(entry.key.1) is some(task) and task.window.release == entry.key.0
  }
  claim every entry in @ready.entries() {
    @tasks.get(entry.key.id) is some(task)
      and entry.key == Rank.of(entry.key.id, task.window)
      and task.window.release <= @now
  }
  claim every id, task in @tasks {
    if task.change is some(change) {
      @changing.has((change.starts_at, id)) and change.starts_at >= @now
    }
  }
  claim every entry in @changing.entries() {
    @tasks.get(entry.key.1) is some(task)
      and task.change is some(change)
      and change.starts_at == entry.key.0
  }

pub spec fn Roster.is_even(self) -> Bool {
  every _, task in @tasks { task.is_even_at(@now) }
}

pub spec fn Roster.has_no_change_due(self) -> Bool {
  every _, task in @tasks { not task.has_change_due(@now) }
}

// The ticks of each slot that the tasks' rates add up to.
pub spec fn load(tasks: Map<TaskId, Task>) -> Int {
  tasks.entry_list().sum(entry => ticks(entry.value.rate))
}

// The same in a later slot, given the changes that are waiting.
pub spec fn load_at(tasks: Map<TaskId, Task>, slot: Int) -> Int {
  tasks.entry_list().sum(entry => ticks(entry.value.rate_at(slot)))
}

// How many of the tasks have to run in this slot.
pub spec fn due_count(tasks: Map<TaskId, Task>, slot: Int) -> Int {
  tasks.entry_list().count(entry => entry.value.window.deadline <= slot + 1)
}

pub fn Roster.new() -> Roster {
  claim result.now == 0 and result.tasks.is_empty()

  Roster {}
}

pub fn Roster.add(edit self, rate: Rate) -> TaskId {
  claim @now == old @now and not (old @tasks).has(result)
  claim result == old @next_id and result < @next_id
  claim @tasks.entry_list()
    == (old @tasks).entry_list() + [MapEntry { key: result, value: @tasks[result] }]
  claim @tasks.get(result) is some(added)
    and added.begins(rate, @now)
    and added.joined_at == @now
    and added.runs == 0
  claim every other: TaskId {
    other == result or @tasks.get(other) == (old @tasks).get(other)
  }

  claim if (old self).is_even() { @is_even() }

  id = @next_id
  task = Task(rate, @now)
  @next_id = id.next()
  @tasks[id] = task
  _ = @upcoming.put((task.window.release, id), ())
  id
}

pub fn Roster.remove(edit self, id: TaskId) -> Task? {
  claim @now == old @now and result == (old @tasks).get(id) and not @tasks.has(id)
  claim @tasks.entry_list() == map_without_key((old @tasks).entry_list(), id)
  claim every other: TaskId { other == id or @tasks.get(other) == (old @tasks).get(other) }
  claim if (old self).is_even() { @is_even() }

  task = try @tasks.swap_remove(id)
  _ = @upcoming.remove((task.window.release, id))
  _ = @ready.remove(Rank.of(id, task.window))
  if task.change is some(change) { _ = @changing.remove((change.starts_at, id)) }
  task
}

// Replaces a task's waiting change. That may change its next piece's window, and so its rank.
pub fn Roster.set_change(edit self, id: TaskId, change: RateChange?) {
  proved require @tasks.get(id) is some(task)
    and if change is some(booked) {
      booked.starts_at >= @now
        and task.is_period_end(booked.starts_at)
        and task.lag_at(booked.starts_at) >= 0
        and booked.is_raise_or_timely_cut(task.rate)
    }

  claim @now == old @now and keeps_order(@tasks, old @tasks)
  claim @tasks.get(id) is some(after)
    and after.has_same_progress((old @tasks)[id])
    and after.change == change
  claim every other: TaskId { other == id or @tasks.get(other) == (old @tasks).get(other) }
  claim @tasks.entry_list() == map_with_entry((old @tasks).entry_list(), id, @tasks[id])
  claim if (old self).is_even() { @is_even() }

  edit task = @tasks[id]
  _ = @ready.remove(Rank.of(id, task.window))
  if task.change is some(dropped) { _ = @changing.remove((dropped.starts_at, id)) }
  task.wait_for(change)
  if change is some(booked) { _ = @changing.put((booked.starts_at, id), ()) }
  _ = @upcoming.put((task.window.release, id), ())
}

// Gives their new rates to the tasks whose changes are due.
pub fn Roster.start_due_changes(edit self) {
  proved require @is_even()
  claim @now == old @now and keeps_order(@tasks, old @tasks)
  claim @is_even() and @has_no_change_due()
  claim starts_changes(@tasks, old @tasks, @now)

  while @changing.first() is some(entry) and entry.key.0 <= @now {
    invariant @now == old @now and keeps_order(@tasks, old @tasks) and @is_even()
    invariant every id: TaskId {
      @tasks.get(id) == (old @tasks).get(id)
        or ((old @tasks).get(id) is some(was)
          and @tasks.get(id) is some(task)
          and task.is_brought_up_to(was, @now))
    }

    decreases @changing.size

    due = @changing.pop_first() else never
    @tasks[due.key.1].start_change()
  }
}

// Picks the tasks for the current slot, most urgent first, and moves on to the next slot.
pub fn Roster.run_slot(edit self, workers: Size) -> List<TaskId> {
  proved require due_count(@tasks, @now) <= workers and @has_no_change_due()
  claim @now == old @now + 1 and @next_id == old @next_id
  claim keeps_order(@tasks, old @tasks)
  claim result.size <= workers and are_distinct(result)
  claim are_most_urgent(result, old @tasks, old @now, workers)
  claim counts_runs(@tasks, old @tasks, result)
  claim if (old self).is_even() { @is_even() }

  if @now == max_count { out_of_numbers() }
  @release_pieces()
  picks = @run_most_urgent(workers)
  @now += 1
  proof due_tasks_are_picked(picks, old @tasks, old @now, workers)

  // No task has fallen a whole slot behind. That's proved, and checked here too for the sake of
  // tests.
  if @ready.first() is some(entry) and entry.key.deadline <= @now { never }

  // A task that sat out is either still upcoming, or due no sooner than the one just checked.
  prove every id, task in old @tasks { picks.has(id) or @now < task.window.deadline }
  prove every id, task in @tasks {
    if (old @tasks)[id].is_even_at(old @now) { task.is_even_at(@now) }
  } by {
    stays_even((old @tasks)[id], task, old @now)
  }

  picks
}

fn Roster.release_pieces(edit self) {
  claim identical(@tasks, old @tasks) and @now == old @now
  claim every id, task in @tasks {
    if task.window.release <= @now { @ready.has(Rank.of(id, task.window)) }
  }

  while @upcoming.first() is some(entry) and entry.key.0 <= @now {
    invariant identical(@tasks, old @tasks) and @now == old @now
    decreases @upcoming.size

    released = @upcoming.pop_first() else never
    id = released.key.1
    _ = @ready.put(Rank.of(id, @tasks[id].window), ())
  }
}

fn Roster.run_most_urgent(edit self, workers: Size) -> List<TaskId> {
  proved require @now < max_count and @has_no_change_due()
  claim @now == old @now and result.size <= workers and are_distinct(result)
  claim counts_runs(@tasks, old @tasks, result) and keeps_order(@tasks, old @tasks)
  claim took_least(result, self, old self)
  claim result.size == workers or @ready.entries().size == 0

  var picks = List<TaskId>()
  while picks.size < workers {
    invariant @now == old @now and picks.size <= workers and are_distinct(picks)
    invariant counts_runs(@tasks, old @tasks, picks) and keeps_order(@tasks, old @tasks)
    invariant took_least(picks, self, old self)

    picks.push(@run_first() else break)
  }

  picks
}

// A task that runs is upcoming again even if its next piece has already been released, which is
// what keeps it from being picked twice.
fn Roster.run_first(edit self) -> TaskId? {
  proved require @now < max_count and @has_no_change_due()
  claim @now == old @now and keeps_order(@tasks, old @tasks)
  claim if result is some(id) {
    (old @tasks).get(id) is some(before)
      and @tasks.get(id) is some(after)
      and after.is_one_run_past(before)
      and (old @ready).has(Rank.of(id, before.window))
      and (every other: TaskId { other == id or @tasks.get(other) == (old @tasks).get(other) })
      and (every rank: Rank {
        @ready.has(rank) == (rank.id != id and (old @ready).has(rank))
      })
      and every entry in @ready.entries() { Rank.of(id, before.window) < entry.key }
  } else {
    identical(@tasks, old @tasks)
      and @ready.entries().size == 0
      and (old @ready).entries().size == 0
  }

  first = try @ready.pop_first()
  id = first.key.id
  edit task = @tasks[id]
  task.record_run()
  _ = @upcoming.put((task.window.release, id), ())
  id
}

// Whether every pick's piece has been released, and any other released piece is passed over only
// because all the workers have more urgent ones.
pub spec fn are_most_urgent(
  picks: [TaskId],
  tasks: Map<TaskId, Task>,
  slot: Int,
  workers: Int,
) -> Bool {
  (every pick in picks {
    tasks.get(pick) is some(task) and task.window.release <= slot
  })
    and every id, task in tasks {
      if task.window.release <= slot and not picks.has(id) {
        picks.size == workers
          and every pick in picks { Rank.of(pick, tasks[pick].window) < Rank.of(id, task.window) }
      }
    }
}

// Whether each pick has had one more run, and nothing else about the tasks has changed.
pub spec fn counts_runs(
  after: Map<TaskId, Task>,
  before: Map<TaskId, Task>,
  picks: [TaskId],
) -> Bool {
  every id: TaskId {
    if picks.has(id) {
      before.get(id) is some(was) and after.get(id) is some(task) and task.is_one_run_past(was)
    } else {
      after.get(id) == before.get(id)
    }
  }
}

// Whether the changes that are due have been made, and nothing else about the tasks has changed.
pub spec fn starts_changes(after: Map<TaskId, Task>, before: Map<TaskId, Task>, now: Int) -> Bool {
  every id: TaskId {
    if before.get(id) is some(was) {
      after.get(id) is some(task) and task.is_brought_up_to(was, now)
    } else {
      not after.has(id)
    }
  }
}

// Whether the maps list the same ids in the same order, so that their sums can be compared term by
// term.
pub spec fn keeps_order(after: Map<TaskId, Task>, before: Map<TaskId, Task>) -> Bool {
  after.entry_list().size == before.entry_list().size
    and every i, entry in before.entry_list() { after.entry_list()[i].key == entry.key }
}

// Whether the picks came from the front of the ready queue, and the rest are still in it.
spec fn took_least(picks: [TaskId], after: Roster, before: Roster) -> Bool {
  (every rank: Rank {
    after.ready.has(rank) == (before.ready.has(rank) and not picks.has(rank.id))
  })
    and every pick in picks {
      before.tasks.get(pick) is some(task)
        and before.ready.has(Rank.of(pick, task.window))
        and every entry in after.ready.entries() { Rank.of(pick, task.window) < entry.key }
    }
}
