// Lemmas that count the tasks, and add up their rates.

part of roster

pub proof fn same_rates_keep_load(after: Map<TaskId, Task>, before: Map<TaskId, Task>, now: Int) {
  require keeps_order(after, before)
  require every id, was in before {
    after.get(id) is some(task)
      and (task.is_one_run_past(was) or task == was or task.is_brought_up_to(was, now))
  }

  claim every slot: Int {
    if slot >= now { load_at(after, slot) == load_at(before, slot) }
  } by {
    prove every i, entry in before.entry_list() {
      after.entry_list()[i].value.rate_at(slot) == entry.value.rate_at(slot)
    }
  }
}

pub proof fn load_follows_change(after: Map<TaskId, Task>, before: Map<TaskId, Task>, id: TaskId) {
  require before.has(id), after.has(id)
  require after.entry_list() == map_with_entry(before.entry_list(), id, after[id])
  claim every slot: Int {
    load_at(after, slot)
      == load_at(before, slot) + ticks(after[id].rate_at(slot)) - ticks(before[id].rate_at(slot))
  }
}

pub proof fn load_follows_removal(after: Map<TaskId, Task>, before: Map<TaskId, Task>, id: TaskId) {
  require before.has(id), after.entry_list() == map_without_key(before.entry_list(), id)
  claim every slot: Int {
    load_at(after, slot) == load_at(before, slot) - ticks(before[id].rate_at(slot))
  }
}

// Once every cut has been made, the other tasks' load can only rise.
pub proof fn late_load_rises(tasks: Map<TaskId, Task>, id: TaskId, early: Int, late: Int) {
  require tasks.has(id), max_freed_at <= early <= late
  claim load_at(tasks, early) - ticks(tasks[id].rate_at(early))
    <= load_at(tasks, late) - ticks(tasks[id].rate_at(late))

  sum_le(
    map_without_key(tasks.entry_list(), id),
    entry => ticks(entry.value.rate_at(early)),
    entry => ticks(entry.value.rate_at(late)),
  )
}

// If some different tasks all pass a test, then at least that many do.
pub proof fn picks_are_counted(
  picks: [TaskId],
  tasks: Map<TaskId, Task>,
  passes: fn(MapEntry<TaskId, Task>) -> Bool,
) {
  require are_distinct(picks)
  require every pick in picks {
    tasks.get(pick) is some(task) and passes(MapEntry { key: pick, value: task })
  }

  claim picks.size <= tasks.entry_list().count(passes)

  pigeonhole(
    picks,
    pick => MapEntry { key: pick, value: tasks[pick] },
    tasks.entry_list().filter(passes),
  )
}

proof fn due_tasks_are_picked(picks: [TaskId], tasks: Map<TaskId, Task>, slot: Int, workers: Int) {
  require due_count(tasks, slot) <= workers
  require are_distinct(picks), are_most_urgent(picks, tasks, slot, workers)
  claim every id, task in tasks { picks.has(id) or task.window.deadline > slot + 1 } by {
    picks_are_counted(picks + [id], tasks, entry => entry.value.window.deadline <= slot + 1)
  }
}
