// Lemmas that count the tasks, and add up their rates.

part of roster

pub proof fn runs_keep_load(after: Map<TaskId, Task>, before: Map<TaskId, Task>, picks: [TaskId]) {
  require counts_runs(after, before, picks), keeps_order(after, before)
  claim load(after) == load(before)

  prove every i, entry in before.entry_list() {
    after.entry_list()[i].value.rate == entry.value.rate
  }
}

// If some different tasks all pass a test, then at least that many do.
pub proof fn picks_are_counted(
  picks: [TaskId],
  tasks: Map<TaskId, Task>,
  passes: fn(MapEntry<TaskId, Task>) -> Bool,
) {
  require are_distinct(picks)
  require every pick in picks {
    tasks.get(pick) is some(task) and passes(MapEntry { key: pick, value: task })
  }

  claim picks.size <= tasks.entry_list().count(passes)

  pigeonhole(
    picks,
    pick => MapEntry { key: pick, value: tasks[pick] },
    tasks.entry_list().filter(passes),
  )
}

proof fn due_tasks_are_picked(picks: [TaskId], tasks: Map<TaskId, Task>, slot: Int, workers: Int) {
  require due_count(tasks, slot) <= workers
  require are_distinct(picks), are_most_urgent(picks, tasks, slot, workers)
  claim every id, task in tasks { picks.has(id) or task.window.deadline > slot + 1 } by {
    picks_are_counted(picks + [id], tasks, entry => entry.value.window.deadline <= slot + 1)
  }
}
