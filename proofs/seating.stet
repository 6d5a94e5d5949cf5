// Lemmas that show that no task moves while there's a worker for each.

part of seating

pub proof fn few_tasks_stay_apart(
  after: Map<TaskId, Seat>,
  before: Map<TaskId, Seat>,
  tasks: Map<TaskId, Task>,
  placed: [TaskId?],
) {
  require fills_vacancies_first(placed, before), every id, _ in after { tasks.has(id) }
  require every worker, occupant in placed {
    if occupant is some(id) {
      after.get(id)?.worker == worker and is_only_moved_for_cause(id, placed, before)
    }
  }

  require every id: TaskId { placed.has(some(id)) or after.get(id) == before.get(id) }
  claim if tasks.size <= placed.size and are_apart(before) {
    are_apart(after) and every id, seat in before { after.get(id)?.worker == seat.worker }
  }

  if tasks.size <= placed.size and are_apart(before) and not is_unshared(placed, before) {
    seats_are_counted(after, tasks)
    full_is_apart(after, placed.size)
  }
}

// If the tasks have taken every worker, and don't outnumber them, then no two share one.
proof fn full_is_apart(seats: Map<TaskId, Seat>, workers: Int) {
  require seats.size <= workers, every worker in 0..workers { not is_vacant(worker, seats) }
  claim are_apart(seats)

  taken = seats.entry_list().map(entry => entry.value.worker)
  pigeonhole(range_list(0, workers), worker => worker, taken)
}

proof fn seats_are_counted(seats: Map<TaskId, Seat>, tasks: Map<TaskId, Task>) {
  require every id, _ in seats { tasks.has(id) }
  claim seats.size <= tasks.size

  pigeonhole(seats.entry_list(), entry => entry.key, tasks.keys())
}
