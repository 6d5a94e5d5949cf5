// Decides which worker runs each of a slot's tasks, and keeps each on the one that it last ran on
// where it can.

part proofs/seating

import ./limits { one_more }
import ./task { Task }
import ./task_id { TaskId, are_distinct }

// Where and when a task last ran.
pub data Seat { worker: Size, slot: Size }

pub type Seating {
  pub readonly workers: Size,
  pub readonly seats: Map<TaskId, Seat>,

  // For each worker, how many tasks last ran on it. A worker with none is vacant.
  residents: List<Size>,
}
  claim every a, seat in @seats {
    every b, other in @seats { a == b or seat != other }
  }
  claim every _, seat in @seats { seat.worker < @workers }
  claim @residents.size == @workers
  claim every worker, count in @residents {
    count == @seats.entry_list().count(entry => entry.value.worker == worker)
  }

pub fn Seating.new(workers: Size) -> Seating {
  Seating { workers, seats: Map(), residents: List.filled(workers, 0) }
}

// Returns each worker's task for this slot, and remembers where they ran.
pub fn Seating.place(edit self, picks: [TaskId], slot: Size) -> List<TaskId?> {
  require picks.size <= @workers
  proved require are_distinct(picks)
  proved require every _, seat in @seats { seat.slot < slot }
  claim @workers == old @workers and result.size == @workers
  claim has_nobody_twice(result)
  claim picks.size < @workers or not result.has(none)
  claim every id: TaskId { result.has(some(id)) == picks.has(id) }
  claim every id in picks { is_only_moved_for_cause(id, result, old @seats) }
  claim every worker, occupant in result {
    if occupant is some(id) { @seats.get(id) == Seat { worker, slot } }
  }

  claim every id: TaskId { picks.has(id) or @seats.get(id) == (old @seats).get(id) }
  claim every id, seat in @seats {
    seat.slot <= slot and (picks.has(id) or (old @seats).has(id))
  }

  claim fills_vacancies_first(result, old @seats)

  var placed = @returning(picks)
  @seat_the_rest(edit placed, picks)
  proof pigeonhole(picks, id => some(id), placed)
  for worker, occupant in placed {
    invariant @workers == old @workers
    invariant every w in 0..worker {
      if placed[w] is some(id) { @seats.get(id) == Seat { worker: w, slot } }
    }

    invariant every id: TaskId {
      placed[..worker].has(some(id)) or @seats.get(id) == (old @seats).get(id)
    }

    if occupant is some(id) { @record(id, Seat { worker, slot }) }
  }

  placed
}

pub fn Seating.forget(edit self, id: TaskId) {
  claim @workers == old @workers and not @seats.has(id)
  claim every other: TaskId { other == id or @seats.get(other) == (old @seats).get(other) }

  if @seats.swap_remove(id) is some(seat) { @residents[seat.worker] -= 1 }
}

// The highest-numbered workers come or go. A task whose worker goes is left as if it had never run.
pub fn Seating.set_workers(edit self, workers: Size) {
  claim @workers == workers
  claim every id: TaskId {
    @seats.get(id)
      == if (old @seats).get(id) is some(seat) and seat.worker < workers {
        some(seat)
      } else {
        none
      }
  }

  if workers < @workers { @seats.retain((_, seat) => seat.worker < workers) }
  @residents.truncate(workers)
  @residents.grow_to(workers, 0)
  @workers = workers
}

fn Seating.record(edit self, id: TaskId, seat: Seat) {
  proved require seat.worker < @workers and every _, other in @seats { other != seat }
  claim @workers == old @workers and @seats.get(id) == seat
  claim every other: TaskId { other == id or @seats.get(other) == (old @seats).get(other) }

  if @seats.put(id, seat) is some(last) { @residents[last.worker] -= 1 }
  @residents[seat.worker] = one_more(@residents[seat.worker])
}

// Gives each worker back to the pick that ran on it most recently, if there is one.
fn Seating.returning(self, picks: [TaskId]) -> List<TaskId?> {
  claim result.size == @workers
  claim every worker, occupant in result {
    if occupant is some(id) { picks.has(id) and @seats.get(id)?.worker == worker }
  }

  claim every id in picks { is_only_moved_for_cause(id, result, @seats) }

  var placed = List<TaskId?>.filled(@workers, none)
  for id in picks {
    seat = @seats.get(id) else continue
    if placed[seat.worker] is some(rival) and @seats[rival].slot >= seat.slot { continue }
    placed[seat.worker] = id
  }

  placed
}

// The picks that are new, or whose worker was taken, get the vacant workers in order, and then the
// other free ones. Two tasks that share a worker may want it at once, and then one has to move.
fn Seating.seat_the_rest(self, edit placed: List<TaskId?>, picks: [TaskId]) {
  proved require are_distinct(picks) and picks.size <= @workers and placed.size == @workers
  proved require every worker, occupant in placed {
    if occupant is some(id) { picks.has(id) and @seats.get(id)?.worker == worker }
  }

  claim placed.size == (old placed).size
  claim every w, occupant in old placed { occupant is none or placed[w] == occupant }
  claim has_nobody_twice(placed)
  claim every id in picks { placed.has(some(id)) }
  claim every occupant in placed {
    if occupant is some(id) { picks.has(id) }
  }

  claim fills_vacancies_first(placed, @seats)

  var vacant = 0, worker = 0
  for at, id in picks {
    invariant every w, occupant in placed {
      occupant == (old placed)[w] or (occupant is some(other) and picks[..at].has(other))
    }

    invariant worker <= placed.size and every w in 0..worker { placed[w] is not none }
    invariant vacant <= placed.size
      and every w in 0..vacant { placed[w] is not none or not is_vacant(w, @seats) }

    invariant vacant == placed.size or is_unshared(placed, @seats)

    if @seats.get(id) is some(seat) and placed[seat.worker] == id { continue }

    while vacant < @workers and (@residents[vacant] > 0 or placed[vacant] is not none) {
      vacant += 1
    }

    if vacant < @workers {
      placed[vacant] = id
      continue
    }

    proof a_worker_is_free(placed, picks, id)
    while placed[worker] is not none { worker += 1 }

    placed[worker] = id
  }
}

proof fn a_worker_is_free(placed: [TaskId?], picks: [TaskId], unplaced: TaskId) {
  require picks.size <= placed.size, has_nobody_twice(placed)
  require picks.has(unplaced), not placed.has(some(unplaced))
  require every occupant in placed {
    if occupant is some(id) { picks.has(id) }
  }

  claim placed.has(none)

  if not placed.has(none) {
    pigeonhole(placed, occupant => occupant else unplaced, picks)
  }
}

pub spec fn has_nobody_twice(placed: [TaskId?]) -> Bool {
  every i in 0..placed.size {
    every j in 0..i { placed[i] is none or placed[i] != placed[j] }
  }
}

spec fn is_vacant(worker: Int, seats: Map<TaskId, Seat>) -> Bool {
  every _, seat in seats { seat.worker != worker }
}

// Whether each task has been put on its own worker, or a vacant one.
spec fn is_unshared(placed: [TaskId?], seats: Map<TaskId, Seat>) -> Bool {
  every worker, occupant in placed {
    if occupant is some(id) { seats.get(id)?.worker == worker or is_vacant(worker, seats) }
  }
}

// Whether a task is only put on another's worker once all the vacant ones have been given out.
pub spec fn fills_vacancies_first(placed: [TaskId?], seats: Map<TaskId, Seat>) -> Bool {
  is_unshared(placed, seats)
    or every worker, occupant in placed { occupant is not none or not is_vacant(worker, seats) }
}

// Whether no two tasks last ran on the same worker.
pub spec fn are_apart(seats: Map<TaskId, Seat>) -> Bool {
  every a, seat in seats {
    every b, other in seats { a == b or seat.worker != other.worker }
  }
}

// Whether the worker on which a task last ran went to that task, or to another that last ran there
// too, and no less recently.
pub spec fn is_only_moved_for_cause(
  id: TaskId,
  placed: [TaskId?],
  seats: Map<TaskId, Seat>,
) -> Bool {
  own = seats.get(id) else return true
  own.worker < placed.size
    and placed[own.worker] is some(holder)
    and seats.get(holder) is some(seat)
    and seat.worker == own.worker
    and seat.slot >= own.slot
}
