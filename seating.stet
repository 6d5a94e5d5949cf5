// Decides which worker runs each of a slot's tasks, moving as few of them as it can.

import ./task { TaskId, are_distinct }

// Where and when a task last ran.
pub data Seat { worker: Size, slot: Size }

pub type Seating { pub readonly workers: Size, pub readonly seats: Map<TaskId, Seat> }
  claim every a, seat in @seats {
    every b, other in @seats { a == b or seat != other }
  }
  claim every _, seat in @seats { seat.worker < @workers }

pub fn Seating.new(workers: Size) -> Seating { Seating { workers, seats: Map() } }

// Returns each worker's task for this slot, and remembers where they ran.
pub fn Seating.place(edit self, picks: [TaskId], slot: Size) -> List<TaskId?> {
  require picks.size <= @workers
  proved require are_distinct(picks)
  proved require every _, seat in @seats { seat.slot < slot }
  claim @workers == old @workers and result.size == @workers
  claim has_nobody_twice(result)
  claim picks.size < @workers or not result.has(none)
  claim every id: TaskId { result.has(some(id)) == picks.has(id) }
  claim every id in picks { is_only_moved_for_cause(id, result, old @seats) }
  claim every worker, occupant in result {
    if occupant is some(id) { @seats.get(id) == Seat { worker, slot } }
  }

  claim every id: TaskId { picks.has(id) or @seats.get(id) == (old @seats).get(id) }

  var placed = @returning(picks)
  @seat_the_rest(edit placed, picks)
  proof pigeonhole(picks, id => some(id), placed)
  for worker, occupant in placed {
    invariant @workers == old @workers
    invariant every w in 0..worker {
      if placed[w] is some(id) { @seats.get(id) == Seat { worker: w, slot } }
    }

    invariant every id: TaskId {
      placed[..worker].has(some(id)) or @seats.get(id) == (old @seats).get(id)
    }

    if occupant is some(id) { @seats[id] = Seat { worker, slot } }
  }

  placed
}

pub fn Seating.forget(edit self, id: TaskId) { _ = @seats.swap_remove(id) }

// Gives each worker back to the pick that ran on it most recently, if there is one.
fn Seating.returning(self, picks: [TaskId]) -> List<TaskId?> {
  claim result.size == @workers
  claim every worker, occupant in result {
    if occupant is some(id) { picks.has(id) and @seats.get(id)?.worker == worker }
  }

  claim every id in picks { is_only_moved_for_cause(id, result, @seats) }

  var placed = List<TaskId?>.filled(@workers, none)
  for id in picks {
    seat = @seats.get(id) else continue
    if placed[seat.worker] is some(rival) and @seats[rival].slot >= seat.slot { continue }
    placed[seat.worker] = id
  }

  placed
}

// The picks that are new, or whose worker was taken, get the free workers in order.
fn Seating.seat_the_rest(self, edit placed: List<TaskId?>, picks: [TaskId]) {
  proved require are_distinct(picks) and picks.size <= @workers and placed.size == @workers
  proved require every worker, occupant in placed {
    if occupant is some(id) { picks.has(id) and @seats.get(id)?.worker == worker }
  }

  claim placed.size == (old placed).size
  claim every w, occupant in old placed { occupant is none or placed[w] == occupant }
  claim has_nobody_twice(placed)
  claim every id in picks { placed.has(some(id)) }
  claim every occupant in placed {
    if occupant is some(id) { picks.has(id) }
  }

  var worker = 0
  for at, id in picks {
    invariant every w, occupant in placed {
      occupant == (old placed)[w] or (occupant is some(other) and picks[..at].has(other))
    }

    invariant worker <= placed.size and every w in 0..worker { placed[w] is not none }

    if @seats.get(id) is some(seat) and placed[seat.worker] == id { continue }
    proof a_worker_is_free(placed, picks, id)
    while placed[worker] is not none { worker += 1 }

    placed[worker] = id
  }
}

proof fn a_worker_is_free(placed: [TaskId?], picks: [TaskId], unplaced: TaskId) {
  require picks.size <= placed.size, has_nobody_twice(placed)
  require picks.has(unplaced), not placed.has(some(unplaced))
  require every occupant in placed {
    if occupant is some(id) { picks.has(id) }
  }

  claim placed.has(none)

  if not placed.has(none) {
    pigeonhole(placed, occupant => occupant else unplaced, picks)
  }
}

pub spec fn has_nobody_twice(placed: [TaskId?]) -> Bool {
  every i in 0..placed.size {
    every j in 0..i { placed[i] is none or placed[i] != placed[j] }
  }
}

// Whether no two tasks last ran on the same worker.
pub spec fn are_apart(seats: Map<TaskId, Seat>) -> Bool {
  every a, seat in seats {
    every b, other in seats { a == b or seat.worker != other.worker }
  }
}

// Whether the worker on which a task last ran went to that task, or to another that last ran there
// too, and no less recently.
pub spec fn is_only_moved_for_cause(
  id: TaskId,
  placed: [TaskId?],
  seats: Map<TaskId, Seat>,
) -> Bool {
  own = seats.get(id) else return true
  own.worker < placed.size
    and placed[own.worker] is some(holder)
    and seats.get(holder) is some(seat)
    and seat.worker == own.worker
    and seat.slot >= own.slot
}
