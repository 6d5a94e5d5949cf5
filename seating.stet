// Decides which worker runs each of a slot's tasks, moving as few of them as it can.

import ./task { TaskId }

// Where and when a task last ran.
pub data Seat { worker: Size, slot: Size }

pub type Seating { pub readonly workers: Size, pub readonly seats: Map<TaskId, Seat> }

pub fn Seating.new(workers: Size) -> Seating { Seating { workers, seats: Map() } }

// Returns each worker's task for this slot, and remembers where they ran.
pub fn Seating.place(edit self, picks: [TaskId], slot: Size) -> List<TaskId?> {
  require picks.size <= @workers

  var placed = @returning(picks)
  @seat_the_rest(edit placed, picks)
  for worker, occupant in placed {
    if occupant is some(id) { @seats[id] = Seat { worker, slot } }
  }

  placed
}

pub fn Seating.forget(edit self, id: TaskId) { _ = @seats.swap_remove(id) }

// Gives each worker back to the pick that ran on it most recently, if there is one.
fn Seating.returning(self, picks: [TaskId]) -> List<TaskId?> {
  var placed = List<TaskId?>.filled(@workers, none)
  for id in picks {
    seat = @seats.get(id) else continue
    if placed[seat.worker] is some(rival) and @seats[rival].slot >= seat.slot { continue }
    placed[seat.worker] = id
  }

  placed
}

// The picks that are new, or whose worker was taken, get the free workers in order.
fn Seating.seat_the_rest(self, edit placed: List<TaskId?>, picks: [TaskId]) {
  var worker = 0
  for id in picks {
    if @seats.get(id) is some(seat) and placed[seat.worker] == id { continue }
    while placed[worker] is not none { worker += 1 }
    placed[worker] = id
  }
}
