// Decides whether a rate fits the workers, counting the shares that departed tasks still hold.

import sorted { SortedMap }
import ./rate { Rate }
import ./spare { Spare, is_sum }
import ./task { TaskId }

// `fits_at` is the first slot at which the rate would fit if no other task came or went. It's none
// if the shares that are being held back won't be enough.
pub data NoRoom { fits_at: Int? }

pub NoRoom is Shown {
  fn text(self) -> Text {
    match @fits_at {
      some(slot) => "the workers have no room for that rate until slot {slot}"
      none => "the workers have no room for that rate unless a task is removed"
    }
  }
}

pub type Shares {
  spare: Spare,

  // By the slot from which each may be reused.
  pub readonly held_back: SortedMap<(Int, TaskId), Rate>,
}
  claim @held_back.is_valid()

pub fn Shares.new(workers: Size) -> Shares {
  Shares { spare: Spare(workers), held_back: SortedMap.new() }
}

pub fn Shares.reserve(edit self, rate: Rate) fails NoRoom {
  claim succeeds == (old @spare).covers(rate)
  claim if succeeds {
    is_sum(@spare, old @spare, -rate.slots, rate.period)
  } else {
    identical(self, old self)
  }

  @spare = @spare.minus(rate) else fail NoRoom { fits_at: @first_slot_with_room(rate) }
}

fn Shares.first_slot_with_room(self, wanted: Rate) -> Int? {
  var spare = copy @spare
  for entry in @held_back.iter() {
    spare = spare.plus(entry.value)
    if spare.covers(wanted) { return entry.key.0 }
  }

  none
}

pub fn Shares.hold_back(edit self, id: TaskId, rate: Rate, until: Int) {
  claim @held_back.get((until, id)) == rate

  _ = @held_back.put((until, id), rate)
}

// Frees the shares that were held back until `now` or earlier.
pub fn Shares.free_due(edit self, now: Size) {
  claim every key: (Int, TaskId) {
    @held_back.get(key) == if key.0 > now { (old @held_back).get(key) } else { none }
  }

  while @held_back.first() is some(entry) and entry.key.0 <= now {
    invariant every key: (Int, TaskId) {
      key.0 <= now or @held_back.get(key) == (old @held_back).get(key)
    }

    @spare = @spare.plus(entry.value)
    _ = @held_back.pop_first()
  }
}
