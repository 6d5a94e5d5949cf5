// Decides when a rate fits the workers, counting the changes of rate that are waiting, and the
// shares that departed tasks still hold.

part proofs/shares

import sorted { Entry, SortedMap }
import ./rate { Rate }
import ./shifts { Shifts }
import ./spare { Spare }
import ./task { RateChange, Task, TaskId }
import ./ticks { ticks, ticks_per_slot }

// `fits_at` is the first slot at which the rate would fit if no other task came or went. It's none
// if there won't be room even once every share is freed and every waiting change is made.
pub data NoRoom { fits_at: Int? }

pub NoRoom is Shown {
  fn text(self) -> Text {
    match @fits_at {
      some(slot) => "the workers have no room for that rate until slot {slot}"
      none => "the workers have no room for that rate unless a task is removed"
    }
  }
}

pub type Held = Entry<(Int, TaskId), Rate>

// Later than anything that can be booked.
pub const end_of_time = Int.max_value()

pub type Shares {
  // What's spare in the current slot.
  spare: Spare,
  shifts: Shifts,

  // By the slot from which each may be reused.
  pub readonly held_back: SortedMap<(Int, TaskId), Rate>,
}
  claim @held_back.is_valid()
  claim every slot: Int { @spare_at(slot) >= 0 }

// The ticks of a slot that will belong to no running task, and so be either spare or held back.
pub spec fn Shares.unused_at(self, slot: Int) -> Int {
  @spare.ticks() + total(@held_back.entries()) + @shifts.gain_by(slot)
}

pub spec fn Shares.spare_at(self, slot: Int) -> Int {
  @unused_at(slot) - total_at(@held_back.entries(), slot)
}

pub spec fn total(held: [Held]) -> Int { held.sum(entry => ticks(entry.value)) }

// The ticks of a slot that are held back.
pub spec fn total_at(held: [Held], slot: Int) -> Int {
  held.sum(entry => if entry.key.0 > slot { ticks(entry.value) } else { 0 })
}

// Whether `first` is the earliest slot in `start..=end` from which so many ticks stay spare until
// `end`.
pub spec fn Shares.is_first_with_room(self, first: Int, wanted: Int, start: Int, end: Int) -> Bool {
  start <= first <= end
    and (first == start or @spare_at(first - 1) < wanted)
    and every slot in first..end { @spare_at(slot) >= wanted }
}

pub fn Shares.new(workers: Size) -> Shares {
  claim every slot: Int { result.unused_at(slot) == workers * ticks_per_slot() }
  claim result.held_back.entries().size == 0

  Shares { spare: Spare(workers), shifts: Shifts(), held_back: SortedMap.new() }
}

// Takes a rate out of every slot from now on.
pub fn Shares.reserve(edit self, rate: Rate, now: Size) fails NoRoom {
  left = @spare.minus(rate)
  first = @first_slot_with_room(left, now, end_of_time)
  if first > now {
    fail NoRoom { fits_at: if first < end_of_time { first } else { none } }
  }

  @spare = left
}

// Returns the slot from which a task could have this rate, or none if there isn't one. The change
// that it already has waiting is left out of account.
pub fn Shares.slot_for_change(self, task: Task, rate: Rate, now: Size) -> Int? {
  // The task is booked at its present rate until `turn`, and at `later` from then on.
  turn = task.change?.starts_at else now
  later = task.change?.rate else task.rate
  var fits_at = @first_slot_for_swap(later, rate, turn, end_of_time)
  if fits_at == end_of_time { return none }
  if fits_at == turn { fits_at = @first_slot_for_swap(task.rate, rate, now, turn) }
  if rate == task.rate {
    return if fits_at == now { now } else { none }
  }

  // It keeps its present rate until then, and may have promised that room to another task.
  slot = task.period_end_from(fits_at)
  if slot > turn and @first_slot_for_swap(later, task.rate, turn, slot) > turn { return none }
  slot
}

// Like `first_slot_with_room`, for one rate in place of another.
fn Shares.first_slot_for_swap(self, booked: Rate, wanted: Rate, start: Int, end: Int) -> Int {
  proved require start <= end
  claim @is_first_with_room(result, ticks(wanted) - ticks(booked), start, end)

  if not booked.is_below(wanted) { return start }
  @first_slot_with_room(@spare.plus(booked).minus(wanted), start, end)
}

// `left` is what would be spare now if some more were taken. Returns the first slot in
// `start..=end` from which that would overbook no slot before `end`.
fn Shares.first_slot_with_room(self, left: Spare, start: Int, end: Int) -> Int {
  proved require start <= end
  claim @is_first_with_room(result, @spare.ticks() - left.ticks(), start, end)

  if left.is_at_least(@shifts.raises) { return start }

  var shifts = @shifts.by_slot.iter(), held = @held_back.iter()
  var next_shift = shifts.next(), next_share = held.next()
  var spare = copy left, slot = start, first = start
  while slot < end {
    shift_at = min(end, next_shift?.key.0 else end)
    if next_shift is some(shift) and shift.key.0 <= slot {
      spare = shift.value.applied_to(spare)
      next_shift = shifts.next()
    } else if not spare.is_negative() {
      // Only a shift can take room away, so no more shares need adding up before the next one.
      slot = shift_at
    } else if next_share is some(share) and share.key.0 <= slot {
      spare = spare.plus(share.value)
      next_share = held.next()
    } else {
      slot = min(shift_at, next_share?.key.0 else end)
      first = slot
    }
  }

  first
}

// Books a change in place of the one that the task has waiting. Either may be none.
pub fn Shares.replace_change(edit self, task: Task, change: RateChange?) {
  @shifts.replace(task, change)
}

// Drops a departing task's waiting change, and holds back its present rate.
pub fn Shares.hold_back(edit self, id: TaskId, task: Task, until: Int) {
  spec rate = task.rate
  proved require not @held_back.has((until, id))
  claim @held_back.get((until, id)) == rate
  claim every key: (Int, TaskId) {
    key == (until, id) or @held_back.get(key) == (old @held_back).get(key)
  }

  claim is_permutation(
    @held_back.entries(),
    (old @held_back).entries() + [Entry { key: (until, id), value: rate }],
  )
  claim every slot: Int { @unused_at(slot) == (old self).unused_at(slot) + ticks(rate) }

  @shifts.replace(task, none)
  _ = @held_back.put((until, id), task.rate)
}

// Frees the shares that were held back until `now` or earlier, and makes the shifts that are due.
pub fn Shares.settle_due(edit self, now: Size) {
  claim every slot in now..end_of_time { @unused_at(slot) == (old self).unused_at(slot) }
  claim @held_back.entries() == (old @held_back).entries().filter(entry => entry.key.0 > now)
  claim every key: (Int, TaskId) {
    @held_back.get(key) == if key.0 > now { (old @held_back).get(key) } else { none }
  }

  while @held_back.first() is some(entry) and entry.key.0 <= now {
    invariant every key: (Int, TaskId) {
      key.0 <= now or @held_back.get(key) == (old @held_back).get(key)
    }

    invariant every slot in now..end_of_time { @unused_at(slot) == (old self).unused_at(slot) }
    invariant @held_back.entries().filter(held => held.key.0 > now)
      == (old @held_back).entries().filter(held => held.key.0 > now)
    decreases @held_back.size

    freed = @held_back.pop_first() else never
    @spare = @spare.plus(freed.value)
  }

  while @shifts.pop_due(now) is some(shift) { @spare = shift.applied_to(@spare) }
}
