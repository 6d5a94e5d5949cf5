// Decides whether a rate fits the workers, counting the shares that departed tasks still hold.

part proofs/shares

import sorted { Entry, SortedMap }
import ./rate { Rate }
import ./spare { Spare }
import ./task { TaskId }
import ./ticks { ticks, ticks_per_slot }

// `fits_at` is the first slot at which the rate would fit if no other task came or went. It's none
// if the shares that are being held back won't be enough.
pub data NoRoom { fits_at: Int? }

pub NoRoom is Shown {
  fn text(self) -> Text {
    match @fits_at {
      some(slot) => "the workers have no room for that rate until slot {slot}"
      none => "the workers have no room for that rate unless a task is removed"
    }
  }
}

pub type Held = Entry<(Int, TaskId), Rate>

pub type Shares {
  spare: Spare,

  // By the slot from which each may be reused.
  pub readonly held_back: SortedMap<(Int, TaskId), Rate>,
}
  claim @held_back.is_valid() and @spare.ticks() >= 0

// The ticks in each slot that belong to no running task, and so are either spare or held back.
pub spec fn Shares.unused(self) -> Int { @spare.ticks() + total(@held_back.entries()) }

pub spec fn total(held: [Held]) -> Int { held.sum(entry => ticks(entry.value)) }

// The ticks of a slot that are held back.
pub spec fn total_at(held: [Held], slot: Int) -> Int {
  held.sum(entry => if entry.key.0 > slot { ticks(entry.value) } else { 0 })
}

// The ticks that will be spare once the first few of the shares that are held back are freed.
pub spec fn Shares.spare_after(self, freed: Int) -> Int {
  require 0 <= freed <= @held_back.entries().size

  @unused() - total(@held_back.entries()[freed..])
}

pub spec fn Shares.has_room_after(self, freed: Int, rate: Rate) -> Bool {
  require 0 <= freed <= @held_back.entries().size

  @spare_after(freed) >= ticks(rate)
}

// Whether the rate would fit at this slot, if no task came or went before it.
pub spec fn Shares.has_room_at(self, slot: Int, rate: Rate) -> Bool {
  @unused() - total_at(@held_back.entries(), slot) >= ticks(rate)
}

// Whether there's room for the rate from this slot on, and no sooner, or for none, at no slot.
pub spec fn Shares.is_first_with_room(self, first: Int?, rate: Rate) -> Bool {
  every slot: Int {
    @has_room_at(slot, rate) == (first is some(from) and slot >= from)
  }
}

pub fn Shares.new(workers: Size) -> Shares {
  claim result.unused() == workers * ticks_per_slot()
  claim result.held_back.entries().size == 0

  Shares { spare: Spare(workers), held_back: SortedMap.new() }
}

pub fn Shares.reserve(edit self, rate: Rate) fails NoRoom {
  claim succeeds == (old self).has_room_after(0, rate)
  claim if succeeds {
    @unused() == (old self).unused() - ticks(rate) and identical(@held_back, old @held_back)
  } else {
    identical(self, old self)
  }

  claim if fails NoRoom { fits_at } { @is_first_with_room(fits_at, rate) }

  left = @spare.minus(rate)
  if left.is_negative() { fail NoRoom { fits_at: @first_slot_with_room(rate) } }
  @spare = left
}

fn Shares.first_slot_with_room(self, wanted: Rate) -> Int? {
  proved require not @has_room_after(0, wanted)
  claim @is_first_with_room(result, wanted)

  spec held = @held_back.entries()
  spec var freed = 0
  var spare = @spare.minus(wanted)
  for entry in @held_back.iter() {
    invariant 0 <= freed <= held.size and _rest.entries() == held[freed..]

    // `spare` is what will be spare once the shares so far are freed, and that isn't enough yet.
    invariant spare.ticks() == @spare_after(freed) - ticks(wanted)
      and not @has_room_after(freed, wanted)

    spare = spare.plus(entry.value)
    prove entry == held[freed]
    if not spare.is_negative() {
      proof room_begins(self, freed, wanted)
      return entry.key.0
    }

    spec freed += 1
  }

  none
}

pub fn Shares.hold_back(edit self, id: TaskId, rate: Rate, until: Int) {
  proved require not @held_back.has((until, id))
  claim @held_back.get((until, id)) == rate
  claim every key: (Int, TaskId) {
    key == (until, id) or @held_back.get(key) == (old @held_back).get(key)
  }

  claim is_permutation(
    @held_back.entries(),
    (old @held_back).entries() + [Entry { key: (until, id), value: rate }],
  )
  claim @unused() == (old self).unused() + ticks(rate)

  _ = @held_back.put((until, id), rate)
}

// Frees the shares that were held back until `now` or earlier.
pub fn Shares.free_due(edit self, now: Size) {
  claim @unused() == (old self).unused()
  claim @held_back.entries() == (old @held_back).entries().filter(entry => entry.key.0 > now)
  claim every key: (Int, TaskId) {
    @held_back.get(key) == if key.0 > now { (old @held_back).get(key) } else { none }
  }

  while @held_back.first() is some(entry) and entry.key.0 <= now {
    invariant every key: (Int, TaskId) {
      key.0 <= now or @held_back.get(key) == (old @held_back).get(key)
    }

    invariant @unused() == (old self).unused()
    invariant @held_back.entries().filter(held => held.key.0 > now)
      == (old @held_back).entries().filter(held => held.key.0 > now)
    decreases @held_back.size

    freed = @held_back.pop_first() else never
    @spare = @spare.plus(freed.value)
  }
}
