// Decides whether a rate fits the workers, counting the shares that departed tasks still hold.

part proofs/shares

import sorted { Entry, SortedMap }
import ./rate { Rate }
import ./spare { Spare, covers_in_ticks, is_sum, plus_in_ticks }
import ./task { TaskId }
import ./ticks { is_whole, stays_whole, ticks }

// `fits_at` is the first slot at which the rate would fit if no other task came or went. It's none
// if the shares that are being held back won't be enough.
pub data NoRoom { fits_at: Int? }

pub NoRoom is Shown {
  fn text(self) -> Text {
    match @fits_at {
      some(slot) => "the workers have no room for that rate until slot {slot}"
      none => "the workers have no room for that rate unless a task is removed"
    }
  }
}

// What the claims know of the workers' time. `unused` is the ticks in each slot that belong to no
// running task, and so are either spare or held back.
pub spec data Ledger { scale: Int, unused: Int }

pub type Held = Entry<(Int, TaskId), Rate>

pub type Shares {
  spare: Spare,

  // By the slot from which each may be reused.
  pub readonly held_back: SortedMap<(Int, TaskId), Rate>,
  pub readonly ledger: ProofOnly<Ledger>,
}
  claim @held_back.is_valid()
  claim every entry in @held_back.entries() { is_whole(entry.value, @ledger.scale) }
  claim @spare.amounts_to(
    @ledger.unused - total(@held_back.entries(), @ledger.scale),
    @ledger.scale,
  )

pub spec fn total(held: [Held], scale: Int) -> Int { held.sum(entry => ticks(entry.value, scale)) }

// The ticks of a slot that are held back.
pub spec fn total_at(held: [Held], slot: Int, scale: Int) -> Int {
  held.sum(entry => if entry.key.0 > slot { ticks(entry.value, scale) } else { 0 })
}

// The ticks that will be spare once the first few of the shares that are held back are freed.
pub spec fn Shares.spare_after(self, freed: Int) -> Int {
  require 0 <= freed <= @held_back.entries().size

  @ledger.unused - total(@held_back.entries()[freed..], @ledger.scale)
}

pub spec fn Shares.has_room_after(self, freed: Int, rate: Rate) -> Bool {
  require 0 <= freed <= @held_back.entries().size

  @spare_after(freed) * rate.period >= rate.slots * @ledger.scale
}

// Whether the rate would fit at this slot, if no task came or went before it.
pub spec fn Shares.has_room_at(self, slot: Int, rate: Rate) -> Bool {
  free = @ledger.unused - total_at(@held_back.entries(), slot, @ledger.scale)
  free * rate.period >= rate.slots * @ledger.scale
}

// Whether there's room for the rate from this slot on, and no sooner, or for none, at no slot.
pub spec fn Shares.is_first_with_room(self, first: Int?, rate: Rate) -> Bool {
  every slot: Int {
    @has_room_at(slot, rate) == (first is some(from) and slot >= from)
  }
}

pub fn Shares.new(workers: Size) -> Shares {
  claim result.ledger == Ledger { scale: 1, unused: workers }
  claim result.held_back.entries().size == 0

  Shares {
    spare: Spare(workers),
    held_back: SortedMap.new(),
    ledger: proof_only(Ledger { scale: 1, unused: workers }),
  }
}

pub fn Shares.reserve(edit self, rate: Rate) fails NoRoom {
  spec was = old @ledger
  claim succeeds == (old self).has_room_after(0, rate)
  claim if succeeds {
    is_sum(@spare, old @spare, -rate.slots, rate.period)
      and @ledger.scale == was.scale * rate.period
      and @ledger.unused == was.unused * rate.period - rate.slots * was.scale
      and identical(@held_back, old @held_back)
  } else {
    identical(self, old self)
  }

  claim if fails NoRoom { fits_at } { @is_first_with_room(fits_at, rate) }

  spec scale = @ledger.scale
  left = @spare.minus(rate) else fail NoRoom { fits_at: @first_slot_with_room(rate) }
  proof total_scales(@held_back.entries(), scale, rate.period)
  @spare = left
  @ledger = proof_only(
    Ledger { scale: scale * rate.period, unused: @ledger.unused * rate.period - rate.slots * scale }
  )
}

fn Shares.first_slot_with_room(self, wanted: Rate) -> Int? {
  proved require not @has_room_after(0, wanted)
  claim @is_first_with_room(result, wanted)

  spec (scale, held) = (@ledger.scale, @held_back.entries())
  spec var freed = 0
  var spare = copy @spare
  for entry in @held_back.iter() {
    invariant 0 <= freed <= held.size and _rest.entries() == held[freed..]

    // `spare` is what will be spare once the shares so far are freed, and that isn't enough yet.
    invariant spare.amounts_to(@spare_after(freed), scale) and not @has_room_after(freed, wanted)

    spec before = spare
    spare = spare.plus(entry.value)
    prove entry == held[freed]
    proof plus_in_ticks(spare, before, @spare_after(freed), scale, entry.value)
    proof covers_in_ticks(spare, @spare_after(freed + 1), scale, wanted)
    if spare.covers(wanted) {
      proof room_begins(self, freed, wanted)
      return entry.key.0
    }

    spec freed += 1
  }

  none
}

pub fn Shares.hold_back(edit self, id: TaskId, rate: Rate, until: Int) {
  proved require is_whole(rate, @ledger.scale) and not @held_back.has((until, id))
  claim @held_back.get((until, id)) == rate
  claim every key: (Int, TaskId) {
    key == (until, id) or @held_back.get(key) == (old @held_back).get(key)
  }

  claim is_permutation(
    @held_back.entries(),
    (old @held_back).entries() + [Entry { key: (until, id), value: rate }],
  )
  claim @ledger.scale == old @ledger.scale
  claim @ledger.unused == old @ledger.unused + ticks(rate, @ledger.scale)

  _ = @held_back.put((until, id), rate)
  @ledger = proof_only(Ledger { ..@ledger, unused: @ledger.unused + ticks(rate, @ledger.scale) })
}

// Frees the shares that were held back until `now` or earlier.
pub fn Shares.free_due(edit self, now: Size) {
  claim @ledger == old @ledger
  claim @held_back.entries() == (old @held_back).entries().filter(entry => entry.key.0 > now)
  claim every key: (Int, TaskId) {
    @held_back.get(key) == if key.0 > now { (old @held_back).get(key) } else { none }
  }

  while @held_back.first() is some(entry) and entry.key.0 <= now {
    invariant every key: (Int, TaskId) {
      key.0 <= now or @held_back.get(key) == (old @held_back).get(key)
    }

    invariant @ledger == old @ledger
    invariant @held_back.entries().filter(held => held.key.0 > now)
      == (old @held_back).entries().filter(held => held.key.0 > now)
    decreases @held_back.size

    spec (before, scale) = (@spare, @ledger.scale)
    spec free = @ledger.unused - total(@held_back.entries(), scale)
    freed = @held_back.pop_first() else never
    @spare = @spare.plus(freed.value)
    proof plus_in_ticks(@spare, before, free, scale, freed.value)
  }
}
