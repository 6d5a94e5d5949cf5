// Lemmas about the shares that are held back, and what will be spare in later slots.

part of shares

pub proof fn total_at_bounds(held: [Held], slot: Int) {
  claim 0 <= total_at(held, slot) <= total(held)
  claim if every entry in held { entry.key.0 > slot } { total_at(held, slot) == total(held) }

  claim if every entry in held { entry.key.0 <= slot } { total_at(held, slot) == 0 }
}

pub proof fn freeing_keeps_total_at(held: [Held], now: Int) {
  claim every slot in now..end_of_time {
    total_at(held.filter(entry => entry.key.0 > now), slot) == total_at(held, slot)
  }
}

proof fn spare_is_bounded(shares: Shares) {
  claim every slot: Int {
    shares.spare_at(slot) >= shares.spare.ticks() - shares.shifts.raises.ticks()
  } by {
    raises_bound_the_fall(shares.shifts)
  }
}

// Whether `next` is the entry at this index, or none at the end, and `rest` has those after it.
spec fn is_at<K: Key + Ordered, V>(
  entries: [Entry<K, V>],
  index: Int,
  next: read Entry<K, V>?,
  rest: Iter<K, V>,
) -> Bool {
  0 <= index <= entries.size
    and rest.is_valid()
    and not rest.is_reversed()
    and if next is some(entry) {
      index < entries.size
        and identical(entry, entries[index])
        and identical(rest.entries(), entries[index + 1..])
    } else {
      index == entries.size
    }
}

// The ticks that will be spare once the first few shifts are made, and the first few shares freed.
spec fn Shares.spare_after(self, made: Int, freed: Int) -> Int {
  require 0 <= made <= @shifts.by_slot.entries().size, 0 <= freed <= @held_back.entries().size

  @spare.ticks()
    + @shifts.by_slot.entries()[..made].sum(entry => entry.value.gain())
    + total(@held_back.entries()[..freed])
}

// Whether all of those are due by this slot.
spec fn Shares.has_passed(self, made: Int, freed: Int, slot: Int) -> Bool {
  (made == 0
      or (0 < made <= @shifts.by_slot.entries().size
        and @shifts.by_slot.entries()[made - 1].key.0 <= slot))
    and (freed == 0
      or (0 < freed <= @held_back.entries().size and @held_back.entries()[freed - 1].key.0 <= slot))
}

// Until the next shift at least that much is spare, and until the next share is freed, no more.
proof fn spare_between(shares: Shares, made: Int, freed: Int, start: Int, end: Int) {
  spec shifts = shares.shifts.by_slot.entries()
  spec held = shares.held_back.entries()

  require shares.has_passed(made, freed, start), made == shifts.size or end <= shifts[made].key.0

  claim every slot in start..end {
    shares.spare_at(slot) >= shares.spare_after(made, freed)
      and if freed == held.size or end <= held[freed].key.0 {
        shares.spare_at(slot) == shares.spare_after(made, freed)
      }
  } by {
    shares.shifts.by_slot.is_ascending_when_valid()
    shares.held_back.is_ascending_when_valid()
    prove every i in 0..made - 1 { shifts[i].key < shifts[made - 1].key }
    prove every i in made + 1..shifts.size { shifts[made].key < shifts[i].key }
    prove every i in 0..freed - 1 { held[i].key < held[freed - 1].key }
    prove every i in freed + 1..held.size { held[freed].key < held[i].key }
    gain_splits(shifts, made, slot)
    total_at_splits(held, freed, slot)
  }
}

proof fn gain_splits(shifts: [Booked], made: Int, slot: Int) {
  require 0 <= made <= shifts.size, every i, entry in shifts { (entry.key.0 <= slot) == (i < made) }
  claim gain_by(shifts, slot) == shifts[..made].sum(entry => entry.value.gain())
}

proof fn total_at_splits(held: [Held], freed: Int, slot: Int) {
  require 0 <= freed <= held.size, every i in 0..freed { held[i].key.0 <= slot }
  claim total_at(held, slot) <= total(held) - total(held[..freed])
  claim if every i in freed..held.size { held[i].key.0 > slot } {
    total_at(held, slot) == total(held) - total(held[..freed])
  }
}
