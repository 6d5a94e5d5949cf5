// Lemmas about the total of the shares that are held back.

part of shares

pub proof fn total_at_bounds(held: [Held], slot: Int) {
  claim 0 <= total_at(held, slot) <= total(held)
  claim if every entry in held { entry.key.0 > slot } { total_at(held, slot) == total(held) }

  claim if every entry in held { entry.key.0 <= slot } { total_at(held, slot) == 0 }
}

// Shares are freed in the order of the list.
proof fn total_at_splits(held: [Held], at: Int, slot: Int) {
  require 0 <= at < held.size
  require every i in 0..at { held[i].key.0 <= held[at].key.0 }
  require every i in at..held.size { held[i].key.0 >= held[at].key.0 }
  claim if slot >= held[at].key.0 {
    total_at(held, slot) <= total(held[at + 1..])
  } else {
    total_at(held, slot) >= total(held[at..])
  }

  cut = if slot >= held[at].key.0 { at + 1 } else { at }
  total_at_bounds(held[cut..], slot)
}

proof fn room_begins(shares: Shares, at: Int, rate: Rate) {
  require 0 <= at < shares.held_back.entries().size
  require not shares.has_room_after(at, rate), shares.has_room_after(at + 1, rate)
  claim shares.is_first_with_room(shares.held_back.entries()[at].key.0, rate)

  held = shares.held_back.entries()
  shares.held_back.is_ascending_when_valid()
  prove every i in 0..at { held[i].key < held[at].key }
  prove every i in at + 1..held.size { held[at].key < held[i].key }
  prove every slot: Int { shares.has_room_at(slot, rate) == (slot >= held[at].key.0) } by {
    total_at_splits(held, at, slot)
    cases slot >= held[at].key.0
  }
}
