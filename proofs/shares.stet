// Lemmas about the total of the shares that are held back.

part of shares

proof fn total_scales(held: [Held], scale: Int, factor: Int) {
  require factor > 0, every entry in held { is_whole(entry.value, scale) }
  claim every entry in held { is_whole(entry.value, scale * factor) }
  claim total(held, scale * factor) == factor * total(held, scale)

  sum_scaled(
    held,
    factor,
    entry => ticks(entry.value, scale),
    entry => ticks(entry.value, scale * factor),
  )
}

pub proof fn total_at_bounds(held: [Held], slot: Int, scale: Int) {
  require every entry in held { is_whole(entry.value, scale) }
  claim 0 <= total_at(held, slot, scale) <= total(held, scale)
  claim if every entry in held { entry.key.0 > slot } {
    total_at(held, slot, scale) == total(held, scale)
  }

  claim if every entry in held { entry.key.0 <= slot } { total_at(held, slot, scale) == 0 }
}

// Shares are freed in the order of the list.
proof fn total_at_splits(held: [Held], at: Int, slot: Int, scale: Int) {
  require 0 <= at < held.size, every entry in held { is_whole(entry.value, scale) }
  require every i in 0..at { held[i].key.0 <= held[at].key.0 }
  require every i in at..held.size { held[i].key.0 >= held[at].key.0 }
  claim if slot >= held[at].key.0 {
    total_at(held, slot, scale) <= total(held[at + 1..], scale)
  } else {
    total_at(held, slot, scale) >= total(held[at..], scale)
  }

  cut = if slot >= held[at].key.0 { at + 1 } else { at }
  total_at_bounds(held[cut..], slot, scale)
}

proof fn room_begins(shares: Shares, at: Int, rate: Rate) {
  require 0 <= at < shares.held_back.entries().size
  require not shares.has_room_after(at, rate), shares.has_room_after(at + 1, rate)
  claim shares.is_first_with_room(shares.held_back.entries()[at].key.0, rate)

  (scale, held) = (shares.ledger.scale, shares.held_back.entries())
  shares.held_back.is_ascending_when_valid()
  prove every i in 0..at { held[i].key < held[at].key }
  prove every i in at + 1..held.size { held[at].key < held[i].key }
  prove every slot: Int { shares.has_room_at(slot, rate) == (slot >= held[at].key.0) } by {
    total_at_splits(held, at, slot, scale)
    cases slot >= held[at].key.0
  }
}

pub proof fn spare_is_not_negative(shares: Shares) {
  claim shares.ledger.scale > 0
    and total(shares.held_back.entries(), shares.ledger.scale) <= shares.ledger.unused
}
