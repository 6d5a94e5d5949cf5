// Lemmas about the shares that are held back.

part of shares

pub proof fn total_at_bounds(held: [Held], slot: Int) {
  claim 0 <= total_at(held, slot) <= total(held)
  claim if every entry in held { entry.key.0 > slot } { total_at(held, slot) == total(held) }

  claim if every entry in held { entry.key.0 <= slot } { total_at(held, slot) == 0 }
}

pub proof fn freeing_keeps_total_at(held: [Held], now: Int) {
  claim every slot in now..end_of_time {
    total_at(held.filter(entry => entry.key.0 > now), slot) == total_at(held, slot)
  }
}
