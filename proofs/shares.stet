// Lemmas about the total of the shares that are held back.

part of shares

pub proof fn total_at_bounds(held: [Held], slot: Int) {
  claim 0 <= total_at(held, slot) <= total(held)
  claim if every entry in held { entry.key.0 > slot } { total_at(held, slot) == total(held) }

  claim if every entry in held { entry.key.0 <= slot } { total_at(held, slot) == 0 }
}
