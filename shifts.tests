fn is_exactly(spare: Fraction, rate: Rate?) -> Bool {
  expected = if rate is some(amount) { Fraction(0).plus_rate(amount) } else { Fraction(0) }
  spare.is_at_least(expected) and expected.is_at_least(spare)
}

test "equal changes for one slot are kept as one, and come due together" {
  var shifts = Shifts()
  for _ in 0..3 { shifts.book(10, from: Rate(1, 10), to: Rate(1, 5)) }
  expect shifts.by_slot.size == 1 and is_exactly(shifts.raises, Rate(3, 10))
  expect shifts.pop_due(9) is none
  expect shifts.pop_due(10) is some(due) and is_exactly(due.applied_to(Fraction(1)), Rate(7, 10))
  expect shifts.pop_due(10) is none and is_exactly(shifts.raises, none)
}

test "a cut isn't set against the raises, since it may come after them" {
  var shifts = Shifts()
  shifts.book(4, from: Rate(1, 4), to: Rate(1, 2))
  shifts.book(10, from: Rate(3, 10), to: Rate(1, 10))
  expect is_exactly(shifts.raises, Rate(1, 4))
}

type Small = Int where 1 <= it <= 3

test "taking every change back leaves no trace" (changes: List<(Small, Small, Small)>) {
  var shifts = Shifts()
  for (slot, from, to) in changes { shifts.book(slot, Rate(from, 6), Rate(to, 6)) }
  for (slot, from, to) in changes { shifts.book(slot, Rate(to, 6), Rate(from, 6)) }
  expect shifts.by_slot.is_empty() and is_exactly(shifts.raises, none)
}
