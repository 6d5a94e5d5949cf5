import ./rate { Rate }

fn Node.depth(self) -> Int {
  match @parts {
    :leaf(_) => 0
    :fork(left, right) => 1 + max(left.depth(), right.depth())
  }
}

fn is_exactly(take spare: Spare, rate: Rate) -> Bool {
  spare.add(Gain.taking(rate))
  if spare.exact().is_negative() { return false }
  spare.add(Gain.taking(Rate(1, 1_000_000)))
  spare.exact().is_negative()
}

test "equal changes for one slot are kept as one, and come due together" {
  var timeline = Timeline(), spare = Spare(1)
  for _ in 0..3 { timeline.book(10, Gain.taking(Rate(1, 10))) }
  expect timeline.root?.depth() == 0
  timeline.settle_due(9, edit spare)
  expect is_exactly(spare, Rate(1, 1))
  timeline.settle_due(10, edit spare)
  expect is_exactly(spare, Rate(7, 10)) and timeline.root is none
}

type Small = Int where 1 <= it <= 6

test "taking every gain back leaves no trace" (gains: List<(Small, Small)>) {
  var timeline = Timeline()
  for (slot, slots) in gains { timeline.book(slot, Gain.freeing(Rate(slots, 6))) }
  for (slot, slots) in gains { timeline.book(slot, Gain.taking(Rate(slots, 6))) }
  expect timeline.root is none
}

test "the tree stays shallow, whatever order its slots or periods come in" {
  (stride, is_one_slot) = (each(1, 1_023, 389), each(false, true))
  var timeline = Timeline()
  for i in 0..1_024 {
    n = 1_024 + i * stride % 1_024
    timeline.book(if is_one_slot { 5 } else { n }, Gain.freeing(Rate(1, n)))
  }

  expect timeline.root?.depth() == 10
}
