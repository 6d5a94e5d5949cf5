import big { Integer }
import random
import ./rate { Rate, max_period }

fn Node.depth(self) -> Int {
  match @parts {
    :leaf(_) => 0
    :fork(left, right) => 1 + max(left.depth(), right.depth())
  }
}

fn is_exactly(take spare: Spare, rate: Rate) -> Bool {
  spare.exact_with([Gain.taking(rate)]).is_zero()
}

test "equal changes for one slot are kept as one, and come due together" {
  var tree = GainTree(), spare = Spare(1)
  for _ in 0..3 { tree.book(10, Gain.taking(Rate(1, 10))) }
  expect tree.root?.depth() == 0
  tree.settle_due(9, edit spare)
  expect is_exactly(spare, Rate(1, 1))
  tree.settle_due(10, edit spare)
  expect is_exactly(spare, Rate(7, 10)) and tree.root is none
}

type Small = Int where 1 <= it <= 6

test "taking every gain back leaves no trace" (gains: List<(Small, Small)>) {
  var tree = GainTree()
  for (slot, slots) in gains { tree.book(slot, Gain.freeing(Rate(slots, 6))) }
  for (slot, slots) in gains { tree.book(slot, Gain.taking(Rate(slots, 6))) }
  expect tree.root is none
}

test "the tree stays shallow, whatever order its slots or periods come in" {
  (stride, is_one_slot) = (each(1, 1_023, 389), each(false, true))
  var tree = GainTree()
  for i in 0..1_024 {
    n = 1_024 + i * stride % 1_024
    tree.book(if is_one_slot { 5 } else { n }, Gain.freeing(Rate(1, n)))
  }

  expect tree.root?.depth() == 10
}

data Booked { slot: Int, slots: Int, period: Int }

fn Booked.gain(self) -> Gain {
  rate = Rate(@slots.abs(), @period) catch _ { panic("it's a rate") }
  if @slots < 0 { Gain.taking(rate) } else { Gain.freeing(rate) }
}

// Adds up every gain that's due, with no rounding or cancelling.
fn is_short(booked: [Booked], slot: Int) -> Bool {
  var numerator = Integer.from_int(0), denominator = Integer.from_int(1)
  for gain in booked.filter(gain => gain.slot <= slot) {
    numerator = numerator.mul_int(gain.period).add(denominator.mul_int(gain.slots))
    denominator = denominator.mul_int(gain.period)
  }

  numerator.sign() < 0
}

// Each pair of gains comes to nothing, or to about 10^-36 either way, so most slots are too close
// for the estimates. Searches and bookings take turns, so a sum that was kept too long would show.
test "a search agrees with adding up every slot, however close the ties" (seed: u64) {
  var rng = random.new(seed), tree = GainTree(), spare = Spare(0), booked = List<Booked>()
  for _ in 0..12 {
    (slot, period) = (rng.below(12), max_period - 1 - rng.below(8))
    for gain in [
      Booked { slot, slots: 1, period },
      Booked { slot: slot + rng.below(3), slots: -1, period: period + rng.between(-1, 1) },
    ] {
      tree.book(gain.slot, gain.gain())
      booked.push(gain)
    }

    (first, _) = tree.span() else continue
    start = first + rng.below(4)
    end = start + rng.below(16)
    var expected = end
    while expected > start and not is_short(booked, expected - 1) { expected -= 1 }
    expect tree.first_slot_with_room(edit spare, [], start, end) == expected
  }
}

test "nothing is added up exactly while room isn't in doubt" {
  var tree = GainTree(), spare = Spare(1)
  for p in 100..200 { tree.book(p, Gain.freeing(Rate(1, p))) }
  trial = [Gain.taking(Rate(1, 1)), Gain.taking(Rate(1, 2))]
  expect tree.first_slot_with_room(edit spare, trial, 100, 1_000) == 164
  expect tree.root is some(root)
    and root.parts is :fork(left, _)
    and root.known_lowest is none
    and left.known_total is none
}
