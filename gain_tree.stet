// The gains that are booked for later slots, as shares are freed and rates change. Each node knows
// how low its gains take the spare time, so a search for a slot with no room can skip most of them.

import ./estimate { Estimate }
import ./fraction { Fraction }
import ./gain { Gain }
import ./rate { Period }
import ./spare { Spare }

// A slot and a period. Gains that have the same key are kept as one.
type Key = (Int, Period)

type Parts = leaf(Gain) | fork(Box<Node>, Box<Node>)

type Node {
  first: Key,
  last: Key,

  // What its gains add up to, and the least that they've added up to at any of its slots.
  total: Estimate,
  lowest: Estimate,

  // The same amounts exactly, if a search has needed them since the node was made.
  known_total: Box<Fraction>? = none,
  known_lowest: Box<Fraction>? = none,
  parts: Parts,
}
  claim @first.0 <= @last.0
  claim match @parts {
    :leaf(gain) => @first == @last and @first.1 == gain.period and @total.ticks() == gain.ticks()
    :fork(left, right) => @first == left.first
      and left.last.0 <= right.first.0
      and right.last == @last
      and @total.ticks() == left.total.ticks() + right.total.ticks()
      and (@first.0 == @last.0
        or @lowest.ticks() == min(left.lowest.ticks(), left.total.ticks() + right.lowest.ticks()))
  }
  claim @first.0 < @last.0 or @lowest.ticks() == @total.ticks()
  claim if @known_total is some(total) { total.ticks() == @total.ticks() }
  claim if @known_lowest is some(lowest) { lowest.ticks() == @lowest.ticks() }
  claim every slot: Int { slot >= @first.0 or @gain_by(slot) == 0 }
  claim every slot: Int { slot < @first.0 or @gain_by(slot) >= @lowest.ticks() }
  claim every slot: Int { slot < @last.0 or @gain_by(slot) == @total.ticks() }

spec fn Node.gain_by(self, slot: Int) -> Int {
  match @parts {
    :leaf(gain) => if @first.0 <= slot { gain.ticks() } else { 0 }
    :fork(left, right) => left.gain_by(slot) + right.gain_by(slot)
  }
}

spec fn Node.leaves(self) -> Int {
  claim result > 0

  if @parts is :fork(left, right) { left.leaves() + right.leaves() } else { 1 }
}

// Whether the two only differ in which exact amounts have been worked out.
spec fn Node.is_like(self, other: Node) -> Bool {
  @first == other.first
    and @last == other.last
    and @leaves() == other.leaves()
    and @total.ticks() == other.total.ticks()
    and @lowest.ticks() == other.lowest.ticks()
    and every slot: Int { @gain_by(slot) == other.gain_by(slot) }
}

// Whether its gains keep so many spare ticks from being negative in any of these slots.
spec fn Node.has_room(self, spare: Int, start: Int, end: Int) -> Bool {
  every slot in start..end { spare + @gain_by(slot) >= 0 }
}

spec fn gain_by(tree: Box<Node>?, slot: Int) -> Int {
  if tree is some(node) { node.gain_by(slot) } else { 0 }
}

// Holds gains in the order of their slots, one in each leaf.
pub type GainTree { root: Box<Node>? }

// The ticks that will have been added to the spare time by this slot.
pub spec fn GainTree.gain_by(self, slot: Int) -> Int { gain_by(@root, slot) }

pub fn GainTree.new() -> GainTree {
  claim every slot: Int { result.gain_by(slot) == 0 }

  GainTree { root: none }
}

// Books a gain from this slot on. To take it back, book the opposite one.
pub fn GainTree.book(edit self, slot: Int, take gain: Gain) {
  claim every time: Int {
    @gain_by(time) == (old self).gain_by(time) + if slot <= time { gain.ticks() } else { 0 }
  }

  key = (slot, gain.period)
  @root = if @root.take() is some(root) { with_gain(root, key, gain) } else { leaf(key, gain) }
}

// Moves the gains that are due by `now` into the spare time.
pub fn GainTree.settle_due(edit self, now: Int, edit spare: Spare) {
  claim every slot: Int {
    slot < now or spare.ticks() + @gain_by(slot) == (old spare).ticks() + (old self).gain_by(slot)
  }

  if @root.take() is some(root) { @root = without_due(root, now, edit spare) }
}

// Returns the slots of its first and last gains.
pub fn GainTree.span(self) -> (Int, Int)? {
  claim if result is some((first, last)) {
    first <= last and every slot: Int {
      (slot >= first or @gain_by(slot) == 0) and (slot < last or @gain_by(slot) == @gain_by(last))
    }
  } else {
    every slot: Int { @gain_by(slot) == 0 }
  }

  root = try @root
  (root.first.0, root.last.0)
}

// Returns the slot just after the last one in `start..end` that would have no room, if the spare
// time had the trial's gains too, or `start` if they'd all have room. It changes no amount, but
// keeps the exact sums that it needed.
pub fn GainTree.first_slot_with_room(
  edit self,
  edit spare: Spare,
  trial: [Gain],
  start: Int,
  end: Int,
) -> Int {
  spec left = (old spare).ticks() + trial.sum(gain => gain.ticks())
  proved require start == end or (@span() is some((first, _)) and first <= start < end)
  claim spare.ticks() == (old spare).ticks()
  claim every slot: Int { @gain_by(slot) == (old self).gain_by(slot) }
  claim start <= result <= end and (result == start or left + @gain_by(result - 1) < 0)
  claim every slot in result..end { left + @gain_by(slot) >= 0 }

  edit root = @root else return start
  bound = root.search_by_estimates(spare.estimate_with(trial), start, end)
  if bound.is_first { return bound.room_from }
  root.search_exactly(spare.exact_with(trial), start, bound.room_from)
}

// What the estimates can tell about where room begins.
data RoomBound {
  // Every slot from this one to the end of the search is sure to have room.
  room_from: Int,

  // Whether room is sure to begin no sooner. If not, the slot before it was too close to tell.
  is_first: Bool,
}

// Goes from the latest slots to the earliest, and stops at one that may have no room. `spare` is
// what's spare before any of this node's gains.
fn Node.search_by_estimates(self, spare: Estimate, start: Int, end: Int) -> RoomBound {
  proved require start == end or @first.0 <= start < end
  claim start <= result.room_from <= end and @has_room(spare.ticks(), result.room_from, end)
  claim if result.room_from > start and result.is_first {
    spare.ticks() + @gain_by(result.room_from - 1) < 0
  }

  if start == end { return RoomBound { room_from: start, is_first: true } }

  dips = spare.plus(@lowest).is_negative()
  if dips == false { return RoomBound { room_from: start, is_first: true } }
  if @first.0 == @last.0 { return RoomBound { room_from: end, is_first: dips == true } }

  :fork(left, right) = @parts else never
  middle = right.first.0.clamp(start, end)
  later = right.search_by_estimates(spare.plus(left.total), middle, end)
  if later.room_from > middle { later } else { left.search_by_estimates(spare, start, middle) }
}

// The same search with exact fractions, which always finds the first slot from which there's room.
// It only adds up the gains that come before `end`.
fn Node.search_exactly(edit self, spare: Fraction, start: Int, end: Int) -> Int {
  proved require start == end or @first.0 <= start < end
  claim terminates
  claim @is_like(old self)
  claim start <= result <= end and @has_room(spare.ticks(), result, end)
  claim if result > start { spare.ticks() + @gain_by(result - 1) < 0 }
  decreases @leaves()

  if start == end { return start }
  if @last.0 < end and not spare.plus_fraction(@exact_lowest()).is_negative() { return start }
  if @first.0 == @last.0 { return end }

  :fork(left, right) = edit @parts else never
  middle = right.first.0.clamp(start, end)
  if middle < end {
    // allow(deep-input): no path is longer than a key has bits.
    first = right.search_exactly(spare.plus_fraction(left.exact_total()), middle, end)
    if first > middle { return first }
  }

  left.search_exactly(spare, start, middle)
}

fn Node.exact_total(edit self) -> Fraction {
  claim @is_like(old self) and result.ticks() == @total.ticks()

  if @known_total is some(known) { return known.value }

  total = match edit @parts {
    :leaf(gain) => Fraction.of(gain)
    :fork(left, right) => left.exact_total().plus_fraction(right.exact_total())
  }

  @known_total = Box.of(total)
  total
}

// Only a tie needs the lowest points of both halves.
fn Node.exact_lowest(edit self) -> Fraction {
  claim @is_like(old self) and result.ticks() == @lowest.ticks()

  if @known_lowest is some(known) { return known.value }
  if @first.0 == @last.0 { return @exact_total() }

  :fork(left, right) = edit @parts else never
  lowest = match left.total.plus(right.lowest).is_below(left.lowest) {
    some(true) => left.exact_total().plus_fraction(right.exact_lowest())
    some(false) => left.exact_lowest()
    none => left.exact_lowest().min(left.exact_total().plus_fraction(right.exact_lowest()))
  }

  @known_lowest = Box.of(lowest)
  lowest
}

fn leaf(key: Key, take gain: Gain) -> Box<Node>? {
  proved require key.1 == gain.period
  claim every slot: Int {
    gain_by(result, slot) == if key.0 <= slot { gain.ticks() } else { 0 }
  }

  claim is_within(result, key.0, key.0)

  if gain.slots.is_zero() { return none }

  total = gain.estimate
  Box.of(Node { first: key, last: key, total, lowest: total, parts: :leaf(gain) })
}

fn join(take earlier: Box<Node>?, take later: Box<Node>?) -> Box<Node>? {
  proved require if earlier is some(left) and later is some(right) { left.last.0 <= right.first.0 }
  claim every slot: Int {
    gain_by(result, slot) == gain_by(earlier, slot) + gain_by(later, slot)
  }

  left = take earlier else return later
  right = take later else return left
  (first, last) = (left.first, right.last)
  total = left.total.plus(right.total)

  // The gains of one slot all come at once, so there's no dip between them.
  lowest = if first.0 == last.0 { total } else { left.lowest.min(left.total.plus(right.lowest)) }
  Box.of(Node { first, last, total, lowest, parts: :fork(left, right) })
}

spec fn is_within(tree: Box<Node>?, first: Int, last: Int) -> Bool {
  if tree is some(node) { first <= node.first.0 and node.last.0 <= last }
}

// Each fork is at the highest bit in which its keys differ. That needs no rebalancing, and whatever
// order they come in, no path is longer than a key has bits.
fn with_gain(take node: Box<Node>, key: Key, take gain: Gain) -> Box<Node>? {
  proved require key.1 == gain.period
  claim every slot: Int {
    gain_by(result, slot) == node.gain_by(slot) + if key.0 <= slot { gain.ticks() } else { 0 }
  }

  claim is_within(result, min(node.first.0, key.0), max(node.last.0, key.0))

  // A key that parts from the node's keys at a higher bit than its fork needs a new fork above it.
  fork_bits = differing_bits(node.first, node.last)
  forks_above = node.parts is :leaf(_)
    or (differing_bits(key, node.first) > fork_bits and differing_bits(key, node.last) > fork_bits)
  if forks_above and key < node.first { return join(leaf(key, gain), node) }
  if forks_above and key > node.last { return join(node, leaf(key, gain)) }

  match take node.parts {
    :leaf(earlier) => leaf(key, earlier.plus(gain))
    :fork(left, right) => {
      is_nearer_left = differing_bits(key, left.last) < differing_bits(key, right.first)
      if key <= left.last or (key < right.first and is_nearer_left) {
        join(with_gain(left, key, gain), right)
      } else {
        join(left, with_gain(right, key, gain))
      }
    }
  }
}

// Returns the bits in which two keys differ, which is their XOR. The more leading bits the keys
// share, the lower that is, and the nearer they belong in the tree.
fn differing_bits(a: Key, b: Key) -> (Int, Int) { (a.0 ^ b.0, a.1 ^ b.1) }

fn without_due(take node: Box<Node>, now: Int, edit spare: Spare) -> Box<Node>? {
  claim every slot: Int {
    slot < now or spare.ticks() + gain_by(result, slot) == (old spare).ticks() + node.gain_by(slot)
  }

  claim is_within(result, node.first.0, node.last.0)

  if node.first.0 > now { return node }

  match take node.parts {
    :leaf(gain) => {
      spare.add(gain)
      none
    }
    :fork(left, right) =>
      join(without_due(left, now, edit spare), without_due(right, now, edit spare))
  }
}
