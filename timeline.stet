// What will happen to the spare time in later slots, as shares are freed and rates change. It's a
// tree whose nodes each know how low their gains take the spare time, so a search for a slot that's
// short of room doesn't have to go through them all.

import ./estimate { Estimate }
import ./gain { Gain }
import ./rate { Period }
import ./spare { Spare }

// A slot and a period. Gains that have the same key are kept as one.
type Key = (Int, Period)

type Parts = leaf(Gain) | fork(Box<Node>, Box<Node>)

type Node {
  first: Key,
  last: Key,

  // What its gains add up to, and the least that they've added up to at any of its slots.
  total: Estimate,
  lowest: Estimate,
  parts: Parts,
}
  claim @first.0 <= @last.0
  claim match @parts {
    :leaf(gain) => @first == @last and @first.1 == gain.period
    :fork(left, right) =>
      @first == left.first and left.last.0 <= right.first.0 and right.last == @last
  }
  claim every slot: Int { slot >= @first.0 or @gain_by(slot) == 0 }
  claim every slot: Int { slot < @first.0 or @gain_by(slot) >= @lowest.ticks() }
  claim every slot: Int { slot < @last.0 or @gain_by(slot) == @total.ticks() }

spec fn Node.gain_by(self, slot: Int) -> Int {
  match @parts {
    :leaf(gain) => if @first.0 <= slot { gain.ticks() } else { 0 }
    :fork(left, right) => left.gain_by(slot) + right.gain_by(slot)
  }
}

spec fn gain_by(tree: Box<Node>?, slot: Int) -> Int {
  if tree is some(node) { node.gain_by(slot) } else { 0 }
}

pub type Timeline { root: Box<Node>? }

// The ticks that will have been added to the spare time by this slot.
pub spec fn Timeline.gain_by(self, slot: Int) -> Int { gain_by(@root, slot) }

pub fn Timeline.new() -> Timeline {
  claim every slot: Int { result.gain_by(slot) == 0 }

  Timeline { root: none }
}

// Books a gain from this slot on. To take it back, book the opposite one.
pub fn Timeline.book(edit self, slot: Int, take gain: Gain) {
  claim every time: Int {
    @gain_by(time) == (old self).gain_by(time) + if slot <= time { gain.ticks() } else { 0 }
  }

  key = (slot, gain.period)
  @root = if @root.take() is some(root) { with_gain(root, key, gain) } else { leaf(key, gain) }
}

// Moves the gains that are due by `now` into the spare time.
pub fn Timeline.settle_due(edit self, now: Int, edit spare: Spare) {
  claim every slot: Int {
    slot < now or spare.ticks() + @gain_by(slot) == (old spare).ticks() + (old self).gain_by(slot)
  }

  if @root.take() is some(root) { @root = without_due(root, now, edit spare) }
}

fn leaf(key: Key, take gain: Gain) -> Box<Node>? {
  proved require key.1 == gain.period
  claim every slot: Int {
    gain_by(result, slot) == if key.0 <= slot { gain.ticks() } else { 0 }
  }

  claim is_within(result, key.0, key.0)

  if gain.slots.is_zero() { return none }

  total = gain.estimate
  Box.of(Node { first: key, last: key, total, lowest: total, parts: :leaf(gain) })
}

fn join(take earlier: Box<Node>?, take later: Box<Node>?) -> Box<Node>? {
  proved require if earlier is some(left) and later is some(right) { left.last.0 <= right.first.0 }
  claim every slot: Int {
    gain_by(result, slot) == gain_by(earlier, slot) + gain_by(later, slot)
  }

  left = take earlier else return later
  right = take later else return left
  (first, last) = (left.first, right.last)
  total = left.total.plus(right.total)

  // The gains of one slot all come at once, so there's no dip between them.
  lowest = if first.0 == last.0 { total } else { left.lowest.min(left.total.plus(right.lowest)) }
  Box.of(Node { first, last, total, lowest, parts: :fork(left, right) })
}

spec fn is_within(tree: Box<Node>?, first: Int, last: Int) -> Bool {
  if tree is some(node) { first <= node.first.0 and node.last.0 <= last }
}

// Each fork is at the highest bit in which its keys differ. That needs no rebalancing, and whatever
// order they come in, no path is longer than a key has bits.
fn with_gain(take node: Box<Node>, key: Key, take gain: Gain) -> Box<Node>? {
  proved require key.1 == gain.period
  claim every slot: Int {
    gain_by(result, slot) == node.gain_by(slot) + if key.0 <= slot { gain.ticks() } else { 0 }
  }

  claim is_within(result, min(node.first.0, key.0), max(node.last.0, key.0))

  span = distance(node.first, node.last)
  forks_above =
    node.parts is :leaf(_) or (distance(key, node.first) > span and distance(key, node.last) > span)
  if forks_above and key < node.first { return join(leaf(key, gain), node) }
  if forks_above and key > node.last { return join(node, leaf(key, gain)) }

  match take node.parts {
    :leaf(earlier) => leaf(key, earlier.plus(gain))
    :fork(left, right) => {
      is_nearer_left = distance(key, left.last) < distance(key, right.first)
      if key <= left.last or (key < right.first and is_nearer_left) {
        join(with_gain(left, key, gain), right)
      } else {
        join(left, with_gain(right, key, gain))
      }
    }
  }
}

fn distance(a: Key, b: Key) -> (Int, Int) { (a.0 ^ b.0, a.1 ^ b.1) }

fn without_due(take node: Box<Node>, now: Int, edit spare: Spare) -> Box<Node>? {
  claim every slot: Int {
    slot < now or spare.ticks() + gain_by(result, slot) == (old spare).ticks() + node.gain_by(slot)
  }

  claim is_within(result, node.first.0, node.last.0)

  if node.first.0 > now { return node }

  match take node.parts {
    :leaf(gain) => {
      spare.add(gain)
      none
    }
    :fork(left, right) =>
      join(without_due(left, now, edit spare), without_due(right, now, edit spare))
  }
}
