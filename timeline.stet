// The workers' spare time in every slot from now on.

import ./gain { Gain }
import ./spare { Spare }
import ./ticks { ticks_per_slot }
import ./gain_tree { GainTree }

pub type Timeline {
  present: Spare,

  // The gains that are booked for later slots.
  future: GainTree,

  // What will be spare once every gain has come. Full workers are often just full then, and this
  // shows it without adding up the tree.
  eventual: Spare,
}
  claim @eventual.ticks() == @spare_at(Int.max_value())

pub spec fn Timeline.spare_at(self, slot: Int) -> Int { @present.ticks() + @future.gain_by(slot) }

pub fn Timeline.new(workers: Size) -> Timeline {
  claim every slot: Int { result.spare_at(slot) == workers * ticks_per_slot() }

  Timeline { present: Spare(workers), future: GainTree(), eventual: Spare(workers) }
}

// Adds a gain to every slot.
pub fn Timeline.add(edit self, gain: Gain) {
  claim every slot: Int { @spare_at(slot) == (old self).spare_at(slot) + gain.ticks() }

  @present.add(gain)
  @eventual.add(gain)
}

// Books a gain from this slot on. To take it back, book the opposite one.
pub fn Timeline.book(edit self, start: Int, take gain: Gain) {
  claim every slot: Int {
    @spare_at(slot) == (old self).spare_at(slot) + if start <= slot { gain.ticks() } else { 0 }
  }

  @eventual.add(gain)
  @future.book(start, gain)
}

// Forgets the slots before `now`.
pub fn Timeline.settle_due(edit self, now: Int) {
  claim every slot: Int { slot < now or @spare_at(slot) == (old self).spare_at(slot) }

  @future.settle_due(now, edit @present)
}

// Returns the first slot in `start..end` from which the trial's gains would overbook no slot before
// `end`, or none if there isn't one. It changes no amount, but keeps the exact sums that it needed.
pub fn Timeline.first_slot_with_room(edit self, trial: [Gain], start: Int, end: Int) -> Int? {
  spec gained = trial.sum(gain => gain.ticks())
  proved require start < end
  claim every slot: Int { @spare_at(slot) == (old self).spare_at(slot) }
  claim if result is some(first) {
    start <= first < end
      and (first == start or @spare_at(first - 1) + gained < 0)
      and every slot in first..end { @spare_at(slot) + gained >= 0 }
  } else {
    @spare_at(end - 1) + gained < 0
  }

  // It looks at the slots after the last gain, then between the gains, and then before the first.
  (first_gain, last_gain) = @future.span() else (end, end)
  (early, late) = (first_gain.clamp(start, end), last_gain.clamp(start, end))
  if late < end and @eventual.is_negative_with(trial) { return none }

  var first = @future.first_slot_with_room(edit @present, trial, early, late)
  if first == early and start < early and not @present.is_negative_with(trial) { first = start }
  if first < end { first } else { none }
}
