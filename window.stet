// Cuts a task's work into pieces of one slot each, and says when each piece may run.

import ./limits { max_count, max_start }
import ./rate { Rate, max_period }

// A piece has to run in one of the slots `release..deadline`.
pub data Window {
  release: Int,
  deadline: Int,

  // Whether the next piece's window begins in this one's last slot. The literature calls this the
  // b-bit.
  overlaps_next: Bool,

  // At a rate of 1/2 or more, running a piece in its last slot can force a run of later pieces into
  // their last slots too. This is the time by which that run is over. A lower rate has none.
  group_deadline: Int?,
}

// How far a task is behind its exact share, in units of 1/period of a slot, if it has run `runs`
// times in the `elapsed` slots since it joined. It's negative if the task is ahead.
pub spec fn lag(rate: Rate, elapsed: Int, runs: Int) -> Int {
  elapsed * rate.slots - runs * rate.period
}

// How long after its task joined a piece is due. Pieces are counted from 1.
pub spec fn due_after(rate: Rate, piece: Int) -> Int {
  opaque

  require piece >= 0
  claim lag(rate, result - 1, piece) < 0 <= lag(rate, result, piece)

  (piece * rate.period + rate.slots - 1) / rate.slots
}

// If a task runs a piece in its last slot, and goes on running in every slot, this is how long
// after it joined it's first no longer behind.
pub spec fn caught_up_after(rate: Rate, piece: Int) -> Int {
  opaque

  require piece >= 0

  spec due = due_after(rate, piece)
  claim result >= due and lag(rate, result, piece + result - due) <= 0
  claim result == due or lag(rate, result - 1, piece + result - 1 - due) > 0
  claim if 2 * rate.slots < rate.period { result <= due + 1 }

  // Each run gains on the share by what the rate leaves of a slot.
  gain = rate.period - rate.slots
  deadline = due_after(rate, piece)
  if gain == 0 { deadline } else { deadline + (lag(rate, deadline, piece) + gain - 1) / gain }
}

// Whether a task could run this many times before the slots ran out. Its next deadline then fits an
// Int.
pub fn could_have_run(rate: Rate, runs: Size) -> Bool {
  i128(runs - 1) * rate.period < i128(max_count) * rate.slots
}

// Whether it's the window of the next piece of a task that joined at slot `start`, and has run
// `runs` times. Running in it, and only there, keeps the task within a slot of its share.
pub spec fn Window.is_after(self, rate: Rate, start: Int, runs: Int) -> Bool {
  require runs >= 0

  @release < @deadline
    // The release is the first slot in which a run wouldn't put the task a whole slot ahead.
    and lag(rate, @release + 1 - start, runs + 1) > -rate.period
    and lag(rate, @release - start, runs + 1) <= -rate.period
    // The deadline is the first time at which, without a run, it would be a whole slot behind.
    and lag(rate, @deadline - start, runs) >= rate.period
    and lag(rate, @deadline - 1 - start, runs) < rate.period
    and @overlaps_next == (lag(rate, @deadline - start, runs + 2) > -rate.period)
    and (@group_deadline is none) == (2 * rate.slots < rate.period)
    and if @group_deadline is some(time) { time == start + caught_up_after(rate, runs + 1) }
}

// Returns the window of the next piece of a task that joined at slot `start`, and has run `runs`
// times.
internal fn Window.after(rate: Rate, start: Int, runs: Size) -> Window {
  require 0 <= start <= max_start, could_have_run(rate, runs)

  claim result.is_after(rate, start, runs)

  release = Int(i128(runs) * rate.period / rate.slots)
  end = i128(runs + 1) * rate.period
  deadline = Int(divide_up(end, rate.slots))
  Window {
    release: start + release,
    deadline: start + deadline,
    overlaps_next: i128(deadline) * rate.slots != end,
    group_deadline: group_deadline(rate, runs + 1, deadline).map(time => start + time),
  }
}

// Both times are counted from when the task joined. A run of forced pieces lasts until the task
// next has a slot off, and its slots off fall due like the pieces of a task with the rest of the
// worker.
fn group_deadline(rate: Rate, piece: Int, deadline: Int) -> Int? {
  require 0 <= deadline <= max_count + 2 * max_period
  proved require piece >= 1 and deadline == due_after(rate, piece)
  claim if result is some(time) { 0 <= time <= deadline + rate.period }
  claim (result is none) == (2 * rate.slots < rate.period)
  claim if result is some(time) { time == caught_up_after(rate, piece) }

  slots_off = rate.period - rate.slots
  if slots_off > rate.slots { return none }
  if slots_off == 0 { return deadline }

  off_by_deadline = divide_up(i128(deadline) * slots_off, rate.period)
  prove off_by_deadline == deadline - piece
  Int(divide_up(off_by_deadline * rate.period, slots_off))
}

// This leaves room in an i128 to add a divisor.
const max_amount = i128(1) << 126

fn divide_up(amount: i128, divisor: Int) -> i128 {
  require 0 <= amount <= max_amount, divisor > 0

  (amount + divisor - 1) / divisor
}
