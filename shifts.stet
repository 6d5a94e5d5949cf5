// What the waiting changes of rate will do to the spare time. Equal changes that wait for the same
// slot are kept as one, so that looking ahead is no slower for many of them.

import big { Integer }
import sorted { Entry, SortedMap }
import ./rate { Rate }
import ./fraction { Fraction }
import ./task { RateChange, Task, booked_rate }
import ./ticks { rates_compare_in_ticks, ticks }

// So many tasks go from one rate to another at this slot.
pub data Shift { slot: Int, from: Rate, to: Rate, tasks: Integer }

// The slot, and then the two rates' terms.
pub type ShiftKey = (Int, (Int, Int), (Int, Int))

pub type Booked = Entry<ShiftKey, Shift>

fn key_of(slot: Int, from: Rate, to: Rate) -> ShiftKey {
  (slot, (from.slots, from.period), (to.slots, to.period))
}

// The ticks that it adds to the spare time. That's negative for a raise.
pub spec fn Shift.gain(self) -> Int { @tasks.value() * (ticks(@from) - ticks(@to)) }

// The ticks that each of its tasks takes, if it's a raise.
pub spec fn Shift.rise(self) -> Int { max(0, ticks(@to) - ticks(@from)) }

pub spec fn Shift.taken(self) -> Int { @tasks.value() * @rise() }

pub fn Shift.applied_to(self, spare: Fraction) -> Fraction {
  claim result.ticks() == spare.ticks() + @gain()

  spare.plus_times(@from, @tasks).plus_times(@to, @tasks.neg())
}

pub type Shifts {
  pub readonly by_slot: SortedMap<ShiftKey, Shift>,

  // What all the raises will take. The spare time can't fall by more than this.
  pub readonly raises: Fraction,
}
  claim @by_slot.is_valid()
  claim every entry in @by_slot.entries() {
    entry.key == key_of(entry.value.slot, entry.value.from, entry.value.to)
      and entry.value.tasks.value() > 0
  }
  claim @raises.ticks() == @by_slot.entries().sum(entry => entry.value.taken())

// The ticks that the shifts will have added to the spare time by this slot.
pub spec fn gain_by(shifts: [Booked], slot: Int) -> Int {
  shifts.sum(entry => if entry.key.0 <= slot { entry.value.gain() } else { 0 })
}

pub spec fn Shifts.gain_by(self, slot: Int) -> Int { gain_by(@by_slot.entries(), slot) }

pub fn Shifts.new() -> Shifts {
  claim every slot: Int { result.gain_by(slot) == 0 }

  Shifts { by_slot: SortedMap.new(), raises: Fraction(0) }
}

// Books a change in place of the one that the task has waiting. Either may be none.
pub fn Shifts.replace(edit self, task: Task, change: RateChange?) {
  claim every slot: Int {
    @gain_by(slot)
      == (old self).gain_by(slot)
        + ticks(task.rate_at(slot))
        - ticks(booked_rate(task.rate, change, slot))
  }

  if task.change is some(dropped) { @book(dropped.starts_at, from: dropped.rate, to: task.rate) }
  if change is some(booked) { @book(booked.starts_at, from: task.rate, to: booked.rate) }
}

// Books one task's change. To take that back, book the opposite one.
pub fn Shifts.book(edit self, slot: Int, from: Rate, to: Rate) {
  claim every time: Int {
    @gain_by(time)
      == (old self).gain_by(time) + if slot <= time { ticks(from) - ticks(to) } else { 0 }
  }

  if @by_slot.has(key_of(slot, to, from)) {
    @add(Shift { slot, from: to, to: from, tasks: Integer.from_int(-1) })
  } else {
    @add(Shift { slot, from, to, tasks: Integer.from_int(1) })
  }
}

fn Shifts.add(edit self, shift: Shift) {
  proved require shift.tasks.value() == 1
    or (shift.tasks.value() == -1 and @by_slot.has(key_of(shift.slot, shift.from, shift.to)))
  claim every time: Int {
    @gain_by(time) == (old self).gain_by(time) + if shift.slot <= time { shift.gain() } else { 0 }
  }

  key = key_of(shift.slot, shift.from, shift.to)
  var total = copy shift
  if @by_slot.remove(key) is some(earlier) {
    prove earlier.from == shift.from and earlier.to == shift.to and earlier.tasks.value() > 0
    total.tasks = total.tasks.add(earlier.tasks)
    prove total.gain() == shift.gain() + earlier.gain()
    prove total.taken() == shift.taken() + earlier.taken()
  }

  spec (rest, merged) = (@by_slot.entries(), total)
  prove rest.sum(entry => entry.value.taken()) + total.taken() == @raises.ticks() + shift.taken()
  prove every time: Int {
    gain_by(rest, time)
      == (old self).gain_by(time) + if shift.slot <= time { shift.gain() - total.gain() } else { 0 }
  }

  prove not @by_slot.has(key)
  if not total.tasks.is_zero() { _ = @by_slot.put(key, total) }
  prove @by_slot.entries().sum(entry => entry.value.taken())
    == rest.sum(entry => entry.value.taken()) + merged.taken()

  @raises = shift.tallied(@raises, shift.tasks)
}

// Takes out one of the shifts that are due by `now`, if there are any.
pub fn Shifts.pop_due(edit self, now: Int) -> Shift? {
  claim if result is some(shift) {
    @by_slot.size < old @by_slot.size and every slot: Int {
      slot < now or @gain_by(slot) == (old self).gain_by(slot) - shift.gain()
    }
  } else {
    identical(self, old self) and every slot: Int { slot > now or @gain_by(slot) == 0 }
  }

  if (try @by_slot.first()).key.0 > now { return none }

  due = (@by_slot.pop_first() else never).value
  @raises = due.tallied(@raises, due.tasks.neg())
  due
}

// If it's a raise, adds what so many tasks take by it.
fn Shift.tallied(self, raises: Fraction, tasks: Integer) -> Fraction {
  claim result.ticks() == raises.ticks() + tasks.value() * @rise()

  proof rates_compare_in_ticks(@from, @to)
  if @from.is_below(@to) {
    raises.plus_times(@to, tasks).plus_times(@from, tasks.neg())
  } else {
    raises
  }
}

pub proof fn raises_bound_the_fall(shifts: Shifts) {
  claim every slot: Int { shifts.gain_by(slot) + shifts.raises.ticks() >= 0 }
}
