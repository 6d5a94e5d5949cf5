// Decides when a rate fits the workers, counting the changes of rate that are waiting, and the
// shares that departed tasks still hold.
//
// Six types share that job, and each uses the ones below it.
// - `Shares` turns a new task, a change, a departure or a number of workers into gains. A `Gain` is
//   so many more spare slots in every period, and is negative when time is taken.
// - `Timeline` knows the spare time in every slot, and finds the first slot from which some gains
//   would overbook none. It keeps a `Spare` for the present, and a `GainTree` for what's to come.
// - `GainTree` holds the gains that are booked for later slots, and searches them without going
//   through them one by one. As their slots come, it moves them into that `Spare`.
// - `Spare` is the spare time in one slot. Like each node of the tree, it always has an `Estimate`,
//   and puts off any long exact sum until that won't do.
// - `Estimate` is a quick amount that knows how far out it can be. It's nearly always enough.
// - `Fraction` is an exact amount, which can be very long. It gives the answer when a slot is
//   within a hair of full.

part proofs/shares

import sorted { Entry, SortedMap }
import ./gain { Gain }
import ./limits { end_of_time, max_freed_at, max_start }
import ./rate { Rate }
import ./task { RateChange, Task, booked_rate, period_ends_are_apart }
import ./task_id { TaskId }
import ./ticks { rates_compare_in_ticks, ticks, ticks_per_slot }
import ./timeline { Timeline }

// Why a new task or a number of workers was refused. `fits_at` is the first slot at which it would
// fit if only steps followed. It's none if there won't be room even once every share is freed and
// every waiting change is made.
pub data NoRoom { fits_at: Int? }

pub NoRoom is Shown {
  fn text(self) -> Text {
    match @fits_at {
      some(slot) => "there would be too few workers until slot {slot}"
      none => "there would be too few workers, and waiting won't help"
    }
  }
}

pub type Held = Entry<(Int, TaskId), Rate>

pub type Shares {
  timeline: Timeline,

  // The shares that are held back, by the slot from which each may be reused.
  pub readonly held_back: SortedMap<(Int, TaskId), Rate>,
}
  claim @held_back.is_valid()

pub spec fn Shares.spare_at(self, slot: Int) -> Int { @timeline.spare_at(slot) }

// The ticks of a slot that will belong to no running task, and so be either spare or held back.
pub spec fn Shares.unused_at(self, slot: Int) -> Int {
  @spare_at(slot) + total_at(@held_back.entries(), slot)
}

// Whether the two only differ in which exact sums have been worked out.
pub spec fn Shares.is_like(self, other: Shares) -> Bool {
  identical(@held_back, other.held_back)
    and every slot: Int { @spare_at(slot) == other.spare_at(slot) }
}

pub spec fn total(held: [Held]) -> Int { held.sum(entry => ticks(entry.value)) }

// The ticks of a slot that are held back.
pub spec fn total_at(held: [Held], slot: Int) -> Int {
  held.sum(entry => if entry.key.0 > slot { ticks(entry.value) } else { 0 })
}

// Whether every slot from this one on has room for so many more ticks.
pub spec fn Shares.has_room_from(self, start: Int, wanted: Int) -> Bool {
  every slot in start..end_of_time { @spare_at(slot) >= wanted }
}

// The ticks of a slot that the other tasks leave for this one.
pub spec fn Shares.room_for(self, task: Task, slot: Int) -> Int {
  @spare_at(slot) + ticks(task.rate_at(slot))
}

// Whether a task has room for its present rate until `start`, and for this one from then on.
pub spec fn Shares.allows(self, task: Task, rate: Rate, start: Int, now: Int) -> Bool {
  every slot in now..end_of_time {
    @room_for(task, slot) >= if slot < start { ticks(task.rate) } else { ticks(rate) }
  }
}

// Whether a task gets no more room after `max_freed_at`, so that its change's slot fits an Int.
pub spec fn Shares.has_no_late_room_for(self, task: Task) -> Bool {
  every early in max_freed_at..end_of_time {
    every late in early..end_of_time { @room_for(task, late) <= @room_for(task, early) }
  }
}

pub fn Shares.new(workers: Size) -> Shares {
  claim every slot: Int { result.unused_at(slot) == workers * ticks_per_slot() }
  claim result.held_back.entries().size == 0

  Shares { timeline: Timeline(workers), held_back: SortedMap.new() }
}

// Adds a gain to every slot from now on. It fails if that's a loss that would overbook one.
pub fn Shares.adjust_spare(edit self, gain: Gain, now: Size) fails NoRoom {
  spec wanted = -gain.ticks()
  claim succeeds == (wanted <= 0 or (old self).has_room_from(now, wanted))
  claim if succeeds {
    identical(@held_back, old @held_back)
      and every slot: Int { @unused_at(slot) == (old self).unused_at(slot) - wanted }
  } else {
    @is_like(old self)
  }

  claim if fails NoRoom { fits_at } {
    every slot in now..end_of_time {
      @has_room_from(slot, wanted) == (fits_at is some(first) and slot >= first)
    }
  }

  claim if fails NoRoom { fits_at: some(first) } { now < first < end_of_time }

  if gain.is_loss() {
    fits_at = @timeline.first_slot_with_room([gain], now, end_of_time)
    if fits_at != now { fail NoRoom { fits_at } }
  }

  @timeline.add(gain)
}

// Returns the slot from which a task could have this rate, or none if there isn't one. The change
// that it already has waiting is left out of account.
pub fn Shares.slot_for_change(edit self, task: Task, rate: Rate, now: Size) -> Int? {
  proved require task.rate_since <= now
    and not task.has_change_due(now)
    and @has_no_late_room_for(task)
  proved require @has_room_from(now, 0)
  claim @is_like(old self)
  claim if result is some(start) {
    now <= start <= max_start
      and (old self).allows(task, rate, start, now)
      and (ticks(rate) >= ticks(task.rate) or start <= max_freed_at)
  }

  claim if rate == task.rate {
    result == now or (result is none and not (old self).allows(task, rate, now, now))
  } else {
    (if result is some(start) { task.is_period_end(start) }) and every other in now..end_of_time {
      if task.is_period_end(other) and (old self).allows(task, rate, other, now) {
        result is some(start) and start <= other
      }
    }
  }

  fits_at = try @first_slot_for_task(task, rate, now)
  prove fits_at == now
    or every other in now..fits_at { not (old self).allows(task, rate, other, now) }
  if rate == task.rate {
    return if fits_at == now { now } else { none }
  }

  prove fits_at == now or @room_for(task, fits_at - 1) < @room_for(task, fits_at)
  prove fits_at <= max_freed_at
  start = task.period_end_from(fits_at)
  prove every other in fits_at..start { not task.is_period_end(other) } by {
    period_ends_are_apart(task, other, start)
  }

  // It keeps its present rate until then, and may have promised that room to another task.
  if task.change is some(cut) and cut.starts_at < start {
    regained_at = @first_slot_for_swap(cut.rate, task.rate, cut.starts_at, start)
    if regained_at != cut.starts_at {
      prove @room_for(task, (regained_at else start) - 1) < ticks(task.rate)
      return none
    }
  }

  start
}

// Returns the first slot from which the other tasks leave room for this one to have this rate, or
// none if they never do.
fn Shares.first_slot_for_task(edit self, task: Task, rate: Rate, now: Size) -> Int? {
  proved require not task.has_change_due(now) and @has_room_from(now, 0)
  claim @is_like(old self)
  claim if result is some(first) {
    now <= first < end_of_time
      and (first == now or @room_for(task, first - 1) < ticks(rate))
      and every slot in first..end_of_time { @room_for(task, slot) >= ticks(rate) }
  } else {
    @room_for(task, end_of_time - 1) < ticks(rate)
  }

  change = task.change else return @first_slot_for_swap(task.rate, rate, now, end_of_time)
  first = try @first_slot_for_swap(change.rate, rate, change.starts_at, end_of_time)
  if first > change.starts_at { return first }
  @first_slot_for_swap(task.rate, rate, now, first) else first
}

// Returns the first slot in `start..end` from which one rate in place of another would overbook no
// slot before `end`, or none if there isn't one.
fn Shares.first_slot_for_swap(edit self, booked: Rate, wanted: Rate, start: Int, end: Int) -> Int? {
  spec extra = ticks(wanted) - ticks(booked)
  proved require start < end and @has_room_from(start, 0)
  claim @is_like(old self)
  claim if result is some(first) {
    start <= first < end
      and (first == start or @spare_at(first - 1) < extra)
      and every slot in first..end { @spare_at(slot) >= extra }
  } else {
    @spare_at(end - 1) < extra
  }

  if not booked.is_below(wanted) { return start }
  @timeline.first_slot_with_room([Gain.freeing(booked), Gain.taking(wanted)], start, end)
}

// Books a change in place of the one that the task has waiting. Either may be none.
pub fn Shares.replace_change(edit self, task: Task, change: RateChange?) {
  claim identical(@held_back, old @held_back)
  claim every slot: Int {
    @unused_at(slot)
      == (old self).unused_at(slot)
        + ticks(task.rate_at(slot))
        - ticks(booked_rate(task.rate, change, slot))
  }

  if task.change is some(dropped) { @book(dropped.starts_at, from: dropped.rate, to: task.rate) }
  if change is some(booked) { @book(booked.starts_at, from: task.rate, to: booked.rate) }
}

fn Shares.book(edit self, slot: Int, from: Rate, to: Rate) {
  @timeline.book(slot, Gain.freeing(from))
  @timeline.book(slot, Gain.taking(to))
}

// Drops a departing task's waiting change, and holds back its present rate.
pub fn Shares.hold_back(edit self, id: TaskId, task: Task, until: Int) {
  spec rate = task.rate
  proved require not @held_back.has((until, id))
  claim @held_back.get((until, id)) == rate
  claim every key: (Int, TaskId) {
    key == (until, id) or @held_back.get(key) == (old @held_back).get(key)
  }

  claim is_permutation(
    @held_back.entries(),
    (old @held_back).entries() + [Entry { key: (until, id), value: rate }],
  )
  claim every slot: Int {
    @unused_at(slot) == (old self).unused_at(slot) + ticks(task.rate_at(slot))
  }

  claim every slot: Int {
    total_at(@held_back.entries(), slot)
      == total_at((old @held_back).entries(), slot) + if slot < until { ticks(rate) } else { 0 }
  }

  @replace_change(task, none)
  @timeline.book(until, Gain.freeing(task.rate))
  _ = @held_back.put((until, id), task.rate)
}

// Frees the shares that were held back until `now` or earlier, and makes the changes that are due.
pub fn Shares.settle_due(edit self, now: Size) {
  claim every slot in now..end_of_time { @unused_at(slot) == (old self).unused_at(slot) }
  claim @held_back.entries() == (old @held_back).entries().filter(entry => entry.key.0 > now)
  claim every key: (Int, TaskId) {
    @held_back.get(key) == if key.0 > now { (old @held_back).get(key) } else { none }
  }

  while @held_back.first() is some(entry) and entry.key.0 <= now {
    invariant every slot in now..end_of_time { @unused_at(slot) == (old self).unused_at(slot) }
    invariant @held_back.entries().filter(held => held.key.0 > now)
      == (old @held_back).entries().filter(held => held.key.0 > now)
    decreases @held_back.size

    _ = @held_back.pop_first()
  }

  @timeline.settle_due(now)
}
