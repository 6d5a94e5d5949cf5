// A proportionate-fair scheduler. It gives recurring tasks exact fractional rates across several
// identical workers, and never lets one drift a whole slot from its ideal.

pub module

must only panic explicitly

part proofs/pfair

import sorted { Entry }
import ./gain { Gain }
import ./limits { end_of_time, max_freed_at, out_of_numbers }
import ./optimality {
  Books, changes_stay_on_track, departure_stays_on_track, few_are_due, is_slot_after,
  join_stays_on_track, slot_stays_on_track,
}
import ./rank { goes_first }
import ./rate
import ./roster {
  Roster, due_count, keeps_order, late_load_rises, load, load_at, load_follows_change,
  load_follows_removal, same_rates_keep_load, starts_changes,
}
import ./seating {
  Seat, Seating, are_apart, few_tasks_stay_apart, fills_vacancies_first, has_nobody_twice,
  is_only_moved_for_cause,
}
import ./shares { Held, Shares, freeing_keeps_total_at, total_at, total_at_bounds }
import ./task { is_near_its_share, leaves_within_period, period_end_settles, share_carries_over }
import ./task_id
import ./ticks { ticks, ticks_per_slot }
import ./window

pub type NoRoom = shares.NoRoom
pub type Rate = rate.Rate
pub type RateChange = task.RateChange
pub type RateError = rate.RateError
pub type Task = task.Task
pub type TaskId = task_id.TaskId
pub type Window = window.Window

// Why a change of rate was refused.
pub type ChangeError = no_room | task_gone

pub ChangeError is Shown {
  fn text(self) -> Text {
    match self {
      :no_room => "the workers have no room for that change of rate"
      :task_gone => "that task has been removed"
    }
  }
}

// It never reads a clock. A slot is as long as its caller likes, and passes when `step` is called.
pub type Scheduler { roster: Roster, shares: Shares, seating: Seating }
  // No task is ever a whole slot from its exact share.
  claim @roster.is_even()
  // No change is left waiting once its slot has come.
  claim @roster.has_no_change_due()
  claim every id, seat in @seating.seats { @roster.tasks.has(id) and seat.slot < @roster.now }
  // The spare time is the workers', less the tasks' rates and the shares that are held back.
  claim every slot in @roster.now..end_of_time {
    @shares.unused_at(slot) == @capacity() - load_at(@roster.tasks, slot)
  }
  // No slot is overbooked.
  claim every slot in @roster.now..end_of_time { @booked_at(slot) <= @capacity() }
  // A share is only held back for a task that has left, and until a later slot.
  claim every entry in @shares.held_back.entries() {
    @roster.now < entry.key.0 <= max_freed_at
      and entry.key.1 < @roster.next_id
      and not @roster.tasks.has(entry.key.1)
  }
  // With no tasks there's nobody to hold a share back for, so all the workers' time is spare.
  claim if @roster.tasks.is_empty() { @shares.held_back.entries().size == 0 }
  // PD2 can go on meeting every deadline from here.
  claim @books().is_on_track()
  claim every method { @roster.next_id >= old @roster.next_id }
  claim every method except [set_workers] { @seating.workers == old @seating.workers }

// A slot's booked load, in ticks. It's the rates that the tasks will have then, given the changes
// that are waiting, and the shares that will still be held back.
spec fn Scheduler.booked_at(self, slot: Int) -> Int {
  load_at(@roster.tasks, slot) + total_at(@shares.held_back.entries(), slot)
}

spec fn Scheduler.capacity(self) -> Int { @seating.workers * ticks_per_slot() }

// Whether nothing differs but which exact sums have been worked out, which only affects speed.
spec fn Scheduler.is_like(self, other: Scheduler) -> Bool {
  identical(@roster, other.roster)
    and identical(@seating, other.seating)
    and @shares.is_like(other.shares)
}

// Whether every slot from this one on has room for so many more ticks.
spec fn Scheduler.has_room_from(self, start: Int, wanted: Int) -> Bool {
  every slot in start..end_of_time { @booked_at(slot) + wanted <= @capacity() }
}

// Whether it would overbook no slot if a task kept its present rate until `start`, and had this one
// from then on, in place of any change that it has waiting.
spec fn Scheduler.has_room_to_change(self, task: Task, rate: Rate, start: Int) -> Bool {
  every slot in @now()..end_of_time {
    others = @booked_at(slot) - ticks(task.rate_at(slot))
    others + (if slot < start { ticks(task.rate) } else { ticks(rate) }) <= @capacity()
  }
}

pub fn Scheduler.new(workers: Size) -> Scheduler {
  claim result.workers() == workers and result.now() == 0
  claim result.roster.tasks.is_empty() and result.shares.held_back.entries().size == 0

  Scheduler { roster: Roster(), shares: Shares(workers), seating: Seating(workers) }
}

pub fn Scheduler.workers(self) -> Size { @seating.workers }

// Returns the number of the slot that the next `step` fills. The first is 0.
pub fn Scheduler.now(self) -> Size { @roster.now }

// Returns how far a task has got, when its next piece is due and any change that's waiting, or none
// if it's been removed.
pub fn Scheduler.task(self, id: TaskId) -> Task? { @roster.tasks.get(id) }

// Adds a task, whose share is counted from now. If it doesn't fit, nothing changes.
pub fn Scheduler.add(edit self, rate: Rate) -> TaskId fails NoRoom {
  claim terminates
  claim before out_of_numbers() { (old @roster.next_id).number == 1 << 56 }
  claim if succeeds {
    (old self).task(result) is none
      and @task(result) is some(added)
      and added.begins(rate, @now())
      and added.joined_at == @now()
      and added.runs == 0
      and added.share_at(@now()) == 0
      and every other: TaskId { other == result or @task(other) == (old self).task(other) }
  } else {
    @is_like(old self)
  }

  claim identical(@seating, old @seating)
  claim identical(@shares.held_back, old @shares.held_back) and @now() == (old self).now()

  // No id is given out twice.
  claim if succeeds { old @roster.next_id <= result and result < @roster.next_id }

  // A task is accepted exactly when it overbooks no slot, and a refusal says from which slot it
  // wouldn't.
  claim succeeds == (old self).has_room_from(@now(), ticks(rate))
  claim if fails NoRoom { fits_at } {
    every slot in @now()..end_of_time {
      @has_room_from(slot, ticks(rate)) == (fits_at is some(first) and slot >= first)
    }
  }

  claim if fails NoRoom { fits_at: some(first) } { @now() < first < end_of_time }

  spec before = @books()
  proof books_are_sound(self)
  @shares.adjust_spare(Gain.taking(rate), @roster.now)
  id = @roster.add(rate)
  proof join_stays_on_track(@books(), before, id, @roster.tasks[id])
  id
}

// Gives a task a new rate, and returns the slot from which that applies. It's the task's first
// period end, now or later, that overbooks no slot. This replaces any change that the task has
// waiting, and asking for its present rate just cancels that one. If it's refused, nothing changes.
pub fn Scheduler.change_rate(edit self, id: TaskId, rate: Rate) -> Int fails ChangeError {
  claim terminates
  claim out_of_numbers never called
  claim @now() == (old self).now() and identical(@seating, old @seating)
  claim @shares.held_back.entries() == (old @shares.held_back).entries()
  claim every other: TaskId { other == id or @task(other) == (old self).task(other) }
  claim if fails { @is_like(old self) }
  claim (fails :task_gone) == ((old self).task(id) is none)

  // The change is made at once, or else waits for the slot that's returned. Either way, the task
  // keeps its history.
  claim if succeeds {
    (old self).task(id) is some(before)
      and @task(id) is some(after)
      and after.joined_at == before.joined_at
      and after.runs == before.runs
      and if rate == before.rate {
        result == @now() and after.has_same_progress(before) and after.change is none
      } else if result == @now() {
        after.begins(rate, @now())
      } else {
        after.has_same_progress(before)
          and after.change is some(change)
          and change.rate == rate
          and change.starts_at == result
      }
  }

  claim if (old self).task(id) is some(before) and @task(id) is some(after) {
    after.share_at(@now()) == before.share_at(@now())
  }

  // It's given the first period end that overbooks no slot, and only refused if there's none.
  claim if succeeds and (old self).task(id) is some(task) {
    result >= @now()
      and (rate == task.rate or task.is_period_end(result))
      and (old self).has_room_to_change(task, rate, result)
  }

  claim if (old self).task(id) is some(task) {
    every start in @now()..end_of_time {
      if (rate == task.rate or task.is_period_end(start))
          and (old self).has_room_to_change(task, rate, start) {
        succeeds and result <= start
      }
    }
  }

  // Everything that can refuse the change comes first, so that there's nothing to undo.
  task = @task(id) else fail :task_gone
  proof room_matches(self, id, rate)
  starts_at = @shares.slot_for_change(task, rate, @roster.now) else fail :no_room

  change: RateChange? = if rate == task.rate { none } else { RateChange { rate, starts_at } }
  @shares.replace_change(task, change)
  @roster.set_change(id, change)
  spec booked = @books()

  // A change for the current slot is booked like any other, and so has to be made here.
  @shares.settle_due(@roster.now)
  @roster.start_due_changes()

  proof change_keeps_books(@books(), booked, (old self).books(), id)
  starts_at
}

// Stops a task at once, and returns the slot from which its share can be reused, which may be now.
// Removing the last task frees every share at once, even those that were given a later slot.
// Any change that it has waiting is dropped. Returns none if the task has already been removed.
pub fn Scheduler.remove(edit self, id: TaskId) -> Int? {
  claim terminates
  claim out_of_numbers never called
  claim (result is none) == ((old self).task(id) is none) and @task(id) is none
  claim every other: TaskId { other == id or @task(other) == (old self).task(other) }

  claim every other: TaskId {
    other == id or @seating.seats.get(other) == (old @seating.seats).get(other)
  }

  claim @now() == (old self).now()
  claim if not @roster.tasks.is_empty() {
    every key: (Int, TaskId) {
      (key.1 == id and result == key.0)
        or @shares.held_back.get(key) == (old @shares.held_back).get(key)
    }
  }

  // If any task remains, the share is held back for just as long as the departure rule says. By
  // then it has paid for every slot that the task ran.
  claim if result is some(free)
      and not @roster.tasks.is_empty()
      and (old self).task(id) is some(gone) {
    free == max(@now(), gone.may_leave_at())
      and gone.lag_at(free) >= 0
      and (free == @now() or @shares.held_back.get((free, id)) == gone.rate)
  }

  // The last task's share is free at once.
  claim if result is some(free) and @roster.tasks.is_empty() { free == @now() }

  departing = try @roster.remove(id)
  @seating.forget(id)

  // With nobody left to harm, no share has to be held back.
  if @roster.tasks.is_empty() {
    @shares = Shares(@seating.workers)
    return @roster.now
  }

  // A share that's free at once is held back like any other, and so has to be freed here.
  free_at = max(@roster.now, departing.share_needed_until())
  @shares.hold_back(id, departing, until: free_at)
  spec held = @shares.held_back.entries()
  @shares.settle_due(@roster.now)

  proof departure_keeps_books(@books(), old self, held, id)
  free_at
}

// Sets the number of workers, from the current slot on. Added workers get the next numbers, and the
// highest-numbered ones go first. If there would be too few for any slot, nothing changes.
pub fn Scheduler.set_workers(edit self, workers: Size) fails NoRoom {
  claim terminates
  claim out_of_numbers never called
  claim if succeeds { @workers() == workers }
  claim if fails { @is_like(old self) }
  claim if workers == (old self).workers() { identical(self, old self) }
  claim identical(@roster, old @roster) and identical(@shares.held_back, old @shares.held_back)

  // It's accepted exactly when every slot can spare the time that would be lost, and a refusal says
  // from which slot they could.
  spec lost = ((old self).workers() - workers) * ticks_per_slot()
  claim if workers >= (old self).workers() { succeeds }
  claim succeeds == (old self).has_room_from(@now(), lost)
  claim if fails NoRoom { fits_at } {
    every slot in @now()..end_of_time {
      @has_room_from(slot, lost) == (fits_at is some(first) and slot >= first)
    }
  }

  claim if fails NoRoom { fits_at: some(first) } { @now() < first < end_of_time }

  // No task is taken off a worker that remains. One whose worker has gone has none, and an added
  // worker is nobody's.
  claim every id: TaskId {
    if (old @seating.seats).get(id) is some(seat) and seat.worker < @workers() {
      @seating.seats.get(id) == seat
    } else {
      not @seating.seats.has(id)
    }
  }

  if workers == @workers() { return }

  @shares.adjust_spare(Gain.of_workers(workers - @workers()), @roster.now)
  @seating.set_workers(workers)
}

// Fills the current slot and moves on to the next. The result has an item for each worker, which is
// the task that it should run, or none if it's idle.
pub fn Scheduler.step(edit self) -> List<TaskId?> {
  claim terminates
  claim before out_of_numbers() { (old self).now() == 1 << 56 }
  claim result.size == @workers()
  claim @now() == (old self).now() + 1
  claim has_nobody_twice(result)

  // A share that's held back is freed at its slot, and not before.
  claim every key: (Int, TaskId) {
    @shares.held_back.get(key)
      == if key.0 > @now() { (old @shares.held_back).get(key) } else { none }
  }

  // The tasks that are given a worker are just the ones whose runs are counted, and a rate changes
  // at just the slot that it was waiting for.
  claim every id: TaskId {
    if (old self).task(id) is some(before) {
      @task(id) is some(after) and after.is_slot_past(before, result.has(some(id)), @now())
    } else {
      @task(id) is none and not result.has(some(id))
    }
  }

  // Each task's exact share grows by the rate that it had in this slot.
  claim every id, before in old @roster.tasks {
    @task(id) is some(after)
      and after.share_at(@now()) == before.share_at((old self).now()) + ticks(before.rate)
  }

  // A task that runs has been released, and one that's passed over loses to every task that runs.
  // Where PD2 has no preference, it loses to one that joined before it.
  claim every id: TaskId {
    if (old self).task(id) is some(task) {
      if result.has(some(id)) {
        task.window.release <= (old self).now()
      } else {
        task.window.release > (old self).now() or every occupant in result {
          occupant is some(winner)
            and (old self).task(winner) is some(rival)
            and not goes_first(task.window, rival.window)
            and (goes_first(rival.window, task.window) or winner < id)
        }
      }
    }
  }

  claim every occupant in result {
    if occupant is some(id) { is_only_moved_for_cause(id, result, old @seating.seats) }
  }

  // A task that runs in two slots in a row stays on its worker.
  claim every id, seat in old @seating.seats {
    if seat.slot + 1 == (old self).now() and result.has(some(id)) { result[seat.worker] == id }
  }

  claim fills_vacancies_first(result, old @seating.seats)

  // As long as there's a worker for every task, each keeps one to itself, and none ever moves.
  claim if (old @roster.tasks).size <= @workers() and are_apart(old @seating.seats) {
    are_apart(@seating.seats)
      and every id, seat in old @seating.seats { @seating.seats.get(id)?.worker == seat.worker }
  }

  claim every worker, occupant in result {
    if occupant is some(id) {
      @seating.seats.get(id) == Seat { worker, slot: (old self).now() }
    }
  }

  claim every id: TaskId {
    result.has(some(id)) or @seating.seats.get(id) == (old @seating.seats).get(id)
  }

  proof due_tasks_fit(self)
  slot = @now()
  picks = @roster.run_slot(@workers())
  spec filled = @roster.tasks

  // The roster is now at the next slot. What's due there is settled after the picks, so that this
  // slot ran at the old rates, and before the step returns, so that no call finds it still waiting.
  @shares.settle_due(@roster.now)
  @roster.start_due_changes()

  // Seating comes last, since it only says where the picks run, and never which tasks do.
  placed = @seating.place(picks, slot)

  proof step_keeps_books(@books(), filled, old self, picks)
  proof few_tasks_stay_apart(@seating.seats, old @seating.seats, @roster.tasks, placed)
  placed
}

// However often rates change, no task is ever a whole slot from its exact share. That starts at 0
// in `add`, grows by the task's rate in each `step`, and is left alone by every other call.
pub proof fn no_task_drifts(scheduler: Scheduler, id: TaskId) {
  claim if scheduler.task(id) is some(task) {
    (task.share_at(scheduler.now()) - task.runs * ticks_per_slot()).abs() < ticks_per_slot()
  }

  if scheduler.task(id) is some(task) { is_near_its_share(task, scheduler.now()) }
}
