// Examples of changing a rate.

import pfair { NoRoom, Rate, RateChange, Scheduler, Task, TaskId }
import ./stepping { run_until }

fn look_up(scheduler: Scheduler, id: TaskId) -> Task {
  scheduler.task(id) else panic("the task is there")
}

test "a change waits for the end of the period, and the task keeps its history" {
  var scheduler = Scheduler(1), slots = List<Int>()
  a = scheduler.add(Rate(3, 7))
  for slot in 0..12 {
    if slot == 2 { expect scheduler.change_rate(a, Rate(1, 2)) == 7 }
    task = look_up(scheduler, a)
    window = (task.window.release, task.window.deadline)
    if slot == 2 {
      expect task.rate == Rate(3, 7) and window == (2, 5)
      expect task.change == RateChange { rate: Rate(1, 2), starts_at: 7 }
    }

    if slot == 5 {
      expect task.rate == Rate(3, 7) and task.runs == 3 and window == (7, 9)
    }

    if slot == 7 { expect task.rate == Rate(1, 2) and task.change is none }
    if scheduler.step() == [some(a)] { slots.push(slot) }
  }

  expect slots == [0, 2, 4, 7, 9, 11]
  expect look_up(scheduler, a).runs == 6 and look_up(scheduler, a).joined_at == 0
  expect scheduler.change_rate(a, Rate(1, 1)) == 13
}

test "at a period end a change is made at once, and the task keeps its worker" {
  var scheduler = Scheduler(2)
  a = scheduler.add(Rate(1, 2))
  b = scheduler.add(Rate(2, 4))
  run_until(edit scheduler, 2)
  expect scheduler.change_rate(b, Rate(1, 1)) == 2
  expect look_up(scheduler, b).rate == Rate(1, 1) and look_up(scheduler, b).change is none
  expect scheduler.step() == [some(a), some(b)]
  expect scheduler.step() == [none, some(b)]
  expect scheduler.step() == [some(a), some(b)]
}

// At slot 1, with tasks of 3/4 and 1/4 that will trade rates at slot 4.
fn trading_pair() -> (Scheduler, TaskId, TaskId) {
  var scheduler = Scheduler(1)
  a = scheduler.add(Rate(3, 4))
  b = scheduler.add(Rate(1, 4))
  _ = scheduler.step()
  expect scheduler.change_rate(b, Rate(3, 4)) fails :no_room
  expect scheduler.change_rate(a, Rate(1, 4)) == 4
  expect scheduler.change_rate(b, Rate(3, 4)) == 4
  (scheduler, a, b)
}

test "two tasks trade rates on a full worker" {
  var (scheduler, a, b) = trading_pair()
  for id in [a, a, b, b, b, a, b] { expect scheduler.step() == [some(id)] }
}

test "a cut can't be cancelled while a raise relies on it" {
  var (scheduler, a, b) = trading_pair()
  before = scheduler.task(a)
  expect scheduler.change_rate(a, Rate(3, 4)) fails :no_room
  expect scheduler.task(a) == before
  expect look_up(scheduler, a).change == RateChange { rate: Rate(1, 4), starts_at: 4 }
  expect scheduler.change_rate(b, Rate(1, 4)) == 1
  expect scheduler.change_rate(a, Rate(3, 4)) == 1
  expect look_up(scheduler, a).change is none and look_up(scheduler, b).change is none
}

test "removing a task drops its change, and removing the last frees everything" {
  var (scheduler, a, b) = trading_pair()
  expect scheduler.remove(a) == 4
  expect scheduler.change_rate(a, Rate(1, 4)) fails :task_gone
  expect scheduler.add(Rate(1, 4)) fails NoRoom { fits_at: some(4) }
  expect scheduler.remove(b) == 1
  c = scheduler.add(Rate(1, 1))
  for _ in 0..10 { expect scheduler.step() == [some(c)] }
}

test "a new task has to leave room for a waiting raise" {
  var scheduler = Scheduler(1)
  a = scheduler.add(Rate(1, 4))
  b = scheduler.add(Rate(3, 10))
  _ = scheduler.step()
  expect scheduler.change_rate(a, Rate(1, 2)) == 4
  expect scheduler.change_rate(b, Rate(1, 10)) == 10
  expect scheduler.add(Rate(2, 5)) fails NoRoom { fits_at: some(10) }
  expect scheduler.add(Rate(9, 20)) fails NoRoom { fits_at: none }
  expect scheduler.add(Rate(1, 5)) succeeds
}

test "room that comes sooner doesn't move a change, but asking again does" {
  var scheduler = Scheduler(2)
  a = scheduler.add(Rate(9, 10))
  b = scheduler.add(Rate(1, 2))
  c = scheduler.add(Rate(1, 2))
  _ = scheduler.step()
  expect scheduler.remove(a) == 10
  expect scheduler.change_rate(b, Rate(1, 1)) == 10
  expect scheduler.remove(c) == 1
  expect look_up(scheduler, b).change?.starts_at == 10
  expect scheduler.change_rate(b, Rate(1, 1)) == 2
}

test "a task that's switched every 7 slots doesn't drift" {
  var scheduler = Scheduler(1), starts = List<Int>(), tenths = 0
  a = scheduler.add(Rate(1, 10))
  for slot in 0..1_000 {
    if slot > 0 and slot % 7 == 0 {
      starts.push(scheduler.change_rate(a, Rate(1, if slot % 14 == 7 { 5 } else { 10 })))
    }

    tenths += 10 / look_up(scheduler, a).rate.period
    _ = scheduler.step()
  }

  expect starts[..5] == [10, 15, 25, 30, 40]
  expect look_up(scheduler, a).runs == 129 and tenths == 1_285
}

test "a cut that another task relies on can't be replaced by a raise that would fit later" {
  var scheduler = Scheduler(2)
  a = scheduler.add(Rate(1, 2))
  b = scheduler.add(Rate(1, 2))
  c = scheduler.add(Rate(9, 10))
  _ = scheduler.step()
  expect scheduler.change_rate(a, Rate(1, 10)) == 2 and scheduler.change_rate(b, Rate(1, 1)) == 2
  expect scheduler.remove(c) == 10
  expect scheduler.change_rate(a, each(Rate(1, 5), Rate(1, 2), Rate(3, 4))) fails :no_room
}

test "a departing share is held back by the runs at its present rate alone" {
  (steps, free_at) = each((0, 3), (1, 8))
  var scheduler = Scheduler(2)
  _ = scheduler.add(Rate(1, 1))
  id = scheduler.add(Rate(1, 3))
  _ = scheduler.step()
  expect scheduler.change_rate(id, Rate(4, 5)) == 3
  run_until(edit scheduler, 3 + steps)
  expect scheduler.remove(id) == free_at
}

test "a raise can wait two of the longest periods" {
  longest = 1_000_000_000_000_000_000
  var scheduler = Scheduler(1)
  a = scheduler.add(Rate(1, longest))
  b = scheduler.add(Rate(1, longest - 1))
  run_until(edit scheduler, 2)
  expect scheduler.change_rate(b, Rate(1, longest)) == longest - 1
  expect look_up(scheduler, b).window.deadline == 2 * longest - 1
  expect scheduler.remove(a) == longest
  expect scheduler.change_rate(b, Rate(1, 1)) == 2 * (longest - 1)
  expect scheduler.add(Rate(1, longest)) fails NoRoom { fits_at: none }
}

// Each pair of tasks takes 1/200 of the worker. They've all run, so a cut has to wait.
fn full_of_long_periods() -> (Scheduler, List<TaskId>) {
  var scheduler = Scheduler(1), ids = List<TaskId>()
  for i in 0..400 {
    part = 4_000_000_000_000_000 + i % 200
    ids.push(scheduler.add(Rate(if i < 200 { 1 } else { part - 1 }, 200 * part)))
    _ = scheduler.step()
  }

  (scheduler, ids)
}

test "an excess of 10^-34 is seen in a later slot, among hundreds of long periods" {
  var (scheduler, ids) = full_of_long_periods()
  period = 800_000_000_000_000_000
  expect scheduler.add(Rate(1, 1_000_000_000_000_000_000)) fails NoRoom { fits_at: none }
  expect scheduler.remove(ids[0]) == period
  expect scheduler.add(Rate(1, period)) fails NoRoom { fits_at } and fits_at == period
  expect scheduler.add(Rate(1, period - 200)) fails NoRoom { fits_at: none }

  // The next share is a hair smaller than the first, and is freed 201 slots after it.
  expect scheduler.remove(ids[1]) == period + 201
  expect scheduler.add(Rate(1, period)) fails NoRoom { fits_at } and fits_at == period
  expect scheduler.add(Rate(1, period - 200)) fails NoRoom { fits_at } and fits_at == period + 201
  expect scheduler.add(Rate(2, period)) fails NoRoom { fits_at: none }
}
