import ./tests/stepping { run_until }

test "three tasks of 2/3 share two workers" {
  var scheduler = Scheduler(2)
  a = scheduler.add(Rate(2, 3))
  b = scheduler.add(Rate(2, 3))
  c = scheduler.add(Rate(2, 3))
  expect scheduler.step() == [some(a), some(b)]
  expect scheduler.step() == [some(a), some(c)]
  expect scheduler.step() == [some(b), some(c)]
  expect scheduler.now() == 3 and scheduler.task(b)?.runs == 2
}

test "a task that doesn't fit is refused, and a smaller one can still join" {
  var scheduler = Scheduler(1)
  _ = scheduler.add(Rate(3, 7))
  expect scheduler.add(Rate(3, 5)) fails NoRoom { fits_at: none }
  expect scheduler.add(Rate(4, 7)) succeeds
}

test "a late task's share is counted from when it joined" {
  var scheduler = Scheduler(1)
  for _ in 0..10 { expect scheduler.step() == [none] }
  id = scheduler.add(Rate(1, 2))
  expect scheduler.step() == [some(id)]
  expect scheduler.step() == [none]
}

test "with no workers, nothing fits" {
  var scheduler = Scheduler(0)
  expect scheduler.add(Rate(1, 1000)) fails NoRoom { fits_at: none }
  expect scheduler.step().is_empty()
}

test "an id from another scheduler is taken for this one's task of the same number" {
  var scheduler = Scheduler(1), other = Scheduler(1)
  own = scheduler.add(Rate(1, 2))
  foreign = other.add(Rate(1, 3))
  expect scheduler.task(foreign)?.rate == Rate(1, 2)
  expect scheduler.remove(foreign) == 0 and scheduler.task(own) is none
}

test "tasks that could each have a worker don't move, though they joined at different times" {
  periods = [5, 7, 11, 13, 17, 19, 23, 29]
  var scheduler = Scheduler(8), homes = Map<TaskId, Int>(), moves = 0
  for slot in 0..2_000 {
    if periods.get(slot) is some(period) { _ = scheduler.add(Rate(2, period)) }
    for worker, occupant in scheduler.step() {
      id = occupant else continue
      if (homes.get(id) else worker) != worker { moves += 1 }
      homes[id] = worker
    }
  }

  expect moves == 0
}

// Has one worker free. The other is filled by a task that stays, for whose sake shares are held
// back.
fn scheduler_with_resident() -> Scheduler {
  var scheduler = Scheduler(2)
  _ = scheduler.add(Rate(1, 1))
  scheduler
}

// Runs a task on the free worker for some slots, removes it, and returns when its share is free.
fn free_after(slots: Int, period: Int, steps: Int) -> Int? {
  var scheduler = scheduler_with_resident()
  id = scheduler.add(Rate(slots, period))
  run_until(edit scheduler, steps)
  scheduler.remove(id)
}

test free_after {
  1, 3, 0      => 0  // It never ran.
  1, 3, 1      => 3  // At its last deadline.
  1, 3, 3      => 3
  2, 5, 1      => 4  // One slot later, since its windows overlap.
  8, 11, 1     => 4  // At its group deadline.
  8, 11, 3     => 8
  1, 2, 1      => 2
  1, 1, 5      => 5
  799, 1000, 1 => 5
  1, 1001, 1   => 1001
}

test "a share is held back for just as long, however late its task joined" {
  start = each(1_000, 100_000)
  var scheduler = scheduler_with_resident()
  run_until(edit scheduler, start)
  id = scheduler.add(Rate(4, 5))
  _ = scheduler.step()
  expect scheduler.remove(id) == start + 5
}

test "a share with a long period is given back once, and in full" {
  var scheduler = scheduler_with_resident()
  id = scheduler.add(Rate(1, 1001))
  run_until(edit scheduler, each(0, 1))
  free_at = scheduler.remove(id) else panic("the task was there")
  run_until(edit scheduler, free_at)
  expect scheduler.add(Rate(1, 1)) succeeds
  expect scheduler.add(Rate(1, 1001)) fails NoRoom { fits_at: none }
}

test "a removed task stops at once, and its share is reused no sooner than it said" {
  var scheduler = Scheduler(2)
  resident = scheduler.add(Rate(1, 1))
  id = scheduler.add(Rate(4, 5))
  _ = scheduler.step()
  expect scheduler.remove(id) == 5
  expect scheduler.task(id) is none and scheduler.remove(id) is none
  while scheduler.now() < 5 {
    expect scheduler.add(Rate(1, 2)) fails NoRoom { fits_at: some(5) }
    expect scheduler.step() == [some(resident), none]
  }

  expect scheduler.add(Rate(1, 1)) != id
}

test "a refusal counts the shares that are held back, and no others" {
  var scheduler = Scheduler(2)
  ids = [Rate(1, 2), Rate(1, 4), Rate(1, 1), Rate(1, 4)].map(rate => scheduler.add(rate))
  run_until(edit scheduler, 6)
  expect scheduler.remove(ids[0]) == 6 and scheduler.remove(ids[1]) == 8
  expect scheduler.add(Rate(4, 5)) fails NoRoom { fits_at: none }
  expect scheduler.add(Rate(3, 4)) fails NoRoom { fits_at: some(8) }
  expect scheduler.add(Rate(1, 2)) succeeds
}

test "a steady turnover of tasks leaves nothing behind" {
  var scheduler = Scheduler(1)
  for round in 0..100 {
    id = scheduler.add(Rate(1, 1))
    if round % 2 == 0 { _ = scheduler.step() }
    _ = scheduler.remove(id)
  }

  expect scheduler.roster.tasks.is_empty() and scheduler.seating.seats.is_empty()
}

test "a lone task's share is free as soon as it's removed" {
  var scheduler = Scheduler(1)
  id = scheduler.add(Rate(999_999, 1_000_000))
  _ = scheduler.step()
  expect scheduler.remove(id) == 1
  for _ in 0..2 { expect scheduler.add(Rate(1, 2)) succeeds }
  expect scheduler.add(Rate(1, 1_000)) fails NoRoom { fits_at: none }
}

test "the last task is only removed once, and its id isn't reused" {
  var scheduler = Scheduler(1)
  id = scheduler.add(Rate(1, 3_600))
  _ = scheduler.step()
  expect scheduler.remove(id) == 1
  expect scheduler.remove(id) is none
  expect scheduler.add(Rate(1, 1)) != id
}

test "the last task's removal frees the shares that were held back, and they aren't freed again" {
  var scheduler = Scheduler(4)
  ids = List.filled_by(4, _ => scheduler.add(Rate(99, 100)))
  run_until(edit scheduler, 10)
  for id in ids[..3] { expect scheduler.remove(id) == 100 }
  expect scheduler.add(Rate(1, 10)) fails NoRoom { fits_at: some(100) }
  expect scheduler.remove(ids[3]) == 10
  for _ in 0..4 { expect scheduler.add(Rate(1, 1)) succeeds }
  for slot in [10, 100, 101] {
    run_until(edit scheduler, slot)
    expect scheduler.add(Rate(1, 1_000)) fails NoRoom { fits_at: none }
  }
}

test "every share is freed even if the last task never ran" {
  var scheduler = Scheduler(1)
  a = scheduler.add(Rate(4, 5))
  b = scheduler.add(Rate(1, 5))
  expect scheduler.step() == [some(a)]
  expect scheduler.remove(a) == 5
  expect scheduler.add(Rate(1, 2)) fails NoRoom { fits_at: some(5) }
  expect scheduler.remove(b) == 1
  expect scheduler.add(Rate(1, 1)) succeeds
}

test "a share is held back while any task remains, even one that has never run" {
  var scheduler = Scheduler(1)
  a = scheduler.add(Rate(4, 5))
  _ = scheduler.add(Rate(1, 5))
  expect scheduler.step() == [some(a)]
  expect scheduler.remove(a) == 5
  expect scheduler.remove(a) is none
  while scheduler.now() < 5 {
    expect scheduler.add(Rate(1, 2)) fails NoRoom { fits_at: some(5) }
    _ = scheduler.step()
  }

  expect scheduler.add(Rate(1, 2)) succeeds
}

test "a second batch starts as soon as the first has left, and runs as on a new scheduler" {
  var scheduler = Scheduler(2)
  a = scheduler.add(Rate(2, 3))
  b = scheduler.add(Rate(2, 3))
  c = scheduler.add(Rate(2, 3))
  _ = scheduler.step()
  expect scheduler.remove(c) == 1
  expect scheduler.remove(a) == 3
  expect scheduler.remove(b) == 1

  d = scheduler.add(Rate(2, 3))
  e = scheduler.add(Rate(2, 3))
  f = scheduler.add(Rate(2, 3))
  expect Set.of([a, b, c, d, e, f]).size == 6
  expect [d, e, f].all(id => scheduler.task(id)?.joined_at == 1)
  expect scheduler.step() == [some(d), some(e)]
  expect scheduler.step() == [some(d), some(f)]
  expect scheduler.step() == [some(e), some(f)]
}
