// Examples of changing the number of workers.

import pfair { NoRoom, Rate, Scheduler }

test "a task that was refused fits once a worker is added" {
  var scheduler = Scheduler(1)
  a = scheduler.add(Rate(3, 4))
  _ = scheduler.step()
  expect scheduler.add(Rate(3, 4)) fails NoRoom { fits_at: none }
  scheduler.set_workers(2)
  expect scheduler.workers() == 2
  b = scheduler.add(Rate(3, 4))
  for _ in 0..2 { expect scheduler.step() == [some(a), some(b)] }
  expect scheduler.step() == [none, some(b)]
  expect scheduler.step() == [some(a), none]
}

test "a task whose worker goes keeps its history, and is given another" {
  var scheduler = Scheduler(3)
  a = scheduler.add(Rate(1, 2))
  b = scheduler.add(Rate(1, 2))
  c = scheduler.add(Rate(1, 2))
  expect scheduler.step() == [some(a), some(b), some(c)]
  scheduler.set_workers(2)
  task = scheduler.task(c) else panic("the task is there")
  expect task.runs == 1 and task.joined_at == 0
  expect task.window.release == 2 and task.window.deadline == 4
  expect scheduler.step() == [none, none]
  for _ in 0..2 {
    expect scheduler.step() == [some(a), some(b)]
    expect scheduler.step() == [some(c), none]
  }
}

test "a refusal changes nothing, and nor does asking for the present number" {
  var scheduler = Scheduler(2)
  a = scheduler.add(Rate(2, 3))
  b = scheduler.add(Rate(2, 3))
  _ = scheduler.step()
  expect scheduler.set_workers(1) fails NoRoom { fits_at: none }
  expect scheduler.workers() == 2
  expect scheduler.set_workers(2) succeeds
  expect scheduler.step() == [some(a), some(b)]
  expect scheduler.step() == [none, none]
}

test "new tasks and changes of rate are judged against a lower number" {
  var scheduler = Scheduler(2)
  a = scheduler.add(Rate(1, 2))
  b = scheduler.add(Rate(1, 2))
  _ = scheduler.step()
  scheduler.set_workers(1)
  expect scheduler.add(Rate(1, 1_000)) fails NoRoom { fits_at: none }
  expect scheduler.change_rate(a, Rate(2, 3)) fails :no_room
  for occupant in [none, some(a), some(b)] { expect scheduler.step() == [occupant] }
}

test "a scheduler with no tasks can go down to no workers, and its slots still count" {
  var scheduler = Scheduler(2)
  _ = scheduler.step()
  scheduler.set_workers(0)
  expect scheduler.step().is_empty()
  expect scheduler.add(Rate(1, 2)) fails NoRoom { fits_at: none }
  scheduler.set_workers(1)
  a = scheduler.add(Rate(1, 1))
  expect scheduler.task(a)?.joined_at == 2
  expect scheduler.set_workers(0) fails NoRoom { fits_at: none }
  expect scheduler.step() == [some(a)]
}

test "a task doesn't go back to a worker that has gone and been added again" {
  var scheduler = Scheduler(3)
  a = scheduler.add(Rate(1, 1))
  b = scheduler.add(Rate(1, 1))
  c = scheduler.add(Rate(1, 1))
  _ = scheduler.step()
  expect scheduler.remove(a) == 1
  scheduler.set_workers(2)
  scheduler.set_workers(3)
  expect scheduler.step() == [some(c), some(b), none]
}

// The two that stay add up to 1, but both have to run in slot 1.
test "a worker can't go while a departed task's share needs it" {
  var scheduler = Scheduler(2)
  ids = List.filled_by(4, _ => scheduler.add(Rate(1, 2)))
  _ = scheduler.step()
  for id in ids[..2] { expect scheduler.remove(id) == 2 }
  expect scheduler.set_workers(1) fails NoRoom { fits_at: some(2) }
  expect scheduler.step() == [some(ids[2]), some(ids[3])]
  expect scheduler.set_workers(1) succeeds
}

test "a worker can't go while a waiting raise needs it" {
  var scheduler = Scheduler(2)
  a = scheduler.add(Rate(1, 4))
  b = scheduler.add(Rate(7, 10))
  _ = scheduler.step()
  expect scheduler.change_rate(a, Rate(1, 2)) == 4
  expect scheduler.set_workers(1) fails NoRoom { fits_at: none }

  // Now only slots 4 to 9 need both workers.
  expect scheduler.change_rate(b, Rate(1, 2)) == 10
  while scheduler.now() < 10 {
    expect scheduler.set_workers(1) fails NoRoom { fits_at: some(10) }
    _ = scheduler.step()
  }

  expect scheduler.set_workers(1) succeeds
}

test "a cut can't be cancelled once a worker has gone on the strength of it" {
  var scheduler = Scheduler(2)
  a = scheduler.add(Rate(3, 4))
  b = scheduler.add(Rate(1, 4))
  _ = scheduler.step()
  expect scheduler.change_rate(a, Rate(1, 4)) == 4 and scheduler.change_rate(b, Rate(3, 4)) == 4
  scheduler.set_workers(1)
  expect scheduler.change_rate(a, Rate(3, 4)) fails :no_room
}

test "an added worker doesn't move a waiting change, but asking again does" {
  var scheduler = Scheduler(1)
  a = scheduler.add(Rate(1, 2))
  b = scheduler.add(Rate(3, 10))
  _ = scheduler.step()
  expect scheduler.change_rate(b, Rate(1, 10)) == 10 and scheduler.change_rate(a, Rate(4, 5)) == 10
  scheduler.set_workers(2)
  expect scheduler.task(a)?.change?.starts_at == 10
  expect scheduler.change_rate(a, Rate(4, 5)) == 2
}

test "an emptied scheduler has the room of its present workers" {
  workers = each(1, 3)
  var scheduler = Scheduler(2)
  id = scheduler.add(Rate(1, 10))
  _ = scheduler.step()
  scheduler.set_workers(workers)
  _ = scheduler.remove(id)
  for _ in 0..workers { expect scheduler.add(Rate(1, 1)) succeeds }
  expect scheduler.add(Rate(1, 1_000)) fails NoRoom { fits_at: none }
}

test "a refusal doesn't speak of a rate, or say that a task has to be removed" {
  var scheduler = Scheduler(2)
  _ = scheduler.add(Rate(2, 3))
  b = scheduler.add(Rate(2, 3))
  _ = scheduler.step()
  expect_refusals(edit scheduler, "there would be too few workers, and waiting won't help")
  expect scheduler.change_rate(b, Rate(1, 3)) == 3
  expect_refusals(edit scheduler, "there would be too few workers until slot 3")
}

fn expect_refusals(edit scheduler: Scheduler, words: Str) {
  expect scheduler.set_workers(1) fails NoRoom(refusal) and "{refusal}" == words
  expect scheduler.add(Rate(3, 4)) fails NoRoom(refusal) and "{refusal}" == words
}
