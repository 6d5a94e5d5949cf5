// Examples of what refusals print, of copying a scheduler, and of room that's only just there.

import pfair { ChangeError, NoRoom, Rate, RateError, Scheduler }

const longest = 1_000_000_000_000_000_000

test "ids and refused changes print in plain words" {
  var scheduler = Scheduler(1)
  a = scheduler.add(Rate(1, 2))
  b = scheduler.add(Rate(1, 2))
  expect "{a}" == "task 0" and "{b}" == "task 1"
  expect scheduler.change_rate(a, Rate(2, 3)) fails ChangeError(refusal)
    and "{refusal}" == "the workers have no room for that change of rate"
  expect scheduler.remove(b) is not none
  expect scheduler.change_rate(b, Rate(2, 3)) fails ChangeError(refusal)
    and "{refusal}" == "that task has been removed"
}

test "a refused rate prints which limit it breaks" {
  (slots, period, words) = each(
    (0, 7, "a rate's slots and period must both be at least 1"),
    (8, 7, "a rate can't be over 1, since a task uses one worker at a time"),
    (3 * longest, 2 * longest, "a rate can't be over 1, since a task uses one worker at a time"),
    (longest, 2 * longest, "a rate's period can't be over 1000000000000000000 slots"),
  )

  expect Rate(slots, period) fails RateError(refusal) and "{refusal}" == words
}

test "a copy of a scheduler has the same ids, and goes its own way" {
  var original = Scheduler(1)
  a = original.add(Rate(2, 3))
  b = original.add(Rate(1, 3))
  _ = original.step()
  expect original.change_rate(a, Rate(1, 3)) == 3

  var copied = copy original
  expect copied.change_rate(b, Rate(2, 3)) == 3
  expect copied.change_rate(a, Rate(2, 3)) fails :no_room
  expect original.change_rate(a, Rate(2, 3)) == 1
  for id in [a, b, a, a, b] { expect original.step() == [some(id)] }
  for id in [a, b, b, a, b] { expect copied.step() == [some(id)] }
}

test "a worker that's needed by a hair can go once a hair has been cut" {
  var scheduler = Scheduler(2)
  a = scheduler.add(Rate(1, longest - 1))
  _ = scheduler.add(Rate(longest - 1, longest))
  _ = scheduler.step()
  expect scheduler.set_workers(1) fails NoRoom { fits_at: none }
  expect scheduler.change_rate(a, Rate(1, longest)) == longest - 1
  expect scheduler.set_workers(1) fails NoRoom { fits_at } and fits_at == longest - 1
}

test "a raise that's a hair too large is refused, and one that just fits leaves no room" {
  var scheduler = Scheduler(1)
  a = scheduler.add(Rate(1, 2))
  _ = scheduler.add(Rate(1, longest - 1))
  _ = scheduler.step()
  expect scheduler.change_rate(a, Rate(longest - 1, longest)) fails :no_room
  expect scheduler.change_rate(a, Rate(longest - 2, longest - 1)) == 2
  expect scheduler.add(Rate(1, longest)) fails NoRoom { fits_at: none }
}

test "a distant raise shuts out new tasks now, but for the room that it leaves" {
  var scheduler = Scheduler(1)
  a = scheduler.add(Rate(1, 1_000_000))
  _ = scheduler.step()
  expect scheduler.change_rate(a, Rate(1, 1)) == 1_000_000
  expect scheduler.add(Rate(1, 1_000)) fails NoRoom { fits_at: none }
  expect scheduler.change_rate(a, Rate(1, 2)) == 1_000_000
  expect scheduler.add(Rate(1, 2)) succeeds
  expect scheduler.add(Rate(1, 1_000)) fails NoRoom { fits_at: none }
}

test "a task that leaves with a raise waiting holds back only its present rate" {
  var scheduler = Scheduler(1)
  a = scheduler.add(Rate(1, 4))
  _ = scheduler.add(Rate(1, 4))
  _ = scheduler.step()
  expect scheduler.change_rate(a, Rate(3, 4)) == 4
  expect scheduler.add(Rate(1, 2)) fails NoRoom { fits_at: none }
  expect scheduler.remove(a) == 4
  expect scheduler.add(Rate(1, 2)) succeeds
  expect scheduler.add(Rate(1, 4)) fails NoRoom { fits_at: some(4) }
}
