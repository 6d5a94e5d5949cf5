test "three tasks of 2/3 share two workers" {
  var scheduler = Scheduler(2)
  a = scheduler.add(Rate(2, 3))
  b = scheduler.add(Rate(2, 3))
  c = scheduler.add(Rate(2, 3))
  expect scheduler.step() == [some(a), some(b)]
  expect scheduler.step() == [some(a), some(c)]
  expect scheduler.step() == [some(b), some(c)]
  expect scheduler.now() == 3 and scheduler.task(b)?.runs == 2
}

test "a task that doesn't fit is refused, and a smaller one can still join" {
  var scheduler = Scheduler(1)
  _ = scheduler.add(Rate(3, 7))
  expect scheduler.add(Rate(3, 5)) fails NoRoom { .. }
  expect scheduler.add(Rate(4, 7)) succeeds
}

test "a late task's share is counted from when it joined" {
  var scheduler = Scheduler(1)
  for _ in 0..10 { expect scheduler.step() == [none] }
  id = scheduler.add(Rate(1, 2))
  expect scheduler.step() == [some(id)]
  expect scheduler.step() == [none]
}

test "with no workers, nothing fits" {
  var scheduler = Scheduler(0)
  expect scheduler.add(Rate(1, 1000)) fails NoRoom { .. }
  expect scheduler.step().is_empty()
}
