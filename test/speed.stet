// Runs large sets of tasks that come, go and change rates. Each run has to end within 10 s, and
// each of its steps within half a second.

import pfair { NoRoom, Rate, Scheduler, TaskId }

// A scheduler that ends the program as soon as it's late, or gives a wrong answer.
type Timed { scheduler: Scheduler, started: MonotonicTime }

fn Timed.check(self, is_right: Bool) {
  if not is_right { panic("a call gave the wrong answer") }
  if Clock.monotonic() - @started >= 10s { panic("the run took over 10 s") }
}

fn Timed.add(edit self, rate: Rate) -> TaskId {
  id = @scheduler.add(rate) catch _ { panic("a task that fits was refused") }
  @check(true)
  id
}

fn Timed.refuse(edit self, rate: Rate, fits_at: Int?) {
  _ = @scheduler.add(rate) catch NoRoom(refusal) { return @check(refusal.fits_at == fits_at) }
  panic("a task that doesn't fit was accepted")
}

fn Timed.change(edit self, id: TaskId, rate: Rate, starts_at: Int) {
  slot = @scheduler.change_rate(id, rate) catch _ { panic("a change that fits was refused") }
  @check(slot == starts_at)
}

fn Timed.remove(edit self, id: TaskId, free_at: Int) { @check(@scheduler.remove(id) == free_at) }

fn Timed.run(edit self, slots: Int) {
  for _ in 0..slots {
    start = Clock.monotonic()
    _ = @scheduler.step()
    if Clock.monotonic() - start >= 500ms { panic("a step took over half a second") }
    @check(true)
  }
}

fn timed<E>(title: Str, workers: Size, work: fn(edit Timed) fails E) fails E {
  Console.print(title)
  var timed = Timed { scheduler: Scheduler(workers), started: Clock.monotonic() }
  work(edit timed)
  Console.print("  {(Clock.monotonic() - timed.started).ms()} ms")
}

const least = 1_000_000_000_000_000_000

// A batch ends, the task that's left is given 4/5 of the worker, and a new batch takes the rest.
fn add_while_raise_waits(edit timed: Timed, period: Int, batch: [Int]) {
  kept = timed.add(Rate(1, period))
  ids = batch.map(p => timed.add(Rate(1, p)))
  timed.run(batch.size)
  for i, id in ids { timed.remove(id, free_at: batch[i]) }
  timed.change(kept, Rate(4, 5), starts_at: period)
  for _ in batch { _ = timed.add(Rate(1, 10 * batch.size)) }
  _ = timed.add(Rate(1, 10))
  timed.refuse(Rate(1, least), fits_at: none)
}

fn trade_among_many_periods(edit timed: Timed) {
  periods = List.filled_by(5_000, i => 5_000 + i)
  pairs = periods.map(p => (timed.add(Rate(3, p)), timed.add(Rate(1, p))))
  timed.run(1)
  for i, p in periods {
    timed.change(pairs[i].0, Rate(1, p), starts_at: p / p.gcd(3))
  }

  for i, p in periods { timed.change(pairs[i].1, Rate(3, p), starts_at: p) }
}

fn trade_on_full_workers(edit timed: Timed) {
  (low, high) = (Rate(1, 100_000), Rate(7, 100_000))
  var pairs = List<(TaskId, TaskId)>()
  for _ in 0..25_000 {
    pairs.push((timed.add(high), timed.add(low)))
    timed.run(1)
  }

  for i, (giver, _) in pairs { timed.change(giver, low, starts_at: 100_000 + i) }
  for i, (_, taker) in pairs { timed.change(taker, high, starts_at: 100_000 + i) }
  timed.refuse(Rate(1, least), fits_at: none)
}

// If a slot is a millisecond, these are between a minute and a day.
fn everyday_periods(count: Size) -> List<Int> {
  List.filled_by(count, i => 60_000 + i * 1_000_003 % 86_340_000)
}

fn raise_on_idle_workers(edit timed: Timed) {
  periods = everyday_periods(40_000)
  ids = periods.map(p => timed.add(Rate(1, p)))
  timed.run(1)
  for i, p in periods { timed.change(ids[i], Rate(2, p), starts_at: p) }
  for _ in periods { _ = timed.add(Rate(1, 3_600_000)) }
}

fn free_many_at_once(edit timed: Timed) {
  _ = timed.add(Rate(1, 2))
  var ids = List<TaskId>()
  for i in 0..100_000 {
    ids.push(timed.add(Rate(1, 200_000 - i)))
    timed.run(1)
  }

  for id in ids { timed.remove(id, free_at: 200_000) }
  timed.run(99_999)
  timed.refuse(Rate(1, 1), fits_at: 200_000)
  timed.run(1)
  for rate in [Rate(1, 1), Rate(1, 2)] { _ = timed.add(rate) }
  timed.refuse(Rate(1, least), fits_at: none)
}

fn main() {
  timed("adds while a raise waits, after a batch of 5,000 periods", 1, (edit timed) => {
    add_while_raise_waits(edit timed, 10_000, List.filled_by(5_000, i => 5_000 + i))
  })

  timed("the same after a batch of one period", 1, (edit timed) => {
    add_while_raise_waits(edit timed, 60_000, List.filled(30_000, 45_000))
  })

  timed("trades among 5,000 periods", 3, trade_among_many_periods)
  timed("trades in 25,000 slots, on full workers", 2, trade_on_full_workers)
  timed("raises and adds on idle workers", 4, raise_on_idle_workers)
  timed("100,000 adds on idle workers", 4, (edit timed) => {
    for p in everyday_periods(100_000) { _ = timed.add(Rate(1, p)) }
  })

  timed("a step that frees 100,000 shares", 2, free_many_at_once)
}
