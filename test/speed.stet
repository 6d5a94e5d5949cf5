// Runs large sets of tasks that come, go and change rates. Each run has to end within 10 s, and
// each of its steps within half a second.

import pfair { NoRoom, Rate, Scheduler, TaskId }
import random
import ./timing { measure }

// A scheduler that ends the program as soon as it's late, or gives a wrong answer.
type Timed { scheduler: Scheduler, started: MonotonicTime }

fn Timed.check_clock(self) {
  if Clock.monotonic() - @started >= 10s { panic("the run took over 10 s") }
}

fn Timed.check(self, is_right: Bool) {
  if not is_right { panic("a call gave the wrong answer") }
  @check_clock()
}

fn Timed.add(edit self, rate: Rate) -> TaskId {
  id = @scheduler.add(rate) catch _ { panic("a task that fits was refused") }
  @check_clock()
  id
}

fn Timed.refuse(edit self, rate: Rate, fits_at: Int?) {
  _ = @scheduler.add(rate) catch NoRoom(refusal) { return @check(refusal.fits_at == fits_at) }
  panic("a task that doesn't fit was accepted")
}

// Takes any slot, unless one is given.
fn Timed.change(edit self, id: TaskId, rate: Rate, starts_at: Int? = none) {
  slot = @scheduler.change_rate(id, rate) catch _ { panic("a change that fits was refused") }
  @check(slot == (starts_at else slot))
}

fn Timed.remove(edit self, id: TaskId, free_at: Int) { @check(@scheduler.remove(id) == free_at) }

fn Timed.run(edit self, slots: Int) {
  for _ in 0..slots {
    start = Clock.monotonic()
    _ = @scheduler.step()
    if Clock.monotonic() - start >= 500ms { panic("a step took over half a second") }
    @check_clock()
  }
}

fn run_case<E>(title: Str, workers: Size, work: fn(edit Timed) fails E) fails E {
  Console.print(title)
  var timed = Timed { scheduler: Scheduler(workers), started: Clock.monotonic() }
  measure("in all", 1, () => work(edit timed))
}

const max_period = 1_000_000_000_000_000_000

// A batch ends, the task that's left is given 4/5 of the worker, and a new batch takes the rest.
fn add_while_raise_waits(edit timed: Timed, period: Int, batch: [Int]) {
  kept = timed.add(Rate(1, period))
  ids = batch.map(p => timed.add(Rate(1, p)))
  timed.run(batch.size)
  for i, id in ids { timed.remove(id, free_at: batch[i]) }
  timed.change(kept, Rate(4, 5), starts_at: period)
  for _ in batch { _ = timed.add(Rate(1, 10 * batch.size)) }
  _ = timed.add(Rate(1, 10))
  timed.refuse(Rate(1, max_period), fits_at: none)
}

fn trade_among_many_periods(edit timed: Timed) {
  periods = List.filled_by(5_000, i => 5_000 + i)
  pairs = periods.map(p => (timed.add(Rate(3, p)), timed.add(Rate(1, p))))
  timed.run(1)
  for i, p in periods {
    timed.change(pairs[i].0, Rate(1, p), starts_at: p / p.gcd(3))
  }

  for i, p in periods { timed.change(pairs[i].1, Rate(3, p), starts_at: p) }
}

// Fills two workers with pairs of tasks, and has each pair trade rates. The pairs join in `waves`
// different slots, so their changes wait for that many different slots.
fn trade_on_full_workers(edit timed: Timed, pairs: Int, waves: Int) {
  (period, wave_size) = (4 * pairs, pairs / waves)
  (low, high) = (Rate(1, period), Rate(7, period))
  var ids = List<(TaskId, TaskId)>()
  for _ in 0..waves {
    for _ in 0..wave_size { ids.push((timed.add(high), timed.add(low))) }
    timed.run(1)
  }

  measure("cut", pairs, () => {
    for i, (giver, _) in ids { timed.change(giver, low, starts_at: period + i / wave_size) }
  })

  measure("raise", pairs, () => {
    for i, (_, taker) in ids { timed.change(taker, high, starts_at: period + i / wave_size) }
  })

  timed.refuse(Rate(1, max_period), fits_at: none)
  measure("refused add", 10, () => {
    for _ in 0..10 { timed.refuse(low, fits_at: none) }
  })

  measure("step", 2 * period, () => timed.run(2 * period))

  // Each task has had one period at its old rate, and the rest of its time at the new one.
  for (giver, taker) in ids {
    for (id, from, to) in [(giver, high, low), (taker, low, high)] {
      task = timed.scheduler.task(id) else panic("a task has gone")
      share = period * from.slots + (timed.scheduler.now() - task.joined_at - period) * to.slots
      if (share - task.runs * period).abs() >= period { panic("{id} has drifted") }
    }
  }
}

// If a slot is a millisecond, these are between a minute and a day.
fn everyday_periods(count: Size) -> List<Int> {
  List.filled_by(count, i => 60_000 + i * 1_000_003 % 86_340_000)
}

fn raise_on_idle_workers(edit timed: Timed) {
  periods = everyday_periods(40_000)
  ids = periods.map(p => timed.add(Rate(1, p)))
  timed.run(1)
  for i, p in periods { timed.change(ids[i], Rate(2, p), starts_at: p) }
  for _ in periods { _ = timed.add(Rate(1, 3_600_000)) }
}

// Has a task join in each of 100,000 slots. Their periods all differ, and all end at slot 200,000.
fn add_many_that_end_together(edit timed: Timed) -> List<TaskId> {
  List.filled_by(100_000, i => {
    id = timed.add(Rate(1, 200_000 - i))
    timed.run(1)
    id
  })
}

fn free_many_at_once(edit timed: Timed) {
  _ = timed.add(Rate(1, 2))
  ids = add_many_that_end_together(edit timed)
  for id in ids { timed.remove(id, free_at: 200_000) }
  timed.run(99_999)
  timed.refuse(Rate(1, 1), fits_at: 200_000)
  timed.run(1)
  for rate in [Rate(1, 1), Rate(1, 2)] { _ = timed.add(rate) }
  timed.refuse(Rate(1, max_period), fits_at: none)
}

data Member { id: TaskId, rate: Rate }

// Draws 50,000 tasks that take about half a worker, and has one join and run in each slot.
fn draw_tasks(edit timed: Timed, edit rng: random.Rng, periods: [Int]) -> List<Member> {
  List.filled_by(50_000, i => {
    period = periods[i % periods.size]
    rate = Rate(rng.between(1, 7) * (period / 400_000), period)
    id = timed.add(rate)
    timed.run(1)
    Member { id, rate }
  })
}

// Each is a multiple of their number, so that its tasks can have an equal part of a worker.
fn draw_periods(edit rng: random.Rng, count: Size) -> List<Int> {
  List.filled_by(count, _ => count * rng.between(400_000, 1_000_000))
}

// Adds a task for each period, so that the drawn tasks and these fill just one worker.
fn fill_up(edit timed: Timed, periods: [Int], members: [Member]) -> List<TaskId> {
  var left = periods.map(period => period / periods.size)
  for i, member in members {
    group = i % periods.size
    left[group] -= member.rate.slots * (periods[group] / member.rate.period)
  }

  List.filled_by(periods.size, group => timed.add(Rate(left[group], periods[group])))
}

// When the raises are asked for. All but the last come after every cut.
type Order = forward | backward | shuffled | after_each_cut

// Pairs of tasks swap rates. On a full worker, a raise after each cut takes all the room there is.
fn swap_rates(edit timed: Timed, period_count: Size, is_full: Bool, order: Order) {
  var rng = random.new(u64(period_count))
  periods = draw_periods(edit rng, period_count)
  members = draw_tasks(edit timed, edit rng, periods)
  if is_full { _ = fill_up(edit timed, periods, members) }

  var raises = List<Member>()
  for pair in members.chunks(2) {
    (a, b) = (pair[0].rate, pair[1].rate)
    is_first_lower = i128(a.slots) * b.period < i128(b.slots) * a.period
    (taker, giver) = if is_first_lower { (pair[0], pair[1]) } else { (pair[1], pair[0]) }
    timed.change(giver.id, taker.rate)
    if order is :after_each_cut {
      timed.change(taker.id, giver.rate)
    } else {
      raises.push(Member { id: taker.id, rate: giver.rate })
    }
  }

  if order is :backward { raises.reverse() }
  if order is :shuffled { rng.shuffle(edit raises) }
  for raise in raises { timed.change(raise.id, raise.rate) }

  // One such share may be held back, but no more is spare.
  if is_full { timed.refuse(Rate(1, max_period / 2), fits_at: none) }
}

// A full worker's tasks leave, and its room is asked for again and again while it's held back.
fn ask_for_held_room(edit timed: Timed, period_count: Size) {
  var rng = random.new(u64(period_count))
  _ = timed.add(Rate(1, 1))
  periods = draw_periods(edit rng, period_count)
  members = draw_tasks(edit timed, edit rng, periods)
  ids = members.map(member => member.id) + fill_up(edit timed, periods, members)
  free_at = ids.filter_map(id => timed.scheduler.remove(id)).max()
  for _ in 0..25_000 {
    timed.refuse(Rate(1, 1), fits_at: free_at)
    timed.scheduler.set_workers(1) catch NoRoom(refusal) { timed.check(refusal.fits_at == free_at) }
    timed.check(timed.scheduler.workers() == 2)
  }
}

// 100,000 tasks with different periods are cut, raised or removed, all for the same slot.
fn settle_many_at_once(edit timed: Timed) {
  var rng = random.new(1)
  ids = add_many_that_end_together(edit timed)
  for i, id in ids {
    match rng.below(3) {
      0 => timed.remove(id, free_at: 200_000)
      1 => timed.change(id, Rate(1, 400_000 + i), starts_at: 200_000)
      else => timed.change(id, Rate(1, 100_000 - i / 2), starts_at: 200_000)
    }
  }

  timed.run(100_001)
}

// Fills a worker, and has a share of it held back until the far future. Any other slot that's just
// full is then in the middle of what's waiting, where it takes the most adding up.
fn hold_distant_share(edit timed: Timed) {
  id = timed.add(Rate(1, max_period))
  timed.run(1)
  _ = timed.add(Rate(max_period - 1, max_period))
  timed.remove(id, free_at: max_period)
}

fn run_drawn_sets() {
  // Only a worker that's exactly full is let off for having thousands of periods.
  for (count, is_full) in [(1, true), (30, true), (1_000, true), (25_000, false)] {
    for order in Order.all {
      room = if is_full { "full" } else { "half full" }
      run_case("swaps among {count} periods, {room}, {order.name}", 1, (edit timed) => {
        swap_rates(edit timed, count, is_full, order)
      })
    }
  }

  for count in [1, 30] {
    run_case("swaps among {count} periods, full, before a distant slot", 2, (edit timed) => {
      hold_distant_share(edit timed)
      swap_rates(edit timed, count, is_full: true, order: :after_each_cut)
    })
  }

  for count in [1, 30, 1_000] {
    run_case("refusals with {count} periods held back", 2, (edit timed) => {
      ask_for_held_room(edit timed, count)
    })
  }

  run_case("a step that settles 100,000 changes and shares", 2, settle_many_at_once)
}

fn main() {
  run_case("adds while a raise waits, after a batch of 5,000 periods", 1, (edit timed) => {
    add_while_raise_waits(edit timed, 10_000, List.filled_by(5_000, i => 5_000 + i))
  })

  run_case("adds while a raise waits, after a batch of one period", 1, (edit timed) => {
    add_while_raise_waits(edit timed, 60_000, List.filled(30_000, 45_000))
  })

  run_case("trades among 5,000 periods", 3, trade_among_many_periods)
  for (pairs, waves) in [(50_000, 1), (1_000, 1_000), (25_000, 25_000)] {
    slots = waves.with_noun("slot", "slots")
    run_case("{pairs.with_commas()} trades in {slots}, on full workers", 2, (edit timed) => {
      trade_on_full_workers(edit timed, pairs, waves)
    })
  }

  run_case("raises and adds on idle workers", 4, raise_on_idle_workers)
  run_case("100,000 adds on idle workers", 4, (edit timed) => {
    for p in everyday_periods(100_000) { _ = timed.add(Rate(1, p)) }
  })

  run_case("a step that frees 100,000 shares", 2, free_many_at_once)
  run_drawn_sets()
}
