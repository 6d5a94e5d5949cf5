// Runs large task sets that fill their workers, and prints how long each part takes.

import pfair { Rate, Scheduler, TaskId }

fn timed(title: Str, count: Int, work: fn()) {
  start = Clock.monotonic()
  work()
  Console.print("  {title}: {(Clock.monotonic() - start).micros() * 1000 / count} ns each")
}

fn check_shares(scheduler: Scheduler, ids: [TaskId], rates: [Rate], slots: Int) {
  for i, id in ids {
    runs = scheduler.task(id)?.runs else panic("a task has gone")
    lag = i128(slots) * rates[i].slots - i128(runs) * rates[i].period
    if not -rates[i].period < lag < rates[i].period { panic("{id} has drifted") }
  }
}

fn exercise(workers: Size, rates: [Rate], slots: Int) {
  Console.print("{rates.size} tasks on {workers} workers")
  var scheduler = Scheduler(workers), ids = List<TaskId>()
  timed("add", rates.size, () => {
    for rate in rates {
      ids.push(scheduler.add(rate) catch _ { panic("the rates fit") })
    }
  })

  timed("step", slots, () => {
    for _ in 0..slots { _ = scheduler.step() }
  })

  check_shares(scheduler, ids, rates, slots)
  timed("remove", ids.size, () => {
    for id in ids { _ = scheduler.remove(id) }
  })
}

// Rates of 1 to 7 slots in a common period, which add up to exactly `workers`.
fn full_set(workers: Int, sevens: Int) -> List<Rate> {
  var rates = List<Rate>()
  for i in 0..7 * sevens { rates.push(Rate(1 + i % 7, 28 * sevens / workers)) }
  rates
}

// Fills the workers with pairs of tasks, and has each pair trade rates. The pairs join in `waves`
// different slots, so their changes wait for that many different slots.
fn trade(pairs: Int, waves: Int) {
  Console.print("{2 * pairs} changes that wait for {waves.with_noun("slot", "slots")}")
  (workers, period) = (2, 4 * pairs)
  (low, high) = (Rate(1, period), Rate(7, period))
  var scheduler = Scheduler(workers), ids = List<(TaskId, TaskId)>()
  for _ in 0..waves {
    for _ in 0..pairs / waves { ids.push((scheduler.add(high), scheduler.add(low))) }
    _ = scheduler.step()
  }

  timed("cut", pairs, () => {
    for (giver, _) in ids {
      _ = scheduler.change_rate(giver, low) catch _ { panic("a cut fits") }
    }
  })

  timed("raise", pairs, () => {
    for (_, taker) in ids {
      _ = scheduler.change_rate(taker, high) catch _ { panic("the cuts make room") }
    }
  })

  timed("refused add", 10, () => {
    for _ in 0..10 {
      _ = scheduler.add(low) catch _ { continue }
      panic("the workers are full")
    }
  })

  timed("step", 2 * period, () => {
    for _ in 0..2 * period { _ = scheduler.step() }
  })

  // Each task has had one period at its old rate, and the rest of its time at the new one.
  for (giver, taker) in ids {
    for (id, from, to) in [(giver, high, low), (taker, low, high)] {
      task = scheduler.task(id) else panic("a task has gone")
      share = period * from.slots + (scheduler.now() - task.joined_at - period) * to.slots
      if (share - task.runs * period).abs() >= period { panic("{id} has drifted") }
    }
  }
}

// Goes back and forth between the workers that the rates fill, and twice as many.
fn resize(workers: Size, rates: [Rate], rounds: Int, slots_each: Int) {
  Console.print("{rates.size} tasks on {workers} to {2 * workers} workers")
  var scheduler = Scheduler(workers)
  ids = rates.map(rate => scheduler.add(rate) catch _ { panic("the rates fit") })
  for _ in 0..rounds {
    for count in [2 * workers, workers] {
      timed("set {count} workers", 1, () => {
        scheduler.set_workers(count) catch _ { panic("the rates fit") }
      })

      for _ in 0..slots_each {
        if scheduler.step().size != count { panic("a step has an item for each worker") }
      }
    }
  }

  check_shares(scheduler, ids, rates, 2 * rounds * slots_each)
}

fn main() {
  exercise(4, full_set(4, sevens: 3), slots: 1_000_000)
  exercise(8, full_set(8, sevens: 15_000), slots: 500_000)

  // The hard case for exact sums: long periods that share few factors.
  var unrelated = List<Rate>()
  for i in 0..2_000 {
    unrelated.push(Rate(4_000_000_000_000_001, 1_000_000_000_000_000_000 - i))
  }

  exercise(9, unrelated, slots: 100_000)
  trade(pairs: 50_000, waves: 1)
  trade(pairs: 1_000, waves: 1_000)
  resize(8, full_set(8, sevens: 15_000), rounds: 3, slots_each: 20_000)
}
