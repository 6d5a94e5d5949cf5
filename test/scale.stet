// Runs large task sets that fill their workers, and prints how long each part takes.

import pfair { Rate, Scheduler, TaskId }
import ./timing { measure }

fn check_shares(scheduler: Scheduler, ids: [TaskId], rates: [Rate], slots: Int) {
  for i, id in ids {
    runs = scheduler.task(id)?.runs else panic("a task has gone")
    lag = i128(slots) * rates[i].slots - i128(runs) * rates[i].period
    if not -rates[i].period < lag < rates[i].period { panic("{id} has drifted") }
  }
}

fn exercise(workers: Size, rates: [Rate], slots: Int) {
  Console.print("{rates.size} tasks on {workers} workers")
  var scheduler = Scheduler(workers), ids = List<TaskId>()
  measure("add", rates.size, () => {
    for rate in rates {
      ids.push(scheduler.add(rate) catch _ { panic("the rates fit") })
    }
  })

  measure("step", slots, () => {
    for _ in 0..slots { _ = scheduler.step() }
  })

  check_shares(scheduler, ids, rates, slots)
  measure("remove", ids.size, () => {
    for id in ids { _ = scheduler.remove(id) }
  })
}

// Rates of 1 to 7 slots in a common period, which add up to exactly `workers`.
fn full_set(workers: Int, sevens: Int) -> List<Rate> {
  var rates = List<Rate>()
  for i in 0..7 * sevens { rates.push(Rate(1 + i % 7, 28 * sevens / workers)) }
  rates
}

// Goes back and forth between the workers that the rates fill, and twice as many.
fn resize(workers: Size, rates: [Rate], rounds: Int, slots_each: Int) {
  Console.print("{rates.size} tasks on {workers} to {2 * workers} workers")
  var scheduler = Scheduler(workers)
  ids = rates.map(rate => scheduler.add(rate) catch _ { panic("the rates fit") })
  for _ in 0..rounds {
    for count in [2 * workers, workers] {
      measure("set {count} workers", 1, () => {
        scheduler.set_workers(count) catch _ { panic("the rates fit") }
      })

      for _ in 0..slots_each {
        if scheduler.step().size != count { panic("a step has an item for each worker") }
      }
    }
  }

  check_shares(scheduler, ids, rates, 2 * rounds * slots_each)
}

fn main() {
  exercise(4, full_set(4, sevens: 3), slots: 1_000_000)
  exercise(8, full_set(8, sevens: 15_000), slots: 500_000)

  // The hard case for exact sums: long periods that share few factors.
  var unrelated = List<Rate>()
  for i in 0..2_000 {
    unrelated.push(Rate(4_000_000_000_000_001, 1_000_000_000_000_000_000 - i))
  }

  exercise(9, unrelated, slots: 100_000)
  resize(8, full_set(8, sevens: 15_000), rounds: 3, slots_each: 20_000)
}
