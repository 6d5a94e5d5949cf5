// Tasks that leave just after they've run, and are replaced as soon as the scheduler allows. If a
// share were freed too soon, this is how the tasks that stay would fall behind.

import pfair { Rate, TaskId }
import random
import ./watch { Watch }

fn fill_with(edit watch: Watch, rate: Rate) -> List<TaskId> {
  var ids = List<TaskId>()
  loop {
    ids.push(watch.add(rate) catch _ { return ids })
  }
}

// Each visitor leaves after `stay` runs. The first visitors join before the residents, so that ties
// go against the residents. It's tried with replacements that leave in turn, and with ones that
// stay.
fn run_with_visitors(workers: Size, residents: [Rate], visitor: Rate, stay: Int, slots: Int) {
  for replacements_leave in [true, false] {
    var watch = Watch(workers)
    placeholders = residents.map(rate => watch.add(rate))
    var visitors = Set.of(fill_with(edit watch, visitor))
    for id in placeholders { _ = watch.remove(id) }
    for rate in residents { _ = watch.add(rate) }

    for _ in 0..slots {
      replacements = fill_with(edit watch, visitor)
      if replacements_leave { visitors.extend(replacements) }
      for id in watch.step().filter_map(id => id) {
        if visitors.has(id) and watch.scheduler.task(id)?.runs == stay { _ = watch.remove(id) }
      }
    }
  }
}

// A deadline is missed here if a share is freed at the last deadline, and not a slot later.
test "light visitors don't delay the tasks that stay" {
  run_with_visitors(15, List.filled(8, Rate(3, 8)), Rate(2, 5), stay: 1, slots: 60)
}

// And here, if it's freed a slot after the last deadline, and not at the group deadline.
test "heavy visitors don't delay the tasks that stay" {
  run_with_visitors(35, List.filled(9, Rate(7, 9)), Rate(4, 5), stay: 1, slots: 60)
}

test "no pair of rates with periods up to 7 does harm, as residents and visitors" {
  set_time_limit(120s)
  var rates = List<Rate>()
  for period in 1..=7 {
    for slots in 1..=period { rates.push_unique(Rate(slots, period)) }
  }

  for resident in rates {
    for visitor in rates {
      workers = resident.slots + visitor.slots
      for stay in 1..=2 {
        run_with_visitors(workers, List.filled(resident.period, resident), visitor, stay, slots: 30)
      }
    }
  }
}

test "random turnover on full workers harms nobody" (seed: u64) {
  var rng = random.new(seed)
  var watch = Watch(1 + rng.below(8))
  period = 2 + rng.below(23)
  for _ in 0..60 {
    // The smallest rate comes last, and takes up whatever is left.
    for slots in [1 + rng.below(period), 1 + rng.below(period), 1] {
      _ = fill_with(edit watch, Rate(slots, period))
    }

    for id in watch.step().filter_map(id => id) {
      if rng.below(4) == 0 { _ = watch.remove(id) }
    }
  }
}

test "changing rates as fast as the scheduler allows harms nobody" (seed: u64) {
  set_time_limit(120s)
  var rng = random.new(seed)
  var watch = Watch(1 + rng.below(8))
  period = 2 + rng.below(23)
  for _ in 0..60 {
    for slots in [1 + rng.below(period), 1] { _ = fill_with(edit watch, Rate(slots, period)) }
    for id in watch.step().filter_map(id => id) {
      _ = watch.change_rate(id, Rate(1 + rng.below(period), period)) catch :no_room {}
      if rng.below(8) == 0 { _ = watch.remove(id) }
    }
  }
}

test "giving up each worker as soon as the scheduler allows harms nobody" (seed: u64) {
  set_time_limit(120s)
  var rng = random.new(seed)
  var watch = Watch(0)
  period = 2 + rng.below(23)
  for slot in 0..60 {
    if slot % 10 == 0 { watch.set_workers(16) }
    for slots in [1 + rng.below(period), 1] { _ = fill_with(edit watch, Rate(slots, period)) }
    for id in watch.step().filter_map(id => id) {
      match rng.below(4) {
        0 => _ = watch.remove(id)
        1 => _ = watch.change_rate(id, Rate(1 + rng.below(period), period)) catch :no_room {}
        else => {}
      }
    }

    for workers in reverse 0..watch.scheduler.workers() {
      watch.set_workers(workers) catch _ { break }
    }
  }
}
