// Runs one batch of tasks after another on the same scheduler, and each batch on a new one too.
// Apart from their slots and ids, the two have to give the same answers.

import pfair { NoRoom, Rate, TaskId, Window }
import random
import ./watch { Watch }

// `used` was at slot `start` when `fresh` was made. `ids` goes from fresh's tasks to used's.
type Twins { used: Watch, fresh: Watch, start: Int, ids: Map<TaskId, TaskId> = Map() }

fn Twins.new(take used: Watch) -> Twins {
  Twins { fresh: Watch(used.scheduler.workers()), start: used.scheduler.now(), used }
}

// Adds tasks until one is refused.
fn Twins.fill_with(edit self, rate: Rate) {
  loop {
    id = @fresh.add(rate) catch NoRoom(refusal) {
      expected = refusal.fits_at.map(slot => @start + slot)
      expect @used.add(rate) fails NoRoom { fits_at } and fits_at == expected
      return
    }

    @ids[id] = @used.add(rate)
  }
}

fn Twins.change_rate(edit self, id: TaskId, rate: Rate) {
  starts_at = @fresh.change_rate(id, rate) catch :no_room {
    expect @used.change_rate(@ids[id], rate) fails :no_room
    return
  }

  expect @used.change_rate(@ids[id], rate) == @start + starts_at
}

fn Twins.remove(edit self, id: TaskId) {
  twin = @ids.swap_remove(id) else panic("the task was there")
  expect @used.remove(twin) == @start + @fresh.remove(id)
}

fn Twins.step(edit self) -> List<TaskId?> {
  placed = @fresh.step()
  expect @used.step() == placed.map(occupant => occupant.map(id => @ids[id]))
  for id, twin in @ids {
    fresh = @fresh.scheduler.task(id) else panic("the task is there")
    used = @used.scheduler.task(twin) else panic("the task is there")
    expect used.rate == fresh.rate and used.runs == fresh.runs
    expect used.joined_at == @start + fresh.joined_at
    expect used.window == Window {
      release: @start + fresh.window.release,
      deadline: @start + fresh.window.deadline,
      overlaps_next: fresh.window.overlaps_next,
      group_deadline: fresh.window.group_deadline.map(slot => @start + slot),
    }
  }

  placed
}

fn Twins.run_batch(edit self, edit rng: random.Rng) {
  // The smallest rate comes last, and takes up whatever is left.
  period = 2 + rng.below(23)
  for slots in [1 + rng.below(period), 1 + rng.below(period), 1] { @fill_with(Rate(slots, period)) }
  for _ in 0..rng.below(2 * period) { expect not @step().has(none) }

  // The tasks leave in any order, over several slots, and a few are replaced or changed on the way.
  var refills = 2
  while rng.choice(@ids.keys()) is some(id) {
    if rng.below(3) == 0 and rng.choice(@ids.keys()) is some(other) {
      @change_rate(other, Rate(1 + rng.below(period), period))
    }

    if rng.below(3) == 0 { _ = @step() }
    if refills > 0 and rng.below(3) == 0 {
      @fill_with(Rate(1 + rng.below(period), period))
      refills -= 1
    }

    @remove(id)
  }
}

test "an emptied scheduler answers as a new one would" (seed: u64) {
  var rng = random.new(seed)
  var watch = Watch(1 + rng.below(8))
  for _ in 0..5 {
    var twins = Twins(watch)
    twins.run_batch(edit rng)
    watch = twins.used
  }
}
