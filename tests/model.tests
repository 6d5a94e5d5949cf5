// Compares the scheduler with a slow one that finds every window by searching for it, and never
// divides or reduces a fraction.

import big { Integer }
import pfair { NoRoom, Rate, TaskId }
import random
import ./watch { Watch }

data Job { id: TaskId, slots: Int, period: Int, start: Int, runs: Int = 0, free_at: Int? = none }

// Returns the first time from 0 on that passes a test, which every later time has to pass too.
fn first_time(passes: fn(Int) -> Bool) -> Int {
  var low = 0, high = 1
  while not passes(high) { high *= 2 }
  while low < high {
    middle = low + (high - low) / 2
    if passes(middle) { high = middle } else { low = middle + 1 }
  }

  low
}

// Pieces are counted from 1 here.
fn Job.release(self, piece: Int) -> Int {
  @start + first_time(time => i128(time + 1) * @slots > i128(piece - 1) * @period)
}

fn Job.deadline(self, piece: Int) -> Int {
  @start + first_time(time => i128(time) * @slots >= i128(piece) * @period)
}

fn Job.overlaps(self, piece: Int) -> Bool { @release(piece + 1) < @deadline(piece) }

fn Job.is_heavy(self) -> Bool { 2 * @slots >= @period }

fn Job.group_deadline(self, piece: Int) -> Int {
  if not @is_heavy() { return 0 }

  var later = piece
  loop {
    if later > piece and @deadline(later) - @release(later) == 3 { return @deadline(later) - 1 }
    if not @overlaps(later) { return @deadline(later) }
    later += 1
  }
}

// The lowest runs first.
fn Job.priority(self) -> (Int, Int, Int) {
  piece = @runs + 1
  if not @overlaps(piece) { return (@deadline(piece), 1, 0) }
  (@deadline(piece), 0, -@group_deadline(piece))
}

fn Job.may_leave_at(self, time: Int) -> Bool {
  if @runs == 0 { return true }
  if @is_heavy() { return time >= @group_deadline(@runs) }
  time > @deadline(@runs) or (time == @deadline(@runs) and not @overlaps(@runs))
}

// `jobs` has every task that ever joined, in order.
type Model { workers: Int, now: Int = 0, jobs: List<Job> = [] }

fn Model.has_room(self, slots: Int, period: Int, time: Int) -> Bool {
  var numerator = Integer.from_int(slots), denominator = Integer.from_int(period)
  for job in @jobs {
    if job.free_at is some(free) and free <= time { continue }
    numerator = numerator.mul_int(job.period).add(denominator.mul_int(job.slots))
    denominator = denominator.mul_int(job.period)
  }

  numerator.compare(denominator.mul_int(@workers)) <= 0
}

fn Model.fits_at(self, slots: Int, period: Int) -> Int? {
  changes = @jobs.filter_map(job => job.free_at).filter(time => time > @now)
  for time in [@now] + changes.sorted() {
    if @has_room(slots, period, time) { return time }
  }

  none
}

fn Model.remove(edit self, index: Int) -> Int {
  time = @now + first_time(wait => @jobs[index].may_leave_at(@now + wait))
  @jobs[index].free_at = time
  if @jobs.any(job => job.free_at is none) { return time }

  for edit job in @jobs { job.free_at = @now }
  @now
}

fn Model.step(edit self) -> Set<TaskId> {
  ready = @jobs.filter(job => job.free_at is none and job.release(job.runs + 1) <= @now)
  queue = ready.map(job => (job.priority(), job.id)).sorted_by(entry => entry.0)
  picks = Set.of(queue.first_items(@workers).map(entry => entry.1))
  for edit job in @jobs {
    if picks.has(job.id) { job.runs += 1 }
  }

  @now += 1
  picks
}

fn add_to_both(edit watch: Watch, edit model: Model, slots: Int, period: Int) {
  expected = model.fits_at(slots, period)
  id = watch.add(Rate(slots, period)) catch NoRoom(refusal) {
    expect refusal.fits_at == expected and expected != model.now
    return
  }

  expect expected == model.now and model.jobs.all(job => job.id != id)
  model.jobs.push(Job { id, slots, period, start: model.now })
}

fn remove_from_both(edit watch: Watch, edit model: Model, pick: Int) {
  if model.jobs.is_empty() { return }

  index = pick % model.jobs.size
  job = model.jobs[index]
  if job.free_at is none { expect watch.remove(job.id) == model.remove(index) }
}

fn run_both(edit watch: Watch, edit model: Model, slots: Int) {
  for _ in 0..slots {
    expect Set.of(watch.step().filter_map(id => id)) == model.step()
  }
}

type Small = Int where 1 <= it <= 10
type Action = add(Small, Small) | add_several(Small, Small) | remove(u8) | remove_all | run(Small)
type Workers = Int where 1 <= it <= 4

test "the scheduler agrees with a plain one" (workers: Workers, actions: List<Action>) {
  var watch = Watch(workers), model = Model { workers }
  for action in actions {
    match action {
      :add(a, b) => add_to_both(edit watch, edit model, min(a, b), max(a, b))
      :add_several(a, b) => for _ in 0..4 {
        add_to_both(edit watch, edit model, min(a, b), max(a, b))
      }
      :remove(pick) => remove_from_both(edit watch, edit model, pick)
      :remove_all => for pick in 0..model.jobs.size {
        remove_from_both(edit watch, edit model, pick)
      }
      :run(slots) => run_both(edit watch, edit model, slots)
    }
  }
}

// Returns slots and a period of up to 18 digits. The model follows a forced run a piece at a time,
// so a rate below 1 leaves at least one slot in 50 off. window.tests has the higher ones.
fn random_rate(edit rng: random.Rng) -> (Int, Int) {
  period = rng.between(1, 10.pow(rng.between(1, 18)))
  most = max(1, period - period.ceil_div(50))
  slots = match rng.below(8) {
    0 => period
    1 => rng.between(1, min(most, 3))
    2..=4 => rng.between(1, most)
    else => rng.between(period.ceil_div(2).clamp(1, most), most)
  }

  (slots, period)
}

test "and on long periods, up to 32 workers and a late start" (seed: u64) {
  set_time_limit(120s)
  var rng = random.new(seed)
  workers = rng.between(1, 1 << rng.between(1, 5))
  var watch = Watch(workers), model = Model { workers }
  run_both(edit watch, edit model, rng.below(3_000))
  for round in 0..12 {
    // The first round offers more than the workers can take, and the others keep them nearly full.
    for _ in 0..if round == 0 { 2 * workers } else { 4 } {
      (slots, period) = random_rate(edit rng)
      add_to_both(edit watch, edit model, slots, period)
    }

    run_both(edit watch, edit model, rng.below(6))
    for _ in 0..2 { remove_from_both(edit watch, edit model, rng.below(1_000)) }
  }
}
