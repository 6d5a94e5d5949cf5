// Compares the scheduler with a slow one that finds every window by searching for it, and never
// reduces a sum of fractions.

import big { Integer }
import pfair { NoRoom, Rate, TaskId, Window }
import random
import ./watch { Watch }

data Change { slots: Int, period: Int, at: Int }

// `start` and `runs` are those of its present rate.
data Job {
  id: TaskId,
  slots: Int,
  period: Int,
  start: Int,
  joined_at: Int,
  runs: Int = 0,
  earlier_runs: Int = 0,
  change: Change? = none,
  free_at: Int? = none,
}

data Seat { worker: Int, slot: Int }

// Returns the job as it will be at this time, if it doesn't run until then.
fn Job.at(self, time: Int) -> Job {
  change = @change else return self
  if change.at > time { return self }

  Job {
    id: @id,
    slots: change.slots,
    period: change.period,
    start: change.at,
    joined_at: @joined_at,
    earlier_runs: @earlier_runs + @runs,
  }
}

// Returns the first time from 0 on that passes a test, which every later time has to pass too.
fn first_time(passes: fn(Int) -> Bool) -> Int {
  var low = 0, high = 1
  while not passes(high) { high *= 2 }
  while low < high {
    middle = low + (high - low) / 2
    if passes(middle) { high = middle } else { low = middle + 1 }
  }

  low
}

// Pieces are counted from 1 here.
fn Job.release(self, piece: Int) -> Int {
  @start + first_time(time => i128(time + 1) * @slots > i128(piece - 1) * @period)
}

fn Job.deadline(self, piece: Int) -> Int {
  @start + first_time(time => i128(time) * @slots >= i128(piece) * @period)
}

fn Job.overlaps(self, piece: Int) -> Bool { @release(piece + 1) < @deadline(piece) }

fn Job.is_heavy(self) -> Bool { 2 * @slots >= @period }

fn Job.group_deadline(self, piece: Int) -> Int {
  if not @is_heavy() { return 0 }

  var later = piece
  loop {
    if later > piece and @deadline(later) - @release(later) == 3 { return @deadline(later) - 1 }
    if not @overlaps(later) { return @deadline(later) }
    later += 1
  }
}

// The lowest runs first.
fn Job.priority(self) -> (Int, Int, Int) {
  piece = @runs + 1
  if not @overlaps(piece) { return (@deadline(piece), 1, 0) }
  (@deadline(piece), 0, -@group_deadline(piece))
}

fn Job.window(self) -> Window {
  job = @at(@release(@runs + 1))
  piece = job.runs + 1
  Window {
    release: job.release(piece),
    deadline: job.deadline(piece),
    overlaps_next: job.overlaps(piece),
    group_deadline: if job.is_heavy() { job.group_deadline(piece) } else { none },
  }
}

fn Job.period_end_from(self, time: Int) -> Int {
  period = @period / @slots.gcd(@period)
  @start + period * first_time(count => @start + i128(count) * period >= time)
}

fn Job.may_leave_at(self, time: Int) -> Bool {
  if @runs == 0 { return true }
  if @is_heavy() { return time >= @group_deadline(@runs) }
  time > @deadline(@runs) or (time == @deadline(@runs) and not @overlaps(@runs))
}

// `jobs` has every task that ever joined, in order.
type Model { workers: Int, now: Int = 0, jobs: List<Job> = [], seats: Map<TaskId, Seat> = Map() }

fn Model.has_room(self, slots: Int, period: Int, time: Int) -> Bool {
  var numerator = Integer.from_int(slots), denominator = Integer.from_int(period)
  for present in @jobs {
    job = present.at(time)
    if job.free_at is some(free) and free <= time { continue }
    numerator = numerator.mul_int(job.period).add(denominator.mul_int(job.slots))
    denominator = denominator.mul_int(job.period)
  }

  numerator.compare(denominator.mul_int(@workers)) <= 0
}

// Returns now, and then each later slot whose load may differ from the one before it.
fn Model.turns(self) -> List<Int> {
  times = @jobs.filter_map(job => job.free_at else job.change?.at)
  [@now] + times.filter(time => time > @now).sorted()
}

fn Model.fits_at(self, slots: Int, period: Int) -> Int? {
  var first: Int? = none
  for time in reverse @turns() {
    if not @has_room(slots, period, time) { break }
    first = time
  }

  first
}

// Tries the first period end from each turn on. No other can be the first that fits.
fn Model.change_rate(edit self, index: Int, slots: Int, period: Int) -> Int? {
  job = @jobs[index]
  is_cancel = i128(slots) * job.period == i128(job.slots) * period
  var starts = @turns().map(time => if is_cancel { @now } else { job.period_end_from(time) })
  starts.dedup()
  for at in starts {
    var trial = copy self
    trial.jobs[index].change = if is_cancel { none } else { Change { slots, period, at } }
    if trial.turns().all(time => trial.has_room(0, 1, time)) {
      @jobs[index] = trial.jobs[index].at(@now)
      return at
    }
  }

  none
}

fn Model.remove(edit self, index: Int) -> Int {
  time = @now + first_time(wait => @jobs[index].may_leave_at(@now + wait))
  @jobs[index].free_at = time
  @jobs[index].change = none
  _ = @seats.swap_remove(@jobs[index].id)
  if @jobs.any(job => job.free_at is none) { return time }

  for edit job in @jobs { job.free_at = @now }
  @now
}

// Returns the slot from which so many workers would be enough. If that's now, they're set.
fn Model.set_workers(edit self, workers: Int) -> Int? {
  fits_at = Model { ..self, workers }.fits_at(0, 1)
  if fits_at == @now {
    @workers = workers
    @seats = @seats.filter((_, seat) => seat.worker < workers)
  }

  fits_at
}

// Tasks go back to their workers, the most recent first. The rest are seated in order of urgency.
fn Model.place(edit self, picks: [TaskId]) -> List<TaskId?> {
  var placed = List<TaskId?>.filled(@workers, none)
  for entry in @seats.entry_list().sorted_by(entry => -entry.value.slot) {
    worker = entry.value.worker
    if picks.has(entry.key) and placed[worker] is none { placed[worker] = entry.key }
  }

  for id in picks {
    if placed.has(some(id)) { continue }
    free = List.filled_by(@workers, worker => worker).filter(worker => placed[worker] is none)
    vacant = free.filter(worker => @seats.all((_, seat) => seat.worker != worker))
    placed[vacant.first() else free[0]] = id
  }

  for worker, occupant in placed {
    if occupant is some(id) { @seats[id] = Seat { worker, slot: @now } }
  }

  placed
}

fn Model.step(edit self) -> List<TaskId?> {
  ready = @jobs.filter(job => job.free_at is none and job.release(job.runs + 1) <= @now)
  queue = ready.map(job => (job.priority(), job.id)).sorted_by(entry => entry.0)
  picks = queue.first_items(@workers).map(entry => entry.1)
  placed = @place(picks)
  for edit job in @jobs {
    if picks.has(job.id) { job.runs += 1 }
    job = job.at(@now + 1)
  }

  @now += 1
  placed
}

// All that's known of any refusal is whether waiting would help, so that's all that it may say.
fn advice(fits_at: Int?) -> Text {
  slot = fits_at else return "there would be too few workers, and waiting won't help"
  "there would be too few workers until slot {slot}"
}

fn add_to_both(edit watch: Watch, edit model: Model, slots: Int, period: Int) {
  expected = model.fits_at(slots, period)
  id = watch.add(Rate(slots, period)) catch NoRoom(refusal) {
    expect refusal.fits_at == expected and expected != model.now
    expect "{refusal}" == advice(expected)
    return
  }

  expect expected == model.now and model.jobs.all(job => job.id != id)
  model.jobs.push(Job { id, slots, period, start: model.now, joined_at: model.now })
}

fn remove_from_both(edit watch: Watch, edit model: Model, pick: Int) {
  if model.jobs.is_empty() { return }

  index = pick % model.jobs.size
  job = model.jobs[index]
  if job.free_at is none { expect watch.remove(job.id) == model.remove(index) }
}

fn change_in_both(edit watch: Watch, edit model: Model, pick: Int, slots: Int, period: Int) {
  if model.jobs.is_empty() { return }

  index = pick % model.jobs.size
  (job, rate) = (model.jobs[index], Rate(slots, period))
  if job.free_at is not none {
    expect watch.change_rate(job.id, rate) fails :task_gone
  } else if model.change_rate(index, slots, period) is some(at) {
    expect watch.change_rate(job.id, rate) == at
  } else {
    expect watch.change_rate(job.id, rate) fails :no_room
  }

  compare_tasks(watch, model)
}

fn set_workers_in_both(edit watch: Watch, edit model: Model, workers: Size) {
  expected = model.set_workers(workers)
  if expected == model.now {
    expect watch.set_workers(workers) succeeds
  } else {
    expect watch.set_workers(workers) fails NoRoom(refusal)
      and refusal.fits_at == expected
      and "{refusal}" == advice(expected)
  }

  compare_tasks(watch, model)
}

fn compare_tasks(watch: Watch, model: Model) {
  for job in model.jobs {
    if job.free_at is not none { continue }
    task = watch.scheduler.task(job.id) else panic("the task is there")
    expect task.joined_at == job.joined_at and task.runs == job.earlier_runs + job.runs
    expect task.window == job.window()
  }
}

fn run_both(edit watch: Watch, edit model: Model, slots: Int) {
  for _ in 0..slots { expect watch.step() == model.step() }
  compare_tasks(watch, model)
}

type Small = Int where 1 <= it <= 10
type Pool = Int where 0 <= it <= 5

type Action =
  | add(Small, Small)
  | add_several(Small, Small)
  | change(u8, Small, Small)
  | remove(u8)
  | remove_all
  | run(Small)
  | set_workers(Pool)

type Workers = Int where 1 <= it <= 4

test "the scheduler agrees with a plain one" (workers: Workers, actions: List<Action>) {
  var watch = Watch(workers), model = Model { workers }
  for action in actions {
    match action {
      :add(a, b) => add_to_both(edit watch, edit model, min(a, b), max(a, b))
      :add_several(a, b) => for _ in 0..4 {
        add_to_both(edit watch, edit model, min(a, b), max(a, b))
      }
      :change(pick, a, b) => change_in_both(edit watch, edit model, pick, min(a, b), max(a, b))
      :remove(pick) => remove_from_both(edit watch, edit model, pick)
      :remove_all => for pick in 0..model.jobs.size {
        remove_from_both(edit watch, edit model, pick)
      }
      :run(slots) => run_both(edit watch, edit model, slots)
      :set_workers(count) => set_workers_in_both(edit watch, edit model, count)
    }
  }
}

test "the scheduler agrees with a plain one while tasks rely on waiting changes" (seed: u64) {
  set_time_limit(120s)
  var rng = random.new(seed)
  workers = rng.between(1, 3)
  var watch = Watch(workers), model = Model { workers }
  for _ in 0..150 {
    period = rng.between(1, 12)
    slots = rng.between(1, period)
    job = rng.choice(model.jobs.filter(other => other.free_at is none)) else {
      add_to_both(edit watch, edit model, slots, period)
      continue
    }

    match rng.below(16) {
      0 => remove_from_both(edit watch, edit model, job.id.number)
      1..=3 => add_to_both(edit watch, edit model, slots, period)
      4..=6 => run_both(edit watch, edit model, 1)
      7 => change_in_both(edit watch, edit model, job.id.number, job.slots, job.period)
      else => change_in_both(edit watch, edit model, job.id.number, slots, period)
    }
  }
}

test "the scheduler agrees with a plain one while workers come and go" (seed: u64) {
  set_time_limit(120s)
  var rng = random.new(seed)
  var watch = Watch(0), model = Model { workers: 0 }
  for _ in 0..150 {
    period = rng.between(1, 12)
    slots = rng.between(1, period)
    pick = rng.choice(model.jobs.filter(job => job.free_at is none))?.id.number else 0
    match rng.below(16) {
      0..=1 => remove_from_both(edit watch, edit model, pick)
      2..=5 => add_to_both(edit watch, edit model, slots, period)
      6..=8 => run_both(edit watch, edit model, 1)
      9..=10 => change_in_both(edit watch, edit model, pick, slots, period)
      11..=13 => set_workers_in_both(edit watch, edit model, max(0, model.workers - 1))
      else => set_workers_in_both(edit watch, edit model, rng.below(7))
    }
  }
}

// Returns slots and a period of up to 18 digits. The model follows a forced run a piece at a time,
// so a rate below 1 leaves at least one slot in 50 off. window.tests has the higher ones.
fn random_rate(edit rng: random.Rng) -> (Int, Int) {
  period = rng.between(1, 10.pow(rng.between(1, 18)))
  most = max(1, period - period.ceil_div(50))
  slots = match rng.below(8) {
    0 => period
    1 => rng.between(1, min(most, 3))
    2..=4 => rng.between(1, most)
    else => rng.between(period.ceil_div(2).clamp(1, most), most)
  }

  (slots, period)
}

test "the scheduler agrees with a plain one on long periods, many workers and late starts" (
  seed: u64,
) {
  set_time_limit(120s)
  var rng = random.new(seed)
  workers = rng.between(1, 1 << rng.between(1, 5))
  var watch = Watch(workers), model = Model { workers }
  run_both(edit watch, edit model, rng.below(3_000))
  for round in 0..12 {
    // The first round offers more than the workers can take, and the others keep them nearly full.
    for _ in 0..if round == 0 { 2 * workers } else { 4 } {
      (slots, period) = random_rate(edit rng)
      add_to_both(edit watch, edit model, slots, period)
    }

    run_both(edit watch, edit model, rng.below(6))
    for _ in 0..2 {
      (slots, period) = random_rate(edit rng)
      change_in_both(edit watch, edit model, rng.below(1_000), slots, period)
    }

    for _ in 0..2 { remove_from_both(edit watch, edit model, rng.below(1_000)) }
  }

  for count in reverse 0..workers + 2 {
    set_workers_in_both(edit watch, edit model, count)
    run_both(edit watch, edit model, 1)
  }
}
