// Compares the scheduler with a slow one that finds every window by trying slots one by one, and
// shares no arithmetic with it.

import pfair { NoRoom, Rate, TaskId }
import ./watch { Watch }

type Small = Int where 1 <= it <= 10

// Every Small divides this, so shares can be added up as whole numbers.
const whole_worker = 2520

data Job { id: TaskId, slots: Int, period: Int, start: Int, runs: Int = 0, free_at: Int? = none }

// Pieces are counted from 1 here.
fn Job.release(self, piece: Int) -> Int {
  var time = 0
  while (time + 1) * @slots <= (piece - 1) * @period { time += 1 }
  @start + time
}

fn Job.deadline(self, piece: Int) -> Int {
  var time = 0
  while time * @slots < piece * @period { time += 1 }
  @start + time
}

fn Job.overlaps(self, piece: Int) -> Bool { @release(piece + 1) < @deadline(piece) }

fn Job.is_heavy(self) -> Bool { 2 * @slots >= @period }

fn Job.group_deadline(self, piece: Int) -> Int {
  if not @is_heavy() { return 0 }

  var later = piece
  loop {
    if later > piece and @deadline(later) - @release(later) == 3 { return @deadline(later) - 1 }
    if not @overlaps(later) { return @deadline(later) }
    later += 1
  }
}

fn Job.beats(self, other: Job) -> Bool {
  mine = @runs + 1
  theirs = other.runs + 1
  if @deadline(mine) != other.deadline(theirs) { return @deadline(mine) < other.deadline(theirs) }
  if @overlaps(mine) != other.overlaps(theirs) { return @overlaps(mine) }
  @overlaps(mine) and @group_deadline(mine) > other.group_deadline(theirs)
}

fn Job.may_leave_at(self, time: Int) -> Bool {
  if @runs == 0 { return true }
  if @is_heavy() { return time >= @group_deadline(@runs) }
  time > @deadline(@runs) or (time == @deadline(@runs) and not @overlaps(@runs))
}

// `jobs` has every task that ever joined, in order.
type Model { workers: Int, now: Int = 0, jobs: List<Job> = [] }

fn Model.fits_at(self, slots: Int, period: Int) -> Int? {
  last_change = max(@now, @jobs.filter_map(job => job.free_at).max() else @now)
  for time in @now..=last_change {
    holders = @jobs.filter(job => job.free_at is none or job.free_at is some(t) and t > time)
    held = holders.sum(job => whole_worker * job.slots / job.period)
    if held + whole_worker * slots / period <= whole_worker * @workers { return time }
  }

  none
}

fn Model.remove(edit self, index: Int) -> Int {
  var time = @now
  while not @jobs[index].may_leave_at(time) { time += 1 }
  @jobs[index].free_at = time
  time
}

fn Model.step(edit self) -> Set<TaskId> {
  var ready = @jobs.filter(job => job.free_at is none and job.release(job.runs + 1) <= @now)
  ready.sort_with((a, b) => a.beats(b))
  picks = Set.of(ready.first_items(@workers).map(job => job.id))
  for edit job in @jobs {
    if picks.has(job.id) { job.runs += 1 }
  }

  @now += 1
  picks
}

type Action = add(Small, Small) | add_several(Small, Small) | remove(u8) | run(Small)
type Workers = Int where 1 <= it <= 4

fn add_to_both(edit watch: Watch, edit model: Model, slots: Int, period: Int) {
  expected = model.fits_at(slots, period)
  id = watch.add(Rate(slots, period)) catch NoRoom(refusal) {
    expect refusal.fits_at == expected and expected != model.now
    return
  }

  expect expected == model.now and model.jobs.all(job => job.id != id)
  model.jobs.push(Job { id, slots, period, start: model.now })
}

test "the scheduler agrees with a plain one" (workers: Workers, actions: List<Action>) {
  var watch = Watch(workers), model = Model { workers }
  for action in actions {
    match action {
      :add(a, b) => add_to_both(edit watch, edit model, min(a, b), max(a, b))
      :add_several(a, b) => for _ in 0..4 {
        add_to_both(edit watch, edit model, min(a, b), max(a, b))
      }
      :remove(pick) => if not model.jobs.is_empty() {
        index = Int(pick) % model.jobs.size
        job = model.jobs[index]
        if job.free_at is none { expect watch.remove(job.id) == model.remove(index) }
      }
      :run(slots) => for _ in 0..slots {
        expect Set.of(watch.step().filter_map(id => id)) == model.step()
      }
    }
  }
}
