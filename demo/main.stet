// Four jobs fill two workers. One of them leaves, and another takes over its share as soon as
// that's safe.

import pfair { NoRoom, Rate, Scheduler, TaskId }

// Runs one slot. A real program would hand each worker its task's next piece of work here.
fn run_slot(edit scheduler: Scheduler, names: Map<TaskId, Text>) {
  var line = "slot {scheduler.now().zero_pad(2)}"
  for task in scheduler.step() {
    name = if task is some(id) { names[id][..] } else { "-" }
    line.add("  {name.pad_end(6)}")
  }

  Console.print(line.trim_end())
}

fn main() {
  var scheduler = Scheduler(workers: 2), names = Map<TaskId, Text>()
  video = scheduler.add(Rate(5, 7))
  names[video] = "video"
  for (name, rate) in [("audio", Rate(3, 7)), ("sensor", Rate(4, 7)), ("backup", Rate(2, 7))] {
    names[scheduler.add(rate)] = name
  }

  for _ in 0..8 { run_slot(edit scheduler, names) }

  free_at = scheduler.remove(video) else panic("video is still there")
  Console.print("video leaves, and its share is held back until slot {free_at}")

  index = scheduler.add(Rate(2, 3)) catch NoRoom(refusal) {
    Console.print("index has to wait: {refusal}")
    fits_at = refusal.fits_at else fail refusal
    while scheduler.now() < fits_at { run_slot(edit scheduler, names) }
    scheduler.add(Rate(2, 3))
  }

  names[index] = "index"
  Console.print("index joins")
  for _ in 0..6 { run_slot(edit scheduler, names) }
}
