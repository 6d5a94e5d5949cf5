// Lemmas that restate what's known of a scheduler in the terms that its parts use.

part of pfair

proof fn books_are_sound(scheduler: Scheduler) {
  claim scheduler.books().is_sound()

  (now, tasks) = (scheduler.roster.now, scheduler.roster.tasks)
  total_at_bounds(scheduler.shares.held_back.entries(), now)
  prove load(tasks) == load_at(tasks, now)
  prove scheduler.booked_at(now) <= scheduler.capacity()
}

// What the shares leave for a task is what the other tasks haven't booked.
proof fn room_matches(scheduler: Scheduler, id: TaskId, rate: Rate) {
  require scheduler.roster.tasks.has(id)

  spec task = scheduler.roster.tasks[id]
  spec shares = scheduler.shares
  claim shares.has_room_from(scheduler.now(), 0)
  claim every start: Int {
    shares.allows(task, rate, start, scheduler.now())
      == scheduler.has_room_to_change(task, rate, start)
  }

  claim shares.has_no_late_room_for(task)

  prove every early in max_freed_at..end_of_time {
    every late in early..end_of_time { shares.room_for(task, late) <= shares.room_for(task, early) }
  } by {
    late_load_rises(scheduler.roster.tasks, id, early, late)
  }
}
