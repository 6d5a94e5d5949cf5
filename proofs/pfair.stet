// Lemmas that restate what's known of a scheduler in the terms that its parts use, and that show
// that each call keeps it true.

part of pfair

spec fn Scheduler.books(self) -> Books {
  Books {
    now: @roster.now,
    workers: @seating.workers,
    tasks: @roster.tasks,
    held: @shares.held_back.entries(),
  }
}

proof fn books_are_sound(scheduler: Scheduler) {
  claim scheduler.books().is_sound()

  (now, tasks) = (scheduler.roster.now, scheduler.roster.tasks)
  total_at_bounds(scheduler.shares.held_back.entries(), now)
  prove load(tasks) == load_at(tasks, now)
  prove scheduler.booked_at(now) <= scheduler.capacity()
}

// What the shares leave for a task is what the other tasks haven't booked.
proof fn room_matches(scheduler: Scheduler, id: TaskId, rate: Rate) {
  require scheduler.roster.tasks.has(id)

  spec task = scheduler.roster.tasks[id]
  spec shares = scheduler.shares
  claim shares.has_room_from(scheduler.now(), 0)
  claim every start: Int {
    shares.allows(task, rate, start, scheduler.now())
      == scheduler.has_room_to_change(task, rate, start)
  }

  claim shares.has_no_late_room_for(task)

  // No piece of its present rate has been run from beyond a period end that's still to come.
  claim every slot in scheduler.now()..end_of_time {
    if task.is_period_end(slot) { task.lag_at(slot) >= 0 }
  } by {
    period_end_settles(task, scheduler.now(), slot)
  }

  prove every early in max_freed_at..end_of_time {
    every late in early..end_of_time { shares.room_for(task, late) <= shares.room_for(task, early) }
  } by {
    late_load_rises(scheduler.roster.tasks, id, early, late)
  }
}

proof fn due_tasks_fit(scheduler: Scheduler) {
  claim due_count(scheduler.roster.tasks, scheduler.now()) <= scheduler.workers()

  books_are_sound(scheduler)
  few_are_due(scheduler.books())
}

// Making the changes that are due alters no slot's load, and no task's share so far.
proof fn due_changes_keep_books(after: Books, before: Books) {
  require before.is_on_track(), after.now == before.now, after.held == before.held
  require keeps_order(after.tasks, before.tasks)
  require starts_changes(after.tasks, before.tasks, before.now)
  require every _, task in before.tasks {
    task.is_even_at(before.now) and not task.has_change_due(before.now - 1)
  }

  claim after.is_on_track()
  claim every slot in after.now..end_of_time {
    load_at(after.tasks, slot) == load_at(before.tasks, slot)
  }

  claim every id, was in before.tasks {
    after.tasks.get(id) is some(task) and task.share_at(after.now) == was.share_at(after.now)
  } by {
    share_carries_over(was, after.tasks[id], after.now)
  }

  same_rates_keep_load(after.tasks, before.tasks, after.now)
  changes_stay_on_track(after, before)
}

// `booked` has the task's change waiting, even if it's due at once.
proof fn change_keeps_books(after: Books, booked: Books, before: Books, id: TaskId) {
  require before.is_on_track(), booked.now == before.now, booked.held == before.held
  require after.now == before.now, after.held == before.held
  require before.tasks.has(id), booked.tasks.has(id)
  require booked.tasks[id].has_same_progress(before.tasks[id])
  require booked.tasks.entry_list()
    == map_with_entry(before.tasks.entry_list(), id, booked.tasks[id])
  require keeps_order(after.tasks, booked.tasks), keeps_order(booked.tasks, before.tasks)
  require starts_changes(after.tasks, booked.tasks, before.now)
  require every _, task in booked.tasks {
    task.is_even_at(before.now) and not task.has_change_due(before.now - 1)
  }

  claim after.is_on_track()
  claim after.tasks[id].share_at(after.now) == before.tasks[id].share_at(after.now)
  claim every slot in after.now..end_of_time {
    load_at(after.tasks, slot)
      == load_at(before.tasks, slot)
        + ticks(booked.tasks[id].rate_at(slot))
        - ticks(before.tasks[id].rate_at(slot))
  }

  load_follows_change(booked.tasks, before.tasks, id)
  changes_stay_on_track(booked, before)
  due_changes_keep_books(after, booked)
}

// `held` is the shares that are held back, with the departing task's, before any is freed.
proof fn departure_keeps_books(after: Books, scheduler: Scheduler, held: [Held], id: TaskId) {
  require scheduler.roster.tasks.has(id)

  spec before = scheduler.books()
  spec task = scheduler.roster.tasks[id]
  spec free_at = max(before.now, task.may_leave_at())
  spec share = Entry { key: (free_at, id), value: task.rate }

  require after.now == before.now
  require after.tasks.entry_list() == map_without_key(before.tasks.entry_list(), id)
  require is_permutation(held, before.held + [share])
  require after.held == held.filter(entry => entry.key.0 > after.now)

  claim after.is_on_track() and free_at <= max_freed_at

  // No change of the task's rate would have come before its share is free.
  claim every slot in after.now..free_at { task.rate_at(slot) == task.rate }
  claim every slot in after.now..end_of_time {
    load_at(after.tasks, slot) == load_at(before.tasks, slot) - ticks(task.rate_at(slot))
      and total_at(after.held, slot) == total_at(held, slot)
  }

  books_are_sound(scheduler)

  // The task's rate comes off every slot's load, and is held back in its place.
  load_follows_removal(after.tasks, before.tasks, id)
  leaves_within_period(task, before.now)
  freeing_keeps_total_at(held, before.now)
  departure_stays_on_track(after, before, held, share)
}

// `filled` is the tasks once the picks have run, and before the changes that are then due are made.
proof fn step_keeps_books(
  after: Books,
  filled: Map<TaskId, Task>,
  scheduler: Scheduler,
  picks: [TaskId],
) {
  spec before = scheduler.books()
  spec between = Books { ..after, tasks: filled }

  require is_slot_after(between, before, picks)
  require keeps_order(after.tasks, filled), starts_changes(after.tasks, filled, after.now)

  claim after.is_on_track()
  claim every slot in after.now..end_of_time {
    load_at(after.tasks, slot) == load_at(before.tasks, slot)
  }

  claim every id, was in before.tasks {
    after.tasks.get(id) is some(task)
      and task.share_at(after.now) == was.share_at(before.now) + ticks(was.rate)
  }

  books_are_sound(scheduler)
  same_rates_keep_load(filled, before.tasks, after.now)
  slot_stays_on_track(between, before, picks)
  due_changes_keep_books(after, between)
}
