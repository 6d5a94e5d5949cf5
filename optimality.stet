// Proves that PD2 meets every deadline if the rates fit, even while tasks come, go and change
// rates.
//
// The idea is that at every cutoff in the PD2 order, the tasks' backlogs add up to nothing or less.
// For any one cutoff, a slot goes one of two ways.
// - Every worker runs a piece that's within it. That takes as much off the total as the rates put
//   on.
// - Or else no piece within it is kept waiting. Then no task ends up with more backlog than it had
//   at another cutoff, `for_last_slot`, whose total was nothing or less too.
//
// A task that joins, leaves or changes its rate never adds to a total. And if more tasks were due
// in a slot than there are workers, the total for just their pieces would be above nothing.
//
// The totals don't depend on the number of workers, so that can change between any two slots, as
// long as the rates and the shares that are held back still fit.

import ./backlog {
  Cutoff, backlog, backlog_clears, backlog_follows_runs, changes_without_backlog,
  cutoff_follows_ranks, due_piece_is_backlog, held_backlog, held_backlog_moves_on,
  is_same_or_restarted, joins_without_backlog, leaves_without_backlog,
}
import ./roster { are_most_urgent, counts_runs, due_count, keeps_order, load }
import ./shares { Held, total }
import ./task { Task }
import ./task_id { TaskId, are_distinct }
import ./ticks { tick_size, ticks, ticks_per_slot }

// The parts of a scheduler that this proof is about.
pub spec data Books { now: Size, workers: Int, tasks: Map<TaskId, Task>, held: List<Held> }

pub spec fn Books.is_on_track(self) -> Bool {
  opaque

  every cutoff: Cutoff {
    if cutoff.is_after(@now) { @tasks_backlog(cutoff) + @shares_backlog(cutoff) <= 0 }
  }
}

pub spec fn Books.tasks_backlog(self, cutoff: Cutoff) -> Int {
  @tasks.entry_list().sum(entry => task_ticks(entry.value, @now, cutoff))
}

pub spec fn Books.shares_backlog(self, cutoff: Cutoff) -> Int {
  @held.sum(entry => held_ticks(entry, @now, cutoff))
}

pub spec fn task_ticks(task: Task, now: Int, cutoff: Cutoff) -> Int {
  backlog(task, now, cutoff) * tick_size(task.rate.period)
}

pub spec fn held_ticks(entry: Held, now: Int, cutoff: Cutoff) -> Int {
  held_backlog(entry.value, entry.key.0, now, cutoff) * tick_size(entry.value.period)
}

pub spec fn Books.is_sound(self) -> Bool {
  (every _, task in @tasks { task.is_even_at(@now) and not task.has_change_due(@now) })
    and load(@tasks) + total(@held) <= @workers * ticks_per_slot()
    and @is_on_track()
}

// No more tasks have to run in the next slot than there are workers.
pub proof fn few_are_due(books: Books) {
  require books.is_sound()
  claim due_count(books.tasks, books.now) <= books.workers

  (now, scale, cutoff) = (books.now, ticks_per_slot(), Cutoff.for_due(books.now))
  entries = books.tasks.entry_list()
  prove every entry in entries {
    scale * Int(entry.value.window.deadline <= now + 1)
      <= task_ticks(entry.value, now, cutoff) + ticks(entry.value.rate)
  } by {
    due_piece_is_backlog(entry.value, now)
  }

  count_scales(entries, entry => entry.value.window.deadline <= now + 1, scale)
  prove scale * due_count(books.tasks, now) <= books.tasks_backlog(cutoff) + load(books.tasks)
  prove 0 <= books.shares_backlog(cutoff) + total(books.held)
}

proof fn count_scales<T: Exact>(items: [T], passes: fn(T) -> Bool, scale: Int) {
  claim items.sum(item => scale * Int(passes(item))) == scale * items.count(passes)
}

// Whether `after` is what PD2 makes of `before` in one slot.
pub spec fn is_slot_after(after: Books, before: Books, picks: [TaskId]) -> Bool {
  after.now == before.now + 1
    and after.held == before.held.filter(entry => entry.key.0 > after.now)
    and are_distinct(picks)
    and are_most_urgent(picks, before.tasks, before.now, before.workers)
    and counts_runs(after.tasks, before.tasks, picks)
    and keeps_order(after.tasks, before.tasks)
    and every _, task in after.tasks { task.is_even_at(after.now) }
}

pub proof fn slot_stays_on_track(after: Books, before: Books, picks: [TaskId]) {
  require before.is_sound(), is_slot_after(after, before, picks)
  claim after.is_on_track()

  prove every cutoff: Cutoff {
    if cutoff.is_after(after.now) {
      after.tasks_backlog(cutoff) + after.shares_backlog(cutoff) <= 0
    }
  } by {
    shares_move_on(after, before, cutoff)
    if is_filled(before, picks, cutoff) {
      // The total is no more than it was.
      filled_slot_pays(after, before, picks, cutoff)
    } else {
      // The total is no more than it was at the other cutoff.
      open_slot_clears(after, before, picks, cutoff)
    }
  }
}

// Whether every worker runs a piece that's within the cutoff.
spec fn is_filled(books: Books, picks: [TaskId], cutoff: Cutoff) -> Bool {
  picks.size == books.workers and every pick in picks {
    books.tasks.get(pick) is some(task) and cutoff.includes_next(task)
  }
}

proof fn filled_slot_pays(after: Books, before: Books, picks: [TaskId], cutoff: Cutoff) {
  require before.is_sound(), is_slot_after(after, before, picks)
  require cutoff.is_after(after.now), is_filled(before, picks, cutoff)
  claim after.tasks_backlog(cutoff)
    <= before.tasks_backlog(cutoff) + load(before.tasks) - before.workers * ticks_per_slot()

  (now, scale, entries) = (before.now, ticks_per_slot(), before.tasks.entry_list())
  prove every i, entry in entries {
    task_ticks(after.tasks.entry_list()[i].value, now + 1, cutoff)
      <= task_ticks(entry.value, now, cutoff)
        + ticks(entry.value.rate)
        - scale * Int(picks.has(entry.key))
  } by {
    backlog_follows_runs(
      entry.value,
      after.tasks.entry_list()[i].value,
      now,
      picks.has(entry.key),
      cutoff,
    )
  }

  count_scales(entries, entry => picks.has(entry.key), scale)
  roster.picks_are_counted(picks, before.tasks, entry => picks.has(entry.key))
  prove after.tasks_backlog(cutoff)
    <= before.tasks_backlog(cutoff)
      + load(before.tasks)
      - scale * entries.count(entry => picks.has(entry.key))
}

proof fn open_slot_clears(after: Books, before: Books, picks: [TaskId], cutoff: Cutoff) {
  require before.is_sound(), is_slot_after(after, before, picks)
  require cutoff.is_after(after.now), not is_filled(before, picks, cutoff)
  claim after.tasks_backlog(cutoff) <= before.tasks_backlog(cutoff.for_last_slot(before.now))

  (now, entries) = (before.now, before.tasks.entry_list())
  prove every id, task in before.tasks {
    picks.has(id) or task.window.release > now or not cutoff.includes_next(task)
  } by {
    prove every pick in picks { cutoff.includes_next(before.tasks[pick]) } by {
      cutoff_follows_ranks(pick, before.tasks[pick], id, task, cutoff)
    }
  }

  prove every i, entry in entries {
    task_ticks(after.tasks.entry_list()[i].value, now + 1, cutoff)
      <= task_ticks(entry.value, now, cutoff.for_last_slot(now))
  } by {
    backlog_clears(
      entry.value,
      after.tasks.entry_list()[i].value,
      now,
      picks.has(entry.key),
      cutoff,
    )
  }
}

proof fn shares_move_on(after: Books, before: Books, cutoff: Cutoff) {
  require after.now == before.now + 1, cutoff.is_after(after.now)
  require after.held == before.held.filter(entry => entry.key.0 > after.now)
  claim after.shares_backlog(cutoff) <= before.shares_backlog(cutoff) + total(before.held)
  claim after.shares_backlog(cutoff) <= before.shares_backlog(cutoff.for_last_slot(before.now))

  now = before.now
  prove every entry in before.held {
    held_ticks(entry, now + 1, cutoff) <= held_ticks(entry, now, cutoff) + ticks(entry.value)
      and held_ticks(entry, now + 1, cutoff) <= held_ticks(entry, now, cutoff.for_last_slot(now))
  } by {
    // Both bounds hold for each share by itself.
    held_backlog_moves_on(entry.value, entry.key.0, now, cutoff)
  }
}

proof fn freeing_keeps_backlog(held: [Held], now: Int, cutoff: Cutoff) {
  claim held.filter(entry => entry.key.0 > now).sum(entry => held_ticks(entry, now, cutoff))
    == held.sum(entry => held_ticks(entry, now, cutoff))
}

pub proof fn join_stays_on_track(after: Books, before: Books, id: TaskId, task: Task) {
  require before.is_sound(), task.begins(task.rate, before.now)
  require after.now == before.now, after.held == before.held
  require after.tasks.entry_list()
    == before.tasks.entry_list() + [MapEntry { key: id, value: task }]
  claim after.is_on_track()

  prove every cutoff: Cutoff {
    if cutoff.is_after(after.now) {
      after.tasks_backlog(cutoff) + after.shares_backlog(cutoff) <= 0
    }
  } by {
    // The new task adds nothing to the total.
    joins_without_backlog(task, cutoff)
  }
}

pub proof fn changes_stay_on_track(after: Books, before: Books) {
  require before.is_on_track(), after.now == before.now, after.held == before.held
  require keeps_order(after.tasks, before.tasks)
  require every id, was in before.tasks {
    was.is_even_at(before.now)
      and after.tasks.get(id) is some(task)
      and is_same_or_restarted(was, task, before.now)
  }

  claim after.is_on_track()

  (now, entries) = (before.now, before.tasks.entry_list())
  prove every cutoff: Cutoff {
    if cutoff.is_after(now) {
      after.tasks_backlog(cutoff) + after.shares_backlog(cutoff) <= 0
    }
  } by {
    prove every i, entry in entries {
      task_ticks(after.tasks.entry_list()[i].value, now, cutoff)
        <= task_ticks(entry.value, now, cutoff)
    } by {
      changes_without_backlog(entry.value, after.tasks.entry_list()[i].value, now, cutoff)
    }
  }
}

// `held` is the shares that are held back, with the departing task's, before any is freed.
pub proof fn departure_stays_on_track(after: Books, before: Books, held: [Held], share: Held) {
  require before.is_sound(), after.now == before.now
  require before.tasks.get(share.key.1) is some(task)
    and share.value == task.rate
    and share.key.0 == max(before.now, task.may_leave_at())
  require after.tasks.entry_list() == map_without_key(before.tasks.entry_list(), share.key.1)
  require is_permutation(held, before.held + [share])
  require after.held == held.filter(entry => entry.key.0 > after.now)
  claim after.is_on_track()

  (now, task) = (before.now, before.tasks[share.key.1])
  prove every cutoff: Cutoff {
    if cutoff.is_after(now) {
      after.tasks_backlog(cutoff) + after.shares_backlog(cutoff) <= 0
    }
  } by {
    leaves_without_backlog(task, now, cutoff)
    freeing_keeps_backlog(held, now, cutoff)
    permutation_sum(held, before.held + [share], entry => held_ticks(entry, now, cutoff))
    map_sum_without(
      before.tasks.entry_list(),
      share.key.1,
      entry => task_ticks(entry.value, now, cutoff),
    )
    prove after.tasks_backlog(cutoff)
      == before.tasks_backlog(cutoff) - task_ticks(task, now, cutoff)
    prove after.shares_backlog(cutoff)
      == before.shares_backlog(cutoff) + held_ticks(share, now, cutoff)
    prove held_ticks(share, now, cutoff) <= task_ticks(task, now, cutoff)
    prove before.tasks_backlog(cutoff) + before.shares_backlog(cutoff) <= 0
  }
}
