// Proves that PD2 meets every deadline if the rates fit, even while tasks come and go.
//
// The idea is that at every cutoff in the PD2 order, the tasks' backlogs add up to nothing or less.
// For any one cutoff, a slot goes one of two ways.
// - Every worker runs a piece that's within it. That takes as much off the total as the rates put
//   on.
// - Or else no piece within it is kept waiting. Then no task ends up with more backlog than it had
//   at another cutoff, `for_last_slot`, whose total was nothing or less too.
//
// A task that joins or leaves never adds to a total. And if more tasks were due in a slot than
// there are workers, the total for just their pieces would be above nothing.

import ./backlog {
  Cutoff, backlog, backlog_clears, backlog_follows_runs, cutoff_follows_ranks, due_piece_is_backlog,
  held_backlog, held_backlog_moves_on, joins_without_backlog, leaves_without_backlog,
}
import ./roster { are_most_urgent, counts_runs, due_count, keeps_order, load }
import ./shares { Held, total }
import ./task { Task, TaskId, are_distinct }
import ./ticks { becomes_whole, is_whole, stays_whole, tick_size, ticks }

// The parts of a scheduler that this proof is about.
pub spec data Books {
  now: Size,
  workers: Int,
  tasks: Map<TaskId, Task>,
  held: List<Held>,
  scale: Int,
}

pub spec fn Books.is_on_track(self) -> Bool {
  opaque

  every cutoff: Cutoff {
    if cutoff.is_after(@now) { @tasks_backlog(cutoff) + @shares_backlog(cutoff) <= 0 }
  }
}

pub spec fn Books.tasks_backlog(self, cutoff: Cutoff) -> Int {
  @tasks.entry_list().sum(entry => task_ticks(entry.value, @now, cutoff, @scale))
}

pub spec fn Books.shares_backlog(self, cutoff: Cutoff) -> Int {
  @held.sum(entry => held_ticks(entry, @now, cutoff, @scale))
}

pub spec fn task_ticks(task: Task, now: Int, cutoff: Cutoff, scale: Int) -> Int {
  backlog(task, now, cutoff) * tick_size(task.rate, scale)
}

pub spec fn held_ticks(entry: Held, now: Int, cutoff: Cutoff, scale: Int) -> Int {
  held_backlog(entry.value, entry.key.0, now, cutoff) * tick_size(entry.value, scale)
}

pub spec fn Books.is_sound(self) -> Bool {
  @scale > 0
    and (every _, task in @tasks { task.is_even_at(@now) and is_whole(task.rate, @scale) })
    and (every entry in @held { is_whole(entry.value, @scale) })
    and load(@tasks, @scale) + total(@held, @scale) <= @workers * @scale
    and @is_on_track()
}

// No more tasks have to run in the next slot than there are workers.
pub proof fn few_are_due(books: Books) {
  require books.is_sound()
  claim due_count(books.tasks, books.now) <= books.workers

  (now, scale, cutoff) = (books.now, books.scale, Cutoff.for_due(books.now))
  entries = books.tasks.entry_list()
  prove every entry in entries {
    scale * Int(entry.value.window.deadline <= now + 1)
      <= task_ticks(entry.value, now, cutoff, scale) + ticks(entry.value.rate, scale)
  } by {
    due_piece_is_backlog(entry.value, now)
  }

  prove every entry in books.held {
    0 <= held_ticks(entry, now, cutoff, scale) + ticks(entry.value, scale)
  }

  count_scales(entries, entry => entry.value.window.deadline <= now + 1, scale)
  prove scale * due_count(books.tasks, now)
    <= books.tasks_backlog(cutoff) + load(books.tasks, scale)
  prove 0 <= books.shares_backlog(cutoff) + total(books.held, scale)
}

proof fn count_scales<T: Exact>(items: [T], passes: fn(T) -> Bool, scale: Int) {
  claim items.sum(item => scale * Int(passes(item))) == scale * items.count(passes)
}

// Whether `after` is what PD2 makes of `before` in one slot.
pub spec fn is_slot_after(after: Books, before: Books, picks: [TaskId]) -> Bool {
  after.now == before.now + 1
    and after.scale == before.scale
    and after.held == before.held.filter(entry => entry.key.0 > after.now)
    and are_distinct(picks)
    and are_most_urgent(picks, before.tasks, before.now, before.workers)
    and counts_runs(after.tasks, before.tasks, picks)
    and keeps_order(after.tasks, before.tasks)
    and every _, task in after.tasks { task.is_even_at(after.now) }
}

pub proof fn slot_stays_on_track(after: Books, before: Books, picks: [TaskId]) {
  require before.is_sound(), is_slot_after(after, before, picks)
  claim after.is_on_track()

  prove every cutoff: Cutoff {
    if cutoff.is_after(after.now) {
      after.tasks_backlog(cutoff) + after.shares_backlog(cutoff) <= 0
    }
  } by {
    shares_move_on(after, before, cutoff)
    if is_filled(before, picks, cutoff) {
      // The total is no more than it was.
      filled_slot_pays(after, before, picks, cutoff)
    } else {
      // The total is no more than it was at the other cutoff.
      open_slot_clears(after, before, picks, cutoff)
    }
  }
}

// Whether every worker runs a piece that's within the cutoff.
spec fn is_filled(books: Books, picks: [TaskId], cutoff: Cutoff) -> Bool {
  picks.size == books.workers and every pick in picks {
    books.tasks.get(pick) is some(task) and cutoff.includes_next(task)
  }
}

proof fn filled_slot_pays(after: Books, before: Books, picks: [TaskId], cutoff: Cutoff) {
  require before.is_sound(), is_slot_after(after, before, picks)
  require cutoff.is_after(after.now), is_filled(before, picks, cutoff)
  claim after.tasks_backlog(cutoff)
    <= before.tasks_backlog(cutoff)
      + load(before.tasks, before.scale)
      - before.workers * before.scale

  (now, scale, entries) = (before.now, before.scale, before.tasks.entry_list())
  prove every i, entry in entries {
    task_ticks(after.tasks.entry_list()[i].value, now + 1, cutoff, scale)
      <= task_ticks(entry.value, now, cutoff, scale)
        + ticks(entry.value.rate, scale)
        - scale * Int(picks.has(entry.key))
  } by {
    backlog_follows_runs(
      entry.value,
      after.tasks.entry_list()[i].value,
      now,
      picks.has(entry.key),
      cutoff,
    )
  }

  count_scales(entries, entry => picks.has(entry.key), scale)
  roster.picks_are_counted(picks, before.tasks, entry => picks.has(entry.key))
  sums_compare(
    after.tasks.entry_list(),
    entries,
    entry => task_ticks(entry.value, now + 1, cutoff, scale),
    entry => task_ticks(entry.value, now, cutoff, scale)
      + ticks(entry.value.rate, scale)
      - scale * Int(picks.has(entry.key)),
  )
  prove after.tasks_backlog(cutoff)
    <= before.tasks_backlog(cutoff)
      + load(before.tasks, scale)
      - scale * entries.count(entry => picks.has(entry.key))
}

proof fn sums_compare<T: Exact>(a: [T], b: [T], f: fn(T) -> Int, g: fn(T) -> Int) {
  require a.size == b.size, every i in 0..a.size { f(a[i]) <= g(b[i]) }
  claim a.sum(f) <= b.sum(g)
}

proof fn open_slot_clears(after: Books, before: Books, picks: [TaskId], cutoff: Cutoff) {
  require before.is_sound(), is_slot_after(after, before, picks)
  require cutoff.is_after(after.now), not is_filled(before, picks, cutoff)
  claim after.tasks_backlog(cutoff) <= before.tasks_backlog(cutoff.for_last_slot(before.now))

  (now, scale, entries) = (before.now, before.scale, before.tasks.entry_list())
  prove every id, task in before.tasks {
    picks.has(id) or task.window.release > now or not cutoff.includes_next(task)
  } by {
    prove every pick in picks { cutoff.includes_next(before.tasks[pick]) } by {
      cutoff_follows_ranks(pick, before.tasks[pick], id, task, cutoff)
    }
  }

  prove every i, entry in entries {
    task_ticks(after.tasks.entry_list()[i].value, now + 1, cutoff, scale)
      <= task_ticks(entry.value, now, cutoff.for_last_slot(now), scale)
  } by {
    backlog_clears(
      entry.value,
      after.tasks.entry_list()[i].value,
      now,
      picks.has(entry.key),
      cutoff,
    )
  }
}

proof fn shares_move_on(after: Books, before: Books, cutoff: Cutoff) {
  require after.now == before.now + 1, after.scale == before.scale, cutoff.is_after(after.now)
  require after.held == before.held.filter(entry => entry.key.0 > after.now)
  require every entry in before.held { is_whole(entry.value, before.scale) }
  claim after.shares_backlog(cutoff)
    <= before.shares_backlog(cutoff) + total(before.held, before.scale)
  claim after.shares_backlog(cutoff) <= before.shares_backlog(cutoff.for_last_slot(before.now))

  (now, scale) = (before.now, before.scale)
  prove every entry in before.held {
    held_ticks(entry, now + 1, cutoff, scale)
        <= held_ticks(entry, now, cutoff, scale) + ticks(entry.value, scale)
      and held_ticks(entry, now + 1, cutoff, scale)
        <= held_ticks(entry, now, cutoff.for_last_slot(now), scale)
  } by {
    held_backlog_moves_on(entry.value, entry.key.0, now, cutoff)
  }
}

proof fn freeing_keeps_backlog(held: [Held], now: Int, cutoff: Cutoff, scale: Int) {
  claim held.filter(entry => entry.key.0 > now).sum(entry => held_ticks(entry, now, cutoff, scale))
    == held.sum(entry => held_ticks(entry, now, cutoff, scale))
}

pub proof fn join_stays_on_track(after: Books, before: Books, id: TaskId, task: Task) {
  require before.is_sound(), task.runs == 0, task.joined_at == before.now
  require after.now == before.now, after.held == before.held
  require after.scale == before.scale * task.rate.period
  require after.tasks.entry_list()
    == before.tasks.entry_list() + [MapEntry { key: id, value: task }]
  claim after.is_on_track()

  finer = Books { ..before, scale: after.scale }
  prove every cutoff: Cutoff {
    if cutoff.is_after(after.now) {
      after.tasks_backlog(cutoff) + after.shares_backlog(cutoff) <= 0
    }
  } by {
    // Finer ticks don't change the total's sign, and the new task adds nothing to it.
    joins_without_backlog(task, cutoff)
    backlog_scales(finer, before, task.rate.period, cutoff)
    prove before.tasks_backlog(cutoff) + before.shares_backlog(cutoff) <= 0
    prove finer.tasks_backlog(cutoff) + finer.shares_backlog(cutoff) <= 0
  }
}

proof fn backlog_scales(finer: Books, books: Books, factor: Int, cutoff: Cutoff) {
  require books.is_sound(),
    factor > 0,
    identical(finer, Books { ..books, scale: books.scale * factor })
  claim finer.tasks_backlog(cutoff) == factor * books.tasks_backlog(cutoff)
  claim finer.shares_backlog(cutoff) == factor * books.shares_backlog(cutoff)

  (now, scale) = (books.now, books.scale)
  prove every entry in books.tasks.entry_list() {
    task_ticks(entry.value, now, cutoff, finer.scale)
      == factor * task_ticks(entry.value, now, cutoff, scale)
  } by {
    stays_whole(entry.value.rate, scale, factor)
  }

  prove every entry in books.held {
    held_ticks(entry, now, cutoff, finer.scale) == factor * held_ticks(entry, now, cutoff, scale)
  } by {
    stays_whole(entry.value, scale, factor)
  }

  sum_scaled(
    books.tasks.entry_list(),
    factor,
    entry => task_ticks(entry.value, now, cutoff, scale),
    entry => task_ticks(entry.value, now, cutoff, finer.scale),
  )
  sum_scaled(
    books.held,
    factor,
    entry => held_ticks(entry, now, cutoff, scale),
    entry => held_ticks(entry, now, cutoff, finer.scale),
  )
}

// `held` is the shares that are held back, with the departing task's, before any is freed.
pub proof fn departure_stays_on_track(after: Books, before: Books, held: [Held], share: Held) {
  require before.is_sound(), after.now == before.now, after.scale == before.scale
  require before.tasks.get(share.key.1) is some(task)
    and share.value == task.rate
    and share.key.0 == max(before.now, task.may_leave_at())
  require after.tasks.entry_list() == map_without_key(before.tasks.entry_list(), share.key.1)
  require is_permutation(held, before.held + [share])
  require after.held == held.filter(entry => entry.key.0 > after.now)
  claim after.is_on_track()

  (now, scale, task) = (before.now, before.scale, before.tasks[share.key.1])
  prove every cutoff: Cutoff {
    if cutoff.is_after(now) {
      after.tasks_backlog(cutoff) + after.shares_backlog(cutoff) <= 0
    }
  } by {
    leaves_without_backlog(task, now, cutoff)
    freeing_keeps_backlog(held, now, cutoff, scale)
    permutation_sum(held, before.held + [share], entry => held_ticks(entry, now, cutoff, scale))
    map_sum_without(
      before.tasks.entry_list(),
      share.key.1,
      entry => task_ticks(entry.value, now, cutoff, scale),
    )
    prove after.tasks_backlog(cutoff)
      == before.tasks_backlog(cutoff) - task_ticks(task, now, cutoff, scale)
    prove after.shares_backlog(cutoff)
      == before.shares_backlog(cutoff) + held_ticks(share, now, cutoff, scale)
    prove held_ticks(share, now, cutoff, scale) <= task_ticks(task, now, cutoff, scale)
    prove before.tasks_backlog(cutoff) + before.shares_backlog(cutoff) <= 0
  }
}
