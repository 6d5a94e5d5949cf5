# pfair
A scheduler for recurring work that has to advance steadily on a few identical workers. Give each
task a rate, such as 3 slots in every 7, and ask it once a slot what each worker should run. Rates
can add up to exactly the number of workers, and every task stays less than one slot from its exact
share.

Add it to your project with `stet add PATH/TO/THIS/FOLDER you/pfair`, and then:

```stet
import you/pfair { Rate, Scheduler }

fn main() {
  var scheduler = Scheduler(workers: 2)
  video = scheduler.add(Rate(5, 7))
  _ = scheduler.add(Rate(3, 7))
  _ = scheduler.add(Rate(6, 7))

  for slot in 0..7 {
    for worker, task in scheduler.step() {
      if task is some(id) { Console.print("slot {slot}: worker {worker} runs {id}") }
    }
  }

  if scheduler.remove(video) is some(slot) { Console.print("its share is free from slot {slot}") }
}
```

| Call | What it does |
|-|-|
| `Rate(slots, period)` | Makes a rate. It fails with a `RateError` unless 1 ≤ slots ≤ period ≤ 10^18. |
| `Scheduler(workers)` | Makes a scheduler with no tasks, at slot 0. |
| `add(rate)` | Starts a task now, and returns its `TaskId`. If the rate would overbook any slot, now or later, it fails with `NoRoom`, whose `fits_at` is the slot from which it would fit, or none if waiting won't help. That room isn't reserved for it. |
| `step()` | Fills one slot. It returns each worker's task, or none for a worker that's idle. |
| `change_rate(id, rate)` | Gives a task a new rate, and returns the slot from which that applies. It fails with a `ChangeError`, which is `:no_room` or `:task_gone`, and then changes nothing. |
| `remove(id)` | Stops a task at once, drops any change that it has waiting, and returns the slot from which its share can be reused. It returns none if the task is already gone. |
| `set_workers(workers)` | Sets the number of workers at once. If that would overbook any slot, now or later, it fails with `NoRoom` as `add` does, and changes nothing. |
| `task(id)` | Returns a task's present `rate`, `joined_at` and `runs`, and any waiting `change`, which has a `rate` and a `starts_at`. Its `window` is the one that its next piece will have, even if that comes after the change. |
| `now()`, `workers()` | Return the slot that the next `step` fills, and the number of workers. |

A `NoRoom` prints as "there would be too few workers until slot N", or if it has no `fits_at`, as "there
would be too few workers, and waiting won't help".

The package runs nothing itself and reads no clock, so a slot is as long as you like.
demo/main.stet shows a task that waits for a departing one's share.

Removing the last task frees every share at once, and returns the current slot. So the slot that an
earlier `remove` returned is the latest from which its share is free, and only the last task's removal
brings it forward. The count of slots goes on and no id is reused, but otherwise the scheduler then
answers as a new one would.

**Only use a `TaskId` with the scheduler that gave it out.** An id from another scheduler isn't refused.
It's taken for this scheduler's task of the same number, so `remove` would stop that task.

## Changing a rate
To move time from one task to another, ask for the cut first, so that the raise can count on its room:

```stet
import you/pfair { Rate, Scheduler }

fn main() {
  var scheduler = Scheduler(workers: 1)
  video = scheduler.add(Rate(3, 4))
  backup = scheduler.add(Rate(1, 4))
  _ = scheduler.step()

  cut_at = scheduler.change_rate(video, Rate(1, 4))
  raised_at = scheduler.change_rate(backup, Rate(3, 4))
  Console.print("video slows at slot {cut_at}, and backup speeds up at {raised_at}")  // Both are 4.
}
```

A task's *period ends* are the slot at which its present rate began, and each whole period after it,
with the rate in lowest terms. At those slots it has had exactly its share. A change takes effect at
the first of them, now or later, that overbooks no slot, counting the other changes that are waiting and
the shares that are held back. If there's none, it's refused. No further call is needed, and the task
keeps its id, its worker, its place in ties, its `joined_at` and its `runs`.

**A change can wait a whole period even when there's room.** A task at 1/1000 or 999/1000 that has just
begun a period keeps that rate for the rest of those 1,000 slots. A raise may wait longer, for its room.

- A task has one waiting change at most. Another request is judged as if that one weren't there, and
  replaces it if it's accepted.
- Asking for the present rate cancels a waiting change, and returns the current slot. That's refused
  if another task has been promised the room.
- Calls about other tasks never move a waiting change, even if they make room sooner. Asking again may.

## Changing the number of workers
`set_workers` takes any number that a new scheduler would, including zero. It applies at once: the next
`step` has that many items, and new tasks and changes of rate are judged against it. The count of slots
goes on, and every task keeps its id, its place in ties and all that `task(id)` shows.

```stet
import you/pfair { Rate, Scheduler }

fn main() {
  var scheduler = Scheduler(workers: 1)
  _ = scheduler.add(Rate(3, 4))
  scheduler.set_workers(2)
  burst = scheduler.add(Rate(3, 4))
  _ = scheduler.step()

  _ = scheduler.remove(burst)
  scheduler.set_workers(1) catch refusal {
    if refusal.fits_at is some(slot) { Console.print("ask again at slot {slot}") }  // It's 4.
  }
}
```

- Added workers get the next numbers. When the number is lowered, the highest-numbered ones go, and the
  others keep their numbers and their tasks.
- A task whose worker has gone has none, even if one with that number is added again. When it next runs,
  it's given one as a new task is.
- Adding workers is never refused. It doesn't spread out tasks that share a worker, or bring a waiting
  change forward.

**Only stop a worker once the call has succeeded.** A lower number can be refused even though the
present rates fit it, since it also has to cover the shares that are held back and the raises that are
waiting. The refusal's `fits_at` is the slot from which it would do, or none if waiting won't help.
Nothing is booked for that slot, so ask again then.

## How it works
A task's work is cut into pieces of one slot. Each has a window, from the first slot in which running
it wouldn't put the task a whole slot ahead, to the deadline at which it would be a whole slot behind.
A piece never runs before its window, even if a worker is idle.
The PD2 rule runs the released pieces with the earliest deadlines. On a tie it prefers a window that
overlaps the next one. If both do, it prefers the later *group deadline*, which is how far a delay would
ripple through a task whose rate is 1/2 or more: if it ran the piece in its last slot, and then ran in
every slot, that's when it would first no longer be behind.

A departing task may have run early, at the others' expense, so its share is held back while any task
remains, even one that has never run. At a rate of 1/2 or more, that's until the group deadline of the
last piece that it ran. Otherwise it's until that piece's deadline, or one slot later if its window
overlaps the next. At a rate near 0 or 1 that can be a whole period. Only the task's present rate
counts, and the pieces that it has run at that rate.

Room is judged by estimates that know how far out they can be, and by exact fractions whenever those
are too close to tell. The changes that are waiting and the shares that are held back are kept in a
tree, so no call has to go through them one by one.

## What calls cost
On average a step took about 0.5 µs with 21 tasks on 4 workers, and 4.5 µs with 105,000 on 8
(test/scale.stet). A step handles all that's due in its slot. Releasing 100,000 pieces at once took 18 ms.
Freeing as many shares, or starting as many changes, took up to 40 ms, even with as many different periods.

With 100,000 tasks and as many changes or shares waiting, an `add` took under 1 µs, accepted or not. A
`remove` or a `change_rate` took about 1 µs, or up to 10 µs when those slots were scattered over 86 million.
None of that depends on how many periods there are, or on the order of the calls.

**A call costs more if it would leave some slot within a hair of full,** as a task that just fits does, since
the rates then have to be added up exactly. A hair is about 10^-27 of a worker for each rate that has been
taken or freed since the scheduler was last empty. The cost depends on how many different periods there
are. Here a cut and a raise that takes all its room were made among 50,000 tasks, leaving them just full:

| Periods | Once all that's waiting has come | In an earlier slot, with periods of up to 10 digits | The same, with 18 digits |
|-|-|-|-|
| 30 | 10 µs | 60 µs | 0.1 ms |
| 300 | 15 µs | 150 µs | 0.6 ms |
| 1,000 | 17 µs | 450 µs | 3 ms |

A slot that's just full before anything that's waiting has come is as quick as one after it all.

**With thousands of different periods, such a call can take seconds.** The first one adds up every period
that has come or gone since the last, and later ones reuse its sums:
- Adding the task that just filled the workers took 70 ms with 20,000 periods of 18 digits, and 0.3 s with
  100,000 of 12 digits.
- A refusal whose task would just fit before the last held share is freed took 0.5 s with those 20,000
  periods. With 100,000 unrelated periods of 8 digits it took 4.4 s, and 60 ms when it was asked again.

`set_workers` does no work if the number is the same. Otherwise:
- Raising it doesn't go through the tasks, changes or shares. Adding 8 workers to 105,000 tasks took
  about 10 µs, and adding a million took 1 ms. A worker takes 8 bytes, which are kept for reuse when it goes.
- Lowering it goes through every task that has run, which took 1 ms for 105,000. So let several
  workers go in one call.
- A lower number is first judged as a new task is, and at the same cost, whether or not it's accepted.

## How sure you can be
**Proved,** for any rates, any number of workers, and any series of calls:
- No task is ever a whole slot behind its exact share, or a whole slot ahead, whichever other tasks
  come and go, and however often rates or the number of workers change. That share is the sum of the
  rates that it had in each slot since it joined. The runs that are counted are just the ones that `step`
  returned. This includes a proof that PD2 is optimal and that departures and changes are safe, which
  optimality.stet explains.
- No task runs on two workers in one slot.
- No slot is overbooked: the rates that the tasks will have in it, and the shares that will still be
  held back, add up to no more than the workers. A task is accepted exactly when that stays true. A
  refusal's `fits_at` is the first slot from which the task would fit, if only steps followed.
- A change of rate is given its task's first period end that overbooks no slot. A cancellation applies
  at once. Either is refused only if it would have to overbook a slot, or its task is gone, and the error
  says which.
- An accepted change takes effect at just the slot that was returned, unless it's replaced or cancelled,
  or its task is removed. The task keeps its id, worker, `joined_at` and `runs`, and its windows from
  then on are those of a task that joined at that slot.
- `set_workers` accepts a number exactly when it overbooks no slot, and a refusal's `fits_at` is the first
  slot from which that many would be enough. The call changes no task's progress, window or waiting
  change, and no share that's held back. Asking for the present number changes nothing.
- A step has an item for each present worker and no others, so it gives no task to one that has gone.
  `set_workers` takes no task off a worker that remains, and leaves one whose worker has gone with none.
- While any task remains, a departing task's share is held back until just the slot that's described
  above, which is the one that `remove` returns. By then the task is no longer ahead of its share.
- Removing the last task returns the current slot. A scheduler with no tasks holds no share back, so
  it accepts any set of rates that fits its workers, and no more, whatever ran on it before.
- Releases, deadlines, overlaps and group deadlines are the ones described above. A released task
  sits out only if every worker has a task that PD2 ranks higher, or ranks the same and joined first.
- While its worker remains, a task that runs in two slots in a row stays on it. After a pause it goes
  back to that worker, unless the worker is given to a task that ran there more recently.
- A new or displaced task gets a worker that's no other task's, if one is left. So if there have never
  been more tasks than workers, a task only moves when its worker has gone.
- A refused `add`, `change_rate` or `set_workers` changes no task, worker or held share, and no slot's
  room. It only keeps the sums that it worked out. Adding, changing or removing a task doesn't change
  another's progress or waiting change, and no id is given out twice.
- `add`, `change_rate`, `remove`, `set_workers` and `step` always end. The package's own code can only
  panic in one place, and only once 2^56 slots or ids have been used.

**Where the proofs stop:** they don't cover running out of memory or stack, or a panic inside Stet's
maps and big integers, such as at a map's limit of 2^32 - 1 tasks. A negative number of workers isn't
refused: it panics in the code that passes it.

`stet add` reports two calls of `panic`. One is for the limit of 2^56, and the other isn't in this
package's source. It also reports a loop that may not end, since it doesn't read the proof that it does,
and six guards. Those check the stack in recursive calls, which go about 120 deep at most.

**Checked on every step too:** that no task has fallen a whole slot behind. It's proved that this
check never fails.

**Only tested:** that a rate and the spare time are kept in lowest terms, which `RateError` a bad
rate gets, the words of a refusal, which of several equally good workers a task gets, and that an emptied
scheduler gives all the same answers as a new one. So is speed: test/speed.stet adds, changes and removes
up to 100,000 tasks in various orders, and fails if a run takes 10 s or a step takes half a second.

The tests also run every set that fills 1 to 3 workers with a common period of up to 9, random full
sets, and sets that miss a deadline without a tie-breaker or with a share that's freed too soon.
They compare each worker's task, windows, refusals, and the slots of departures and changes with a slow
model, on periods of up to 10^18 and up to 32 workers, and while workers come and go.
