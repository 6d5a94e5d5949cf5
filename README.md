# pfair
This package schedules recurring work that has to advance steadily on a few identical workers. You give
each task a rate, such as 3 slots in every 7, and ask once a slot what each worker should run. The rates
can add up to exactly the number of workers, and every task still stays less than one slot from its exact
share. The package runs nothing itself and reads no clock, so a slot is as long as you like.

## An example
Add the package to your project with `stet add PATH/TO/THIS/FOLDER you/pfair`. Then put this program in
src/main.stet, and run it with `stet run`. Its three tasks fill two workers.

```stet
import you/pfair { Rate, Scheduler }

fn main() {
  var scheduler = Scheduler(workers: 2)
  video = scheduler.add(Rate(5, 7))
  audio = scheduler.add(Rate(3, 7))
  backup = scheduler.add(Rate(6, 7))
  names = Map.of_pairs([(video, "video"), (audio, "audio"), (backup, "backup")])

  for slot in 0..7 {
    running = scheduler.step().map(task => if task is some(id) { names[id] } else { "idle" })
    Console.print("slot {slot}: {running.join(", ")}")
  }
}
```

It prints what the two workers run in each slot:

```text
slot 0: backup, video
slot 1: backup, video
slot 2: backup, audio
slot 3: backup, video
slot 4: audio, video
slot 5: backup, video
slot 6: backup, audio
```

demo/main.stet is a longer example, in which a new task waits for a departing one's share.

## The calls
A slot is *overbooked* if the rates that the tasks will have in it, and the shares that are still held
back for departed tasks, add up to more than the workers. A call that would overbook any slot, now or
later, is refused and changes nothing.

| Call | What it does |
|-|-|
| `Rate(slots, period)` | Makes a rate, in lowest terms. It fails with a `RateError` unless 1 ≤ slots ≤ period ≤ 10^18. |
| `Scheduler(workers)` | Makes a scheduler with no tasks, at slot 0. It may have no workers. |
| `add(rate)` | Starts a task now and returns its `TaskId`, or fails with `NoRoom`. |
| `step()` | Fills one slot. It returns each worker's task, or none for a worker that's idle. |
| `change_rate(id, rate)` | Gives a task a new rate, and returns the slot from which that applies. It fails with a `ChangeError`, which is `:no_room` or `:task_gone`. |
| `remove(id)` | Stops a task at once, drops any change that it has waiting, and returns the slot from which its share can be reused. It returns none if the task is already gone. |
| `set_workers(workers)` | Sets the number of workers at once, or fails with `NoRoom`. |
| `task(id)` | Returns a task's present `rate`, `joined_at` and `runs`, the `window` of its next piece, and any waiting `change`, which has a `rate` and a `starts_at`. |
| `now()`, `workers()` | Return the slot that the next `step` fills, and the number of workers. |

A `NoRoom` has a `fits_at`, which is the slot from which the call would succeed, or none if waiting won't
help. That room isn't reserved for you, so ask again then.

**Only use a `TaskId` with the scheduler that gave it out.** An id from another scheduler isn't refused.
It's taken for this scheduler's task of the same number, so `remove` would stop that task.

### Which task runs where
A task's work is cut into pieces of one slot. Each piece has a window in which running it keeps the task
within a slot of its share, and it never runs sooner, even if a worker is idle. Each slot goes to the
pieces with the earliest deadlines, by the PD2 rule. Where that has no preference, the task that joined
first runs first. A task goes back to the worker that it last ran on, unless that one is given to a task
that ran there more recently.

### Removing a task
A departing task may have run early at the others' expense, so its share is held back until reusing it is
safe. **At a rate near 0 or 1, that can be a whole period.** Removing the last task frees every share at
once, and the scheduler then answers as a new one would, except that its slots and ids go on counting.

### Changing a rate
A task's *period ends* are the slot at which its present rate began, and each whole period after it. A
change takes effect by itself at the first of them, now or later, that overbooks no slot. The task keeps
its id, its worker, its place in ties, its `joined_at` and its `runs`.

**A change can wait a whole period even when there's room.** A task at 1/1000 that has just begun a period
keeps that rate for the rest of those 1,000 slots. A raise may wait longer for its room, and new tasks have
to leave that room for it in the meantime.

- To move time from one task to another, ask for the cut first, so that the raise can count on its room.
- A task has one waiting change at most. Another request is judged as if that one weren't there, and
  replaces it if it's accepted.
- Asking for the present rate cancels a waiting change, and returns the current slot. That's refused if
  another task has been promised the room.
- Calls about other tasks never move a waiting change, even if they make room sooner. Asking again may.

### Changing the number of workers
Adding workers is never refused, and they get the next numbers. It doesn't spread out tasks that share a
worker, or bring a waiting change forward. When you lower the number, the highest-numbered workers go, and
the others keep their tasks. A task whose worker has gone is next given one as a new task is, even if that
number is added again. Nothing else about any task changes.

**Only stop a worker once the call has succeeded.** A lower number can be refused even though the present
rates fit it, since it also has to cover the shares that are held back and the raises that are waiting.

## What calls cost
A step usually takes about 0.5 µs with 21 tasks, and under 5 µs with 100,000. It handles all that's due in
its slot, so freeing 100,000 shares at once can take 40 ms. Among 100,000 tasks, an `add` takes under 1 µs,
a `remove` or a `change_rate` takes 1 to 10 µs, and lowering the number of workers takes about 1 ms.

**A call costs more if it would leave some slot within a hair of full,** as a task that just fits does,
because the rates then have to be added up exactly. A hair is about 10^-27 of a worker for each rate that
has been taken or freed since the scheduler was last empty. With a few dozen different periods, such a call
takes 0.1 ms or less. With many more, there are two limits:
- The first such call may pay for adding up every period that has come or gone. With 100,000 different
  periods that took 0.3 s, and at worst over 4 s. Later calls reuse its sums.
- A long series of trades that each just fill a slot is slow among hundreds of long periods, if something
  else is booked for a later slot. With periods of 18 digits, 25,000 trades took 15 s among 300 periods,
  and 81 s among 1,000.

## What's proved, and what's only tested
These things are **proved** for any rates, any number of workers and any series of calls:
- No task is ever a whole slot behind its exact share, or a whole slot ahead. That share is the sum of the
  rates that it had in each slot since it joined.
- Each step follows the PD2 rule, and gives no task to two workers or to a worker that has gone.
- No slot is overbooked. A task or a number of workers is accepted exactly when that stays true, and a
  refusal's `fits_at` is the first slot from which it would.
- A change of rate takes effect at its task's first period end that overbooks no slot, unless it's replaced
  or cancelled, or the task is removed. It's refused only if there's no such slot or the task is gone.
  A cancellation applies at once, unless that would overbook a slot.
- A departing task's share is held back until just the slot that `remove` returns, unless the last task
  leaves sooner. A scheduler with no tasks holds nothing back.
- A task only moves if its worker has gone, or is given to a task that ran there more recently. If there
  has always been a worker for each task, it only moves when its worker has gone.
- A refused call changes no task, worker or room. Adding, changing or removing a task doesn't change
  another's progress or waiting change, and no id is given out twice.
- `add`, `change_rate`, `remove`, `set_workers` and `step` always end. The package's own code only panics
  once 2^56 slots or ids have been used.

The proofs don't cover running out of memory or stack, or a panic inside Stet's maps and big integers, such
as at a map's limit of 2^32 - 1 tasks. A negative number of workers isn't refused, but panics in the code
that passes it. `stet add` warns of two panics, six guards and a loop. Those are the limit of 2^56, a panic
in Stet's own library, checks of the stack in shallow recursive calls, and a loop that's proved to end.

Some things are **only tested**: that rates are kept in lowest terms, which `RateError` a bad rate gets, the
words of a refusal, which of several equally good workers a task gets, that an emptied scheduler gives all
the same answers as a new one, and speed. The tests also compare the scheduler's answers to random calls
with those of a slow, plain model.
