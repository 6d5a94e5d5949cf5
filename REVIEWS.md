# Reviews

## 2027-01-08, at d200bf1
I found one bug, which is about speed. I saw no wrong answer.

### Bug: trading rates among 10,000 tasks on a busy scheduler takes two minutes
Input, with n = 5,000. The rates fill 92% of the workers, and no period has more than four digits.

```stet
var scheduler = Scheduler(3), pairs = List<(TaskId, TaskId)>()
for p in n..2 * n { pairs.push((scheduler.add(Rate(3, p)), scheduler.add(Rate(1, p)))) }
_ = scheduler.step()
for i, (giver, _) in pairs { _ = scheduler.change_rate(giver, Rate(1, n + i)) }
for i, (_, taker) in pairs { _ = scheduler.change_rate(taker, Rate(3, n + i)) }
```

- **Right:** the raises take seconds at most. This is the README's own way to move time between
  tasks, and each raise just takes the room that its partner gives up in the same slot. On 5 workers,
  the same calls return the same slots in 0.13 s.
- **Seen:** the raises took 121 s. They took 1.1 s for n = 1,000, 8 s for 2,000 and 61 s for 4,000,
  which grows with the cube of their number. The README warns of the square, and of "long, unrelated
  periods", but its examples of those have 18 digits.

### For the owner to decide
The README or the notes name each of these, but they could hurt a user.
1. **Rebalancing is slow even with one common period.** 50,000 tasks filled 2 workers, and a pair joined
   in each slot, at 7/100,000 and 1/100,000. When each pair traded rates, the raises took 156 s.
2. **Many different periods slow changes even with room to spare.** 100,000 tasks at 1/20,000 to
   1/119,999 used under 2 of 8 workers. Raising each a little took 38 s in all, or 0.4 ms each. The
   README's figure for 100,000 such raises is under 2 µs each.
3. **A task that ran once can keep a worker for a million slots.** On 2 workers, add 1/10 and
   999,999/1,000,000, step once, and remove the second. `set_workers(1)` is refused until slot 1,000,000,
   though the only task left needs a tenth of a worker.
4. **A change can wait as long on idle workers.** A lone task at 333,333/1,000,000 on 4 workers asked for
   1/2 after one step, and was given slot 1,000,000. A rate that's rounded from a decimal invites this.
5. **An id from another scheduler silently removes the wrong task.** With one task in each of two
   schedulers, `second.remove(id_from_first)` succeeded, and the second's own task was gone.
6. **A refused `set_workers` gives a new task's advice:** "the workers have no room for that rate unless a
   task is removed". The call has no rate, and slowing a task may do as well.
7. **A number of workers isn't checked.** `set_workers(-1)` panics in the caller, and
   `set_workers(1_000_000_000_000_000)` ends the program for lack of memory. Neither can be caught as a
   refusal.

### What else I tried
- I imported the package with `stet add`, and ran the README's three examples. They print what it says.
- I compared 1.2 million random calls, in 4,000 runs, with a separate model that uses exact fractions.
  They mixed every call, on 0 to 12 workers, with many ties, rates that fill the workers exactly, periods
  near 10^18, removed ids, and saved and restored copies. Every worker's task, window, returned slot and
  `fits_at` agreed, and no task drifted a slot.
- Growing one worker at a time to a million, with a task for each, took 0.35 s. Shrinking one at a time
  from 40,000 took 0.4 s. A million tasks that each left a share held back took 0.6 s.

## 2027-01-08, a second review, at 859cda8
I found two more bugs, both about speed, and saw no wrong answer. The code is as the first review saw
it, so that one's bug is still open. The README says that these calls can be slower, but its figures
don't suggest minutes.

### Bug: one waiting raise makes adding 5,000 tasks take 100 seconds
Input, with n = 5,000. One batch ends, a task is given most of its room, and a smaller batch starts.
Every call is accepted, and no slot is more than 90% booked.

```stet
var scheduler = Scheduler(1), batch = List<TaskId>()
backup = scheduler.add(Rate(1, 2 * n))
for p in n..2 * n { batch.push(scheduler.add(Rate(1, p))) }
for _ in 0..n { _ = scheduler.step() }
for id in batch { _ = scheduler.remove(id) }
_ = scheduler.change_rate(backup, Rate(4, 5))
for _ in 0..n { _ = scheduler.add(Rate(1, 10 * n)) }
```

- **Right:** the last line takes seconds at most. With the last two lines swapped it takes 0.06 s, the
  raise gets the same slot, and the next 100,000 steps are the same.
- **Seen:** it took 101 s. It took 1.4 s for n = 1,000, 8 s for 2,000 and 54 s for 4,000.
- It doesn't need many periods. With n = 30,000 and the whole first batch at 1/45,000, it took 272 s,
  against 0.02 s with the lines swapped.
- The README gives this cost under "While many changes wait", and here only one does.

### Bug: on nearly idle workers, raising 40,000 tasks takes minutes, and so do the adds that follow
This is the first review's second point for the owner, but with these periods each raise costs nine times
as much, and new tasks pay too. A slot is a millisecond, and each task runs between once a minute and
once a day. Under 1% of the workers' time is ever booked. Input, with n = 40,000:

```stet
var scheduler = Scheduler(4), rng = random.new(1)
periods = List.filled_by(n, _ => 60_000 + rng.below(86_340_000))
ids = periods.map(p => scheduler.add(Rate(1, p)))
_ = scheduler.step()
for i, id in ids { _ = scheduler.change_rate(id, Rate(2, periods[i])) }
for _ in 0..n { _ = scheduler.add(Rate(1, 3_600_000)) }
```

- **Right:** seconds, since room is never in doubt. Adding the first 40,000 takes 5 s. If their rates are
  halved and not doubled, the changes take 0.07 s, and the last line takes 9 s.
- **Seen:** the raises took 140 s, and the last line took another 146 s. For n = 10,000 they took 14 s
  and 19 s.

### For the owner to decide
The first five follow from what the README or the notes say, but they could hurt a user.
1. **A task can change worker on every run, where none need ever move.** On 2 workers, add A at 3/5, and
   B, C and D at 2/5. The steps repeat [A, B], [C, D], [A, B], [A, C], [idle, D], so C moved 239 times in
   240 runs. The same picks fit with A and D on one worker, and B and C on the other. The spec says "on
   the same worker where possible", which only holds one slot at a time.
2. **Added workers can stay unused for good.** Four tasks at 1/4 each ran once on one worker. After
   `set_workers(4)`, worker 0 did all the work of the next 1,000 slots.
3. **A distant raise shuts out new tasks now.** On one worker, a lone task at 1/1,000,000 stepped once and
   asked for 1/1. A task of 1/1,000 was then refused with no `fits_at`, though the worker has nothing to
   do for the next 999,999 slots.
4. **One step can stall for 8 s.** That step freed 100,000 shares with periods of 100,001 to 200,000. The
   README's figure for freeing as many is 26 ms.
5. **Plain adds slow down with everyday periods.** With the second bug's periods and nothing waiting,
   10,000 took 0.3 s, and 100,000 took 27 s.
6. **A scheduler can't be saved for a restart.** An importer can't write a `Scheduler` or a `TaskId` as
   JSON, or make an id from its number. The spec doesn't ask for it, and the README doesn't mention it.

### What else I tried
- I ran all 9,551 lists of three or four rates that fit 2 workers, with periods up to 6, for 600 slots
  each. No slot moved more tasks than it had to, given where they last ran.
- 20,000 random rounds of every call, some with periods near 10^18, gave the same answers natively, as
  JavaScript and as Wasm.
- Five concurrent callers shared one scheduler through a port, and joined, stepped and left. Each was
  within a slot of its share whenever it left.
- An importer can't forge or edit an id, forge a rate, or read a scheduler's fields. `stet prove deps`
  passes in an importer's project.
- Zero, negative and extreme terms get the right `RateError`. 1/2, 1/3, 1/7, 1/43 and so on fill a worker
  exactly, and an excess of 10^-26 is refused. A change can be booked for slot 2 × 10^18 - 2.
- In 4 million slots of random adds, removals, changes and resizes, the calls didn't slow down, and
  memory stayed under 15 MB. 150,000 tied tasks on 100,000 workers took 31 ms a step.
