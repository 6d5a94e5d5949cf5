# Reviews

## 2027-01-08, at d200bf1
I found one bug, which is about speed. I saw no wrong answer.

### Bug: trading rates among 10,000 tasks on a busy scheduler takes two minutes
Input, with n = 5,000. The rates fill 92% of the workers, and no period has more than four digits.

```stet
var scheduler = Scheduler(3), pairs = List<(TaskId, TaskId)>()
for p in n..2 * n { pairs.push((scheduler.add(Rate(3, p)), scheduler.add(Rate(1, p)))) }
_ = scheduler.step()
for i, (giver, _) in pairs { _ = scheduler.change_rate(giver, Rate(1, n + i)) }
for i, (_, taker) in pairs { _ = scheduler.change_rate(taker, Rate(3, n + i)) }
```

- **Right:** the raises take seconds at most. This is the README's own way to move time between
  tasks, and each raise just takes the room that its partner gives up in the same slot. On 5 workers,
  the same calls return the same slots in 0.13 s.
- **Seen:** the raises took 121 s. They took 1.1 s for n = 1,000, 8 s for 2,000 and 61 s for 4,000,
  which grows with the cube of their number. The README warns of the square, and of "long, unrelated
  periods", but its examples of those have 18 digits.

### For the owner to decide
The README or the notes name each of these, but they could hurt a user.
1. **Rebalancing is slow even with one common period.** 50,000 tasks filled 2 workers, and a pair joined
   in each slot, at 7/100,000 and 1/100,000. When each pair traded rates, the raises took 156 s.
2. **Many different periods slow changes even with room to spare.** 100,000 tasks at 1/20,000 to
   1/119,999 used under 2 of 8 workers. Raising each a little took 38 s in all, or 0.4 ms each. The
   README's figure for 100,000 such raises is under 2 µs each.
3. **A task that ran once can keep a worker for a million slots.** On 2 workers, add 1/10 and
   999,999/1,000,000, step once, and remove the second. `set_workers(1)` is refused until slot 1,000,000,
   though the only task left needs a tenth of a worker.
4. **A change can wait as long on idle workers.** A lone task at 333,333/1,000,000 on 4 workers asked for
   1/2 after one step, and was given slot 1,000,000. A rate that's rounded from a decimal invites this.
5. **An id from another scheduler silently removes the wrong task.** With one task in each of two
   schedulers, `second.remove(id_from_first)` succeeded, and the second's own task was gone.
6. **A refused `set_workers` gives a new task's advice:** "the workers have no room for that rate unless a
   task is removed". The call has no rate, and slowing a task may do as well.
7. **A number of workers isn't checked.** `set_workers(-1)` panics in the caller, and
   `set_workers(1_000_000_000_000_000)` ends the program for lack of memory. Neither can be caught as a
   refusal.

### What else I tried
- I imported the package with `stet add`, and ran the README's three examples. They print what it says.
- I compared 1.2 million random calls, in 4,000 runs, with a separate model that uses exact fractions.
  They mixed every call, on 0 to 12 workers, with many ties, rates that fill the workers exactly, periods
  near 10^18, removed ids, and saved and restored copies. Every worker's task, window, returned slot and
  `fits_at` agreed, and no task drifted a slot.
- Growing one worker at a time to a million, with a task for each, took 0.35 s. Shrinking one at a time
  from 40,000 took 0.4 s. A million tasks that each left a share held back took 0.6 s.
