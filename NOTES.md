# Notes

## Open questions about the spec
- Calls that are quick should stay so on workers that are exactly full, but adding tasks with thousands
  of different periods should be quick too. Both can't hold for the first call that leaves a slot within a
  hair of full, which has to make the exact sum that those adds put off. For now that one call pays: 0.3 s
  for 100,000 periods, and seconds at worst. Is that acceptable?

## Rules that must always hold
1. My task is never a whole slot behind its exact share, or a whole slot ahead of it, even if it joins
   just after the scheduler was emptied, and however often rates or the number of workers change. Its
   share is the sum, over every slot since it joined, of the rate that it had in that slot.
2. My task never runs on two workers in one slot.
3. My task is accepted exactly when its rate overbooks no slot, now or later. Nothing is rounded,
   either way.
4. Other tasks' coming and going never makes mine late: a departing task's share is held back until
   reusing it is safe.
5. Each slot goes to the tasks that the PD2 rule picks.
6. My task moves to another worker only if its own has gone, or is taken by a task that ran there more
   recently. If there has always been a worker for each task, it only moves when its own has gone.
7. A scheduler with no tasks accepts any set of rates that fits its workers, and no more, whatever ran
   on it before.
8. My change of rate is given my task's first period end, now or later, that overbooks no slot. It's
   refused only if there's none or the task is gone, and a refusal changes nothing.
9. An accepted change takes effect at exactly the slot that was returned, whatever other tasks do and
   however the number of workers changes, unless I replace or cancel it, or remove its task.
10. Lowering the number of workers is refused exactly when that would overbook a slot, now or later,
    counting the changes that are waiting and the shares that are held back. A refusal changes nothing.
    Any other number is accepted.
11. A step never gives a task to a worker that has gone.
12. Setting the number of workers takes no task off a worker that remains.

## Other rules that a user would notice
- Where PD2 has no preference, the task that joined first runs first.
- A task never runs before its piece is released, even if a worker is idle.
- A new task, or one whose worker is taken, gets the lowest-numbered worker that's no other task's, or
  failing that the lowest-numbered one that's left in this slot. That's its worker from then on.
- A task whose worker has gone has none, even if one with that number is added again. It next gets one
  as a new task does.
- A task that's removed before it has run at its present rate frees its share at once.
- A request that would replace a waiting cut is refused if another task has been promised that room,
  even if the new rate would fit later on, since the task would keep its old rate until then.
- A `TaskId` names the same task in a later copy of its scheduler.
- A scheduler may have no workers, and then refuses every task. Its memory and each step's time grow
  with the number of workers, even idle ones.
- Slots and ids are counted up to 2^56, and a call that would go past that panics. A change can be
  given a later slot than that, as a departing share can.
