# Notes

## Open questions about the spec
None.

## Rules that must always hold
1. My task is never a whole slot behind its exact share, or a whole slot ahead of it, even if it joins
   just after the scheduler was emptied. Its share is counted from the slot at which it joined.
2. My task never runs on two workers in one slot.
3. My task is accepted exactly when its rate fits the workers. Nothing is rounded, either way.
4. Other tasks' coming and going never makes mine late: a departing task's share is held back until
   reusing it is safe.
5. Each slot goes to the tasks that the PD2 rule picks.
6. My task moves to another worker only if its own is taken by a task that ran there more recently.
   If there has always been a worker for each task, it never moves.
7. A scheduler with no tasks accepts any set of rates that fits its workers, and no more, whatever ran
   on it before.

## Other rules that a user would notice
- Where PD2 has no preference, the task that joined first runs first.
- A task never runs before its piece is released, even if a worker is idle.
- A new task, or one whose worker is taken, gets the lowest-numbered worker that's no other task's, or
  failing that the lowest-numbered one that's left in this slot. That's its worker from then on.
- A task that's removed before it has ever run frees its share at once.
- To change a rate, remove the task and add another. No lag is carried over.
- A `TaskId` names the same task in a later copy of its scheduler.
- A scheduler may have no workers, and then refuses every task. Its memory and each step's time grow
  with the number of workers, even idle ones.
- Slots and ids are counted up to 2^56, and a call that would go past that panics.
