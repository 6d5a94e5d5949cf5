# Notes

## Rules that must always hold
1. My task is never a whole slot behind its exact share, or a whole slot ahead of it, whenever it joins,
   and however often rates or the number of workers change. Its share is the sum, over every slot since
   it joined, of the rate that it had in that slot. Other tasks' coming and going never makes it late,
   because a departing task's share is held back until reusing it is safe.
2. My task never runs on two workers in one slot.
3. A new task, or a number of workers, is accepted exactly when it overbooks no slot, now or later,
   counting the changes that are waiting and the shares that are held back. Nothing is rounded, either
   way, and a refusal changes nothing. A scheduler with no tasks holds nothing back, so it accepts any
   set of rates that fits its workers, and no more, whatever ran on it before.
4. Each slot goes to the tasks that the PD2 rule picks.
5. My task is never given a worker that has gone. It leaves its own only if that one has gone, or is
   taken by a task that ran there more recently, so setting the number of workers takes no task off a
   worker that remains. If there has always been a worker for each task, it only moves when its own
   has gone.
6. My change of rate is given my task's first period end, now or later, that overbooks no slot. It's
   refused only if there's none or the task is gone, and a refusal changes nothing. Once accepted, it
   takes effect at exactly that slot, whatever other tasks do and however the number of workers
   changes, unless I replace or cancel it, or remove its task.

## Other rules that a user would notice
- When deadlines tie, PD2 prefers a window that overlaps the next one. If both do, it prefers the later
  *group deadline*, which only a rate of 1/2 or more has: if the task ran the piece in its last slot, and
  then ran in every slot, that's when it would first no longer be behind.
- A new task, or one whose worker is taken, gets the lowest-numbered worker that's no other task's, or
  failing that the lowest-numbered one that's left in this slot. That's its worker from then on.
- A departing share is held back while any task remains, even one that has never run. At a rate of 1/2
  or more, that's until the group deadline of the last piece that its task ran. Otherwise it's until that
  piece's deadline, or one slot later if its window overlaps the next. Only the pieces that were run at
  the present rate count, so if there are none, the share is free at once.
- From the slot of a change, a task's windows are those of one that joined then. `task(id)` shows the
  window that its next piece will have, even if that comes after the change.
- A request that would replace a waiting cut is refused if another task has been promised that room,
  even if the new rate would fit later on, since the task would keep its old rate until then.
- A `NoRoom` prints as "there would be too few workers until slot N", or if it has no `fits_at`, as
  "there would be too few workers, and waiting won't help".
- A `TaskId` names the same task in a later copy of its scheduler.
- A scheduler's memory and each step's time grow with the number of workers, even idle ones. A
  worker's memory is kept for reuse when it goes.
- A change or a departing share can be given a slot beyond 2^56, though no scheduler can step that far.
