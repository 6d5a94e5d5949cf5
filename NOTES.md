# Notes

## Open questions about the spec
- **Does a departing task finish anything?** The spec doesn't say. Here it stops at once, and only its
  share lingers. A caller who wants it to have more slots removes it later.
- **Should a task that doesn't fit yet wait in a queue?** Here it's refused, and the refusal says from
  which slot it would fit. That room isn't reserved for it.
- **The spec promises even progress only for a fixed set.** Here it's also kept while tasks come and
  go, with each task's share counted from the slot at which it joined.

## Rules that must always hold
1. My task is never a whole slot behind its exact share, or a whole slot ahead of it.
2. My task never runs on two workers in one slot.
3. My task is accepted exactly when its rate fits the workers. Nothing is rounded, either way.
4. Other tasks' coming and going never makes mine late: a departing task's share is held back until
   reusing it is safe.
5. Each slot goes to the tasks that the PD2 rule picks.
6. My task moves to another worker only if its own is taken by a task that ran there more recently.
