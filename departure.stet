// When a task that leaves can give up its share.

part of task

// The departure rule. It's when the task would have caught up, had it run its latest piece in that
// piece's last slot. For one that hasn't run at its present rate, it's when that rate began.
pub spec fn Task.may_leave_at(self) -> Int { @rate_since + caught_up_after(@rate, @runs_at_rate) }

// Returns the time until which the task's share has to be held back if it stops running. Its last
// run may have been early, and have put off others' work on the strength of the slots that it would
// sit out afterward. This is the rule of Srinivasan and Anderson's "Fair scheduling of dynamic task
// systems on multiprocessors". A piece that never ran delayed nobody, so it doesn't count.
internal fn Task.share_needed_until(self) -> Int {
  claim result == @may_leave_at()

  // By then its share has paid for every slot that it ran.
  claim @lag_at(result) >= 0

  if @runs_at_rate == 0 { return @rate_since }

  last = Window.after(@rate, @rate_since, @runs_at_rate - 1)
  last.group_deadline else if last.overlaps_next { last.deadline + 1 } else { last.deadline }
}
