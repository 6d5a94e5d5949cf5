// The PD2 order, in which released pieces are given workers.

part proofs/rank

import ./task_id { TaskId }
import ./window { Window }

// The lowest rank runs first. Ranks are compared field by field, so the fields' order matters.
pub data Rank { deadline: Int, stands_alone: Bool, inverted_group_deadline: Int, id: TaskId }

pub Rank is Ordered

pub fn Rank.of(id: TaskId, window: Window) -> Rank {
  group_deadline = if window.overlaps_next { window.group_deadline else 0 } else { 0 }
  Rank {
    deadline: window.deadline,
    stands_alone: not window.overlaps_next,
    inverted_group_deadline: ~group_deadline,
    id,
  }
}

// The PD2 rule. The earlier deadline goes first. On a tie, a piece whose window overlaps the next
// goes first, and if both do, the one with the later group deadline.
pub spec fn goes_first(a: Window, b: Window) -> Bool {
  if a.deadline != b.deadline { return a.deadline < b.deadline }
  if not (a.overlaps_next and b.overlaps_next) { return a.overlaps_next }
  (a.group_deadline else 0) > (b.group_deadline else 0)
}
