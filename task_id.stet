// The names that a scheduler gives its tasks.

import ./limits { max_count, out_of_numbers }

// Names a task in the scheduler that gave it out, which never gives out the same id again. A task
// that joined earlier has a lower id.
pub type TaskId { pub readonly number: Size }

pub TaskId is Equal, Ordered

pub TaskId is Shown {
  fn text(self) -> Text { "task {@number}" }
}

internal fn TaskId.first() -> TaskId { TaskId { number: 0 } }

internal fn TaskId.next(self) -> TaskId {
  if @number == max_count { out_of_numbers() }
  TaskId { number: @number + 1 }
}

pub spec fn are_distinct(ids: [TaskId]) -> Bool {
  every i in 0..ids.size {
    every j in 0..i { ids[i] != ids[j] }
  }
}
