import sim
import tasks
import ./rate { max_period }

// Returns the numbers of the tasks that are picked in each of the first slots.
fn first_picks(workers: Size, rates: [Rate], slots: Size) -> List<List<Size>> {
  var roster = Roster(), picks = List<List<Size>>()
  for rate in rates { _ = roster.add(rate) }
  for _ in 0..slots { picks.push(roster.run_slot(workers).map(id => id.number)) }
  picks
}

test "a task doesn't run early, even with workers to spare" {
  expect first_picks(2, [Rate(3, 7)], 8) == [[0], [], [0], [], [0], [], [], [0]]
}

test "the earlier deadline goes first" {
  expect first_picks(1, [Rate(1, 3), Rate(1, 2)], 2) == [[1], [0]]
}

test "on a tie, a window that overlaps the next goes first" {
  expect first_picks(1, [Rate(1, 3), Rate(2, 5)], 1) == [[1]]
}

test "if both overlap, the later group deadline goes first" {
  expect first_picks(2, [Rate(2, 3), Rate(3, 4)], 1) == [[1, 0]]
}

test "if PD2 has no preference, the task that joined first goes first" {
  expect first_picks(1, [Rate(2, 5), Rate(3, 7)], 1) == [[0]]
  expect first_picks(1, [Rate(3, 7), Rate(2, 5)], 1) == [[0]]
}

test "an overloaded roster stops, and doesn't let a task drift" {
  sim.allow_panics(1)
  expect tasks.isolated(() => first_picks(1, [Rate(2, 3), Rate(2, 3)], 3)) fails _
}

test "the last slots are like any others, and the one after them is refused" {
  sim.allow_panics(1)
  var roster = Roster { now: max_count - 2 }
  rare = roster.add(Rate(1, max_period))
  busy = roster.add(Rate(max_period - 1, max_period))
  expect roster.run_slot(1) == [busy] and roster.run_slot(1) == [busy]
  expect roster.remove(rare)?.window.deadline == max_count - 2 + max_period
  expect roster.remove(busy)?.share_needed_until() == max_count - 2 + max_period
  expect tasks.isolated(() => {
    var last = copy roster
    last.run_slot(1)
  }) fails _
}

test "a task runs at its old rate until its change is due, and then as if it had just joined" {
  var roster = Roster(), slots = List<Int>()
  id = roster.add(Rate(1, 3))
  roster.set_change(id, RateChange { rate: Rate(2, 3), starts_at: 6 })
  for slot in 0..12 {
    expect roster.tasks[id].rate == if slot < 6 { Rate(1, 3) } else { Rate(2, 3) }
    if roster.run_slot(1) == [id] { slots.push(slot) }
    roster.start_due_changes()
  }

  expect slots == [0, 3, 6, 7, 9, 10]
  expect roster.tasks[id].runs == 6 and roster.tasks[id].joined_at == 0
}

test "a piece that comes after a change has the new rate's window, until the change is dropped" {
  var roster = Roster()
  id = roster.add(Rate(1, 3))
  _ = roster.run_slot(1)
  before = roster.tasks[id]
  roster.set_change(id, RateChange { rate: Rate(3, 4), starts_at: 3 })
  expect roster.tasks[id].window == Task(Rate(3, 4), 3).window
  roster.set_change(id, none)
  expect roster.tasks[id] == before and roster.changing.is_empty()
}

test "a removed task's change goes with it" {
  var roster = Roster()
  id = roster.add(Rate(1, 3))
  roster.set_change(id, RateChange { rate: Rate(1, 2), starts_at: 3 })
  _ = roster.remove(id)
  expect roster.changing.is_empty()
}
