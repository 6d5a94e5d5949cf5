import ./rate { max_period }

fn first_windows(rate: Rate, count: Size) -> List<Window> {
  List.filled_by(count, runs => Window.after(rate, 0, runs))
}

test "the windows of 8/11 are the ones in the literature" {
  windows = first_windows(Rate(8, 11), 8)
  expect windows.map(w => w.release) == [0, 1, 2, 4, 5, 6, 8, 9]
  expect windows.map(w => w.deadline) == [2, 3, 5, 6, 7, 9, 10, 11]
  expect windows.map(w => w.overlaps_next) == [true, true, true, true, true, true, true, false]
  expect windows.filter_map(w => w.group_deadline) == [4, 4, 8, 8, 8, 11, 11, 11]
}

test "a late start moves the whole window" {
  expect Window.after(Rate(8, 11), 100, 2)
    == Window { release: 102, deadline: 105, overlaps_next: true, group_deadline: 108 }
}

// Runs the first piece in its last slot, and follows the pieces that are then left with no choice.
fn end_of_forced_run(windows: [Window]) -> Int {
  for i, window in windows {
    next = windows[i + 1]
    if next.release == window.deadline { return window.deadline }
    if next.deadline - next.release == 3 { return next.deadline - 1 }
  }

  panic("the last window of a period doesn't overlap the next")
}

fn check_group_deadlines(slots: Int, period: Int) {
  windows = first_windows(Rate(slots, period), 2 * slots + 1)
  for i in 0..2 * slots {
    expected: Int? = if 2 * slots >= period { end_of_forced_run(windows[i..]) } else { none }
    expect windows[i].group_deadline == expected
  }
}

test "a group deadline is where the forced run ends, for every period up to 40" {
  for period in 1..=40 {
    for slots in 1..=period { check_group_deadlines(slots, period) }
  }
}

test "a group deadline is where the forced run ends, for long periods and rates from about 1/2 up" {
  check_group_deadlines(each(499, 501, 667, 799, 983, 997, 999), 1000)
}

test "the longest period doesn't overflow, even after a long run" {
  runs = 1 << 55
  expect Window.after(Rate(max_period - 1, max_period), 0, runs)
    == Window { release: runs, deadline: runs + 2, overlaps_next: true, group_deadline: max_period }
  expect Window.after(Rate(1, max_period), runs, 1).deadline == runs + 2 * max_period
}
