// Takes each slot's picks as letters, and returns each slot's workers as letters, with . for idle.
fn placements(workers: Size, slots: [Str]) -> List<Text> {
  var ids = [TaskId.first()] + List<TaskId>(), seating = Seating(workers), rows = List<Text>()
  for i in 0..25 { ids.push(ids[i].next()) }
  for slot, letters in slots {
    placed = seating.place(letters.bytes.map(letter => ids[letter - 'a']), slot)
    rows.push(placed.map(id => letter_of(id)).join(""))
  }

  rows
}

fn letter_of(id: TaskId?) -> Text {
  if id is some(known) { "{Char(u8(known.number) + 'a')}" } else { "." }
}

test "a task that keeps running stays on its worker, however the picks are ordered" {
  expect placements(3, ["abc", "cba", "c"]) == ["abc", "abc", "..c"]
}

test "a task goes back to its worker after a pause, and a new one doesn't take it first" {
  expect placements(2, ["ab", "", "ca"]) == ["ab", "..", "ac"]
}

test "a new task gets the lowest vacant worker, or else the lowest free one" {
  expect placements(3, ["a", "b", "cd", "de"]) == ["a..", ".b.", "d.c", "de."]
}

test "a task that has to move takes a worker that a removed task has left vacant" {
  var seating = Seating(3)
  a = TaskId.first()
  (b, c, d) = (a.next(), a.next().next(), a.next().next().next())
  _ = seating.place([a, b, c], 0)
  expect seating.place([d], 1) == [some(d), none, none]
  seating.forget(c)
  expect seating.place([a, d], 2) == [some(d), none, some(a)]
}

test "of two tasks that want one worker, the one that ran there last gets it" {
  expect placements(2, ["ax", "b", each("ab", "ba")]) == ["ax", "b.", "ba"]
  expect placements(2, ["ax", "b", "", each("ab", "ba")]) == ["ax", "b.", "..", "ba"]
}

test "a task that has to move doesn't push a third one off its worker" {
  expect placements(3, ["acx", "b", "abc"]) == ["acx", "b..", "bca"]
}

test "a task that has moved stays on its new worker" {
  expect placements(2, ["ax", "b", "ab", "a"]) == ["ax", "b.", "ba", ".a"]
}
