// Takes each slot's picks as letters, and returns each slot's workers as letters, with . for idle.
fn placements(workers: Size, slots: [Str]) -> List<Text> {
  var ids = [TaskId.first()] + List<TaskId>(), seating = Seating(workers), rows = List<Text>()
  for i in 0..25 { ids.push(ids[i].next()) }
  for slot, letters in slots {
    placed = seating.place(letters.bytes.map(letter => ids[letter - 'a']), slot)
    rows.push(placed.map(id => letter_of(id)).join(""))
  }

  rows
}

fn letter_of(id: TaskId?) -> Text {
  if id is some(known) { "{Char(u8(known.number) + 'a')}" } else { "." }
}

test "a task that keeps running stays on its worker, however the picks are ordered" {
  expect placements(3, ["abc", "cba", "c"]) == ["abc", "abc", "..c"]
}

test "a task goes back to its worker after a pause, and a new one doesn't take it first" {
  expect placements(2, ["ab", "", "ca"]) == ["ab", "..", "ac"]
}

test "a new task gets the lowest vacant worker, or else the lowest free one" {
  expect placements(3, ["a", "b", "cd", "de"]) == ["a..", ".b.", "d.c", "de."]
}

test "a task that has to move takes a worker that a removed task has left vacant" {
  var seating = Seating(3)
  a = TaskId.first()
  (b, c, d) = (a.next(), a.next().next(), a.next().next().next())
  _ = seating.place([a, b, c], 0)
  expect seating.place([d], 1) == [some(d), none, none]
  seating.forget(c)
  expect seating.place([a, d], 2) == [some(d), none, some(a)]
}

test "of two tasks that want one worker, the one that ran there last gets it" {
  expect placements(2, ["ax", "b", each("ab", "ba")]) == ["ax", "b.", "ba"]
  expect placements(2, ["ax", "b", "", each("ab", "ba")]) == ["ax", "b.", "..", "ba"]
}

test "a task that has to move doesn't push a third one off its worker" {
  expect placements(3, ["acx", "b", "abc"]) == ["acx", "b..", "bca"]
}

test "a task that has moved stays on its new worker" {
  expect placements(2, ["ax", "b", "ab", "a"]) == ["ax", "b.", "ba", ".a"]
}

test "a task whose worker has gone is seated as a new one, even if that worker is back" {
  var seating = Seating(3)
  a = TaskId.first()
  (b, c) = (a.next(), a.next().next())
  _ = seating.place([a, b, c], 0)
  seating.forget(a)
  for workers in [2, 3] { seating.set_workers(workers) }
  expect seating.place([b, c], 1) == [some(c), some(b), none]
}

test "an added worker is vacant, even if one with its number had a task" {
  var seating = Seating(2)
  a = TaskId.first()
  (b, c) = (a.next(), a.next().next())
  _ = seating.place([a, b], 0)
  for workers in [1, 2] { seating.set_workers(workers) }
  seating.forget(b)
  expect seating.place([c], 1) == [none, some(c)]
}

test "tasks that share a worker both keep it when another is added" {
  var seating = Seating(1)
  (a, b) = (TaskId.first(), TaskId.first().next())
  for slot, id in [a, b] { _ = seating.place([id], slot) }
  seating.set_workers(2)
  expect seating.place([a], 2) == [some(a), none]
  expect seating.place([b], 3) == [some(b), none]
  expect seating.place([a, b], 4) == [some(b), some(a)]
}
