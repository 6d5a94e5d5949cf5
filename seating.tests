// Takes each slot's picks as letters, and returns each slot's workers as letters, with . for idle.
fn placements(workers: Size, slots: [Str]) -> List<Text> {
  var ids = [TaskId.first()] + List<TaskId>(), seating = Seating(workers), rows = List<Text>()
  for i in 0..25 { ids.push(ids[i].next()) }
  for slot, letters in slots {
    placed = seating.place(letters.bytes.map(letter => ids[letter - 'a']), slot)
    rows.push(placed.map(id => letter_of(id)).join(""))
  }

  rows
}

fn letter_of(id: TaskId?) -> Text {
  if id is some(known) { "{Char(u8(known.number) + 'a')}" } else { "." }
}

test "a task that keeps running stays on its worker, however the picks are ordered" {
  expect placements(3, ["abc", "cba", "c"]) == ["abc", "abc", "..c"]
}

test "a task goes back to its worker after a pause, and a new one doesn't take it first" {
  expect placements(2, ["ab", "", "ca"]) == ["ab", "..", "ac"]
}

test "of two tasks that want one worker, the one that ran there last gets it" {
  expect placements(2, ["a", "b", each("ab", "ba")]) == ["a.", "b.", "ba"]
  expect placements(2, ["a", "b", "", each("ab", "ba")]) == ["a.", "b.", "..", "ba"]
}

test "a task that has to move doesn't push a third one off its worker" {
  expect placements(3, ["ac", "b", "abc"]) == ["ac.", "b..", "bca"]
}

test "a task that has moved stays on its new worker" {
  expect placements(2, ["a", "b", "ab", "a"]) == ["a.", "b.", "ba", ".a"]
}
