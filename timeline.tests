import ./rate { Rate, max_period }

// One worker, of which 1/3 is spare until slot 4, 1/5 until slot 10, and 3/7 from then on.
fn timeline_with_dip() -> Timeline {
  var timeline = Timeline(1)
  timeline.add(Gain.taking(Rate(2, 3)))
  timeline.book(4, Gain.taking(Rate(2, 15)))
  timeline.book(10, Gain.freeing(Rate(8, 35)))
  timeline
}

// Returns the first slot from 0 with room for a rate, and then the same for about 10^-36 more.
fn room_from(slots: Int, period: Int, end: Int) -> (Int?, Int?) {
  var timeline = timeline_with_dip()
  loss = Gain.taking(Rate(slots, period))
  greater = [loss, Gain.freeing(Rate(1, max_period)), Gain.taking(Rate(1, max_period - 1))]
  (timeline.first_slot_with_room([loss], 0, end), timeline.first_slot_with_room(greater, 0, end))
}

test room_from {
  1, 3, 4   => (some(0), none)      // It just fits before the first gain.
  1, 5, 100 => (some(0), some(10))  // Between the gains.
  3, 7, 100 => (some(10), none)     // After the last.
  1, 2, 100 => (none, none)
  1, 6, 100 => (some(0), some(0))
}

test "the room that's left is the same once the gains have come" {
  var timeline = timeline_with_dip()
  now = each(3, 4, 9, 10, 11)
  timeline.settle_due(now)
  expect timeline.first_slot_with_room([Gain.taking(Rate(1, 5))], now, 100) == now
  expect timeline.first_slot_with_room([Gain.taking(Rate(3, 7))], now, 100) == max(now, 10)
}
