// One worker, of which 9/20 is spare until slot 4, 1/5 until slot 10, and 2/5 from then on.
fn shares_with_dip() -> Shares {
  var shares = Shares(1)
  for rate in [Rate(1, 4), Rate(3, 10)] { shares.adjust_spare(Gain.taking(rate), now: 0) }
  shares.book(4, from: Rate(1, 4), to: Rate(1, 2))
  shares.book(10, from: Rate(3, 10), to: Rate(1, 10))
  shares
}

test "a rate has to fit in every slot from now on" {
  var shares = shares_with_dip()
  now = each(0, 3, 4, 9)
  shares.settle_due(now)
  expect shares.adjust_spare(Gain.taking(Rate(9, 20)), now) fails NoRoom { fits_at: none }
  expect shares.adjust_spare(Gain.taking(Rate(2, 5)), now) fails NoRoom { fits_at: some(10) }
  expect shares.adjust_spare(Gain.taking(Rate(1, 5)), now) succeeds
}

test "a refused rate fits at the slot that was given" {
  var shares = shares_with_dip()
  shares.settle_due(10)
  expect shares.adjust_spare(Gain.taking(Rate(2, 5)), now: 10) succeeds
}

test "a raise and a cut in one slot leave no gap between them, whichever is listed first" {
  (low, high) = each((1, 4), (3, 2))
  var shares = Shares(1)
  shares.adjust_spare(Gain.taking(Rate(5, 10)), now: 0)
  shares.book(10, from: Rate(low, 10), to: Rate(low + 1, 10))
  shares.book(10, from: Rate(high, 10), to: Rate(high - 1, 10))
  expect shares.adjust_spare(Gain.taking(Rate(1, 2)), now: 0) succeeds
}

test "an added worker's time is spare in every slot" {
  var shares = shares_with_dip()
  shares.adjust_spare(Gain.of_workers(1), now: 0)
  expect shares.adjust_spare(Gain.taking(Rate(1, 1)), now: 0) succeeds
  expect shares.adjust_spare(Gain.taking(Rate(2, 5)), now: 0) fails NoRoom { fits_at: some(10) }
}

test "a worker can only go once no later slot needs it" {
  var shares = shares_with_dip()
  shares.adjust_spare(Gain.of_workers(1), now: 0)
  shares.adjust_spare(Gain.taking(Rate(2, 5)), now: 0)
  expect shares.adjust_spare(Gain.of_workers(-2), now: 0) fails NoRoom { fits_at: none }
  expect shares.adjust_spare(Gain.of_workers(-1), now: 0) fails NoRoom { fits_at: some(10) }
  shares.settle_due(10)
  expect shares.adjust_spare(Gain.of_workers(-1), now: 10) succeeds
  expect shares.adjust_spare(Gain.taking(Rate(1, 1_000)), now: 10) fails NoRoom { fits_at: none }
}
