// A helper for tests that don't look at what each step returns.

import pfair { Scheduler }

pub fn run_until(edit scheduler: Scheduler, slot: Int) {
  while scheduler.now() < slot { _ = scheduler.step() }
}
