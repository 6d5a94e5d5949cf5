// How far slots and ids are counted, and how far ahead anything can be booked. These keep every
// slot's number within an Int.

import ./rate { max_period }

// Slots and ids are counted up to this.
pub const max_count = 1 << 56

// A task gives up room within a period, so none is freed later than this.
pub const max_freed_at = max_count + max_period

// A raise may wait for that room, and then for the end of its own period.
pub const max_start = max_freed_at + max_period

// Later than anything that can be booked.
pub const end_of_time = Int.max_value()

// At a slot or a new task every nanosecond, this would take two years.
pub fn out_of_numbers() -> never { panic("slots and ids are only counted up to 2^56") }

// Use this where the prover has to show that a count can't overflow. It doesn't try to for `+= 1`,
// which is then checked at run time, and `stet add` warns importers that the check could panic.
pub fn one_more(count: Size) -> Size {
  proved require count < max_count

  count + 1
}
