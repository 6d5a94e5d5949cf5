// The stopwatch that scale.stet and speed.stet share.

// Does some work that makes so many calls, and prints how long they took.
pub fn measure<E>(title: Str, calls: Int, work: fn() fails E) fails E {
  start = Clock.monotonic()
  work()
  elapsed = Clock.monotonic() - start
  each_call = if calls > 1 { ", or {elapsed.micros() * 1000 / calls} ns each" } else { "" }
  Console.print("  {title}: {elapsed.micros()} µs{each_call}")
}
