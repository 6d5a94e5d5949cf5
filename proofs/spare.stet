// Lemmas that restate the arithmetic on fractions in whole ticks.

part of spare

// Fractions compare as their ticks do.
proof fn compares_in_ticks(a: Int, b: Int, a_ticks: Int, c: Int, d: Int, c_ticks: Int, scale: Int) {
  require b > 0, d > 0, scale > 0, a * scale == a_ticks * b, c * scale == c_ticks * d
  claim (a * d >= c * b) == (a_ticks >= c_ticks)
}

// If a/b == c/d and c/d == e/f, then a/b == e/f.
proof fn cross_multiplies(a: Int, b: Int, c: Int, d: Int, e: Int, f: Int) {
  require d > 0, a * d == c * b, c * f == e * d
  claim a * f == e * b
}
