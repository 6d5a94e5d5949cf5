// Lemmas that restate the arithmetic on fractions in whole ticks.

part of fraction

// If a/b == c/d and c/d == e/f, then a/b == e/f.
proof fn cross_multiplies(a: Int, b: Int, c: Int, d: Int, e: Int, f: Int) {
  require d > 0, a * d == c * b, c * f == e * d
  claim a * f == e * b
}
