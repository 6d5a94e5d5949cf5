// Lemmas that restate the arithmetic on fractions in whole ticks.

part of fraction

// If a/b == c/d and c/d == e/f, then a/b == e/f.
proof fn cross_multiplies(a: Int, b: Int, c: Int, d: Int, e: Int, f: Int) {
  require d > 0, a * d == c * b, c * f == e * d
  claim a * f == e * b
}

proof fn cancelling_keeps_ratio(a: Int, b: Int, divisor: Int, a_part: Int, b_part: Int) {
  require b > 0, divisor > 0, a_part * divisor == a, b_part * divisor == b
  claim b_part > 0 and b % b_part == 0 and a_part * b == a * b_part
}
