// Lemmas that restate the arithmetic on fractions in whole ticks.

part of spare

pub proof fn covers_in_ticks(spare: Spare, count: Int, scale: Int, rate: Rate) {
  require spare.amounts_to(count, scale)
  claim count >= 0
  claim (spare.numerator.value() * rate.period >= spare.denominator.value() * rate.slots)
    == (count * rate.period >= rate.slots * scale)
}

pub proof fn plus_in_ticks(sum: Spare, spare: Spare, count: Int, scale: Int, rate: Rate) {
  require spare.amounts_to(count, scale), is_whole(rate, scale)
  require is_sum(sum, spare, rate.slots, rate.period)
  claim sum.amounts_to(count + ticks(rate, scale), scale)

  (numerator, denominator) = (spare.numerator.value(), spare.denominator.value())
  more = count + ticks(rate, scale)
  cross_multiplies(
    sum.numerator.value(),
    sum.denominator.value(),
    numerator * rate.period + rate.slots * denominator,
    denominator * rate.period,
    more,
    scale,
  )
}

// If a/b == c/d and c/d == e/f, then a/b == e/f.
proof fn cross_multiplies(a: Int, b: Int, c: Int, d: Int, e: Int, f: Int) {
  require d > 0, a * d == c * b, c * f == e * d
  claim a * f == e * b
}
