import ./rate { Period, Rate, max_period }

fn Fraction.shown(self) -> Text { "{@numerator}/{@denominator}" }

fn Fraction.with_times(self, rate: Rate, times: Int) -> Fraction {
  @plus_gain_reduced(Gain(times * rate.slots, rate.period))
}

fn Fraction.minus(self, rate: Rate) -> Fraction { @with_times(rate, -1) }

fn Fraction.covers(self, rate: Rate) -> Bool { not @minus(rate).is_negative() }

fn left_of(workers: Size, rates: [Rate]) -> Fraction? {
  var left = Fraction(workers)
  for rate in rates { left = left.minus(rate) }
  if left.is_negative() { none } else { left }
}

test "rates can fill the workers to the brim, and no further" {
  thirds = [Rate(2, 3), Rate(2, 3), Rate(2, 3)]
  expect left_of(2, thirds)?.shown() == "0/1"
  expect left_of(2, thirds + [Rate(1, max_period)]) is none
  expect left_of(2, [Rate(3, 7), Rate(1, 2)])?.shown() == "15/14"
}

test "a shortfall is exact too" {
  short = Fraction(1).minus(Rate(3, 4)).minus(Rate(2, 3))
  expect short.is_negative() and short.shown() == "-5/12"
  expect short.with_times(Rate(1, 6), 4).shown() == "1/4"
}

test "whole workers come and go in lowest terms" {
  (count, shown) = each((2, "9/4"), (0, "1/4"), (-1, "-3/4"))
  expect Fraction(1).minus(Rate(3, 4)).with_times(Rate(1, 1), count).shown() == shown
}

// Sylvester's sequence: each unit fraction leaves just 1/(the next number - 1).
test "a gap far too small for a float is still seen" {
  rates = [2, 3, 7, 43, 1807, 3_263_443].map(period => Rate(1, period))
  left = left_of(1, rates) else panic("they add up to less than 1")
  expect left.covers(Rate(1, 10_650_056_950_806))
  expect not left.covers(Rate(1, 10_650_056_950_805))
  expect left.minus(Rate(1, 10_650_056_950_807)).shown() == "1/113423713055421844361000442"
}

test "giving every rate back leaves no trace" (pairs: List<(Period, Period)>) {
  rates = pairs.map(((a, b)) => Rate(min(a, b), max(a, b)))
  var left = left_of(rates.size, rates) else panic("there's a worker for each rate")
  for rate in rates { left = left.with_times(rate, 1) }
  expect left.shown() == "{rates.size}/1"
}

test "many gains at once come to the same as one at a time" (
  start: List<Period>,
  more: List<Period>,
) {
  var sum = Fraction(0)
  for period in start { sum = sum.plus_gain_reduced(Gain(-1, period)) }
  gains = more.map(period => Gain(1, period))
  at_once = sum.plus_gains_reduced(gains)
  for gain in gains { sum = sum.plus_gain_reduced(gain) }
  expect at_once.shown() == sum.shown()
}

test "a gain that isn't in lowest terms leaves no factor behind" {
  expect Fraction(1).minus(Rate(1, 3)).with_times(Rate(1, 14), 7).shown() == "7/6"
}

test "two long sums add up and compare exactly" (first: List<Period>, second: List<Period>) {
  var a = Fraction(0), b = Fraction(0), both = Fraction(0)
  for period in first { a = a.minus(Rate(1, period)) }
  for period in second { b = b.minus(Rate(1, period)) }
  for period in first + second { both = both.minus(Rate(1, period)) }
  expect a.plus_fraction(b).reduced().shown() == both.shown()
  expect a.min(both).shown() == both.shown() and both.min(b).shown() == both.shown()
}
