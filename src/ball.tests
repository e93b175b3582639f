// These check each operation against exact fractions, at the ends of its operands' balls, which is
// where the error is largest. Small numbers make every lost unit count.
import ./operands { Operand, Precision, holds }

test "a sum and a product hold the truth" (a: Operand, b: Operand, precision: Precision) {
  expect holds(a.ball().plus(b.ball()), a.truth().plus(b.truth()))
  expect holds(a.ball().minus(b.ball()), a.truth().plus(b.truth().negated()))
  expect holds(a.ball().times(b.ball(), precision), a.truth().times(b.truth()))
  expect holds(a.ball().squared(precision), a.truth().power(2))
  expect holds(a.ball().power(precision.abs(), 20), a.truth().power(precision.abs()))
}

test "a product that leaves out limbs holds the truth" (a: Operand, b: Operand, precision: u8) {
  (long_a, long_b) = (a.ball().power(21, 400), b.ball().power(15, 400))
  (x, y) = (a.truth().power(21), b.truth().power(15))
  expect holds(long_a.times_to_bits(long_b, precision), x.times(y))
  expect holds(long_a.squared_to_bits(precision), x.power(2))
}

test "rounding holds the truth" (a: Operand, precision: Precision) {
  expect holds(a.ball().cut_to(precision), a.truth())
  expect holds(a.ball().trimmed(precision.abs()), a.truth())
  expect holds(zero.widened(a.ball().greatest()), a.truth())
  expect holds(zero.widened(Bound(1, max(a.ball().magnitude(), -100))), a.truth())
  if a.ball().to_units(precision) is some(units) {
    expect holds(within_one_unit(units, precision), a.truth())
  }
}

test "a ball excludes zero if its center is further than its radius" (a: Operand) {
  expect a.ball().excludes_zero() == (Int(a.center).abs() > a.radius)
}

test "a ball that's too wide gives no approximation" {
  expect within_one_unit(Big(43), 2).to_units(0) == Big(11)
  expect Ball { center: Big(42), precision: 2, radius: Bound(3, -2) }.to_units(0) is none
}
