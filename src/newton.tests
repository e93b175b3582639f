// Like the tests of balls, these put the truth at the ends of small operands, where every lost unit
// counts.
import ./fraction
import ./operands { Operand, Point, Precision, holds, holds_root, in_units }
import ./reference { Sample }

test "a quotient holds the truth" (a: Operand, b: Operand, precision: Precision) {
  if not b.ball().excludes_zero() { return }
  expect holds(quotient(a.ball(), b.ball(), precision), a.truth().times(b.truth().inverse()))
}

test "every small quotient holds the truth" {
  (spread, point) = (each(u8(0), 1, 3), each(Point.low, :high))
  for numerator in -6..=6 {
    for denominator in 1..=5 {
      for radius in 0..denominator {
        a = Operand { center: i16(numerator), radius: spread, precision: 0, point }
        b = Operand { center: i16(denominator), radius: u8(radius), precision: 0, point: :low }
        for precision in -2..=3 {
          expect holds(
            quotient(a.ball(), b.ball(), precision),
            a.truth().times(b.truth().inverse()),
          )
        }
      }
    }
  }
}

test "a long quotient holds the truth, within a few units" (a: Sample, b: Sample, precision: u16) {
  (numerator, denominator) = (a.number(), b.number())
  if denominator.is_zero() { return }
  found = ratio(numerator, denominator, precision / 8)
  expect found.radius.to_units(precision / 8).is_below(Big(4))

  // Multiplying back is exact, and spares a gcd.
  scaled = numerator.shifted(max(found.precision, 0))
  unit = denominator.shifted(max(-found.precision, 0))
  expect found.low().times(unit).minus(scaled).sign()
      * found.high().times(unit).minus(scaled).sign()
    <= 0
}

test "a square root holds the truth" (a: Operand, precision: Precision) {
  if a.truth().sign() < 0 { return }
  expect holds_root(square_root(a.ball(), precision), 2, a.truth())
}

test "a long square root holds the truth, within a few units" (sample: Sample, shift: u8) {
  n = sample.number().abs().plus(bigint.one)
  root = square_root(ball.exact(n, shift), 600)
  expect root.radius.to_units(600).is_below(Big(4))
  expect root.low().power(2).is_below(n.shifted(2 * root.precision - shift))
  expect n.shifted(2 * root.precision - shift).is_below(root.high().power(2))
}

// The terms that allow for a poor guess are lost among the guard bits when the guess is good, so
// these give poor ones.
type Percent = Int where 78 <= it <= 118

test "a poor guess at an inverse root still gives a ball that holds it" (percent: Percent, n: u16) {
  (degree, root) = (each(1, 2), Int(n) + 1)
  x = ball.exact(Big(root).power(degree))
  guess = ratio(Big(percent), Big(100 * root), 60).midpoint()
  expect holds(corrected(guess, x, degree, 200), fraction.Fraction(1, root))
}

test "a poor inverse still gives a ball that holds the root" (percent: Percent, n: u16) {
  root = Int(n) + 1
  inverse = ratio(Big(percent), Big(100 * root), 60)
  wide = inverse.widened(ratio(Big(percent - 100), Big(100 * root), 60).greatest())
  found = root_from_inverse(ball.whole(root * root), bound.zero, wide, 100, 200)
  expect holds(found, fraction.Fraction(root))
}

test "a quotient holds the truth on both sides of the change from long division" (
  a: Operand,
  b: Operand,
) {
  if not b.ball().excludes_zero() { return }
  long = bigint.power_of_two(max_long_division_bits + each(-20, 20)).plus(Big(12_345))
  divisor = b.ball().times(ball.exact(long, max_long_division_bits), 10_000)
  truth = a.truth().times(b.truth().times(in_units(long, max_long_division_bits)).inverse())
  expect holds(quotient(a.ball(), divisor, max_long_division_bits + each(-60, 60)), truth)
}
