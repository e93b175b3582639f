// Like the tests of balls, these put the truth at the ends of small operands, where every lost unit
// counts.
import ./operands { Operand, Point, Precision, holds, holds_root }
import ./reference { Sample }

test "a quotient holds the truth" (a: Operand, b: Operand, precision: Precision) {
  if not b.ball().excludes_zero() { return }
  expect holds(quotient(a.ball(), b.ball(), precision), a.truth().times(b.truth().inverse()))
}

test "every small quotient holds the truth" {
  (spread, point) = (each(u8(0), 1, 3), each(Point.low, :high))
  for numerator in -6..=6 {
    for denominator in 1..=5 {
      for radius in 0..denominator {
        a = Operand { center: i16(numerator), radius: spread, precision: 0, point }
        b = Operand { center: i16(denominator), radius: u8(radius), precision: 0, point: :low }
        for precision in -2..=3 {
          expect holds(
            quotient(a.ball(), b.ball(), precision),
            a.truth().times(b.truth().inverse()),
          )
        }
      }
    }
  }
}

test "a long quotient holds the truth, within a few units" (a: Sample, b: Sample, precision: u16) {
  (numerator, denominator) = (a.number(), b.number())
  if denominator.is_zero() { return }
  found = ratio(numerator, denominator, precision / 8)
  expect found.radius.to_units(precision / 8).is_below(Big(4))

  // Multiplying back is exact, and spares a gcd.
  scaled = numerator.shifted(max(found.precision, 0))
  unit = denominator.shifted(max(-found.precision, 0))
  expect found.low().times(unit).minus(scaled).sign()
      * found.high().times(unit).minus(scaled).sign()
    <= 0
}

test "a square root holds the truth" (a: Operand, precision: Precision) {
  if a.truth().sign() < 0 { return }
  expect holds_root(square_root(a.ball(), precision), 2, a.truth())
}

test "a long square root holds the truth, within a few units" (sample: Sample, shift: u8) {
  n = sample.number().abs().plus(bigint.one)
  root = square_root(ball.exact(n, shift), 600)
  expect root.radius.to_units(600).is_below(Big(4))
  expect root.low().power(2).is_below(n.shifted(2 * root.precision - shift))
  expect n.shifted(2 * root.precision - shift).is_below(root.high().power(2))
}
