// These check each operation against exact fractions, at the ends of its operands' balls, which is
// where the error is largest. Small numbers make every lost unit count.
import ./fraction { Fraction }

type Precision = Int where -12 <= it <= 12
type Point = low | center | high
data Operand { center: i16, radius: u8, precision: Precision, point: Point }

fn Operand.ball(self) -> Ball {
  Ball { center: Big(@center), radius: Big(@radius), precision: @precision }
}

fn Operand.truth(self) -> Fraction {
  in_units(Big(Int(@center) + (Int(@point) - 1) * @radius), @precision)
}

fn in_units(n: Big, precision: Int) -> Fraction {
  fraction.ratio(n.shifted(max(-precision, 0)), bigint.power_of_two(max(precision, 0)))
}

fn is_at_most(a: Fraction, b: Fraction) -> Bool { a.plus(b.negated()).sign() <= 0 }

fn Ball.holds(self, x: Fraction) -> Bool {
  is_at_most(in_units(@low(), @precision), x) and is_at_most(x, in_units(@high(), @precision))
}

test "a sum, a product and a quotient hold the truth" (
  a: Operand,
  b: Operand,
  precision: Precision,
) {
  expect a.ball().plus(b.ball()).holds(a.truth().plus(b.truth()))
  expect a.ball().minus(b.ball()).holds(a.truth().plus(b.truth().negated()))
  expect a.ball().times(b.ball()).holds(a.truth().times(b.truth()))
  if b.ball().excludes_zero() {
    expect a.ball().divided_by(b.ball(), precision).holds(a.truth().times(b.truth().inverse()))
  }
}

test "rounding holds the truth" (a: Operand, precision: Precision) {
  expect a.ball().at_precision(precision).holds(a.truth())
  expect a.ball().trimmed(precision.abs()).holds(a.truth())
  expect exact(bigint.zero).widened(a.ball().magnitude()).holds(a.truth())
  expect exact(Big(3 * Int(a.center)), a.precision)
    .widened_by(a.ball(), 3)
    .holds(a.truth().times(Fraction(3)))
  if a.ball().to_units(precision) is some(units) {
    expect within_one_unit(units, precision).holds(a.truth())
  }
}

test "a square root holds the truth" (a: Operand, precision: Precision) {
  if a.truth().sign() < 0 { return }
  root = a.ball().square_root(precision)
  expect is_at_most(a.truth(), in_units(root.high(), precision).power(2))
  expect root.low().is_negative or is_at_most(in_units(root.low(), precision).power(2), a.truth())
}

test "every small quotient holds the truth" {
  (spread, point) = (each(u8(0), 1, 3), each(Point.low, :high))
  for numerator in -6..=6 {
    for denominator in 1..=5 {
      for radius in 0..denominator {
        a = Operand { center: i16(numerator), radius: spread, precision: 0, point }
        b = Operand { center: i16(denominator), radius: u8(radius), precision: 0, point: :low }
        for precision in -2..=3 {
          expect a.ball()
            .divided_by(b.ball(), precision)
            .holds(a.truth().times(b.truth().inverse()))
        }
      }
    }
  }
}

test "a ball that's too wide gives no approximation" {
  expect within_one_unit(Big(43), 2).to_units(0) == Big(11)
  expect Ball { center: Big(42), radius: Big(3), precision: 2 }.to_units(0) is none
}
