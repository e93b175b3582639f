// Small balls with a true value in each, and exact fractions to judge the results by.
import ./ball { Ball }
import ./bigint { Big }
import ./bound { Bound }
import ./fraction { Fraction }

pub type Precision = Int where -12 <= it <= 12
pub type Point = low | center | high
pub data Operand { center: i16, radius: u8, precision: Precision, point: Point }

pub fn Operand.ball(self) -> Ball {
  Ball { center: Big(@center), precision: @precision, radius: Bound(@radius, -@precision) }
}

pub fn Operand.truth(self) -> Fraction {
  in_units(Big(Int(@center) + (Int(@point) - 1) * @radius), @precision)
}

pub fn in_units(n: Big, precision: Int) -> Fraction {
  fraction.ratio(n.shifted(max(-precision, 0)), bigint.power_of_two(max(precision, 0)))
}

pub fn value_of(x: Bound) -> Fraction { in_units(Big(x.mantissa), -x.exponent) }

pub fn is_at_most(a: Fraction, b: Fraction) -> Bool { a.plus(b.negated()).sign() <= 0 }

pub fn ends(x: Ball) -> (Fraction, Fraction) {
  center = in_units(x.center, x.precision)
  (center.plus(value_of(x.radius).negated()), center.plus(value_of(x.radius)))
}

pub fn holds(x: Ball, truth: Fraction) -> Bool {
  (low, high) = ends(x)
  is_at_most(low, truth) and is_at_most(truth, high)
}

// Says whether the ball holds a positive number whose power of this degree is `power`.
pub fn holds_root(root: Ball, degree: Size, power: Fraction) -> Bool {
  (low, high) = ends(root)
  high.sign() >= 0
    and is_at_most(power, high.power(degree))
    and (low.sign() < 0 or is_at_most(low.power(degree), power))
}
