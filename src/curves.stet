// Finds the point at a given angle on the unit circle or the unit hyperbola. Every other function
// is built on this one.
//
// Most of the work is on the cosine less one, as a single square doubles its angle. The sine comes
// from that at the end.
import ./ball { Ball }
import ./bigint { Big }
import ./bound { Bound }
import ./newton
import ./series { Curve }
import ./taylor

// These are extra bits to work with, which rounding uses up.
const guard_bits = 24

// Taylor's series is left with about this many terms. Where halving the angle can't make it small
// enough for that, angles with fast series are taken away from it.
const max_taylor_terms = 450
const min_turning_bits = 60_000
const halvings_before_turning = 22

pub data Point { cosine: Ball, sine: Ball }

// The angle has to be below 2 in size. That keeps the sine's sign the same as the angle's.
pub fn point_at(curve: Curve, take angle: Ball, precision: Size) -> Point {
  require angle.magnitude() <= 1

  radius = angle.radius
  x = angle.midpoint()
  sign = x.center.sign()
  bits = max(precision + x.magnitude(), 0) + guard_bits
  point = if sign == 0 {
    Point { cosine: ball.one, sine: ball.zero }
  } else {
    completed(curve, cosine_less_one(curve, x, bits), sign, precision)
  }

  // No slope is above cosh(2).
  error = radius.times(Bound(4))
  Point { cosine: (take point.cosine).widened(error), sine: (take point.sine).widened(error) }
}

// The angle is a fraction that isn't zero, and is at most 2 in size.
pub fn point_at_ratio(curve: Curve, numerator: i32, denominator: i32, precision: Size) -> Point {
  working = precision + u64(denominator).bit_width() + guard_bits
  completed(
    curve,
    series.cosine_less_one(curve, numerator, denominator, working),
    Int(numerator).sign(),
    precision,
  )
}

// Returns the point whose cosine is 1 + `less_one`.
fn completed(curve: Curve, take less_one: Ball, sign: Int, precision: Size) -> Point {
  sine = sine_from(curve, less_one, sign, precision)
  Point { cosine: less_one.cut_to(precision + 4).plus(ball.one), sine }
}

// The square of the sine is half of what doubling the angle makes of the cosine less one.
fn sine_from(curve: Curve, less_one: Ball, sign: Int, precision: Size) -> Ball {
  bits = max(precision + less_one.magnitude() / 2, 0) + guard_bits
  square = doubled(less_one, bits).scaled(-1).times_sign(curve.sign)
  newton.square_root(square, precision + 4).times_sign(sign)
}

// cos 2x - 1 is 4w + 2w^2, where w is cos x - 1. This counts significant bits.
fn doubled(take less_one: Ball, bits: Size) -> Ball {
  square = less_one.squared(max(bits - less_one.magnitude(), 0))
  less_one.plus(square.scaled(-1)).scaled(2)
}

// x has to be exact, and not zero. This counts significant bits.
fn cosine_less_one(curve: Curve, take x: Ball, bits: Size) -> Ball {
  is_turned = bits >= min_turning_bits and x.magnitude() > -small_enough(bits)
  goal = if is_turned { halvings_before_turning } else { bits.isqrt() / 6 + 2 }
  halvings = max(x.magnitude() + goal, 0)
  small = x.scaled(-halvings)
  var less_one = if is_turned {
    precision = bits - 2 * small.magnitude()
    by_turning(curve, small, precision, small_enough(bits))
  } else {
    taylor.cosine_less_one(curve, small, bits)
  }

  for _ in 0..halvings { less_one = doubled(less_one, bits) }
  less_one
}

fn small_enough(bits: Size) -> Size { bits / (2 * max_taylor_terms) }

// Returns the cosine less one. Angles of the form 2 atan(1 / n) are taken away until what's left is
// below 2^-goal. Each squares what's left, has a fast series, and has short fractions for its
// cosine and sine.
fn by_turning(curve: Curve, take angle: Ball, precision: Size, goal: Size) -> Ball {
  var rest = angle, across = bigint.one, up = bigint.zero, length = bigint.one
  while rest.magnitude() > -goal {
    inverse = newton.quotient(ball.whole(2), rest.trimmed(guard_bits - rest.magnitude()), 4)
    n = inverse.center.shifted_to_nearest(-inverse.precision)
    rest = rest.minus(series.arctangent_of_inverse(curve, n, precision).scaled(1))
    (square, twice) = (n.times(n), n.shifted(1))
    turn_across = (copy square).plus(Big(curve.sign))
    (across, up) = (
      across.times(turn_across).plus(up.times(twice).times_small(curve.sign)),
      across.times(twice).plus(up.times(turn_across)),
    )
    length = length.times(square.minus(Big(curve.sign)))
  }

  radius = rest.radius
  small = rest.midpoint()
  less_one =
    taylor.cosine_less_one(curve, small, max(precision + small.magnitude(), 0) + guard_bits)
  sine = sine_from(curve, less_one, small.center.sign(), precision)
  units = precision - length.bit_length()
  turned = less_one.times(ball.exact(across), units)
    .plus(sine.times(ball.exact(up.times_small(curve.sign)), units))
    .plus(ball.exact(across.minus(length)))
  newton.quotient(turned, ball.exact(length), precision).widened(radius)
}

// In these, a point stands for the complex number cosine + i sine.
pub fn Point.plus(take self, other: Point) -> Point {
  Point { cosine: (take @cosine).plus(other.cosine), sine: (take @sine).plus(other.sine) }
}

pub fn Point.scaled_by(self, factor: Ball, precision: Size) -> Point {
  Point { cosine: @cosine.times(factor, precision), sine: @sine.times(factor, precision) }
}

pub fn Point.times(self, other: Point, precision: Size) -> Point {
  Point {
    cosine: @cosine.times(other.cosine, precision).minus(@sine.times(other.sine, precision)),
    sine: @cosine.times(other.sine, precision).plus(@sine.times(other.cosine, precision)),
  }
}

pub fn Point.squared(self, precision: Size) -> Point {
  (sum, difference) = ((copy @cosine).plus(@sine), (copy @cosine).minus(@sine))
  Point {
    cosine: sum.times(difference, precision),
    sine: @cosine.times(@sine, precision).scaled(1),
  }
}

pub fn Point.power(self, exponent: Size, precision: Size) -> Point {
  var total = copy self
  for bit in reverse 0..u64(exponent).bit_width() - 1 {
    total = total.squared(precision)
    if (exponent >> bit) % 2 == 1 { total = total.times(self, precision) }
  }

  total
}
