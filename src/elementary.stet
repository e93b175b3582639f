// The elementary functions, on balls. Each result holds the truth whatever precision is asked. It's
// also good to that precision, apart from the error that its argument came with.
import ./ball { Ball }
import ./bigint { Big }
import ./curves { Point }
import ./newton

// These are extra bits to work with, which rounding uses up.
const guard_bits = 16

// A float gives a first guess of this precision. Nothing relies on its being right.
const float_guess_bits = 22

// A logarithm or an arctangent has this many times the precision of the guess that it corrects.
const logarithm_order = 8
const arctangent_order = 11

// A fraction whose parts are short enough for its series to be summed directly.
pub type ShortRatio { pub numerator: i32, pub denominator: i32 }
  where numerator != 0 and denominator > 0

// Returns the length of the longer of its two parts.
pub fn ShortRatio.bit_length(self) -> Size {
  u64(max(Int(@numerator).abs(), @denominator)).bit_width()
}

// Returns how often x has to be halved to get below 2.
fn halvings_for(x: Ball) -> Size { max(x.magnitude() - 1, 0) }

// Returns how often it has to be halved to get to 2 or less, and its denominator after that.
fn ShortRatio.halved(self) -> (Size, i32) {
  var halvings = 0, denominator = @denominator
  while Int(@numerator).abs() > 2 * Int(denominator) {
    (halvings, denominator) = (halvings + 1, 2 * denominator)
  }

  (halvings, denominator)
}

// Unlike the other functions, the exponentials count significant bits.
pub fn exponential(x: Ball, bits: Size) -> Ball {
  require x.radius.magnitude() <= 0

  halvings = halvings_for(x)
  working = bits + halvings + guard_bits
  point = curves.point_at(:hyperbola, x.midpoint().scaled(-halvings), working)
  power = exponential_from(point, halvings, working)

  // If x is off by s, which is below 1, then e^x is off by under 2s of itself.
  error = power.greatest().times(x.radius).scaled(1)
  power.widened(error)
}

pub fn exponential_of_ratio(x: ShortRatio, bits: Size) -> Ball {
  (halvings, denominator) = x.halved()
  working = bits + halvings + guard_bits
  point = curves.point_at_ratio(:hyperbola, x.numerator, denominator, working)
  exponential_from(point, halvings, working)
}

fn exponential_from(take point: Point, doublings: Size, bits: Size) -> Ball {
  var total = (take point.cosine).plus(point.sine)
  for _ in 0..doublings { total = total.squared_to_bits(bits) }
  total
}

pub fn logarithm(x: Ball, precision: Size) -> Ball {
  require x.is_positive()

  guess_bits = precision / logarithm_order + 3
  guess = if guess_bits <= float_guess_bits {
    (mantissa, exponent) = x.float_parts()
    ball.from_float(mantissa.ln() + F64(exponent) * F64(2).ln(), float_guess_bits)
  } else {
    logarithm(x.trimmed(guess_bits + guard_bits).midpoint(), guess_bits)
      .cut_to(guess_bits)
      .midpoint()
  }

  // ln x is guess + ln(1 + z).
  working = precision + guard_bits
  z = x.times(exponential(guess.negated(), working), working).minus(ball.one)
  if z.magnitude() > -1 { panic("the guess at a logarithm is close") }
  alternating_series(z, 1, logarithm_order, working).plus(guess)
}

// Returns z - z^(1 + step) / (1 + step) + z^(1 + 2 step) / (1 + 2 step) - ..., from the terms below
// the degree `order`. That's ln(1 + z) for a step of 1, and atan z for 2. z has to be below 1/2 in
// size, so that the other terms add up to less than z^order.
fn alternating_series(z: Ball, step: Size, order: Size, precision: Size) -> Ball {
  var common = 1, left_out = z.greatest()
  for degree in 1..order by step { common = common * degree / common.gcd(degree) }
  for _ in 1..order { left_out = left_out.times(z.greatest()) }

  // Horner's rule, where each step needs only the precision that the later factors of z leave it.
  factor = if step == 1 { z } else { z.squared(precision) }
  smallness = min(-z.magnitude(), precision / order)
  var total = ball.zero
  for index in reverse 0..(order - 1).ceil_div(step) {
    degree = 1 + index * step
    total = total.times(factor, precision - degree * smallness)
      .negated()
      .plus(ball.whole(common / degree))
  }

  total.times(z, precision).over(Big(common), precision).widened(left_out)
}

// Each bit of the angle before the point costs a little accuracy, so take whole turns away first.
pub fn direction(angle: Ball, precision: Size) -> Point {
  halvings = halvings_for(angle)
  working = precision + 2 * halvings + guard_bits
  turned(curves.point_at(:circle, angle.scaled(-halvings), working), halvings, working)
}

pub fn direction_of_ratio(angle: ShortRatio, precision: Size) -> Point {
  (halvings, denominator) = angle.halved()
  working = precision + 2 * halvings + guard_bits
  turned(curves.point_at_ratio(:circle, angle.numerator, denominator, working), halvings, working)
}

fn turned(take start: Point, doublings: Size, precision: Size) -> Point {
  var point = start
  for _ in 0..doublings {
    point = Point {
      cosine: point.sine.squared(precision).scaled(1).negated().plus(ball.one),
      sine: point.sine.times(point.cosine, precision).scaled(1),
    }
  }

  point
}

pub fn arctangent(x: Ball, precision: Size) -> Ball {
  guess_bits = precision / arctangent_order + 3
  guess = if guess_bits <= float_guess_bits {
    (mantissa, exponent) = x.float_parts()
    ball.from_float((mantissa * F64(2).pow(F64(exponent))).atan(), float_guess_bits)
  } else {
    arctangent(x.trimmed(guess_bits + guard_bits).midpoint(), guess_bits)
      .cut_to(guess_bits)
      .midpoint()
  }

  // Turning the point (1, x) back by the guess leaves it at the angle that's missing. The test
  // shows that this is under a quarter turn, so it's atan z.
  working = precision + guard_bits
  units = working - max(x.magnitude(), 0)
  back = direction(guess, working)
  across = x.times(back.sine, units).plus(back.cosine)
  if not across.is_positive() or guess.magnitude() > 1 {
    panic("the guess at an arctangent is close")
  }

  z = newton.quotient(x.times(back.cosine, units).minus(back.sine), across, working)
  if z.magnitude() > -1 { panic("the guess at an arctangent is close") }
  alternating_series(z, 2, arctangent_order, working).plus(guess)
}
