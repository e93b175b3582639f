// Quotients and roots of balls, by Newton's method and its cubic cousin. Each step measures how far
// off its guess is, and bounds its own error by that, so nothing relies on a guess being good.
import ./ball { Ball }
import ./bigint { Big }
import ./bound { Bound }

// These are extra bits to work with, which rounding uses up.
const guard_bits = 12

// A float's guess is good to about this many bits.
const float_bits = 45

// Long division is faster if the divisor or the quotient is shorter than this.
const max_long_division_bits = 64 * 20

pub fn ratio(numerator: Big, denominator: Big, precision: Int) -> Ball {
  quotient(ball.exact(numerator), ball.exact(denominator), precision)
}

pub fn quotient(dividend: Ball, divisor: Ball, precision: Int) -> Ball {
  least = divisor.least() else panic("a divisor's ball excludes zero")
  bits = max(precision + dividend.magnitude() - least.magnitude(), 0) + guard_bits
  b = divisor.trimmed(bits + guard_bits)
  slip = b.radius.divided_by(least)
  rough = exact_quotient(dividend, b.midpoint(), precision, bits)

  // If b is off by s, then a / b is off by |a / b| s over the true divisor.
  error = rough.greatest().times(slip)
  rough.widened(error)
}

// The divisor has to be exact, and the quotient has about this many significant bits.
fn exact_quotient(a: Ball, b: Ball, precision: Int, bits: Size) -> Ball {
  if min(b.center.bit_length(), bits) < max_long_division_bits {
    return a.over(b.center, precision + b.precision).scaled(b.precision)
  }

  // Karp and Markstein's method needs only half of the inverse's bits.
  half = bits / 2 + guard_bits
  inverse = inverse_root(b, 1, half)
  guess = a.midpoint().times_to_bits(inverse.midpoint(), half).midpoint()
  rest = a.minus(guess.times(b, precision - b.magnitude() + 4))
  guess.plus(rest.times(inverse, precision + 2))
}

// The true operand mustn't be negative, though the ball may reach below zero.
pub fn square_root(x: Ball, precision: Int) -> Ball {
  if not x.is_positive() { return ball.zero.widened(x.greatest().square_root()) }
  half = max(precision + x.magnitude() / 2, 0) / 2 + guard_bits
  square = x.midpoint()
  root_from_inverse(square, x.radius, inverse_root(square, 2, half), half, precision)
}

// `inverse` holds the inverse root of an exact square, and the true operand is within `error` of
// that square.
fn root_from_inverse(
  take square: Ball,
  error: Bound,
  inverse: Ball,
  half: Size,
  precision: Int,
) -> Ball {
  rough = square.times_to_bits(inverse, half)
  guess = rough.midpoint()

  // If r is the root, it's exactly g + (x - g^2) / 2r + (r - g)^2 / 2r. And an error of s in x
  // moves it by at most s / r.
  rest = square.minus(guess.squared(precision - rough.magnitude() + 4))
  guess.plus(rest.times(inverse, precision + 2).scaled(-1))
    .widened(rough.radius.times(rough.radius).plus(error).times(inverse.greatest()))
}

// Returns x^(-1 / degree), to this many significant bits. x has to be exact and not zero, and
// positive unless the degree is 1.
pub fn inverse_root(x: Ball, degree: Size, bits: Size) -> Ball {
  degree_bits = u64(degree).bit_width()
  guess = if bits / 3 + degree_bits + 2 <= float_bits {
    float_inverse_root(x, degree)
  } else {
    inverse_root(x, degree, bits / 3 + degree_bits + 2).midpoint()
  }

  corrected(guess, x, degree, bits + 2 * degree_bits + guard_bits)
}

// Takes an exact guess at x^(-1 / degree), and returns a ball that holds the truth.
fn corrected(guess: Ball, x: Ball, degree: Size, working: Size) -> Ball {
  miss = ball.one.minus(x.times(guess.power(degree, working), working))
  size = miss.greatest()
  if miss.magnitude() > -1 { panic("the guess at a root is close") }

  // The root is guess * (1 - miss)^(-1 / degree). No coefficient of that binomial series is
  // above 1.
  step = miss.over(Big(degree), working)
  series = step.squared(working).times(ball.whole(degree + 1), working).scaled(-1).plus(step)
  change = series.widened(size.times(size).times(size).scaled(1))
  guess.times(change, working - guess.magnitude()).plus(guess)
}

fn float_inverse_root(x: Ball, degree: Size) -> Ball {
  (mantissa, exponent) = x.float_parts()
  width = min(x.center.bit_length(), 53)
  (scale, rest) = ((exponent + width).floor_div(degree), (exponent + width).floor_mod(degree))
  logarithm = (mantissa.abs() / F64(1 << width)).ln() + F64(rest) * F64(2).ln()
  ball.from_float((-logarithm / F64(degree)).exp().copysign(mantissa), 52).scaled(-scale)
}
