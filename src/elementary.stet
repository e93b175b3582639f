// The elementary functions, on balls. Each result holds the truth whatever precision is asked. It's
// also good to that precision, apart from the error that its argument came with.
import ./ball { Ball }
import ./bigint { Big }
import ./bound { Bound }
import ./newton
import ./series

// These are extra bits to work with, which rounding uses up.
const guard_bits = 16

// Up to this precision, a float is a good enough first guess. Nothing relies on its being right.
const float_guess_bits = 16

// Splits x's center into exact pieces that add up to it. Each has twice the bits of the one before,
// but is so much smaller that its series needs half the terms.
fn pieces(x: Ball) -> List<Ball> {
  var found = List<Ball>(), taken = ball.exact(bigint.zero)
  while taken.precision < x.precision {
    precision = min(max(2 * taken.precision, 8), x.precision)
    top = ball.exact(x.center.shifted(precision - x.precision), precision)
    piece = top.minus(taken)
    if not piece.center.is_zero() { found.push(piece) }
    taken = top
  }

  found
}

// Returns how often x has to be halved to get below 1/2.
fn halvings_for(x: Ball) -> Size { max(x.magnitude() + 1, 0) }

// Unlike the other functions, this counts significant bits.
pub fn exponential(x: Ball, bits: Size) -> Ball {
  halvings = halvings_for(x)
  working = bits + halvings + guard_bits
  small = x.scaled(-halvings).cut_to(working)
  var total = ball.one
  for piece in pieces(small) {
    total = total.times_to_bits(series.exponential(piece, working), working)
  }

  // The slope is at most e^(1/2) here.
  total = total.widened_by(small, 2)
  for _ in 0..halvings { total = total.squared_to_bits(working) }
  total
}

pub fn logarithm(x: Ball, precision: Size) -> Ball {
  require x.is_positive()

  guess = if precision <= float_guess_bits {
    (mantissa, exponent) = x.float_parts()
    ball.from_float(mantissa.ln() + F64(exponent) * F64(2).ln(), float_guess_bits)
  } else {
    logarithm(x, precision / 2 + 2).midpoint()
  }

  // ln x is guess + ln(1 + z). If z is below 1/2 in size, then ln(1 + z) is within z^2 of z.
  working = precision + guard_bits
  z = x.times(exponential(guess.negated(), working), working).minus(ball.one)
  if z.magnitude() > -1 { panic("the guess at a logarithm is close") }

  guess.plus(z).widened(z.greatest().times(z.greatest()))
}

// A point on the unit circle.
pub data Direction { sine: Ball, cosine: Ball }

fn Direction.turned_by(self, other: Direction, precision: Size) -> Direction {
  Direction {
    sine: @sine.times(other.cosine, precision).plus(@cosine.times(other.sine, precision)),
    cosine: @cosine.times(other.cosine, precision).minus(@sine.times(other.sine, precision)),
  }
}

// Each bit of the angle before the point costs a little accuracy, so take whole turns away first.
pub fn direction(angle: Ball, precision: Size) -> Direction {
  halvings = halvings_for(angle)
  working = precision + 2 * halvings + guard_bits
  small = angle.scaled(-halvings).cut_to(working)
  var total = Direction { sine: ball.exact(bigint.zero), cosine: ball.one }
  for piece in pieces(small) {
    sine = series.sine(piece, working)
    cosine = newton.square_root(sine.squared(working).negated().plus(ball.one), working)
    total = total.turned_by(Direction { sine, cosine }, working)
  }

  total = Direction {
    sine: total.sine.widened_by(small, 1),
    cosine: total.cosine.widened_by(small, 1),
  }

  for _ in 0..halvings { total = total.turned_by(total, working) }
  total
}

pub fn arctangent(x: Ball, precision: Size) -> Ball {
  guess = if precision <= float_guess_bits {
    (mantissa, exponent) = x.float_parts()
    ball.from_float((mantissa * F64(2).pow(F64(exponent))).atan(), float_guess_bits)
  } else {
    arctangent(x, precision / 3 + 2).midpoint()
  }

  // Turning the point (1, x) back by the guess leaves it at the angle that's missing. The test
  // shows that this is under a quarter turn, so it's atan z, which is within |z|^3 of z.
  working = precision + guard_bits
  back = direction(guess, working)
  across = back.cosine.plus(x.times(back.sine, working))
  if not across.is_positive() or guess.magnitude() > 1 {
    panic("the guess at an arctangent is close")
  }

  z = newton.quotient(x.times(back.cosine, working).minus(back.sine), across, working)
  guess.plus(z).widened(z.greatest().times(z.greatest()).times(z.greatest()))
}
