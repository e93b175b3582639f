// The elementary functions, on balls. Each result holds the truth whatever precision is asked. It's
// also good to that precision, apart from the error that its argument came with.
import ./ball { Ball }
import ./bigint { Big }
import ./series

// These are extra bits to work with, which rounding uses up.
const guard_bits = 16

// Up to this precision, a float is a good enough first guess. Nothing relies on its being right.
const float_guess_bits = 16

// Splits x's center into exact pieces that add up to it. Each has twice the bits of the one before,
// but is so much smaller that its series needs half the terms.
fn pieces(x: Ball) -> List<Ball> {
  var found = List<Ball>(), taken = ball.exact(bigint.zero)
  while taken.precision < x.precision {
    precision = min(max(2 * taken.precision, 8), x.precision)
    top = ball.exact(x.center.shifted(precision - x.precision), precision)
    piece = top.minus(taken)
    if not piece.center.is_zero() { found.push(piece) }
    taken = top
  }

  found
}

// Returns how often x has to be halved to get below 1/2.
fn halvings_for(x: Ball) -> Size { max(x.magnitude() + 1, 0) }

// Unlike the other functions, this counts significant bits.
pub fn exponential(x: Ball, bits: Size) -> Ball {
  halvings = halvings_for(x)
  working = bits + halvings + guard_bits
  small = x.scaled(-halvings).at_precision(working)
  var total = ball.one
  for piece in pieces(small) {
    total = total.times(series.exponential(piece, working)).trimmed(working)
  }

  // The slope is at most e^(1/2) here.
  total = total.widened_by(small, 2)
  for _ in 0..halvings { total = total.times(total).trimmed(working) }
  total
}

pub fn logarithm(x: Ball, precision: Size) -> Ball {
  require x.low().sign() > 0

  guess = if precision <= float_guess_bits {
    (mantissa, exponent) = float_parts(x)
    from_float(mantissa.ln() + F64(exponent) * F64(2).ln())
  } else {
    center_of(logarithm(x, precision / 2 + 2))
  }

  // ln x is guess + ln(1 + z). If z is below 1/2 in size, then ln(1 + z) is within z^2 of z.
  working = precision + guard_bits
  z = x.trimmed(working)
    .times(exponential(guess.negated(), working))
    .minus(ball.one)
    .at_precision(working)
  if z.magnitude() > -1 { panic("the guess at a logarithm is close") }
  guess.plus(z).widened(2 * z.magnitude())
}

// A point on the unit circle.
pub data Direction { sine: Ball, cosine: Ball }

fn Direction.turned_by(self, other: Direction, precision: Size) -> Direction {
  Direction {
    sine: @sine.times(other.cosine).plus(@cosine.times(other.sine)).at_precision(precision),
    cosine: @cosine.times(other.cosine).minus(@sine.times(other.sine)).at_precision(precision),
  }
}

// Each bit of the angle before the point costs a little accuracy, so take whole turns away first.
pub fn direction(angle: Ball, precision: Size) -> Direction {
  halvings = halvings_for(angle)
  working = precision + 2 * halvings + guard_bits
  small = angle.scaled(-halvings).at_precision(working)
  var total = Direction { sine: ball.exact(bigint.zero), cosine: ball.one }
  for piece in pieces(small) {
    sine = series.sine(piece, working)
    cosine = ball.one.minus(sine.times(sine)).square_root(working)
    total = total.turned_by(Direction { sine, cosine }, working)
  }

  total = Direction {
    sine: total.sine.widened_by(small, 1),
    cosine: total.cosine.widened_by(small, 1),
  }

  for _ in 0..halvings { total = total.turned_by(total, working) }
  total
}

pub fn arctangent(x: Ball, precision: Size) -> Ball {
  guess = if precision <= float_guess_bits {
    (mantissa, exponent) = float_parts(x)
    from_float((mantissa * F64(2).pow(F64(exponent))).atan())
  } else {
    center_of(arctangent(x, precision / 3 + 2))
  }

  // Turning the point (1, x) back by the guess leaves it at the angle that's missing. The test
  // shows that this is under a quarter turn, so it's atan z, which is within |z|^3 of z.
  working = precision + guard_bits
  slope = x.at_precision(working)
  back = direction(guess, working)
  across = back.cosine.plus(slope.times(back.sine))
  if across.low().sign() <= 0 or guess.magnitude() > 1 {
    panic("the guess at an arctangent is close")
  }

  z = slope.times(back.cosine).minus(back.sine).divided_by(across.trimmed(working), working)
  guess.plus(z).widened(3 * z.magnitude())
}

fn center_of(x: Ball) -> Ball { ball.exact(x.center, x.precision) }

// Returns m and e for which x is about m * 2^e.
fn float_parts(x: Ball) -> (F64, Int) {
  short = x.trimmed(53)
  (F64(short.center.to_int() else panic("53 bits fit in an Int")), -short.precision)
}

fn from_float(x: F64) -> Ball {
  units = (x * F64(1 << float_guess_bits)).to_int() else panic("a guess is far below 2^47")
  ball.exact(Big(units), float_guess_bits)
}
