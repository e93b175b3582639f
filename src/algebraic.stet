// Roots of numbers and roots of unity. Newton's method finds these in a few dozen products, where
// the series for exp, ln and cos take hundreds.
import ./ball { Ball }
import ./bigint { Big }
import ./curves { Point }
import ./elementary { ShortRatio }
import ./newton
import ./series

// These are extra bits to work with, which rounding uses up.
const guard_bits = 16

// Up to this precision, the series are as fast.
const max_series_bits = 400

// Returns x^exponent, to this many significant bits. All of x has to be positive.
pub fn power(x: Ball, exponent: ShortRatio, bits: Size) -> Ball {
  require x.is_positive()

  // This is a whole power of x, times a whole power of its inverse root.
  (numerator, degree) = (Int(exponent.numerator), Int(exponent.denominator))
  working = bits + 2 * exponent.bit_length() + guard_bits
  whole = max(numerator.ceil_div(degree), 0)
  root_count = whole * degree - numerator
  if root_count == 0 { return x.power(whole, working) }

  // If x is off by s, the root is off by at most s / (x - s) of itself.
  root = newton.inverse_root(x.midpoint(), degree, working)
  error = root.greatest().times(x.radius).divided_by(x.least() else panic("it's positive"))
  x.power(whole, working).times_to_bits(root.widened(error).power(root_count, working), working)
}

// Returns the point at the angle pi * x. As a complex number, its power of x's denominator is 1 or
// -1, so a guess can be corrected by how far off its own power is.
pub fn direction_of_half_turns(x: ShortRatio, precision: Size) -> Point {
  degree = Int(x.denominator)
  degree_bits = u64(degree).bit_width()
  working = precision + 3 * degree_bits + guard_bits
  if precision <= max_series_bits {
    angle = series.pi(working + 2).times(ball.whole(Int(x.numerator) % (2 * degree)), working)
    return elementary.direction(angle.over(Big(degree), working), precision)
  }

  // The guess is so near that no other root of unity could be taken for this one.
  rough = direction_of_half_turns(x, precision / 3 + degree_bits + 4)
  if rough.cosine.radius.plus(rough.sine.radius).magnitude() > -degree_bits - 3 {
    panic("the guess at a root of unity is close")
  }

  guess = Point { cosine: (take rough.cosine).midpoint(), sine: (take rough.sine).midpoint() }
  corrected(guess, x, working)
}

// Takes an exact guess that's near the point at the angle pi * x, and returns one that holds it.
fn corrected(guess: Point, x: ShortRatio, working: Size) -> Point {
  degree = Int(x.denominator)
  raised = guess.power(degree, working)
    .scaled_by(ball.whole(if x.numerator % 2 == 0 { 1 } else { -1 }), working)
  miss = Point { cosine: ball.one.minus(raised.cosine), sine: (take raised.sine).negated() }

  // The root is guess * (1 - miss)^(-1 / degree), as in `newton.inverse_root`. The size of the miss
  // is below 1/2, as the guess is close.
  size = miss.cosine.greatest().plus(miss.sine.greatest())
  left_out = size.times(size).times(size).scaled(1)
  step = Point {
    cosine: miss.cosine.over(Big(degree), working),
    sine: miss.sine.over(Big(degree), working),
  }

  change = step.squared(working).scaled_by(ball.exact(Big(degree + 1), 1), working).plus(step)
  wide = Point {
    cosine: (take change.cosine).widened(left_out),
    sine: (take change.sine).widened(left_out),
  }

  guess.times(wide, working).plus(guess)
}
