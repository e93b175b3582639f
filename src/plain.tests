// A slow and obvious model of the real functions, which shares no code with the program. A number
// is one of the standard library's integers, scaled by 2^bits. Only the last few dozen bits are
// wrong, and the tests stay far above those.
import big { Integer }
import ./ball { Ball }
import ./reference { to_reference }
import ./series { Curve }

pub const bits = 640

pub fn whole(n: Int) -> Integer { Integer.from_int(n).shl(bits) }
pub fn times(a: Integer, b: Integer) -> Integer { a.mul(b).shr(bits) }

pub fn over(a: Integer, b: Integer) -> Integer {
  a.shl(bits).div_rem_truncated(b)?.quotient else panic("the model divided by zero")
}

fn part(a: Integer, n: Int) -> Integer {
  a.div_rem_truncated(Integer.from_int(n))?.quotient else panic("the model divided by zero")
}

pub fn floor(x: Integer) -> Integer {
  x.sub(x.div_rem_floor(whole(1))?.remainder else panic("1 isn't zero"))
}

pub fn ceiling(x: Integer) -> Integer {
  if floor(x) == x { x } else { floor(x).add(whole(1)) }
}

pub fn square_root(x: Integer) -> Integer { x.magnitude.shl(bits).sqrt().to_integer() }

// Adds the terms x^k / k!, each multiplied by the next of `signs`.
fn taylor(x: Integer, signs: [Int]) -> Integer {
  var total = whole(0), term = whole(1), k = 0
  while not term.is_zero() {
    total = total.add(term.mul_int(signs[k % signs.size]))
    k += 1
    term = part(times(term, x), k)
  }

  total
}

pub fn exponential(x: Integer) -> Integer { taylor(x, [1]) }
pub fn sine(x: Integer) -> Integer { taylor(x, [0, 1, 0, -1]) }
pub fn cosine(x: Integer) -> Integer { taylor(x, [1, 0, -1, 0]) }

// Returns the cosine and the sine, or their hyperbolic cousins.
pub fn point(curve: Curve, x: Integer) -> (Integer, Integer) {
  if curve is :circle { (cosine(x), sine(x)) } else { (taylor(x, [1, 0]), taylor(x, [0, 1])) }
}

// Returns x + sign x^3 / 3 + x^5 / 5 + ..., for a small x.
fn odd_series(x: Integer, sign: Int) -> Integer {
  var total = whole(0), power = x, k = 1
  while power.magnitude.bit_length() > 1 {
    total = total.add(part(power, k))
    power = times(times(power, x), x).mul_int(sign)
    k += 2
  }

  total
}

pub fn logarithm(x: Integer) -> Integer {
  var root = x
  for _ in 0..10 { root = square_root(root) }
  odd_series(over(root.sub(whole(1)), root.add(whole(1))), 1).shl(11)
}

pub fn arctangent(x: Integer) -> Integer {
  var half = x
  for _ in 0..4 {
    half = over(half, whole(1).add(square_root(whole(1).add(times(half, half)))))
  }

  odd_series(half, -1).shl(4)
}

pub fn pi() -> Integer { arctangent(whole(1)).shl(2) }

// Returns the model's number for this many units of 2^-precision.
pub fn from_units(units: Integer, precision: Int) -> Integer {
  if precision <= bits { units.shl(bits - precision) } else { units.shr(precision - bits) }
}

// Allows for the model's own error, which is far below any unit that the tests ask for.
pub fn holds(around: Ball, truth: Integer) -> Bool {
  distance = from_units(to_reference(around.center), around.precision).sub(truth).abs()
  radius = from_units(Integer.from_int(around.radius.mantissa), -around.radius.exponent)
  distance.compare(radius.add(Integer.from_int(1).shl(bits - 500))) <= 0
}
