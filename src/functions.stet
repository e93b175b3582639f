// Powers, logarithms and trigonometry on values. Each checks its domain, and gives an exact answer
// where it knows one.
import ./bigint { Big }
import ./fraction { Fraction }
import ./real { Reals }
import ./value { Problem, Value, divide, exact, inexact, multiply, nonzero, sign, sum, to_real }

// A whole power up to this is found by multiplying, which doesn't need the sign of its base.
const max_multiplied_power = 64

// These are the angles of the first quadrant whose sines are known, in twelfths of pi, and the
// squares of those sines.
const special_angles: List<(Int, Fraction)> = [
  (0, fraction.zero),
  (2, Fraction(1, 4)),
  (3, Fraction(1, 2)),
  (4, Fraction(3, 4)),
  (6, fraction.one),
]

const right_angle = twelfths_of_pi(6)

pub fn square_root(edit reals: Reals, x: Value) -> Value {
  role = "the argument of a root"
  if sign(edit reals, x, role) < 0 { fail Problem.undefined("an even root of a negative number") }
  if x.fraction() is some(square) { return value.square_root_of(square) }
  inexact(reals.make(:square_root(nonzero(edit reals, x, role))))
}

pub fn power(edit reals: Reals, base: Value, exponent: Value) -> Value {
  if exponent.fraction() is some(ratio) {
    if ratio.is_whole() { return whole_power(edit reals, base, ratio.numerator) }
    if ratio.denominator == Big(2) {
      return whole_power(edit reals, square_root(edit reals, base), ratio.numerator)
    }
  }

  match sign(edit reals, base, "the base of a power") {
    0 if sign(edit reals, exponent, "the exponent of a power of zero") < 0 =>
      fail Problem.undefined("division by zero")
    0 => value.zero
    1 => positive_power(edit reals, base, exponent)
    else => {
      // The exponent may yet equal a fraction, as ln(8) / ln(2) does, so there may be a value.
      ratio = exponent.fraction() else fail Problem.undecided(
        "a negative number to a power that isn't known to be an exact fraction"
      )
      if not ratio.denominator.is_odd() {
        fail Problem.undefined("an even root of a negative number")
      }

      size = positive_power(edit reals, base.negated(), exponent)
      if ratio.numerator.is_odd() { size.negated() } else { size }
    }
  }
}

fn positive_power(edit reals: Reals, base: Value, exponent: Value) -> Value {
  if base.fraction() is some(x)
      and exponent.fraction() is some(ratio)
      and ratio.denominator.to_int() is some(degree)
      and degree <= x.bit_length()
      and x.root(degree) is some(root) {
    return whole_power(edit reals, exact(root), ratio.numerator)
  }

  power_by_logarithm(edit reals, base, exponent)
}

fn power_by_logarithm(edit reals: Reals, base: Value, exponent: Value) -> Value {
  exponential(edit reals, multiply(edit reals, exponent, natural_logarithm(edit reals, base)))
}

// 0^0 is 1, like any other empty product.
fn whole_power(edit reals: Reals, base: Value, exponent: Big) -> Value {
  if exponent.is_zero() { return value.one }
  if exponent.is_negative {
    return whole_power(edit reals, divide(edit reals, value.one, base), (copy exponent).negated())
  }

  if exponent == bigint.one or base == value.zero { return base }
  if base.fraction() is some(x) {
    // This underestimates the power's length, so every power that's short enough is exact.
    if exponent.to_int() is some(small)
        and Size.of(small) is some(n)
        and i128(x.bit_length() - 1) * n <= reals.max_magnitude {
      return value.scaled(edit reals, x.power(n), :one)
    }
  } else if base.factor is :square_root(_) or not Big(max_multiplied_power).is_below(exponent) {
    even = whole_power(edit reals, multiply(edit reals, base, base), exponent.shifted(-1))
    return if exponent.is_odd() { multiply(edit reals, even, base) } else { even }
  }

  is_negative = sign(edit reals, base, "the base of a power") < 0
  size = power_by_logarithm(
    edit reals,
    if is_negative { base.negated() } else { base },
    exact(fraction.whole(exponent)),
  )
  if is_negative and exponent.is_odd() { size.negated() } else { size }
}

pub fn exponential(edit reals: Reals, x: Value) -> Value {
  if x.fraction() is some(exponent) { return value.power_of_e(exponent) }
  inexact(reals.make(:exponential(to_real(edit reals, x))))
}

pub fn natural_logarithm(edit reals: Reals, x: Value) -> Value {
  role = "the argument of a logarithm"
  if sign(edit reals, x, role) <= 0 {
    fail Problem.undefined("the logarithm of a number that isn't positive")
  }

  if x == value.one { return value.zero }
  if x.factor is :power_of_e(exponent) and x.coefficient == fraction.one { return exact(exponent) }
  inexact(reals.make(:logarithm(nonzero(edit reals, x, role))))
}

pub fn logarithm(edit reals: Reals, x: Value, base: Value) -> Value {
  if base == value.one { fail Problem.undefined("a logarithm to the base 1") }
  (top, bottom) = (natural_logarithm(edit reals, x), natural_logarithm(edit reals, base))

  // Squaring both numbers doesn't change the logarithm, and lets either be a square root.
  if exact_square(x) is some(a)
      and exact_square(base) is some(b)
      and a.logarithm(b) is some(ratio) {
    return exact(ratio)
  }

  divide(edit reals, top, bottom)
}

fn exact_square(x: Value) -> Fraction? {
  match x.factor {
    :one => x.coefficient.power(2)
    :square_root(n) => x.coefficient.power(2).times(fraction.whole(n))
    :pi | :power_of_e(_) | :other(_) => none
  }
}

fn twelfths_of_pi(n: Int) -> Value {
  if n == 0 { value.zero } else { Value { coefficient: Fraction(n, 12), factor: :pi } }
}

// Returns the sine of the angle plus `offset` twelfths of pi, if it's one of the known ones.
fn special_sine(angle: Value, offset: Int) -> Value? {
  if angle.factor is not :pi and angle != value.zero { return none }
  twelfths = angle.coefficient.times(Fraction(12))
  if not twelfths.is_whole() { return none }
  rest = twelfths.numerator.divided_with_remainder(Big(24)).1.to_int() else panic("it's below 24")
  position = (rest + offset).floor_mod(24)
  from_axis = min(position % 12, 12 - position % 12)
  (_, square) = try special_angles.first_where(((known, _)) => known == from_axis)
  size = value.square_root_of(square)
  if position < 12 { size } else { size.negated() }
}

pub fn sine(edit reals: Reals, angle: Value) -> Value {
  special_sine(angle, 0) else inexact(reals.make(:sine(to_real(edit reals, angle))))
}

pub fn cosine(edit reals: Reals, angle: Value) -> Value {
  special_sine(angle, 6) else inexact(reals.make(:cosine(to_real(edit reals, angle))))
}

pub fn tangent(edit reals: Reals, angle: Value) -> Value {
  across = cosine(edit reals, angle)
  if sign(edit reals, across, "the cosine that a tangent divides by") == 0 {
    fail Problem.undefined("the tangent of a right angle")
  }

  divide(edit reals, sine(edit reals, angle), across)
}

pub fn arctangent(edit reals: Reals, x: Value) -> Value {
  if exact_square(x) is some(square) {
    // If t is an angle's tangent, the square of its sine is t^2 / (1 + t^2).
    for (twelfths, sine_square) in special_angles {
      if sine_square.times(square.plus(fraction.one)) == square {
        return twelfths_of_pi(twelfths * x.coefficient.sign())
      }
    }
  }

  inexact(reals.make(:arctangent(to_real(edit reals, x))))
}

pub fn arcsine(edit reals: Reals, x: Value) -> Value {
  cosine_square = sum(edit reals, [value.one, multiply(edit reals, x, x).negated()])
  match sign(edit reals, cosine_square, "1 - x^2, in asin(x) or acos(x),") {
    0 => multiply(edit reals, x, right_angle)
    1 => arctangent(edit reals, divide(edit reals, x, square_root(edit reals, cosine_square)))
    else => fail Problem.undefined("asin or acos of a number outside -1 to 1")
  }
}

pub fn arccosine(edit reals: Reals, x: Value) -> Value {
  sum(edit reals, [right_angle, arcsine(edit reals, x).negated()])
}
