// Arithmetic that keeps track of its own error. If the true operands lie in their balls, the true
// result lies in the ball that comes back. So a poor choice of working precision makes a ball wide,
// which is noticed, and can't make it wrong.
import ./bigint { Big }

// Stands for the numbers within `radius` units of `center`, where a unit is 2^-precision.
pub data Ball { center: Big, radius: Big, precision: Int } where not radius.is_negative

pub const one = exact(bigint.one)

// Returns center * 2^-precision.
pub fn exact(center: Big, precision: Int = 0) -> Ball {
  Ball { center, radius: bigint.zero, precision }
}

pub fn within_one_unit(center: Big, precision: Int) -> Ball {
  Ball { center, radius: bigint.one, precision }
}

pub fn ratio(numerator: Big, denominator: Big, precision: Int) -> Ball {
  within_one_unit(scaled_quotient(numerator, denominator, precision), precision)
}

// Returns numerator / denominator * 2^bits, rounded toward zero.
fn scaled_quotient(numerator: Big, denominator: Big, bits: Int) -> Big {
  numerator.shifted(bits).divided_by(denominator)
}

// The ends of the ball, in its units.
pub fn Ball.low(self) -> Big { @center.minus(@radius) }
pub fn Ball.high(self) -> Big { @center.plus(@radius) }

// Returns an n for which all that's in the ball is below 2^n in size.
pub fn Ball.magnitude(self) -> Int { @center.abs().plus(@radius).bit_length() - @precision }

pub fn Ball.excludes_zero(self) -> Bool { @radius.is_below(@center.abs()) }

pub fn Ball.negated(self) -> Ball { Ball { ..self, center: @center.negated() } }

// Multiplies by 2^bits.
pub fn Ball.scaled(self, bits: Int) -> Ball { Ball { ..self, precision: @precision - bits } }

// Allows for a further error of up to 2^magnitude.
pub fn Ball.widened(self, magnitude: Int) -> Ball {
  Ball { ..self, radius: @radius.plus(bigint.power_of_two(max(magnitude + @precision, 0))) }
}

// Allows for the error in a function's argument, if that function was only worked out at the
// argument's center, and is never steeper than `slope`.
pub fn Ball.widened_by(self, argument: Ball, slope: Size) -> Ball {
  @plus(Ball { ..argument, center: bigint.zero, radius: argument.radius.times(Big(slope)) })
}

pub fn Ball.at_precision(self, precision: Int) -> Ball {
  bits = precision - @precision

  // Dropping bits takes under one unit from the center, and under one from the radius.
  lost = Big(if bits < 0 { 2 } else { 0 })
  Ball { center: @center.shifted(bits), radius: @radius.shifted(bits).plus(lost), precision }
}

// Keeps at most this many significant bits.
pub fn Ball.trimmed(self, bits: Size) -> Ball {
  @at_precision(@precision - max(@center.bit_length() - bits, 0))
}

// Returns an integer that's within one unit of all that's in the ball, where a unit is
// 2^-precision. Returns none if the ball is too wide to promise that.
pub fn Ball.to_units(self, precision: Int) -> Big? {
  // Rounding costs up to half a unit, so the radius has to be within the other half.
  bits = precision - @precision
  if not @radius.is_zero() and @radius.bit_length() + bits >= 0 { return none }
  @center.shifted_to_nearest(bits)
}

pub fn Ball.plus(self, other: Ball) -> Ball {
  precision = max(@precision, other.precision)
  (a, b) = (@at_precision(precision), other.at_precision(precision))
  Ball { center: a.center.plus(b.center), radius: a.radius.plus(b.radius), precision }
}

pub fn Ball.minus(self, other: Ball) -> Ball { @plus(other.negated()) }

pub fn Ball.times(self, other: Ball) -> Ball {
  Ball {
    center: @center.times(other.center),
    radius: @center.abs().plus(@radius).times(other.radius).plus(other.center.abs().times(@radius)),
    precision: @precision + other.precision,
  }
}

pub fn Ball.divided_by(self, divisor: Ball, precision: Int) -> Ball {
  require divisor.excludes_zero()

  // If a and b are off by r and s, then a / b is off by at most (r + |a / b| s) / (|b| - s). Each
  // `plus(one)` covers a quotient that was rounded down.
  bits = precision - @precision + divisor.precision
  center = scaled_quotient(@center, divisor.center, bits)
  spread =
    @radius.shifted(bits).plus(bigint.one).plus(center.abs().plus(bigint.one).times(divisor.radius))
  error = spread.divided_by(divisor.center.abs().minus(divisor.radius)).plus(bigint.one)
  Ball { center, radius: error.plus(bigint.one), precision }
}

// The true operand mustn't be negative, though the ball may reach below zero.
pub fn Ball.square_root(self, precision: Int) -> Ball {
  square = @at_precision(2 * precision)
  if square.low().sign() <= 0 {
    return Ball { center: bigint.zero, radius: square.high().root(2).plus(bigint.one), precision }
  }

  // sqrt(x) - sqrt(c) is (x - c) / (sqrt(x) + sqrt(c)). The quotient and the root are rounded down.
  center = square.center.root(2)
  Ball { center, radius: square.radius.divided_by(center).plus(Big(2)), precision }
}
