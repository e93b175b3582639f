// Arithmetic that keeps track of its own error. If the true operands lie in their balls, the true
// result lies in the ball that comes back. So a poor choice of working precision makes a ball wide,
// which is noticed, and can't make it wrong.
import ./bigint { Big }
import ./bound { Bound }

// Stands for the numbers within `radius` of `center` units, where a unit is 2^-precision.
pub data Ball { center: Big, precision: Int, radius: Bound }

pub const zero = exact(bigint.zero)
pub const one = exact(bigint.one)

// Returns center * 2^-precision.
pub fn exact(take center: Big, precision: Int = 0) -> Ball {
  Ball { center, precision, radius: bound.zero }
}

pub fn whole(n: Int) -> Ball { exact(Big(n)) }

pub fn within_one_unit(take center: Big, precision: Int) -> Ball {
  Ball { center, precision, radius: Bound(1, -precision) }
}

// The ends of the ball, in its units, rounded outward.
pub fn Ball.low(self) -> Big { @center.minus(@radius.to_units(@precision)) }
pub fn Ball.high(self) -> Big { @center.plus(@radius.to_units(@precision)) }

// Returns the center, as an exact number.
pub fn Ball.midpoint(take self) -> Ball { Ball { ..self, radius: bound.zero } }

// Nothing in the ball is larger in size than this.
pub fn Ball.greatest(self) -> Bound { bound.above(@center, -@precision).plus(@radius) }

// Nothing in the ball is smaller in size than this. Returns none if it may hold zero.
pub fn Ball.least(self) -> Bound? { bound.below(@center, -@precision).minus(@radius) }

// Returns an n for which all that's in the ball is below 2^n in size.
pub fn Ball.magnitude(self) -> Int { @greatest().magnitude() }

pub fn Ball.excludes_zero(self) -> Bool { @least() is not none }
pub fn Ball.is_positive(self) -> Bool { @excludes_zero() and not @center.is_negative }

pub fn Ball.negated(take self) -> Ball {
  Ball { center: (take @center).negated(), precision: @precision, radius: @radius }
}

pub fn Ball.times_sign(take self, sign: Int) -> Ball {
  if sign < 0 { @negated() } else { self }
}

// Multiplies by 2^bits.
pub fn Ball.scaled(take self, bits: Int) -> Ball {
  Ball { ..self, precision: @precision - bits, radius: @radius.scaled(bits) }
}

// Allows for a further error.
pub fn Ball.widened(take self, error: Bound) -> Ball {
  Ball { ..self, radius: @radius.plus(error) }
}

// Drops any bits that are finer than this precision.
pub fn Ball.cut_to(self, precision: Int) -> Ball {
  if precision >= @precision { return self }
  Ball {
    center: @center.shifted(precision - @precision),
    precision,
    radius: @radius.plus(Bound(1, -precision)),
  }
}

// Keeps at most this many significant bits.
pub fn Ball.trimmed(self, bits: Size) -> Ball { @cut_to(@precision - @center.bit_length() + bits) }

// Returns an integer that's within one unit of all that's in the ball, where a unit is
// 2^-precision. Returns none if the ball is too wide to promise that.
pub fn Ball.to_units(self, precision: Int) -> Big? {
  // Rounding costs up to half a unit, so the radius has to be within the other half.
  if @radius.magnitude() + precision >= 0 { return none }
  @center.shifted_to_nearest(precision - @precision)
}

pub fn Ball.plus(take self, other: Ball) -> Ball {
  bits = other.precision - @precision
  center = match bits.sign() {
    0 => (take @center).plus(other.center)
    1 => @center.shifted(bits).plus(other.center)
    else => (take @center).plus(other.center.shifted(-bits))
  }

  Ball { center, precision: max(@precision, other.precision), radius: @radius.plus(other.radius) }
}

pub fn Ball.minus(take self, other: Ball) -> Ball { @negated().plus(other).negated() }

// Returns the product to this precision, or exactly if that takes no more bits. The operands' limbs
// that are too low to matter are left out.
pub fn Ball.times(self, other: Ball, precision: Int) -> Ball {
  (a, b) = (@top(precision + other.magnitude()), other.top(precision + @magnitude()))
  a.product(
    b,
    bigint.product(@center.is_negative != other.center.is_negative, a.limbs, b.limbs),
    precision,
  )
}

pub fn Ball.squared(self, precision: Int) -> Ball {
  a = @top(precision + @magnitude())
  a.product(a, bigint.square(a.limbs), precision)
}

// These two count significant bits instead.
pub fn Ball.times_to_bits(self, other: Ball, bits: Size) -> Ball {
  @times(other, bits - @magnitude() - other.magnitude())
}

pub fn Ball.squared_to_bits(self, bits: Size) -> Ball { @squared(bits - 2 * @magnitude()) }

// The top limbs of a ball's center, with a radius that allows for the rest.
type Top { limbs: [u64], precision: Int, radius: Bound, size: Bound }

fn Ball.top(self, precision: Int) -> Top {
  // One limb always stays, so that the error is never larger than the number.
  dropped = max(min((@precision - precision) / 64, @center.magnitude.size - 1), 0)
  kept = @precision - 64 * dropped
  Top {
    limbs: @center.magnitude[dropped..],
    precision: kept,
    radius: if dropped == 0 { @radius } else { @radius.plus(Bound(1, -kept)) },
    size: bound.above(@center, -@precision),
  }
}

// `center` is the product of the two centers.
fn Top.product(self, other: Top, take center: Big, precision: Int) -> Ball {
  radius = @size.plus(@radius).times(other.radius).plus(other.size.times(@radius))
  full = Ball { center, precision: @precision + other.precision, radius }
  if full.precision > precision { full.cut_to(precision) } else { full }
}

// Keeps this many significant bits, less about two for each bit of the exponent.
pub fn Ball.power(self, exponent: Size, bits: Size) -> Ball {
  if exponent == 0 { return one }
  var total = @trimmed(bits)
  for bit in reverse 0..u64(exponent).bit_width() - 1 {
    total = total.squared_to_bits(bits)
    if (exponent >> bit) % 2 == 1 { total = total.times_to_bits(self, bits) }
  }

  total
}

// Divides by long division, so it's only fast if the divisor or the quotient is short.
pub fn Ball.over(self, divisor: Big, precision: Int) -> Ball {
  require not divisor.is_zero()

  within_one_unit(@center.shifted(precision - @precision).divided_by(divisor), precision)
    .widened(@radius.divided_by(bound.below(divisor, 0)))
}

// Returns m and e for which the center is about m * 2^e.
pub fn Ball.float_parts(self) -> (F64, Int) {
  dropped = max(@center.bit_length() - 53, 0)
  (F64(@center.sign() * @center.bits_from(dropped)), dropped - @precision)
}

// Returns an exact number near x.
pub fn from_float(x: F64, precision: Size) -> Ball {
  exact(Big((x * F64(1 << precision)).to_int() else panic("the caller's float fits")), precision)
}
