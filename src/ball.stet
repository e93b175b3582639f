// Arithmetic that keeps track of its own error. If the true operands lie in their balls, the true
// result lies in the ball that comes back. So a poor choice of working precision makes a ball wide,
// which is noticed, and can't make it wrong.
part proofs/ball

import ./bigint { Big }
import ./bound { Bound }
import ./dyadic { Number, two_to, unity }
import ./meaning { is_quotient, signed, size_of, value }
import ./products { transform_is_exact }

// Stands for the numbers within `radius` of `center` units, where a unit is 2^-precision.
pub data Ball { center: Big, precision: Int, radius: Bound }

pub spec fn Ball.middle(self) -> Int { @center.value() * two_to(-@precision) }

pub spec fn Ball.holds(self, grains: Int) -> Bool { size_of(grains - @middle()) <= @radius.value() }

// Says whether this ball holds all that the other does.
pub spec fn Ball.encloses(self, other: Ball) -> Bool {
  size_of(other.middle() - @middle()) + other.radius.value() <= @radius.value()
}

// The same, for a number that needn't be a whole number of grains.
pub spec fn Ball.holds_ratio(self, grains: Int, divisor: Int) -> Bool {
  size_of(grains - @middle() * divisor) <= @radius.value() * size_of(divisor)
}

pub spec fn Ball.holds_products(self, a: Ball, b: Ball) -> Bool {
  opaque

  every x: Number {
    every y: Number {
      if a.holds(x.grains) and b.holds(y.grains) { @holds_ratio(x.grains * y.grains, unity()) }
    }
  }
}

pub spec fn is_within_one_unit(units: Big, precision: Int, x: Number) -> Bool {
  size_of(x.grains - units.value() * two_to(-precision)) <= two_to(-precision)
}

pub const zero = exact(bigint.zero)
pub const one = exact(bigint.one)

// Returns center * 2^-precision.
pub fn exact(take center: Big, precision: Int = 0) -> Ball {
  Ball { center, precision, radius: bound.zero }
}

pub fn whole(n: Int) -> Ball { exact(Big(n)) }

pub fn within_one_unit(take center: Big, precision: Int) -> Ball {
  claim result.center == center and result.precision == precision
  claim result.radius.value() == two_to(-precision)

  Ball { center, precision, radius: Bound(1, -precision) }
}

// The ends of the ball, in its units, rounded outward.
pub fn Ball.low(self) -> Big {
  claim result.value() * two_to(-@precision) <= @middle() - @radius.value()

  @center.minus(@radius.to_units(@precision))
}

pub fn Ball.high(self) -> Big {
  claim result.value() * two_to(-@precision) >= @middle() + @radius.value()

  @center.plus(@radius.to_units(@precision))
}

// Returns the center, as an exact number.
pub fn Ball.midpoint(take self) -> Ball { Ball { ..self, radius: bound.zero } }

pub fn Ball.greatest(self) -> Bound {
  claim every x: Number {
    if @holds(x.grains) { size_of(x.grains) <= result.value() }
  }

  bound.above(@center, -@precision).plus(@radius)
}

// Returns none if the ball may hold zero.
pub fn Ball.least(self) -> Bound? {
  claim if result is some(least) { 0 < least.value() <= size_of(@middle()) - @radius.value() }

  bound.below(@center, -@precision).minus(@radius)
}

pub fn Ball.magnitude(self) -> Int {
  claim every x: Number {
    if @holds(x.grains) { size_of(x.grains) < two_to(result) }
  }

  @greatest().magnitude()
}

pub fn Ball.excludes_zero(self) -> Bool {
  claim every x: Number {
    if result and @holds(x.grains) { x.grains != 0 and (x.grains < 0) == @center.is_negative }
  }

  @least() is not none
}

pub fn Ball.is_positive(self) -> Bool { @excludes_zero() and not @center.is_negative }

pub fn Ball.negated(take self) -> Ball {
  claim result.middle() == -@middle()
    and result.radius == @radius
    and result.precision == @precision

  Ball { center: (take @center).negated(), precision: @precision, radius: @radius }
}

pub fn Ball.times_sign(take self, sign: Int) -> Ball {
  if sign < 0 { @negated() } else { self }
}

// Multiplies by 2^bits.
pub fn Ball.scaled(take self, bits: Int) -> Ball {
  claim every x: Number {
    if @holds(x.grains) { result.holds_ratio(x.grains * two_to(bits), unity()) }
  }

  proof scaling_keeps_truth(self, bits)
  Ball { ..self, precision: @precision - bits, radius: @radius.scaled(bits) }
}

pub fn Ball.widened(take self, error: Bound) -> Ball {
  claim result.center == @center and result.precision == @precision
  claim result.radius.value() >= @radius.value() + error.value()

  Ball { ..self, radius: @radius.plus(error) }
}

// Drops any bits that are finer than this precision.
pub fn Ball.cut_to(self, precision: Int) -> Ball {
  claim result.encloses(self)

  if precision >= @precision { return self }
  center = @center.shifted(precision - @precision)
  proof cutting_loses_a_unit(self, center, precision)
  Ball { center, precision, radius: @radius.plus(Bound(1, -precision)) }
}

// Keeps at most this many significant bits.
pub fn Ball.trimmed(self, bits: Size) -> Ball {
  claim result.encloses(self)

  @cut_to(@precision - @center.bit_length() + bits)
}

// Returns none if the ball is too wide for this precision.
pub fn Ball.to_units(self, precision: Int) -> Big? {
  claim every x: Number {
    if result is some(units) and @holds(x.grains) { is_within_one_unit(units, precision, x) }
  }

  // Rounding costs up to half a unit, so the radius has to be within the other half.
  magnitude = @radius.magnitude()
  if magnitude + precision >= 0 { return none }
  proof dyadic.two_to_grows(magnitude, -precision)
  rounded(@center, @precision, precision)
}

// Takes a number in units of 2^-from, and returns the nearest in units of 2^-to.
pub fn rounded(units: Big, from: Int, to: Int) -> Big {
  claim 2 * size_of(result.value() * two_to(-to) - units.value() * two_to(-from)) <= two_to(-to)
  claim if to >= from {
    result.value() * two_to(-to) == units.value() * two_to(-from)
  }

  nearest = units.shifted_to_nearest(to - from)
  proof rounding_loses_half_a_unit(units.value(), from, nearest.value(), to)
  nearest
}

pub fn Ball.plus(take self, other: Ball) -> Ball {
  claim result.middle() == @middle() + other.middle()
  claim result.radius.value() >= @radius.value() + other.radius.value()
  claim every x: Number {
    every y: Number {
      if @holds(x.grains) and other.holds(y.grains) { result.holds(x.grains + y.grains) }
    }
  }

  bits = other.precision - @precision
  proof dyadic.two_to_more(-max(@precision, other.precision), size_of(bits))
  center = match bits.sign() {
    0 => (take @center).plus(other.center)
    1 => @center.shifted(bits).plus(other.center)
    else => (take @center).plus(other.center.shifted(-bits))
  }

  Ball { center, precision: max(@precision, other.precision), radius: @radius.plus(other.radius) }
}

pub fn Ball.minus(take self, other: Ball) -> Ball {
  claim every x: Number {
    every y: Number {
      if @holds(x.grains) and other.holds(y.grains) { result.holds(x.grains - y.grains) }
    }
  }

  @negated().plus(other).negated()
}

// Returns the product to this precision, or exactly if that takes no more bits. The operands' limbs
// that are too low to matter are left out.
pub fn Ball.times(self, other: Ball, precision: Int) -> Ball {
  claim if transform_is_exact() { result.holds_products(self, other) }

  (a, b) = (@top(precision + other.magnitude()), other.top(precision + @magnitude()))
  center = bigint.product(@center.is_negative != other.center.is_negative, a.limbs, b.limbs)
  spec exact_center = center.value()
  product = a.product(b, center, precision)
  proof if transform_is_exact() { tops_give_product(self, other, a, b, exact_center, product) }
  product
}

pub fn Ball.squared(self, precision: Int) -> Ball {
  claim if transform_is_exact() { result.holds_products(self, self) }

  a = @top(precision + @magnitude())
  square = a.product(a, bigint.square(a.limbs), precision)
  proof if transform_is_exact() {
    tops_give_product(self, self, a, a, value(a.limbs) * value(a.limbs), square)
  }

  square
}

// These two count significant bits instead.
pub fn Ball.times_to_bits(self, other: Ball, bits: Size) -> Ball {
  claim if transform_is_exact() { result.holds_products(self, other) }

  @times(other, bits - @magnitude() - other.magnitude())
}

pub fn Ball.squared_to_bits(self, bits: Size) -> Ball {
  claim if transform_is_exact() { result.holds_products(self, self) }

  @squared(bits - 2 * @magnitude())
}

// The top limbs of a ball's center, with a radius that allows for the rest.
type Top { limbs: [u64], precision: Int, radius: Bound, size: Bound }

fn Ball.top(self, precision: Int) -> Top {
  claim result.stands_for(self)

  // One limb always stays, so that the error is never larger than the number.
  dropped = max(min((@precision - precision) / 64, @center.magnitude.size - 1), 0)
  kept = @precision - 64 * dropped
  proof dropping_limbs_loses_a_unit(self, dropped)
  Top {
    limbs: @center.magnitude[dropped..],
    precision: kept,
    radius: if dropped == 0 { @radius } else { @radius.plus(Bound(1, -kept)) },
    size: bound.above(@center, -@precision),
  }
}

// `center` is the product of the two centers.
fn Top.product(self, other: Top, take center: Big, precision: Int) -> Ball {
  claim result.allows_for(self, other, center.value())

  reach = @size.plus(@radius)
  radius = reach.times(other.radius).plus(other.size.times(@radius))
  full = Ball { center, precision: @precision + other.precision, radius }
  prove radius.value() * unity() >= @spread(other)
  if full.precision > precision { full.cut_to(precision) } else { full }
}

// Keeps this many significant bits, less about two for each bit of the exponent.
pub fn Ball.power(self, exponent: Size, bits: Size) -> Ball {
  if exponent == 0 { return one }
  var total = @trimmed(bits)
  for bit in reverse 0..u64(exponent).bit_width() - 1 {
    total = total.squared_to_bits(bits)
    if (exponent >> bit) % 2 == 1 { total = total.times_to_bits(self, bits) }
  }

  total
}

// Divides by long division, so it's only fast if the divisor or the quotient is short.
pub fn Ball.over(self, divisor: Big, precision: Int) -> Ball {
  require not divisor.is_zero()
  claim every x: Number {
    if transform_is_exact() and @holds(x.grains) { result.holds_ratio(x.grains, divisor.value()) }
  }

  scaled = @center.shifted(precision - @precision)
  least = bound.below(divisor, 0)
  error = @radius.divided_by(least)
  quotient = within_one_unit(scaled.divided_by(divisor), precision).widened(error)
  proof if transform_is_exact() {
    quotient_is_held(self, scaled, divisor, least, error, quotient)
  }

  quotient
}

// Returns m and e for which the center is about m * 2^e.
pub fn Ball.float_parts(self) -> (F64, Int) {
  dropped = max(@center.bit_length() - 53, 0)
  (F64(@center.sign() * @center.bits_from(dropped)), dropped - @precision)
}

// Returns an exact number near x.
pub fn from_float(x: F64, precision: Size) -> Ball {
  exact(Big((x * F64(1 << precision)).to_int() else panic("the caller's float fits")), precision)
}
