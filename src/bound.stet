// Upper bounds on errors. A bound is a short float of unlimited range, and every operation on it
// rounds up, so keeping track of an error costs next to nothing.
part proofs/bound

import ./bigint { Big }
import ./dyadic { two_to, unity }
import ./meaning { is_quotient }

const mantissa_bits = 30

// This is far below any precision, but leaves room to add a few magnitudes.
const magnitude_of_zero = -(1 << 56)

type Mantissa = Int where 0 <= it <= 1 << mantissa_bits

pub type Bound { pub readonly mantissa: Mantissa, pub readonly exponent: Int }
  claim @mantissa == 0 or @mantissa >= 1 << (mantissa_bits - 1)

pub spec fn Bound.value(self) -> Int {
  claim result >= 0 and (result == 0) == (@mantissa == 0)

  @mantissa * two_to(@exponent)
}

pub const zero = Bound { mantissa: 0, exponent: 0 }

pub fn Bound.new(n: Int, exponent: Int = 0) -> Bound {
  require n >= 0
  claim result.value() >= n * two_to(exponent)
  claim if n <= 1 << mantissa_bits { result.value() == n * two_to(exponent) }

  if n == 0 { return zero }
  excess = u64(n).bit_width() - mantissa_bits
  mantissa = if excess > 0 { ((n - 1) >> excess) + 1 } else { n << -excess }
  proof mantissa_covers(n, exponent, excess, mantissa)
  Bound { mantissa, exponent: exponent + excess }
}

pub fn above(n: Big, exponent: Int) -> Bound {
  claim result.value() >= n.size() * two_to(exponent)

  dropped = max(n.bit_length() - mantissa_bits, 0)
  top = n.bits_from(dropped)
  proof top_bits_bound(top, n.size(), exponent, dropped)
  Bound(top + Int(dropped > 0), exponent + dropped)
}

// Returns a bound to subtract from or to divide by.
pub fn below(n: Big, exponent: Int) -> Bound {
  claim result.value() <= n.size() * two_to(exponent)

  length = n.bit_length()
  dropped = max(length - mantissa_bits, 0)
  top = n.bits_from(dropped)
  proof {
    top_bits_bound(top, n.size(), exponent, dropped)
    top_bits_fit(top, n.size(), length, dropped)
  }

  Bound(top, exponent + dropped)
}

pub fn Bound.is_zero(self) -> Bool { @mantissa == 0 }

pub fn Bound.magnitude(self) -> Int {
  claim @value() < two_to(result) and (@is_zero() or two_to(result - 1) <= @value())

  proof width_gives_magnitude(@mantissa, @exponent)
  if @is_zero() { magnitude_of_zero } else { @exponent + u64(@mantissa).bit_width() }
}

// Multiplies by 2^bits.
pub fn Bound.scaled(self, bits: Int) -> Bound {
  claim result.value() * unity() == @value() * two_to(bits)

  proof dyadic.two_to_sum(@exponent, bits)
  Bound { ..self, exponent: @exponent + bits }
}

// Returns the bound in units of 2^-precision, rounded up.
pub fn Bound.to_units(self, precision: Int) -> Big {
  claim (result.value() - 1) * two_to(-precision) < @value() <= result.value() * two_to(-precision)

  bits = @exponent + precision
  if bits >= 0 {
    proof dyadic.two_to_more(-precision, bits)
    return Big(@mantissa).shifted(bits)
  }

  units = shifted_up(@mantissa, -bits)
  proof rounded_up_in_grains(units, @mantissa, @exponent, -bits)
  Big(units)
}

// Returns n / 2^bits, rounded up.
fn shifted_up(n: Int, bits: Size) -> Int {
  proved require n >= 0
  claim (result - 1) * pow2(bits) < n <= result * pow2(bits)

  proof {
    pow2_is_shift(min(bits, 63))
    pow2_grows(min(bits, 63), bits)
  }

  ((n - 1) >> min(bits, 63)) + 1
}

pub fn Bound.larger(self, other: Bound) -> Bound {
  claim result.value() == max(@value(), other.value())

  if other.minus(self) is none { self } else { other }
}

pub fn Bound.plus(self, other: Bound) -> Bound {
  claim result.value() >= @value() + other.value()

  if @is_zero() { return other }
  if other.is_zero() { return self }
  exponent = max(@exponent, other.exponent) - mantissa_bits
  Bound(@wide_mantissa(exponent) + other.wide_mantissa(exponent), exponent)
}

// Returns the bound in units of 2^exponent, rounded up. That has to fit in twice a mantissa's bits.
fn Bound.wide_mantissa(self, exponent: Int) -> Int {
  claim (result - 1) * two_to(exponent) < @value() <= result * two_to(exponent)
  claim if exponent == @exponent - mantissa_bits { result * two_to(exponent) == @value() }

  bits = exponent - @exponent + mantissa_bits
  wide = shifted_up(@mantissa << mantissa_bits, bits)
  proof {
    rounded_up_in_grains(wide, @mantissa << mantissa_bits, @exponent - mantissa_bits, bits)
    widening_is_exact(@mantissa, @exponent)
  }

  wide
}

// This alone rounds down, as it's for a divisor. Returns none unless something is left.
pub fn Bound.minus(self, other: Bound) -> Bound? {
  claim if result is some(rest) { 0 < rest.value() <= @value() - other.value() }
  claim (result is none) == (@value() <= other.value())

  if @is_zero() { return none }
  if not other.is_zero() and other.exponent > @exponent {
    proof higher_exponent_decides(self, other)
    return none
  }

  exponent = @exponent - mantissa_bits
  rest = @wide_mantissa(exponent) - if other.is_zero() { 0 } else { other.wide_mantissa(exponent) }
  if rest <= 0 {
    proof near_mantissas_are_exact(self, other)
    return none
  }

  dropped = max(u64(rest).bit_width() - mantissa_bits, 0)
  proof {
    pow2_is_shift(dropped)
    top_bits_bound(rest >> dropped, rest, exponent, dropped)
  }

  Bound(rest >> dropped, exponent + dropped)
}

pub fn Bound.times(self, other: Bound) -> Bound {
  claim result.value() * unity() >= @value() * other.value()

  proof dyadic.two_to_sum(@exponent, other.exponent)
  Bound(@mantissa * other.mantissa, @exponent + other.exponent)
}

pub fn Bound.divided_by(self, divisor: Bound) -> Bound {
  require not divisor.is_zero()
  claim result.value() * divisor.value() >= @value() * unity()

  quotient = (@mantissa << mantissa_bits).ceil_div(divisor.mantissa)
  exponent = @exponent - divisor.exponent - mantissa_bits
  proof {
    dyadic.two_to_sum(exponent, divisor.exponent)
    widening_is_exact(@mantissa, @exponent)
    prove quotient * two_to(exponent) * divisor.value() >= @value() * unity()
  }

  Bound(quotient, exponent)
}

// This is only good to a factor of two.
pub fn Bound.square_root(self) -> Bound {
  claim result.value() * result.value() >= @value() * unity()

  if @is_zero() { return zero }
  magnitude = @magnitude()
  half = magnitude.ceil_div(2)
  proof {
    dyadic.two_to_sum(half, half)
    dyadic.two_to_grows(magnitude, 2 * half)
  }

  Bound(1, half)
}
