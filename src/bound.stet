// Upper bounds on errors. A bound is a short float of unlimited range, and every operation on it
// rounds up, so keeping track of an error costs next to nothing.
import ./bigint { Big }

const mantissa_bits = 30

// This is far below any precision, but leaves room to add a few magnitudes.
const magnitude_of_zero = -(1 << 56)

type Mantissa = Int where 0 <= it <= 1 << mantissa_bits

// Stands for mantissa * 2^exponent. Unless it's zero, the mantissa uses all of its bits.
pub type Bound { pub readonly mantissa: Mantissa, pub readonly exponent: Int }

pub const zero = Bound { mantissa: 0, exponent: 0 }

// Returns a bound that's at least n * 2^exponent.
pub fn Bound.new(n: Int, exponent: Int = 0) -> Bound {
  require n >= 0

  if n == 0 { return zero }
  excess = u64(n).bit_width() - mantissa_bits
  Bound {
    mantissa: if excess > 0 { ((n - 1) >> excess) + 1 } else { n << -excess },
    exponent: exponent + excess,
  }
}

// Returns a bound that's at least |n| * 2^exponent.
pub fn above(n: Big, exponent: Int) -> Bound {
  dropped = max(n.bit_length() - mantissa_bits, 0)
  Bound(n.bits_from(dropped) + Int(dropped > 0), exponent + dropped)
}

// Returns a bound that's at most |n| * 2^exponent, to subtract from or to divide by.
pub fn below(n: Big, exponent: Int) -> Bound {
  dropped = max(n.bit_length() - mantissa_bits, 0)
  Bound(n.bits_from(dropped), exponent + dropped)
}

pub fn Bound.is_zero(self) -> Bool { @mantissa == 0 }

// Returns an n for which the bound is below 2^n. Unless the bound is zero, it's the least.
pub fn Bound.magnitude(self) -> Int {
  if @is_zero() { magnitude_of_zero } else { @exponent + u64(@mantissa).bit_width() }
}

// Multiplies by 2^bits.
pub fn Bound.scaled(self, bits: Int) -> Bound { Bound { ..self, exponent: @exponent + bits } }

// Returns the bound in units of 2^-precision, rounded up.
pub fn Bound.to_units(self, precision: Int) -> Big {
  bits = @exponent + precision
  if bits >= 0 { Big(@mantissa).shifted(bits) } else { Big(shifted_up(@mantissa, -bits)) }
}

// Returns n / 2^bits, rounded up.
fn shifted_up(n: Int, bits: Size) -> Int { ((n - 1) >> min(bits, 63)) + 1 }

pub fn Bound.larger(self, other: Bound) -> Bound {
  if other.minus(self) is none { self } else { other }
}

pub fn Bound.plus(self, other: Bound) -> Bound {
  if @is_zero() { return other }
  if other.is_zero() { return self }
  exponent = max(@exponent, other.exponent) - mantissa_bits
  Bound(@wide_mantissa(exponent) + other.wide_mantissa(exponent), exponent)
}

// Returns the bound in units of 2^exponent, rounded up. That has to fit in twice a mantissa's bits.
fn Bound.wide_mantissa(self, exponent: Int) -> Int {
  shifted_up(@mantissa << mantissa_bits, exponent - @exponent + mantissa_bits)
}

// This alone rounds down, as it's for a divisor. Returns none unless something is left.
pub fn Bound.minus(self, other: Bound) -> Bound? {
  if @is_zero() or (not other.is_zero() and other.exponent > @exponent) { return none }
  exponent = @exponent - mantissa_bits
  rest = @wide_mantissa(exponent) - if other.is_zero() { 0 } else { other.wide_mantissa(exponent) }
  if rest <= 0 { return none }
  dropped = max(u64(rest).bit_width() - mantissa_bits, 0)
  Bound(rest >> dropped, exponent + dropped)
}

pub fn Bound.times(self, other: Bound) -> Bound {
  Bound(@mantissa * other.mantissa, @exponent + other.exponent)
}

pub fn Bound.divided_by(self, divisor: Bound) -> Bound {
  require not divisor.is_zero()

  quotient = (@mantissa << mantissa_bits).ceil_div(divisor.mantissa)
  Bound(quotient, @exponent - divisor.exponent - mantissa_bits)
}

// This is only good to a factor of two.
pub fn Bound.square_root(self) -> Bound {
  if @is_zero() { zero } else { Bound(1, @magnitude().ceil_div(2)) }
}
