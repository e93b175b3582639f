// Signed integers of any size.
import ./limbs

// Each number has just one form, so `==` compares values.
pub type Big { pub readonly is_negative: Bool, pub readonly magnitude: List<u64> }
  where if magnitude.is_empty() { not is_negative } else { magnitude[magnitude.size - 1] != 0 }

pub const zero = Big(0)
pub const one = Big(1)

pub fn Big.new(n: Int) -> Big { from_limbs(n < 0, [u64(i128(n).abs())]) }

fn from_limbs(is_negative: Bool, take magnitude: List<u64>) -> Big {
  magnitude.truncate(limbs.trimmed(magnitude).size)
  Big { is_negative: is_negative and not magnitude.is_empty(), magnitude }
}

pub fn power_of_two(exponent: Size) -> Big { one.shifted(exponent) }

// Returns none if the number needs more than 63 bits.
pub fn Big.to_int(self) -> Int? {
  if @bit_length() > 63 { return none }
  size = Int(@magnitude.first() else 0)
  if @is_negative { -size } else { size }
}

pub fn Big.is_zero(self) -> Bool { @magnitude.is_empty() }
pub fn Big.is_odd(self) -> Bool { @magnitude.first() is some(low) and low % 2 == 1 }

pub fn Big.sign(self) -> Int {
  if @is_negative { -1 } else { Int(not @is_zero()) }
}

// Returns the least n for which the absolute value is below 2^n.
pub fn Big.bit_length(self) -> Size {
  top = @magnitude.last() else return 0
  64 * (@magnitude.size - 1) + top.bit_width()
}

pub fn Big.is_below(self, other: Big) -> Bool {
  if @is_negative != other.is_negative { return @is_negative }
  order = limbs.compare(@magnitude, other.magnitude)
  if @is_negative { order > 0 } else { order < 0 }
}

pub fn Big.negated(take self) -> Big { from_limbs(not @is_negative, take @magnitude) }
pub fn Big.abs(take self) -> Big { from_limbs(false, take @magnitude) }

pub fn Big.plus(self, other: Big) -> Big { @plus_signed(other.is_negative, other.magnitude) }
pub fn Big.minus(self, other: Big) -> Big { @plus_signed(not other.is_negative, other.magnitude) }

fn Big.plus_signed(self, is_negative: Bool, magnitude: [u64]) -> Big {
  if @is_negative == is_negative {
    return from_limbs(is_negative, limbs.sum(@magnitude, magnitude))
  }

  if limbs.compare(@magnitude, magnitude) >= 0 {
    from_limbs(@is_negative, difference(@magnitude, magnitude))
  } else {
    from_limbs(is_negative, difference(magnitude, @magnitude))
  }
}

fn difference(larger: [u64], smaller: [u64]) -> List<u64> {
  var rest = copy larger
  _ = limbs.subtract_from(edit rest, smaller)
  rest
}

pub fn Big.times(self, other: Big) -> Big {
  from_limbs(@is_negative != other.is_negative, limbs.product(@magnitude, other.magnitude))
}

pub fn Big.power(self, exponent: Size) -> Big {
  var total = one
  for bit in reverse 0..u64(exponent).bit_width() {
    total = total.times(total)
    if (exponent >> bit) % 2 == 1 { total = total.times(self) }
  }

  total
}

// Multiplies by 2^bits. If `bits` is negative, the result is rounded toward zero.
pub fn Big.shifted(self, bits: Int) -> Big {
  if bits < 0 {
    return from_limbs(@is_negative, limbs.shifted_right(@magnitude, -bits))
  }

  if @is_zero() { return zero }
  from_limbs(@is_negative, limbs.shifted_left(@magnitude, bits))
}

// Multiplies by 2^bits, and rounds to the nearest integer. A tie goes away from zero.
pub fn Big.shifted_to_nearest(self, bits: Int) -> Big {
  if bits >= 0 { return @shifted(bits) }
  @shifted(bits + 1).plus(Big(@sign())).shifted(-1)
}
