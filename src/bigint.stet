// Signed integers of any size.
part gcd, proofs/bigint

import ./limbs
import ./meaning {
  Divisor, divides, is_quotient, is_trimmed, place, signed, size_of, value, value_from,
}
import ./products { transform_is_exact }

// If the quotient or the divisor has fewer limbs than this, long division is the faster method.
const recursive_division_threshold = 64

// Each number has just one form, so `==` compares values.
pub type Big { pub readonly is_negative: Bool, pub readonly magnitude: List<u64> }
  where if magnitude.is_empty() { not is_negative } else { magnitude[magnitude.size - 1] != 0 }

pub spec fn Big.value(self) -> Int {
  opaque

  claim size_of(result) == value(@magnitude)
  claim (result < 0) == @is_negative and (result == 0) == @magnitude.is_empty() by {
    meaning.top_limb_counts(@magnitude)
  }

  signed(@is_negative, value(@magnitude))
}

pub spec fn Big.size(self) -> Int { size_of(@value()) }

pub const zero = Big(0)
pub const one = Big(1)

pub fn Big.new(n: Int) -> Big {
  claim result.value() == n

  from_limbs(n < 0, [u64(i128(n).abs())])
}

pub fn from_limbs(is_negative: Bool, take magnitude: List<u64>) -> Big {
  claim result.value() == signed(is_negative, value(magnitude))

  magnitude.truncate(limbs.trimmed(magnitude).size)
  Big { is_negative: is_negative and not magnitude.is_empty(), magnitude }
}

pub fn power_of_two(exponent: Size) -> Big {
  claim result.value() == pow2(exponent)

  one.shifted(exponent)
}

// Returns none if the number needs more than 63 bits.
pub fn Big.to_int(self) -> Int? {
  claim if result is some(n) { n == @value() }

  if @bit_length() > 63 { return none }
  size = Int(@magnitude.first() else 0)
  if @is_negative { -size } else { size }
}

pub fn Big.is_zero(self) -> Bool {
  claim result == (@value() == 0)

  @magnitude.is_empty()
}

pub fn Big.is_odd(self) -> Bool { @magnitude.first() is some(low) and low % 2 == 1 }

pub fn Big.sign(self) -> Int {
  claim result == if @value() < 0 { -1 } else if @value() == 0 { 0 } else { 1 }

  if @is_negative { -1 } else { Int(not @is_zero()) }
}

pub fn Big.bit_length(self) -> Size {
  claim @size() < pow2(result) and (result == 0 or pow2(result - 1) <= @size())

  top = @magnitude.last() else return 0
  proof meaning.top_limb_gives_length(@magnitude)
  64 * (@magnitude.size - 1) + top.bit_width()
}

pub fn Big.is_below(self, other: Big) -> Bool {
  claim result == (@value() < other.value())

  if @is_negative != other.is_negative { return @is_negative }
  order = limbs.compare(@magnitude, other.magnitude)
  if @is_negative { order > 0 } else { order < 0 }
}

pub fn Big.negated(take self) -> Big {
  claim result.value() == -@value()

  from_limbs(not @is_negative, take @magnitude)
}

pub fn Big.abs(take self) -> Big {
  claim result.value() == @size()

  from_limbs(false, take @magnitude)
}

pub fn Big.plus(take self, other: Big) -> Big {
  claim result.value() == @value() + other.value()

  @plus_signed(other.is_negative, other.magnitude)
}

pub fn Big.minus(take self, other: Big) -> Big {
  claim result.value() == @value() - other.value()

  @plus_signed(not other.is_negative, other.magnitude)
}

fn Big.plus_signed(take self, is_negative: Bool, magnitude: [u64]) -> Big {
  claim result.value() == @value() + signed(is_negative, value(magnitude))

  was_negative = @is_negative
  var total = take @magnitude
  spec size = total.size
  total.grow_to(magnitude.size, 0)
  proof meaning.zeros_on_top(total, size)
  if was_negative == is_negative {
    if limbs.add_into(edit total, magnitude) == 1 { total.push(1) }
  } else if limbs.subtract_from(edit total, magnitude) == 1 {
    proof meaning.place_grows(magnitude.size, total.size)
    limbs.negate(edit total)
    return from_limbs(is_negative, total)
  }

  from_limbs(was_negative, total)
}

pub fn product(is_negative: Bool, a: [u64], b: [u64]) -> Big {
  claim if transform_is_exact() { result.value() == signed(is_negative, value(a) * value(b)) }

  from_limbs(is_negative, products.product(a, b))
}

pub fn square(magnitude: [u64]) -> Big {
  claim if transform_is_exact() { result.value() == value(magnitude) * value(magnitude) }

  from_limbs(false, products.square(magnitude))
}

pub fn Big.times(self, other: Big) -> Big {
  claim if transform_is_exact() { result.value() == @value() * other.value() }

  product(@is_negative != other.is_negative, @magnitude, other.magnitude)
}

// Multiplies in place, if the factor fits in a limb.
pub fn Big.times_small(take self, factor: i128) -> Big {
  claim if transform_is_exact() { result.value() == @value() * factor }

  is_negative = @is_negative != (factor < 0)
  (low, high) = (u64.wrap(factor.abs()), u64(factor.abs() >> 64))
  if high != 0 { return product(is_negative, @magnitude, [low, high]) }
  var magnitude = take @magnitude
  if low != 1 {
    carry = limbs.multiply_by_limb(edit magnitude, low)
    if carry != 0 { magnitude.push(carry) }
  }

  from_limbs(is_negative, magnitude)
}

pub fn Big.power(self, exponent: Size) -> Big {
  claim if transform_is_exact() { result.value() == @value().power(exponent) }

  var total = one
  for bit in reverse 0..u64(exponent).bit_width() {
    invariant if transform_is_exact() { total.value() == @value().power(exponent >> bit) }

    total = square(total.magnitude)
    if (exponent >> bit) % 2 == 1 { total = total.times(self) }
    proof power_by_squaring(@value(), exponent, bit)
  }

  total
}

// Multiplies by 2^bits. If `bits` is negative, the result is rounded toward zero.
pub fn Big.shifted(self, bits: Int) -> Big {
  claim if bits >= 0 { result.value() == @value() * pow2(bits) }
  claim if bits < 0 { is_quotient(result.size(), @size(), pow2(-bits)) }
  claim result.value() == signed(@is_negative, result.size())

  if bits < 0 {
    return from_limbs(@is_negative, limbs.shifted_right(@magnitude, -bits))
  }

  if @is_zero() { return zero }
  from_limbs(@is_negative, limbs.shifted_left(@magnitude, bits))
}

// Returns the absolute value modulo 2^count.
pub fn Big.low_bits(self, count: Size) -> Big {
  claim result.value() == @size() % pow2(count)

  var magnitude = copy @magnitude.first_items(count / 64 + 1)
  if magnitude.size > count / 64 { magnitude[count / 64] &= (u64(1) << (count % 64)) - 1 }
  proof masking_leaves_remainder(@magnitude, magnitude, count)
  from_limbs(false, magnitude)
}

// Multiplies by 2^bits, and rounds to the nearest integer. A tie goes away from zero.
pub fn Big.shifted_to_nearest(self, bits: Int) -> Big {
  claim if bits >= 0 { result.value() == @value() * pow2(bits) }
  claim if bits < 0 {
    2 * size_of(result.value() * pow2(-bits) - @value()) <= pow2(-bits)
  }

  if bits >= 0 { return @shifted(bits) }
  half = -bits - 1
  is_rounded_up = ((@magnitude.get(half / 64) else 0) >> (half % 64)) % 2 == 1
  cut = @shifted(bits)
  spec halves = @size() / pow2(half)
  proof {
    quotient_by_limbs(@magnitude, half)
    prove is_rounded_up == (halves % 2 == 1)
    halves_round(@size(), pow2(half), halves, cut.size())
  }

  if is_rounded_up { cut.plus(Big(@sign())) } else { cut }
}

// The quotient is rounded toward zero, so the remainder has the dividend's sign.
pub fn Big.divided_with_remainder(self, divisor: Big) -> (Big, Big) {
  require not divisor.is_zero()
  claim if transform_is_exact() {
    result.0.value() * divisor.value() + result.1.value() == @value()
      and result.1.size() < divisor.size()
      and result.1.value() == signed(@is_negative, result.1.size())
      and result.0.value() == signed(@is_negative != divisor.is_negative, result.0.size())
      and is_quotient(result.0.size(), @size(), divisor.size())
  }

  (quotient, remainder) = divide(@magnitude, divisor.magnitude)
  (
    from_limbs(@is_negative != divisor.is_negative, take quotient.magnitude),
    from_limbs(@is_negative, take remainder.magnitude),
  )
}

// Rounds toward zero.
pub fn Big.divided_by(self, divisor: Big) -> Big {
  claim if transform_is_exact() and divides(divisor.size(), @value()) {
    result.value() * divisor.value() == @value()
  }

  claim if transform_is_exact() {
    is_quotient(result.size(), @size(), divisor.size())
      and result.value() == signed(@is_negative != divisor.is_negative, result.size())
  }

  (quotient, _rest) = @divided_with_remainder(divisor)
  proof if transform_is_exact() and divides(divisor.size(), @value()) {
    division_is_unique(@size(), divisor.size(), quotient.size(), _rest.size())
  }

  quotient
}

// Divides by halves, so that most of the work is done by fast products.
fn divide(dividend: [u64], divisor: [u64]) -> (Big, Big) {
  proved require is_trimmed(divisor)
  claim if transform_is_exact() {
    result.0.value() * value(divisor) + result.1.value() == value(dividend)
      and 0 <= result.1.value() < value(divisor)
      and result.0.value() >= 0
  }

  quotient_size = dividend.size - divisor.size
  if min(quotient_size, divisor.size) < recursive_division_threshold {
    (quotient, remainder) = limbs.long_division(dividend, divisor)
    return (from_limbs(false, quotient), from_limbs(false, remainder))
  }

  // A short quotient depends almost wholly on the top limbs. They give it, or one too many.
  dropped = divisor.size - quotient_size - 2
  if dropped > 0 {
    (quotient, top_rest) = divide(dividend[dropped..], divisor[dropped..])
    rest = joined(top_rest, dividend[..dropped])
      .minus(quotient.times(from_limbs(false, copy divisor[..dropped])))
    proof if transform_is_exact() {
      top_limbs_give_quotient(dividend, divisor, dropped, quotient.value(), top_rest.value())
    }

    if not rest.is_negative { return (quotient, rest) }
    return (quotient.minus(one), rest.plus_signed(false, divisor))
  }

  half = quotient_size / 2
  (high, high_rest) = divide(dividend[half..], divisor)
  (low, rest) = divide(joined(high_rest, dividend[..half]).magnitude, divisor)
  proof {
    meaning.value_splits(dividend, half)
    meaning.place_in_bits(half)
  }

  (high.shifted(64 * half).plus(low), rest)
}

fn joined(high: Big, low: [u64]) -> Big {
  claim result.value() == value(low) + place(low.size) * high.size()

  var magnitude = copy low
  magnitude.extend(high.magnitude)
  proof meaning.value_of_join(low, high.magnitude)
  from_limbs(false, magnitude)
}

// Returns the root, rounded down.
pub fn Big.root(self, degree: Size) -> Big {
  require not @is_negative, degree >= 1

  root_bits = @bit_length().ceil_div(degree)
  if root_bits <= 1 { return Big(@sign()) }

  // The root of the top half, rounded up, is a close start from above. Newton's method then falls
  // toward the root, and never passes it. A higher degree needs a closer start.
  missing = max((root_bits - u64(degree).bit_width()) / 2, 1)
  var estimate = @shifted(-missing * degree).root(degree).plus(one).shifted(missing)
  var lower_power = estimate.power(degree - 1)
  while @is_below(lower_power.times(estimate)) {
    estimate =
      estimate.times(Big(degree - 1)).plus(@divided_by(lower_power)).divided_by(Big(degree))
    lower_power = estimate.power(degree - 1)
  }

  estimate
}

// Returns the absolute value over 2^lowest, rounded down, which has to fit in an Int.
pub fn Big.bits_from(self, lowest: Size) -> Int {
  require @bit_length() - lowest <= 63
  claim is_quotient(result, @size(), pow2(lowest))

  (at, offset) = (lowest / 64, lowest % 64)
  (low, high) = (@magnitude.get(at) else 0, @magnitude.get(at + 1) else 0)
  proof {
    pow2_grows(@bit_length(), lowest + 63)
    two_limbs_give_quotient(@magnitude, lowest)
  }

  Int((low >> offset) | ((high <<% 1) <<% (63 - offset)))
}
