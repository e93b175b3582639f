part of limbs

proof fn short_product_fits(limb: u64, factor: u64) {
  require factor < 1 << 63
  claim limb * factor <= u64.max_value() * ((1 << 63) - 1)
}

proof fn low_bits_move_up(limb: u64, bits: Int) {
  require 0 < bits < 64
  claim (limb <<% (64 - bits)) * pow2(bits) == (limb % pow2(bits)) << 64

  pow2_is_shift(bits)
}

proof fn limbs_shift_down(low: u64, high: u64, bits: Int) {
  require 0 < bits < 64
  claim ((low >> bits) | (high <<% (64 - bits))) * pow2(bits) + low % pow2(bits)
    == low + ((high % pow2(bits)) << 64)

  pow2_is_shift(bits)
  low_bits_move_up(high, bits)
  prove (low >> bits) | (high <<% (64 - bits)) == (low >> bits) + (high <<% (64 - bits)) by bits
  prove (low >> bits) * pow2(bits) + low % pow2(bits) == low
}

proof fn scaling_fits(divisor: [u64], padded: [u64], shift: Int) {
  spec size = divisor.size

  require size > 0, is_trimmed(divisor), shift == divisor[size - 1].leading_zeros()
  require padded.size == size + 1, value(padded) == value(divisor) * pow2(shift)

  claim value(padded[..size]) == value(divisor) * pow2(shift)

  length = 64 * (size - 1) + divisor[size - 1].bit_width()
  meaning.top_limb_gives_length(divisor)
  meaning.place_in_bits(size)
  pow2_of_sum(length, shift)
  mul_monotonic(value(divisor) + 1, pow2(length), pow2(shift))
}

proof fn first_rest_is_small(dividend: [u64], divisor: [u64], rest: [u64], shift: Int) {
  spec at = rest.size - divisor.size

  require 0 < divisor.size <= dividend.size, is_trimmed(divisor), rest.size == dividend.size + 1
  require value(rest) == value(dividend) * pow2(shift)

  claim value(rest[at..]) < value(divisor) * pow2(shift)

  meaning.value_splits(rest, at)
  meaning.place_of_sum(at, divisor.size - 1)
  mul_monotonic(value(dividend) + 1, value(divisor) * place(at), pow2(shift))
}

proof fn scaling_cancels(dividend: Int, divisor: Int, quotient: Int, remainder: Int, scale: Int) {
  spec rest = dividend * scale - quotient * divisor * scale

  require scale > 0, rest < divisor * scale, is_quotient(remainder, rest, scale)

  claim quotient * divisor + remainder == dividend and remainder < divisor
}

proof fn estimate_is_never_low(rest: [u64], divisor: [u64], estimate: u64) {
  spec size = divisor.size

  require size > 0, rest.size == size + 1, value(rest[1..]) < value(divisor)

  spec top = (rest[size] << 64) + rest[size - 1]

  require estimate == u64.max_value() or top < (estimate + 1) * divisor[size - 1]

  claim value(rest) < (estimate + 1) * value(divisor)

  meaning.value_splits(rest, 1)
  if estimate < u64.max_value() { prove value(rest) < (top + 1) * place(size - 1) }
}

// What's left after an estimate is negative just when its top limb isn't zero.
proof fn top_limb_shows_sign(rest: [u64], divisor: [u64], estimate: u64, wraps: Int, start: Int) {
  spec (size, left) = (divisor.size, start - estimate * value(divisor))

  require rest.size == size + 1, start >= 0, left < value(divisor)
  require value(rest) - wraps * place(size + 1) == left

  claim if rest[size] == 0 { value(rest[..size]) == left } else { left < 0 }

  mul_monotonic(estimate, u64.max_value(), value(divisor))
  prove 0 <= wraps <= 1
}
