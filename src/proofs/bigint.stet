part of bigint

proof fn limb_splits(limb: u64, offset: Int) {
  require 0 <= offset < 64
  claim limb == (limb >> offset) * pow2(offset) + limb % pow2(offset)
  claim limb & ((u64(1) << offset) - 1) == limb % pow2(offset)
  claim pow2(offset) * pow2(64 - offset) == 1 << 64

  pow2_is_shift(offset)
}

proof fn quotient_by_limbs(xs: [u64], bits: Int) {
  require bits >= 0

  spec (at, offset) = (bits / 64, bits % 64)
  spec quotient = ((xs.get(at) else 0) >> offset) + pow2(64 - offset) * value_from(xs, at + 1)
  claim is_quotient(quotient, value(xs), pow2(bits)) and quotient == value(xs) / pow2(bits)
  claim quotient % 2 == ((xs.get(at) else 0) >> offset) % 2

  meaning.value_around(xs, at)
  meaning.place_and_offset(bits)
  limb_splits(xs.get(at) else 0, offset)
  meaning.quotient_of_quotient(quotient, value_from(xs, at), value(xs), pow2(offset), place(at))
}

proof fn two_limbs_give_quotient(xs: [u64], bits: Int) {
  require bits >= 0, value(xs) < pow2(bits + 63)

  spec (at, offset) = (bits / 64, bits % 64)
  spec (low, high) = (xs.get(at) else 0, xs.get(at + 1) else 0)
  spec joined = (low >> offset) | ((high <<% 1) <<% (63 - offset))
  claim is_quotient(joined, value(xs), pow2(bits))

  quotient_by_limbs(xs, bits)
  meaning.value_around(xs, at + 1)
  pow2_of_sum(bits, 63)
  prove pow2(64 - offset) * value_from(xs, at + 1) < 1 << 63
  limbs_join(low, high, offset)
}

proof fn limbs_join(low: u64, high: u64, offset: Int) {
  require 0 <= offset < 64, pow2(64 - offset) * high < 1 << 63
  claim (low >> offset) | ((high <<% 1) <<% (63 - offset))
    == (low >> offset) + pow2(64 - offset) * high

  pow2_is_shift(64 - offset)
}

proof fn masking_leaves_remainder(xs: [u64], masked: [u64], bits: Int) {
  require bits >= 0

  spec (at, offset) = (bits / 64, bits % 64)

  require if xs.size <= at {
    masked == xs
  } else {
    masked == xs[..at] + [xs[at] & ((u64(1) << offset) - 1)]
  }

  claim value(masked) == value(xs) % pow2(bits)

  meaning.place_and_offset(bits)
  if xs.size <= at {
    meaning.place_grows(xs.size, at)
  } else {
    quotient_by_limbs(xs, bits)
    meaning.value_splits(xs, at)
    meaning.value_around(xs, at)
    limb_splits(xs[at], offset)
    quotient = (xs[at] >> offset) + pow2(64 - offset) * value_from(xs, at + 1)
    prove value(xs[at..]) == quotient * pow2(offset) + xs[at] % pow2(offset)
  }
}

// `halves` is how many times `half` goes into n, and `wholes` how many times twice that does.
proof fn halves_round(n: Int, half: Int, halves: Int, wholes: Int) {
  require half > 0, halves >= 0, is_quotient(halves, n, half), is_quotient(wholes, n, 2 * half)
  claim size_of((wholes + halves % 2) * 2 * half - n) <= half
}

proof fn power_by_squaring(base: Int, exponent: Size, bit: Int) {
  require 0 <= bit < 63

  spec half = base.power(exponent >> (bit + 1))
  claim base.power(exponent >> bit)
    == half * half * if (exponent >> bit) % 2 == 1 { base } else { 1 }

  prove exponent >> bit == 2 * (exponent >> (bit + 1)) + (exponent >> bit) % 2 by bits
  power_of_sum(base, exponent >> (bit + 1), exponent >> (bit + 1))
}

proof fn top_limbs_give_quotient(
  dividend: [u64],
  divisor: [u64],
  at: Int,
  quotient: Int,
  rest: Int,
) {
  require 0 < at < divisor.size <= dividend.size, is_trimmed(divisor)
  require at == 2 * divisor.size - dividend.size - 2,
    quotient >= 0,
    0 <= rest < value(divisor[at..])
  require quotient * value(divisor[at..]) + rest == value(dividend[at..])

  spec left = value(dividend[..at]) + place(at) * rest - quotient * value(divisor[..at])
  claim left == value(dividend) - quotient * value(divisor)
  claim -value(divisor) <= left < value(divisor)

  (top, short) = (value(divisor[at..]), dividend.size - divisor.size + 1)
  meaning.value_splits(divisor, at)
  meaning.place_of_sum(short, short)
  mul_monotonic(place(short), top, quotient)
  prove quotient < place(short)
}

// A matrix whose determinant is 1 or -1 has an inverse of whole numbers.
proof fn steps_keep_divisors(x: Int, y: Int, a: Int, b: Int, c: Int, d: Int) {
  require size_of(a * d - b * c) == 1
  claim have_same_divisors(a * x + b * y, c * x + d * y, x, y)

  (u, v, sign) = (a * x + b * y, c * x + d * y, a * d - b * c)
  prove x == sign * d * u + -sign * b * v and y == -sign * c * u + sign * a * v by {
    cases sign == 1
  }

  prove every n: Divisor {
    (divides(n.value, u) and divides(n.value, v)) == (divides(n.value, x) and divides(n.value, y))
  }
}

proof fn divides_both(common: Int, a: Int, b: Int) {
  require common != 0, have_same_divisors(common, 0, a, b)
  claim divides(size_of(common), a) and divides(size_of(common), b)
}
