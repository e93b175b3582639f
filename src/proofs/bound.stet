part of bound

spec fn is_an_exponent(n: Int) -> Bool { -(1 << 64) <= n <= 1 << 64 }

proof fn mantissa_covers(n: Int, exponent: Int, excess: Int, mantissa: Int) {
  require 0 < n < 1 << 63, is_an_exponent(exponent), excess == u64(n).bit_width() - mantissa_bits
  require mantissa == if excess > 0 { ((n - 1) >> excess) + 1 } else { n << -excess }
  claim 1 << (mantissa_bits - 1) <= mantissa <= 1 << mantissa_bits
  claim mantissa * two_to(exponent + excess) >= n * two_to(exponent)
  claim if n <= 1 << mantissa_bits { mantissa * two_to(exponent + excess) == n * two_to(exponent) }

  if excess > 0 {
    pow2_is_shift(excess)
    prove mantissa * pow2(excess) >= n
    prove if n <= 1 << mantissa_bits { mantissa * pow2(excess) == n }
    dyadic.two_to_more(exponent, excess)
  } else {
    pow2_is_shift(-excess)
    dyadic.two_to_more(exponent + excess, -excess)
  }
}

proof fn top_bits_bound(top: Int, n: Int, exponent: Int, dropped: Int) {
  require dropped >= 0, is_an_exponent(exponent), is_quotient(top, n, pow2(dropped))
  claim top * two_to(exponent + dropped) <= n * two_to(exponent)
  claim n * two_to(exponent) <= (top + Int(dropped > 0)) * two_to(exponent + dropped)

  dyadic.two_to_more(exponent, dropped)
}

proof fn top_bits_fit(top: Int, n: Int, length: Int, dropped: Int) {
  require dropped >= 0, length <= dropped + mantissa_bits, n < pow2(length)
  require is_quotient(top, n, pow2(dropped))
  claim top < 1 << mantissa_bits

  pow2_grows(length, dropped + mantissa_bits)
  pow2_of_sum(dropped, mantissa_bits)
}

proof fn width_gives_magnitude(mantissa: Mantissa, exponent: Int) {
  require is_an_exponent(exponent)

  spec magnitude = exponent + u64(mantissa).bit_width()
  claim if mantissa > 0 {
    two_to(magnitude - 1) <= mantissa * two_to(exponent) < two_to(magnitude)
  }

  if mantissa > 0 {
    meaning.bit_width_is_length(u64(mantissa))
    dyadic.two_to_more(exponent, magnitude - exponent)
  }
}

proof fn rounded_up_in_grains(units: Int, n: Int, exponent: Int, bits: Int) {
  require is_an_exponent(exponent), bits >= 0, (units - 1) * pow2(bits) < n <= units * pow2(bits)
  claim (units - 1) * two_to(exponent + bits)
    < n * two_to(exponent)
    <= units * two_to(exponent + bits)

  dyadic.two_to_more(exponent, bits)
}

proof fn widening_is_exact(mantissa: Int, exponent: Int) {
  require is_an_exponent(exponent)
  claim (mantissa << mantissa_bits) * two_to(exponent - mantissa_bits)
    == mantissa * two_to(exponent)

  dyadic.two_to_more(exponent - mantissa_bits, mantissa_bits)
}

proof fn higher_exponent_decides(low: Bound, high: Bound) {
  require high.mantissa != 0, low.exponent < high.exponent
  claim low.value() <= high.value()

  dyadic.two_to_grows(low.exponent, high.exponent)
}

// Two bounds that differ do so by more than rounding a wide mantissa up can hide.
proof fn near_mantissas_are_exact(high: Bound, low: Bound) {
  require high.mantissa != 0, low.mantissa == 0 or low.exponent <= high.exponent
  claim if low.value() < high.value() {
    low.value() <= high.value() - two_to(high.exponent - mantissa_bits)
  }

  dyadic.two_to_grows(high.exponent - mantissa_bits, high.exponent - 1)
  if low.mantissa != 0 and low.exponent < high.exponent - 1 {
    dyadic.two_to_grows(low.exponent, high.exponent - 1)
  }
}
