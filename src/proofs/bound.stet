part of bound

spec fn is_an_exponent(n: Int) -> Bool { -(1 << 64) <= n <= 1 << 64 }

proof fn mantissa_covers(n: Int, exponent: Int, excess: Int, mantissa: Int) {
  require 0 < n < 1 << 63, is_an_exponent(exponent), excess == u64(n).bit_width() - mantissa_bits
  require mantissa == if excess > 0 { ((n - 1) >> excess) + 1 } else { n << -excess }
  claim 1 << (mantissa_bits - 1) <= mantissa <= 1 << mantissa_bits
  claim mantissa * two_to(exponent + excess) >= n * two_to(exponent)
  claim if n <= 1 << mantissa_bits { mantissa * two_to(exponent + excess) == n * two_to(exponent) }

  if excess > 0 {
    pow2_is_shift(excess)
    prove mantissa * pow2(excess) >= n
    prove if n <= 1 << mantissa_bits { mantissa * pow2(excess) == n }
    dyadic.two_to_more(exponent, excess)
    mul_monotonic(n, mantissa * pow2(excess), two_to(exponent))
  } else {
    pow2_is_shift(-excess)
    dyadic.two_to_more(exponent + excess, -excess)
  }
}

proof fn top_bits_bound(top: Int, n: Int, exponent: Int, dropped: Int) {
  require dropped >= 0, is_an_exponent(exponent), is_quotient(top, n, pow2(dropped))
  claim top * two_to(exponent + dropped) <= n * two_to(exponent)
  claim n * two_to(exponent) <= (top + Int(dropped > 0)) * two_to(exponent + dropped)

  dyadic.two_to_more(exponent, dropped)
  mul_monotonic(top * pow2(dropped), n, two_to(exponent))
  mul_monotonic(n, (top + Int(dropped > 0)) * pow2(dropped), two_to(exponent))
}

proof fn top_bits_fit(top: Int, n: Int, length: Int, dropped: Int) {
  require dropped >= 0, length <= dropped + mantissa_bits, n < pow2(length)
  require is_quotient(top, n, pow2(dropped))
  claim top < 1 << mantissa_bits

  pow2_grows(length, dropped + mantissa_bits)
  pow2_of_sum(dropped, mantissa_bits)
  pow2_is_shift(mantissa_bits)
}

proof fn width_gives_magnitude(mantissa: Mantissa, exponent: Int) {
  require is_an_exponent(exponent)

  spec magnitude = exponent + u64(mantissa).bit_width()
  claim if mantissa > 0 {
    two_to(magnitude - 1) <= mantissa * two_to(exponent) < two_to(magnitude)
  }

  if mantissa > 0 {
    meaning.bit_width_is_length(u64(mantissa))
    dyadic.two_to_more(exponent, magnitude - exponent)
    dyadic.two_to_more(exponent, magnitude - exponent - 1)
  }
}

proof fn rounded_up_in_grains(units: Int, n: Int, exponent: Int, bits: Int) {
  require is_an_exponent(exponent), bits >= 0, (units - 1) * pow2(bits) < n <= units * pow2(bits)
  claim (units - 1) * two_to(exponent + bits)
    < n * two_to(exponent)
    <= units * two_to(exponent + bits)

  dyadic.two_to_more(exponent, bits)
  mul_monotonic((units - 1) * pow2(bits) + 1, n, two_to(exponent))
  mul_monotonic(n, units * pow2(bits), two_to(exponent))
}

proof fn widening_is_exact(mantissa: Int, exponent: Int) {
  require is_an_exponent(exponent)
  claim (mantissa << mantissa_bits) * two_to(exponent - mantissa_bits)
    == mantissa * two_to(exponent)

  dyadic.two_to_more(exponent - mantissa_bits, mantissa_bits)
  pow2_is_shift(mantissa_bits)
}

proof fn higher_exponent_decides(low: Bound, high: Bound) {
  require high.mantissa != 0, low.exponent < high.exponent
  claim low.value() <= high.value()

  dyadic.two_to_grows(low.exponent, high.exponent)
  dyadic.products_are_ordered(
    low.mantissa,
    two_to(low.exponent),
    2 * high.mantissa,
    two_to(low.exponent),
  )
  mul_monotonic(2 * two_to(low.exponent), two_to(high.exponent), high.mantissa)
}

// Two bounds that differ do so by more than rounding a wide mantissa up can hide.
proof fn near_mantissas_are_exact(high: Bound, low: Bound) {
  require high.mantissa != 0, low.mantissa == 0 or low.exponent <= high.exponent
  claim if low.value() < high.value() {
    low.value() <= high.value() - two_to(high.exponent - mantissa_bits)
  }

  dyadic.two_to_grows(high.exponent - mantissa_bits, high.exponent - 1)
  dyadic.two_to_more(high.exponent - 1, 1)
  step = two_to(high.exponent - 1)
  if low.mantissa != 0 and low.exponent < high.exponent - 1 {
    dyadic.two_to_grows(low.exponent, high.exponent - 1)
    mul_monotonic(low.mantissa, 1 << mantissa_bits, two_to(low.exponent))
    mul_monotonic(1 << (mantissa_bits - 1), high.mantissa, step)
  } else if low.mantissa != 0 and low.value() < high.value() {
    steps = if low.exponent == high.exponent { 2 * low.mantissa } else { low.mantissa }
    prove low.value() == steps * step
    prove steps < 2 * high.mantissa
    mul_monotonic(steps + 1, 2 * high.mantissa, step)
  }
}
