// Exact arithmetic on numbers with a binary point, for the claims about bounds and balls. None of
// this is compiled.
//
// Proofs have only integers, so a number is counted in grains of 2^-(2^66). Every exponent is an
// Int, so the ends of every ball are whole numbers of grains. What holds of all the grains between
// two ends therefore holds of the real numbers between them too.
import ./meaning { size_of }

const finest = -(i128(1) << 66)

// An Int in a spec type has no limit, so `every x: Number` covers numbers of any size.
pub spec data Number { grains: Int }

// The number of grains in 2^exponent.
pub spec fn two_to(exponent: Int) -> Int {
  opaque

  claim result > 0

  pow2(exponent - finest)
}

// A product of two numbers of grains has to be divided by this.
pub spec fn unity() -> Int { two_to(0) }

pub proof fn two_to_more(exponent: Int, bits: Int) {
  require exponent >= finest, bits >= 0
  claim two_to(exponent + bits) == two_to(exponent) * pow2(bits)
}

pub proof fn two_to_grows(low: Int, high: Int) {
  require low >= finest
  claim if low <= high { two_to(low) <= two_to(high) }
  claim if low < high { 2 * two_to(low) <= two_to(high) }

  if low <= high { two_to_more(low, high - low) }
}

pub proof fn two_to_sum(a: Int, b: Int) {
  require a >= finest, b >= finest, a + b >= finest
  claim two_to(a) * two_to(b) == two_to(a + b) * unity()

  pow2_of_sum(a - finest, b - finest)
  pow2_of_sum(a + b - finest, -finest)
}

pub proof fn size_of_product(a: Int, b: Int) { claim size_of(a * b) == size_of(a) * size_of(b) }

pub proof fn products_are_ordered(a: Int, b: Int, c: Int, d: Int) {
  require size_of(a) <= c, size_of(b) <= d
  claim size_of(a * b) <= c * d
}
