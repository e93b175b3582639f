// Checks a product by its remainder on division by a prime, as casting out nines does. It shares
// nothing with the Fourier transform, so it notices a wrong product whatever the cause.
import ./meaning { place, value }

// Modulo this prime, no two of the first eight million powers of 2^16 are equal or opposite. So a
// product with one or two 16-bit digits that are off by one is always noticed. Other faults are
// missed about once in 16 million times.
const prime = 16_776_899

// A block's weighted limbs can be added up in a u64.
const block_size = 128

// The remainders of the weights of each limb's low and high halves.
const low_weights = weights_from(1)
const high_weights = weights_from(1 << 32)

fn weights_from(first: Size) -> [u32; block_size + 1] {
  claim every i in 0..=block_size { result[i] == first * place(i) % prime }

  var weights = [u32(0); block_size + 1], weight = i128(first) % prime
  for at in 0..block_size + 1 {
    invariant weight == first * place(at) % prime

    weights[at] = u32(weight)
    weight = (weight << 64) % prime
  }

  weights
}

pub fn is_product(product: [u64], a: [u64], b: [u64]) -> Bool {
  claim result == (value(product) % prime == value(a) * value(b) % prime)

  remainder(product) == remainder(a) * remainder(b) % prime
}

pub fn is_square(square: [u64], a: [u64]) -> Bool {
  claim result == (value(square) % prime == value(a) * value(a) % prime)

  root = remainder(a)
  remainder(square) == root * root % prime
}

simd fn remainder(xs: [u64]) -> u64 {
  claim result == value(xs) % prime

  var total: u64 = 0
  for block in reverse 0..xs.size.ceil_div(block_size) {
    invariant total == value(xs[min(block * block_size, xs.size)..]) % prime

    rest = xs[block * block_size..]
    limbs = rest.first_items(block_size)
    total = (total * u64(low_weights[block_size]) + weighted_sum(limbs) % prime) % prime
    proof {
      weights_are_remainders(block_size)
      meaning.value_splits(rest, limbs.size)
    }
  }

  total
}

inline fn weighted_sum(limbs: [u64]) -> u64 {
  require limbs.size <= block_size
  claim result % prime == value(limbs) % prime

  // Nothing wraps, as the first invariant says, but a guard would be most of the loop.
  var sum: u64 = 0
  for i, limb in limbs {
    invariant sum <= i << 57

    // Each weight stands in for a place that has the same remainder.
    invariant sum % prime == value(limbs[..i]) % prime

    (low, high) = (limb & 0xffff_ffff, limb >> 32)
    proof halves_are_weighted(low, high, i)
    sum +%= low * u64(low_weights[i]) +% high * u64(high_weights[i])
  }

  sum
}

proof fn weights_are_remainders(at: Int) {
  require 0 <= at <= block_size
  claim low_weights[at] == place(at) % prime and high_weights[at] == (place(at) << 32) % prime
}

proof fn halves_are_weighted(low: Int, high: Int, at: Int) {
  require 0 <= low < 1 << 32, 0 <= high < 1 << 32, 0 <= at < block_size

  spec sum = low * low_weights[at] + high * high_weights[at]
  claim sum <= 1 << 57 and sum % prime == (low + (high << 32)) * place(at) % prime

  weights_are_remainders(at)
}
