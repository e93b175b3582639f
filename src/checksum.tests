import big { Nat }
import ./reference { Sample }

test "a true product passes, and one with a digit or two off by one doesn't" (
  first: Sample,
  second: Sample,
  positions: [u16; 2],
) {
  (a, b) = (first.number().magnitude, second.number().magnitude)
  product = Nat.from_limbs(a).mul(Nat.from_limbs(b))
  expect is_product(product.limbs, a, b)

  (digit, other) = (Nat.from_u64(1).shl(16 * (positions[0] % 2048)), 16 * (positions[1] % 2048))
  once = product.add(digit)
  expect not is_product(once.limbs, a, b)
  expect not is_product(once.add(Nat.from_u64(1).shl(other)).limbs, a, b)
  if once.checked_sub(Nat.from_u64(1).shl(other)) is some(twice) {
    expect is_product(twice.limbs, a, b) == (twice == product)
  }
}

// The powers of 2^16 then repeat only after prime / 2 of them, which is odd, so none is -1.
test "the prime is one more than twice a prime" {
  n = each(prime, prime / 2)
  expect every divisor in 2..=n.isqrt() { n % divisor != 0 }
}
