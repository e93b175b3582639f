import ./reference { Sample, Texture, to_reference }

test "an Int survives the round trip" (n: Int) {
  expect to_reference(Big(n)).to_int() == n
  expect Big(n).to_int() == if n == Int.min_value() { none } else { some(n) }
}

test "sums, products and order match the reference" (first: Sample, second: Sample) {
  (a, b) = (first.number(), second.number())
  (x, y) = (to_reference(a), to_reference(b))
  expect to_reference(a.plus(b)) == x.add(y)
  expect to_reference(a.minus(b)) == x.sub(y)
  expect to_reference(a.times(b)) == x.mul(y)
  expect a.is_below(b) == (x.compare(y) < 0)
  expect a.minus(a) == zero and not a.is_below(a)
}

test "products are right on both sides of each change of method" {
  texture = each(Texture.all)
  a = Sample { is_negative: false, limb_count: each(31, 32, 33, 64, 65, 129), texture, seed: 1 }
  b = Sample { is_negative: true, limb_count: each(1, 32, 33, 65, 66), texture, seed: 2 }
  expect to_reference(a.number().times(b.number()))
    == to_reference(a.number()).mul(to_reference(b.number()))
}

test "shifts match the reference" (sample: Sample, bits: u8) {
  a = sample.number()
  x = to_reference(a)
  expect a.bit_length() == x.magnitude.bit_length()
  expect to_reference(a.shifted(bits)) == x.shl(bits)
  expect to_reference(a.shifted(-Int(bits))).magnitude == x.magnitude.shr(bits)
  expect to_reference(a.shifted_to_nearest(-Int(bits)))
    == x.div_rounded(to_reference(power_of_two(bits)), :half_up)
}

test "powers match the reference" (base: i32, exponent: u8) {
  expect to_reference(Big(base).power(exponent)) == to_reference(Big(base)).pow(exponent)
}

fn expect_right_division(a: Big, b: Big) {
  (quotient, remainder) = a.divided_with_remainder(b)
  expected = to_reference(a).div_rem_truncated(to_reference(b)) else panic("b isn't zero")
  expect to_reference(quotient) == expected.quotient
  expect to_reference(remainder) == expected.remainder
}

test "division matches the reference" (first: Sample, second: Sample) {
  (a, b) = (first.number(), second.number())
  if b.is_zero() { return }
  expect_right_division(a, b)
  expect_right_division(a.times(b), b)
}

// A remainder just below the divisor is what makes an estimate of the quotient too high.
test "division corrects its estimates, at every size" {
  a = Sample {
    is_negative: false,
    limb_count: each(1, 64, 140),
    texture: each(Texture.all),
    seed: 3,
  }

  b = Sample {
    is_negative: false,
    limb_count: each(2, 70, 200),
    texture: each(Texture.all),
    seed: 4,
  }

  divisor = b.number().plus(Big(2))
  expect_right_division(a.number().times(divisor).minus(one), divisor)
}

type Degree = Int where 1 <= it <= 9

test "a root is the largest number whose power fits" (sample: Sample, degree: Degree) {
  n = to_reference(sample.number().abs())
  root = to_reference(sample.number().abs().root(degree))
  expect root.pow(degree).compare(n) <= 0 and root.add_int(1).pow(degree).compare(n) > 0
}

test "a root is right at an exact power, and just below it" (base: u32, degree: Degree) {
  root = Big(base).power(3).plus(one)
  expect root.power(degree).root(degree) == root
  expect root.power(degree).minus(one).root(degree) == root.minus(one)
}

test "gcd matches the reference" (first: Sample, second: Sample, shared: Int) {
  (a, b) = (first.number().times(Big(shared)), second.number().times(Big(shared)))
  expect to_reference(a.gcd(b))
    == to_reference(a).magnitude.gcd(to_reference(b).magnitude).to_integer()
}

type Quotients = List<(u8, u8)> where it.size <= 12

// This runs Euclid's algorithm backward. Runs of ones and very long quotients are what the top bits
// are worst at foreseeing.
test "gcd is right whatever the quotients on the way" (shared: Sample, quotients: Quotients) {
  common = shared.number().abs()
  var x = copy common, y = zero
  for (length, ones) in quotients {
    (x, y) = (x.shifted(4 * Int(length)).plus(y), x)
    for _ in 0..ones { (x, y) = (y.plus(x), x) }
  }

  expect x.gcd(y) == common and y.gcd(x.negated()) == common
}
