import ./fraction { Fraction }
import ./operands { in_units, is_at_most, value_of }

// Says whether `upper` is at least `lower`, and no more than a few parts in 2^28 above it.
fn is_just_above(upper: Fraction, lower: Fraction) -> Bool {
  is_at_most(lower, upper) and is_at_most(upper, lower.times(Fraction((1 << 28) + 1, 1 << 28)))
}

test "a number lies between its bounds" (n: Int, power: Bool, exponent: i8) {
  big = Big(n).power(if power { 3 } else { 1 })
  size = in_units(big.abs(), -Int(exponent))
  expect is_just_above(value_of(above(big, exponent)), size)
  expect is_just_above(size, value_of(below(big, exponent)))
}

test "arithmetic rounds the safe way" (mantissas: [u32; 2], exponents: [i8; 2]) {
  (a, b) = (Bound(mantissas[0], exponents[0] / 2), Bound(mantissas[1], exponents[1] / 2))
  (x, y) = (value_of(a), value_of(b))
  expect is_just_above(x, in_units(Big(mantissas[0]), -Int(exponents[0] / 2)))
  expect is_just_above(value_of(a.plus(b)), x.plus(y))
  expect is_just_above(value_of(a.times(b)), x.times(y))
  expect is_at_most(x, in_units(a.to_units(exponents[1]), exponents[1]))
  if not b.is_zero() {
    expect is_just_above(value_of(a.divided_by(b)), x.times(y.inverse()))
  }

  match a.minus(b) {
    some(rest) => expect is_just_above(x.plus(y.negated()), value_of(rest))
    none => expect is_at_most(x, y)
  }
}
