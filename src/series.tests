import ./operands { Operand, holds }
import ./plain
import ./reference { to_reference }

type Precision = Int where 1 <= it <= 400
type Denominator = i32 where it > 0

fn is_within_a_few_units(x: Ball, precision: Int) -> Bool {
  x.radius.to_units(precision).is_below(Big(8))
}

test "a cosine's series holds the truth, within a few units" (
  curve: Curve,
  numerator: i32,
  denominator: Denominator,
  precision: Precision,
) {
  n = i32(Int(numerator) % (2 * Int(denominator) + 1))
  if n == 0 { return }
  x = plain.over(plain.whole(n), plain.whole(denominator))
  found = cosine_less_one(curve, n, denominator, precision)
  expect plain.holds(found, plain.point(curve, x).0.sub(plain.whole(1)))
  expect is_within_a_few_units(found, precision)
}

test "an arctangent's series holds the truth, within a few units" (
  n: Int,
  is_long: Bool,
  precision: Precision,
) {
  if -2 < n < 2 or n == Int.min_value() { return }
  inverse = Big(n).power(if is_long { 3 } else { 1 })
  x = plain.over(plain.whole(1), plain.from_units(to_reference(inverse), 0))
  ratio = plain.over(plain.whole(1).add(x), plain.whole(1).sub(x))
  expect plain.holds(arctangent_of_inverse(:circle, inverse, precision), plain.arctangent(x))
  found = arctangent_of_inverse(:hyperbola, inverse, precision)
  expect plain.holds(found, plain.logarithm(ratio).shr(1))
  expect is_within_a_few_units(found, precision)
}

type Count = Int where 1 <= it <= 40

test "a leaf by runs equals the same terms added one at a time" (
  curve: Curve,
  n: u16,
  start: u16,
  count: Count,
) {
  m = Int(n) + 2
  series = each(
    Series.cosine(curve.sign * m * 4, m),
    :cosine(curve.sign, m),
    :arctangent(curve.sign, Big(m * m)),
  )
  (from, to) = (Int(start) + 1, Int(start) + 1 + count)
  expect series.short_leaf(from, to) == series.long_leaf(from, to)
}

test "a series that's stopped too soon still holds the truth" {
  (above, below) = Series.cosine(4, 1).tail(1, each(2..8), 200)
  truth = plain.point(:hyperbola, plain.whole(2)).0.sub(plain.whole(1))
  expect plain.holds(newton.quotient(above, below, 200), truth)
}

test "pi holds the truth at every precision, within a few units" {
  truth = plain.pi()
  for precision in 0..=400 {
    expect plain.holds(pi(precision), truth) and is_within_a_few_units(pi(precision), precision)
  }
}

test "moving a denominator's error keeps the true ratio" (a: Operand, b: Operand) {
  if not b.ball().excludes_zero() { return }
  (above, below) = with_exact_denominator(a.ball(), b.ball())
  exact = operands.in_units(below.center, below.precision)
  expect below.radius.is_zero() and holds(above, a.truth().times(b.truth().inverse()).times(exact))
}
