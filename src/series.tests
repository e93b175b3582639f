import ./plain
import ./reference { to_reference }

type Precision = Int where 1 <= it <= 400
type Shift = Int where 17 <= it <= 80

fn is_within_a_few_units(x: Ball, precision: Int) -> Bool {
  x.radius.to_units(precision).is_below(Big(8))
}

test "each series holds the truth, within a few units" (
  n: i16,
  shift: Shift,
  precision: Precision,
) {
  x = ball.exact(Big(n), shift)
  truth = plain.from_units(to_reference(x.center), shift)
  expect plain.holds(exponential(x, precision), plain.exponential(truth))
  expect plain.holds(sine(x, precision), plain.sine(truth))
  expect is_within_a_few_units(exponential(x, precision), precision)
  expect is_within_a_few_units(sine(x, precision), precision)
}

test "pi holds the truth at every precision, within a few units" {
  truth = plain.pi()
  for precision in 0..=400 {
    expect plain.holds(pi(precision), truth) and is_within_a_few_units(pi(precision), precision)
  }
}
