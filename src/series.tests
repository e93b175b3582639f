import ./plain
import ./reference { to_reference }

type Precision = Int where 1 <= it <= 400
type Shift = Int where 17 <= it <= 80

test "each series holds the truth, within a few units" (
  n: i16,
  shift: Shift,
  precision: Precision,
) {
  x = ball.exact(Big(n), shift)
  truth = plain.from_units(to_reference(x.center), shift)
  expect plain.holds(exponential(x, precision), plain.exponential(truth))
  expect plain.holds(sine(x, precision), plain.sine(truth))
  expect exponential(x, precision).radius.is_below(Big(8))
    and sine(x, precision).radius.is_below(Big(8))
}

test "pi holds the truth at every precision, within a few units" {
  truth = plain.pi()
  for precision in 0..=400 {
    expect plain.holds(pi(precision), truth) and pi(precision).radius.is_below(Big(8))
  }
}
