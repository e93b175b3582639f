import big { Integer }
import ./common { is_close }
import ./plain

fn number(numerator: Int, denominator: Int = 1) -> Value { exact(Fraction(numerator, denominator)) }

fn model(numerator: Int, denominator: Int) -> Integer {
  plain.over(plain.whole(numerator), plain.whole(denominator))
}

test "sines, cosines and their inverses are right at every twelfth of pi" {
  var reals = Reals(100)
  twelfths = each(-25..=25)
  angle = twelfths_of_pi(twelfths)
  truth = plain.times(plain.pi(), model(twelfths, 12))
  (up, across) = (sine(edit reals, angle), cosine(edit reals, angle))
  expect is_close(edit reals, up, plain.sine(truth))
  expect is_close(edit reals, across, plain.cosine(truth))
  if twelfths.abs() <= 6 { expect is_close(edit reals, arcsine(edit reals, up), truth) }
  if 0 <= twelfths <= 12 {
    expect is_close(edit reals, arccosine(edit reals, across), truth)
  }

  if twelfths.abs() < 6 {
    expect is_close(edit reals, arctangent(edit reals, tangent(edit reals, angle)), truth)
  }
}

type Small = Int where 1 <= it <= 9
type Exponent = Int where -9 <= it <= 9

test "powers and logarithms match the model" (a: Small, b: Small, n: Exponent, d: Small) {
  var reals = Reals(100)
  log = plain.logarithm(model(a, b))
  raised = power(edit reals, number(a, b), number(n, d))
  expect is_close(edit reals, raised, plain.exponential(plain.times(log, model(n, d))))
  if a != b {
    expect is_close(
      edit reals,
      logarithm(edit reals, number(d), number(a, b)),
      plain.over(plain.logarithm(model(d, 1)), log),
    )
  }
}

test "a whole power of a negative real is the same by either method" {
  var reals = Reals(100), truth = plain.whole(1)
  n = each(2, 3, 63, 64, 65, 66)
  for _ in 0..n { truth = plain.times(truth, plain.cosine(plain.whole(3))) }
  expect is_close(edit reals, power(edit reals, cosine(edit reals, number(3)), number(n)), truth)
}

test "answers that are fractions are exact" {
  var reals = Reals(100)
  expect power(edit reals, number(-8, 27), number(-5, 3)) == number(-243, 32)
  expect power(edit reals, number(-1), exact(Fraction(3).power(99))) == number(-1)
  expect power(edit reals, square_root(edit reals, number(2)), number(100)) == number(1 << 50)
  expect power(edit reals, value.zero, value.pi) == value.zero
  expect logarithm(edit reals, square_root(edit reals, number(1, 8)), number(4)) == number(-3, 4)
  expect natural_logarithm(edit reals, exponential(edit reals, number(7))) == number(7)
  expect sine(edit reals, twelfths_of_pi(-2)) == number(-1, 2)
  expect arccosine(edit reals, number(1, 2)) == twelfths_of_pi(4)
}

test "an argument outside the domain is undefined" {
  var reals = Reals(100)
  expect square_root(edit reals, cosine(edit reals, number(3))) fails Problem.undefined(_)
  expect power(edit reals, number(-2), each(number(1, 2), number(1, 4))) fails Problem.undefined(_)
  expect power(edit reals, value.zero, each(number(-1), number(-1, 3))) fails Problem.undefined(_)
  expect natural_logarithm(edit reals, each(number(0), number(-1))) fails Problem.undefined(_)
  expect logarithm(edit reals, number(2), value.one) fails Problem.undefined(_)
  expect tangent(edit reals, twelfths_of_pi(18)) fails Problem.undefined(_)
  expect arcsine(edit reals, number(101, 100)) fails Problem.undefined(_)
}

test "a negative number to a power that isn't kept as a fraction is undecided" {
  var reals = Reals(100)
  expect power(edit reals, number(-2), value.pi) fails Problem.undecided(_)
}

test "an argument that may be at the edge of the domain is undecided" {
  var reals = Reals(100)
  hidden_one = exponential(edit reals, inexact(reals.make(:sine(reals.make(:pi)))))
  hidden_zero = natural_logarithm(edit reals, hidden_one)
  expect square_root(edit reals, hidden_zero) fails Problem.undecided(_)
  expect natural_logarithm(edit reals, hidden_zero) fails Problem.undecided(_)
  expect power(edit reals, value.zero, hidden_zero) fails Problem.undecided(_)
  expect logarithm(edit reals, number(2), hidden_one) fails Problem.undecided(_)
  expect arcsine(edit reals, hidden_one) fails Problem.undecided(_)
  expect tangent(edit reals, multiply(edit reals, right_angle, hidden_one)) fails Problem.undecided(
    _
  )
}
