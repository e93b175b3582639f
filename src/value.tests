import big { Integer }
import ./common { is_close }
import ./plain

type Kind = fraction | pi | square_root | power_of_e | sine
type Argument = Int where 1 <= it <= 12

// There are few kinds and arguments, so two of these often have the same factor.
data Term { numerator: i8, kind: Kind, argument: Argument }

fn Term.value(self, edit reals: Reals) -> Value {
  x = Fraction(@argument, 3)
  factor = match @kind {
    :fraction => one
    :pi => pi
    :square_root => square_root_of(x)
    :power_of_e => power_of_e(x)
    :sine => inexact(reals.make(:sine(reals.make(:constant(x)))))
  }

  multiply(edit reals, exact(Fraction(@numerator, 6)), factor)
}

fn Term.truth(self) -> Integer {
  x = plain.over(plain.whole(@argument), plain.whole(3))
  factor = match @kind {
    :fraction => plain.whole(1)
    :pi => plain.pi()
    :square_root => plain.square_root(x)
    :power_of_e => plain.exponential(x)
    :sine => plain.sine(x)
  }

  plain.over(factor.mul_int(@numerator), plain.whole(6))
}

test "simplifying never changes a value" (a: Term, b: Term, c: Term) {
  var reals = Reals(100)
  values = [a.value(edit reals), b.value(edit reals), c.value(edit reals)]
  expect is_close(edit reals, sum(edit reals, values), a.truth().add(b.truth()).add(c.truth()))
  expect is_close(
    edit reals,
    product(edit reals, values),
    plain.times(plain.times(a.truth(), b.truth()), c.truth()),
  )
  expect sign(edit reals, values[0], "it") == a.truth().sign()
  if b.numerator != 0 {
    expect is_close(
      edit reals,
      divide(edit reals, values[0], values[1]),
      plain.over(a.truth(), b.truth()),
    )
  }
}

test "like terms and factors cancel exactly" (term: Term) {
  var reals = Reals(100)
  x = term.value(edit reals)
  expect sum(edit reals, [x, one, x.negated()]) == one
  if term.numerator != 0 { expect divide(edit reals, x, x) == one }
}

test "square roots multiply exactly" {
  var reals = Reals(100)
  expect square_root_of(Fraction(72))
    == Value { coefficient: Fraction(6), factor: :square_root(Big(2)) }
  expect multiply(edit reals, square_root_of(Fraction(2)), square_root_of(Fraction(9, 8)))
    == exact(Fraction(3, 2))
}

test "a divisor has to be told from zero, even if it would cancel" {
  var reals = Reals(100)
  hidden_zero = inexact(reals.make(:sine(reals.make(:pi))))
  expect divide(edit reals, one, zero) fails Problem.undefined("division by zero")
  expect divide(edit reals, each(zero, one, hidden_zero), hidden_zero) fails Problem.undecided(
    "a divisor can't be told from zero"
  )
}

test "a fraction that's too long to keep is approximated, unless it's also too large" {
  var reals = Reals(100)
  huge = fraction.whole(bigint.power_of_two(reals.max_magnitude + 8))
  tiny = scaled(edit reals, huge.inverse(), :one)
  expect tiny.fraction() is none
  expect reals.enclose(to_real(edit reals, tiny), reals.max_magnitude + 12).center == Big(16)
  expect scaled(edit reals, huge, :one) fails real.TooLarge {}
}

test "what's under a root doesn't grow without limit" {
  var reals = Reals(100, 50)
  scale = exact(Fraction(1, 1 << 24))
  roots = [1, 3, 7].map(n => multiply(edit reals, square_root_of(Fraction((1 << 48) + n)), scale))
  expect product(edit reals, roots[..2]).factor is :square_root(_)
  expect product(edit reals, roots).factor is :other(_)
}

test "a sign is known, unless the value can't be told from zero" {
  var reals = Reals(100)
  hidden_zero = inexact(reals.make(:sine(reals.make(:pi))))
  minus_one = inexact(reals.make(:cosine(reals.make(:pi))))
  expect known_sign(edit reals, zero) == 0 and known_sign(edit reals, pi.negated()) == -1
  expect known_sign(edit reals, minus_one) == -1
  expect known_sign(edit reals, minus_one.negated()) == 1
  expect known_sign(edit reals, hidden_zero) is none
}
