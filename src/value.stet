// The calculator's values, and their arithmetic. A value is an exact fraction times a factor. No
// approximation can show that a number is exactly 2, so it's here that sqrt(2) * sqrt(2) becomes 2.
import ./bigint { Big }
import ./fraction { Fraction }
import ./real { Nonzero, Real, Reals }

// Square factors up to the square of this are moved out of a root, so that sqrt(8) is 2 sqrt(2).
const largest_trial_root = 1000

// A new kind also belongs in `factors`, in exact_cases.tests.
pub type Factor =
  | one
  | pi
  | square_root(Big)      // It holds a positive integer that isn't a square.
  | power_of_e(Fraction)  // It holds an exponent that isn't zero.
  | other(Real)

pub data Value { coefficient: Fraction, factor: Factor }
  where not coefficient.is_zero() or factor is :one

// Why an expression has no value to show.
pub type Problem =
  | undefined(Text)  // It says what has no value.
  | undecided(Text)  // It says what can't be settled.

pub const zero = exact(fraction.zero)
pub const one = exact(fraction.one)
pub const pi = Value { coefficient: fraction.one, factor: :pi }

pub fn exact(x: Fraction) -> Value { Value { coefficient: x, factor: :one } }
pub fn inexact(x: Real) -> Value { Value { coefficient: fraction.one, factor: :other(x) } }

pub fn Value.fraction(self) -> Fraction? {
  if @factor is :one { @coefficient } else { none }
}

pub fn Value.negated(self) -> Value { Value { ..self, coefficient: @coefficient.negated() } }

// A value that has grown too long to keep exactly is approximated from here on. What's under a root
// may be as long as a numerator and a denominator together.
pub fn scaled(edit reals: Reals, coefficient: Fraction, factor: Factor) -> Value {
  if coefficient.is_zero() { return zero }
  value = Value { coefficient, factor }
  root_length = if factor is :square_root(n) { n.bit_length() / 2 } else { 0 }
  if max(coefficient.bit_length(), root_length) <= reals.max_magnitude {
    value
  } else {
    inexact(to_real(edit reals, value))
  }
}

// The limit on size is for the whole value. Its coefficient and its factor may be over it, as
// either can make up for the other.
pub fn to_real(edit reals: Reals, value: Value) -> Real {
  allowance = value.coefficient.denominator.bit_length() - 1
  factor = match value.factor {
    :one => return reals.make(:constant(value.coefficient))
    :pi => reals.make(:pi)
    :square_root(n) => {
      square = reals.separate(piece(edit reals, fraction.whole(n))) else panic("it's at least 2")
      reals.make(:square_root(square), allowance)
    }
    :power_of_e(x) => reals.make(:exponential(piece(edit reals, x)), allowance)
    :other(x) => x
  }

  if value.coefficient == fraction.one { return factor }
  reals.make(:product(piece(edit reals, value.coefficient), factor))
}

fn piece(edit reals: Reals, x: Fraction) -> Real { reals.make(:constant(x), x.bit_length()) }

// `role` names the value for the user, in case it can't be told from zero.
pub fn nonzero(edit reals: Reals, value: Value, role: Str) -> Nonzero {
  reals.separate(to_real(edit reals, value)) else fail too_near_zero(role)
}

// Returns -1, 0 or 1. `role` is as for `nonzero`.
pub fn sign(edit reals: Reals, value: Value, role: Str) -> Int {
  known_sign(edit reals, value) else fail too_near_zero(role)
}

fn too_near_zero(role: Str) -> Problem { :undecided("{role} can't be told from zero") }

// Returns -1, 0 or 1, or none if the value isn't exactly zero and can't be told from it.
pub fn known_sign(edit reals: Reals, value: Value) -> Int? {
  // Every other kind of factor is positive.
  :other(x) = value.factor else return value.coefficient.sign()
  factor = try reals.separate(x)
  if factor.is_negative { -value.coefficient.sign() } else { value.coefficient.sign() }
}

// Like terms are collected first, so that they cancel exactly.
pub fn sum(edit reals: Reals, terms: [Value]) -> Value {
  var collected = Map<Factor, Fraction>(), unlike = List<Value>()
  for term in terms {
    edit coefficient = collected.get_or_insert(term.factor, fraction.zero)
    coefficient = coefficient.plus(term.coefficient)
  }

  for factor, coefficient in collected {
    if not coefficient.is_zero() { unlike.push(scaled(edit reals, coefficient, factor)) }
  }

  sum_of_unlike(edit reals, unlike)
}

// This and `product` work by halves, so that a long list doesn't become a deep chain of procedures.
fn sum_of_unlike(edit reals: Reals, terms: [Value]) -> Value {
  if terms.size <= 1 { return terms.first() else zero }
  left = sum_of_unlike(edit reals, terms[..terms.size / 2])
  right = sum_of_unlike(edit reals, terms[terms.size / 2..])
  inexact(reals.make(:sum(to_real(edit reals, left), to_real(edit reals, right))))
}

pub fn product(edit reals: Reals, values: [Value]) -> Value {
  if values.size <= 1 { return values.first() else one }
  left = product(edit reals, values[..values.size / 2])
  right = product(edit reals, values[values.size / 2..])
  multiply(edit reals, left, right)
}

pub fn multiply(edit reals: Reals, a: Value, b: Value) -> Value {
  factors = match (a.factor, b.factor) {
    (:one, factor) | (factor, :one) => Value { coefficient: fraction.one, factor }
    (:square_root(m), :square_root(n)) => square_root_of(fraction.whole(m.times(n)))
    (:power_of_e(x), :power_of_e(y)) => power_of_e(x.plus(y))
    else => return inexact(reals.make(:product(to_real(edit reals, a), to_real(edit reals, b))))
  }

  scaled(edit reals, a.coefficient.times(b.coefficient).times(factors.coefficient), factors.factor)
}

pub fn divide(edit reals: Reals, dividend: Value, divisor: Value) -> Value {
  if sign(edit reals, divisor, "a divisor") == 0 { fail Problem.undefined("division by zero") }
  coefficient = divisor.coefficient.inverse()
  if dividend.factor == divisor.factor {
    return scaled(edit reals, dividend.coefficient.times(coefficient), :one)
  }

  inverse = match divisor.factor {
    :one => exact(coefficient)
    :square_root(n) => Value {
      ..divisor,
      coefficient: coefficient.times(fraction.whole(n).inverse()),
    }
    :power_of_e(x) => Value { coefficient, factor: :power_of_e(x.negated()) }
    :pi | :other(_) => inexact(reals.make(:inverse(nonzero(edit reals, divisor, "a divisor"))))
  }

  multiply(edit reals, dividend, inverse)
}

pub fn power_of_e(exponent: Fraction) -> Value {
  if exponent.is_zero() {
    one
  } else {
    Value { coefficient: fraction.one, factor: :power_of_e(exponent) }
  }
}

pub fn square_root_of(x: Fraction) -> Value {
  require x.sign() >= 0

  if x.root(2) is some(root) { return exact(root) }

  // sqrt(n / d) is sqrt(n d) / d.
  var radicand = x.numerator.times(x.denominator), outside = 1
  if radicand.to_int() is some(small) {
    for trial in 2..=largest_trial_root {
      while small / (outside * outside) % (trial * trial) == 0 { outside *= trial }
    }

    radicand = Big(small / (outside * outside))
  }

  Value { coefficient: fraction.ratio(Big(outside), x.denominator), factor: :square_root(radicand) }
}
