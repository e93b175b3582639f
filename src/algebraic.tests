import ./operands { Operand, holds_root }
import ./plain

type Numerator = i32 where -9 <= it <= 9 and it != 0
type Degree = i32 where 1 <= it <= 12

test "a power holds the truth, and is precise" (
  a: Operand,
  n: Numerator,
  degree: Degree,
  bits: u8,
) {
  if not a.ball().is_positive() { return }
  exponent = ShortRatio { numerator: n, denominator: degree }
  truth = (if n < 0 { a.truth().inverse() } else { a.truth() }).power(Int(n).abs())
  expect holds_root(power(a.ball(), exponent, bits), degree, truth)

  sharp = power(a.ball().midpoint(), exponent, bits)
  expect sharp.to_units(bits - sharp.magnitude()) is not none
}

type Part = i32 where -(1 << 24) < it < 1 << 24 and it != 0
type Precision = Int where 380 <= it <= 480

test "a root of unity holds the truth, and is precise" (n: Part, d: Part, precision: Precision) {
  x = ShortRatio { numerator: n, denominator: i32(d.abs()) }
  within_a_turn = plain.whole(Int(n) % (2 * Int(x.denominator)))
  angle = plain.times(plain.pi(), plain.over(within_a_turn, plain.whole(x.denominator)))
  point = direction_of_half_turns(x, precision)
  expect plain.holds(point.cosine, plain.cosine(angle))
    and plain.holds(point.sine, plain.sine(angle))
  expect point.cosine.to_units(precision) is not none and point.sine.to_units(precision) is not none
}

// The term that allows for a poor guess is lost among the guard bits when the guess is good.
test "a poor guess at a root of unity still gives a point that holds it" (n: Numerator, d: Degree) {
  x = ShortRatio { numerator: n, denominator: d }
  angle = plain.times(plain.pi(), plain.over(plain.whole(n), plain.whole(d)))
  (near, bits) = (direction_of_half_turns(x, 100), each(8, 12, 30))
  guess = Point {
    cosine: near.cosine.cut_to(bits).midpoint(),
    sine: near.sine.cut_to(bits).midpoint(),
  }

  point = corrected(guess, x, 400)
  expect plain.holds(point.cosine, plain.cosine(angle))
    and plain.holds(point.sine, plain.sine(angle))
}
