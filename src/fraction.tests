type Denominator = i32 where it != 0

// `ratio` reduces in the plain way, so these also show that the results are in their lowest terms.
test "arithmetic follows the rules from school" (a: i32, b: Denominator, c: i32, d: Denominator) {
  (x, y) = (Fraction(a, b), Fraction(c, d))
  denominator = Big(Int(b) * d)
  expect x.plus(y) == ratio(Big(Int(a) * d).plus(Big(Int(c) * b)), denominator)
  expect x.times(y) == ratio(Big(Int(a) * c), denominator)
  expect x.plus(x.negated()) == zero
  if a != 0 { expect x.inverse() == Fraction(b, a) }
}

expect "{Fraction(6, -4)} {Fraction(-6, -3)} {Fraction(0, -3)}" == "-3/2 2 0"

test "a floor is never above its fraction, or as much as 1 below it" {
  (above, below) = (each(-9..=9), each(1..=4))
  floor = Fraction(above, below).floor().to_int() else panic("it's small")
  expect floor * below <= above < (floor + 1) * below
}

test "a root is found only if it's a fraction" {
  expect Fraction(8, 27).root(3) == Fraction(2, 3) and zero.root(2) == zero
  expect Fraction(8, 9).root(2) is none and Fraction(9, 8).root(2) is none
}

type Exponent = Int where 1 <= it <= 40

test "two powers of one fraction have an exact logarithm" (a: u8, b: u8, m: Exponent, n: Exponent) {
  if a == b { return }
  x = Fraction(Int(a) + 1, Int(b) + 1)
  expect x.power(m).logarithm(x.power(n)) == Fraction(m, n)
  expect x.power(m).inverse().logarithm(x.power(n)) == Fraction(-m, n)
  expect x.power(m).times(Fraction(257)).logarithm(x.power(n)) is none
}

expect Fraction(12).logarithm(Fraction(6)) is none and Fraction(4, 3).logarithm(Fraction(2)) is none
