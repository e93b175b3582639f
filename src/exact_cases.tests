// An exact case is chosen by the form that a value is kept in, and nothing checks it as the program
// runs. So these tests give each operation every form, and compare its answer with the model's.
import big { Integer }
import ./expression { Function }
import ./plain
import ./real { Reals }
import ./value { Problem, Value }

// `ratio` is in its lowest terms, and is none for a number that isn't a fraction.
data Operand { text: Text, truth: Integer, ratio: (Int, Int)? = none }

// There's one of each kind, and each root that an exact case looks for.
fn factors() -> List<Operand> {
  [
    Operand { text: "1", truth: plain.whole(1), ratio: (1, 1) },
    Operand { text: "pi", truth: plain.pi() },
    Operand { text: "sqrt(2)", truth: plain.square_root(plain.whole(2)) },
    Operand { text: "sqrt(3)", truth: plain.square_root(plain.whole(3)) },
    Operand { text: "sqrt(10)", truth: plain.square_root(plain.whole(10)) },
    Operand { text: "e", truth: plain.exponential(plain.whole(1)) },
    Operand { text: "exp(-1/2)", truth: plain.exponential(plain.whole(-1).shr(1)) },
    Operand { text: "ln(2)", truth: plain.logarithm(plain.whole(2)) },
    Operand { text: "cos(2)", truth: plain.cosine(plain.whole(2)) },
  ]
}

// Returns each factor times each of these fractions, with either sign.
fn multiples(coefficients: [(Int, Int)]) -> List<Operand> {
  var operands = List<Operand>()
  for factor in factors() {
    for (size, below) in coefficients {
      for above in [size, -size] {
        operands.push(Operand {
          text: "({above}/{below} * {factor.text})",
          truth: plain.over(factor.truth.mul_int(above), plain.whole(below)),
          ratio: factor.ratio.map(_ => (above, below)),
        })
      }
    }
  }

  operands
}

fn ratio(above: Int, below: Int = 1) -> Operand {
  Operand {
    text: "({above}/{below})",
    truth: plain.over(plain.whole(above), plain.whole(below)),
    ratio: (above, below),
  }
}

// The model's functions return none where there's no value. A divisor that's as small as the
// model's own error is really zero.
fn quotient(a: Integer, b: Integer) -> Integer? {
  if b.magnitude.bit_length() < plain.bits - 100 { none } else { plain.over(a, b) }
}

fn logarithm(x: Integer) -> Integer? {
  if x.sign() > 0 { plain.logarithm(x) } else { none }
}

fn power(base: Integer, exponent: Operand) -> Integer? {
  if exponent.truth.is_zero() { return plain.whole(1) }
  if base.is_zero() and exponent.truth.sign() > 0 { return base }
  size = plain.exponential(plain.times(try logarithm(base.abs()), exponent.truth))
  if base.sign() > 0 { return size }
  (above, below) = try exponent.ratio
  if below % 2 == 0 {
    none
  } else {
    size.mul_int(if above % 2 == 0 { 1 } else { -1 })
  }
}

fn arcsine(x: Integer) -> Integer? {
  cosine_square = plain.whole(1).sub(plain.times(x, x))
  if cosine_square.sign() < 0 { return none }
  plain.arctangent(plain.over(x, plain.whole(1).add(plain.square_root(cosine_square)))).shl(1)
}

// A root is of the fourth degree.
fn model(function: Function, x: Integer) -> Integer? {
  match function {
    :sqrt => power(x, ratio(1, 2))
    :cbrt => power(x, ratio(1, 3))
    :root => power(x, ratio(1, 4))
    :exp => plain.exponential(x)
    :ln => logarithm(x)
    :log => quotient(try logarithm(x), plain.logarithm(plain.whole(10)))
    :sin => plain.sine(x)
    :cos => plain.cosine(x)
    :tan => quotient(plain.sine(x), plain.cosine(x))
    :asin => arcsine(x)
    :acos => plain.pi().shr(1).sub(try arcsine(x))
    :atan => plain.arctangent(x)
  }
}

fn call_text(function: Function, x: Str) -> Text {
  if function is :root { "root({x}, 4)" } else { "{function.name}({x})" }
}

fn evaluate(edit reals: Reals, text: Str) -> Value? {
  expression.evaluate(edit reals, expression.parse(text)) catch Problem(:undefined(_)) {
    return none
  }
}

fn is_right(text: Str, truth: Integer?) -> Bool {
  var reals = Reals(100)
  found = evaluate(edit reals, text) else return truth is none
  truth is some(x) and plain.holds(reals.enclose(value.to_real(edit reals, found), 100), x)
}

// With the right factor, each of these has an exact answer for some function.
const special_coefficients = [
  (1, 1),
  (2, 1),
  (16, 1),
  (100, 1),
  (1, 2),
  (1, 3),
  (1, 4),
  (1, 6),
  (1, 10),
  (3, 2),
  (8, 27),
]

test "each function is right for every kind of value" {
  function = each(Function.all)
  var wrong = List<Text>()
  for x in multiples(special_coefficients) + [ratio(0)] {
    text = call_text(function, x.text)
    if not is_right(text, model(function, x.truth)) { wrong.push(text) }
  }

  expect wrong == []
}
