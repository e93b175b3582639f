// An exact case is chosen by the form that a value is kept in, and nothing checks it as the program
// runs. So these tests give each operation every form, and compare its answer with the model's.
import big { Integer }
import ./expression { Function }
import ./plain
import ./real { Reals }
import ./value { Problem, Value }

// `ratio` is in its lowest terms, and is none for a number that isn't a fraction.
data Operand { text: Text, truth: Integer, ratio: (Int, Int)? = none }

// There's one of each kind, and each root that an exact case looks for.
fn factors() -> List<Operand> {
  [
    Operand { text: "1", truth: plain.whole(1), ratio: (1, 1) },
    Operand { text: "pi", truth: plain.pi() },
    Operand { text: "sqrt(2)", truth: plain.square_root(plain.whole(2)) },
    Operand { text: "sqrt(3)", truth: plain.square_root(plain.whole(3)) },
    Operand { text: "sqrt(10)", truth: plain.square_root(plain.whole(10)) },
    Operand { text: "e", truth: plain.exponential(plain.whole(1)) },
    Operand { text: "exp(-1/2)", truth: plain.exponential(plain.whole(-1).shr(1)) },
    Operand { text: "ln(2)", truth: plain.logarithm(plain.whole(2)) },
    Operand { text: "cos(2)", truth: plain.cosine(plain.whole(2)) },
  ]
}

// Returns each factor times each of these fractions, with either sign.
fn multiples(coefficients: [(Int, Int)]) -> List<Operand> {
  var operands = List<Operand>()
  for factor in factors() {
    for (size, below) in coefficients {
      for above in [size, -size] {
        operands.push(Operand {
          text: "({above}/{below} * {factor.text})",
          truth: plain.over(factor.truth.mul_int(above), plain.whole(below)),
          ratio: factor.ratio.map(_ => (above, below)),
        })
      }
    }
  }

  operands
}

fn ratio(above: Int, below: Int = 1) -> Operand {
  Operand {
    text: "({above}/{below})",
    truth: plain.over(plain.whole(above), plain.whole(below)),
    ratio: (above, below),
  }
}

// The model's functions return none where there's no value. A divisor that's as small as the
// model's own error is really zero.
fn quotient(a: Integer, b: Integer) -> Integer? {
  if b.magnitude.bit_length() < plain.bits - 100 { none } else { plain.over(a, b) }
}

fn logarithm(x: Integer) -> Integer? {
  if x.sign() > 0 { plain.logarithm(x) } else { none }
}

fn logarithm_to_base(x: Integer, base: Integer) -> Integer? {
  quotient(try logarithm(x), try logarithm(base))
}

fn power(base: Integer, exponent: Operand) -> Integer? {
  if exponent.truth.is_zero() { return plain.whole(1) }
  if base.is_zero() and exponent.truth.sign() > 0 { return base }
  size = plain.exponential(plain.times(try logarithm(base.abs()), exponent.truth))
  if base.sign() > 0 { return size }
  (above, below) = try exponent.ratio
  if below % 2 == 0 {
    none
  } else {
    size.mul_int(if above % 2 == 0 { 1 } else { -1 })
  }
}

fn arcsine(x: Integer) -> Integer? {
  cosine_square = plain.whole(1).sub(plain.times(x, x))
  if cosine_square.sign() < 0 { return none }
  plain.arctangent(plain.over(x, plain.whole(1).add(plain.square_root(cosine_square)))).shl(1)
}

// A root is of the fourth degree.
fn model(function: Function, x: Integer) -> Integer? {
  match function {
    :sqrt => power(x, ratio(1, 2))
    :cbrt => power(x, ratio(1, 3))
    :root => power(x, ratio(1, 4))
    :exp => plain.exponential(x)
    :ln => logarithm(x)
    :log => logarithm_to_base(x, plain.whole(10))
    :sin => plain.sine(x)
    :cos => plain.cosine(x)
    :tan => quotient(plain.sine(x), plain.cosine(x))
    :asin => arcsine(x)
    :acos => plain.pi().shr(1).sub(try arcsine(x))
    :atan => plain.arctangent(x)
    :floor => plain.floor(x)
    :ceil => plain.ceiling(x)
  }
}

fn call_text(function: Function, x: Str) -> Text {
  if function is :root { "root({x}, 4)" } else { "{function.name}({x})" }
}

fn evaluate(edit reals: Reals, text: Str) -> Value? {
  expression.evaluate(edit reals, expression.parse(text)) catch Problem(:undefined(_)) {
    return none
  }
}

fn is_right(text: Str, truth: Integer?) -> Bool {
  var reals = Reals(100)
  found = evaluate(edit reals, text) else return truth is none
  truth is some(x) and plain.holds(reals.enclose(value.to_real(edit reals, found), 100), x)
}

// With the right factor, each of these has an exact answer for some function.
const special_coefficients = [
  (1, 1),
  (2, 1),
  (16, 1),
  (100, 1),
  (1, 2),
  (1, 3),
  (1, 4),
  (1, 6),
  (1, 10),
  (3, 2),
  (8, 27),
]

test "each function is right for every kind of value" {
  function = each(Function.all)
  var wrong = List<Text>()
  for x in multiples(special_coefficients) + [ratio(0)] {
    text = call_text(function, x.text)
    if not is_right(text, model(function, x.truth)) { wrong.push(text) }
  }

  expect wrong == []
}

type Operator = plus | times | over | power | logarithm

fn combine(operator: Operator, x: Operand, y: Operand) -> (Text, Integer?) {
  match operator {
    :plus => ("{x.text} + {y.text}", x.truth.add(y.truth))
    :times => ("{x.text} * {y.text}", plain.times(x.truth, y.truth))
    :over => ("{x.text} / {y.text}", quotient(x.truth, y.truth))
    :power => ("{x.text}^{y.text}", power(x.truth, y))
    :logarithm => ("log({x.text}, {y.text})", logarithm_to_base(x.truth, y.truth))
  }
}

test "each operator is right for every two kinds of value" {
  operator = each(Operator.all)
  operands =
    multiples([(1, 1), (8, 1), (1, 2), (2, 3)]) + [ratio(0), ratio(4, 9), ratio(4, 11), ratio(5, 9)]
  var wrong = List<Text>()
  for x in operands {
    for y in operands {
      (text, truth) = combine(operator, x, y)
      if operator is :power and x.truth.sign() < 0 and y.ratio is none {
        var reals = Reals(100)
        expect evaluate(edit reals, text) fails Problem.undecided(_)
      } else if not is_right(text, truth) {
        wrong.push(text)
      }
    }
  }

  expect wrong == []
}

// Each of these is exact if # is 1.
const exact_cases = [
  "sqrt(4 * #)", "cbrt(8 * #)", "8^(# / 3)", "2^#", "exp(# - 1)", "ln(#)", "ln(e * #)", "ln(e^#)",
  "log(100 * #)", "log(8, 2 * #)", "sin(pi * #)", "cos(pi / 3 * #)", "tan(pi / 4 * #)",
  "asin(# / 2)", "acos(# / 2)", "atan(#)", "atan(sqrt(3) * #)",
]

// Most of these misses are too small for the model to see. But every case has a slope, so the
// answer has to move about as far as # does.
test "a value that only just misses an exact case doesn't get its answer" {
  (form, bits) = (each(exact_cases), each(30, 64, 200, 4000))
  near_one = each("(1 + 2^-{bits})", "(1 - 2^-{bits})", "exp(2^-{bits})", "sqrt(1 + 2^-{bits})")
  change = "{form.replace("#", near_one)} - {form.replace("#", "1")}"
  var reals = Reals(2000)
  slope = evaluate(edit reals, "({change}) * 2^{bits}") else panic("it's defined")
  expect -3 <= reals.enclose(value.to_real(edit reals, slope), 20).magnitude() <= 3
}

test "whole turns don't change an angle's answers, however many there are" {
  (function, turns) = (each(Function.sin, :cos, :tan), each("2^63", "-2^64", "10^1000"))
  for twelfths in 0..24 {
    angle = plain.over(plain.pi().mul_int(twelfths), plain.whole(12))
    expect is_right(
      call_text(function, "({twelfths}/12 + 2 * {turns}) * pi"),
      model(function, angle),
    )
  }
}

// Each of these is just #, but isn't known to be.
const disguises = ["((# + pi) - pi)", "ln(exp(# * pi) / exp(# * (pi - 1)))"]

fn is_called_undefined(text: Str) -> Bool {
  var reals = Reals(20)
  _ = expression.evaluate(edit reals, expression.parse(text)) catch e {
    return e is Problem(:undefined(_))
  }

  false
}

// It may be undecided. But a question that has an answer is sound, however it's written.
test "a value that exists is never called undefined, though its operands are disguised" {
  disguise = each(disguises)
  operands = [-8, -1, 0, 1, 2, 3].map(n => ratio(n)) + [ratio(1, 2), ratio(-1, 3), ratio(2, 3)]
  var sound = List<Text>()
  for x in operands {
    hidden_x = Operand { ..x, text: disguise.replace("#", x.text) }
    for function in Function.all {
      if model(function, x.truth) is not none { sound.push(call_text(function, hidden_x.text)) }
    }

    for y in operands {
      hidden_y = Operand { ..y, text: disguise.replace("#", y.text) }
      for (left, right) in [(hidden_x, y), (x, hidden_y), (hidden_x, hidden_y)] {
        for operator in Operator.all {
          if combine(operator, left, right) is (text, some(_)) { sound.push(text) }
        }

        if not is_called_undefined("root({x.text}, {y.text})") {
          sound.push("root({left.text}, {right.text})")
        }
      }
    }
  }

  expect sound.filter(text => is_called_undefined(text)) == []
}
