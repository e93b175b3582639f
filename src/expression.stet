// Reads an expression, and works out its value.
import scan { Scanner }
import ./decimal
import ./floors
import ./fraction { Fraction }
import ./functions
import ./real { Reals }
import ./value { Problem, Value }

// How deep brackets, signs and powers may nest, which keeps the stack from overflowing.
pub const max_nesting = 200

pub const digit_set = ascii_set("0123456789")
pub const letter_set = ascii_set_where(c => c.is_letter())
pub const name_set = ascii_set_where(c => c.is_letter() or c.is_digit())

pub type Constant = pi | e | deg

pub table Function | min_arguments: Size | max_arguments: Size {
  sqrt             | 1                   | 1
  cbrt             | 1                   | 1
  root             | 2                   | 2
  exp              | 1                   | 1
  ln               | 1                   | 1
  log              | 1                   | 2
  sin              | 1                   | 1
  cos              | 1                   | 1
  tan              | 1                   | 1
  asin             | 1                   | 1
  acos             | 1                   | 1
  atan             | 1                   | 1
  floor            | 1                   | 1
  ceil             | 1                   | 1
}

// Sums and products are lists, so that a long one doesn't make a deep tree.
pub type Expression =
  | number(Fraction)
  | constant(Constant)
  | name(Text)
  | negative(Expression)
  | sum(List<Expression>)
  | product(factors: List<Expression>, divisors: List<Expression>)
  | power(Expression, Expression)
  | call(Function, List<Expression>)

// The names that have been given to earlier answers, and each use of one, from left to right.
pub data Names { given: Set<Text> = Set(), used: List<Text> = [] }

pub fn is_built_in(name: Str) -> Bool {
  Constant.from_name(name) is not none or Function.from_name(name) is not none
}

pub fn parse(text: Str) -> Expression {
  var input = scan.new(text), names = Names {}
  expression = parse_start(edit input, edit names)
  if input.skip_to_token() is not none { fail input.error("expected an operator") }
  expression
}

// Stops where the expression does.
pub fn parse_start(edit input: Scanner, edit names: Names) -> Expression {
  parse_sum(edit input, edit names) catch TooDeep(_) {
    fail input.error("the expression is nested more than {max_nesting} deep")
  }
}

fn parse_sum(edit input: Scanner, edit names: Names) -> Expression {
  var terms: List<Expression> = [parse_product(edit input, edit names)]
  loop {
    if input.eat_token("+") {
      terms.push(parse_product(edit input, edit names))
    } else if input.eat_token("-") {
      terms.push(:negative(parse_product(edit input, edit names)))
    } else {
      return :sum(terms)
    }
  }
}

fn parse_product(edit input: Scanner, edit names: Names) -> Expression {
  var factors: List<Expression> = [parse_power(edit input, edit names)]
  var divisors = List<Expression>()
  loop {
    if input.eat_token("*") {
      factors.push(parse_power(edit input, edit names))
    } else if input.eat_token("/") {
      divisors.push(parse_power(edit input, edit names))
    } else {
      return :product(factors, divisors)
    }
  }
}

// A power binds tighter than a sign and groups from the right: -2^2 is -4, and 2^3^2 is 2^9.
fn parse_power(edit input: Scanner, edit names: Names) -> Expression {
  max_depth max_nesting

  if input.eat_token("-") { return :negative(parse_power(edit input, edit names)) }
  if input.eat_token("+") { return parse_power(edit input, edit names) }
  base = parse_operand(edit input, edit names)
  if input.eat_token("^") { :power(base, parse_power(edit input, edit names)) } else { base }
}

fn parse_operand(edit input: Scanner, edit names: Names) -> Expression {
  match input.skip_to_token() {
    some(c) if c.is_digit() or c == '.' => parse_number(edit input)
    some(c) if letter_set.has(c) => parse_name(edit input, edit names)
    else => {
      if not input.eat("(") { fail input.error("expected a number, a name or (") }
      inner = parse_sum(edit input, edit names)
      close_bracket(edit input)
      inner
    }
  }
}

fn close_bracket(edit input: Scanner) {
  if not input.eat_token(")") { fail input.error("expected an operator or )") }
}

fn parse_number(edit input: Scanner) -> Expression {
  whole = input.eat_while(digit_set)
  places = if input.eat(".") { input.eat_while(digit_set) } else { "" }
  if whole.is_empty() and places.is_empty() { fail input.error("expected a digit") }
  number = Expression.number(
    fraction.ratio(decimal.parse(whole + places), decimal.power_of_ten(places.size))
  )
  if not input.eat("e") and not input.eat("E") { return number }

  is_negative = not input.eat("+") and input.eat("-")
  digits = input.eat_while(digit_set)
  if digits.is_empty() { fail input.error("expected the digits of an exponent") }
  exponent = fraction.whole(decimal.parse(digits))
  scale = Expression.power(
    :number(Fraction(10)),
    :number(if is_negative { exponent.negated() } else { exponent }),
  )
  :product([number, scale], [])
}

fn parse_name(edit input: Scanner, edit names: Names) -> Expression {
  start = input.offset()
  name = input.eat_while(name_set)
  if Constant.from_name(name) is some(constant) { return :constant(constant) }
  if names.given.has(name) {
    names.used.push(name)
    return :name(name)
  }

  function = Function.from_name(name) else fail input.error_at(start, "nothing is named {name}")
  if not input.eat_token("(") { fail input.error("expected ( after {name}") }

  var arguments: List<Expression> = [parse_sum(edit input, edit names)]
  while arguments.size < function.max_arguments and input.eat_token(",") {
    arguments.push(parse_sum(edit input, edit names))
  }

  if arguments.size < function.min_arguments {
    fail input.error("expected a comma and another argument")
  }

  close_bracket(edit input)
  :call(function, arguments)
}

// Every part is worked out, so 0 * (1/0) is undefined and not zero. `named` has the value of each
// given name that's used.
pub fn evaluate(
  edit reals: Reals,
  expression: Expression,
  named: Map<Text, Value> = Map(),
) -> Value {
  match expression {
    :number(x) => value.exact(x)
    :constant(:pi) => value.pi
    :constant(:e) => value.power_of_e(fraction.one)
    :constant(:deg) => Value { coefficient: Fraction(1, 180), factor: :pi }
    :name(name) => named.get(name) else panic("the caller has a value for each name")
    :negative(inner) => evaluate(edit reals, inner, named).negated()
    :sum(terms) => value.sum(edit reals, evaluate_all(edit reals, terms, named))
    :product(factors, divisors) => {
      dividend = value.product(edit reals, evaluate_all(edit reals, factors, named))
      value.divide(
        edit reals,
        dividend,
        value.product(edit reals, evaluate_all(edit reals, divisors, named)),
      )
    }
    :power(base, exponent) => functions.power(
      edit reals,
      evaluate(edit reals, base, named),
      evaluate(edit reals, exponent, named),
    )
    :call(function, arguments) =>
      call(edit reals, function, evaluate_all(edit reals, arguments, named))
  }
}

fn evaluate_all(
  edit reals: Reals,
  expressions: [Expression],
  named: Map<Text, Value>,
) -> List<Value> {
  expressions.map(expression => evaluate(edit reals, expression, named))
}

fn call(edit reals: Reals, function: Function, arguments: [Value]) -> Value {
  require function.min_arguments <= arguments.size <= function.max_arguments

  // A floor or a ceiling is kept just as a typed number is, whatever kind of value it came from.
  claim if succeeds and function is :floor | :ceil {
    result.fraction() is some(n) and n.is_whole() and result == value.exact(n)
  }

  x = arguments[0]
  match function {
    :sqrt => functions.square_root(edit reals, x)
    :cbrt => functions.power(edit reals, x, value.exact(Fraction(1, 3)))
    :root => functions.power(edit reals, x, value.divide(edit reals, value.one, arguments[1]))
    :exp => functions.exponential(edit reals, x)
    :ln => functions.natural_logarithm(edit reals, x)
    :log => functions.logarithm(edit reals, x, arguments.get(1) else value.exact(Fraction(10)))
    :sin => functions.sine(edit reals, x)
    :cos => functions.cosine(edit reals, x)
    :tan => functions.tangent(edit reals, x)
    :asin => functions.arcsine(edit reals, x)
    :acos => functions.arccosine(edit reals, x)
    :atan => functions.arctangent(edit reals, x)
    :floor => value.exact(fraction.whole(floors.floor(edit reals, x)))
    :ceil => value.exact(fraction.whole(floors.ceiling(edit reals, x)))
  }
}
