import sim
import tasks
import ./common { hidden_zero }

fn start(edit reals: Reals, text: Str) -> Answer {
  quantity = quantities.evaluate(edit reals, quantities.parse(text))
  Answer(edit reals, quantity)
}

fn shown(text: Str, places: Places) -> Text {
  var reals = Reals(100)
  var answer = start(edit reals, text) catch refusal { return "{refusal}" }
  answer.reach(edit reals, places)
  if answer.ending is :stuck(refusal) {
    "{answer.text(places)} {refusal}"
  } else {
    answer.text(places)
  }
}

test shown {
  "2/3", 5                  => "0.66666..."
  "-1/8", 5                 => "-0.125"
  "-1/8", 2                 => "-0.12..."
  "1/8", 3                  => "0.125"
  "1200", 5                 => "1200"
  "0", 5                    => "0"
  "pi", 0                   => "3..."
  "-pi / 1000", 2           => "-0.00..."
  "e", 30                   => "2.718281828459045235360287471352..."
  "exp(pi * sqrt(163))", 14 => "262537412640768743.99999999999925..."
  "sin(10^22)", 16          => "-0.8522008497671888..."
  "(1 + 1e-50)^1e50", 20    => "2.71828182845904523536..."
  "-exp(-100000)", 5        => "-0.00000..."
  "exp(-1e100)", 5          => "0.00000..."
  "(-2)^(2/3)", 10          => "1.5874010519..."
  "cos(pi / 5)", 10         => "0.8090169943..."
  "1/0", 5                  => "undefined: division by zero"
  "10^10^10", 5             => "too large: a value has over a million digits before the point"
  "1 +", 5                  => "can't read: column 4: expected a number, a name or ("
}

fn too_close(digits_before: Str, boundary: Str) -> Text {
  "{digits_before} undecided: the value is within 10^-110 of {boundary}, too close to tell which side it's on"
}

test "a value on a digit boundary shows only the digits before it" {
  expect shown(hidden_zero, 10) == too_close("", "0")
  expect shown("100 + {hidden_zero}", 10) == too_close("", "100")
  expect shown("120 + {hidden_zero}", 10) == too_close("", "120")
  expect shown("-0.125 + {hidden_zero}", 10) == too_close("-0.12...", "-0.125")
  expect shown("0.125 + {hidden_zero}", 2) == "0.12..."
  expect shown("1/3 + {hidden_zero}", 10) == "0.3333333333..."
  expect shown("1 / {hidden_zero}", 10) == "undecided: a divisor can't be told from zero"
}

// However close it is, what's shown is on the right side of the boundary, or else nothing is.
test "a value near a boundary is settled if it's within reach, and is never guessed" {
  distance = each(11, 40, 105, 110, 114, 115, 116, 117, 118, 130, 400)
  (sign, expected) = each(("+", "1.0000000000..."), ("-", "0.9999999999..."))
  text = shown("1 {sign} 1e-{distance} + {hidden_zero}", 10)
  if distance <= 110 { expect text == expected }
  if distance >= 130 { expect text == too_close("", "1") }
  expect text == expected or text == too_close("", "1")
}

test "asking for more places looks further for the sign too" {
  expect shown("sin(-1e-300 / 3)", 302) == "-0.{"0".repeat(300)}33..."
}

table Example | text: Str {
  long_nines  | "1 - pi / 10^60"
  long_zeros  | "-1 - sqrt(2) / 10^60"
  repeating   | "22/7"
  terminating | "2^-100"
  stuck       | "2^-100 + ln(exp(ln(2)) / 2)"
  ordinary    | "atan(2) * 1000"
}

type Requests = List<u8> where it.size <= 6

test "scrolling only ever adds to what's shown" (example: Example, requests: Requests) {
  var direct_reals = Reals(100), reals = Reals(100)
  var direct = start(edit direct_reals, example.text), scrolled = start(edit reals, example.text)
  direct.reach(edit direct_reals, 600)
  for wanted in requests {
    before = copy scrolled.places()
    scrolled.reach(edit reals, wanted)
    expect not scrolled.needs_work(wanted)
    expect scrolled.whole_part() == direct.whole_part()
    expect scrolled.places().starts_with(before) and direct.places().starts_with(scrolled.places())
  }
}

test "scrolling a row at a time seldom has to work" {
  var reals = Reals(100)
  var answer = start(edit reals, "sqrt(2) + pi"), strides = 0
  for wanted in 50..=3200 by 50 {
    strides += Int(answer.needs_work(wanted))
    answer.reach(edit reals, wanted)
  }

  expect strides == 7
}

test "a ball that contradicts what has been shown is never believed" {
  sim.allow_panics(1)
  units = each(-7 << 40, 5 << 40, 70 << 40)
  expect tasks.isolated(() => {
    var reals = Reals(100)
    var answer = start(edit reals, "pi + 0.25") catch _ { return "" }
    answer.reach(edit reals, 3)
    _ = answer.settle(ball.within_one_unit(Big(units + (1 << 39) + 12_345), 40), 3)
    answer.text(3)
  }) fails tasks.StopReport { .. }
}

// A typed number may be narrowed to a ShortRatio, a float, a Size or an Int, and these are their
// widths.
test "a whole number at the edge of a machine's range is like any other" {
  (bits, offset) = (each(24, 31, 32, 53, 56, 63, 64), each(-1..=1))
  n = "({each("+", "-")}(2^{bits} + {offset}))"
  alternating = if offset == 0 { "1" } else { "-1" }
  identities: List<(Text, Str)> = [
    ("1^{n}", "1"),
    ("(-1)^{n}", alternating),
    ("root(-1, 1 / {n})", alternating),
    ("cos({n} * pi)", alternating),
    ("root(4/3, {n})^{n}", "1.33333..."),
    ("log(root(3, {n}), 27) * {n}", "0.33333..."),
    ("ln(exp(pi / {n})) * {n}", "3.14159..."),
    ("sqrt({n}^2 + 1)^2 - {n}^2", "1"),
    ("sin({n})^2 + cos({n})^2 + 1/3", "1.33333..."),
    ("asin(sin(pi / {n})) * {n}", "3.14159..."),
    ("tan(atan({n})) - {n} + 1/3", "0.33333..."),
  ]

  for (text, expected) in identities { expect shown(text, 5) == expected }
}
