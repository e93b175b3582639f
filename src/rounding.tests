import ./common { hidden_zero }

fn rounded(formula: Str, rounding: Rounding) -> Text {
  var reals = Reals(100)
  quantity = quantities.evaluate(edit reals, quantities.parse(formula))
  text(edit reals, quantity, rounding) catch refusal { "{refusal}" }
}

test "a fraction is rounded to places, and a half goes away from zero" {
  expect rounded("2/3", :places(3)) == "0.667 (3 dp)"
  expect rounded("0.125", :places(2)) == "0.13 (2 dp)"
  expect rounded("0.125 - 1e-60", :places(2)) == "0.12 (2 dp)"
  expect rounded("-2.5", :places(0)) == "-3 (0 dp)"
  expect rounded("99.9996", :places(3)) == "100.000 (3 dp)"
  expect rounded("1e12", :places(1)) == "1000000000000.0 (1 dp)"
}

test "a result of zero has no sign" {
  expect rounded("-0.004", :places(2)) == "0.00 (2 dp)"
  expect rounded("-0.005", :places(2)) == "-0.01 (2 dp)"
  expect rounded("-0.4", :places(0)) == "0 (0 dp)"
  expect rounded("0", :places(2)) == "0.00 (2 dp)"
  expect rounded("0", :figures(3)) == "0 (3 sf)"
}

test "figures are counted after rounding" {
  expect rounded("3", :figures(3)) == "3.00 (3 sf)"
  expect rounded("9.995", :figures(3)) == "10.0 (3 sf)"
  expect rounded("9.9949", :figures(3)) == "9.99 (3 sf)"
  expect rounded("-0.95", :figures(1)) == "-1 (1 sf)"
  expect rounded("12345", :figures(3)) == "12300 (3 sf)"
  expect rounded("0.0001234", :figures(3)) == "0.000123 (3 sf)"
}

test "the rounded size decides on standard form" {
  expect rounded("999499999", :figures(3)) == "999000000 (3 sf)"
  expect rounded("999500000", :figures(3)) == "1.00e9 (3 sf)"
  expect rounded("0.00009995", :figures(3)) == "0.000100 (3 sf)"
  expect rounded("-0.00009994", :figures(3)) == "-9.99e-5 (3 sf)"
  expect rounded("6.5e12", :figures(1)) == "7e12 (1 sf)"
  expect rounded("1234567890.5", :figures(12)) == "1.23456789050e9 (12 sf)"
}

test "the first figure is found on both sides of any power of ten" {
  exponent = each(-5000, -1001, -93, -28, -20, -19, -5, 10, 18, 19, 20, 93, 1000, 3322)
  expect rounded("1e{exponent}", :figures(2)) == "1.0e{exponent} (2 sf)"
  expect rounded("0.995e{exponent}", :figures(2)) == "1.0e{exponent} (2 sf)"
  expect rounded("0.99499e{exponent}", :figures(2)) == "9.9e{exponent - 1} (2 sf)"
}

// Rounds digits * 10^exponent as it's taught: cross digits out, and look at the last of them to go.
fn by_hand(digits: Int, exponent: Int, rounding: Rounding) -> Text {
  last_place = match rounding {
    :places(count) => -count
    :figures(count) => exponent + "{digits.abs()}".size - count
  }

  var kept = digits.abs(), place = exponent, crossed_out = 0
  while place < last_place {
    (kept, crossed_out, place) = (kept / 10, kept % 10, place + 1)
  }

  while place > last_place { (kept, place) = (kept * 10, place - 1) }
  if crossed_out >= 5 { kept += 1 }
  sign = if digits < 0 and kept > 0 { "-" } else { "" }
  :figures(count) = rounding else return "{sign}{with_point(kept, place)} ({-place} dp)"

  if kept == 0 { return "0 ({count} sf)" }
  if "{kept}".size > count { (kept, place) = (kept / 10, place + 1) }
  power = place + count - 1
  if -4 <= power < 9 { return "{sign}{with_point(kept, place)} ({count} sf)" }
  "{sign}{with_point(kept, 1 - count)}e{power} ({count} sf)"
}

fn with_point(digits: Int, exponent: Int) -> Text {
  if exponent >= 0 { return "{digits}{"0".repeat(exponent)}" }
  unit = Int(10).pow(-exponent)
  "{digits / unit}.{(digits % unit).zero_pad(-exponent)}"
}

test "rounding agrees with crossing out digits by hand" {
  digits = each(0, 1, 4, 5, 15, 25, 94, 95, 99, 449, 450, 1005, 9949, 9950, 9995, 10_001)
  for exponent in -9..=9 {
    for count in 0..5 {
      for rounding in [Rounding.places(count), :figures(count + 1)] {
        expect rounded("{digits}e{exponent}", rounding) == by_hand(digits, exponent, rounding)
        expect rounded("-{digits}e{exponent}", rounding) == by_hand(-digits, exponent, rounding)
      }
    }
  }
}

fn on_a_half(rounding: Rounding) -> Text {
  "undecided: the answer can't be told from a half, so it may round either way to {rounding}"
}

test "any real number is rounded, however large or small" {
  expect rounded("pi", :places(4)) == "3.1416 (4 dp)"
  expect rounded("-e", :places(0)) == "-3 (0 dp)"
  expect rounded("-pi / 1000", :places(2)) == "0.00 (2 dp)"
  expect rounded("exp(-1e100)", :places(2)) == "0.00 (2 dp)"
  expect rounded("exp(-1000)", :figures(3)) == "5.08e-435 (3 sf)"
  expect rounded("-exp(1000)", :figures(3)) == "-1.97e434 (3 sf)"
  expect rounded("sin(1e-60)", :figures(2)) == "1.0e-60 (2 sf)"
  expect rounded("exp(pi * sqrt(163))", :places(11)) == "262537412640768744.00000000000 (11 dp)"
}

test "the rounding may be settled when the cut-off digits or the sign aren't" {
  expect rounded("ln(8) / ln(2)", :figures(3)) == "3.00 (3 sf)"
  expect rounded("log(2) + log(5)", :figures(3)) == "1.00 (3 sf)"
  expect rounded("-1e9 + {hidden_zero}", :figures(3)) == "-1.00e9 (3 sf)"
  expect rounded("0.0001 + {hidden_zero}", :figures(1)) == "0.0001 (1 sf)"
  expect rounded(hidden_zero, :places(2)) == "0.00 (2 dp)"
}

test "a value that can't be told from a half, or for figures from zero, is undecided" {
  (half, rounding) = each(
    ("0.125", Rounding.places(2)),
    ("-0.005", Rounding.places(2)),
    ("0.5", Rounding.places(0)),
    ("9.995", Rounding.figures(3)),
    ("-25e40", Rounding.figures(1)),
  )
  expect rounded("{half} + {hidden_zero}", rounding) == on_a_half(rounding)
  expect rounded(hidden_zero, :figures(3)) == "undecided: the answer can't be told from zero"
}

// The effort counts from the last digit, wherever that is.
test "a value near a half is settled if it's within reach, and is never guessed" {
  distance = each(4, 40, 100, 102, 106, 107, 108, 109, 110, 120, 400)
  (sign, digits) = each(("+", "1.13"), ("-", "1.12"))
  near = "(1.125 {sign} pi * 1e-{distance})"
  cases: List<(Text, Rounding, Text)> = [
    (near, :places(2), "{digits} (2 dp)"),
    ("-{near}", :places(2), "-{digits} (2 dp)"),
    ("{near} * 1e500", :figures(3), "{digits}e500 (3 sf)"),
    ("{near} * -1e-500", :figures(3), "-{digits}e-500 (3 sf)"),
  ]

  for (formula, rounding, expected) in cases {
    found = rounded(formula, rounding)
    if distance <= 102 { expect found == expected }
    if distance >= 120 { expect found == on_a_half(rounding) }
    expect found == expected or found == on_a_half(rounding)
  }
}
