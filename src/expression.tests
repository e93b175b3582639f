import ./bigint { Big }

fn exact_text(text: Str) -> Text {
  var reals = Reals(100)
  if evaluate(edit reals, parse(text)).fraction() is some(x) { "{x}" } else { "inexact" }
}

test exact_text {
  "1 + 2 * 3"                    => "7"
  "(1 + 2) * 3"                  => "9"
  "10 - 2 - 3"                   => "5"
  "12 / 2 / 3 * 5"               => "10"
  "-2^2"                         => "-4"
  "2^3^2"                        => "512"
  "2^-2 * 3"                     => "3/4"
  "1 - -+1"                      => "2"
  "0.1 + .2 + 3."                => "33/10"
  "1.5e3 + 25E-2 + 1e+1"         => "6041/4"
  "0^0"                          => "1"
  "(-1)^(10^18 + 1)"             => "-1"
  "sqrt(2) * sqrt(2)"            => "2"
  "sqrt(8) - 2 * sqrt(2)"        => "0"
  "cbrt(-27) + root(16, 4)"      => "-1"
  "log(1000) + log(2, 8)"        => "10/3"
  "ln(e^3 / exp(1))"             => "2"
  "sin(30 * deg) + cos(pi)"      => "-1/2"
  "tan(pi / 3)^2"                => "3"
  "(asin(1/2) + acos(-1)) / deg" => "210"
  "atan(1) * 180 / pi"           => "45"
  "sin(1) + 2 - sin(1)"          => "2"
  "(-2)^floor(pi) / ceil(pi)"    => "-2"
  "sqrt(2)"                      => "inexact"
}

expect exact_text("sqrt(2 + ln(1 + 1/(2^40 + 1))) - sqrt(2 + ln(1 + 1/(2^40 + 1)))") == "0"

fn complaint(text: Str) -> Text {
  _ = parse(text) catch e { return "{e.column}: {e.message}" }
  "none"
}

test complaint {
  ""           => "1: expected a number, a name or ("
  "1 +"        => "4: expected a number, a name or ("
  "2 pi"       => "3: expected an operator"
  "(1"         => "3: expected an operator or )"
  "."          => "2: expected a digit"
  "2e"         => "3: expected the digits of an exponent"
  "1 + log2"   => "5: nothing is named log2"
  "sin 1"      => "5: expected ( after sin"
  "sin(1, 2)"  => "6: expected an operator or )"
  "root(2)"    => "7: expected a comma and another argument"
  "floor()"    => "7: expected a number, a name or ("
  "ceil(1, 2)" => "7: expected an operator or )"
  "ceil 2.5"   => "6: expected ( after ceil"
}

test "an undefined part spoils the whole" {
  expect exact_text(
    each("0 * (1/0)", "(1/0)^0", "1/0 - 1/0", "root(2, 0)")
  ) fails Problem.undefined(_)
}

test "nesting is limited, but length isn't" {
  expect exact_text("(".repeat(max_nesting - 1) + "1" + ")".repeat(max_nesting - 1)) == "1"
  expect complaint(each("(", "-", "2^").repeat(max_nesting) + "1").ends_with("more than 200 deep")
  expect exact_text("1+".repeat(2000) + "1") == "2001"
}

// Next to a power of two, what's learned of a number's size depends on how it was last rounded.
test "whatever is written twice cancels exactly" {
  form = each("sqrt(#)", "ln(#)", "1 / (#)", "cbrt(#)", "pi^(#)", "tan(#)", "acos(1 / (#))")
  nudge = each("ln(1 + 1/(2^# + 1))", "sin(2^-#)", "exp(2^-#) - 1")
  for bits in 30..=44 {
    term = form.replace("#", "2 + " + nudge.replace("#", "{bits}"))
    expect exact_text("{term} - {term}") == "0"
  }
}

// Each of these is from 1/2 to 2, though its parts have about # bits.
table Form     | text: Str {
  ratio        | "(1 + 2^-#)"
  root         | "sqrt(2 + 2^-#)"
  scaled_root  | "(sqrt(2^# + 1) / sqrt(2)^#)"
  large_power  | "(exp(0.693 * #) / 2^#)"
  small_power  | "(exp(-0.693 * #) * 2^#)"
  small_factor | "(ln(1 + 2^-#) * 2^#)"
}

const low_limit = 400

fn each_operand() -> Text {
  each(Form.all).text.replace("#", each("3", "150", "389", "390"))
}

fn units(take reals: Reals, text: Str) -> Big {
  x = value.to_real(edit reals, evaluate(edit reals, parse(text)))
  reals.enclose(x, 500).center
}

test "a small value is never too large, and is the same under any limit" {
  (x, y) = (each_operand(), each_operand())
  for text in ["{x} * {y}", "{x} / {y}", "{x} + {y}", "{x}^7 * {y}^-9", "asin({x} * {y} / 5)"] {
    expect units(Reals(200, low_limit), text).minus(units(Reals(200), text)).bit_length() <= 1
  }
}

test "a value that's over the limit is refused, however it's kept" {
  x = each_operand()
  expect units(Reals(200, low_limit), "{x} * 2^{low_limit - 5}").bit_length() > low_limit
  expect units(Reals(200, low_limit), "({x} * 2^{low_limit - 5}) * 1000") fails real.TooLarge {}
}

// If # is tiny, each of these is # to within a few times its square.
const tiny_forms = [
  "#", "#^2 + #", "# + #^2", "(1 + #) - 1", "sqrt(#) * sqrt(#)", "sqrt(# * #)", "cbrt(#^3)",
  "1 / (1 / #)", "exp(ln(#))", "exp(ln(#) + 1) / e", "exp(#) - 1", "ln(1 + #)", "sin(#)",
  "cos(pi / 2 - #)", "tan(#)", "asin(#)", "atan(#)",
]

// Only the whole sum is asked for, so a term that's wrongly taken for zero is never worked out.
test "a tiny value counts when it's scaled back up, however it's made" {
  (form, zeros) = (each(tiny_forms), each(160, 700, 5000))
  factor = each("2", "pi", "sqrt(2)", "e", "ln(3)")
  tiny = form.replace("#", "({factor} * 1e-{zeros})")
  found = units(Reals(10_000), "1/3 + ({tiny}) * 1e{zeros}")
  expect found.minus(units(Reals(100), "1/3 + {factor}")).bit_length() <= 1
}

test "the names that are used are listed from left to right" {
  var input = scan.new("1e5 / b * a^e5 + sin(b) to 2 dp")
  var names = Names { given: Set.of(["a", "b", "c", "e5"]) }
  _ = parse_start(edit input, edit names)
  expect names.used == ["b", "a", "e5", "b"] and input.rest.trim() == "to 2 dp"
}

test "a name has just the value of its expression in brackets" {
  part = each("1 - 3", "1/3", "sqrt(8)", "30 * deg", "e^2", "sin(1) + 1")
  form = each("x^2", "1 / x", "-x * x", "sin(x)", "ln(x^2)", "x - (#)", "2^x")
  var reals = Reals(100), input = scan.new(form.replace("#", part))
  named: Map<Text, Value> = Map.of_pairs([("x", evaluate(edit reals, parse(part)))])
  var names = Names { given: Set.of(["x"]) }
  with_name = parse_start(edit input, edit names)
  with_brackets = parse(form.replace("x", "(#)").replace("#", part))
  expect evaluate(edit reals, with_name, named) == evaluate(edit reals, with_brackets)
}

test "a floor or a ceiling has just the value of the whole number typed in" {
  (found, typed) = each(
    ("floor(pi)", "3"),
    ("ceil(-7/2)", "-3"),
    ("ceil(-1/pi)", "0"),
    ("ceil(exp(-10^100))", "1"),
    ("floor(1e30 + sin(1))", "1e30"),
  )
  form = each("#", "1 / (# + 1)", "(-1)^#", "sin(# * pi)", "sqrt(#^2)", "e^-#")
  var reals = Reals(100)
  expect evaluate(edit reals, parse(form.replace("#", "({found})")))
    == evaluate(edit reals, parse(form.replace("#", "({typed})")))
}

test "a floor or a ceiling is undefined or too large if its argument is" {
  name = each("floor", "ceil")
  expect exact_text("{name}({each("1/0", "sqrt(-2)")})") fails Problem.undefined(_)
  expect exact_text("0 * {name}({each("exp(10^100)", "-10^(10^7)")})") fails real.TooLarge {}
}
