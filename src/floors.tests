import ./common { hidden_zero }
import ./operands { Operand, ends }
import ./quantities

// Returns the floor and the ceiling.
fn both(text: Str, effort: effort.Places = 100) -> Text {
  var reals = Reals(effort)
  x = quantities.evaluate(edit reals, quantities.parse(text)).value
  {
    "{decimal.text(floor(edit reals, x))} {decimal.text(ceiling(edit reals, x))}"
  } catch e {
    if e is Problem(:undecided(_)) { "undecided" } else { "refused" }
  }
}

test both {
  "7/2"                   => "3 4"
  "-7/2"                  => "-4 -3"
  "-6"                    => "-6 -6"
  "0"                     => "0 0"
  "3 - 1e-500"            => "2 3"
  "sqrt(2)^2"             => "2 2"
  "log(8, 2)"             => "3 3"
  "pi"                    => "3 4"
  "-pi"                   => "-4 -3"
  "-1/pi"                 => "-1 0"
  "ln(2) / ln(1.05)"      => "14 15"
  "exp(pi * sqrt(163))"   => "262537412640768743 262537412640768744"
  "2^64 - pi * 1e-90"     => "18446744073709551615 18446744073709551616"
  "exp(-10^100)"          => "0 1"
  "-exp(-10^100)"         => "-1 0"
  "ln(1/2) * 1e-5000"     => "-1 0"
  "sin(1e-500) * 2.5e500" => "2 3"
}

test "a value that can't be told from a whole number gets no guess" {
  expect both("{each(-3..=3)} {each("+", "-")} {hidden_zero}") == "undecided"
  expect both(each("ln(8) / ln(2)", "{hidden_zero}^2", "1e50 + {hidden_zero}")) == "undecided"
}

test "a value whose own digits are undecided may still have a floor" {
  expect both("2.5 + {hidden_zero}") == "2 3"
}

test "the effort counts from the point, however large the value is" {
  (whole, effort) = (each("7", "-7", "1{"0".repeat(299)}7"), each(0, 1, 50, 1000))
  expect both("{whole} + pi * 1e-{effort + 1}", effort).starts_with("{whole} ")
  expect both("{whole} - pi * 1e-{effort + 1}", effort).ends_with(" {whole}")
  expect both("{whole} {each("+", "-")} pi * 1e-{effort + 20}", effort) == "undecided"
}

test "a ball gives the floor of all that it holds, if they share one" (x: Operand, is_known: Bool) {
  (low, high) = ends(x.ball())
  found = floor_of_ball(x.ball(), if is_known { some(x.truth().sign()) } else { none })
  if found is some(n) { expect n == x.truth().floor() }
  if low.floor() == high.floor() { expect found is not none }
}
