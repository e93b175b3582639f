fn outline(text: Str) -> Text {
  found = parse(text) catch e { return "{e}" }
  found
    .map(question => {
      ending = if question.rounding is some(rounding) { " to {rounding}" } else { "" }
      "{question.line} {question.name}({question.uses_names.join(" ")}){ending}"
    })
    .join(", ")
}

test outline {
  ""                                        => ""
  "# Question 1\n\n \t\na = 2  # b = 3\nA = a" => "4 a(), 5 A(a)"
  "\u{feff}a = 2 to 1 dp\r\n\r\nb = a\r\n"  => "1 a() to 1 dp, 3 b(a)"
  "a=1\nb=2\nc=1/b*a to 3sf#note"           => "1 a(), 2 b(), 3 c(b a) to 3 sf"
  "dp = 1\ntotal = dp to 0 dp\nto2 = total" => "1 dp(), 2 total(dp) to 0 dp, 3 to2(total)"
  "e2 = 1\nPi = 2e2\nlog2 = e2 to 10000000 sf" => "1 e2(), 2 Pi(), 3 log2(e2) to 10000000 sf"
}

fn complaint(line: Str) -> Text {
  outline("# Question 1\na = 2\n\n{line}\nlater = (").trim_prefix("line 4: can't read: column ")
}

test complaint {
  "1 + 2"                            => "1: expected a name"
  "2b = 1"                           => "1: expected a name"
  "é = 1"                            => "1: expected a name"
  "b_1 = 1"                          => "2: expected = after b"
  "b"                                => "2: expected = after b"
  "b = # 2"                          => "5: expected a number, a name or ("
  " a = 3"                           => "2: an earlier line is named a"
  "to = 3"                           => "1: to already has a meaning, so it can't be a name"
  "deg = 3"                          => "1: deg already has a meaning, so it can't be a name"
  "sin = 3"                          => "1: sin already has a meaning, so it can't be a name"
  "ceil = 3"                         => "1: ceil already has a meaning, so it can't be a name"
  "b = A"                            => "5: nothing is named A"
  "b = b + 1"                        => "5: nothing is named b"
  "b = a + later"                    => "9: nothing is named later"
  "b = a(2)"                         => "6: expected an operator, `to N dp` or `to N sf`"
  "b = a to2 dp"                     => "7: expected an operator, `to N dp` or `to N sf`"
  "b = a to dp"                      => "10: expected a whole number from 0 to 10000000"
  "b = a to -1 dp"                   => "10: expected a whole number from 0 to 10000000"
  "b = a to 1.5 dp"                  => "11: expected dp or sf"
  "b = a to 2 dps"                   => "12: expected dp or sf"
  "b = a to 2 dp to 3 sf"            => "15: expected the end of the line"
  "b = a to 0 sf"                    => "10: sf must be 1 to 10000000"
  "b = a to 10000001 sf"             => "10: sf must be 1 to 10000000"
  "b = a to 10000001 dp"             => "10: dp must be 0 to 10000000"
  "b = a to 99999999999999999999 dp" => "10: dp must be 0 to 10000000"
}

test "the limit on nesting counts each line alone" {
  (opening, closing) = ("(".repeat(199), ")".repeat(199))
  expect outline("a = {opening}1{closing}\nb = {opening}a{closing}") == "1 a(), 2 b(a)"
  expect complaint("b = ({opening}a{closing})").ends_with("more than 200 deep")
}
