test settled_count {
  "31415", "31416" => 4
  "31415", "31415" => 5
  "19999", "20001" => 0
  "12999", "13000" => 1
}

test "a tape keeps its digits when it's given fewer" {
  var tape = Tape()
  for settled in ["31", "31415", "314"] { tape.extend(settled) }
  expect tape.digits == "31415"
}
