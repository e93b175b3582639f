import ./reference { Sample, to_reference }

test "digits match the reference, and read back" (sample: Sample) {
  n = sample.number()
  expect text(n) == to_reference(n).decimal()
  expect parse(digits(n.abs())) == n.abs()
}

test "a power of ten, and the number below it, have the right width" {
  exponent = each(1, 17, 18, 19, 35, 36, 37, 72, 144, 2304)
  expect digits(power_of_ten(exponent)) == "1" + "0".repeat(exponent)
  expect digits(power_of_ten(exponent).minus(bigint.one)) == "9".repeat(exponent)
  expect bits_for(exponent) >= power_of_ten(exponent).bit_length()
}

test digits {
  Big(0), 1    => "0"
  Big(42), 5   => "00042"
  Big(1234), 2 => "1234"
}
