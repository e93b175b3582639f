import big
import ./reference { Sample, to_reference }

test "digits match the reference, and read back" (sample: Sample) {
  n = sample.number()
  expect text(n) == to_reference(n).decimal()
  expect parse(digits(n.abs())) == n.abs()
}

test "a power of ten, and the number below it, have the right width" {
  exponent = each(1, 17, 18, 19, 35, 36, 37, 72, 144, 2304)
  expect digits(power_of_ten(exponent)) == "1" + "0".repeat(exponent)
  expect digits(power_of_ten(exponent).minus(bigint.one)) == "9".repeat(exponent)
  expect bits_for(exponent) >= power_of_ten(exponent).bit_length()
}

test digits {
  Big(0), 1    => "0"
  Big(42), 5   => "00042"
  Big(1234), 2 => "1234"
}

// This is the plain way to cut a number off.
fn cut_off(n: Big, precision: Size, places: Size, width: Size) -> Text {
  scaled = to_reference(n).mul(big.Integer.from_int(10).pow(places)).shr(precision)
  scaled.decimal().pad_start(width, '0')
}

fn expect_right_bounds(high: Big, precision: Size, places: Size) {
  low = if high.bit_length() > 1 { (copy high).minus(Big(2)) } else { bigint.zero }
  upper = cut_off(high, precision, places, places + 1)
  lower = cut_off(low, precision, places, upper.size)
  expect digits_of_bounds(low, high, precision, places)
    == (if lower == upper { none } else { some(lower.into_bytes()) }, upper.into_bytes())
}

type Places = Int where 0 <= it <= 4000

test "the digits of two bounds match the plain way" (sample: Sample, places: Places, extra: u8) {
  (n, precision) = (sample.number().abs(), bits_for(places) + guard_bits + extra)
  expect_right_bounds(n, precision, places)
  expect_right_bounds(n.shifted(precision + 3 - n.bit_length()), precision, places)
}

// Long runs of zeros and nines are where dropping a bit could change a digit.
test "a number next to a short decimal is cut off exactly" (
  sample: Sample,
  short: Places,
  places: Places,
) {
  precision = bits_for(places) + guard_bits
  near = sample.number().abs().shifted(precision).divided_by(power_of_ten(short))
  for step in 0..4 {
    expect_right_bounds((copy near).plus(Big(step)), precision, places)
  }
}

test "a fraction's places match the plain way" (n: u64, d: u64, twos: u8, places: u8) {
  denominator = bigint.from_limbs(false, [d]).plus(bigint.one).shifted(twos % 80)
  numerator = bigint.from_limbs(false, [n]).divided_with_remainder(denominator).1
  (scaled, rest) = numerator.times(power_of_ten(places)).divided_with_remainder(denominator)
  all = to_reference(scaled.plus(power_of_ten(places))).decimal()
  (found, is_exact) = places_of_ratio(numerator, denominator, places)
  expect is_exact == rest.is_zero()
  expect concat(["1", found, "0".repeat(places - found.size)]) == all.bytes
  expect if is_exact { not found.ends_with("0") } else { found.size == places }
}

test "a number fits in as many digits as it's written with, and no fewer" {
  (count, sign) = (each(1..=200), each(1, -1))
  least = power_of_ten(count - 1).times(Big(sign))
  greatest = power_of_ten(count).minus(bigint.one).times(Big(sign))
  for n in [least, greatest] {
    expect fits_in_digits(n, count) and not fits_in_digits(n, count - 1)
  }
}
