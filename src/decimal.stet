// Big integers to and from decimal digits. Both directions split the digits in half, so that most
// of the work is done by fast products.
import ./bigint { Big }

// An Int holds any number of this many digits.
const chunk_digits = 18

pub fn power_of_ten(exponent: Size) -> Big { Big(5).power(exponent).shifted(exponent) }

// Returns enough bits to tell apart numbers that differ in this decimal place. log2(10) is 3.3219.
pub fn bits_for(places: Size) -> Size { (places * 3322).ceil_div(1000) }

// `digits` has to be one or more decimal digits.
pub fn parse(digits: Str) -> Big {
  if digits.size <= chunk_digits {
    return Big(digits.parse_digits(10) else panic("the caller passes only digits"))
  }

  half = digits.size / 2
  parse(digits[..half]).times(power_of_ten(digits.size - half)).plus(parse(digits[half..]))
}

// Returns the digits of `n`, with zeros in front if there would be fewer than `min_width`.
pub fn digits(n: Big, min_width: Size = 1) -> Text {
  require not n.is_negative

  // powers[i] is 10^(chunk_digits * 2^i), and the square of the last is above n.
  var powers: List<Big> = [power_of_ten(chunk_digits)]
  while 2 * (powers[powers.size - 1].bit_length() - 1) < n.bit_length() {
    powers.push(powers[powers.size - 1].power(2))
  }

  var padded = ""
  write(edit padded, n, powers)
  padded[padded.skip(0, "0")..].pad_start(min_width, '0')
}

// Writes exactly chunk_digits * 2^powers.size digits.
fn write(edit out: Text, n: Big, powers: [Big]) {
  divisor = powers.last() else {
    chunk = n.to_int() else panic("a chunk fits in an Int")
    return out.add(chunk.zero_pad(chunk_digits))
  }

  (high, low) = n.divided_with_remainder(divisor)
  write(edit out, high, powers[..powers.size - 1])
  write(edit out, low, powers[..powers.size - 1])
}

pub fn text(n: Big) -> Text {
  if n.is_negative { "-{digits(n.abs())}" } else { digits(n) }
}
