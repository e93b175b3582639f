// Big integers to and from decimal digits. Both directions split the digits in half, so that most
// of the work is done by fast products.
import ./bigint { Big }
import ./limbs

// An Int holds any number of this many digits.
const chunk_digits = 18

// Up to this many places, it's faster to take a fraction's digits a chunk at a time.
const max_direct_places = 700

// A fraction is kept to this many more bits than its places need.
const guard_bits = 16

pub fn power_of_ten(exponent: Size) -> Big { Big(5).power(exponent).shifted(exponent) }

// Returns enough bits to tell apart numbers that differ in this decimal place. log2(10) is 3.3219.
pub fn bits_for(places: Size) -> Size { (places * 3322).ceil_div(1000) }

// `digits` has to be one or more decimal digits.
pub fn parse(digits: Str) -> Big {
  if digits.size <= chunk_digits {
    return Big(digits.parse_digits(10) else panic("the caller passes only digits"))
  }

  half = digits.size / 2
  parse(digits[..half]).times(power_of_ten(digits.size - half)).plus(parse(digits[half..]))
}

// Returns the digits of `n`, with zeros in front if there would be fewer than `min_width`.
pub fn digits(n: Big, min_width: Size = 1) -> Text {
  require not n.is_negative

  if n.to_int() is some(small) { return small.zero_pad(min_width) }

  // They're the first places of (n + 1/2) / 10^width. log10(2) is 0.30103.
  width = (n.bit_length() * 30_103).ceil_div(100_000)
  (fives, precision) = (Fives(width), bits_for(width) + guard_bits)
  fraction = n.shifted(1).plus(bigint.one).shifted(precision - width - 1).divided_by(fives.whole)
  var all = List<u8>()
  write(edit all, fraction, precision, width, fives.unit, fives.halves)
  all[all.skip(0, "0")..].utf8_lossy().pad_start(min_width, '0')
}

// Takes two numbers in units of 2^-precision, which aren't negative and are less than one in the
// last place apart. Returns the higher one's digits, cut off after this many places and with no
// point. If the lower one's differ, it also returns those, at the same width.
pub fn digits_of_bounds(
  low: Big,
  high: Big,
  precision: Size,
  places: Size,
) -> (List<u8>?, List<u8>) {
  require precision >= bits_for(places) + guard_bits

  // This is what's cut off the higher number, in units of 2^-(precision - places) of the last
  // place.
  (fives, fraction) = (Fives(places), high.low_bits(precision))
  rest = fraction.times(fives.whole).low_bits(precision - places)
  gap = (copy high).minus(low).times(fives.whole)
  if gap.is_negative or gap.bit_length() > precision - places { panic("the bounds are close") }

  var upper = digits(high.shifted(-precision)).into_bytes()
  upper.reserve_exact(places + chunk_digits)
  safe = padded(fraction, precision, places, fives.whole, rest)
  write(edit upper, safe, precision, places, fives.unit, fives.halves)
  if not rest.is_below(gap) { return (none, upper) }

  var lower = copy upper
  last = lower.find_last_where(digit => digit != '0') else panic("the lower bound isn't negative")
  lower[last] -= 1
  lower[last + 1..].fill('9')
  (lower, upper)
}

// Returns the first places of a fraction below 1, and whether that's all of them. If so, it leaves
// out the zeros at the end.
pub fn places_of_ratio(numerator: Big, denominator: Big, places: Size) -> (List<u8>, Bool) {
  require not numerator.is_negative, numerator.is_below(denominator)

  var out = List<u8>(), is_exact = false
  if denominator.magnitude is [divisor] {
    var rest = numerator.magnitude.first() else 0
    while rest != 0 and out.size < places {
      count = min(places - out.size, chunk_digits)
      scale = u64(10).pow(count)
      (chunk, remainder) = rest.mul_high(scale).div_wide(rest *% scale, divisor)
      write_chunk(edit out, chunk, scale)
      rest = remainder
    }

    is_exact = rest == 0
  } else {
    (scaled, rest) = numerator.times(power_of_ten(places)).divided_with_remainder(denominator)
    (out, is_exact) = (digits(scaled, places).into_bytes(), rest.is_zero())
    out.truncate(places)
  }

  while is_exact and out.ends_with("0") { out.pop() }
  (out, is_exact)
}

// The powers of five that it takes to write some places: `whole` is 5^places, and `halves[i]` is
// 5^(unit * 2^i). The last of those is for about half of the places.
type Fives { whole: Big, unit: Size, halves: List<Big> }

fn Fives.new(places: Size) -> Fives {
  levels = u64(places / max_direct_places).bit_width()
  unit = places >> levels
  var halves = List<Big>(), power = Big(5).power(unit)
  for _ in 0..levels {
    next = bigint.square(power.magnitude)
    halves.push(replace(edit power, next))
  }

  Fives { whole: power.times(Big(5).power(places - (unit << levels))), unit, halves }
}

// Writes the first places of a fraction, in units of 2^-precision. What comes after them has to be
// at least 1/16 of the last place, so that the bits that are dropped here can't change them.
fn write(
  edit out: List<u8>,
  fraction: Big,
  precision: Size,
  places: Size,
  unit: Size,
  fives: [Big],
) {
  five = fives.last() else return write_directly(edit out, fraction, precision, places)
  (first_places, fewer) = (unit << (fives.size - 1), fives[..fives.size - 1])
  if 2 * places <= 3 * first_places {
    return write(edit out, fraction, precision, places, unit, fewer)
  }

  kept = bits_for(places) + guard_bits
  short = fraction.shifted(kept - precision)
  rest = short.times(five).low_bits(kept - first_places)
  write(edit out, padded(short, kept, first_places, five, rest), kept, first_places, unit, fewer)
  write(edit out, rest, kept - first_places, places - first_places, unit, fives)
}

// Makes a fraction safe to write, without changing its first places. `five` is 5^places, and `rest`
// is what comes after them. If that's under 1/2 of the last place, this adds from 1/8 to 1/4.
fn padded(take fraction: Big, precision: Size, places: Size, five: Big, rest: Big) -> Big {
  if rest.bit_length() == precision - places { return fraction }
  fraction.plus(bigint.power_of_two(precision - places - five.bit_length() - 2))
}

// Each product pushes a chunk out of the fraction's top, and leaves its lowest bits less needed.
fn write_directly(edit out: List<u8>, fraction: Big, precision: Size, places: Size) {
  size = (bits_for(places) + guard_bits).ceil_div(64)
  var rest = copy fraction.shifted(64 * size - precision).magnitude
  rest.grow_to(size, 0)
  for done in 0..places by chunk_digits {
    needed = (bits_for(places - done) + guard_bits).ceil_div(64)
    scale = u64(10).pow(min(places - done, chunk_digits))
    write_chunk(edit out, limbs.multiply_by_limb(edit rest[size - needed..], scale), scale)
  }
}

// Writes a number that's below a power of ten, with a digit for each of that power's zeros.
fn write_chunk(edit out: List<u8>, chunk: u64, scale: u64) {
  start = out.size
  out.extend_number(Int(scale + chunk), 10)
  out.remove(start)
}

pub fn text(n: Big) -> Text {
  if n.is_negative { "-{digits(n.abs())}" } else { digits(n) }
}
