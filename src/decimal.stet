// Big integers to and from decimal digits. Both directions split the digits in half, so that most
// of the work is done by fast products.
part proofs/decimal

import ./bigint { Big }
import ./limbs
import ./meaning { is_quotient, place, value }
import ./numerals { is_cut_off, is_digits, number }
import ./products { transform_is_exact }

// An Int holds any number of this many digits.
const chunk_digits = 18

// Up to this many places, it's faster to take a fraction's digits a chunk at a time.
const max_direct_places = 700

// A fraction is kept to this many more bits than its places need.
const guard_bits = 16

pub fn power_of_ten(exponent: Size) -> Big {
  claim if transform_is_exact() { result.value() == pow10(exponent) }

  proof tens_are_fives_and_twos(exponent)
  Big(5).power(exponent).shifted(exponent)
}

// Returns enough bits to tell apart numbers that differ in this decimal place. log2(10) is 3.3219.
pub fn bits_for(places: Size) -> Size {
  claim pow10(places) <= pow2(result) by { bits_cover_places(places, result) }

  (places * 3322).ceil_div(1000)
}

// Says whether the number's size is below 10^count, without writing it out.
pub fn fits_in_digits(n: Big, count: Size) -> Bool {
  claim if transform_is_exact() { result == (n.size() < pow10(count)) }

  // The power may be far longer than the number, so it's avoided. log10(2) is just under 28/93.
  length = n.bit_length()
  if 28 * length <= 93 * count {
    proof places_cover_bits(length, count)
    return true
  }

  (copy n).abs().is_below(power_of_ten(count))
}

// `digits` has to be one or more decimal digits.
pub fn parse(digits: Str) -> Big {
  claim if transform_is_exact() { result.value() == number(digits) }

  if digits.size <= chunk_digits {
    return Big(digits.parse_digits(10) else panic("the caller passes only digits"))
  }

  half = digits.size / 2
  proof numerals.number_of_join(digits[..half], digits[half..])
  parse(digits[..half]).times(power_of_ten(digits.size - half)).plus(parse(digits[half..]))
}

// Returns the digits of `n`, with zeros in front if there would be fewer than `min_width`.
pub fn digits(n: Big, min_width: Size = 1) -> Text {
  require not n.is_negative
  claim if transform_is_exact() {
    is_digits(result)
      and number(result) == n.value()
      and result.size >= max(min_width, 1)
      and (result.size == max(min_width, 1) or result[0] != '0')
  }

  if n.to_int() is some(small) {
    proof padded_digits(small, min_width)
    return small.zero_pad(min_width)
  }

  // They're the first places of (n + 1/2) / 10^width. log10(2) is just under 28/93.
  length = n.bit_length()
  width = (length * 28).ceil_div(93)
  (fives, precision) = (Fives(width), bits_for(width) + guard_bits)
  fraction = n.shifted(1).plus(bigint.one).shifted(precision - width - 1).divided_by(fives.whole)
  proof if transform_is_exact() {
    places_cover_bits(length, width)
    half_is_safe(n.value(), width, precision, fraction.value())
    enough_margin(fraction.value(), precision, width, fives)
  }

  var all = List<u8>()
  write(edit all, fraction, precision, width, fives.unit, fives.halves)
  zeros = all.skip(0, "0")
  proof if transform_is_exact() { numerals.zeros_in_front(all, zeros) }

  short = all[zeros..].utf8_lossy()
  text = "0".repeat(max(min_width - short.size, 0)) + short
  proof if transform_is_exact() { numerals.zeros_in_front(text, text.size - short.size) }

  text
}

// Takes two numbers in units of 2^-precision, which aren't negative and are less than one in the
// last place apart. Returns the higher one's digits, cut off after this many places and with no
// point. If the lower one's differ, it also returns those, at the same width.
pub fn digits_of_bounds(
  low: Big,
  high: Big,
  precision: Size,
  places: Size,
) -> (List<u8>?, List<u8>) {
  require precision >= bits_for(places) + guard_bits, not low.is_negative
  claim if transform_is_exact() {
    lower = result.0 else result.1
    is_cut_off(lower, places, low.value(), pow2(precision))
      and is_cut_off(result.1, places, high.value(), pow2(precision))
      and lower.size == result.1.size > places
  }

  // This is what's cut off the higher number, in units of 2^-(precision - places) of the last
  // place.
  (fives, fraction) = (Fives(places), high.low_bits(precision))
  rest = fraction.times(fives.whole).low_bits(precision - places)
  gap = (copy high).minus(low).times(fives.whole)
  gap_length = gap.bit_length()
  if gap.is_negative or gap_length > precision - places { panic("the bounds are close") }

  whole = high.shifted(-precision)
  var upper = digits(whole).into_bytes()
  upper.reserve_exact(places + chunk_digits)
  spec (before, part) = (upper, fraction.value())
  safe = padded(fraction, precision, places, fives.whole, rest)
  proof if transform_is_exact() { enough_margin(safe.value(), precision, places, fives) }
  write(edit upper, safe, precision, places, fives.unit, fives.halves)
  proof if transform_is_exact() {
    prove high.value() >= low.value()
    prove is_digits(upper)
      and upper.size > places
      and number(upper) == whole.value() * pow10(places) + places_of(part, precision, places)

    pow2_grows(gap_length, precision - places)
    bounds_share_digits(
      low.value(),
      high.value(),
      precision,
      places,
      whole.value(),
      rest.value(),
      number(upper),
    )
  }

  if not rest.is_below(gap) { return (none, upper) }
  (one_less(upper), upper)
}

fn one_less(digits: [u8]) -> List<u8> {
  claim result.size == digits.size
  claim if is_digits(digits) { is_digits(result) and number(result) == number(digits) - 1 }

  var lower = copy digits
  last = lower.find_last_where(digit => digit != '0') else panic("the lower bound isn't negative")
  lower[last] -= 1
  lower[last + 1..].fill('9')
  proof if is_digits(digits) {
    numerals.number_splits(digits, last + 1)
    numerals.number_splits(lower, last + 1)
    numerals.number_of_zeros(digits[last + 1..])
    numerals.number_of_nines(lower[last + 1..])
  }

  lower
}

// Returns the first places of a fraction below 1, and whether that's all of them. If so, it leaves
// out the zeros at the end.
pub fn places_of_ratio(numerator: Big, denominator: Big, places: Size) -> (List<u8>, Bool) {
  require not numerator.is_negative, numerator.is_below(denominator)
  claim if transform_is_exact() {
    (found, is_exact) = result
    is_cut_off(found, found.size, numerator.value(), denominator.value())
      and is_exact == (number(found) * denominator.value() == numerator.value() * pow10(found.size))
      and (is_exact or found.size == places)
  }

  spec (above, below) = (numerator.value(), denominator.value())
  var out = List<u8>(), is_exact = false
  if denominator.magnitude is [divisor] {
    var rest = numerator.magnitude.first() else 0
    proof {
      meaning.top_limb_counts(numerator.magnitude)
      meaning.place_grows(1, max(numerator.magnitude.size - 1, 1))
    }

    while rest != 0 and out.size < places {
      invariant rest < divisor and out.size <= places and is_digits(out)
      invariant number(out) * below + rest == above * pow10(out.size)

      count = min(places - out.size, chunk_digits)
      scale = u64(10).pow(count)
      (chunk, remainder) = rest.mul_high(scale).div_wide(rest *% scale, divisor)
      proof {
        ten_power(count)
        pow10_of_sum(out.size, count)
        prove chunk * divisor + remainder == rest * scale
        prove chunk < scale
      }

      spec before = out
      write_chunk(edit out, chunk, count, scale)
      prove number(out) == number(before) * scale + chunk
          and out.size == before.size + count
          and is_digits(out) by {
        unfold appends(before, out, chunk, count)
      }

      rest = remainder
    }

    is_exact = rest == 0
  } else {
    (scaled, rest) = numerator.times(power_of_ten(places)).divided_with_remainder(denominator)
    (out, is_exact) = (digits(scaled, places).into_bytes(), rest.is_zero())
    proof if transform_is_exact() {
      mul_monotonic(above + 1, below, pow10(places))
      prove scaled.value() < pow10(places)
      if out.size > max(places, 1) {
        numerals.first_digit_counts(out)
        pow10_grows(places, out.size - 1)
      }
    }

    out.truncate(places)
    prove if transform_is_exact() {
      out.size == places and number(out) * below + rest.value() == above * pow10(places)
    }
  }

  while is_exact and out.ends_with("0") {
    invariant if transform_is_exact() {
      is_cut_off(out, out.size, above, below)
        and is_exact == (number(out) * below == above * pow10(out.size))
        and (is_exact or out.size == places)
    }

    out.pop()
  }

  (out, is_exact)
}

// The powers of five that it takes to write some places: `whole` is 5^places, and `halves[i]` is
// 5^(unit * 2^i). The last of those is for about half of the places.
type Fives { whole: Big, unit: Size, halves: List<Big> }

fn Fives.new(places: Size) -> Fives {
  claim if transform_is_exact() {
    result.whole.value() == Int(5).power(places) and are_fives(result.halves, result.unit)
  }

  claim can_split(places, result.unit, result.halves.size)

  levels = u64(places / max_direct_places).bit_width()
  unit = places >> levels
  proof levels_suffice(places, levels, unit)
  var halves = List<Big>(), power = Big(5).power(unit)
  for level in 0..levels {
    invariant if transform_is_exact() {
      are_fives(halves, unit) and power.value() == Int(5).power(unit * pow2(level))
    }

    next = bigint.square(power.magnitude)
    halves.push(replace(edit power, next))
    proof power_of_sum(5, unit * pow2(level), unit * pow2(level))
  }

  proof power_of_sum(5, unit * pow2(levels), places - unit * pow2(levels))
  Fives { whole: power.times(Big(5).power(places - (unit << levels))), unit, halves }
}

// Writes the first places of a fraction, in units of 2^-precision. What comes after them has to be
// at least 1/16 of the last place, so that the bits that are dropped here can't change them.
fn write(
  edit out: List<u8>,
  fraction: Big,
  precision: Size,
  places: Size,
  unit: Size,
  fives: [Big],
) {
  spec can_write = transform_is_exact()
    and are_fives(fives, unit)
    and can_split(places, unit, fives.size)
    and is_safe(fraction.value(), precision, places, margin_for(places, unit, fives.size))
  claim if can_write {
    appends(old out, out, places_of(fraction.value(), precision, places), places)
  }

  five = fives.last() else return write_directly(edit out, fraction, precision, places)
  (first_places, fewer) = (unit << (fives.size - 1), fives[..fives.size - 1])
  prove first_places == unit * pow2(fives.size - 1) by { pow2_is_shift(fives.size - 1) }
  spec margin = margin_for(places, unit, fives.size)
  proof if can_write { margins_suffice(places, unit, fives.size) }
  if 2 * places <= 3 * first_places {
    return write(edit out, fraction, precision, places, unit, fewer)
  }

  kept = bits_for(places) + guard_bits
  short = fraction.shifted(kept - precision)
  rest = short.times(five).low_bits(kept - first_places)
  spec cut = short.value()
  first = padded(short, kept, first_places, five, rest)
  proof if can_write {
    later_places = places - first_places
    cutting_costs_a_step(fraction.value(), precision, cut, kept, places, margin)
    rest_by_fives(cut, kept, first_places, rest.value())
    places_split(cut, kept, first_places, rest.value(), first_places, later_places, margin - 1)
    less_margin(
      first.value(),
      kept,
      first_places,
      ample_margin,
      margin_for(first_places, unit, fewer.size),
    )
    less_margin(
      rest.value(),
      kept - first_places,
      later_places,
      margin - 1,
      margin_for(later_places, unit, fives.size),
    )
  }

  write(edit out, first, kept, first_places, unit, fewer)
  spec middle = out
  write(edit out, rest, kept - first_places, places - first_places, unit, fives)
  proof if can_write {
    appends_twice(
      old out,
      middle,
      out,
      places_of(cut, kept, first_places),
      first_places,
      places_of(rest.value(), kept - first_places, places - first_places),
      places - first_places,
    )
  }
}

// Makes a fraction safe to write, without changing its first places. `five` is 5^places, and `rest`
// is what comes after them. If that's under 1/2 of the last place, this adds from 1/8 to 1/4.
fn padded(take fraction: Big, precision: Size, places: Size, five: Big, rest: Big) -> Big {
  spec is_split = 0 <= (old fraction).value() < pow2(precision)
    and precision > places
    and five.value() == Int(5).power(places)
    and rest.value() == (old fraction).value() * five.value() % pow2(precision - places)
  claim if is_split {
    is_safe(result.value(), precision, places, ample_margin)
      and places_of(result.value(), precision, places)
        == places_of(fraction.value(), precision, places)
  }

  (rest_length, five_length) = (rest.bit_length(), five.bit_length())
  proof if is_split {
    padding_is_safe(fraction.value(), precision, places, rest.value(), rest_length, five_length)
  }

  if rest_length == precision - places { return fraction }
  fraction.plus(bigint.power_of_two(precision - places - five_length - 2))
}

// Each product pushes a chunk out of the fraction's top, and leaves its lowest bits less needed.
fn write_directly(edit out: List<u8>, fraction: Big, precision: Size, places: Size) {
  spec can_write = places <= 3 * max_direct_places / 2
    and is_safe(fraction.value(), precision, places, direct_margin)
  spec wanted = places_of(fraction.value(), precision, places)
  claim if can_write { appends(old out, out, wanted, places) }

  size = (bits_for(places) + guard_bits).ceil_div(64)
  short = fraction.shifted(64 * size - precision)
  var rest = copy short.magnitude, left = places
  rest.grow_to(size, 0)
  proof if can_write {
    pow2_grows(bits_for(places), 64 * size - guard_bits)
    cutting_costs_a_step(
      fraction.value(),
      precision,
      short.value(),
      64 * size,
      places,
      direct_margin,
    )
    limbs_hold_fraction(short.magnitude, rest, size)
  }

  // These are the limbs that are still in use, the digits so far, and the margin that's left.
  spec var used = size
  spec var written = 0
  spec var margin = direct_margin - 1
  while left > 0 {
    invariant 0 <= left <= places and (bits_for(left) + guard_bits).ceil_div(64) <= used <= size
    invariant if can_write {
      rest.size == size
        and left <= chunk_digits * margin
        and is_safe(value(rest[size - used..]), 64 * used, left, margin)
        and appends(old out, out, written, places - left)
        and wanted == written * pow10(left) + places_of(value(rest[size - used..]), 64 * used, left)
    }

    (needed, count) = ((bits_for(left) + guard_bits).ceil_div(64), min(left, chunk_digits))
    scale = u64(10).pow(count)
    spec (before, so_far) = (rest, out)
    chunk = limbs.multiply_by_limb(edit rest[size - needed..], scale)
    proof if can_write {
      ten_power(count)
      pow2_grows(bits_for(left), 64 * needed - guard_bits)
      chunk_comes_out(before[size - used..], rest[size - needed..], chunk, count, left, margin)
    }

    write_chunk(edit out, chunk, count, scale)
    proof if can_write {
      appends_twice(old out, so_far, out, written, places - left, chunk, count)
      pow10_of_sum(count, left - count)
    }

    left -= count
    spec used = needed
    spec written = written * pow10(count) + chunk
    spec margin -= 1
  }
}

// `scale` is 10^count, which every caller has already worked out.
fn write_chunk(edit out: List<u8>, chunk: u64, _count: Size, scale: u64) {
  claim if chunk < scale and scale == pow10(_count) { appends(old out, out, chunk, _count) }

  start = out.size
  out.extend_number(Int(scale + chunk), 10)
  out.remove(start)
  proof if chunk < scale and scale == pow10(_count) {
    one_then_chunk(chunk, _count)
    prove out == old out + decimal(scale + chunk)[1..]
    numerals.number_of_join(old out, decimal(scale + chunk)[1..])
  }
}

pub fn text(n: Big) -> Text {
  if n.is_negative { "-{digits(n.abs())}" } else { digits(n) }
}
