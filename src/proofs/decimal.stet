part of decimal

// Margins are counted in steps, and this many make one of the last place.
const steps = 1 << guard_bits

// What `padded` leaves, and what `write_directly` needs.
const ample_margin = steps / 16
const direct_margin = 100

spec fn appends(before: [u8], after: [u8], n: Int, count: Int) -> Bool {
  opaque

  after.size == before.size + count
    and number(after) == number(before) * pow10(count) + n
    and if is_digits(before) { is_digits(after) }
}

// The first places of a fraction in units of 2^-precision, as a whole number.
spec fn places_of(fraction: Int, precision: Int, places: Int) -> Int {
  opaque

  claim if fraction >= 0 {
    result >= 0 and is_quotient(result, fraction * pow10(places), pow2(precision))
  }

  fraction * pow10(places) / pow2(precision)
}

// What comes after those places, in units of 2^-precision of the last.
spec fn rest_of(fraction: Int, precision: Int, places: Int) -> Int {
  fraction * pow10(places) - places_of(fraction, precision, places) * pow2(precision)
}

// Says whether a fraction could fall by this many steps, and keep its first places.
spec fn is_safe(fraction: Int, precision: Int, places: Int, margin: Int) -> Bool {
  0 <= fraction < pow2(precision)
    and margin * pow2(precision) <= steps * rest_of(fraction, precision, places)
}

spec fn are_fives(fives: [Big], unit: Int) -> Bool {
  every i in 0..fives.size { fives[i].value() == Int(5).power(unit * pow2(i)) }
}

spec fn can_split(places: Int, unit: Int, levels: Int) -> Bool {
  0 <= unit < max_direct_places and levels <= 64 and 2 * places <= 3 * unit * pow2(levels)
}

// Each time that `write` splits off some first places, the others lose a step. That happens at most
// twice at each level.
spec fn margin_for(places: Int, unit: Int, levels: Int) -> Int {
  first = unit * pow2(levels - 1)
  splits = if levels <= 0 { 0 } else { Int(2 * places > 3 * first) + Int(places > 2 * first) }
  direct_margin + 3 * levels + splits
}

proof fn margins_suffice(places: Int, unit: Int, levels: Int) {
  require levels >= 1, can_split(places, unit, levels)

  spec (first, margin) = (unit * pow2(levels - 1), margin_for(places, unit, levels))
  claim direct_margin <= margin <= ample_margin
  claim if 2 * places <= 3 * first {
    can_split(places, unit, levels - 1) and margin_for(places, unit, levels - 1) <= margin
  } else {
    can_split(first, unit, levels - 1)
      and can_split(places - first, unit, levels)
      and margin_for(first, unit, levels - 1) <= ample_margin
      and margin_for(places - first, unit, levels) < margin
  }
}

proof fn levels_suffice(places: Size, levels: Int, unit: Int) {
  require levels == u64(places / max_direct_places).bit_width(), unit == places >> levels
  claim can_split(places, unit, levels) and unit << levels == unit * pow2(levels) <= places

  pow2_is_shift(levels)
}

proof fn ten_power(count: Int) {
  require count >= 0
  claim Int(10).power(count) == pow10(count)
}

proof fn two_power(count: Int) {
  require count >= 0
  claim Int(2).power(count) == pow2(count)
}

proof fn tens_are_fives_and_twos(count: Int) {
  require count >= 0
  claim pow10(count) == Int(5).power(count) * pow2(count)
}

// If a^m <= b^n, then so it is for any exponents that are in a lower ratio.
proof fn powers_keep_order(a: Int, m: Int, b: Int, n: Int, i: Int, j: Int) {
  require a >= 1, b >= 1, m >= 1, n >= 0, i >= 0, j >= 0, a.power(m) <= b.power(n), i * n <= j * m
  claim a.power(i) <= b.power(j)

  power_of_power(a, i, m)
  power_grows_with_base(a.power(m), b.power(n), i)
  power_grows_with_exponent(b, n * i, j * m)
  if a.power(i) > b.power(j) { power_grows_strictly(b.power(j), a.power(i), m) }
}

proof fn power_grows_strictly(low: Int, high: Int, n: Int) {
  require 1 <= low < high, n >= 1
  claim low.power(n) < high.power(n)
}

pub proof fn bits_cover_places(places: Int, bits: Int) {
  require places >= 0, 3322 * places <= 1000 * bits
  claim pow10(places) <= pow2(bits)

  powers_keep_order(10, 1000, 2, 3322, places, bits)
  ten_power(places)
  two_power(bits)
}

proof fn less_margin(fraction: Int, precision: Int, places: Int, margin: Int, less: Int) {
  require is_safe(fraction, precision, places, margin), less <= margin
  claim is_safe(fraction, precision, places, less)
}

proof fn places_are(fraction: Int, precision: Int, places: Int, n: Int) {
  require fraction >= 0, is_quotient(n, fraction * pow10(places), pow2(precision))
  claim places_of(fraction, precision, places) == n
}

proof fn places_fit(fraction: Int, precision: Int, places: Int) {
  require 0 <= fraction < pow2(precision)
  claim places_of(fraction, precision, places) < pow10(places)
}

// Cutting a fraction to enough bits keeps its first places, and uses up one step of its margin.
proof fn cutting_costs_a_step(
  fraction: Int,
  precision: Int,
  short: Int,
  kept: Int,
  places: Int,
  margin: Int,
) {
  require is_safe(fraction, precision, places, margin), margin >= 1, precision >= 0
  require kept >= guard_bits, pow10(places) <= pow2(kept - guard_bits)
  require if kept >= precision {
    short == fraction * pow2(kept - precision)
  } else {
    is_quotient(short, fraction, pow2(precision - kept))
  }

  claim places_of(short, kept, places) == places_of(fraction, precision, places)
  claim is_safe(short, kept, places, margin - 1)

  (n, ten, rest) =
    (places_of(fraction, precision, places), pow10(places), rest_of(fraction, precision, places))
  if kept >= precision {
    pow2_of_sum(precision, kept - precision)
  } else {
    (scale, left) = (pow2(precision - kept), short * ten - n * pow2(kept))
    pow2_of_sum(kept, precision - kept)
    pow2_of_sum(kept - guard_bits, guard_bits)
    mul_monotonic(short * scale, fraction, ten)
    prove margin * pow2(kept) <= steps * (left + ten)
  }
}

// A power of ten's twos only move the point, so its fives give what comes after the places.
proof fn rest_by_fives(fraction: Int, precision: Int, places: Int, rest: Int) {
  require fraction >= 0, 0 <= places <= precision
  require rest == fraction * Int(5).power(places) % pow2(precision - places)
  claim rest_of(fraction, precision, places) == rest * pow2(places)
  claim 0 <= rest < pow2(precision - places)

  (scaled, unit) = (fraction * Int(5).power(places), pow2(precision - places))
  tens_are_fives_and_twos(places)
  pow2_of_sum(precision - places, places)
  meaning.factor_cancels(scaled / unit, scaled, unit, pow2(places))
}

// A fraction's later places are the first of its rest, which has `fewer` bits less.
proof fn places_split(
  fraction: Int,
  precision: Int,
  first: Int,
  rest: Int,
  fewer: Int,
  later: Int,
  margin: Int,
) {
  require first >= 0, later >= 0, 0 <= fewer <= precision, 0 <= rest < pow2(precision - fewer)
  require is_safe(fraction, precision, first + later, margin)
  require rest_of(fraction, precision, first) == rest * pow2(fewer)
  claim places_of(fraction, precision, first + later)
    == places_of(fraction, precision, first) * pow10(later)
      + places_of(rest, precision - fewer, later)
  claim is_safe(rest, precision - fewer, later, margin)

  (head, tail) = (places_of(fraction, precision, first), places_of(rest, precision - fewer, later))
  (left, scale) = (rest_of(rest, precision - fewer, later), pow2(fewer))
  pow10_of_sum(first, later)
  pow2_of_sum(precision - fewer, fewer)
  prove fraction * pow10(first + later)
    == (head * pow10(later) + tail) * pow2(precision) + left * scale
}

proof fn padding_is_safe(
  fraction: Int,
  precision: Int,
  places: Int,
  rest: Int,
  rest_length: Int,
  five_length: Int,
) {
  spec (five, bits) = (Int(5).power(places), precision - places)
  spec padded = if rest_length == bits { fraction } else { fraction + pow2(bits - five_length - 2) }

  require 0 <= fraction < pow2(precision),
    0 <= places < precision,
    rest == fraction * five % pow2(bits)
  require rest < pow2(rest_length), rest_length == 0 or pow2(rest_length - 1) <= rest
  require five_length >= 1, pow2(five_length - 1) <= five < pow2(five_length)

  claim if rest_length == bits or five_length + 2 <= bits {
    is_safe(padded, precision, places, ample_margin)
      and places_of(padded, precision, places) == places_of(fraction, precision, places)
  }

  n = places_of(fraction, precision, places)
  rest_by_fives(fraction, precision, places, rest)
  pow2_of_sum(bits, places)
  if rest_length != bits and five_length + 2 <= bits {
    (spare, added) = (bits - five_length - 2, pow2(bits - five_length - 2) * five)
    if rest_length > bits { pow2_grows(bits, rest_length - 1) }
    pow2_grows(rest_length, bits - 1)
    pow2_of_sum(spare, five_length - 1)
    prove pow2(bits) == 8 * pow2(spare) * pow2(five_length - 1)
    tens_are_fives_and_twos(places)
    prove padded * pow10(places) == n * pow2(precision) + (rest + added) * pow2(places)
    mul_monotonic(rest + added + 1, pow2(bits), pow2(places))
    places_fit(fraction, precision, places)
  }
}

proof fn limbs_hold_fraction(magnitude: [u64], grown: [u64], size: Int) {
  require size >= 0, meaning.is_trimmed(magnitude), value(magnitude) < pow2(64 * size)
  require grown.size == max(size, magnitude.size), grown[..magnitude.size] == magnitude
  require every i in magnitude.size..grown.size { grown[i] == 0 }
  claim grown.size == size and value(grown) == value(magnitude)

  meaning.place_in_bits(size)
  if magnitude.size > size { meaning.place_grows(size, magnitude.size - 1) }
}

// Multiplying the top limbs of `before` by 10^count left `after`, and carried out `chunk`.
proof fn chunk_comes_out(
  before: [u64],
  after: [u64],
  chunk: Int,
  count: Int,
  left: Int,
  margin: Int,
) {
  spec (dropped, precision) = (before.size - after.size, 64 * after.size)

  require dropped >= 0, 0 <= count <= left, margin >= 1
  require precision >= guard_bits, pow10(left) <= pow2(precision - guard_bits)
  require is_safe(value(before), 64 * before.size, left, margin)
  require value(after) + chunk * place(after.size) == value(before[dropped..]) * pow10(count)

  claim chunk < pow10(count) and is_safe(value(after), precision, left - count, margin - 1)
  claim places_of(value(before), 64 * before.size, left)
    == chunk * pow10(left - count) + places_of(value(after), precision, left - count)

  short = value(before[dropped..])
  meaning.value_splits(before, dropped)
  meaning.place_in_bits(dropped)
  cutting_costs_a_step(value(before), 64 * before.size, short, precision, left, margin)
  places_are(short, precision, count, chunk)
  places_split(short, precision, count, value(after), 0, left - count, margin - 1)
}

proof fn appends_twice(
  start: [u8],
  middle: [u8],
  end: [u8],
  a: Int,
  a_count: Int,
  b: Int,
  b_count: Int,
) {
  require a_count >= 0,
    b_count >= 0,
    appends(start, middle, a, a_count),
    appends(middle, end, b, b_count)
  claim appends(start, end, a * pow10(b_count) + b, a_count + b_count)

  pow10_of_sum(a_count, b_count)
}

proof fn one_then_chunk(chunk: Int, count: Int) {
  require count >= 0, 0 <= chunk < pow10(count)
  decreases count

  spec digits = decimal(pow10(count) + chunk)
  claim digits.size == count + 1 and is_digits(digits) and number(digits[1..]) == chunk

  if count > 0 { one_then_chunk(chunk / 10, count - 1) }
}

proof fn padded_digits(n: Int, width: Int) {
  require 0 <= n < 1 << 63

  spec digits = zero_padded(n, width)
  claim is_digits(digits) and number(digits) == n and digits.size >= max(width, 1)
  claim digits.size == max(width, 1) or digits[0] != '0'
}

pub proof fn places_cover_bits(bits: Int, places: Int) {
  require bits >= 0, 28 * bits <= 93 * places
  claim pow2(bits) <= pow10(places)

  powers_keep_order(2, 93, 10, 28, bits, places)
  ten_power(places)
  two_power(bits)
}

// (n + 1/2) / 10^width has n's digits for its places, and then has half of the last to spare.
proof fn half_is_safe(n: Int, width: Int, precision: Int, fraction: Int) {
  require width >= 0, 0 <= n < pow10(width), precision > width, precision >= guard_bits
  require pow10(width) <= pow2(precision - guard_bits)
  require is_quotient(fraction, (2 * n + 1) * pow2(precision - width - 1), Int(5).power(width))
  claim places_of(fraction, precision, width) == n
    and is_safe(fraction, precision, width, ample_margin)

  tens_are_fives_and_twos(width)
  pow2_of_sum(precision - width - 1, width)
  pow2_grows(precision - guard_bits, precision - 1)
  places_are(fraction, precision, width, n)
}

proof fn enough_margin(fraction: Int, precision: Int, places: Int, fives: Fives) {
  require is_safe(fraction, precision, places, ample_margin), fives.halves.size <= 64
  claim is_safe(fraction, precision, places, margin_for(places, fives.unit, fives.halves.size))
}

// `upper` is the higher bound, cut off. The lower one's is the same, or is one less if the gap
// between them is more than what was cut off.
proof fn bounds_share_digits(
  low: Int,
  high: Int,
  precision: Int,
  places: Int,
  whole: Int,
  rest: Int,
  upper: Int,
) {
  spec (fraction, gap) = (high % pow2(precision), (high - low) * Int(5).power(places))

  require 0 <= low <= high, 0 <= places <= precision, gap < pow2(precision - places)
  require is_quotient(whole, high, pow2(precision))
  require rest == fraction * Int(5).power(places) % pow2(precision - places)
  require upper == whole * pow10(places) + places_of(fraction, precision, places)

  claim is_quotient(upper, high * pow10(places), pow2(precision))
  claim is_quotient(upper - Int(rest < gap), low * pow10(places), pow2(precision))

  (twos, unit) = (pow2(places), pow2(precision - places))
  division_is_unique(high, pow2(precision), whole, high - whole * pow2(precision))
  rest_by_fives(fraction, precision, places, rest)
  tens_are_fives_and_twos(places)
  pow2_of_sum(precision - places, places)
  prove high * pow10(places) == (upper * unit + rest) * twos
}
