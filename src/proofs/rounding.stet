part of rounding

// Says whether this is how many whole halves of a decimal place fit in q's size.
spec fn are_halves(halves: Int, q: Ratio, places: Int) -> Bool {
  halves >= 0 and reaches(q, halves, places) and not reaches(q, halves + 1, places)
}

proof fn quotient_gives_halves(q: Ratio, halves: Int, places: Int) {
  require halves >= 0
  require is_quotient(
    halves,
    2 * size_of(q.above) * pow10(max(places, 0)),
    q.below * pow10(max(-places, 0)),
  )
  claim are_halves(halves, q, places)
}

proof fn more_places(q: Ratio, halves: Int, places: Int, more: Int) {
  require more >= 0
  claim reaches(q, halves * pow10(more), places + more) == reaches(q, halves, places)

  if more > 0 { more_places(q, halves, places, more - 1) }
}

proof fn one_more_place(q: Ratio, halves: Int, places: Int) {
  claim reaches(q, 10 * halves, places + 1) == reaches(q, halves, places)
}

proof fn one_place_fewer(q: Ratio, halves: Int, places: Int, too_many: Int) {
  require q.below > 0, are_halves(halves, q, places), halves >= too_many
  claim are_halves(halves / 10, q, places - 1) and reaches(q, too_many, places)

  one_more_place(q, halves / 10, places - 1)
  one_more_place(q, halves / 10 + 1, places - 1)
}

proof fn enough_figures(q: Ratio, halves: Int, places: Int, least: Int) {
  require q.below > 0, are_halves(halves, q, places), reaches(q, 20 * least - 1, places + 1)
  claim halves >= 2 * least - 1
}

proof fn halves_give_nearest(q: Ratio, halves: Int, places: Int) {
  spec size = (halves + 1) / 2

  require q.below > 0, are_halves(halves, q, places)

  claim reaches(q, 2 * size - 1, places) and not reaches(q, 2 * size + 1, places)
}

// Takes a q with at least 2^above over its line, and at most 2^below under it.
proof fn lengths_give_exponent(q: Ratio, above: Int, below: Int, exponent: Int) {
  spec bits = above - below

  require above >= 0, below >= 0, pow2(above) <= size_of(q.above), 0 < q.below <= pow2(below)
  require if bits >= 0 { 0 <= 3322 * exponent <= 1000 * bits } else { 93 * exponent <= 28 * bits }

  claim reaches(q, 2, -exponent)

  if bits >= 0 {
    decimal.bits_cover_places(exponent, bits)
    pow2_of_sum(bits, below)
  } else {
    decimal.places_cover_bits(-bits, -exponent)
    pow2_of_sum(-bits, above)
  }
}

proof fn larger_reaches(small: Ratio, large: Ratio, halves: Int, places: Int) {
  require small.below > 0, large.below > 0
  claim if size_of(small.above) * large.below <= size_of(large.above) * small.below
      and reaches(small, halves, places) {
    reaches(large, halves, places)
  }
}

proof fn order_in_grains(end: Ratio, end_grains: Int, x: Number) {
  require end.below > 0, end.above * unity() == end_grains * end.below
  claim if end_grains <= x.grains { end.above * unity() <= x.grains * end.below }
  claim if x.grains <= end_grains { x.grains * end.below <= end.above * unity() }
}

// Whatever lies between two numbers that round the same way does so too.
proof fn ends_settle_rounding(
  rounded: Rounded,
  rounding: Rounding,
  low: Ratio,
  q: Ratio,
  high: Ratio,
) {
  require low.below > 0, q.below > 0, high.below > 0
  require low.above * q.below <= q.above * low.below, q.above * high.below <= high.above * q.below
  require rounded.is_rounding_of(low, rounding), rounded.is_rounding_of(high, rounding)

  claim rounded.is_rounding_of(q, rounding)

  (inner, outer) = if q.above < 0 { (high, low) } else { (low, high) }
  size = rounded.units.size()

  // The end nearer zero keeps q from rounding lower, and the other keeps it from rounding higher.
  larger_reaches(inner, q, 2 * size - 1, rounded.places)
  larger_reaches(q, outer, 2 * size + 1, rounded.places)
}

// How far a rounded number is from q, in units of 10^-finest / q.below.
spec fn Rounded.distance(self, q: Ratio, finest: Int) -> Int {
  size_of(@units.value() * pow10(finest - @places) * q.below - q.above * pow10(finest))
}

// This is a check on `is_rounding_of` itself: no other answer of the kind that was asked for is
// nearer to the truth, even one whose figures are in other places.
pub proof fn nothing_is_nearer(
  rounded: Rounded,
  other: Rounded,
  rounding: Rounding,
  q: Ratio,
  finest: Int,
) {
  require q.below > 0, rounded.is_rounding_of(q, rounding)
  require finest >= 0, finest > rounded.places, finest >= other.places
  require match rounding {
    :places(count) => other.places <= count
    :figures(count) => other.units.size() < pow10(count)
  }

  claim rounded.distance(q, finest) <= other.distance(q, finest)

  (size, places) = (rounded.units.size(), rounded.places)
  (truth, step) = (size_of(q.above) * pow10(finest), pow10(finest - places - 1) * q.below)
  rival = other.units.size() * pow10(finest - other.places) * q.below
  in_steps(q, 2 * size - 1, places, finest)
  in_steps(q, 2 * size + 1, places, finest)
  prove rounded.distance(q, finest) == size_of(10 * size * step - truth)
  prove other.distance(q, finest) >= size_of(rival - truth)
  if other.places <= places {
    pow10_of_sum(places - other.places, finest - places)
    nearest_multiple(truth, 10 * step, size, other.units.size() * pow10(places - other.places))
  } else if rounding is :figures(count) and q.above != 0 {
    in_steps(q, 2 * pow10(count) - 1, places + 1, finest)
    pow10_grows(finest - other.places, finest - places - 1)
    nearest_multiple(truth, 10 * step, size, pow10(count - 1))
  }
}

proof fn in_steps(q: Ratio, halves: Int, places: Int, finest: Int) {
  require finest >= 0, finest >= places
  claim reaches(q, halves, places)
    == (halves * (pow10(finest - places) * q.below) <= 2 * (size_of(q.above) * pow10(finest)))
}

proof fn nearest_multiple(truth: Int, step: Int, nearest: Int, other: Int) {
  require (2 * nearest - 1) * step <= 2 * truth < (2 * nearest + 1) * step
  claim size_of(nearest * step - truth) <= size_of(other * step - truth)
}
