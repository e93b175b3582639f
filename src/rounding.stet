// Rounds to decimal places or significant figures, as a mark scheme does.
part proofs/rounding

import ./ball { Ball }
import ./bigint { Big }
import ./decimal
import ./dyadic { Number, two_to, unity }
import ./effort { Places, max_places }
import ./fraction { ratio_of }
import ./meaning { is_quotient, size_of }
import ./numerals { Ratio, as_ratio, spells }
import ./products { transform_is_exact }
import ./quantities { Quantity }
import ./real { Real, Reals }
import ./refusals { Refusal }

// Even with no extra effort, bounds are this many bits finer than the last digit.
const guard_bits = 16

// With figures, only these powers of ten are written plainly: from 0.0001 to just under 10^9.
const least_plain_exponent = -4
const most_plain_exponent = 8

pub type Figures = Int where 1 <= it <= max_places
pub type Rounding = places(Places) | figures(Figures)

pub Rounding is Shown {
  fn text(self) -> Text {
    match self {
      :places(count) => "{count} dp"
      :figures(count) => "{count} sf"
    }
  }
}

// Stands for above / (below * 2^twos), which needn't be in its lowest terms. The power of two is
// kept apart, since a shift is much faster than a division.
data Exact { above: Big, below: Big, twos: Size } where below.sign() > 0

// Stands for units / 10^places. Figures can stop before the point, which makes `places` negative.
data Rounded { units: Big, places: Int }

spec fn Exact.ratio(self) -> Ratio {
  Ratio { above: @above.value(), below: @below.value() * pow2(@twos) }
}

// Says whether q's size is at least this many halves of a decimal place.
spec fn reaches(q: Ratio, halves: Int, places: Int) -> Bool {
  opaque

  halves * q.below * pow10(max(-places, 0)) <= 2 * size_of(q.above) * pow10(max(places, 0))
}

// Says whether this is the nearest to q, or the further from zero of two that are as near.
spec fn Rounded.is_rounding_of(self, q: Ratio, rounding: Rounding) -> Bool {
  size = @units.size()
  reaches(q, 2 * size - 1, @places)
    and not reaches(q, 2 * size + 1, @places)
    and (size == 0 or @units.is_negative == (q.above < 0))
    and match rounding {
      :places(count) => @places == count
      :figures(_) if q.above == 0 => @places == 0
      // It has just that many figures, and rounding one place later would leave too many.
      :figures(count) =>
        pow10(count - 1) <= size < pow10(count) and reaches(q, 2 * pow10(count) - 1, @places + 1)
    }
}

// Says whether the text is this number and its label, in standard form only where that's asked for.
spec fn Rounded.is_written_as(self, text: [u8], rounding: Rounding) -> Bool {
  opaque

  (units, places) = (@units.value(), @places)
  (plain_units, plain_places) = (units * pow10(max(-places, 0)), max(places, 0))
  match rounding {
    :places(count) => is_numeral(text, plain_units, plain_places, " ({count} dp)")
    :figures(count) if units == 0 or -4 <= count - 1 - places < 9 =>
      is_numeral(text, plain_units, plain_places, " ({count} sf)")
    :figures(count) => is_numeral(text, units, count - 1, "e{count - 1 - places} ({count} sf)")
  }
}

spec fn is_numeral(text: [u8], units: Int, places: Int, ending: [u8]) -> Bool {
  size = text.size - ending.size
  size >= 0 and text[size..] == ending and spells(text[..size], units, places)
}

spec fn is_rounded_text(text: [u8], q: Ratio, rounding: Rounding) -> Bool {
  any rounded: Rounded {
    rounded.is_rounding_of(q, rounding) and rounded.is_written_as(text, rounding)
  }
}

// Fails if the rounding can't be settled.
pub fn text(edit reals: Reals, quantity: Quantity, rounding: Rounding) -> Text {
  // A fraction always has an answer, which is right.
  claim if transform_is_exact() and quantity.source is :fraction(x) {
    succeeds and is_rounded_text(result, ratio_of(x), rounding)
  }

  // Any other number's answer is right too, as long as it's in each ball that's found for it.
  claim every x: Number {
    if transform_is_exact()
        and succeeds
        and quantity.source is :real(_)
        and every Reals.enclose(_, _, _) returned around { around.holds(x.grains) } {
      is_rounded_text(result, as_ratio(x), rounding)
    }
  }

  rounded = match quantity.source {
    :fraction(x) => round(Exact { above: x.numerator, below: x.denominator, twos: 0 }, rounding)
    :real(x) => round_real(edit reals, x, rounding)
  }

  rounded.labeled(rounding)
}

fn round_real(edit reals: Reals, x: Real, rounding: Rounding) -> Rounded {
  claim every truth: Number {
    if transform_is_exact()
        and succeeds
        and every Reals.enclose(_, _, _) returned around { around.holds(truth.grains) } {
      result.is_rounding_of(as_ratio(truth), rounding)
    }
  }

  // Figures are counted from the first, so they need to know how small the number may be.
  (digits, start) = match rounding {
    :places(count) => (count, 0)
    :figures(count) => {
      nonzero = reals.separate(x) else fail undecided("the answer can't be told from zero")
      (count, -nonzero.floor)
    }
  }

  base = decimal.bits_for(digits) + guard_bits
  for extra in effort.attempts(decimal.bits_for(reals.effort), base) {
    if round_ball(reals.enclose(x, start + base + extra), rounding) is some(rounded) {
      return rounded
    }
  }

  fail undecided("the answer can't be told from a half, so it may round either way to {rounding}")
}

fn undecided(reason: Str) -> Refusal { Refusal { verdict: :undecided, reason } }

// Returns none unless everything in the ball rounds the same way.
fn round_ball(around: Ball, rounding: Rounding) -> Rounded? {
  claim every x: Number {
    if transform_is_exact() and result is some(rounded) and around.holds(x.grains) {
      rounded.is_rounding_of(as_ratio(x), rounding)
    }
  }

  (bottom, top) = (around.low(), around.high())
  (low, high) = (Exact.of_units(bottom, around.precision), Exact.of_units(top, around.precision))
  rounded = round(low, rounding)
  if round(high, rounding) != rounded { return none }
  prove every x: Number {
    if transform_is_exact() and around.holds(x.grains) {
      rounded.is_rounding_of(as_ratio(x), rounding)
    }
  } by {
    order_in_grains(low.ratio(), bottom.value() * two_to(-around.precision), x)
    order_in_grains(high.ratio(), top.value() * two_to(-around.precision), x)
    ends_settle_rounding(rounded, rounding, low.ratio(), as_ratio(x), high.ratio())
  }

  rounded
}

// Returns units * 2^-precision.
fn Exact.of_units(units: Big, precision: Int) -> Exact {
  claim result.ratio().above * unity() == units.value() * two_to(-precision) * result.ratio().below

  proof dyadic.two_to_more(min(-precision, 0), size_of(precision))
  Exact { above: units.shifted(max(-precision, 0)), below: bigint.one, twos: max(precision, 0) }
}

// An exact half goes away from zero.
fn round(x: Exact, rounding: Rounding) -> Rounded {
  claim if transform_is_exact() { result.is_rounding_of(x.ratio(), rounding) }

  (halves, places) = match rounding {
    :places(count) => (x.halves(count), Int(count))
    :figures(_) if x.above.is_zero() => (bigint.zero, 0)
    :figures(count) => x.halves_of_last_figure(count)
  }

  proof if transform_is_exact() { halves_give_nearest(x.ratio(), halves.value(), places) }
  size = halves.plus(bigint.one).shifted(-1)
  Rounded { units: if x.above.is_negative { size.negated() } else { size }, places }
}

// Returns how many whole halves of this decimal place fit in the number's size.
fn Exact.halves(self, places: Int) -> Big {
  claim if transform_is_exact() { are_halves(result.value(), @ratio(), places) }

  top = @above.abs().times(decimal.power_of_ten(max(places, 0))).shifted(1)
  bottom = @below.times(decimal.power_of_ten(max(-places, 0)))
  shifted = top.shifted(-@twos)
  halves = shifted.divided_by(bottom)
  proof if transform_is_exact() {
    meaning.quotient_of_quotient(
      halves.value(),
      shifted.value(),
      top.value(),
      bottom.value(),
      pow2(@twos),
    )
    quotient_gives_halves(@ratio(), halves.value(), places)
  }

  halves
}

// Also returns which place that is. It starts with places to spare, and drops them until rounding
// leaves no figure too many. So 9.995 to three figures has one place, and not two.
fn Exact.halves_of_last_figure(self, figures: Figures) -> (Big, Int) {
  require not @above.is_zero()
  claim if transform_is_exact() {
    are_halves(result.0.value(), @ratio(), result.1)
      and 2 * pow10(figures - 1) - 1 <= result.0.value() < 2 * pow10(figures) - 1
      and reaches(@ratio(), 2 * pow10(figures) - 1, result.1 + 1)
  }

  var places = figures - 1 - @least_exponent()
  var halves = @halves(places)
  proof more_places(@ratio(), 2, places + 1 - figures, figures)
  too_many = decimal.power_of_ten(figures).shifted(1).minus(bigint.one)
  while not halves.is_below(too_many) {
    invariant if transform_is_exact() {
      are_halves(halves.value(), @ratio(), places)
        and reaches(@ratio(), 2 * pow10(figures) - 1, places + 1)
    }

    proof if transform_is_exact() {
      one_place_fewer(@ratio(), halves.value(), places, too_many.value())
    }

    halves = halves.divided_by(Big(10))
    places -= 1
  }

  proof if transform_is_exact() {
    enough_figures(@ratio(), halves.value(), places, pow10(figures - 1))
  }

  (halves, places)
}

// Returns an n for which the number's size is at least 10^n, and not much more.
fn Exact.least_exponent(self) -> Int {
  require not @above.is_zero()
  claim reaches(@ratio(), 2, -result)

  // The size is at least 2^bits, and log10(2) is between these two fractions.
  (above, below) = (@above.bit_length() - 1, @below.bit_length())
  bits = above - below - @twos
  exponent = if bits >= 0 { bits * 1000 / 3322 } else { -(-bits * 28).ceil_div(93) }
  proof {
    pow2_of_sum(below, @twos)
    lengths_give_exponent(@ratio(), above, below + @twos, exponent)
  }

  exponent
}

fn Rounded.labeled(self, rounding: Rounding) -> Text {
  claim if transform_is_exact() { @is_written_as(result, rounding) }

  if rounding is :figures(count) and not @units.is_zero() {
    exponent = count - 1 - @places
    if not (least_plain_exponent <= exponent <= most_plain_exponent) {
      return "{plain(@units, count - 1)}e{exponent} ({rounding})"
    }
  }

  "{plain(@units.times(decimal.power_of_ten(max(-@places, 0))), max(@places, 0))} ({rounding})"
}

// Writes units / 10^places, with all those places.
fn plain(units: Big, places: Size) -> Text {
  claim if transform_is_exact() { spells(result, units.value(), places) }

  digits = decimal.digits(units.abs(), places + 1)
  (whole, after_point) = (digits[..digits.size - places], digits[digits.size - places..])
  sign = if units.is_negative { "-" } else { "" }
  if places == 0 { "{sign}{whole}" } else { "{sign}{whole}.{after_point}" }
}
