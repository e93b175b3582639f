// The decimal expansion of a quantity, which grows as more places are asked for. Its digits are
// cut off and never rounded, since rounding would change digits that had been shown.
//
// Whatever takes `reals` has to be given the numbers that the quantity was made in.
import ./ball { Ball }
import ./bigint { Big }
import ./decimal
import ./digits { Tape }
import ./dyadic { Number, two_to, unity }
import ./effort { Places }
import ./fraction { Fraction, ratio_of }
import ./meaning { size_of }
import ./numerals { Ratio, as_ratio, is_all_of, is_cut_off, is_start_of, is_true_text, number }
import ./products { transform_is_exact }
import ./quantities { Quantity, Source }
import ./real { Real, Reals }
import ./refusals { Refusal }
import ./value

// Even with no extra effort, bounds are this many bits finer than the last place.
const guard_bits = 16

// A longer number than this isn't named in a message, as the boundary that's in the way.
const max_boundary_digits = 40

// What comes after the digits that are settled.
pub type Ending = goes_on | exact | stuck(Refusal)

pub type Answer {
  pub readonly source: Source,
  is_negative: Bool?,
  // The tape is empty until all the digits before the point are settled.
  tape: Tape = Tape(),
  whole_size: Size = 0,
  pub readonly ending: Ending = :goes_on,
}
  claim @whole_size <= @tape.digits.size
  claim if @whole_size == 0 { @tape.digits.is_empty() } else { @is_negative is not none }

  // Nothing that has been shown ever changes: not the sign, the point or a digit.
  claim every method {
    (old @tape.digits).is_prefix_of(@tape.digits)
      and (old @whole_size == 0 or @whole_size == old @whole_size)
      and (old @is_negative is none or @is_negative == old @is_negative)
  }

// Says whether all that's settled is true of q.
pub spec fn Answer.is_true_of(self, q: Ratio) -> Bool {
  places = @tape.digits.size - @whole_size
  q.below > 0
    and (if @is_negative is some(is_negative) { is_negative == (q.above < 0) })
    and (if @whole_size > 0 { is_cut_off(@tape.digits, places, size_of(q.above), q.below) })
    and if @ending is :exact {
      number(@tape.digits) * q.below == size_of(q.above) * pow10(places)
    }
}

pub fn Answer.new(edit reals: Reals, quantity: Quantity) -> Answer {
  claim if result.source is :fraction(x) { result.is_true_of(ratio_of(x)) }

  Answer { source: quantity.source, is_negative: is_below_zero(edit reals, quantity) }
}

// Returns none if that's undecided, though more places may yet settle it.
fn is_below_zero(edit reals: Reals, quantity: Quantity) -> Bool? {
  claim if quantity.source is :fraction(x) { result == some(x.above() < 0) }

  if quantity.source is :fraction(x) { return x.sign() < 0 }
  sign = try value.known_sign(edit reals, quantity.value)
  sign < 0
}

// Returns the digits up to this place, or fails if any of them is undecided.
pub fn cut_off(edit reals: Reals, quantity: Quantity, places: Places) -> Text {
  var answer = Answer(edit reals, quantity)
  answer.reach(edit reals, places)
  if answer.ending is :stuck(refusal) { fail refusal }
  answer.text(places)
}

// Returns the sign and the digits before the point, or nothing if those aren't settled.
pub fn Answer.whole_part(self) -> Text {
  claim result.is_empty() == (@whole_size == 0)
  claim every q: Ratio {
    if @is_true_of(q) and @whole_size > 0 {
      is_start_of(result, @places(), q) and if @ending is :exact { is_all_of(result, @places(), q) }
    }
  }

  sign = if @is_negative == true and @whole_size > 0 { "-" } else { "" }
  whole = "{sign}{@tape.digits[..@whole_size].utf8_lossy()}"

  whole
}

// Returns the digits after the point that are settled.
pub fn Answer.places(self) -> [u8] { @tape.digits[@whole_size..] }

// Says whether this many places are settled.
pub fn Answer.has(self, places: Size) -> Bool { @whole_size > 0 and @places().size >= places }

// Says whether `reach` has any work to do.
pub fn Answer.needs_work(self, places: Size) -> Bool { @ending is :goes_on and not @has(places) }

// Settles at least this many places, unless the answer ends or gets stuck first.
pub fn Answer.reach(edit self, edit reals: Reals, wanted: Places) {
  claim if transform_is_exact() { not @needs_work(wanted) }

  // A fraction's digits are true.
  claim if transform_is_exact() and @source is :fraction(x) and (old self).is_true_of(ratio_of(x)) {
    @is_true_of(ratio_of(x))
  }

  // So are any other number's, as long as it's in each ball that's found for it.
  claim every x: Number {
    if transform_is_exact()
        and @source is :real(_)
        and (old self).is_true_of(as_ratio(x))
        and every Reals.enclose(_, _, _) returned around { around.holds(x.grains) } {
      @is_true_of(as_ratio(x))
    }
  }

  if not @needs_work(wanted) { return }
  stride = digits.next_stride(@places().size, wanted)
  match @source {
    :fraction(x) => @expand_fraction(x, stride)
    :real(x) => @expand_real(edit reals, x, wanted, stride)
  }
}

fn Answer.expand_fraction(edit self, x: Fraction, places: Size) {
  claim @source == old @source
  claim if transform_is_exact() { not @needs_work(places) }
  claim if transform_is_exact() and (old self).is_true_of(ratio_of(x)) and old @ending is :goes_on {
    @is_true_of(ratio_of(x))
  }

  (whole, rest) = (copy x.numerator).abs().divided_with_remainder(x.denominator)
  (after_point, is_exact) = decimal.places_of_ratio(rest, x.denominator, places)
  before_point = decimal.digits(whole)
  found = concat([before_point, after_point])
  proof if transform_is_exact() {
    numerals.number_of_join(before_point, after_point)
    prove size_of(x.above()) * pow10(after_point.size) - number(found) * x.below()
      == rest.value() * pow10(after_point.size) - number(after_point) * x.below()
  }

  @record(found, before_point.size)
  spec known = @tape.digits.size - @whole_size
  proof if transform_is_exact() and (old self).is_true_of(ratio_of(x)) {
    if is_exact {
      numerals.exact_stays_exact(
        number(found),
        after_point.size,
        @tape.digits,
        known,
        size_of(x.above()),
        x.below(),
      )
    }
  }

  if is_exact { @ending = :exact }
}

fn Answer.expand_real(edit self, edit reals: Reals, real: Real, wanted: Size, places: Size) {
  claim @source == old @source and not @needs_work(wanted)
  claim every x: Number {
    if transform_is_exact()
        and old @ending is :goes_on
        and (old self).is_true_of(as_ratio(x))
        and every Reals.enclose(_, _, _) returned around { around.holds(x.grains) } {
      @is_true_of(as_ratio(x))
    }
  }

  var boundary = "0"
  base = decimal.bits_for(places) + guard_bits
  for extra in effort.attempts(decimal.bits_for(reals.effort), base) {
    invariant every x: Number {
      if transform_is_exact()
          and old @ending is :goes_on
          and (old self).is_true_of(as_ratio(x))
          and every Reals.enclose(_, _, _) returned around { around.holds(x.grains) } {
        @is_true_of(as_ratio(x))
      }
    }

    around = reals.enclose(real, base + extra)
    if @settle(around, places) is some(unsettled) { boundary = unsettled }
    if @has(wanted) { return }
  }

  reason = "the value is within 10^-{places + reals.effort} of {boundary}, too close to tell which side it's on"
  @ending = :stuck(Refusal { verdict: :undecided, reason })
}

// Records what a ball settles, up to this place. If it leaves a digit unsettled, this describes the
// boundary that's in the way.
fn Answer.settle(edit self, take around: Ball, places: Size) -> Text? {
  claim @source == old @source and @ending == old @ending
  claim every x: Number {
    if transform_is_exact()
        and @ending is :goes_on
        and (old self).is_true_of(as_ratio(x))
        and around.holds(x.grains) {
      @is_true_of(as_ratio(x))
    }
  }

  if around.excludes_zero() {
    if @is_negative == not around.center.is_negative { panic("the sign never changes") }
    @is_negative = around.center.is_negative
  }

  is_negative = try @is_negative
  (high, count) = settled_digits(if is_negative { around.negated() } else { around }, places)
  whole_size = high.size - places
  if count >= whole_size { @record(high[..count], whole_size) }
  if count == high.size { return none }
  boundary_text(is_negative, high[..count + 1].utf8_lossy(), whole_size)
}

// Takes a ball that holds a positive number. Returns the digits of its higher end, cut off at this
// place, and how many of them are settled.
fn settled_digits(around: Ball, places: Size) -> (List<u8>, Size) {
  claim result.1 <= result.0.size and if transform_is_exact() { result.0.size > places }
  claim every x: Number {
    settled_places = result.1 - (result.0.size - places)
    if transform_is_exact() and x.grains >= 0 and around.holds(x.grains) and settled_places >= 0 {
      is_cut_off(result.0[..result.1], settled_places, x.grains, unity())
    }
  }

  (bottom, top) = (around.low(), around.high())
  low_end = if bottom.is_negative { bigint.zero } else { bottom }
  (low, high) = decimal.digits_of_bounds(low_end, top, around.precision, places)
  count = digits.settled_count(if low is some(other) { other } else { high }, high)
  prove every x: Number {
    if transform_is_exact()
        and x.grains >= 0
        and around.holds(x.grains)
        and count >= high.size - places {
      is_cut_off(high[..count], count - (high.size - places), x.grains, unity())
    }
  } by {
    unit = pow2(around.precision)
    dyadic.two_to_more(-around.precision, around.precision)
    numerals.shared_digits_are_true(
      low else high,
      high,
      count,
      places,
      (low_end.value(), top.value()),
      unit,
      as_ratio(x),
    )
  }

  (high, count)
}

// Describes the number that has these leading digits, and then only zeros.
fn boundary_text(is_negative: Bool, leading: Str, whole_size: Size) -> Text {
  if max(leading.size, whole_size) > max_boundary_digits { return "a digit boundary" }
  sign = if is_negative { "-" } else { "" }
  if leading.size <= whole_size { return sign + leading.pad_end(whole_size, '0') }
  "{sign}{leading[..whole_size]}.{leading[whole_size..]}"
}

fn Answer.record(edit self, settled: [u8], whole_size: Size) {
  require 0 < whole_size <= settled.size, @is_negative is not none
  claim @whole_size == whole_size and @tape.digits.size >= settled.size
  claim @tape.digits == settled or (@tape.digits == old @tape.digits and old @whole_size > 0)
  claim @source == old @source and @ending == old @ending

  if @whole_size != 0 and @whole_size != whole_size { panic("the point never moves") }
  @tape.extend(settled)
  @whole_size = whole_size
}

// Returns the settled digits up to this place, with "..." after them unless that's the whole
// answer.
pub fn Answer.text(self, places: Size) -> Text {
  claim if @whole_size == 0 { result.is_empty() }
  claim every q: Ratio {
    if @is_true_of(q) and @whole_size > 0 { is_true_text(result, q) }
  }

  if @whole_size == 0 { return "" }
  (whole, shown) = (@whole_part(), @places().first_items(places))
  point = if shown.is_empty() { "" } else { "." }
  goes_on = @ending is not :exact or shown.size < @places().size
  text = "{whole}{point}{shown.utf8_lossy()}{if goes_on { "..." } else { "" }}"
  prove every q: Ratio {
    if @is_true_of(q) { is_true_text(text, q) }
  } by {
    numerals.fewer_places_start(whole, @places(), shown.size, q)
    numerals.text_reads_back(text, whole, shown, goes_on, q)
  }

  text
}
