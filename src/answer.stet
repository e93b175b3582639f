// The decimal expansion of an expression, which grows as more places are asked for. Its digits are
// cut off and never rounded, since rounding would change digits that had been shown.
import scan
import ./ball { Ball }
import ./bigint { Big }
import ./decimal
import ./digits { Tape }
import ./effort { Places }
import ./expression
import ./fraction { Fraction }
import ./real { Real, Reals }
import ./value { Problem }

// Even with no extra effort, bounds are this many bits finer than the last place.
const guard_bits = 16

// A longer number than this isn't spelled out in a message.
const max_quoted_digits = 40

pub table Verdict | label: Str   | exit_code: u8 {
  undefined       | "undefined"  | 1
  too_large       | "too large"  | 1
  unreadable      | "can't read" | 2
  undecided       | "undecided"  | 3
}

// Why there are no digits, or no more of them.
pub data Refusal { verdict: Verdict, reason: Text }

pub Refusal is Shown {
  fn text(self) -> Text { "{@verdict.label}: {@reason}" }
}

// What comes after the digits that are settled.
pub type Ending = goes_on | exact | stuck(Refusal)

type Source = fraction(Fraction) | real(Real)

pub type Answer {
  reals: Reals,
  source: Source,
  is_negative: Bool?,
  // The tape is empty until all the digits before the point are settled.
  tape: Tape = Tape(),
  whole_size: Size = 0,
  pub readonly ending: Ending = :goes_on,
}

pub fn Answer.new(text: Str, effort: Places) -> Answer {
  var reals = Reals(effort)
  (source, is_negative) = evaluate(edit reals, text) catch e {
    fail match e {
      scan.ParseError(error) => Refusal {
        verdict: :unreadable,
        reason: "column {error.column}: {error.message}",
      }
      Problem(:undefined(what)) => Refusal { verdict: :undefined, reason: what }
      Problem(:undecided(role)) => Refusal {
        verdict: :undecided,
        reason: "{role} can't be told from zero",
      }
      real.TooLarge(_) => Refusal {
        verdict: :too_large,
        reason: "a value has over a million digits before the point",
      }
    }
  }

  Answer { reals, source, is_negative }
}

// Also returns whether the value is negative. If that's undecided, more places may yet settle it.
fn evaluate(edit reals: Reals, text: Str) -> (Source, Bool?) {
  result = expression.evaluate(edit reals, expression.parse(text))
  source: Source = if result.fraction() is some(x) {
    :fraction(x)
  } else {
    :real(value.to_real(edit reals, result))
  }

  sign = value.sign(edit reals, result, "the answer") catch Problem(_) { return (source, none) }
  (source, sign < 0)
}

// Returns the sign and the digits before the point, or nothing if those aren't settled.
pub fn Answer.whole_part(self) -> Text {
  sign = if @is_negative == true and @whole_size > 0 { "-" } else { "" }
  "{sign}{@tape.digits[..@whole_size].utf8_lossy()}"
}

// Returns the digits after the point that are settled.
pub fn Answer.places(self) -> [u8] { @tape.digits[@whole_size..] }

// Returns the answer as a fraction, if it's known to be one and isn't whole.
pub fn Answer.fraction(self) -> Fraction? {
  if @source is :fraction(x) and not x.is_whole() { x } else { none }
}

// Says whether this many places are settled.
pub fn Answer.has(self, places: Size) -> Bool { @whole_size > 0 and @places().size >= places }

// Says whether `reach` has any work to do.
pub fn Answer.needs_work(self, places: Size) -> Bool { @ending is :goes_on and not @has(places) }

// Settles at least this many places, unless the answer ends or gets stuck first.
pub fn Answer.reach(edit self, wanted: Size) {
  if not @needs_work(wanted) { return }
  stride = digits.next_stride(@places().size, wanted)
  match @source {
    :fraction(x) => @expand_fraction(x, stride)
    :real(x) => @expand_real(x, wanted, stride)
  }
}

fn Answer.expand_fraction(edit self, x: Fraction, places: Size) {
  (whole, rest) = (copy x.numerator).abs().divided_with_remainder(x.denominator)
  (after_point, is_exact) = decimal.places_of_ratio(rest, x.denominator, places)
  before_point = decimal.digits(whole)
  if is_exact { @ending = :exact }
  @record(concat([before_point, after_point]), before_point.size)
}

fn Answer.expand_real(edit self, x: Real, wanted: Size, places: Size) {
  var boundary = "0"
  base = decimal.bits_for(places) + guard_bits
  for extra in effort.attempts(decimal.bits_for(@reals.effort), base) {
    around = @reals.enclose(x, base + extra)
    if around.excludes_zero() { @is_negative = around.center.is_negative }
    is_negative = @is_negative else continue
    (low, high) = bounding_digits(if is_negative { around.negated() } else { around }, places)
    (count, whole_size) = (
      digits.settled_count(if low is some(other) { other } else { high }, high),
      high.size - places,
    )
    if count >= whole_size { @record(high[..count], whole_size) }
    if @has(wanted) { return }
    boundary = boundary_text(is_negative, high[..count + 1].utf8_lossy(), whole_size)
  }

  reason = "the value is within 10^-{places + @reals.effort} of {boundary}, too close to tell which side it's on"
  @ending = :stuck(Refusal { verdict: :undecided, reason })
}

// Returns the digits of the two ends of a ball that holds a positive number, cut off at the same
// place and padded to the same width. The lower end's are none if they're the same as the higher's.
fn bounding_digits(around: Ball, places: Size) -> (List<u8>?, List<u8>) {
  low = around.low()
  decimal.digits_of_bounds(
    if low.is_negative { bigint.zero } else { low },
    around.high(),
    around.precision,
    places,
  )
}

// Describes the number that has these leading digits, and then only zeros.
fn boundary_text(is_negative: Bool, leading: Str, whole_size: Size) -> Text {
  if max(leading.size, whole_size) > max_quoted_digits { return "a digit boundary" }
  sign = if is_negative { "-" } else { "" }
  if leading.size <= whole_size { return sign + leading.pad_end(whole_size, '0') }
  "{sign}{leading[..whole_size]}.{leading[whole_size..]}"
}

fn Answer.record(edit self, settled: [u8], whole_size: Size) {
  if @whole_size != 0 and @whole_size != whole_size { panic("the point never moves") }
  @tape.extend(settled)
  @whole_size = whole_size
}

// Returns the settled digits up to this place, with "..." after them unless that's the whole
// answer.
pub fn Answer.text(self, places: Size) -> Text {
  if @whole_size == 0 { return "" }
  shown = @places().first_items(places)
  point = if shown.is_empty() { "" } else { "." }
  more = if @ending is :exact and shown.size == @places().size { "" } else { "..." }
  "{@whole_part()}{point}{shown.utf8_lossy()}{more}"
}
