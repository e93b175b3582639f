// The words that the claims about decimal digits are written in. None of this is compiled.
import ./dyadic { Number, unity }
import ./meaning { is_quotient, size_of }

pub spec fn is_digits(text: [u8]) -> Bool {
  every c in text { '0' <= c <= '9' }
}

// The whole number that some digits spell.
pub spec fn number(digits: [u8]) -> Int { value_of_digits(digits, 10) }

// Says whether the digits, with a point before the last `places` of them, are above / below cut off
// at that place.
pub spec fn is_cut_off(digits: [u8], places: Int, above: Int, below: Int) -> Bool {
  is_digits(digits) and is_quotient(number(digits), above * pow10(places), below)
}

// Any fraction. An Int in a spec type has no limit, so `every q: Ratio` covers them all.
pub spec data Ratio { above: Int, below: Int }

pub spec fn as_ratio(x: Number) -> Ratio { Ratio { above: x.grains, below: unity() } }

// Says whether q starts with these digits. `whole` has its sign too, if it's negative.
pub spec fn is_start_of(whole: [u8], places: [u8], q: Ratio) -> Bool {
  digits = without_sign(whole)
  (digits.size < whole.size) == (q.above < 0)
    and digits.size > 0
    and is_cut_off(digits + places, places.size, size_of(q.above), q.below)
}

// Reads a printed answer, such as "-3.14..." or "12", and says whether it's true of q. Without the
// dots, it has to be all of q.
pub spec fn is_true_text(text: [u8], q: Ratio) -> Bool {
  goes_on = text.size >= 3 and text[text.size - 3..] == "..."
  figure = text[..text.size - 3 * Int(goes_on)]
  point = figure.find('.') else figure.size
  (whole, places) = (figure[..point], figure[min(point + 1, figure.size)..])
  is_start_of(whole, places, q) and (goes_on or is_all_of(whole, places, q))
}

pub spec fn is_all_of(whole: [u8], places: [u8], q: Ratio) -> Bool {
  number(without_sign(whole) + places) * q.below == size_of(q.above) * pow10(places.size)
}

pub spec fn without_sign(whole: [u8]) -> [u8] {
  if whole.size > 0 and whole[0] == '-' { whole[1..] } else { whole }
}

// Says whether the text reads as units / 10^places, with just that many places. Zero has no sign.
pub spec fn spells(text: [u8], units: Int, places: Int) -> Bool {
  figure = without_sign(text)
  point = if places == 0 { figure.size } else { figure.size - places - 1 }
  places >= 0
    and point > 0
    and (figure.size < text.size) == (units < 0)
    and (places == 0 or figure[point] == '.')
    and (point == 1 or figure[0] != '0')
    and is_digits(figure[..point] + figure[figure.size - places..])
    and number(figure[..point] + figure[figure.size - places..]) == size_of(units)
}

pub proof fn number_fits(digits: [u8]) {
  require is_digits(digits)
  claim number(digits) < pow10(digits.size)
}

pub proof fn number_of_join(first: [u8], second: [u8]) {
  claim number(first + second) == number(first) * pow10(second.size) + number(second)

  if second.size > 0 { number_of_join(first, second[..second.size - 1]) }
}

pub proof fn number_splits(digits: [u8], at: Int) {
  require is_digits(digits), 0 <= at <= digits.size
  claim number(digits) == number(digits[..at]) * pow10(digits.size - at) + number(digits[at..])
  claim number(digits[at..]) < pow10(digits.size - at)

  number_of_join(digits[..at], digits[at..])
  number_fits(digits[at..])
}

pub proof fn number_of_zeros(digits: [u8]) {
  require every c in digits { c == '0' }
  claim number(digits) == 0
}

pub proof fn zeros_in_front(digits: [u8], count: Int) {
  require 0 <= count <= digits.size, every i in 0..count { digits[i] == '0' }
  claim number(digits) == number(digits[count..])
}

pub proof fn number_of_nines(digits: [u8]) {
  require every c in digits { c == '9' }
  claim number(digits) == pow10(digits.size) - 1
}

pub proof fn first_digit_counts(digits: [u8]) {
  require is_digits(digits), digits.size > 0, digits[0] != '0'
  claim number(digits) >= pow10(digits.size - 1)
}

// A number that's cut off earlier has the first of the same digits.
pub proof fn fewer_places(digits: [u8], places: Int, count: Int, above: Int, below: Int) {
  spec dropped = digits.size - count

  require is_cut_off(digits, places, above, below), below > 0, 0 <= dropped <= places, count >= 0

  claim is_cut_off(digits[..count], places - dropped, above, below)

  (kept, scale) = (number(digits[..count]), pow10(dropped))
  number_splits(digits, count)
  pow10_of_sum(places - dropped, dropped)
  mul_monotonic(kept * scale, number(digits), below)
}

// Whatever lies between two numbers has the digits that they share.
pub proof fn shared_digits_are_true(
  low: [u8],
  high: [u8],
  count: Int,
  places: Int,
  ends: (Int, Int),
  unit: Int,
  q: Ratio,
) {
  spec dropped = high.size - count

  require low.size == high.size, 0 <= dropped <= places, count >= 0, low[..count] == high[..count]
  require is_cut_off(low, places, ends.0, unit), is_cut_off(high, places, ends.1, unit)
  require unit > 0, q.below > 0, ends.0 * q.below <= q.above * unit <= ends.1 * q.below

  claim is_cut_off(high[..count], places - dropped, q.above, q.below)

  fewer_places(low, places, count, ends.0, unit)
  fewer_places(high, places, count, ends.1, unit)
}

// A number that ends at some place leaves nothing out when it's cut off later.
pub proof fn exact_stays_exact(
  n: Int,
  places: Int,
  digits: [u8],
  later: Int,
  above: Int,
  below: Int,
) {
  require 0 <= places <= later, below > 0, n * below == above * pow10(places)
  require is_cut_off(digits, later, above, below)
  claim number(digits) * below == above * pow10(later)

  pow10_of_sum(places, later - places)
}

pub proof fn fewer_places_start(whole: [u8], places: [u8], count: Int, q: Ratio) {
  require is_start_of(whole, places, q), q.below > 0, 0 <= count <= places.size
  claim is_start_of(whole, places[..count], q)

  digits = without_sign(whole)
  fewer_places(digits + places, places.size, digits.size + count, size_of(q.above), q.below)
}

pub proof fn text_reads_back(text: [u8], whole: [u8], places: [u8], goes_on: Bool, q: Ratio) {
  spec figure = if places.size == 0 { whole } else { whole + "." + places }

  require text == if goes_on { figure + "..." } else { figure }
  require is_start_of(whole, places, q), goes_on or is_all_of(whole, places, q)

  claim is_true_text(text, q)

  prove figure[figure.size - 1] != '.'
}
