// The words that the claims about decimal digits are written in. None of this is compiled.
import ./meaning { is_quotient }

pub spec fn is_digits(text: [u8]) -> Bool {
  every c in text { '0' <= c <= '9' }
}

// The whole number that some digits spell.
pub spec fn number(digits: [u8]) -> Int { value_of_digits(digits, 10) }

// Says whether the digits, with a point before the last `places` of them, are above / below cut off
// at that place.
pub spec fn is_cut_off(digits: [u8], places: Int, above: Int, below: Int) -> Bool {
  is_digits(digits) and is_quotient(number(digits), above * pow10(places), below)
}

pub proof fn number_fits(digits: [u8]) {
  require is_digits(digits)
  claim number(digits) < pow10(digits.size)
}

pub proof fn number_of_join(first: [u8], second: [u8]) {
  claim number(first + second) == number(first) * pow10(second.size) + number(second)

  if second.size > 0 { number_of_join(first, second[..second.size - 1]) }
}

pub proof fn number_splits(digits: [u8], at: Int) {
  require is_digits(digits), 0 <= at <= digits.size
  claim number(digits) == number(digits[..at]) * pow10(digits.size - at) + number(digits[at..])
  claim number(digits[at..]) < pow10(digits.size - at)

  number_of_join(digits[..at], digits[at..])
  number_fits(digits[at..])
}

pub proof fn number_of_zeros(digits: [u8]) {
  require every c in digits { c == '0' }
  claim number(digits) == 0
}

pub proof fn zeros_in_front(digits: [u8], count: Int) {
  require 0 <= count <= digits.size, every i in 0..count { digits[i] == '0' }
  claim number(digits) == number(digits[count..])

  number_of_join(digits[..count], digits[count..])
  number_of_zeros(digits[..count])
}

pub proof fn number_of_nines(digits: [u8]) {
  require every c in digits { c == '9' }
  claim number(digits) == pow10(digits.size) - 1
}

pub proof fn first_digit_counts(digits: [u8]) {
  require is_digits(digits), digits.size > 0, digits[0] != '0'
  claim number(digits) >= pow10(digits.size - 1)

  number_splits(digits, 1)
}

// A number that's cut off earlier has the first of the same digits.
pub proof fn fewer_places(digits: [u8], places: Int, count: Int, above: Int, below: Int) {
  spec dropped = digits.size - count

  require is_cut_off(digits, places, above, below), below > 0, 0 <= dropped <= places, count >= 0

  claim is_cut_off(digits[..count], places - dropped, above, below)

  (kept, scale) = (number(digits[..count]), pow10(dropped))
  number_splits(digits, count)
  pow10_of_sum(places - dropped, dropped)
  mul_monotonic(kept * scale, number(digits), below)
  mul_monotonic(number(digits) + 1, (kept + 1) * scale, below)
  meaning.factor_cancels(kept, above * pow10(places - dropped), below, scale)
}
