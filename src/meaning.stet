// The words that the claims about numbers are written in. None of this is compiled.

pub spec fn size_of(n: Int) -> Int { max(n, -n) }

// Says whether q is n / divisor, rounded down.
pub spec fn is_quotient(q: Int, n: Int, divisor: Int) -> Bool {
  q * divisor <= n < (q + 1) * divisor
}

pub proof fn quotient_of_quotient(q: Int, middle: Int, n: Int, second: Int, first: Int) {
  require first > 0, is_quotient(middle, n, first), is_quotient(q, middle, second)
  claim is_quotient(q, n, first * second)
}

pub proof fn factor_cancels(q: Int, n: Int, divisor: Int, factor: Int) {
  require factor > 0
  claim is_quotient(q, n * factor, divisor * factor) == is_quotient(q, n, divisor)
}

pub spec fn signed(is_negative: Bool, n: Int) -> Int {
  if is_negative { -n } else { n }
}

pub spec fn divides(divisor: Int, n: Int) -> Bool {
  opaque

  divisor > 0 and n % divisor == 0
}

// An Int in a spec type has no limit, so `every d: Divisor` covers divisors of any size.
pub spec data Divisor { value: Int }

// The weight of limb n, which is 2^(64 n).
pub spec fn place(n: Int) -> Int {
  claim result > 0

  if n <= 0 { 1 } else { (1 << 64) * place(n - 1) }
}

// The number that some limbs stand for, with the least significant first.
pub spec fn value(xs: [u64]) -> Int {
  claim 0 <= result < place(xs.size)

  if xs.size == 0 {
    0
  } else {
    value(xs[..xs.size - 1]) + xs[xs.size - 1] * place(xs.size - 1)
  }
}

pub proof fn place_of_sum(m: Int, n: Int) {
  require m >= 0, n >= 0
  claim place(m + n) == place(m) * place(n)
}

pub proof fn place_grows(m: Int, n: Int) {
  require m <= n
  claim place(m) <= place(n)
}

pub proof fn place_in_bits(n: Int) {
  require n >= 0
  claim place(n) == pow2(64 * n)

  if n > 0 {
    place_in_bits(n - 1)
    pow2_of_sum(64, 64 * (n - 1))
  }
}

pub proof fn place_and_offset(bits: Int) {
  require bits >= 0
  claim pow2(bits) == place(bits / 64) * pow2(bits % 64)

  place_in_bits(bits / 64)
  pow2_of_sum(64 * (bits / 64), bits % 64)
}

pub proof fn value_splits(xs: [u64], at: Int) {
  require 0 <= at <= xs.size
  claim value(xs) == value(xs[..at]) + place(at) * value(xs[at..])
}

pub proof fn value_of_zeros(xs: [u64]) {
  require every limb in xs { limb == 0 }
  claim value(xs) == 0
}

pub proof fn value_of_join(low: [u64], high: [u64]) {
  claim value(low + high) == value(low) + place(low.size) * value(high)

  value_splits(low + high, low.size)
}

pub proof fn zeros_on_top(xs: [u64], at: Int) {
  require 0 <= at <= xs.size, every i in at..xs.size { xs[i] == 0 }
  claim value(xs) == value(xs[..at])
}

// Changing only the limbs in from..to changes the whole by as much as it does them, at their place.
pub proof fn part_changes(before: [u64], after: [u64], from: Int, to: Int) {
  require 0 <= from <= to <= before.size, after.size == before.size
  require after[..from] == before[..from], after[to..] == before[to..]
  claim value(after) - value(before)
    == place(from) * (value(after[from..to]) - value(before[from..to]))

  value_splits(before[..to], from)
  value_splits(after[..to], from)
}

pub proof fn limb_changes(before: [u64], after: [u64], at: Int) {
  require 0 <= at < before.size, after.size == before.size
  require after[..at] == before[..at], after[at + 1..] == before[at + 1..]
  claim value(after) - value(before) == place(at) * (after[at] - before[at])
}

pub spec fn is_trimmed(xs: [u64]) -> Bool { xs.size == 0 or xs[xs.size - 1] != 0 }

pub proof fn top_limb_counts(xs: [u64]) {
  require is_trimmed(xs)
  claim if xs.size > 0 { value(xs) >= place(xs.size - 1) }
}

// Two numbers of one size are in the order of the highest limbs in which they differ.
pub proof fn top_difference_decides(a: [u64], b: [u64], at: Int) {
  require a.size == b.size, 0 <= at < a.size, a[at] < b[at], a[at + 1..] == b[at + 1..]
  claim value(a) < value(b)
}

pub proof fn bit_width_is_length(n: u64) {
  claim n < pow2(n.bit_width()) and (n == 0 or pow2(n.bit_width() - 1) <= n)

  pow2_is_shift(n.bit_width())
}

pub proof fn top_limb_gives_length(xs: [u64]) {
  require xs.size > 0, is_trimmed(xs)

  spec length = 64 * (xs.size - 1) + xs[xs.size - 1].bit_width()
  claim pow2(length - 1) <= value(xs) < pow2(length)

  (below, top) = (xs.size - 1, xs[xs.size - 1])
  bit_width_is_length(top)
  place_in_bits(below)
  pow2_of_sum(64 * below, top.bit_width())
}

// A number's limbs are those below `at`, the one there, and those above it. Any may be missing.
pub proof fn value_around(xs: [u64], at: Int) {
  require at >= 0
  claim 0 <= value(xs) - place(at) * value_from(xs, at) < place(at)
  claim value_from(xs, at) == (xs.get(at) else 0) + (1 << 64) * value_from(xs, at + 1)

  if at < xs.size {
    value_splits(xs, at)
    value_splits(xs[at..], 1)
  }
}

pub spec fn value_from(xs: [u64], at: Int) -> Int {
  require at >= 0

  value(xs[min(at, xs.size)..])
}

pub proof fn product_fits(a: [u64], b: [u64]) {
  claim 0 <= value(a) * value(b) < place(a.size + b.size)

  place_of_sum(a.size, b.size)
}

pub proof fn low_limbs_are_remainder(xs: [u64], count: Int) {
  require count >= 0
  claim value(xs[..min(count, xs.size)]) == value(xs) % place(count)
  claim value(xs) == value(xs[..min(count, xs.size)]) + place(count) * value_from(xs, count)

  if count <= xs.size { value_splits(xs, count) } else { place_grows(xs.size, count) }
}
