// The inner loops of big arithmetic. A number here is a slice of 64-bit limbs, with the least
// significant first, and may have zeros at its top.
part proofs/limbs

import ./meaning { is_quotient, is_trimmed, place, signed, value }

// Returns the sum and the carry out of it. A carry is 0 or 1.
inline fn add_with_carry(a: u64, b: u64, carry: u64) -> (u64, u64) {
  claim if carry <= 1 {
    result.1 <= 1 and result.0 + (result.1 << 64) == a + b + carry
  }

  partial = a +% b
  sum = partial +% carry
  (sum, u64(partial < a) | u64(sum < partial))
}

// Returns the difference and the borrow out of it. A borrow is 0 or 1.
inline fn subtract_with_borrow(a: u64, b: u64, borrow: u64) -> (u64, u64) {
  claim if borrow <= 1 {
    result.1 <= 1 and result.0 - (result.1 << 64) == a - b - borrow
  }

  partial = a -% b
  (partial -% borrow, u64(a < b) | u64(partial < borrow))
}

// Returns the low and high limbs of a * b + c, which always fits in two.
inline fn multiply_add(a: u64, b: u64, c: u64) -> (u64, u64) {
  claim result.0 + (result.1 << 64) == a * b + c

  low = (a *% b) +% c
  (low, a.mul_high(b) +% u64(low < c))
}

// Returns `xs` without the zeros at its top.
pub fn trimmed(xs: [u64]) -> [u64] {
  claim result.is_prefix_of(xs) and is_trimmed(result) and value(result) == value(xs)

  var size = xs.size
  while size > 0 and xs[size - 1] == 0 { size -= 1 }

  xs[..size]
}

// Returns -1, 0 or 1.
pub fn compare(a: [u64], b: [u64]) -> Int {
  proved require is_trimmed(a), is_trimmed(b)
  claim (result < 0) == (value(a) < value(b)) and (result > 0) == (value(a) > value(b))

  proof {
    if a.size < b.size { meaning.place_grows(a.size, b.size - 1) }
    if b.size < a.size { meaning.place_grows(b.size, a.size - 1) }
  }

  if a.size != b.size { return (a.size - b.size).sign() }
  for i in reverse 0..a.size {
    if a[i] != b[i] {
      proof if a[i] < b[i] {
        meaning.top_difference_decides(a, b, i)
      } else {
        meaning.top_difference_decides(b, a, i)
      }

      return if a[i] < b[i] { -1 } else { 1 }
    }
  }

  0
}

// Returns the carry out of the top of `sum`.
pub fn add_into(edit sum: [u64], addend: [u64]) -> u64 {
  require addend.size <= sum.size
  claim result <= 1 and value(sum) + result * place(sum.size) == value(old sum) + value(addend)

  var carry: u64 = 0
  for i, limb in addend {
    invariant value(sum[..i]) + carry * place(i) == value((old sum)[..i]) + value(addend[..i])

    (sum[i], carry) = add_with_carry(sum[i], limb, carry)
  }

  for i in addend.size..sum.size {
    invariant carry <= 1 and value(sum) + carry * place(i) == value(old sum) + value(addend)

    if carry == 0 { break }
    spec before = sum
    (sum[i], carry) = add_with_carry(sum[i], 0, carry)
    proof meaning.limb_changes(before, sum, i)
  }

  carry
}

// Returns the borrow out of the top of `rest`.
pub fn subtract_from(edit rest: [u64], amount: [u64]) -> u64 {
  require amount.size <= rest.size
  claim result <= 1 and value(rest) - result * place(rest.size) == value(old rest) - value(amount)

  var borrow: u64 = 0
  for i, limb in amount {
    invariant value(rest[..i]) - borrow * place(i) == value((old rest)[..i]) - value(amount[..i])

    (rest[i], borrow) = subtract_with_borrow(rest[i], limb, borrow)
  }

  for i in amount.size..rest.size {
    invariant borrow <= 1 and value(rest) - borrow * place(i) == value(old rest) - value(amount)

    if borrow == 0 { break }
    spec before = rest
    (rest[i], borrow) = subtract_with_borrow(rest[i], 0, borrow)
    proof meaning.limb_changes(before, rest, i)
  }

  borrow
}

// Subtracts a number that isn't zero from 2^(64 * xs.size).
pub fn negate(edit xs: [u64]) {
  claim if value(old xs) > 0 { value(xs) == place(xs.size) - value(old xs) }

  for i, edit limb in xs {
    invariant xs[i..] == (old xs)[i..] and value(xs[..i]) == place(i) - 1 - value((old xs)[..i])

    limb = ~limb
  }

  _ = add_into(edit xs, [1])
}

// Returns a + b, which may have a zero at its top.
pub fn sum(a: [u64], b: [u64]) -> List<u64> {
  claim value(result) == value(a) + value(b)

  if a.size < b.size { return sum(b, a) }
  var total = List<u64>()
  total.reserve(a.size + 1)
  total.extend(a)
  carry = add_into(edit total, b)
  total.push(carry)
  total
}

// Returns the limb that's carried out.
pub fn multiply_by_limb(edit xs: [u64], factor: u64) -> u64 {
  claim value(xs) + result * place(xs.size) == value(old xs) * factor

  var carry: u64 = 0
  for i, edit limb in xs {
    invariant value(xs[..i]) + carry * place(i) == value((old xs)[..i]) * factor

    (limb, carry) = multiply_add(limb, factor, carry)
  }

  carry
}

// Two steps of Horner's rule in one pass. The result has to fit, and not be negative.
pub fn horner_step(
  edit total: [u64],
  factor: u64,
  a: [u64],
  a_factor: u64,
  b: [u64],
  is_subtracted: Bool,
) {
  require a.size == b.size, a.size < total.size, factor < 1 << 62, a_factor < 1 << 62
  claim value(total)
    == value(old total) * factor + value(a) * a_factor + signed(is_subtracted, value(b))

  // To subtract b, this adds its complement and one, and then takes one from above its top.
  flip = if is_subtracted { u64.max_value() } else { 0 }
  var carry = u64(is_subtracted)
  for i in 0..a.size {
    invariant total[i..] == (old total)[i..]
    invariant value(total[..i]) + (carry - Int(is_subtracted)) * place(i)
      == value((old total)[..i]) * factor
        + value(a[..i]) * a_factor
        + signed(is_subtracted, value(b[..i]))

    spec (before, carried) = (total, carry)
    (low, high) = multiply_add(a[i], a_factor, b[i] ^ flip)
    (sum, higher) = multiply_add(total[i], factor, low)
    total[i] = sum +% carry
    carry = high +% higher +% u64(total[i] < sum)
    prove total[i] + (carry << 64)
        == before[i] * factor + a[i] * a_factor + (b[i] ^ flip) + carried by {
      short_product_fits(a[i], a_factor)
    }

    prove b[i] ^ flip == if is_subtracted { u64.max_value() - b[i] } else { b[i] }
  }

  for i in a.size..total.size {
    invariant total[i..] == (old total)[i..]
    invariant value(total[..i]) + carry * place(i) - Int(is_subtracted) * place(a.size)
      == value((old total)[..i]) * factor + value(a) * a_factor + signed(is_subtracted, value(b))

    (total[i], carry) = multiply_add(total[i], factor, carry)
  }

  spec before = total
  borrow = subtract_from(edit total[a.size..], [u64(is_subtracted)])
  proof meaning.part_changes(before, total, a.size, total.size)
  if carry != 0 or borrow != 0 { panic("a step of Horner's rule fits") }
}

// Updates both numbers in one pass, and returns the limbs that are carried out of them. The total
// mustn't become negative.
pub fn combine(
  edit total: [u64],
  factor: u64,
  is_subtracted: Bool,
  edit base: [u64],
  base_factor: u64,
  scale: u64,
) -> (u64, u64) {
  require total.size == base.size, factor < 1 << 63, base_factor < 1 << 63
  claim value(total) + result.0 * place(total.size)
    == value(old base) * base_factor + signed(is_subtracted, value(old total) * factor)
  claim value(base) + result.1 * place(base.size) == value(old base) * scale

  // To subtract, this uses the complement plus one, and then takes the factor from above the top.
  (flip, lent) = if is_subtracted { (u64.max_value(), factor) } else { (u64(0), u64(0)) }
  var carry = lent, base_carry: u64 = 0
  for i in 0..total.size {
    invariant total[i..] == (old total)[i..] and base[i..] == (old base)[i..]
    invariant value(base[..i]) + base_carry * place(i) == value((old base)[..i]) * scale
    invariant value(total[..i]) + (carry - lent) * place(i)
      == value((old base)[..i]) * base_factor
        + signed(is_subtracted, value((old total)[..i]) * factor)

    spec (flipped, carried) = (total[i] ^ flip, carry)
    prove flipped == if is_subtracted { u64.max_value() - total[i] } else { total[i] }
    (low, high) = multiply_add(base[i], base_factor, 0)
    (sum, higher) = multiply_add(total[i] ^ flip, factor, low)
    total[i] = sum +% carry
    carry = high +% higher +% u64(total[i] < sum)
    prove total[i] + (carry << 64) == base[i] * base_factor + flipped * factor + carried by {
      short_product_fits(base[i], base_factor)
      short_product_fits(flipped, factor)
    }

    (base[i], base_carry) = multiply_add(base[i], scale, base_carry)
  }

  (carry - lent, base_carry)
}

// Adds xs * factor to `total`, and returns the limb that's carried out.
fn add_multiple(edit total: [u64], xs: [u64], factor: u64) -> u64 {
  require total.size == xs.size
  claim value(total) + result * place(xs.size) == value(old total) + value(xs) * factor

  var carry: u64 = 0
  for i, limb in xs {
    invariant value(total[..i]) + carry * place(i)
      == value((old total)[..i]) + value(xs[..i]) * factor

    spec (before, carried) = (total, carry)
    (low, high) = multiply_add(limb, factor, total[i])
    total[i] = low +% carry
    carry = high +% u64(total[i] < low)
    prove total[i] + (carry << 64) == limb * factor + before[i] + carried
  }

  carry
}

// Writes as much of a * b as fits in `out`.
pub fn long_multiplication(edit out: [u64], a: [u64], b: [u64]) {
  proved require every limb in out { limb == 0 }
  claim value(out) == value(a) * value(b) % place(out.size)

  // This is what has gone past the top.
  spec var lost = 0
  proof meaning.value_of_zeros(out)
  for i, limb in b.first_items(out.size) {
    invariant value(out) + lost * place(out.size) == value(a) * value(b[..i])
    invariant every j in i + a.size..out.size { out[j] == 0 }

    end = min(i + a.size, out.size)
    spec before = out
    carry = add_multiple(edit out[i..end], a[..end - i], limb)
    spec added = out
    proof {
      meaning.part_changes(before, added, i, end)
      meaning.place_of_sum(i, end - i)
      prove value(added) + carry * place(end)
        == value(before) + place(i) * value(a[..end - i]) * limb
      prove value(b[..i + 1]) == value(b[..i]) + limb * place(i)
    }

    if end < out.size {
      out[end] = carry
      proof meaning.limb_changes(added, out, end)
    } else {
      spec lost += carry + value(a[end - i..]) * limb
      proof meaning.value_splits(a, end - i)
    }
  }
}

// Subtracts xs * factor from `rest`, and returns the limb that's borrowed.
fn subtract_multiple(edit rest: [u64], xs: [u64], factor: u64) -> u64 {
  require rest.size == xs.size
  claim value(rest) - result * place(xs.size) == value(old rest) - value(xs) * factor

  var borrow: u64 = 0
  for i, limb in xs {
    invariant rest[i..] == (old rest)[i..]
    invariant value(rest[..i]) - borrow * place(i)
      == value((old rest)[..i]) - value(xs[..i]) * factor

    spec (before, borrowed) = (rest, borrow)
    (low, high) = multiply_add(limb, factor, borrow)
    borrow = high +% u64(rest[i] < low)
    rest[i] = rest[i] -% low
    prove rest[i] - (borrow << 64) == before[i] - limb * factor - borrowed
  }

  borrow
}

// Returns the remainder.
pub fn divide_by_limb(edit xs: [u64], divisor: u64) -> u64 {
  require divisor > 0
  claim result < divisor and value(xs) * divisor + result == value(old xs)

  var rest: u64 = 0
  for i in reverse 0..xs.size {
    invariant value(xs[i..]) * divisor + rest == value((old xs)[i..])

    (xs[i], rest) = rest.div_wide(xs[i], divisor)
    proof {
      meaning.value_splits(xs[i..], 1)
      meaning.value_splits((old xs)[i..], 1)
    }
  }

  rest
}

// Returns the quotient and the remainder, by Knuth's algorithm D.
pub fn long_division(dividend: [u64], divisor: [u64]) -> (List<u64>, List<u64>) {
  require divisor.size > 0
  proved require is_trimmed(divisor)
  claim value(result.0) * value(divisor) + value(result.1) == value(dividend)
  claim value(result.1) < value(divisor)

  if dividend.size < divisor.size {
    proof meaning.place_grows(dividend.size, divisor.size - 1)
    return ([], copy dividend)
  }

  if divisor.size == 1 {
    var quotient = copy dividend
    rest = divide_by_limb(edit quotient, divisor[0])
    return (quotient, [rest])
  }

  // Once the divisor's top bit is set, each estimate is at most 2 too high, and never too low.
  size = divisor.size
  shift = divisor[size - 1].leading_zeros()
  padded = shifted_left(divisor, shift)
  scaled = padded[..size]
  var rest = shifted_left(dividend, shift)
  var quotient = List.filled(rest.size - size, u64(0))
  proof {
    scaling_fits(divisor, padded, shift)
    first_rest_is_small(dividend, divisor, rest, shift)
  }

  for at in reverse 0..quotient.size {
    invariant value(rest[at..at + size]) < value(scaled)
    invariant value(rest[..at + size]) + place(at) * value(quotient[at..]) * value(scaled)
      == value(dividend) * pow2(shift)

    spec (before, found) = (rest, quotient)
    quotient[at] = divide_once(edit rest[at..at + size + 1], scaled)
    proof {
      meaning.value_splits(before[..at + size + 1], at)
      meaning.value_splits(rest[..at + size], at)
      meaning.value_splits(quotient[at..], 1)
      prove rest[..at] == before[..at] and quotient[at + 1..] == found[at + 1..]
      prove value(rest[..at + size])
        == value(before[..at + size + 1]) - place(at) * quotient[at] * value(scaled)
      prove place(at) * value(quotient[at..])
        == place(at) * quotient[at] + place(at + 1) * value(found[at + 1..])
    }
  }

  remainder = shifted_right(rest[..size], shift)
  proof scaling_cancels(
    value(dividend),
    value(divisor),
    value(quotient),
    value(remainder),
    pow2(shift),
  )
  (quotient, remainder)
}

// Returns one limb of a quotient, and leaves the remainder.
inline fn divide_once(edit rest: [u64], divisor: [u64]) -> u64 {
  require divisor.size > 0, rest.size == divisor.size + 1
  proved require value(rest[1..]) < value(divisor)
  claim value(rest[..divisor.size]) == value(old rest) - result * value(divisor)
  claim value(rest[..divisor.size]) < value(divisor)

  size = divisor.size
  top = rest[size]
  var estimate = u64.max_value()
  if top < divisor[size - 1] { estimate = top.div_wide(rest[size - 1], divisor[size - 1]).0 }
  proof estimate_is_never_low(rest, divisor, estimate)

  // The top limb wraps while the estimate is too high, and comes back to zero when it's right.
  borrow = subtract_multiple(edit rest[..size], divisor, estimate)
  rest[size] = top -% borrow
  spec var wraps = Int(top < borrow)
  while rest[size] != 0 {
    invariant value(rest) - wraps * place(size + 1) == value(old rest) - estimate * value(divisor)
    invariant value(old rest) < (estimate + 1) * value(divisor)

    estimate -= 1
    _carry = add_into(edit rest, divisor)
    spec wraps -= _carry
  }

  proof top_limb_shows_sign(rest, divisor, estimate, wraps, value(old rest))
  estimate
}

pub fn shifted_left(xs: [u64], bits: Size) -> List<u64> {
  claim result.size == xs.size + bits / 64 + 1 and value(result) == value(xs) * pow2(bits)

  (whole, offset) = (bits / 64, bits % 64)
  var out = List.filled(xs.size + whole + 1, u64(0))
  if offset == 0 or xs.is_empty() {
    out[whole..whole + xs.size].copy_from(xs)
    prove value(out[whole..]) == value(xs) * pow2(offset) by { prove out[whole..] == xs + [0] }
  } else {
    out[whole] = xs[0] <<% offset
    shift_down(edit out[whole + 1..], xs, 64 - offset)
    prove value(out[whole..]) == value(xs) * pow2(offset) by {
      meaning.value_splits(out[whole..], 1)
      low_bits_move_up(xs[0], 64 - offset)
      pow2_of_sum(offset, 64 - offset)
    }
  }

  proof {
    meaning.value_splits(out, whole)
    meaning.value_of_zeros(out[..whole])
    meaning.place_and_offset(bits)
  }

  out
}

pub fn shifted_right(xs: [u64], bits: Size) -> List<u64> {
  claim is_quotient(value(result), value(xs), pow2(bits))

  (whole, offset) = (bits / 64, bits % 64)
  proof meaning.place_and_offset(bits)
  if whole >= xs.size {
    proof meaning.place_grows(xs.size, whole)
    return []
  }

  proof meaning.value_splits(xs, whole)
  if offset == 0 { return copy xs[whole..] }
  var out = List.filled(xs.size - whole, u64(0))
  shift_down(edit out, xs[whole..], offset)
  out
}

simd fn shift_down(edit out: [u64], xs: [u64], bits: Int) {
  require out.size == xs.size, xs.size >= 1, 0 < bits < 64
  claim value(out) * pow2(bits) + xs[0] % pow2(bits) == value(xs)

  for i in 0..xs.size - 1 {
    invariant value(out[..i]) * pow2(bits) + xs[0] % pow2(bits)
      == value(xs[..i]) + xs[i] % pow2(bits) * place(i)

    out[i] = (xs[i] >> bits) | (xs[i + 1] <<% (64 - bits))
    proof limbs_shift_down(xs[i], xs[i + 1], bits)
  }

  spec before = out
  out[xs.size - 1] = xs[xs.size - 1] >> bits
  prove out[..xs.size - 1] == before[..xs.size - 1]
  proof limbs_shift_down(xs[xs.size - 1], 0, bits)
}
