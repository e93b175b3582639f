// Multiplies slices of limbs, by whichever method suits their sizes. A product has exactly as many
// limbs as its factors do together.
part proofs/products

import ./checksum
import ./fourier { Residue, group_limbs }
import ./limbs
import ./meaning { place, value }

// Costs are counted in products of two limbs. This is the cost of transforming one group.
const group_cost = 420

// With a factor that's shorter than this, long multiplication is always the fastest.
const min_transformed_size = 8

type Method = long | whole(group_count: Size) | in_chunks(group_count: Size) | by_halves

// The one thing that the proofs assume: whenever the transform gives an answer, it's right. Every
// claim that rests on a long product says so, by starting with `if transform_is_exact()`.
pub spec fn transform_is_exact() -> Bool {
  opaque

  every a: List<u64> {
    every b: List<u64> {
      every count: Size { transform_is_exact_for(a, b, count) }
    }
  }
}

spec fn transform_is_exact_for(a: [u64], b: [u64], count: Size) -> Bool {
  (if fourier.product(a, b, count) returns some(residue) { is_residue_of(residue, a, b) })
    and (if fourier.square(a, count) returns some(residue) { is_residue_of(residue, a, a) })
    and (if fourier.product_in_chunks(a, b, count) returns some(out) { is_product(out, a, b) })
}

spec fn is_residue_of(residue: Residue, a: [u64], b: [u64]) -> Bool {
  room = residue.limbs.size
  missing = value(a) * value(b) - value(residue.limbs) - residue.carry * place(room)
  missing % (place(room) + 1) == 0
    and -(1 << 62) < residue.carry < 1 << 62
    and if a.size + b.size < room { value(residue.limbs) == value(a) * value(b) }
}

spec fn is_product(out: [u64], a: [u64], b: [u64]) -> Bool {
  out.size == a.size + b.size and value(out) == value(a) * value(b)
}

pub fn product(a: [u64], b: [u64]) -> List<u64> {
  claim if transform_is_exact() { is_product(result, a, b) }

  proof meaning.product_fits(a, b)
  if a.size < b.size { return product(b, a) }
  if b.size >= min_transformed_size and (a[0] == 0 or b[0] == 0) { return without_low_zeros(a, b) }
  match method_for(a.size, b.size) {
    :long => long_product(a, b, a.size + b.size)
    method => by_transform(a, b, method) else by_halves(a, b)
  }
}

pub fn square(a: [u64]) -> List<u64> {
  claim if transform_is_exact() { is_product(result, a, a) }

  if method_for(a.size, a.size) is :whole(count)
      and a[0] != 0
      and square_by_transform(a, count) is some(found) {
    return found
  }

  product(a, a)
}

// The transform's error bound isn't proved, so nothing that it gives is used until it's checked.
fn by_transform(a: [u64], b: [u64], method: Method) -> List<u64>? {
  claim if result is some(found) { checksum.is_product(found, a, b) }
  claim if transform_is_exact() and result is some(found) { is_product(found, a, b) }

  found = match method {
    :whole(count) => unwrapped(try fourier.product(a, b, count), a, b)
    :in_chunks(count) => try fourier.product_in_chunks(a, b, count)
    :long | :by_halves => return none
  }

  if not checksum.is_product(found, a, b) { panic("a transform's product is exact") }
  found
}

fn square_by_transform(a: [u64], group_count: Size) -> List<u64>? {
  claim if result is some(found) { checksum.is_square(found, a) }
  claim if transform_is_exact() and result is some(found) { is_product(found, a, a) }

  found = unwrapped(try fourier.square(a, group_count), a, a)
  if not checksum.is_square(found, a) { panic("a transform's square is exact") }
  found
}

fn method_for(longer: Size, shorter: Size) -> Method {
  if shorter < min_transformed_size or (longer < 256 and longer * shorter < 3 * group_cost) {
    return :long
  }

  var best = Method.by_halves, least = Int.max_value()
  for count in fourier.group_counts {
    room = count * group_limbs
    if room <= 3 * shorter / 2 { continue }

    // A product that's a little too long for a transform wraps around, and can be unwrapped.
    excess = max(longer + shorter + 1 - room, 0)
    (method, cost): (Method, Int) = if longer < room and excess <= room / 4 {
      (
        :whole(count),
        3 * transform_cost(count) + min(excess * excess / 2, 24 * excess + 3 * group_cost),
      )
    } else if room > 2 * shorter {
      (
        :in_chunks(count),
        (2 * longer.ceil_div(room - shorter - 1) + 1) * transform_cost(count) + longer,
      )
    } else {
      continue
    }

    if cost < least { (best, least) = (method, cost) }
    if excess == 0 { break }
  }

  best
}

fn transform_cost(group_count: Size) -> Int {
  group_cost * group_count * (9 + u64(group_count).bit_width()) / 10
}

fn long_product(a: [u64], b: [u64], size: Size) -> List<u64> {
  claim result.size == size and value(result) == value(a) * value(b) % place(size)

  var out = List.filled(size, u64(0))
  limbs.long_multiplication(edit out, a, b)
  out
}

// A short number at a long precision is mostly zeros.
fn without_low_zeros(a: [u64], b: [u64]) -> List<u64> {
  claim if transform_is_exact() { is_product(result, a, b) }

  a_zeros = a.find_where(limb => limb != 0) else a.size
  b_zeros = b.find_where(limb => limb != 0) else b.size
  var out = List.filled(a.size + b.size, u64(0))
  out[a_zeros + b_zeros..].copy_from(product(a[a_zeros..], b[b_zeros..]))
  proof {
    low_zeros_scale(a, a_zeros)
    low_zeros_scale(b, b_zeros)
    low_zeros_scale(out, a_zeros + b_zeros)
    meaning.place_of_sum(a_zeros, b_zeros)
  }

  out
}

// Recovers a * b from its residue. They differ by a multiple of 2^(64 * room) + 1, and the lowest
// limbs of the product say which multiple.
fn unwrapped(take residue: Residue, a: [u64], b: [u64]) -> List<u64> {
  claim if transform_is_exact() and is_residue_of(residue, a, b) { is_product(result, a, b) }

  (room, size, carry) = (residue.limbs.size, a.size + b.size, residue.carry)
  spec is_right = transform_is_exact() and is_residue_of(residue, a, b)
  var out = take residue.limbs
  proof meaning.product_fits(a, b)
  if size >= room {
    excess = size + 1 - room
    var multiple = lowest_limbs(a, b, excess)
    spec (start, lowest) = (out, multiple)
    _borrow = limbs.subtract_from(edit multiple, out[..excess])

    // The carry and the multiple are signed, and all of this wraps at the product's top.
    out.push(u64.wrap(carry))
    out.grow_to(size + 1, u64.wrap(carry >> 63))
    spec extended = out
    _first = limbs.add_into(edit out, multiple)
    spec once = out
    _second = limbs.add_into(edit out[room..], multiple)
    spec twice = out
    _third = limbs.subtract_from(edit out[excess..], [multiple[excess - 1] >> 63])
    proof if is_right {
      (whole, sign) = (value(a) * value(b), Int(multiple[excess - 1] >> 63))
      missing = whole - value(start) - carry * place(room)
      times = missing / (place(room) + 1)
      multiple_is_short(whole, start, carry, times, excess)
      multiple_is_found(whole, start, carry, times, lowest, multiple, _borrow)
      sign_is_extended(extended, room, carry)
      top_changes(once, twice, room)
      top_changes(twice, out, excess)
      prove value(twice) == value(once) + place(room) * value(multiple) - _second * place(size + 1)
      prove value(out[excess..]) == value(twice[excess..]) - sign + _third * place(room)
      meaning.place_of_sum(room, excess)
      prove value(extended) == value(start) + carry * place(room) + Int(carry < 0) * place(size + 1)
      prove times * place(room) == value(multiple) * place(room) - sign * place(size + 1)

      // The carries and the signs cancel, since both sides are below the new top.
      wraps = Int(carry < 0) + sign + _third - _first - _second
      prove value(out) == whole + wraps * place(size + 1)
      meaning.place_grows(size, size + 1)
      prove value(out) == whole
    }
  }

  proof meaning.low_limbs_are_remainder(out, size)
  out.truncate(size)
  out
}

fn lowest_limbs(a: [u64], b: [u64], size: Size) -> List<u64> {
  claim if transform_is_exact() { value(result) == value(a) * value(b) % place(size) }
  claim if transform_is_exact() and size <= a.size + b.size { result.size == size }

  if size * size / 2 < 3 * group_cost { return long_product(a, b, size) }
  var out = product(a.first_items(size), b.first_items(size))
  proof {
    meaning.low_limbs_are_remainder(out, size)
    only_low_limbs_matter(a, b, size)
  }

  out.truncate(size)
  out
}

// This is for factors that are too long to transform.
fn by_halves(a: [u64], b: [u64]) -> List<u64> {
  require b.size <= a.size
  claim if transform_is_exact() { is_product(result, a, b) }

  // Every partial sum below is at most the whole product, so nothing is carried or borrowed out.
  half = a.size.ceil_div(2)
  var out = List.filled(a.size + b.size, u64(0))
  proof {
    meaning.product_fits(a, b)
    meaning.value_splits(a, half)
  }

  if b.size <= half {
    out[..half + b.size].copy_from(product(a[..half], b))
    proof meaning.zeros_on_top(out, half + b.size)
    add_at(edit out, half, product(a[half..], b))
    return out
  }

  // Karatsuba's method gets both cross terms from one product of sums.
  out[..2 * half].copy_from(product(a[..half], b[..half]))
  out[2 * half..].copy_from(product(a[half..], b[half..]))
  var cross = product(limbs.sum(a[..half], a[half..]), limbs.sum(b[..half], b[half..]))
  _ = limbs.subtract_from(edit cross, out[..2 * half])
  _ = limbs.subtract_from(edit cross, out[2 * half..])
  proof if transform_is_exact() {
    (low_a, high_a) = (value(a[..half]), value(a[half..]))
    (low_b, high_b) = (value(b[..half]), value(b[half..]))
    mul_nonnegative(low_a, high_b)
    mul_nonnegative(high_a, low_b)
    prove value(cross) == low_a * high_b + high_a * low_b
    meaning.value_splits(b, half)
    meaning.value_splits(out, 2 * half)
    meaning.place_of_sum(half, half)
    prove value(out) + place(half) * value(cross) == value(a) * value(b)
  }

  add_at(edit out, half, limbs.trimmed(cross))
  out
}

fn add_at(edit total: [u64], at: Size, addend: [u64]) {
  spec sum = value(old total) + place(at) * value(addend)
  claim if sum < place(total.size) { value(total) == sum }

  _ = limbs.add_into(edit total[at..], addend)
  proof top_changes(old total, total, at)
}
