// Multiplies slices of limbs, by whichever method suits their sizes. A product has exactly as many
// limbs as its factors do together.
import ./checksum
import ./fourier { Residue, group_limbs }
import ./limbs

// Costs are counted in products of two limbs. This is the cost of transforming one group.
const group_cost = 420

// With a factor that's shorter than this, long multiplication is always the fastest.
const min_transformed_size = 8

type Method = long | whole(group_count: Size) | in_chunks(group_count: Size) | by_halves

pub fn product(a: [u64], b: [u64]) -> List<u64> {
  if a.size < b.size { return product(b, a) }
  if b.size >= min_transformed_size and (a[0] == 0 or b[0] == 0) { return without_low_zeros(a, b) }
  match method_for(a.size, b.size) {
    :long => long_product(a, b, a.size + b.size)
    :whole(count) => match fourier.product(a, b, count) {
      some(residue) => checked(unwrapped(residue, a, b), a, b)
      none => by_halves(a, b)
    }
    :in_chunks(count) => match fourier.product_in_chunks(a, b, count) {
      some(found) => checked(found, a, b)
      none => by_halves(a, b)
    }
    :by_halves => by_halves(a, b)
  }
}

pub fn square(a: [u64]) -> List<u64> {
  if method_for(a.size, a.size) is :whole(count)
      and a[0] != 0
      and fourier.square(a, count) is some(residue) {
    found = unwrapped(residue, a, a)
    if not checksum.is_square(found, a) { panic("a transform's square is exact") }
    return found
  }

  product(a, a)
}

// The transform's error bound isn't proved, so its products aren't trusted.
fn checked(take found: List<u64>, a: [u64], b: [u64]) -> List<u64> {
  if not checksum.is_product(found, a, b) { panic("a transform's product is exact") }
  found
}

fn method_for(longer: Size, shorter: Size) -> Method {
  if shorter < min_transformed_size or (longer < 256 and longer * shorter < 3 * group_cost) {
    return :long
  }

  var best = Method.by_halves, least = Int.max_value()
  for count in fourier.group_counts {
    room = count * group_limbs
    if room <= 3 * shorter / 2 { continue }

    // A product that's a little too long for a transform wraps around, and can be unwrapped.
    excess = max(longer + shorter + 1 - room, 0)
    (method, cost): (Method, Int) = if longer < room and excess <= room / 4 {
      (
        :whole(count),
        3 * transform_cost(count) + min(excess * excess / 2, 24 * excess + 3 * group_cost),
      )
    } else if room > 2 * shorter {
      (
        :in_chunks(count),
        (2 * longer.ceil_div(room - shorter - 1) + 1) * transform_cost(count) + longer,
      )
    } else {
      continue
    }

    if cost < least { (best, least) = (method, cost) }
    if excess == 0 { break }
  }

  best
}

fn transform_cost(group_count: Size) -> Int {
  group_cost * group_count * (9 + u64(group_count).bit_width()) / 10
}

// Returns this many of the product's lowest limbs.
fn long_product(a: [u64], b: [u64], size: Size) -> List<u64> {
  var out = List.filled(size, u64(0))
  limbs.long_multiplication(edit out, a, b)
  out
}

// A short number at a long precision is mostly zeros.
fn without_low_zeros(a: [u64], b: [u64]) -> List<u64> {
  a_zeros = a.find_where(limb => limb != 0) else a.size
  b_zeros = b.find_where(limb => limb != 0) else b.size
  var out = List.filled(a.size + b.size, u64(0))
  out[a_zeros + b_zeros..].copy_from(product(a[a_zeros..], b[b_zeros..]))
  out
}

// Recovers a * b from its residue. They differ by a multiple of 2^(64 * room) + 1, and the lowest
// limbs of the product say which multiple.
fn unwrapped(take residue: Residue, a: [u64], b: [u64]) -> List<u64> {
  var out = take residue.limbs
  (room, size) = (out.size, a.size + b.size)
  if size >= room {
    excess = size + 1 - room
    var multiple = lowest_limbs(a, b, excess)
    _ = limbs.subtract_from(edit multiple, out[..excess])

    // The carry and the multiple are signed, and all of this wraps at the product's top.
    out.push(u64.wrap(residue.carry))
    out.grow_to(size + 1, u64.wrap(residue.carry >> 63))
    _ = limbs.add_into(edit out, multiple)
    _ = limbs.add_into(edit out[room..], multiple)
    _ = limbs.subtract_from(edit out[excess..], [multiple[excess - 1] >> 63])
  }

  out.truncate(size)
  out
}

fn lowest_limbs(a: [u64], b: [u64], size: Size) -> List<u64> {
  if size * size / 2 < 3 * group_cost { return long_product(a, b, size) }
  var out = product(a.first_items(size), b.first_items(size))
  out.truncate(size)
  out
}

// This is for factors that are too long to transform.
fn by_halves(a: [u64], b: [u64]) -> List<u64> {
  require b.size <= a.size

  // Every partial sum below is at most the whole product, so nothing is carried or borrowed out.
  half = a.size.ceil_div(2)
  var out = List.filled(a.size + b.size, u64(0))
  if b.size <= half {
    out[..half + b.size].copy_from(product(a[..half], b))
    _ = limbs.add_into(edit out[half..], product(a[half..], b))
    return out
  }

  // Karatsuba's method gets both cross terms from one product of sums.
  out[..2 * half].copy_from(product(a[..half], b[..half]))
  out[2 * half..].copy_from(product(a[half..], b[half..]))
  var cross = product(limbs.sum(a[..half], a[half..]), limbs.sum(b[..half], b[half..]))
  _ = limbs.subtract_from(edit cross, out[..2 * half])
  _ = limbs.subtract_from(edit cross, out[2 * half..])
  _ = limbs.add_into(edit out[half..], limbs.trimmed(cross))
  out
}
