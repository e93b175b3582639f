// Multiplies long numbers by a fast Fourier transform in floating point. Each product comes with a
// bound on its rounding errors, and is only returned if that shows it to be exact.
//
// A number is a polynomial in x = 2^64, whose coefficients are limbs. With 2m of them, the product
// is taken modulo x^2m + 1, which is the same as taking it modulo x^m - i with the top m limbs as
// imaginary parts. Each limb is four signed 16-bit digits, which are transformed separately, and so
// lie in four planes.
import ./complex_lanes {
  Lanes, conjugate, minus, negated, plus, plus_multiple, plus_product, spread, times, times_i,
  transposed, zeros,
}
import ./limbs
import ./twiddles { Node }

// A transform has a whole number of groups, each with room for this many limbs.
pub const group_limbs = 128

// The numbers of groups that a transform can have. Few larger products would meet the error bound.
pub const group_counts = [1, 2, 3, 4, 6, 8, 12, 16, 24, 32, 48, 64, 96, 128, 192]

// A row is eight complex limbs, and a group is eight rows. Item 4r + p is plane p of row r.
const group_size = 32

// The sine of a third of a turn.
const sine_of_third = F64(0.75).sqrt()

// The floats from 2^52 to 2^53 are the whole numbers, and their low bits count up from zero.
const counting_floats = F64(1 << 52)
const counting_bits = counting_floats.bits()

// Adding this to each digit of a product makes them all positive. In all, it adds `carry_bias`
// above the product's top and takes it from the bottom.
const digit_bias = (1 << 48) - (1 << 32)
const carry_bias = 1 << 32

// A number that has been transformed. Its energy is the sum of the squares of its digits.
type Spectrum { groups: [Lanes], limb_count: Size, energy: F64 }

// What to do with some groups of zeros.
type Job =
  | square([u64])
  | transform(factor: [u64], others: [u64], chunk_size: Size)
  | multiply(Spectrum, [u64])

// Stands for limbs + carry * 2^(64 * limbs.size), which is the product modulo one more than that
// power. It's the product itself if the factors leave a limb of the transform to spare.
pub data Residue { limbs: List<u64>, carry: Int }

// These three return none if the rounding errors could be too large. Each factor, or each chunk of
// one, has to leave a limb of the transform to spare.
pub fn square(xs: [u64], group_count: Size) -> Residue? { run(:square(xs), group_count) }

pub fn product(a: [u64], b: [u64], group_count: Size) -> Residue? {
  run(:transform(b, a, a.size), group_count)
}

// Transforms the short factor only once, and returns the whole product.
pub fn product_in_chunks(long: [u64], short: [u64], group_count: Size) -> List<u64>? {
  chunk_size = group_count * group_limbs - short.size - 1
  var out = take (try run(:transform(short, long, chunk_size), group_count)).limbs
  out.truncate(long.size + short.size)
  out
}

fn Job.run_in(self, edit groups: [Lanes]) -> Residue? {
  match self {
    :square(xs) => residue(edit groups, xs, none)
    :multiply(spectrum, xs) => residue(edit groups, xs, spectrum)
    :transform(factor, others, chunk_size) => {
      energy = load(edit groups, factor)
      for_each_tree(edit groups, (edit part, _, nodes, n) => transform(edit part, nodes, n))
      spectrum = Spectrum { groups, limb_count: factor.size, energy }
      count = groups.size / group_size
      if others.size <= chunk_size { return run(:multiply(spectrum, others), count) }
      var total = List.filled(others.size + factor.size, u64(0))
      for at in 0..others.size by chunk_size {
        chunk = others[at..].first_items(chunk_size)
        part = try run(:multiply(spectrum, chunk), count)
        _ = limbs.add_into(edit total[at..], part.limbs[..chunk.size + factor.size])
      }

      Residue { limbs: total, carry: 0 }
    }
  }
}

// Multiplies by the factor, or squares if there's none. `groups` has to start as zeros.
fn residue(edit groups: [Lanes], xs: [u64], factor: Spectrum?) -> Residue? {
  energy = load(edit groups, xs)
  if not is_exact(energy, factor?.energy else energy) { return none }
  for_each_tree(edit groups, (edit part, at, nodes, n) => {
    convolve(edit part, if factor is some(f) { f.groups[at..at + part.size] } else { [] }, nodes, n)
  })

  if groups.size % 3 == 0 { join_three(edit groups) }

  // A product that wraps around gets room to be unwrapped.
  var out = List<u64>()
  out.reserve_exact(max(4 * groups.size, xs.size + (factor?.limb_count else xs.size) + 1))
  out.grow_to(4 * groups.size, 0)
  half = out.size / 2
  middle = store(edit out[..half], groups, carry_bias, lanes => lanes.real)
  top = store(edit out[half..], groups, middle, lanes => lanes.imaginary)
  Residue { limbs: out, carry: Int(top) - carry_bias }
}

// Gives a job this many groups of zeros. They're on the stack, which unlike the heap is aligned for
// vectors, and has the same pages serve every size.
fn run(job: Job, count: Size) -> Residue? {
  match count {
    1 => on_stack<32>(job)
    2 => on_stack<64>(job)
    3 => on_stack<96>(job)
    4 => on_stack<128>(job)
    6 => on_stack<192>(job)
    8 => on_stack<256>(job)
    12 => on_stack<384>(job)
    16 => on_stack<512>(job)
    24 => on_stack<768>(job)
    32 => on_stack<1024>(job)
    48 => on_stack<1536>(job)
    64 => on_stack<2048>(job)
    96 => on_stack<3072>(job)
    128 => on_stack<4096>(job)
    192 => on_stack<6144>(job)
    else => panic("the count is one of `group_counts`")
  }
}

// As a `simd fn`, this isn't inlined, or every size would need the largest one's stack.
simd fn on_stack<n>(job: Job) -> Residue? {
  var groups = [zeros; n]
  job.run_in(edit groups)
}

// Says whether each digit of a product is sure to be within 1/2 of the truth.
//
// By Percival's argument (Mathematics of Computation 72, 2003), a digit's error is at most the
// product of the factors' Euclidean norms, times the sum of the relative errors of all the steps.
// In units of 2^-53, each of the three transforms costs under 4 for each of at most 12 levels of
// butterflies, and under 12 for one more level or a split in three. Multiplying the spectra and
// scaling the result cost under 20. That's 200, and the rest covers the terms of second order.
fn is_exact(energy: F64, other_energy: F64) -> Bool {
  (energy * other_energy).sqrt() * error_factor < F64(1 << 52)
}

const error_factor = 208.0

// Splits the groups in three if their number isn't a power of two. Then calls `work` with each
// part, its position, its tree's nodes and its own node's number.
inline fn for_each_tree(edit groups: [Lanes], work: fn(edit [Lanes], Size, [Node], Size)) {
  if groups.size % 3 != 0 { return work(edit groups, 0, twiddles.powers_of_two, 1) }
  third = groups.size / 3
  split_in_three(edit groups)
  for k in 0..3 {
    work(edit groups[k * third..(k + 1) * third], k * third, twiddles.triples, 3 + k)
  }
}

fn transform(edit groups: [Lanes], nodes: [Node], n: Size) {
  if groups.size == group_size { return transform_group(edit groups, nodes[n]) }
  count = split(edit groups, nodes[n])
  size = groups.size / count
  for k in 0..count {
    transform(edit groups[k * size..(k + 1) * size], nodes, count * n + k)
  }
}

// Transforms the groups, multiplies them by a spectrum, and transforms them back, finishing each
// part while it's in the cache. With an empty spectrum, it squares them.
fn convolve(edit groups: [Lanes], spectrum: [Lanes], nodes: [Node], n: Size) {
  if groups.size == group_size {
    transform_group(edit groups, nodes[n])
    if spectrum.is_empty() {
      square_group(edit groups, nodes[n])
    } else {
      multiply_group(edit groups, spectrum, nodes[n])
    }

    return restore_group(edit groups, nodes[n])
  }

  count = split(edit groups, nodes[n])
  (size, other_size) = (groups.size / count, spectrum.size / count)
  for k in 0..count {
    other = spectrum[k * other_size..(k + 1) * other_size]
    convolve(edit groups[k * size..(k + 1) * size], other, nodes, count * n + k)
  }

  join(edit groups, nodes[n])
}

// Goes one, two or three levels down the tree, and returns the number of parts.
simd fn split(edit groups: [Lanes], node: Node) -> Size {
  w = spread_own(node)
  match groups.size / group_size {
    2 => in_parts<2>(edit groups, (edit x) => { (x[0], x[1]) = butterfly(x[0], x[1], w[0]) })
    4 | 16 => in_parts<4>(edit groups, (edit x) => down_two(edit x, w))
    else => in_parts<8>(edit groups, (edit x) => down_three(edit x, w))
  }
}

// Undoes `split`, apart from a factor of the number of parts.
simd fn join(edit groups: [Lanes], node: Node) {
  w = spread_own(node)
  _ = match groups.size / group_size {
    2 => in_parts<2>(edit groups, (edit x) => { (x[0], x[1]) = unbutterfly(x[0], x[1], w[0]) })
    4 | 16 => in_parts<4>(edit groups, (edit x) => up_two(edit x, w))
    else => in_parts<8>(edit groups, (edit x) => up_three(edit x, w))
  }
}

// Cuts the groups into n parts, and calls `step` with the items at each position in them.
inline fn in_parts<n>(edit groups: [Lanes], step: fn(edit [Lanes; n])) -> Size {
  size = groups.size / n
  for at in 0..size {
    var x = [zeros; n]
    for k in 0..n { x[k] = groups[at + k * size] }
    step(edit x)
    for k in 0..n { groups[at + k * size] = x[k] }
  }

  n
}

// The factors are x^m - w, where w is at 30, 150 and 270 degrees.
simd fn split_in_three(edit groups: [Lanes]) {
  _ = in_parts<3>(edit groups, (edit x) => {
    // Turning x[1] by 270 degrees and x[2] by 180 leaves the cube roots of one.
    (b, c) = (negated(times_i(x[1])), negated(x[2]))
    sum = plus(b, c)
    middle = plus_multiple(x[0], sum, -0.5)
    across = times_i(minus(b, c))
    x = [
      plus_multiple(middle, across, sine_of_third),
      plus_multiple(middle, across, -sine_of_third),
      plus(x[0], sum),
    ]
  })
}

// Undoes `split_in_three`, apart from a factor of 3.
simd fn join_three(edit groups: [Lanes]) {
  _ = in_parts<3>(edit groups, (edit x) => {
    sum = plus(x[0], x[1])
    middle = plus_multiple(x[2], sum, -0.5)
    across = times_i(minus(x[0], x[1]))
    x = [
      plus(x[2], sum),
      times_i(plus_multiple(middle, across, -sine_of_third)),
      negated(plus_multiple(middle, across, sine_of_third)),
    ]
  })
}

// Does the last six levels. The lanes are swapped with the rows, so that no butterfly mixes lanes.
simd fn transform_group(edit group: [Lanes], node: Node) {
  for plane in 0..group.size / 8 {
    var x = [zeros; 8]
    for row in 0..8 { x[row] = group[4 * row + plane] }
    down_three(edit x, spread_own(node))
    x = transposed(x)
    down_three(edit x, node.below)
    for row in 0..8 { group[4 * row + plane] = x[row] }
  }
}

// Undoes `transform_group`, apart from a factor of 64.
simd fn restore_group(edit group: [Lanes], node: Node) {
  for plane in 0..group.size / 8 {
    var x = [zeros; 8]
    for row in 0..8 { x[row] = group[4 * row + plane] }
    up_three(edit x, node.below)
    x = transposed(x)
    up_three(edit x, spread_own(node))
    for row in 0..8 { group[4 * row + plane] = x[row] }
  }
}

inline fn spread_own(node: Node) -> [Lanes; 4] {
  [spread(node.own[0]), spread(node.own[1]), spread(node.own[2]), spread(node.own[3])]
}

// Returns the value of x in each lane of a row that has been transformed.
inline fn root_of(node: Node, row: Size) -> Lanes {
  w = node.below[2 + row / 4]
  turned = if row / 2 % 2 == 1 { times_i(w) } else { w }
  if row % 2 == 1 { negated(turned) } else { turned }
}

// A limb is a polynomial in y = 2^16, and y^4 is x.
simd fn multiply_group(edit group: [Lanes], other: [Lanes], node: Node) {
  require other.size == group.size

  for row in 0..group.size / 4 {
    x = root_of(node, row)
    (a, b, c, d) = limb_at(group, row)
    (e, f, g, h) = limb_at(other, row)
    (xb, xc, xd) = (times(x, b), times(x, c), times(x, d))
    group[4 * row] = dot([a, xd, xc, xb], [e, f, g, h])
    group[4 * row + 1] = dot([b, a, xd, xc], [e, f, g, h])
    group[4 * row + 2] = dot([c, b, a, xd], [e, f, g, h])
    group[4 * row + 3] = dot([d, c, b, a], [e, f, g, h])
  }
}

inline fn limb_at(group: [Lanes], row: Size) -> (Lanes, Lanes, Lanes, Lanes) {
  (group[4 * row], group[4 * row + 1], group[4 * row + 2], group[4 * row + 3])
}

inline fn dot(a: [Lanes; 4], b: [Lanes; 4]) -> Lanes {
  var total = times(a[0], b[0])
  for k in 1..4 { total = plus_product(total, a[k], b[k]) }
  total
}

simd fn square_group(edit group: [Lanes], node: Node) {
  for row in 0..group.size / 4 {
    x = root_of(node, row)
    (a, b, c, d) = limb_at(group, row)
    (twice_a, twice_b, xd) = (plus(a, a), plus(b, b), times(x, d))
    group[4 * row] = plus_product(plus_product(times(a, a), twice_b, xd), times(c, c), x)
    group[4 * row + 1] = plus_product(times(twice_a, b), plus(c, c), xd)
    group[4 * row + 2] = plus_product(plus_product(times(twice_a, c), b, b), d, xd)
    group[4 * row + 3] = plus_product(times(twice_a, d), twice_b, c)
  }
}

// Writes a number's digits over zeros, and returns the sum of their squares.
simd fn load(edit groups: [Lanes], xs: [u64]) -> F64 {
  require xs.size < 4 * groups.size

  var energy = [[0.0; 8]; 4], before = [u64(0); 8]
  half = groups.size / 4

  // A digit is from -2^15 to 2^15, so the top limb may carry into one more.
  for row in 0..=xs.size / 8 {
    var words = [u64(0); 8]
    if 8 * row + 8 <= xs.size {
      for k in 0..8 { words[k] = xs[8 * row + k] }
    } else {
      words = padded(xs[8 * row..])
    }

    var carried = [u64(0); 8], digits = [[0.0; 8]; 4]
    for k in 0..8 {
      carried[k] = if k == 0 { before[7] } else { words[(k + 7) % 8] }
    }

    for k in 0..8 {
      low = (words[k] & 0xffff_ffff_ffff) + 0x8000_8000_8000 + (carried[k] >> 63)
      digits[0][k] = signed_digit(low & 0xffff)
      digits[1][k] = signed_digit((low >> 16) & 0xffff)
      digits[2][k] = signed_digit((low >> 32) & 0xffff)
      digits[3][k] = signed_digit(((words[k] >> 48) ^ 0x8000) + (low >> 48))
    }

    for plane in 0..4 {
      for k in 0..8 {
        energy[plane][k] = digits[plane][k].mul_add(digits[plane][k], energy[plane][k])
      }
    }

    if row < half {
      for plane in 0..4 { groups[4 * row + plane].real = digits[plane] }
    } else {
      for plane in 0..4 { groups[4 * (row - half) + plane].imaginary = digits[plane] }
    }

    before = words
  }

  var total = [0.0; 8]
  for k in 0..8 {
    total[k] = energy[0][k] + energy[1][k] + energy[2][k] + energy[3][k]
  }

  total.sum()
}

inline fn padded(xs: [u64]) -> [u64; 8] {
  var words = [u64(0); 8]
  words[..xs.size].copy_from(xs)
  words
}

// Returns n - 2^15.
inline fn signed_digit(n: u64) -> F64 {
  F64.from_bits(counting_bits | n) - (counting_floats + 32_768.0)
}

// Rounds the real or the imaginary parts to whole digits, and returns what's carried out of them.
simd fn store(
  edit out: [u64],
  groups: [Lanes],
  carried_in: u64,
  part: fn(Lanes) -> [F64; 8],
) -> u64 {
  require out.size == 2 * groups.size

  scale = 1.0 / F64(out.size)
  var before = [carried_in; 8], carry: u32 = 0
  for row in 0..groups.size / 4 {
    var high = [u64(0); 8], low = [u64(0); 8]
    for plane in 0..4 {
      digits = part(groups[4 * row + plane])
      for k in 0..8 {
        digit = digits[k].mul_add(scale, counting_floats + F64(digit_bias)).bits() ^ counting_bits
        total = high[k] +% digit
        low[k] |= (total & 0xffff) << (16 * plane)
        high[k] = total >> 16
      }
    }

    // Adding two masks ripples the carries through the lanes.
    var sums = [u64(0); 8], makes: u32 = 0, passes: u32 = 0
    for k in 0..8 {
      sums[k] = low[k] +% (if k == 0 { before[7] } else { high[(k + 7) % 8] })
    }

    for k in 0..8 {
      makes |= if sums[k] < low[k] { u32(1) << k } else { 0 }
    }

    for k in 0..8 {
      passes |= if sums[k] == u64.max_value() { u32(1) << k } else { 0 }
    }

    carries = (2 * makes + carry + passes) ^ passes
    for k in 0..8 { out[8 * row + k] = sums[k] +% u64((carries >> k) & 1) }
    (before, carry) = (high, carries >> 8)
  }

  before[7] + carry
}

inline fn down_two(edit x: [Lanes; 4], w: [Lanes; 4]) {
  for k in 0..2 { (x[k], x[k + 2]) = butterfly(x[k], x[k + 2], w[0]) }
  (x[0], x[1]) = butterfly(x[0], x[1], w[1])
  (x[2], x[3]) = butterfly(x[2], x[3], times_i(w[1]))
}

inline fn up_two(edit x: [Lanes; 4], w: [Lanes; 4]) {
  (x[0], x[1]) = unbutterfly(x[0], x[1], w[1])
  (x[2], x[3]) = unbutterfly(x[2], x[3], times_i(w[1]))
  for k in 0..2 { (x[k], x[k + 2]) = unbutterfly(x[k], x[k + 2], w[0]) }
}

inline fn down_three(edit x: [Lanes; 8], w: [Lanes; 4]) {
  for k in 0..4 { (x[k], x[k + 4]) = butterfly(x[k], x[k + 4], w[0]) }
  for k in 0..2 {
    (x[k], x[k + 2]) = butterfly(x[k], x[k + 2], w[1])
    (x[k + 4], x[k + 6]) = butterfly(x[k + 4], x[k + 6], times_i(w[1]))
  }

  for k in 0..2 {
    (x[4 * k], x[4 * k + 1]) = butterfly(x[4 * k], x[4 * k + 1], w[2 + k])
    (x[4 * k + 2], x[4 * k + 3]) = butterfly(x[4 * k + 2], x[4 * k + 3], times_i(w[2 + k]))
  }
}

inline fn up_three(edit x: [Lanes; 8], w: [Lanes; 4]) {
  for k in 0..2 {
    (x[4 * k], x[4 * k + 1]) = unbutterfly(x[4 * k], x[4 * k + 1], w[2 + k])
    (x[4 * k + 2], x[4 * k + 3]) = unbutterfly(x[4 * k + 2], x[4 * k + 3], times_i(w[2 + k]))
  }

  for k in 0..2 {
    (x[k], x[k + 2]) = unbutterfly(x[k], x[k + 2], w[1])
    (x[k + 4], x[k + 6]) = unbutterfly(x[k + 4], x[k + 6], times_i(w[1]))
  }

  for k in 0..4 { (x[k], x[k + 4]) = unbutterfly(x[k], x[k + 4], w[0]) }
}

// Returns a + wb and a - wb.
inline fn butterfly(a: Lanes, b: Lanes, w: Lanes) -> (Lanes, Lanes) {
  sum = plus_product(a, b, w)
  (sum, plus_multiple(negated(sum), a, 2.0))
}

// Undoes `butterfly`, apart from a factor of 2.
inline fn unbutterfly(a: Lanes, b: Lanes, w: Lanes) -> (Lanes, Lanes) {
  (plus(a, b), times(minus(a, b), conjugate(w)))
}
