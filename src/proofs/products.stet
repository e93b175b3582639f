part of products

proof fn low_zeros_scale(xs: [u64], count: Int) {
  require 0 <= count <= xs.size, every i in 0..count { xs[i] == 0 }
  claim value(xs) == place(count) * value(xs[count..])

  meaning.value_splits(xs, count)
}

proof fn only_low_limbs_matter(a: [u64], b: [u64], count: Int) {
  require count >= 0

  spec (low_a, low_b) = (value(a[..min(count, a.size)]), value(b[..min(count, b.size)]))
  claim value(a) * value(b) % place(count) == low_a * low_b % place(count)

  meaning.low_limbs_are_remainder(a, count)
}

proof fn top_changes(before: [u64], after: [u64], at: Int) {
  require 0 <= at <= before.size, after.size == before.size, after[..at] == before[..at]
  claim value(after) - value(before) == place(at) * (value(after[at..]) - value(before[at..]))
  claim place(after.size) == place(at) * place(after.size - at)
}

proof fn sign_is_extended(xs: [u64], at: Int, n: Int) {
  require 0 <= at < xs.size,
    -(1 << 62) < n < 1 << 62,
    xs[at] == if n < 0 { n + (1 << 64) } else { n }
  require every i in at + 1..xs.size {
    xs[i] == if n < 0 { u64.max_value() } else { 0 }
  }

  claim value(xs) == value(xs[..at]) + n * place(at) + Int(n < 0) * place(xs.size)

  if xs.size > at + 1 { sign_is_extended(xs[..xs.size - 1], at, n) }
}

// The product is its residue plus `times` the modulus, and `times` fits in `excess` signed limbs.
proof fn multiple_is_short(whole: Int, limbs: [u64], carry: Int, times: Int, excess: Int) {
  spec modulus = place(limbs.size) + 1

  require excess >= 1, 0 <= whole < place(limbs.size + excess - 1), -(1 << 62) < carry < 1 << 62
  require whole == value(limbs) + carry * place(limbs.size) + times * modulus

  claim -place(excess) < 2 * times < place(excess)

  meaning.place_of_sum(limbs.size, excess - 1)
}

// So it's the difference between the lowest limbs of the product and of its residue.
proof fn multiple_is_found(
  whole: Int,
  limbs: [u64],
  carry: Int,
  times: Int,
  lowest: [u64],
  found: [u64],
  borrow: Int,
) {
  spec size = found.size

  require 1 <= size <= limbs.size, whole >= 0, -place(size) < 2 * times < place(size)
  require whole == value(limbs) + carry * place(limbs.size) + times * (place(limbs.size) + 1)
  require value(lowest) == whole % place(size)
  require value(found) - borrow * place(size) == value(lowest) - value(limbs[..size])

  claim times == value(found) - (found[size - 1] >> 63) * place(size)

  meaning.value_splits(limbs, size)
  meaning.place_of_sum(size, limbs.size - size)
  wraps =
    borrow + value(limbs[size..]) + (carry + times) * place(limbs.size - size) - whole / place(size)
  prove wraps == Int(times < 0)
  top = found[size - 1]
  if top >> 63 == 1 {
    mul_monotonic(1 << 63, top, place(size - 1))
  } else {
    mul_monotonic(top + 1, 1 << 63, place(size - 1))
  }
}
