// These measure the transform's rounding errors, and hold them against the bound in `is_exact`.
import random

// A tone puts all of its energy into a few points of the spectrum, and the others have the largest
// digits that there are.
type Sound = noise | loud_noise | loudest | alternating | tone

fn digits_of(sound: Sound, count: Size, seed: Int) -> List<Int> {
  var rng = random.new(seed)
  pitch = F64(rng.below(2 * count)) * F64(-1).acos() / F64(count)
  List.filled_by(count, i => match sound {
    :noise => rng.below(65_535) - 32_767
    :loud_noise => 65_534 * rng.below(2) - 32_767
    :loudest => 32_767
    :alternating => 32_767 - 65_534 * (i % 2)
    :tone => (32_767.0 * (pitch * F64(i)).cos()).to_int() else panic("it's a digit")
  })
}

// The top digit has to be positive.
fn limbs_of(digits: [Int]) -> List<u64> {
  var out = List.filled(digits.size / 4, u64(0)), carry = 0
  for i, digit in digits {
    out[i / 4] |= u64((digit + carry) & 0xffff) << (16 * (i % 4))
    carry = (digit + carry) >> 16
  }

  out
}

// Returns a number that fills a transform, and its energy.
fn loaded(sound: Sound, group_count: Size, seed: Int) -> (List<Lanes>, F64) {
  var digits = digits_of(sound, 4 * (group_count * group_limbs - 1), seed)
  digits[digits.size - 1] = 32_767
  var groups = List.filled(group_count * group_size, zeros)
  energy = load(edit groups, limbs_of(digits))
  expect energy == F64(digits.sum(digit => digit * digit))
  (groups, energy)
}

// The true digits are whole, so this is the largest error as long as none reaches 1/2.
fn largest_error(groups: [Lanes]) -> F64 {
  var largest = 0.0
  for lanes in groups {
    for k in 0..8 {
      for part in [lanes.real[k], lanes.imaginary[k]] {
        digit = part / F64(2 * groups.size)
        largest = max(largest, (digit - digit.round()).abs())
      }
    }
  }

  largest
}

fn expect_errors_far_below_bound(sound: Sound, group_count: Size, is_square: Bool, seed: Int) {
  (first, energy) = loaded(sound, group_count, seed)
  (second, other_energy) = loaded(sound, group_count, seed + Int(not is_square and sound != :tone))
  var groups = first, spectrum = if is_square { List<Lanes>() } else { second }
  if not is_square {
    for_each_tree(edit spectrum, (edit part, _, nodes, n) => transform(edit part, nodes, n))
  }

  for_each_tree(edit groups, (edit part, at, nodes, n) => {
    convolve(edit part, if is_square { [] } else { spectrum[at..at + part.size] }, nodes, n)
  })

  if group_count % 3 == 0 { join_three(edit groups) }
  error = largest_error(groups)
  expect error > 0.0

  // Errors grow with the factors' norms. The bound refuses those whose errors would reach 1/16.
  growth = 1.0 / 16.0 / error
  expect is_exact(energy, other_energy) or group_count >= 48
  expect not is_exact(energy * growth, other_energy * growth)
}

test "at every size, the errors are far below their bound" {
  set_time_limit(120s)
  expect_errors_far_below_bound(each(Sound.all), each(group_counts), each(true, false), 1)
}

test "so they are for other noises and tones" (sound: Sound, size: u8, is_square: Bool, seed: u16) {
  expect_errors_far_below_bound(sound, group_counts[size % 6], is_square, seed)
}

test "the bound counts every level of the longest transform" {
  points = each(group_counts) * group_limbs / 2
  levels = u64(if points % 3 == 0 { points / 3 } else { points / 2 }).bit_width() - 1
  expect F64(3 * (4 * levels + 12) + 20) < error_factor
}
