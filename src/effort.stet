// How hard to try before saying that a question is undecided.

pub const max_places = 10_000_000

// A number of decimal places.
pub type Places = Int where 0 <= it <= max_places

pub const default_effort: Places = 10_000

// Returns how many extra bits to use in each attempt at a question that takes `base` bits anyway.
// Most questions are settled by the first. Each of the others has four times the bits in all, or
// else is the last, which keeps the failed attempts cheap beside that one.
pub fn attempts(limit: Size, base: Size = 0) -> List<Size> {
  claim terminates
  claim result.size >= 1 and result[result.size - 1] == limit
  claim every extra in result { extra <= limit }

  var extras = List<Size>(), extra = 32
  while extra < limit and (extras.is_empty() or 4 * (base + extra) <= 3 * (base + limit)) {
    decreases limit - extra

    extras.push(extra)
    extra += 3 * (base + extra)
  }

  extras.push(limit)
  extras
}

test attempts {
  0, 0           => [0]
  32, 0          => [32]
  1000, 0        => [32, 128, 512, 1000]
  520, 0         => [32, 128, 520]
  33_220, 16_626 => [32, 33_220]
  33_220, 1000   => [32, 3128, 15_512, 33_220]
}
