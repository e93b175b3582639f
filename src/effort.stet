// How hard to try before saying that a question is undecided.

// A number of decimal places. The limit is far beyond what could be worked out, and keeps counts of
// bits from overflowing.
pub type Places = Int where 0 <= it <= 1_000_000_000_000

pub const default_effort: Places = 10_000

// Returns how many extra bits to use in each attempt at a question. Most questions are settled by
// the first, and the growth keeps the failed attempts cheap beside the last.
pub fn attempts(limit: Size) -> List<Size> {
  claim terminates
  claim result.size >= 1 and result[result.size - 1] == limit
  claim every extra in result { extra <= limit }

  var extras = List<Size>(), extra = 32
  while extra < limit {
    decreases limit - extra

    extras.push(extra)
    extra *= 4
  }

  extras.push(limit)
  extras
}

test attempts {
  0    => [0]
  32   => [32]
  1000 => [32, 128, 512, 1000]
}
