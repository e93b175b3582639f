// Decides which digits may be shown, and keeps those that have been.
import ./effort { Places, max_places }

// Says whether `a` is at most `b`, where both are numbers of one width written in digits.
spec fn is_at_most(a: [u8], b: [u8]) -> Bool {
  a.size == b.size and every i in 0..a.size {
    if every j in 0..i { a[j] == b[j] } { a[i] <= b[i] }
  }
}

// `low` and `high` are the digits of two bounds on a number. Returns how many of that number's
// leading digits they settle.
pub fn settled_count(low: [u8], high: [u8]) -> Size {
  require low.size == high.size

  claim result <= low.size and low[..result] == high[..result]

  // No digit is a guess: whichever number between the bounds is the truth, it has these digits.
  claim every truth: List<u8> {
    if is_at_most(low, truth) and is_at_most(truth, high) {
      every i in 0..result { truth[i] == low[i] }
    }
  }

  // And no digit is held back that the bounds do settle.
  claim result == low.size or low[result] != high[result]

  for i, digit in low {
    if digit != high[i] { return i }
  }

  low.size
}

// The digits of one number that have been settled so far.
pub type Tape { pub readonly digits: List<u8> = [] }
  claim every method { (old @digits).is_prefix_of(@digits) }

pub fn Tape.new() -> Tape { Tape {} }

// `settled` starts from the number's first digit. It may be shorter than the tape, as tighter
// bounds can straddle a boundary that looser ones happened to miss.
pub fn Tape.extend(edit self, settled: [u8]) {
  claim settled.is_prefix_of(@digits)
  claim @digits.size == max((old @digits).size, settled.size)
  claim @digits == old @digits or @digits == settled

  shared = min(@digits.size, settled.size)
  if @digits[..shared] != settled[..shared] { panic("settled digits never disagree") }
  @digits.extend(settled[shared..])
}

// Returns how many places to work out, when `wanted` are needed and only `known` are settled.
pub fn next_stride(known: Size, wanted: Places) -> Int {
  // Each stride doubles what's known or reaches the limit, so scrolling to place n takes about log
  // n of them.
  claim result >= wanted and (result >= 2 * known or result == 10_000_000)
  claim if wanted > known { result <= 2 * wanted }

  // No digit past the limit is ever worked out, so none can be shown.
  claim result <= 10_000_000

  max(wanted, min(2 * known, max_places))
}
