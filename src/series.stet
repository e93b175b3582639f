// Infinite series whose terms are fractions. They're summed by binary splitting, which adds the
// terms as one exact fraction and divides only at the end. What's left out is bounded by the last
// term that's kept, so nothing relies on the estimate of how many are needed.
import ./ball { Ball }
import ./bigint { Big }
import ./bound { Bound }
import ./limbs
import ./newton

// These are extra bits to work with, which rounding uses up.
const guard_bits = 48

// Terms are added one at a time until their denominator has about this many bits.
const leaf_bits = 64 * 40
const max_leaf_limbs = leaf_bits / 64 + 2

// Terms are gathered in Ints while their denominator has at most this many bits.
const run_bits = 61

// The circular and the hyperbolic functions differ only in some signs.
pub table Curve | sign: Int {
  circle        | -1
  hyperbola     | 1
}

// Term k is weight(k) times the product of the ratios 1 to k. Past the first, each is under a third
// of the one before.
type Series =
  // The terms are x^k / (2k)!, where x is this fraction, and is at most 4 in size.
  | cosine(numerator: Int, denominator: Int)
  // The terms are (sign / square)^k / (2k + 1).
  | arctangent(sign: Int, square: Big)
  | chudnovsky

// Some consecutive terms, as if the earlier ratios were 1. The product of their ratios is
// `numerator` over `denominator`, and their sum is `total` over it.
data Terms { numerator: Big, denominator: Big, total: Big }

// Returns the numerator and the denominator of a ratio, apart from an arctangent's square.
fn Series.ratio(self, k: Int) -> (i128, i128) {
  match self {
    :cosine(numerator, denominator) => (numerator, i128(denominator) * (2 * k - 1) * (2 * k))
    :arctangent(sign, _) => (sign * (2 * k - 1), 2 * k + 1)
    :chudnovsky => (i128(5 - 6 * k) * (2 * k - 1) * (6 * k - 1), i128(k) * k * k)
  }
}

fn Series.weight(self, k: Int) -> Int {
  if self is :chudnovsky { 13_591_409 + 545_140_134 * k } else { 1 }
}

const chudnovsky_factor = Big(10_939_058_860_032_000)

// Returns the factor that every ratio's denominator has, besides what `ratio` gives.
fn Series.shared_factor(self) -> read Big {
  match self {
    :cosine(_, _) => bigint.one
    :arctangent(_, square) => square
    :chudnovsky => chudnovsky_factor
  }
}

fn Series.denominator_bits(self, k: Int) -> Size {
  below = @ratio(k).1
  high = u64(below >> 64)
  own = if high == 0 { u64(below).bit_width() } else { 64 + high.bit_width() }
  own + @shared_factor().bit_length()
}

fn Series.is_leaf(self, from: Int, to: Int) -> Bool {
  to - from <= max(leaf_bits / @denominator_bits(to), 1)
}

// Works from the last term to the first, in place.
fn Series.long_leaf(self, from: Int, to: Int) -> Terms {
  var numerator = bigint.one, denominator = bigint.one, total = bigint.zero
  factor = @shared_factor()
  for k in reverse from..to {
    (above, below) = @ratio(k)
    weight = @weight(k)
    total = if weight == 1 {
      total.plus(denominator)
    } else {
      total.plus((copy denominator).times_small(weight))
    }

    total = total.times_small(above)
    numerator = numerator.times_small(above)
    denominator = match factor.magnitude {
      [limb] if below < 1 << 62 => denominator.times_small(below * limb)
      else => denominator.times_small(below).times(factor)
    }
  }

  Terms { numerator, denominator, total }
}

// The same, for ratios that are short and all have one sign, and weights of 1. Each pass over the
// limbs takes in a run of as many terms as fit in an Int.
fn Series.short_leaf(self, from: Int, to: Int) -> Terms {
  factor = @shared_factor().to_int() else panic("the ratios are short")
  var numerator = [u64(0); max_leaf_limbs], denominator = copy numerator, total = copy numerator
  var size = 1, numerator_size = 1, k = to
  (numerator[0], denominator[0]) = (1, 1)
  while k > from {
    var run_above = 1, run_below = 1, run_total = 0
    while k > from {
      (above, below) = @ratio(k - 1)
      wider = i128(run_below) * (Int(below) * factor)
      if wider >= 1 << run_bits { break }
      (run_above, run_below, run_total) =
        (Int(above) * run_above, Int(wider), Int(above) * (run_below + run_total))
      k -= 1
    }

    // Every total has the sign of its first term, so only their sizes are kept.
    (total[size], denominator[size]) = limbs.combine(
      edit total[..size],
      u64(run_above.abs()),
      is_subtracted: run_above < 0,
      edit denominator[..size],
      u64(run_total.abs()),
      u64(run_below),
    )
    size += Int((total[size] | denominator[size]) != 0)
    numerator[numerator_size] =
      limbs.multiply_by_limb(edit numerator[..numerator_size], u64(run_above.abs()))
    numerator_size += Int(numerator[numerator_size] != 0)
  }

  is_negative = @ratio(from).0 < 0
  Terms {
    numerator: bigint.from_limbs(
      is_negative and (to - from) % 2 == 1,
      copy numerator[..numerator_size],
    ),
    denominator: bigint.from_limbs(false, copy denominator[..size]),
    total: bigint.from_limbs(is_negative, copy total[..size]),
  }
}

fn Series.split(self, from: Int, to: Int) -> Terms {
  if @is_leaf(from, to) {
    is_short = self is not :chudnovsky and @denominator_bits(to) <= run_bits
    return if is_short { @short_leaf(from, to) } else { @long_leaf(from, to) }
  }

  middle = (from + to) / 2
  (left, right) = (@split(from, middle), @split(middle, to))
  Terms {
    numerator: left.numerator.times(right.numerator),
    denominator: left.denominator.times(right.denominator),
    total: left.total.times(right.denominator).plus(left.numerator.times(right.total)),
  }
}

// Returns the sum of all the terms from `from` on, as if the earlier ratios were 1. It's a ball
// over an exact denominator, and is good to this precision if the terms from `to` on don't matter.
fn Series.tail(self, from: Int, to: Int, precision: Int) -> (Ball, Ball) {
  if from >= to { return (ball.zero.widened(Bound(@weight(from))), ball.one) }
  middle = if @is_leaf(from, to) { to } else { (from + to) / 2 }
  Terms { numerator, denominator, total } = take @split(from, middle)

  // The later terms are smaller, and so need less precision.
  shrinkage = denominator.bit_length() - numerator.bit_length() - 1
  (later, later_denominator) = @tail(middle, to, precision - shrinkage)
  bits = max(precision, 0) + guard_bits
  below = ball.exact(denominator).times_to_bits(later_denominator, bits)
  units = bits - below.magnitude()
  above = ball.exact(total)
    .times(later_denominator, units)
    .plus(ball.exact(numerator).times(later, units))
  with_exact_denominator(above, below)
}

// Moves a denominator's error to its numerator.
fn with_exact_denominator(take above: Ball, take below: Ball) -> (Ball, Ball) {
  slip = below.radius.divided_by(below.least() else panic("a denominator keeps its top bits"))
  error = above.greatest().times(slip)
  (above.widened(error), below.midpoint())
}

// Estimates a degree n at which x^n / n! is below 2^-precision, where x is below 2^magnitude.
pub fn degree_for(magnitude: F64, precision: Size) -> Size {
  (log_x, goal) = (magnitude * F64(2).ln(), F64(precision) * F64(2).ln())

  // This is Newton's method on Stirling's formula, which stays above the solution.
  var degree = goal + 16.0
  for _ in 0..4 { degree = (degree + goal) / (degree.ln() - log_x) }
  (degree.to_int() else panic("a degree is less than the precision")) + 1
}

// Returns cos(x) - 1 or cosh(x) - 1, for a fraction x that isn't zero and is at most 2 in size.
pub fn cosine_less_one(curve: Curve, numerator: i32, denominator: i32, precision: Size) -> Ball {
  require numerator != 0, Int(numerator).abs() <= 2 * Int(denominator)

  series = Series.cosine(curve.sign * numerator * numerator, Int(denominator) * denominator)
  degree = degree_for((F64(numerator) / F64(denominator)).abs().log2(), precision)
  (above, below) = series.tail(1, degree / 2 + 2, precision)
  newton.quotient(above, below, precision)
}

// Returns atan(1 / n) or atanh(1 / n).
pub fn arctangent_of_inverse(curve: Curve, n: Big, precision: Size) -> Ball {
  require n.bit_length() >= 2

  (mantissa, exponent) = ball.exact(n).float_parts()
  count = (F64(precision) / (2.0 * (mantissa.abs().log2() + F64(exponent)))).to_int()
    else panic("a count is less than the precision")
  (above, below) = Series.arctangent(curve.sign, n.times(n)).tail(1, count + 2, precision)
  newton.quotient(above.plus(below), below.times(ball.exact(n), below.precision), precision)
}

// Uses the Chudnovskys' formula.
pub fn pi(precision: Size) -> Ball {
  // Each ratio is below 2^-47, and the two extra terms outweigh any weight.
  series = Series.chudnovsky
  (above, below) = series.tail(1, precision / 47 + 3, precision)
  total = below.times(ball.whole(series.weight(0)), below.precision).plus(above)
  root = newton.square_root(ball.whole(10_005 * 426_880 * 426_880), precision)
  newton.quotient(root.times_to_bits(below, precision + guard_bits), total, precision)
}
