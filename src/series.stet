// Infinite series, each with a bound on the terms that it leaves out. They're summed by binary
// splitting, which adds the terms as one exact fraction and divides only at the end.
import ./ball { Ball }
import ./bigint { Big }
import ./bound { Bound }
import ./newton

// Term k is weight(k) times the product of the ratios 1 to k.
type Series =
  | exponential(Ball)  // The terms are x^k / k!. It holds x.
  | sine(Ball)         // The terms are (-x^2)^k / (2k + 1)!. It holds -x^2.
  | chudnovsky

// Stands for numerator / (denominator * 2^shift).
data Ratio { numerator: Big, denominator: Big, shift: Int }

fn Series.ratio(self, k: Int) -> Ratio {
  match self {
    :exponential(x) => Ratio { numerator: x.center, denominator: Big(k), shift: x.precision }
    :sine(x) => Ratio {
      numerator: x.center,
      denominator: Big(2 * k).times(Big(2 * k + 1)),
      shift: x.precision,
    }
    :chudnovsky => Ratio {
      numerator: Big(5 - 6 * k).times(Big(2 * k - 1)).times(Big(6 * k - 1)),
      denominator: Big(k).power(3).times(Big(10_939_058_860_032_000)),
      shift: 0,
    }
  }
}

fn Series.weight(self, k: Int) -> Big {
  match self {
    :exponential(_) | :sine(_) => bigint.one
    :chudnovsky => Big(13_591_409 + 545_140_134 * k)
  }
}

// Returns the product of the ratios in from..to, and the sum of those terms as if the earlier
// ratios were 1. The sum is a numerator over the product's denominator.
fn Series.split(self, from: Int, to: Int) -> (Ratio, Big) {
  require from < to

  if to - from == 1 {
    ratio = @ratio(from)
    return (ratio, ratio.numerator.times(@weight(from)))
  }

  middle = (from + to) / 2
  (left, left_sum) = @split(from, middle)
  (right, right_sum) = @split(middle, to)
  product = Ratio {
    numerator: left.numerator.times(right.numerator),
    denominator: left.denominator.times(right.denominator),
    shift: left.shift + right.shift,
  }

  (
    product,
    left_sum.times(right.denominator).shifted(right.shift).plus(left.numerator.times(right_sum)),
  )
}

// Adds the terms from 0 to `last`.
fn Series.sum(self, last: Size, precision: Size) -> Ball {
  (product, total) = @split(1, last + 1)
  rest = newton.ratio(total, product.denominator, precision - product.shift).scaled(-product.shift)
  ball.exact(@weight(0)).plus(rest)
}

// Returns a degree after which the terms |x|^k / k! add up to less than 2^-precision. Each is under
// half of the one before, so together they're less than the last that's kept.
fn last_degree(x: Ball, precision: Size) -> Size {
  require x.radius.is_zero(), x.magnitude() <= -1, x.precision >= 0

  bits_per_factor = -x.magnitude()
  var degree = 1, bits = bits_per_factor
  while bits < precision {
    degree += 1
    bits += bits_per_factor + u64(degree).bit_width() - 1
  }

  degree
}

// x has to be exact, and below 1/2 in size. It's fast if x has few significant bits.
pub fn exponential(x: Ball, precision: Size) -> Ball {
  Series.exponential(x).sum(last_degree(x, precision), precision).widened(Bound(1, -precision))
}

// x has to be exact, and below 1/2 in size. It's fast if x has few significant bits.
pub fn sine(x: Ball, precision: Size) -> Ball {
  over_x = Series.sine(x.squared(2 * x.precision).negated())
    .sum(last_degree(x, precision).ceil_div(2), precision)
  over_x.times(x, precision).widened(Bound(1, -precision))
}

// Uses the Chudnovskys' formula.
pub fn pi(precision: Size) -> Ball {
  // Each ratio is below 2^-47 and weight(k) is below 2^30 (k + 1), so the two extra terms outweigh
  // any weight.
  total = Series.chudnovsky.sum(precision / 47 + 2, precision).widened(Bound(1, -precision))
  root = newton.square_root(ball.whole(10_005), precision)
  newton.quotient(root.times(ball.whole(426_880), precision), total, precision)
}
