// The cosine's series for a small argument of many bits, summed by rectangular splitting. The terms
// are taken in blocks that share one table of powers, so n terms take about 2 sqrt(n) long
// products, and the rest of the work is by single limbs.
import ./ball { Ball }
import ./bigint { Big }
import ./bound { Bound }
import ./limbs
import ./newton
import ./series { Curve }

// The table of powers is most of the memory that's used, and a longer one would gain very little.
const max_block_size = 16

// The powers of a number from the first up, each in `width` limbs that are all after the point.
type Powers { limbs: List<u64>, width: Size, count: Size, error: Bound, last: Ball }

// `x` has to be positive and below 1/2.
fn Powers.new(x: Ball, count: Size, width: Size) -> Powers {
  var powers = Powers { limbs: [], width, count, error: bound.zero, last: x.cut_to(64 * width) }
  powers.limbs.reserve_exact(count * width)
  powers.keep_last()
  for n in 2..=count {
    half = powers.at(n / 2)
    powers.last = if n % 2 == 0 {
      half.squared(64 * width)
    } else {
      half.times(powers.at(n - n / 2), 64 * width)
    }

    powers.keep_last()
  }

  powers
}

fn Powers.keep_last(edit self) {
  end = @limbs.size + @width
  @limbs.extend(@last.center.shifted(64 * @width - @last.precision).magnitude)
  @limbs.grow_to(end, 0)
  @error = @error.larger(@last.radius)
}

// Returns this many limbs from the top of a power.
fn Powers.top(self, n: Size, size: Size) -> [u64] { @limbs[n * @width - size..n * @width] }

fn Powers.at(self, n: Size) -> Ball {
  ball.exact(bigint.from_limbs(false, copy @top(n, @width)), 64 * @width).widened(@error)
}

// Term k of the series is the one before, times the square of the argument, over this.
fn divisor(k: Size) -> Int { (2 * k + 1) * (2 * k + 2) }

// Returns the product of the divisors of the terms in a block, which come after term `start`.
fn block_divisor(start: Size, count: Size) -> Big {
  var total = bigint.one
  for k in start + 1..=start + count by 2 { total = total.times_small(divisor(k) * divisor(k + 1)) }
  total
}

// Returns the sum of a block's terms, as if the term before it were `curve.sign`, times the block's
// divisor. It's in units of `size` limbs after the point.
fn Powers.block_total(self, curve: Curve, start: Size, size: Size) -> Big {
  var total = List.filled(size + @count / 2, u64(0))
  for n in 1..@count by 2 {
    (first, second) = (u64(divisor(start + n)), u64(divisor(start + n + 1)))
    limbs.horner_step(
      edit total,
      first * second,
      @top(n, size),
      second,
      @top(n + 1, size),
      is_subtracted: curve is :circle,
    )
  }

  bigint.from_limbs(false, total)
}

// The same, allowing for the powers' errors and for their limbs that are left out.
fn Powers.block_ball(self, curve: Curve, start: Size, block: Big, size: Size) -> Ball {
  error = @error.plus(Bound(1, -64 * size)).times(bound.above(block, 0))
  ball.exact(@block_total(curve, start, size), 64 * size).widened(error)
}

// Takes the first blocks' divisors and precisions, and returns the sum of all blocks as a fraction.
fn Powers.sum(self, curve: Curve, blocks: [(Big, Int)]) -> (Ball, Ball) {
  // The blocks from here on add up to `above` over `below`. Those that are left out are below 1.
  var above = ball.zero.widened(Bound(1)), below = ball.one
  for index, (block, block_precision) in reverse blocks {
    size = block_precision.ceil_div(64)
    total = @block_ball(curve, index * @count, block, size)
    next_below = ball.exact(below.center.times(block))
    units = block_precision - next_below.magnitude()
    above = total.times(below, units).plus(above.times(@last, units))
    below = next_below
  }

  (above, below)
}

// Returns cos(x) - 1 or cosh(x) - 1, to this many significant bits. x has to be exact and below 1/2
// in size, and it's only fast if it's far smaller.
pub fn cosine_less_one(curve: Curve, x: Ball, bits: Size) -> Ball {
  require x.radius.is_zero(), x.magnitude() <= -1

  square = x.squared_to_bits(bits)
  term_count = series.degree_for(F64(x.magnitude()), bits) / 2 + 1
  block_size = 2 * (term_count.isqrt() / 2).clamp(1, max_block_size / 2)
  powers = Powers(square, block_size, bits.ceil_div(64))

  // Each block needs less precision than the one before.
  var blocks = List<(Big, Int)>(), precision: Int = bits
  while precision > 0 {
    block = block_divisor(blocks.size * block_size, block_size)
    shrinkage = block.bit_length() - 1 - block_size * square.magnitude()
    blocks.push((block, precision))
    precision -= shrinkage
  }

  // The answer is sign x^2 / 2 times (1 + sign * above / below).
  (above, below) = powers.sum(curve, blocks)
  rest = newton.quotient(above, below, bits).times(square, bits - square.magnitude())
  rest.plus(square.times_sign(curve.sign)).scaled(-1)
}
