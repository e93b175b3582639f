// Quicker ways to approximate some numbers. A shortcut changes how a number is worked out, but not
// which number it is, so it has no bearing on what's exact or undecided.
part of real

// Fractions with longer parts than this are faster by the general methods.
const max_ratio_bits = 24

// The logarithms of the first four primes are sums of multiples of atanh(1 / n), for these four n.
// Together their series take about as long as one logarithm, and then serve all that have no other
// prime factors.
const inverses = [251, 449, 4801, 8749]

const prime_multiples = [
  (2, [144, 54, -38, 62]),
  (3, [228, 86, -60, 98]),
  (5, [334, 126, -88, 144]),
  (7, [404, 152, -106, 174]),
]

type Shortcut =
  | exponential(ShortRatio)
  | direction(ShortRatio)
  // The direction of a fraction of pi.
  | half_turns(ShortRatio)
  // exp(ln(x) * fraction)
  | power(Positive, ShortRatio)
  // A sum of whole multiples of other numbers.
  | combination(List<(Real, Int)>)

fn Reals.shortcut_for(edit self, operation: Operation) -> Shortcut? {
  match operation {
    :exponential(x) => {
      if @short_ratio(x) is some(ratio) { return :exponential(ratio) }
      (ratio, factor) = @as_multiple(x)
      :logarithm(base) = @nodes[factor].operation else return none
      :power(base, ratio)
    }
    :cosine(x) => {
      if @short_ratio(x) is some(ratio) { return :direction(ratio) }
      (ratio, factor) = @as_multiple(x)
      if factor == @pi() { :half_turns(ratio) } else { none }
    }
    :logarithm(x) => {
      multiples = try logarithm_multiples(try @short_ratio(x.real))
      :combination(List.filled_by(4, k => (@make_small(:inverse_tanh(inverses[k])), multiples[k])))
    }
    else => none
  }
}

// Returns none if x has a prime factor above 7.
fn logarithm_multiples(x: ShortRatio) -> [Int; 4]? {
  var total = [0; 4]
  for (part, sign) in [(Int(x.numerator), 1), (Int(x.denominator), -1)] {
    var rest = part
    for (prime, multiples) in prime_multiples {
      while rest % prime == 0 {
        rest /= prime
        for k in 0..4 { total[k] += sign * multiples[k] }
      }
    }

    if rest != 1 { return none }
  }

  total
}

fn Reals.short_ratio(self, real: Real) -> ShortRatio? {
  :constant(x) = @nodes[real].operation else return none
  if x.is_zero() or x.bit_length() > max_ratio_bits { return none }
  ShortRatio {
    numerator: i32(try x.numerator.to_int()),
    denominator: i32(try x.denominator.to_int()),
  }
}

// Returns a short fraction and a number whose product is `real`. The fraction may just be 1.
fn Reals.as_multiple(self, real: Real) -> (ShortRatio, Real) {
  if @nodes[real].operation is :product(a, b) and @short_ratio(a) is some(ratio) {
    return (ratio, b)
  }

  (ShortRatio { numerator: 1, denominator: 1 }, real)
}

// Like `operand_requests`, for a number of this magnitude.
fn Shortcut.needs(self, magnitude: Int, working: Int) -> List<(Real, Int)> {
  match self {
    :exponential(_) | :direction(_) | :half_turns(_) => []
    :power(base, x) => [(base.real, working + magnitude + x.bit_length() + 1 - base.floor)]
    :combination(terms) =>
      terms.map(((real, multiple)) => (real, working + u64(multiple.abs()).bit_width()))
  }
}

fn Shortcut.compute(self, operands: [Ball], magnitude: Int, working: Int) -> Result {
  places = max(working, min_places)
  match self {
    :exponential(x) => :one(elementary.exponential_of_ratio(x, working + magnitude))
    :direction(x) => :point(elementary.direction_of_ratio(x, places))
    :half_turns(x) => :point(algebraic.direction_of_half_turns(x, places))
    :power(_, x) => :one(algebraic.power(operands[0], x, working + magnitude))
    :combination(terms) => {
      var total = ball.zero
      for k, (_, multiple) in terms {
        total = total.plus(operands[k].times(ball.whole(multiple), working))
      }

      :one(total)
    }
  }
}
