// Estimates of how large a number is. Its size is below 2^magnitude, and it's taken for zero at any
// precision that can't show that much. So an estimate may be too high, but never too low.
part of real

// A magnitude is only an upper bound, so this one serves for any number that's smaller still.
const min_magnitude = -(1 << 40)

// A larger magnitude than this is measured, so that overestimates don't multiply.
const max_estimated_magnitude = 8

// log2(e) is between these two numbers of millionths.
const least_bits_per_nat = 1_442_695
const most_bits_per_nat = 1_442_696

spec fn is_below(x: Number, magnitude: Int) -> Bool { size_of(x.grains) < two_to(magnitude) }

// e^x is 2^(x log2(e)), and this covers wherever that logarithm is in its range.
spec fn is_exponential_below(x: Number, magnitude: Int) -> Bool {
  max(x.grains * least_bits_per_nat, x.grains * most_bits_per_nat) < magnitude * 1_000_000 * unity()
}

// Says whether x fits all that's recorded of the number.
spec fn Reals.may_be(self, real: Real, x: Number) -> Bool {
  Int(real) < @nodes.size and @nodes[real].is_true_of(x)
}

// Says whether the operation's result is below 2^magnitude, for any operands that fit what's known
// of them. Proofs have no pi or functions, so those are judged by the bounds in the comments.
spec fn Reals.stays_below(self, operation: Operation, magnitude: Int) -> Bool {
  ceiling = two_to(magnitude)
  match operation {
    :constant(x) => x.numerator.size() * unity() < ceiling * x.denominator.value()
    :sum(a, b) => every x: Number {
      every y: Number {
        if @may_be(a, x) and @may_be(b, y) { size_of(x.grains + y.grains) < ceiling }
      }
    }
    :product(a, b) => every x: Number {
      every y: Number {
        if @may_be(a, x) and @may_be(b, y) { size_of(x.grains * y.grains) < ceiling * unity() }
      }
    }
    :inverse(a) => every x: Number {
      if two_to(a.floor) <= size_of(x.grains) { unity() * unity() < ceiling * size_of(x.grains) }
    }
    :square_root(a) => every x: Number {
      if @may_be(a.real, x) { x.grains * unity() < ceiling * ceiling }
    }
    :exponential(a) => every x: Number {
      if @may_be(a, x) { is_exponential_below(x, magnitude) }
    }
    // ln x is smaller in size than log2(x).
    :logarithm(a) => magnitude >= 0
      and if Int(a.real) < @nodes.size {
        every exponent in a.floor..=@magnitude(a.real) { size_of(exponent) < pow2(magnitude) }
      }
    // Pi is below 4, and the others are below 2.
    :pi => magnitude >= 2
    :sine(_) | :cosine(_) | :arctangent(_) | :inverse_tanh(_) => magnitude >= 1
  }
}

proof fn higher_estimate_holds(reals: Reals, operation: Operation, low: Int, high: Int) {
  require Int.min_value() <= low <= high, reals.stays_below(operation, low)
  claim reals.stays_below(operation, high)

  dyadic.two_to_grows(low, high)
  mul_monotonic(two_to(low), two_to(high), unity())
  mul_monotonic(low, high, unity())
  dyadic.products_are_ordered(two_to(low), two_to(low), two_to(high), two_to(high))
}

fn Reals.estimate_magnitude(edit self, operation: Operation, limit: Int) -> Int {
  claim if succeeds { @stays_below(operation, result) }

  match operation {
    :constant(x) => fraction_magnitude(x)
    :pi => 2
    :sum(a, b) => sum_magnitude(@magnitude(a), @magnitude(b))
    :product(a, b) => product_magnitude(@magnitude(a), @magnitude(b))
    :inverse(x) => inverse_magnitude(x.floor)
    :square_root(x) => root_magnitude(@magnitude(x.real))
    :exponential(x) => exponential_magnitude(@approximate(x, 0), limit)
    :logarithm(x) => logarithm_magnitude(x.floor, @magnitude(x.real))
    :sine(_) | :cosine(_) | :arctangent(_) | :inverse_tanh(_) => 1
  }
}

fn fraction_magnitude(x: Fraction) -> Int {
  claim x.numerator.size() * unity() < two_to(result) * x.denominator.value()

  (above, below) = (x.numerator.bit_length(), x.denominator.bit_length())
  proof {
    dyadic.two_to_more(0, above)
    dyadic.two_to_more(above - below + 1, below - 1)
  }

  above - below + 1
}

fn sum_magnitude(a: Int, b: Int) -> Int {
  claim every x: Number {
    every y: Number {
      if is_below(x, a) and is_below(y, b) { size_of(x.grains + y.grains) < two_to(result) }
    }
  }

  proof {
    dyadic.two_to_grows(a, max(a, b) + 1)
    dyadic.two_to_grows(b, max(a, b) + 1)
  }

  max(a, b) + 1
}

fn product_magnitude(a: Int, b: Int) -> Int {
  claim every x: Number {
    every y: Number {
      if is_below(x, a) and is_below(y, b) {
        size_of(x.grains * y.grains) < two_to(result) * unity()
      }
    }
  } by {
    dyadic.two_to_sum(a, b)
  }

  a + b
}

fn inverse_magnitude(floor: Int) -> Int {
  claim every x: Number {
    if two_to(floor) <= size_of(x.grains) { unity() * unity() < two_to(result) * size_of(x.grains) }
  } by {
    dyadic.two_to_sum(result, floor)
  }

  1 - floor
}

fn root_magnitude(square: Int) -> Int {
  claim every x: Number {
    if is_below(x, square) { x.grains * unity() < two_to(result) * two_to(result) }
  } by {
    dyadic.two_to_sum(result, result)
  }

  (square + 1).floor_div(2)
}

// Returns a magnitude for e^x, where x is within 1 of `near`.
fn exponential_magnitude(take near: Big, limit: Int) -> Int {
  claim every x: Number {
    if succeeds and is_within_one_unit(near, 0, x) { is_exponential_below(x, result) }
  }

  ceiling = near.plus(bigint.one)
  if Big(limit).is_below(ceiling) { fail TooLarge {} }
  if ceiling.is_below(Big(min_magnitude)) { return min_magnitude }
  x = ceiling.to_int() else panic("its range was just checked")
  max(x * least_bits_per_nat, x * most_bits_per_nat).floor_div(1_000_000) + 1
}

// Returns a magnitude for ln x, where x is from 2^floor to 2^ceiling.
fn logarithm_magnitude(floor: Int, ceiling: Int) -> Int {
  // ln x is smaller in size than log2(x), which is in this range.
  claim every exponent in floor..=ceiling { size_of(exponent) < pow2(result) }

  largest = u64(max(ceiling.abs(), floor.abs()))
  proof meaning.bit_width_is_length(largest)
  largest.bit_width()
}

fn Reals.measure_magnitude(edit self, real: Real) {
  claim every x: Number {
    if is_below(x, (old self).magnitude(real))
        and every Reals.enclose(_, _, _) returned around { around.holds(x.grains) } {
      is_below(x, @magnitude(real))
    }
  }

  var bits = 32
  while @magnitude(real) > max_estimated_magnitude {
    around = @enclose(real, bits - @magnitude(real))
    @nodes[real].magnitude = min(@magnitude(real), around.magnitude())
    if around.excludes_zero() { return }
    bits *= 2
  }
}
