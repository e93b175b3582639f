// Quicker ways to approximate some numbers. A shortcut changes how a number is worked out, but not
// which number it is, so it has no bearing on what's exact or undecided.
part of real

// Fractions with longer parts than this are faster by the general methods.
const max_ratio_bits = 24

type Shortcut =
  | exponential(ShortRatio)
  | direction(ShortRatio)
  | half_turns(ShortRatio)       // The direction of a fraction of pi.
  | power(Positive, ShortRatio)  // exp(ln(x) * fraction)

fn Reals.shortcut_for(self, operation: Operation) -> Shortcut? {
  match operation {
    :exponential(x) => {
      if @short_ratio(x) is some(ratio) { return :exponential(ratio) }
      (ratio, factor) = @as_multiple(x)
      :logarithm(base) = @nodes[factor].operation else return none
      :power(base, ratio)
    }
    :cosine(x) => {
      if @short_ratio(x) is some(ratio) { return :direction(ratio) }
      (ratio, factor) = @as_multiple(x)
      if factor == @pi() { :half_turns(ratio) } else { none }
    }
    else => none
  }
}

fn Reals.short_ratio(self, real: Real) -> ShortRatio? {
  :constant(x) = @nodes[real].operation else return none
  if x.is_zero() or x.bit_length() > max_ratio_bits { return none }
  ShortRatio {
    numerator: i32(try x.numerator.to_int()),
    denominator: i32(try x.denominator.to_int()),
  }
}

// Returns a short fraction and a number whose product is `real`. The fraction may just be 1.
fn Reals.as_multiple(self, real: Real) -> (ShortRatio, Real) {
  if @nodes[real].operation is :product(a, b) and @short_ratio(a) is some(ratio) {
    return (ratio, b)
  }

  (ShortRatio { numerator: 1, denominator: 1 }, real)
}

// Like `operand_requests`, for a number of this magnitude.
fn Shortcut.needs(self, magnitude: Int, working: Int) -> List<(Real, Int)> {
  match self {
    :exponential(_) | :direction(_) | :half_turns(_) => []
    :power(base, x) => [(base.real, working + magnitude + x.bit_length() + 1 - base.floor)]
  }
}

fn Shortcut.compute(self, operands: [Ball], magnitude: Int, working: Int) -> Result {
  places = max(working, min_places)
  match self {
    :exponential(x) => :one(elementary.exponential_of_ratio(x, working + magnitude))
    :direction(x) => :point(elementary.direction_of_ratio(x, places))
    :half_turns(x) => :point(algebraic.direction_of_half_turns(x, places))
    :power(_, x) => :one(algebraic.power(operands[0], x, working + magnitude))
  }
}
