// Real numbers as procedures. Given a precision, each returns an integer that's within one unit of
// the truth, where a unit is 2^-precision.
//
// Whatever may be undecidable, such as whether a divisor is zero, is settled before the number is
// made. So a number that exists can be approximated to any precision, and that never fails.
import ./ball { Ball }
import ./bigint { Big }
import ./decimal
import ./effort { Places }
import ./elementary
import ./fraction { Fraction }
import ./series

// Operands are asked for this many more bits than the result needs.
const guard_bits = 16

// No number may have many more than a million digits before the point.
pub const max_magnitude = decimal.bits_for(1_000_000)

// A magnitude is only an upper bound, so this one serves for any number that's smaller still.
const min_magnitude = -(1 << 40)

// A larger magnitude than this is measured, so that overestimates don't multiply.
const max_estimated_magnitude = 8

pub data TooLarge {}

pub type Real = index of Reals.nodes

// Evidence that a number isn't zero: its size is at least 2^floor. Only `Reals.separate` makes it.
pub type Nonzero { pub readonly real: Real, pub readonly is_negative: Bool, floor: Int }
pub type Positive = Nonzero where not it.is_negative

pub type Operation =
  | constant(Fraction)
  | pi
  | sum(Real, Real)
  | product(Real, Real)
  | inverse(Nonzero)
  | square_root(Positive)
  | exponential(Real)
  | logarithm(Positive)
  | sine(Real)
  | cosine(Real)
  | arctangent(Real)

data Approximation { units: Big, precision: Int }

// The number's size is below 2^magnitude.
type Node { operation: Operation, magnitude: Int, best: Approximation? = none }

// The numbers of one calculation. An operation that's repeated gets the same number, and so shares
// its cache.
pub type Reals {
  pub readonly effort: Places,
  nodes: List<Node> = [],
  known: Map<Operation, Real> = Map(),
}

pub fn Reals.new(effort: Places) -> Reals { Reals { effort } }

pub fn Reals.make(edit self, operation: Operation) -> Real {
  if @known.get(operation) is some(real) { return real }
  magnitude = max(@estimate_magnitude(operation), min_magnitude)
  real = @add_node(operation, magnitude)
  @measure_magnitude(real)
  if @nodes[real].magnitude > max_magnitude { fail TooLarge {} }
  @known[operation] = real
  real
}

fn Reals.add_node(edit self, operation: Operation, magnitude: Int) -> Real {
  @nodes.push(Node { operation, magnitude })
  Real.at(@nodes, @nodes.size - 1)
}

fn Reals.magnitude(self, real: Real) -> Int { @nodes[real].magnitude }

fn Reals.estimate_magnitude(edit self, operation: Operation) -> Int {
  match operation {
    :constant(x) => x.numerator.bit_length() - x.denominator.bit_length() + 1
    :pi => 2
    :sum(a, b) => max(@magnitude(a), @magnitude(b)) + 1
    :product(a, b) => @magnitude(a) + @magnitude(b)
    :inverse(x) => 1 - x.floor
    :square_root(x) => (@magnitude(x.real) + 1).floor_div(2)
    :exponential(x) => exponential_magnitude(@approximate(x, 0).plus(bigint.one))
    :logarithm(x) => u64(max(@magnitude(x.real).abs(), x.floor.abs())).bit_width()
    :sine(_) | :cosine(_) | :arctangent(_) => 1
  }
}

// Returns a magnitude for e^x, where x is at most `ceiling`.
fn exponential_magnitude(ceiling: Big) -> Int {
  if Big(max_magnitude).is_below(ceiling) { fail TooLarge {} }
  if ceiling.is_below(Big(min_magnitude)) { return min_magnitude }

  // log2(e) is between these two numbers of millionths.
  x = ceiling.to_int() else panic("its range was just checked")
  max(x * 1_442_695, x * 1_442_696).floor_div(1_000_000) + 1
}

fn Reals.measure_magnitude(edit self, real: Real) {
  var bits = 32
  while @magnitude(real) > max_estimated_magnitude {
    around = @enclose(real, bits - @magnitude(real))
    @nodes[real].magnitude = min(@magnitude(real), around.magnitude())
    if around.excludes_zero() { return }
    bits *= 2
  }
}

// Returns none if the number can't be told from zero with the effort that's allowed.
pub fn Reals.separate(edit self, real: Real) -> Nonzero? {
  // A number that's known to be tiny has no digits before this, so the effort counts from here.
  start = min(-@magnitude(real), max_magnitude) + guard_bits
  for extra in effort.attempts(decimal.bits_for(@effort)) {
    around = @enclose(real, start + extra)
    if around.excludes_zero() {
      floor = around.center.abs().minus(around.radius).bit_length() - 1 - around.precision
      return Nonzero { real, is_negative: around.center.is_negative, floor }
    }
  }

  none
}

// Returns a ball that holds the number, and whose radius is one unit.
pub fn Reals.enclose(edit self, real: Real, precision: Int) -> Ball {
  ball.within_one_unit(@approximate(real, precision), precision)
}

fn Reals.approximate(edit self, real: Real, precision: Int) -> Big {
  if @magnitude(real) + precision <= 0 { return bigint.zero }

  // With fewer bits, the old error is at most half a unit, and rounding adds at most another half.
  if @nodes[real].best is some(best) and best.precision >= precision {
    return best.units.shifted_to_nearest(precision - best.precision)
  }

  // The precisions in `compute` are chosen to make the ball narrow enough, but aren't trusted to.
  units = @compute(real, precision + guard_bits).to_units(precision)
    else panic("an approximation is within one unit")
  @nodes[real].best = Approximation { units, precision }
  units
}

// Returns a ball that holds the number, and is at most a few hundred units wide.
fn Reals.compute(edit self, real: Real, precision: Int) -> Ball {
  // The series count places after the point, so they need a few even for a rough answer.
  places = max(precision, guard_bits)
  match @nodes[real].operation {
    :constant(x) => ball.ratio(x.numerator, x.denominator, precision)
    :pi => series.pi(places)
    :sum(a, b) => @enclose(a, precision).plus(@enclose(b, precision))
    :product(a, b) => {
      @enclose(a, precision + @magnitude(b)).times(@enclose(b, precision + @magnitude(a)))
    }
    :inverse(x) => ball.one.divided_by(@enclose(x.real, precision - 2 * x.floor), precision)
    :square_root(x) => @enclose(x.real, precision - x.floor.floor_div(2)).square_root(precision)
    :exponential(x) => {
      bits = precision + @magnitude(real)
      elementary.exponential(@enclose(x, bits), bits)
    }
    :logarithm(x) => elementary.logarithm(@enclose(x.real, places - x.floor), places)
    :sine(x) => elementary.direction(@without_whole_turns(x, places), places).sine
    :cosine(x) => elementary.direction(@without_whole_turns(x, places), places).cosine
    :arctangent(x) => elementary.arctangent(@enclose(x, places), places)
  }
}

fn Reals.without_whole_turns(edit self, angle: Real, precision: Size) -> Ball {
  around = @enclose(angle, precision)
  if around.magnitude() <= 3 { return around }
  pi = @make(:pi) catch TooLarge(_) { panic("pi is small") }
  turn = @enclose(pi, precision + around.magnitude()).scaled(1)
  turns = ball.exact(around.divided_by(turn, 0).center)
  around.minus(turn.times(turns))
}
