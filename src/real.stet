// Real numbers as procedures. Given a precision, each returns an integer that's within one unit of
// the truth, where a unit is 2^-precision.
//
// Whatever may be undecidable, such as whether a divisor is zero, is settled before the number is
// made. So a number that exists can be approximated to any precision, and that never fails.
//
// `approximate` has two ways to fill a number's cache. Most numbers take the one in direct.stet,
// and those at the end of a long chain take the one in chains.stet. This file has what both share.
part shortcuts, magnitudes, direct, chains

import ./algebraic
import ./ball { Ball, is_within_one_unit }
import ./bigint { Big }
import ./decimal
import ./dyadic { Number, two_to, unity }
import ./effort { Places }
import ./curves { Point }
import ./elementary { ShortRatio }
import ./fraction { Fraction }
import ./meaning { size_of }
import ./newton
import ./series

// Operands are asked for this many more bits than the result needs.
const guard_bits = 8

// The series count places after the point, so they need a few even for a rough answer.
const min_places = 16

// An angle of a larger magnitude than this has its whole turns taken away.
const max_direct_angle = 3

// No number may have many more than a million digits before the point.
const default_max_magnitude = decimal.bits_for(1_000_000)

pub data TooLarge {}

pub type Real = index of Reals.nodes

// Evidence that a number isn't zero: its size is at least 2^floor. Only `Reals.separate` makes it.
pub type Nonzero {
  pub readonly real: Real,
  pub readonly is_negative: Bool,
  pub readonly floor: Int,
}

pub type Positive = Nonzero where not it.is_negative

pub type Operation =
  | constant(Fraction)
  | pi
  | sum(Real, Real)
  | product(Real, Real)
  | inverse(Nonzero)
  | square_root(Positive)
  | exponential(Real)
  | logarithm(Positive)
  | sine(Real)
  | cosine(Real)
  | arctangent(Real)
  | inverse_tanh(Int)  // atanh(1 / n), for an n of at least 2

// A request is met when the number is known to within one unit of this precision.
data Request { real: Real, precision: Int }
data Approximation { units: Big, precision: Int }

type Node {
  operation: Operation,
  shortcut: Shortcut?,
  magnitude: Int,
  depth: Size,  // This counts the operations on the longest way down to a constant.
  best: Approximation? = none,
  aimed: AimedBall? = none,  // Only a number in a chain has one.
}

// Says whether the node's magnitude and best approximation are true of x.
spec fn Node.is_true_of(self, x: Number) -> Bool {
  size_of(x.grains) < two_to(@magnitude)
    and if @best is some(best) { is_within_one_unit(best.units, best.precision, x) }
}

// A cosine and its sine are worked out together.
type Result = one(Ball) | point(Point)

// The numbers of one calculation. An operation that's repeated gets the same number, and so shares
// its cache.
pub type Reals {
  pub readonly effort: Places,
  pub readonly max_magnitude: Size,
  max_direct_depth: Size,
  nodes: List<Node> = [],
  known: Map<Operation, Real> = Map(),
  // Evidence is part of an operation, so a number's has to be the same each time.
  separated: Map<Real, Nonzero> = Map(),
}

pub fn Reals.new(
  effort: Places,
  max_magnitude: Size = default_max_magnitude,
  max_direct_depth: Size = default_max_direct_depth,
) -> Reals {
  var reals = Reals { effort, max_magnitude, max_direct_depth }
  _ = reals.make_small(:pi)
  reals
}

// Pi is made first, so that any angle can be reduced by it.
fn Reals.pi(self) -> Real { Real.at(@nodes, 0) }

// A number that's only a piece of a value may be `allowance` bits over the limit on size.
pub fn Reals.make(edit self, operation: Operation, allowance: Size = 0) -> Real {
  limit = @max_magnitude + allowance
  real = @find_or_add(operation, limit)
  if @magnitude(real) > limit { fail TooLarge {} }
  real
}

fn Reals.find_or_add(edit self, operation: Operation, limit: Int) -> Real {
  if @known.get(operation) is some(real) { return real }
  if operation is :sine(x) { return @sine_beside(@make(:cosine(x))) }
  estimate = @estimate_magnitude(operation, limit)
  magnitude = max(estimate, min_magnitude)
  proof higher_estimate_holds(self, operation, estimate, magnitude)
  real = @add_node(operation, magnitude)
  if operation is :cosine(x) { _ = @add_node(:sine(x), magnitude) }
  @measure_magnitude(real)
  @known[operation] = real
  real
}

fn Reals.make_small(edit self, operation: Operation) -> Real {
  @make(operation) catch TooLarge(_) { panic("the number is small") }
}

fn Reals.add_node(edit self, operation: Operation, magnitude: Int) -> Real {
  // A number that's taken for zero is never worked out, so nothing would notice a low estimate.
  proved require @stays_below(operation, magnitude)

  // A shortcut may make operands of its own, which have to come first.
  shortcut = @shortcut_for(operation)
  @nodes.push(Node { operation, shortcut, magnitude, depth: @depth_of(operation) })
  Real.at(@nodes, @nodes.size - 1)
}

// A sine is made with its cosine, and comes just after it.
fn Reals.sine_beside(self, cosine: Real) -> Real { Real.at(@nodes, Int(cosine) + 1) }

// Returns the number whose working out gives this one, which for a sine is its cosine.
fn Reals.worked_out_by(self, real: Real) -> Real {
  if @nodes[real].operation is :sine(_) { Real.at(@nodes, Int(real) - 1) } else { real }
}

fn Reals.magnitude(self, real: Real) -> Int { @nodes[real].magnitude }

// Returns none if the number can't be told from zero with the effort that's allowed.
pub fn Reals.separate(edit self, real: Real) -> Nonzero? {
  if @separated.get(real) is some(found) { return found }

  // A number that's known to be tiny has no digits before this, so the effort counts from here.
  start = min(-@magnitude(real), @max_magnitude) + guard_bits
  for extra in effort.attempts(decimal.bits_for(@effort)) {
    precision = start + extra
    if as_nonzero(real, @approximate(real, precision), precision) is some(found) {
      @separated[real] = found
      return found
    }
  }

  none
}

// Returns none if an approximation of the number doesn't tell it from zero.
fn as_nonzero(real: Real, take units: Big, precision: Int) -> Nonzero? {
  claim (result is none) == (units.size() < 2)
  claim every x: Number {
    if result is some(found) and is_within_one_unit(units, precision, x) {
      found.real == real
        and found.is_negative == (x.grains < 0)
        and two_to(found.floor) <= size_of(x.grains)
    }
  }

  is_negative = units.is_negative
  spec (signed_units, size) = (units.value(), units.size())
  least = units.abs().minus(bigint.one)
  if least.sign() <= 0 { return none }
  length = least.bit_length()
  proof {
    dyadic.two_to_more(-precision, length - 1)
    mul_monotonic(pow2(length - 1) + 1, size, two_to(-precision))
  }

  Nonzero { real, is_negative, floor: length - 1 - precision }
}

// Returns a ball that holds the number, and whose radius is one unit.
pub fn Reals.enclose(edit self, real: Real, precision: Int) -> Ball {
  ball.within_one_unit(@approximate(real, precision), precision)
}

fn Reals.approximate(edit self, real: Real, precision: Int) -> Big {
  claim every x: Number {
    if @nodes[real].is_true_of(x) { is_within_one_unit(result, precision, x) }
  }

  goal = Request { real, precision }
  if @is_in_chain(real) { @meet_in_chain(goal) } else { @meet_directly([goal]) }
  @cached(goal) else panic("the request was just met")
}

// Returns none if the request needs work.
fn Reals.cached(self, request: Request) -> Big? {
  claim every x: Number {
    if result is some(units) and @nodes[request.real].is_true_of(x) {
      is_within_one_unit(units, request.precision, x)
    }
  }

  claim (result is none) == @needs_work(request)

  if @is_negligible(request) {
    proof dyadic.two_to_grows(@magnitude(request.real), -request.precision)
    return bigint.zero
  }

  best = try @nodes[request.real].best
  if best.precision < request.precision { return none }

  // With fewer bits, the old error is at most half a unit, and rounding adds at most another half.
  proof dyadic.two_to_grows(-best.precision, -request.precision)
  ball.rounded(best.units, best.precision, request.precision)
}

// Says whether the number is smaller than one unit, so that zero approximates it.
fn Reals.is_negligible(self, request: Request) -> Bool {
  @magnitude(request.real) + request.precision <= 0
}

fn Reals.needs_work(self, request: Request) -> Bool {
  if @nodes[request.real].best is some(best) and best.precision >= request.precision {
    return false
  }

  not @is_negligible(request)
}

// Returns the ball for a request that has been met.
fn Reals.cached_ball(self, request: Request) -> Ball {
  units = @cached(request) else panic("operands come first")
  ball.within_one_unit(units, request.precision)
}

// Meets a request from a ball that holds the number, by making that its best approximation. The
// caller chose its precisions to make the ball narrow enough, but they aren't trusted to.
fn Reals.cache(edit self, request: Request, around: Ball) {
  claim every x: Number {
    if around.holds(x.grains) and (old self).nodes[request.real].is_true_of(x) {
      @nodes[request.real].is_true_of(x)
    }
  }

  units = around.to_units(request.precision) else panic("an approximation is within one unit")
  @nodes[request.real].best = Approximation { units, precision: request.precision }
}

// The numbers that are waiting to be planned, each with a precision.
type Agenda { waiting: Heap<(Real, Int)> = Heap() }

fn Agenda.add(edit self, real: Real, precision: Int) {
  @waiting.push((real, precision), is_more_urgent)
}

// Removes the number that was made last, and returns it with the most that any user asked of it. So
// a number that has several users is only worked out once.
fn Agenda.next(edit self) -> (Real, Int)? {
  (real, precision) = try @waiting.pop(is_more_urgent)
  while @waiting.peek() is some((other, _)) and other == real { _ = @waiting.pop(is_more_urgent) }
  (real, precision)
}

// A number is made after its operands, so all its users have asked before its turn.
fn is_more_urgent(a: (Real, Int), b: (Real, Int)) -> Bool { (Int(a.0), a.1) > (Int(b.0), b.1) }

// Returns what an operation asks of its operands, so that the error of each moves the result by
// only a few units of the working precision.
fn Reals.operand_requests(self, request: Request) -> List<Request> {
  working = request.precision + guard_bits
  places = max(working, min_places)
  node = @nodes[request.real]
  needs: List<(Real, Int)> = match node.operation {
    _ if node.shortcut is some(shortcut) => shortcut.needs(node.magnitude, working)
    :constant(_) | :pi | :inverse_tanh(_) => []
    :sum(a, b) => [(a, working), (b, working)]
    :product(a, b) => [(a, working + @magnitude(b)), (b, working + @magnitude(a))]
    :inverse(x) => [(x.real, working - 2 * x.floor)]
    :square_root(x) => [(x.real, working - x.floor.floor_div(2))]
    :exponential(x) => [(x, working + node.magnitude)]
    :logarithm(x) => [(x.real, places - x.floor)]
    :sine(x) | :cosine(x) if @magnitude(x) > max_direct_angle => [
      (x, places),
      (@pi(), places + @magnitude(x)),
    ]
    :sine(x) | :cosine(x) | :arctangent(x) => [(x, places)]
  }

  needs.map(((real, precision)) => Request { real, precision })
}

// Returns the number with a ball that holds it, and after a cosine its sine too. The balls are only
// as narrow as the operands allow.
fn Reals.work_out(self, real: Real, precision: Int, operands: [Ball]) -> List<(Real, Ball)> {
  found: List<(Real, Ball)> = match take compute(@nodes[real], operands, precision + guard_bits) {
    :one(around) => [(real, around)]
    :point(point) => [(real, point.cosine), (@sine_beside(real), point.sine)]
  }

  // The estimate of a number's magnitude isn't trusted.
  for (number, around) in found {
    if around.least() is some(least) and least.magnitude() > @magnitude(number) {
      panic("a number is below its magnitude")
    }
  }

  found
}

// Returns a ball that holds the number. `operands` are as `operand_requests` lists them.
fn compute(node: Node, operands: [Ball], working: Int) -> Result {
  if node.shortcut is some(shortcut) { return shortcut.compute(operands, node.magnitude, working) }
  places = max(working, min_places)
  :one(match node.operation {
    :constant(x) => newton.ratio(x.numerator, x.denominator, working)
    :pi => series.pi(places)
    :sum(_, _) => operands[0].plus(operands[1])
    :product(_, _) => operands[0].times(operands[1], working)
    :inverse(_) => newton.quotient(ball.one, operands[0], working)
    :square_root(_) => newton.square_root(operands[0], working)
    :exponential(_) => elementary.exponential(operands[0], working + node.magnitude)
    :logarithm(_) => elementary.logarithm(operands[0], places)
    :sine(_) | :cosine(_) =>
      return :point(elementary.direction(without_whole_turns(operands), places))
    :arctangent(_) => elementary.arctangent(operands[0], places)
    :inverse_tanh(n) => series.arctangent_of_inverse(:hyperbola, Big(n), places)
  })
}

// Takes an angle, followed by pi if the angle may be large.
fn without_whole_turns(operands: [Ball]) -> Ball {
  [angle, pi] = operands else return operands[0]
  turn = pi.scaled(1)
  angle.minus(turn.times(newton.quotient(angle, turn, 0).cut_to(0).midpoint(), turn.precision))
}
