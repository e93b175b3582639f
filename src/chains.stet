// Works out a number at the end of a long chain of operations, such as a paper's lines make.
//
// To be sure of its result, an operation asks its operands for a few more bits than it needs. Down
// a chain those would add up to thousands, and each new step would need all the others again, a
// little more precisely. So in a chain, a precision is only an aim. Each number keeps the ball that
// its operands' balls give it, however wide, and the aim is raised until the last is narrow enough.
// Aims are on the rungs of a ladder, and no number is worked out twice for one rung.
part of real

// A number is in a chain if it's more than this many operations from a constant.
const default_max_direct_depth = 64

// The first aim has this many bits to spare, and each of the others has twice as many as the last.
const first_spare_bits = 64

// The ball holds the number, but may be wider than the precision that was aimed at.
data Attempt { around: Ball, aim: Int }

fn Reals.is_in_chain(self, real: Real) -> Bool { @nodes[real].depth > @max_direct_depth }

fn Reals.depth_of(self, operation: Operation) -> Size {
  match operation {
    :constant(_) | :pi | :inverse_tanh(_) => 0
    :sum(a, b) | :product(a, b) => max(@nodes[a].depth, @nodes[b].depth) + 1
    :inverse(x) => @nodes[x.real].depth + 1
    :square_root(x) | :logarithm(x) => @nodes[x.real].depth + 1
    :exponential(x) | :sine(x) | :cosine(x) | :arctangent(x) => @nodes[x].depth + 1
  }
}

fn Reals.meet_in_chain(edit self, goal: Request) {
  if not @needs_work(goal) { return }
  var spare = first_spare_bits
  while not is_good_to(@latest_ball(goal.real), goal.precision + guard_bits) {
    aim = @on_rung(Request { ..goal, precision: goal.precision + spare })

    // The whole chain is limited to the goal's bits, so that guard bits don't add up. But if more
    // go missing than those would come to, some step really needs them, and each gets what it asks.
    is_limited = spare <= 2 * guard_bits * @nodes[goal.real].depth
    max_bits = if is_limited { some(@significant_bits(aim)) } else { none }
    for request in reverse @plan(aim, max_bits) { @refresh(request) }
    spare *= 2
  }

  @store(goal, @latest_ball(goal.real))
}

fn is_good_to(around: Ball, precision: Int) -> Bool { around.radius.magnitude() + precision <= 1 }

fn Reals.significant_bits(self, request: Request) -> Int {
  @magnitude(request.real) + request.precision
}

// Raises a request to the next rung. Rungs are 64 significant bits apart, or if it's further, 16 to
// each doubling.
fn Reals.on_rung(self, request: Request) -> Request {
  bits = @significant_bits(request)
  spacing = 1 << max(u64(bits).bit_width() - 5, 6)
  Request { ..request, precision: bits.round_up(spacing) - @magnitude(request.real) }
}

// Returns what to work out for a request, or none if there's nothing to gain.
fn Reals.work_for(self, request: Request) -> Request? {
  if not @needs_work(request) { return none }
  if not @is_in_chain(request.real) { return request }
  aim = @on_rung(request)
  if @nodes[aim.real].attempt is some(last) and last.aim >= aim.precision { none } else { aim }
}

// Returns what to ask of an operand whose user was raised to a rung by `raise` bits. That isn't
// passed on down a chain, or each step would climb another rung.
fn Reals.passed_on(self, operand: Request, raise: Int, max_bits: Int?) -> Request {
  if not @is_in_chain(operand.real) { return operand }
  precision = operand.precision - raise
  most = max_bits else return Request { ..operand, precision }
  Request { ..operand, precision: min(precision, most - @magnitude(operand.real)) }
}

fn Reals.latest_ball(self, real: Real) -> Ball {
  if @nodes[real].attempt is some(last) { last.around } else { @widest_ball(real) }
}

fn Reals.widest_ball(self, real: Real) -> Ball {
  ball.within_one_unit(bigint.zero, -@magnitude(real))
}

// Says whether the operands are good for one bit of the number. If they aren't, a divisor's ball
// might hold zero, for instance.
fn Reals.can_compute(self, real: Real, operands: [Ball]) -> Bool {
  for k, least in @operand_requests(Request { real, precision: 1 - @magnitude(real) }) {
    if not is_good_to(operands[k], least.precision) { return false }
  }

  true
}
