// Works out a number at the end of a long chain of operations, such as a paper's lines make.
//
// To be sure of its result, an operation asks its operands for a few more bits than it needs. Down
// a chain those would add up to thousands, and each new step would need all the others again, a
// little more precisely. So the steps of a chain get aims, which they may miss, in place of
// requests. Each keeps the ball that its operands' balls give it, however wide, and the chain gets
// another pass with higher aims until the last ball is narrow enough. Aims are on the rungs of a
// ladder, and no number is worked out twice for one rung.
part of real

// A number is in a chain if it's more than this many operations from a constant.
const default_max_direct_depth = 64

// The first aim has this many bits to spare, and each of the others has twice as many as the last.
const first_spare_bits = 64

// A precision to work a number out to, which its ball may fall short of.
data Aim { real: Real, precision: Int }

// The ball holds the number, but may be wider than the precision that was aimed at.
data AimedBall { around: Ball, aim: Int }

// One pass along a chain. It has aims for the chain's numbers, each before its operands', and
// requests for the operands that aren't in a chain.
data Pass { aims: List<Aim> = [], requests: List<Request> = [] }

// Returns the request that would be met if the aim were hit.
fn Aim.request(self) -> Request { Request { real: @real, precision: @precision } }

fn Reals.is_in_chain(self, real: Real) -> Bool { @nodes[real].depth > @max_direct_depth }

fn Reals.depth_of(self, operation: Operation) -> Size {
  match operation {
    :constant(_) | :pi | :inverse_tanh(_) => 0
    :sum(a, b) | :product(a, b) => max(@nodes[a].depth, @nodes[b].depth) + 1
    :inverse(x) => @nodes[x.real].depth + 1
    :square_root(x) | :logarithm(x) => @nodes[x.real].depth + 1
    :exponential(x) | :sine(x) | :cosine(x) | :arctangent(x) => @nodes[x].depth + 1
  }
}

// Makes passes with ever higher aims, until the goal's ball is narrow enough to cache.
fn Reals.meet_in_chain(edit self, goal: Request) {
  if not @needs_work(goal) { return }
  var spare = first_spare_bits
  while not is_good_to(@latest_ball(goal.real), goal.precision + guard_bits) {
    aim = @on_rung(Aim { real: goal.real, precision: goal.precision + spare })

    // The whole chain is limited to the goal's bits, so that guard bits don't add up. But if more
    // go missing than those would come to, some step really needs them, and each gets what it asks.
    is_limited = spare <= 2 * guard_bits * @nodes[goal.real].depth
    pass = @plan_pass(aim, if is_limited { some(@significant_bits(aim)) } else { none })
    @meet_directly(pass.requests)
    for step in reverse pass.aims { @work_toward(step) }
    spare *= 2
  }

  @cache(goal, @latest_ball(goal.real))
}

fn is_good_to(around: Ball, precision: Int) -> Bool { around.radius.magnitude() + precision <= 1 }

fn Reals.significant_bits(self, aim: Aim) -> Int { @magnitude(aim.real) + aim.precision }

// Raises an aim to the next rung. Rungs are 64 significant bits apart, or if it's further, 16 to
// each doubling.
fn Reals.on_rung(self, aim: Aim) -> Aim {
  bits = @significant_bits(aim)
  spacing = 1 << max(u64(bits).bit_width() - 5, 6)
  Aim { ..aim, precision: bits.round_up(spacing) - @magnitude(aim.real) }
}

// No number in the chain is asked for more than `max_bits` significant bits.
fn Reals.plan_pass(self, goal: Aim, max_bits: Int?) -> Pass {
  var pass = Pass {}, agenda = Agenda {}
  agenda.add(@worked_out_by(goal.real), goal.precision)
  while agenda.next() is some((real, asked)) {
    aim = @useful_aim(Aim { real, precision: asked }) else continue
    pass.aims.push(aim)
    for operand in @operand_requests(aim.request()) {
      if @is_in_chain(operand.real) {
        passed_on = @precision_passed_on(operand, aim.precision - asked, max_bits)
        agenda.add(@worked_out_by(operand.real), passed_on)
      } else {
        pass.requests.push(operand)
      }
    }
  }

  pass
}

// Returns the aim on its rung, or none if there's nothing to gain from it.
fn Reals.useful_aim(self, asked: Aim) -> Aim? {
  if not @needs_work(asked.request()) { return none }
  aim = @on_rung(asked)
  if @nodes[aim.real].aimed is some(last) and last.aim >= aim.precision { none } else { aim }
}

// Returns what to ask of an operand whose user was raised to a rung by `raise` bits. That isn't
// passed on down a chain, or each step would climb another rung.
fn Reals.precision_passed_on(self, operand: Request, raise: Int, max_bits: Int?) -> Int {
  precision = operand.precision - raise
  most = max_bits else return precision
  min(precision, most - @magnitude(operand.real))
}

// Gives a number the ball that follows from its operands' balls as they are now.
fn Reals.work_toward(edit self, aim: Aim) {
  operands = @operand_requests(aim.request()).map(operand => @nearest_ball(operand))
  if not @can_compute(aim.real, operands) {
    @nodes[aim.real].aimed = AimedBall { around: @widest_ball(aim.real), aim: aim.precision }
    return
  }

  for (real, around) in take @work_out(aim.real, aim.precision, operands) {
    @nodes[real].aimed = AimedBall { around, aim: aim.precision }
  }
}

// Returns the ball that comes nearest to meeting a request. Only one in a chain may fall short.
fn Reals.nearest_ball(self, request: Request) -> Ball {
  if @is_in_chain(request.real) and @needs_work(request) {
    @latest_ball(request.real).cut_to(request.precision)
  } else {
    @cached_ball(request)
  }
}

fn Reals.latest_ball(self, real: Real) -> Ball {
  if @nodes[real].aimed is some(last) { last.around } else { @widest_ball(real) }
}

fn Reals.widest_ball(self, real: Real) -> Ball {
  ball.within_one_unit(bigint.zero, -@magnitude(real))
}

// Says whether the operands are good for one bit of the number. If they aren't, a divisor's ball
// might hold zero, for instance.
fn Reals.can_compute(self, real: Real, operands: [Ball]) -> Bool {
  for k, least in @operand_requests(Request { real, precision: 1 - @magnitude(real) }) {
    if not is_good_to(operands[k], least.precision) { return false }
  }

  true
}
