import big { Integer }
import sim
import tasks
import ./plain

// Each step makes a number from the latest, and perhaps from an earlier one.
type Step =
  | constant(i16, u8)
  | pi
  | sum(u8)
  | product(u8)
  | inverse
  | square_root
  | exponential
  | logarithm
  | sine
  | cosine
  | arctangent

type Steps = List<Step> where it.size <= 8
type Precision = Int where -20 <= it <= 200

data Pair { real: Real, truth: Integer }

fn start(edit reals: Reals, numerator: Int, denominator: Int) -> Pair {
  Pair {
    real: reals.make(:constant(Fraction(numerator, denominator))),
    truth: plain.over(plain.whole(numerator), plain.whole(denominator)),
  }
}

// Every operation makes a chain in one of these, and none does in the other.
fn direct_or_chained() -> Reals { Reals(100, max_direct_depth: each(0, 64)) }

// Returns none for a step that's undefined, or beyond what the model can follow.
fn take_step(edit reals: Reals, made: [Pair], step: Step) -> Pair? {
  Pair { real: x, truth } = made[made.size - 1]
  magnitude = truth.magnitude.bit_length() - plain.bits
  if magnitude > 24 { return none }
  nonzero = if magnitude > -24 { reals.separate(x) } else { none }
  positive = if nonzero is some(found) { Positive.of(found) } else { none }
  (operation, expected): (Operation, Integer) = match step {
    :constant(n, d) => return start(edit reals, n, Int(d) + 1)
    :pi => (:pi, plain.pi())
    :sum(i) => (:sum(x, made[i % made.size].real), truth.add(made[i % made.size].truth))
    :product(i) =>
      (:product(x, made[i % made.size].real), plain.times(truth, made[i % made.size].truth))
    :inverse => (:inverse(try nonzero), plain.over(plain.whole(1), truth))
    :square_root => (:square_root(try positive), plain.square_root(truth))
    :logarithm => (:logarithm(try positive), plain.logarithm(truth))
    :arctangent => (:arctangent(x), plain.arctangent(truth))
    :exponential | :sine | :cosine if magnitude > 5 => return none
    :exponential => (:exponential(x), plain.exponential(truth))
    :sine => (:sine(x), plain.sine(truth))
    :cosine => (:cosine(x), plain.cosine(truth))
  }

  Pair { real: reals.make(operation), truth: expected }
}

test "every approximation, cached or fresh, is within one unit" (
  first: i8,
  steps: Steps,
  precisions: [Precision; 4],
) {
  var reals = direct_or_chained()
  var made: List<Pair> = [start(edit reals, first, 7)]
  for step in steps {
    if take_step(edit reals, made, step) is some(pair) { made.push(pair) }
  }

  for pair in made {
    expect pair.truth.magnitude.bit_length() - plain.bits <= max(reals.magnitude(pair.real), -400)
  }

  for precision in precisions {
    for pair in reverse made {
      expect plain.holds(reals.enclose(pair.real, precision), pair.truth)
    }
  }
}

test "each operation is within one unit as the precision climbs, and as it falls again" {
  var reals = direct_or_chained()
  operand = start(edit reals, each(1, 900, 30_001), 1000)
  step = each(
    Step.sum(0),
    :product(0),
    :inverse,
    :square_root,
    :exponential,
    :logarithm,
    :sine,
    :cosine,
    :arctangent,
  )
  pair = take_step(edit reals, [operand], step) else panic("the operand suits every step")
  for precision in -50..70 {
    expect plain.holds(reals.enclose(pair.real, precision), pair.truth)
  }

  for precision in reverse -50..70 {
    expect plain.holds(reals.enclose(pair.real, precision), pair.truth)
  }
}

test "the best approximation is kept, and is shared by a repeated operation" {
  var reals = Reals(100)
  pi = reals.make(:pi)
  _ = reals.enclose(pi, 300)
  _ = reals.enclose(pi, 20)
  expect reals.make(:pi) == pi and reals.nodes[pi].best?.precision == 300
}

test "the search for a sign stops at the effort that's allowed" {
  var reals = Reals(100)
  zero = reals.make(:sine(reals.make(:pi)))
  expect reals.separate(zero) is none
  expect reals.nodes[zero].best is some(best) and 333 <= best.precision <= 333 + guard_bits

  tiny = reals.make(:constant(Fraction(-1, 10).power(99)))
  expect reals.separate(reals.make(:sum(zero, tiny)))?.is_negative == true
}

test "a huge exponential is refused, and a tiny one is zero to any precision" {
  var reals = Reals(100)
  huge = Fraction(10).power(each(7, 30))
  expect reals.make(:exponential(reals.make(:constant(huge)))) fails TooLarge {}
  tiny = reals.make(:exponential(reals.make(:constant(huge.negated()))))
  expect reals.approximate(tiny, 100_000).is_zero()
}

test "a number that has several users is worked out once for each request" {
  var reals = Reals(100)
  var x = reals.make(:constant(fraction.one))
  for _ in 0..30 {
    x = reals.make(:product(reals.make(:sine(x)), reals.make(:cosine(x))))
  }

  // A sine comes with its cosine, and the first cosine has a shortcut that needs no operand.
  expect reals.plan([Request { real: x, precision: 200 }]).size == 2 * 30

  _ = reals.enclose(x, 200)
  expect reals.plan([Request { real: x, precision: 200 }]).is_empty()
}

test "a shortcut gives the same number as the long way round" {
  var reals = direct_or_chained()
  ratio = reals.make(:constant(Fraction(each(-700, -3, 1, 22), each(1, 7, 180))))
  base = reals.make(:sum(reals.make(:pi), reals.make(:constant(Fraction(each(-3, 1000))))))
  positive = Positive(reals.separate(base) else panic("it isn't zero"))
  operand = each(
    ratio,
    reals.make(:product(ratio, reals.make(:pi))),
    reals.make(:product(ratio, reals.make(:logarithm(positive)))),
  )

  // Adding zero hides the operand's form.
  hidden = reals.make(:sum(operand, reals.make(:constant(fraction.zero))))
  pairs: List<(Operation, Operation)> = [
    (:exponential(operand), :exponential(hidden)),
    (:sine(operand), :sine(hidden)),
    (:cosine(operand), :cosine(hidden)),
  ]

  for (short, long) in pairs {
    for precision in [-5, 3, 60, 1500] {
      difference = reals.approximate(reals.make(short), precision)
        .minus(reals.approximate(reals.make(long), precision))
      expect difference.bit_length() <= 1
    }
  }
}

type Exponent = Int where -2 <= it <= 2

test "the logarithm of a product of small primes is within one unit" (
  exponents: [Exponent; 5],
  precision: Precision,
) {
  var reals = Reals(100), numerator = 1, denominator = 1
  for k, prime in [2, 3, 5, 7, 11] {
    numerator *= prime.pow(max(exponents[k], 0))
    denominator *= prime.pow(max(-exponents[k], 0))
  }

  x = start(edit reals, numerator, denominator)
  pair = take_step(edit reals, [x], :logarithm) else panic("the operand is positive")
  expect plain.holds(reals.enclose(pair.real, precision), pair.truth)
  expect (reals.nodes[pair.real].shortcut is none) == (exponents[4] != 0)
}

test "log2(e) is in the range that an exponential's magnitude allows for" {
  ln_2 = plain.logarithm(plain.whole(2))
  expect ln_2.mul_int(least_bits_per_nat).compare(plain.whole(1_000_000)) < 0
  expect ln_2.mul_int(most_bits_per_nat).compare(plain.whole(1_000_000)) > 0
}

// An estimate is tightest next to a power of two, and a number is first taken for zero at the
// precision that's minus its magnitude.
test "a number is within one unit on both sides of being negligible" {
  var reals = Reals(100)
  (numerator, denominator) =
    (each(1, 1023, 1024, 1025, -1023, -4095), each(1, 3, 64, 1024, 1 << 20))
  operand = start(edit reals, numerator, denominator)
  step = each(Step.sum(0), :product(0), :inverse, :square_root, :exponential, :logarithm, :sine)
  for pair in [operand, take_step(edit reals, [operand], step) else return] {
    edge = -reals.magnitude(pair.real)
    expect pair.truth.magnitude.bit_length() - plain.bits <= -edge
    for precision in edge - 1..=edge + 2 {
      expect plain.holds(reals.enclose(pair.real, precision), pair.truth)
    }
  }
}

test "an estimate that's too low is noticed when the number is worked out" {
  sim.allow_panics(1)
  expect tasks.isolated(() => {
    var reals = Reals(100)
    reals.nodes[reals.pi()].magnitude = 1
    reals.approximate(reals.pi(), 50)
  }) fails tasks.StopReport { .. }
}

test "taking whole turns away allows for the error in pi" {
  angle = each(-100, 9, 100)
  rest = without_whole_turns([ball.whole(angle), series.pi(100).cut_to(20)])
  turns = plain.pi().mul_int(2 * (angle * 7 / 44))
  expect plain.holds(rest, plain.whole(angle).sub(turns))
}

fn constant(edit reals: Reals, x: Fraction) -> Real { reals.make(:constant(x), x.bit_length()) }

// Adds 2^bits and takes it away again, and then scales by 2^scale and back.
fn disguised(edit reals: Reals, x: Real, bits: Size, scale: Size) -> Real {
  (large, factor) = (Fraction(2).power(bits), Fraction(2).power(scale))
  more = reals.make(:sum(x, constant(edit reals, large)))
  same = reals.make(:sum(more, constant(edit reals, large.negated())))
  small = reals.make(:product(same, constant(edit reals, factor.inverse())))
  reals.make(:product(small, constant(edit reals, factor)))
}

test "in a chain, each operation is within one unit, however many bits its operand has lost" {
  step = each(Step.product(0), :inverse, :square_root, :exponential, :logarithm, :sine, :arctangent)
  (numerator, depth) = (each(3, 900, 30_001), each(0, 3))
  for lost in 0..300 by 7 {
    var reals = Reals(100, max_direct_depth: depth)
    operand = start(edit reals, numerator, 1000)
    hidden = Pair { ..operand, real: disguised(edit reals, operand.real, lost, lost / 2) }
    pair = take_step(edit reals, [hidden], step) else panic("the operand suits every step")
    for precision in [0, 50, 130, 400] {
      expect plain.holds(reals.enclose(pair.real, precision), pair.truth)
      expect plain.holds(reals.latest_ball(pair.real), pair.truth)
    }
  }
}

// The logistic map is chaotic, so each step needs the ones before it more precisely.
test "a chain is seldom worked out again as it grows, even if each step is asked about" {
  var reals = Reals(100)
  (rate, minus_rate) = (constant(edit reals, Fraction(4)), constant(edit reals, Fraction(-4)))
  var steps: List<Real> = [constant(edit reals, Fraction(1, 3))], aims = Set<Int>()
  for n in 0..500 {
    x = steps[n]
    rest = reals.make(:sum(rate, reals.make(:product(minus_rate, x))))
    steps.push(reals.make(:product(x, rest)))
    expect reals.separate(steps[n + 1])?.is_negative == false
    if n >= 50 and reals.nodes[steps[50]].aimed is some(last) { aims.add(last.aim) }
  }

  expect 2 <= aims.size <= 8 and aims.all(aim => aim <= 5 * 500)
}

test "a chain isn't worked out to the length of a large angle that it's part of" {
  var reals = Reals(100, max_direct_depth: 5)
  var x = constant(edit reals, fraction.one)
  for _ in 0..20 { x = reals.make(:arctangent(x)) }
  angle = reals.make(:sum(x, constant(edit reals, Fraction(2).power(10_000))))
  _ = reals.enclose(reals.make(:sine(angle)), 100)
  expect reals.nodes[x].aimed is some(last) and last.aim < 2000
}
