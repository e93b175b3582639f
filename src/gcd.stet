// The greatest common divisor, by Euclid's algorithm. Its first steps depend only on the top bits,
// so many are found from those and then taken at once, by fast products.
part of bigint

// Fewer bits than this are faster to take off by Lehmer's method alone.
const min_halved_bits = 128

// Steps are found from this many more top bits than they need.
const spare_bits = 128

// Some steps, which take (x, y) to (a x + b y, c x + d y).
data Steps { a: Big, b: Big, c: Big, d: Big }

spec fn Steps.determinant(self) -> Int {
  opaque

  @a.value() * @d.value() - @b.value() * @c.value()
}

// Such steps keep a pair's divisors, so a poor choice of them can only waste time.
spec fn Steps.can_be_undone(self) -> Bool { size_of(@determinant()) == 1 }

pub spec fn have_same_divisors(a: Int, b: Int, c: Int, d: Int) -> Bool {
  every n: Divisor {
    (divides(n.value, a) and divides(n.value, b)) == (divides(n.value, c) and divides(n.value, d))
  }
}

pub fn Big.gcd(self, other: Big) -> Big {
  claim result.value() >= 0
  claim if transform_is_exact() {
    have_same_divisors(result.value(), 0, @value(), other.value())
  }

  claim if transform_is_exact() and not result.is_zero() {
    divides(result.size(), @value()) and divides(result.size(), other.value())
  }

  var x = copy self, y = copy other
  while not y.is_zero() {
    invariant if transform_is_exact() {
      have_same_divisors(x.value(), y.value(), @value(), other.value())
    }

    _ = advance(edit x, edit y, x.bit_length() / 3)
  }

  proof steps_keep_divisors(x.value(), 0, signed(x.is_negative, 1), 0, 0, 1)
  common = x.abs()
  proof if transform_is_exact() and not common.is_zero() {
    divides_both(common.value(), @value(), other.value())
  }

  common
}

// Makes y smaller in size, by up to about this many bits unless one step takes more. Returns the
// steps that it took. Either number may be negative.
fn advance(edit x: Big, edit y: Big, bits: Int) -> Steps {
  require not y.is_zero()
  claim if transform_is_exact() { result.can_be_undone() }
  claim if transform_is_exact() {
    have_same_divisors(x.value(), y.value(), (old x).value(), (old y).value())
  }

  if steps_from_top(x, y, bits) is some(steps) {
    next = combination(steps.c, x, steps.d, y)
    if limbs.compare(next.magnitude, y.magnitude) < 0 {
      proof if transform_is_exact() {
        steps_keep_divisors(
          x.value(),
          y.value(),
          steps.a.value(),
          steps.b.value(),
          steps.c.value(),
          steps.d.value(),
        )
      }

      (x, y) = (combination(steps.a, x, steps.b, y), next)
      return steps
    }
  }

  (quotient, rest) = x.divided_with_remainder(y)
  proof steps_keep_divisors(x.value(), y.value(), 0, 1, 1, -quotient.value())
  x = replace(edit y, rest)
  Steps { a: zero, b: one, c: one, d: quotient.negated() }
}

// Returns none if the top bits show no steps. Taking n bits off needs the top 2n, and those are
// worked on half at a time.
fn steps_from_top(x: Big, y: Big, bits: Int) -> Steps? {
  claim if transform_is_exact() and result is some(steps) { steps.can_be_undone() }

  gap = x.bit_length() - y.bit_length()
  if gap < 0 or gap >= bits { return none }
  if bits < min_halved_bits { return lehmer_steps(x, y) }

  dropped = max(x.bit_length() - 2 * bits - spare_bits, 0)
  var top_x = x.shifted(-dropped), top_y = y.shifted(-dropped)
  goal = top_x.bit_length() - bits
  var total = advance(edit top_x, edit top_y, bits / 2)
  while top_y.bit_length() > goal {
    total = advance(edit top_x, edit top_y, min(top_x.bit_length() - goal, bits / 2)).after(total)
  }

  total
}

// Runs Euclid's algorithm on the bits that fit in an Int, for as long as the rest can't change a
// quotient. x has to be at least as long as y.
fn lehmer_steps(x: Big, y: Big) -> Steps? {
  claim if result is some(steps) { steps.can_be_undone() }

  dropped = max(x.bit_length() - 61, 0)
  var u = x.bits_from(dropped), v = y.bits_from(dropped)
  var a = 1, b = 0, c = 0, d = 1
  while v + c != 0 and v + d != 0 {
    // Each step only changes the determinant's sign.
    invariant size_of(a * d - b * c) == 1

    quotient = (u + a) / (v + c)
    if quotient != (u + b) / (v + d) { break }
    (a, b, c, d) = (c, d, a - quotient * c, b - quotient * d)
    (u, v) = (v, u - quotient * v)
  }

  if b == 0 { return none }
  if x.is_negative != y.is_negative { (b, d) = (-b, -d) }
  Steps { a: Big(a), b: Big(b), c: Big(c), d: Big(d) }
}

fn Steps.after(self, first: Steps) -> Steps {
  claim if transform_is_exact() { result.determinant() == @determinant() * first.determinant() }

  Steps {
    a: combination(@a, first.a, @b, first.c),
    b: combination(@a, first.b, @b, first.d),
    c: combination(@c, first.a, @d, first.c),
    d: combination(@c, first.b, @d, first.d),
  }
}

fn combination(a: Big, x: Big, b: Big, y: Big) -> Big {
  claim if transform_is_exact() {
    result.value() == a.value() * x.value() + b.value() * y.value()
  }

  a.times(x).plus(b.times(y))
}
