// The whole numbers on either side of a value. They're settled before anything goes on from them,
// so they're plain integers, which keep nothing of where they came from.
import ./ball { Ball }
import ./bigint { Big }
import ./decimal
import ./dyadic { Number, two_to, unity }
import ./effort
import ./meaning { is_quotient }
import ./products { transform_is_exact }
import ./real { Real, Reals }
import ./value { Problem, Value }

// Even with no extra effort, bounds are this many bits finer than a whole number.
const guard_bits = 16

spec fn is_floor_of(n: Big, x: Number) -> Bool { is_quotient(n.value(), x.grains, unity()) }

// A sign that isn't known fits any number.
spec fn fits_sign(x: Number, sign: Int?) -> Bool {
  (if sign == -1 { x.grains < 0 }) and if sign == 1 { x.grains > 0 }
}

// Returns the greatest whole number that isn't above x.
pub fn floor(edit reals: Reals, x: Value) -> Big {
  claim if transform_is_exact() and x.fraction() is some(q) {
    succeeds and result.value() * q.below() <= q.above() < (result.value() + 1) * q.below()
  }

  if x.fraction() is some(exact) { return exact.floor() }
  real = value.to_real(edit reals, x)
  floor_of_real(edit reals, real, value.known_sign(edit reals, x))
    else fail Problem.undecided("the argument of floor or ceil can't be told from a whole number")
}

// Returns the least whole number that isn't below x.
pub fn ceiling(edit reals: Reals, x: Value) -> Big {
  claim if transform_is_exact() and x.fraction() is some(q) {
    succeeds and (result.value() - 1) * q.below() < q.above() <= result.value() * q.below()
  }

  floor(edit reals, x.negated()).negated()
}

// Returns none if the number can't be told from a whole number with the effort that's allowed.
fn floor_of_real(edit reals: Reals, real: Real, sign: Int?) -> Big? {
  // It's never a guess, as long as the number has that sign and is in each ball that's found for
  // it.
  claim every x: Number {
    if result is some(found)
        and fits_sign(x, sign)
        and every Reals.enclose(_, _, _) returned around { around.holds(x.grains) } {
      is_floor_of(found, x)
    }
  }

  for extra in effort.attempts(decimal.bits_for(reals.effort), guard_bits) {
    if floor_of_ball(reals.enclose(real, guard_bits + extra), sign) is some(found) { return found }
  }

  none
}

// Returns none unless everything of this sign in the ball has the same floor. The sign settles a
// number such as exp(-10^100), which no ball could tell from zero.
fn floor_of_ball(around: Ball, sign: Int?) -> Big? {
  claim every x: Number {
    if result is some(found) and fits_sign(x, sign) and around.holds(x.grains) {
      is_floor_of(found, x)
    }
  }

  low = floor_of_units(around.low(), around.precision)
  high = floor_of_units(around.high(), around.precision)
  if low == high or (sign == -1 and low == Big(-1)) { return low }
  if sign == 1 and high.is_zero() { high } else { none }
}

// Returns the floor of units * 2^-precision. A shift is much faster than a division.
fn floor_of_units(units: Big, precision: Int) -> Big {
  claim is_quotient(result.value(), units.value() * two_to(-precision), unity())

  cut = units.shifted(-precision)
  found = if units.is_below(cut.shifted(precision)) { cut.minus(bigint.one) } else { cut }
  proof if precision > 0 {
    prove is_quotient(found.value(), units.value(), pow2(precision))
    dyadic.two_to_more(-precision, precision)
  } else {
    prove found.value() == units.value() * pow2(-precision)
    dyadic.two_to_more(0, -precision)
  }

  found
}
