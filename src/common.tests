// What the tests of expressions and values share.
import big { Integer }
import ./plain
import ./real { Reals }
import ./value { Value, to_real }

// This is zero, but not in a way that the calculator can see.
pub const hidden_zero = "(sin(1)^2 + cos(1)^2 - 1)"

// Says whether a value agrees with the plain model's number.
pub fn is_close(edit reals: Reals, x: Value, truth: Integer) -> Bool {
  real = to_real(edit reals, x)
  plain.holds(reals.enclose(real, 100), truth) and plain.holds(reals.enclose(real, 200), truth)
}
