// Takes an expression as far as a value that can be cut off or rounded, or else refuses it.
import ./expression { Expression }
import ./fraction { Fraction }
import ./real { Real, Reals }
import ./refusals { Refusal }
import ./value { Problem, Value }

pub type Source = fraction(Fraction) | real(Real)

// A value that's defined and isn't too large, and the number that its digits come from.
pub type Quantity { pub readonly value: Value, pub readonly source: Source }

pub fn parse(text: Str) -> Expression {
  expression.parse(text) catch error { fail refusals.unreadable(error) }
}

pub fn evaluate(
  edit reals: Reals,
  formula: Expression,
  named: Map<Text, Value> = Map(),
) -> Quantity {
  {
    found = expression.evaluate(edit reals, formula, named)
    if found.fraction() is some(x) { return Quantity { value: found, source: :fraction(x) } }
    Quantity { value: found, source: :real(value.to_real(edit reals, found)) }
  } catch e {
    fail match e {
      Problem(:undefined(what)) => Refusal { verdict: :undefined, reason: what }
      Problem(:undecided(why)) => Refusal { verdict: :undecided, reason: why }
      real.TooLarge(_) => Refusal {
        verdict: :too_large,
        reason: "a value has over a million digits before the point",
      }
    }
  }
}
