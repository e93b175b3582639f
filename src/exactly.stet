// Decides whether an answer is also given exactly, as a fraction.
import ./bigint { Big }
import ./decimal
import ./effort { Places }
import ./fraction { Fraction }
import ./quantities { Source }

// How long a fraction's numerator and denominator may each be, not counting a sign.
pub type Limit = digits(Size) | bits(Size)

pub const in_paper = Limit.digits(12)

// A longer fraction wouldn't fit beside its expression.
pub const in_heading = Limit.bits(200)

// This is for an expression that's printed alone, and cut off at this place.
pub fn alone(places: Places) -> Limit { :digits(max(100, places)) }

// Returns none unless the answer is known to be a fraction, isn't whole and is within the limit.
pub fn fraction_to_give(source: Source, limit: Limit) -> Fraction? {
  :fraction(x) = source else return none
  if not x.is_whole() and limit.allows(x.numerator) and limit.allows(x.denominator) {
    x
  } else {
    none
  }
}

fn Limit.allows(self, n: Big) -> Bool {
  match self {
    :digits(most) => decimal.fits_in_digits(n, most)
    :bits(most) => n.bit_length() <= most
  }
}
