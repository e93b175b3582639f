// Exact fractions.
import ./bigint { Big }
import ./decimal
import ./meaning { is_quotient }
import ./numerals { Ratio }
import ./products { transform_is_exact }

// A fraction is always in its lowest terms, so `==` compares values.
pub type Fraction { pub readonly numerator: Big, pub readonly denominator: Big }
  where denominator.sign() > 0

pub spec fn Fraction.above(self) -> Int { @numerator.value() }

pub spec fn Fraction.below(self) -> Int {
  claim result > 0

  @denominator.value()
}

pub spec fn Fraction.is_ratio(self, above: Int, below: Int) -> Bool {
  below != 0 and @above() * below == above * @below()
}

pub spec fn ratio_of(x: Fraction) -> Ratio { Ratio { above: x.above(), below: x.below() } }

pub const zero = Fraction(0)
pub const one = Fraction(1)

pub fn Fraction.new(numerator: Int, denominator: Int = 1) -> Fraction {
  claim if transform_is_exact() { result.is_ratio(numerator, denominator) }

  ratio(Big(numerator), Big(denominator))
}

pub fn whole(take n: Big) -> Fraction { Fraction { numerator: n, denominator: bigint.one } }

pub fn ratio(numerator: Big, denominator: Big) -> Fraction {
  require not denominator.is_zero()
  claim if transform_is_exact() { result.is_ratio(numerator.value(), denominator.value()) }

  common = numerator.gcd(denominator).times(Big(denominator.sign()))
  Fraction { numerator: numerator.divided_by(common), denominator: denominator.divided_by(common) }
}

pub fn Fraction.is_zero(self) -> Bool { @numerator.is_zero() }
pub fn Fraction.is_whole(self) -> Bool { @denominator == bigint.one }
pub fn Fraction.sign(self) -> Int { @numerator.sign() }

// Returns the length of the longer of its two parts.
pub fn Fraction.bit_length(self) -> Size { max(@numerator.bit_length(), @denominator.bit_length()) }

pub fn Fraction.negated(self) -> Fraction {
  claim result.is_ratio(-@above(), @below())

  Fraction { ..self, numerator: @numerator.negated() }
}

pub fn Fraction.inverse(self) -> Fraction {
  require not @is_zero()
  claim if transform_is_exact() { result.is_ratio(@below(), @above()) }

  Fraction { numerator: @denominator.times(Big(@sign())), denominator: @numerator.abs() }
}

// Returns the greatest whole number that isn't above it.
pub fn Fraction.floor(self) -> Big {
  claim if transform_is_exact() { is_quotient(result.value(), @above(), @below()) }

  (quotient, rest) = @numerator.divided_with_remainder(@denominator)
  if rest.is_negative { quotient.minus(bigint.one) } else { quotient }
}

// Only a factor that the denominators share can cancel, so a long fraction plus a short one never
// needs the gcd of two long numbers.
pub fn Fraction.plus(self, other: Fraction) -> Fraction {
  claim if transform_is_exact() {
    result.is_ratio(@above() * other.below() + other.above() * @below(), @below() * other.below())
  }

  common = @denominator.gcd(other.denominator)
  (own_part, other_part) = (@denominator.divided_by(common), other.denominator.divided_by(common))
  total = @numerator.times(other_part).plus(other.numerator.times(own_part))
  canceled = total.gcd(common)
  (above, rest) = (total.divided_by(canceled), other.denominator.divided_by(canceled))
  proof if transform_is_exact() { prove rest.value() * canceled.value() == other.below() }

  Fraction { numerator: above, denominator: own_part.times(rest) }
}

pub fn Fraction.times(self, other: Fraction) -> Fraction {
  claim if transform_is_exact() {
    result.is_ratio(@above() * other.above(), @below() * other.below())
  }

  left = ratio(@numerator, other.denominator)
  right = ratio(other.numerator, @denominator)
  Fraction {
    numerator: left.numerator.times(right.numerator),
    denominator: left.denominator.times(right.denominator),
  }
}

pub fn Fraction.power(self, exponent: Size) -> Fraction {
  claim if transform_is_exact() {
    result.is_ratio(@above().power(exponent), @below().power(exponent))
  }

  Fraction { numerator: @numerator.power(exponent), denominator: @denominator.power(exponent) }
}

// Returns none if the root isn't a fraction.
pub fn Fraction.root(self, degree: Size) -> Fraction? {
  require @sign() >= 0, degree >= 1
  claim if transform_is_exact() and result is some(root) {
    @is_ratio(root.above().power(degree), root.below().power(degree))
  }

  root = Fraction { numerator: @numerator.root(degree), denominator: @denominator.root(degree) }
  if root.power(degree) == self { root } else { none }
}

// Returns none if the logarithm isn't a fraction.
pub fn Fraction.logarithm(self, base: Fraction) -> Fraction? {
  require @sign() > 0, base.sign() > 0, base != one

  if self == one { return zero }
  if @numerator.is_below(@denominator) { return @inverse().logarithm(base).map(x => x.negated()) }
  if base.numerator.is_below(base.denominator) {
    return @logarithm(base.inverse()).map(x => x.negated())
  }

  if @numerator.is_below(base.numerator) { return base.logarithm(self).map(x => x.inverse()) }

  // Both have to be powers of one fraction, so this is Euclid's algorithm on their exponents.
  steps = max((@numerator.bit_length() - 1) / base.numerator.bit_length(), 1)
  divisor = base.power(steps)
  (numerator, numerator_rest) = @numerator.divided_with_remainder(divisor.numerator)
  (denominator, denominator_rest) = @denominator.divided_with_remainder(divisor.denominator)
  if not numerator_rest.is_zero() or not denominator_rest.is_zero() { return none }
  Fraction { numerator, denominator }.logarithm(base).map(x => x.plus(Fraction(steps)))
}

pub Fraction is Shown {
  fn text(self) -> Text {
    numerator = decimal.text(@numerator)
    if @is_whole() { numerator } else { "{numerator}/{decimal.text(@denominator)}" }
  }
}
