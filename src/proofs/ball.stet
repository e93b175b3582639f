part of ball

spec fn Top.middle(self) -> Int { value(@limbs) * two_to(-@precision) }

spec fn Top.stands_for(self, whole: Ball) -> Bool {
  @middle() <= @size.value()
    and size_of(size_of(whole.middle()) - @middle()) + whole.radius.value() <= @radius.value()
}

// The most by which a product can differ from that of the two centers.
spec fn Top.spread(self, other: Top) -> Int {
  (@size.value() + @radius.value()) * other.radius.value() + other.size.value() * @radius.value()
}

spec fn Ball.allows_for(self, a: Top, b: Top, center: Int) -> Bool {
  moved = size_of(center * two_to(-a.precision - b.precision) - @middle())
  a.spread(b) <= (@radius.value() - moved) * unity()
}

proof fn scaling_keeps_truth(ball: Ball, bits: Int) {
  require -(1 << 63) <= bits < 1 << 63

  spec middle = ball.center.value() * two_to(bits - ball.precision)
  claim every x: Number {
    if ball.holds(x.grains) {
      size_of(x.grains * two_to(bits) - middle * unity()) <= ball.radius.value() * two_to(bits)
    }
  } by {
    dyadic.two_to_sum(-ball.precision, bits)
  }
}

proof fn cutting_loses_a_unit(ball: Ball, center: Big, precision: Int) {
  require -(1 << 63) <= precision < ball.precision
  require is_quotient(center.size(), ball.center.size(), pow2(ball.precision - precision))
  require center.value() == signed(ball.center.is_negative, center.size())
  claim size_of(ball.middle() - center.value() * two_to(-precision)) <= two_to(-precision)

  dyadic.two_to_more(-ball.precision, ball.precision - precision)
}

proof fn rounding_loses_half_a_unit(units: Int, from: Int, nearest: Int, to: Int) {
  require -(1 << 63) <= from < 1 << 63, -(1 << 63) <= to < 1 << 63
  require if to >= from {
    nearest == units * pow2(to - from)
  } else {
    2 * size_of(nearest * pow2(from - to) - units) <= pow2(from - to)
  }

  claim 2 * size_of(nearest * two_to(-to) - units * two_to(-from)) <= two_to(-to)
  claim if to >= from { nearest * two_to(-to) == units * two_to(-from) }

  dyadic.two_to_more(-max(from, to), size_of(to - from))
  if to < from {
    step = pow2(from - to)
    dyadic.products_are_ordered(2 * (nearest * step - units), two_to(-from), step, two_to(-from))
  }
}

proof fn dropping_limbs_loses_a_unit(ball: Ball, dropped: Int) {
  require 0 <= dropped <= ball.center.magnitude.size

  spec unit = two_to(64 * dropped - ball.precision)
  spec lost =
    ball.center.size() * two_to(-ball.precision) - value(ball.center.magnitude[dropped..]) * unit
  claim 0 <= lost <= if dropped == 0 { 0 } else { unit }
  claim size_of(ball.middle()) == ball.center.size() * two_to(-ball.precision)

  meaning.value_splits(ball.center.magnitude, dropped)
  meaning.place_in_bits(dropped)
  dyadic.two_to_more(-ball.precision, 64 * dropped)
}

proof fn tops_give_product(a: Ball, b: Ball, top_a: Top, top_b: Top, center: Int, product: Ball) {
  spec is_negative = a.center.is_negative != b.center.is_negative

  require top_a.stands_for(a), top_b.stands_for(b), product.allows_for(top_a, top_b, center)
  require center == signed(is_negative, value(top_a.limbs) * value(top_b.limbs))

  claim product.holds_products(a, b)

  near_a = signed(a.center.is_negative, top_a.middle())
  near_b = signed(b.center.is_negative, top_b.middle())
  full = center * two_to(-top_a.precision - top_b.precision)
  dyadic.two_to_sum(-top_a.precision, -top_b.precision)
  prove near_a * near_b == full * unity()
  prove every x: Number {
    every y: Number {
      if a.holds(x.grains) and b.holds(y.grains) {
        product.holds_ratio(x.grains * y.grains, unity())
      }
    }
  } by {
    errors_multiply(x.grains, y.grains, near_a, near_b, top_a, top_b)
    dyadic.size_of_product(full - product.middle(), unity())
  }
}

proof fn errors_multiply(x: Int, y: Int, near_x: Int, near_y: Int, a: Top, b: Top) {
  require size_of(near_x) <= a.size.value(), size_of(x - near_x) <= a.radius.value()
  require size_of(near_y) <= b.size.value(), size_of(y - near_y) <= b.radius.value()
  claim size_of(x * y - near_x * near_y) <= a.spread(b)

  dyadic.products_are_ordered(x, y - near_y, a.size.value() + a.radius.value(), b.radius.value())
  dyadic.products_are_ordered(near_y, x - near_x, b.size.value(), a.radius.value())
}

// Cutting the dividend off and then the quotient is the same as cutting the quotient off once.
proof fn quotient_is_held(
  ball: Ball,
  scaled: Big,
  divisor: Big,
  least: Bound,
  error: Bound,
  quotient: Ball,
) {
  spec (bits, unit) = (quotient.precision - ball.precision, two_to(-quotient.precision))

  require if bits >= 0 {
    scaled.value() == ball.center.value() * pow2(bits)
  } else {
    is_quotient(scaled.size(), ball.center.size(), pow2(-bits))
  }

  require scaled.value() == signed(ball.center.is_negative, scaled.size())
  require is_quotient(quotient.center.size(), scaled.size(), divisor.size())
  require quotient.center.value()
    == signed(scaled.is_negative != divisor.is_negative, quotient.center.size())
  require least.value() <= divisor.size() * unity()
  require error.value() * least.value() >= ball.radius.value() * unity()
  require quotient.radius.value() >= unit + error.value()

  claim every x: Number {
    if ball.holds(x.grains) { quotient.holds_ratio(x.grains, divisor.value()) }
  }

  if bits >= 0 {
    dyadic.two_to_more(-quotient.precision, bits)
  } else {
    cutting_loses_a_unit(ball, scaled, quotient.precision)
  }

  rest = scaled.value() - quotient.center.value() * divisor.value()
  dyadic.products_are_ordered(rest, unit, divisor.size() - 1, unit)
  mul_monotonic(least.value(), divisor.size() * unity(), error.value())
  mul_monotonic(unit + error.value(), quotient.radius.value(), divisor.size())
}
