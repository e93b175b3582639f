import ./plain
import ./reference { to_reference }

type Precision = Int where 0 <= it <= 400

// An angle below 2 in size, which may be tiny.
fn angle_of(top: i32, rest: u32, smallness: u8) -> Ball {
  ball.exact(Big(top).shifted(32).plus(Big(rest)), 63 + smallness)
}

test "a point holds the truth, to the precision that was asked" (
  curve: Curve,
  top: i32,
  rest: u32,
  smallness: u8,
  precision: Precision,
) {
  angle = angle_of(top, rest, smallness).scaled(Int(top != i32.min_value() and top.abs() < 1 << 30))
  (cosine, sine) = plain.point(curve, plain.from_units(to_reference(angle.center), angle.precision))
  point = point_at(curve, angle, precision)
  expect plain.holds(point.cosine, cosine) and plain.holds(point.sine, sine)
  expect point.cosine.to_units(precision) is not none and point.sine.to_units(precision) is not none
}

// The model can't reach the precisions at which turning is chosen, so this calls it directly.
test "turning holds the truth, however many turns it takes" (
  curve: Curve,
  top: i32,
  rest: u32,
  goal: u8,
) {
  angle = angle_of(top, rest, 4)
  (cosine, _) = plain.point(curve, plain.from_units(to_reference(angle.center), angle.precision))
  found = by_turning(curve, angle, 400, Int(goal) + 2)
  expect plain.holds(found, cosine.sub(plain.whole(1))) and found.to_units(390) is not none
}

test "turning agrees with halving at the precision where it takes over" {
  (curve, angle) = (each(Curve.all), newton.ratio(Big(-8), Big(7), min_turning_bits + 100))
  low = point_at(curve, angle, min_turning_bits - 100)
  high = point_at(curve, angle, min_turning_bits)
  exact = point_at_ratio(curve, -8, 7, min_turning_bits)
  for point in [low, high] {
    expect not (copy point.cosine).minus(exact.cosine).excludes_zero()
    expect not (copy point.sine).minus(exact.sine).excludes_zero()
  }

  expect high.sine.to_units(min_turning_bits) is not none
}

test "a point holds the truth at either end of a wide angle" (
  curve: Curve,
  top: i16,
  is_low: Bool,
) {
  angle = ball.within_one_unit(Big(Int(top) * 63 / 64), 14)
  end = plain.from_units(to_reference(if is_low { angle.low() } else { angle.high() }), 14)
  (cosine, sine) = plain.point(curve, end)
  point = point_at(curve, angle, 200)
  expect plain.holds(point.cosine, cosine) and plain.holds(point.sine, sine)
}

test "so does a cosine that's found by turning" (curve: Curve, top: i32, is_low: Bool) {
  angle = ball.within_one_unit(Big(top).shifted(100).plus(bigint.one.shifted(99)), 135)
  end = plain.from_units(to_reference(if is_low { angle.low() } else { angle.high() }), 135)
  expect plain.holds(
    by_turning(curve, angle, 400, 20),
    plain.point(curve, end).0.sub(plain.whole(1)),
  )
}
