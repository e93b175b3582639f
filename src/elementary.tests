import big { Integer }
import ./plain
import ./reference { to_reference }
import ./bound { Bound }

type Precision = Int where 0 <= it <= 300

// An argument below 16 in size, whose true value is at one end of its ball.
data Argument { top: i16, rest: u32, radius: u8, is_at_low_end: Bool }

fn Argument.ball(self) -> Ball {
  Ball {
    center: Big(@top).shifted(32).plus(Big(@rest)),
    precision: 43,
    radius: Bound(@radius, -43),
  }
}

fn Argument.truth(self) -> Integer {
  plain.from_units(to_reference(if @is_at_low_end { @ball().low() } else { @ball().high() }), 43)
}

test "each function holds the truth" (x: Argument, precision: Precision) {
  expect plain.holds(exponential(x.ball(), precision), plain.exponential(x.truth()))
  expect plain.holds(direction(x.ball(), precision).sine, plain.sine(x.truth()))
  expect plain.holds(direction(x.ball(), precision).cosine, plain.cosine(x.truth()))
  expect plain.holds(arctangent(x.ball(), precision), plain.arctangent(x.truth()))
  if x.top > 0 {
    expect plain.holds(logarithm(x.ball(), precision), plain.logarithm(x.truth()))
  }
}

test "an exact argument gives the precision that was asked" (
  argument: Argument,
  precision: Precision,
) {
  x = argument.ball().midpoint()
  power = exponential(x, precision)
  expect power.to_units(precision - power.magnitude()) is not none
  expect direction(x, precision).sine.to_units(precision) is not none
  expect direction(x, precision).cosine.to_units(precision) is not none
  expect arctangent(x, precision).to_units(precision) is not none
  if x.center.sign() > 0 {
    expect logarithm(x, precision).to_units(precision) is not none
  }
}

test "the first guesses cope with arguments beyond the range of a float" {
  shift = each(-3_000_000, -5000, 5000, 3_000_000)
  x = ball.one.scaled(shift)
  expect plain.holds(logarithm(x, 200), plain.logarithm(plain.whole(2)).mul_int(shift))
  expect plain.holds(arctangent(x, 200), if shift > 0 { plain.pi().shr(1) } else { plain.whole(0) })
}

type Part = i32 where it != 0 and it != i32.min_value()

test "the functions of a short fraction hold the truth, and are precise" (
  numerator: Part,
  denominator: Part,
  precision: Precision,
) {
  x = ShortRatio { numerator, denominator: i32(denominator.abs()) }
  if Int(numerator).abs() > 30 * Int(x.denominator) { return }
  truth = plain.over(plain.whole(numerator), plain.whole(x.denominator))
  (power, point) = (exponential_of_ratio(x, precision), direction_of_ratio(x, precision))
  expect plain.holds(power, plain.exponential(truth))
  expect plain.holds(point.sine, plain.sine(truth))
    and plain.holds(point.cosine, plain.cosine(truth))
  expect power.to_units(precision - power.magnitude()) is not none
  expect point.sine.to_units(precision) is not none and point.cosine.to_units(precision) is not none
}

// What's left out is lost among the guard bits when z is as small as a good guess makes it.
test "the series for a logarithm and an arctangent hold the truth for any z below 1/2" (top: i16) {
  z = ball.exact(Big(top), 17)
  truth = plain.from_units(Integer.from_int(top), 17)
  expect plain.holds(
    alternating_series(z, 1, logarithm_order, 200),
    plain.logarithm(plain.whole(1).add(truth)),
  )
  expect plain.holds(alternating_series(z, 2, arctangent_order, 200), plain.arctangent(truth))
}
