// These ask for no guard bits, so that each error that the series allows for is as large as it can
// be.
import ./plain
import ./reference { to_reference }

type Bits = Int where 1 <= it <= 330
type Smallness = Int where 0 <= it <= 40

fn argument(top: u64, rest: u64, smallness: Smallness) -> Ball {
  ball.exact(bigint.from_limbs(false, [rest, rest, rest, top >> 1 | 1 << 61]), 256 + smallness)
}

test "the series holds the truth, to about the bits that were asked" (
  curve: Curve,
  top: u64,
  rest: u64,
  smallness: Smallness,
  bits: Bits,
) {
  x = argument(top, rest, smallness).scaled(-1)
  truth = plain.point(curve, plain.from_units(to_reference(x.center), x.precision)).0
  asked = each(bits, bits.round_up(64))
  found = cosine_less_one(curve, x, asked)
  expect plain.holds(found, truth.sub(plain.whole(1)))
  expect found.radius.magnitude() <= found.magnitude() - asked + 8
}

test "the table holds each power" (top: u64, rest: u64, is_low: Bool) {
  x = argument(top, rest, 0).cut_to(each(100, 300))
  end = plain.from_units(to_reference(if is_low { x.low() } else { x.high() }), x.precision)
  powers = Powers(x, 8, 2)
  var truth = end
  for n in 1..=powers.count {
    expect plain.holds(powers.at(n), truth)
    truth = plain.times(truth, end)
  }
}

test "a block holds the sum of its terms" (curve: Curve, top: u64, rest: u64, start: u8) {
  x = argument(top, rest, 0).cut_to(each(70, 300))
  end = plain.from_units(to_reference(x.high()), x.precision)
  block = block_divisor(start, 4)
  var truth = plain.whole(0), term = plain.from_units(to_reference(block), 0).mul_int(curve.sign)
  for k in 1..=4 {
    term = plain.over(plain.times(term, end), plain.whole(curve.sign * divisor(start + k)))
    truth = truth.add(term)
  }

  expect plain.holds(Powers(x, 4, 3).block_ball(curve, start, block, each(1, 3)), truth)
}

test "the sum allows for the blocks that it leaves out" (curve: Curve, top: u64, rest: u64) {
  x = argument(top, rest, 0)
  exact = plain.from_units(to_reference(x.center), x.precision)
  var truth = plain.whole(0), term = plain.whole(curve.sign)
  for k in 1..=60 {
    term = plain.over(plain.times(term, exact), plain.whole(curve.sign * divisor(k)))
    truth = truth.add(term)
  }

  blocks = List.filled_by(each(1..=3), index => (block_divisor(2 * index, 2), 256))
  (above, below) = Powers(x, 2, 4).sum(curve, blocks)
  expect plain.holds(newton.quotient(above, below, 256), truth)
}
