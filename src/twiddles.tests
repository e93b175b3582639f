import big { Integer }
import ./plain

// Says whether x is as near to the truth as rounding it could be, give or take 2^-60.
fn is_nearest(x: F64, truth: Integer) -> Bool {
  units = (x * F64(1 << 62)).to_int() else panic("a twiddle's parts are at most 1")
  error = plain.from_units(Integer.from_int(units), 62).sub(truth).abs()
  error.compare(plain.from_units(Integer.from_int(256 + 4), 62)) <= 0
}

type Steps = Int where 0 <= it < turn

test "a twiddle is as accurate as the error bound assumes" (steps: Steps) {
  truth = plain.times(plain.pi(), plain.over(plain.whole(2 * steps), plain.whole(turn)))
  expect is_nearest(at_angle(steps).real, plain.cosine(truth))
  expect is_nearest(at_angle(steps).imaginary, plain.sine(truth))
}

test "the deepest twiddles are at whole numbers of steps" {
  expect angle(8 * (powers_of_two.size - 1), 1) % 4 == 0
  expect angle(8 * (triples.size - 1), 3) % 4 == 0
  expect 2 * angle(8 * (triples.size - 1), 3) == angle(4 * (triples.size - 1), 3)
}
