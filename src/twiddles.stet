// The roots of unity that the Fourier transform multiplies by. They're worked out at build time.
//
// The transform factors a polynomial x^m - w^2 into x^(m/2) - w and x^(m/2) + w, and so on down a
// tree. Node n of that tree has the twiddle w, and the children 2n and 2n + 1. The second child's
// twiddle is i times the first's, so it's never stored.
import ./complex_lanes { Complex, Lanes }

// A whole turn is this many steps. Every twiddle is at a whole number of them.
const turn = 3 << 18

// Pi / 4, in units of 2^-64.
const eighth_turn: u64 = 0xc90f_daa2_2168_c235

// `own` has the twiddles for three levels of the tree, which are those of the nodes n, 2n, 4n and
// 4n + 2. `below` has the same for the three levels after those, with a lane for each of the nodes
// 8n to 8n + 7.
pub data Node { own: [Complex; 4], below: [Lanes; 4] }

// The tree whose root, node 1, is x^m - i.
pub const powers_of_two = List.filled_by(256, n => node(max(n, 1), 1))

// The trees whose roots, nodes 3, 4 and 5, are the three factors of x^3m - i.
pub const triples = List.filled_by(384, n => node(max(n, 3), 3))

fn node(n: Int, root_count: Int) -> Node {
  below = List.filled_by(8, lane => three_levels(8 * n + lane, root_count))
  var lanes = [complex_lanes.zeros; 4]
  for level in 0..4 {
    for lane in 0..8 {
      lanes[level].real[lane] = below[lane][level].real
      lanes[level].imaginary[lane] = below[lane][level].imaginary
    }
  }

  Node { own: three_levels(n, root_count), below: lanes }
}

fn three_levels(n: Int, root_count: Int) -> [Complex; 4] {
  steps = angle(n, root_count)
  [at_angle(steps), at_angle(steps / 2), at_angle(steps / 4), at_angle(steps / 4 + turn / 8)]
}

fn angle(n: Int, root_count: Int) -> Int {
  if n < 2 * root_count { return (turn / 4 + (n - root_count) * turn) / root_count / 2 }
  angle(n / 2, root_count) / 2 + n % 2 * turn / 4
}

// Each part is worked out to within 2^-60 and then rounded, so the twiddle is within 0.73 * 2^-53
// of the truth. The transform's error bound counts on that, so this can't use a float's own sine.
fn at_angle(steps: Int) -> Complex {
  if steps >= turn / 4 {
    before = at_angle(steps - turn / 4)
    return Complex { real: -before.imaginary, imaginary: before.real }
  }

  if steps > turn / 8 {
    mirrored = at_angle(turn / 4 - steps)
    return Complex { real: mirrored.imaginary, imaginary: mirrored.real }
  }

  // Taylor's series, in units of 2^-64 for the angle and 2^-63 for the sums.
  x = u64(i128(eighth_turn) * steps / (turn / 8))
  (one, square) = (u64(1) << 63, x.mul_high(x))
  var cosine = one, sine_over_x = one
  for k in reverse 1..=10 {
    cosine = one - cosine.mul_high(square) / u64((2 * k - 1) * 2 * k)
    sine_over_x = one - sine_over_x.mul_high(square) / u64(2 * k * (2 * k + 1))
  }

  Complex { real: F64(cosine) / F64(one), imaginary: F64(sine_over_x.mul_high(x)) / F64(one) }
}
