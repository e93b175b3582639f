// Complex floats, eight at a time. In a `simd fn`, each of these is a few vector instructions. The
// error bound in fourier.stet counts their roundings.

pub data Complex { real: F64, imaginary: F64 }
pub data Lanes { real: [F64; 8], imaginary: [F64; 8] }

pub const zeros = Lanes { real: [0.0; 8], imaginary: [0.0; 8] }

pub inline fn transposed(x: [Lanes; 8]) -> [Lanes; 8] {
  var reals = [[0.0; 8]; 8], imaginaries = [[0.0; 8]; 8], out = [zeros; 8]
  for row in 0..8 {
    (reals[row], imaginaries[row]) = (x[row].real, x[row].imaginary)
  }

  for row in 0..8 {
    out[row] = each_lane(k => (reals[k][row], imaginaries[k][row]))
  }

  out
}

inline fn each_lane(f: fn(Size) -> (F64, F64)) -> Lanes {
  var real = [0.0; 8], imaginary = [0.0; 8]
  for k in 0..8 { (real[k], imaginary[k]) = f(k) }
  Lanes { real, imaginary }
}

pub inline fn spread(w: Complex) -> Lanes { each_lane(_ => (w.real, w.imaginary)) }
pub inline fn negated(a: Lanes) -> Lanes { each_lane(k => (-a.real[k], -a.imaginary[k])) }
pub inline fn conjugate(a: Lanes) -> Lanes { each_lane(k => (a.real[k], -a.imaginary[k])) }
pub inline fn times_i(a: Lanes) -> Lanes { each_lane(k => (-a.imaginary[k], a.real[k])) }

pub inline fn plus(a: Lanes, b: Lanes) -> Lanes {
  each_lane(k => (a.real[k] + b.real[k], a.imaginary[k] + b.imaginary[k]))
}

pub inline fn minus(a: Lanes, b: Lanes) -> Lanes {
  each_lane(k => (a.real[k] - b.real[k], a.imaginary[k] - b.imaginary[k]))
}

pub inline fn plus_multiple(a: Lanes, b: Lanes, n: F64) -> Lanes {
  each_lane(k => (b.real[k].mul_add(n, a.real[k]), b.imaginary[k].mul_add(n, a.imaginary[k])))
}

pub inline fn times(a: Lanes, b: Lanes) -> Lanes {
  each_lane(
    k => (
      (-a.imaginary[k]).mul_add(b.imaginary[k], a.real[k] * b.real[k]),
      a.real[k].mul_add(b.imaginary[k], a.imaginary[k] * b.real[k]),
    )
  )
}

// Returns a + bc.
pub inline fn plus_product(a: Lanes, b: Lanes, c: Lanes) -> Lanes {
  each_lane(
    k => (
      (-b.imaginary[k]).mul_add(c.imaginary[k], b.real[k].mul_add(c.real[k], a.real[k])),
      b.real[k].mul_add(c.imaginary[k], b.imaginary[k].mul_add(c.real[k], a.imaginary[k])),
    )
  )
}
