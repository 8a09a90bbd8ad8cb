// Finds the normal that best explains some samples.

import ./sample { Sample }

// A surface's normal, whose length is the surface's brightness.
pub data Normal { x: F32, y: F32, z: F32 }

// Fits the samples that are included. The answer only means something if three of their lights are
// independent.
pub simd fn solve(samples: [Sample], is_included: fn(Sample) -> Bool) -> Normal {
  // These are the rows of the normal equations. Forming them squares the error in a nearly flat set
  // of lights, which would be too much for an F32.
  var a = [0.0; 4], b = [0.0; 4], c = [0.0; 4]
  for sample in samples {
    if not is_included(sample) { continue }
    var terms = [0.0; 4]
    for k in 0..4 { terms[k] = F64(sample.equation[k]) }
    (x, y, z) = (F64(sample.equation[0]), F64(sample.equation[1]), F64(sample.equation[2]))
    for k in 0..4 {
      a[k] += x * terms[k]
      b[k] += y * terms[k]
      c[k] += z * terms[k]
    }
  }

  // By Cramer's rule, each unknown is a determinant with the last column in place of its own.
  scale = 1.0 / determinant(a, b, c, 0, 1, 2)
  Normal {
    x: F32(determinant(a, b, c, 3, 1, 2) * scale),
    y: F32(determinant(a, b, c, 0, 3, 2) * scale),
    z: F32(determinant(a, b, c, 0, 1, 3) * scale),
  }
}

type Column = Int where 0 <= it < 4

inline fn determinant(
  a: [F64; 4],
  b: [F64; 4],
  c: [F64; 4],
  i: Column,
  j: Column,
  k: Column,
) -> F64 {
  a[i] * (b[j] * c[k] - b[k] * c[j])
    - a[j] * (b[i] * c[k] - b[k] * c[i])
    + a[k] * (b[i] * c[j] - b[j] * c[i])
}
