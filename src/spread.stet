// Tells whether a pixel's lamps, taken together, stand far enough from every plane to fix a slope.
//
// One independent trio doesn't show that. Among the many lamps of a wobbly arc some trio always
// qualifies, and noise then decides the slope across the arc.

import ./direction { GridDirection, grid_steps }
import ./sample { Sample }

// The squares of the lamps' distances from any plane through the object have to add up to more than
// this, which is 0.06 at length 1. It takes one lamp that's 14 degrees out, or 48 that are 2.
const min_spread = F64(grid_steps * grid_steps * 6 / 100)

// Whether the lamps of the clearly lit samples are spread widely enough.
pub fn is_wide_among_clearly_lit(samples: [Sample]) -> Bool {
  var moments = Moments {}
  for sample in samples {
    if not sample.is_clearly_lit { continue }
    moments = moments.plus(sample.light, 1.0)

    // More lamps can only add to the spread, and in a dome the first few are enough.
    if moments.is_wide() { return true }
  }

  false
}

// Whether the lamps of all the samples are, faint or not, whichever one is taken away.
pub fn is_wide_among_all_but_any_one(samples: [Sample]) -> Bool {
  // It's quicker to find two halves that would each do alone, even without their faint samples.
  half = samples.size / 2
  if is_wide_among_clearly_lit(samples[..half]) and is_wide_among_clearly_lit(samples[half..]) {
    return true
  }

  var moments = Moments {}
  for sample in samples { moments = moments.plus(sample.light, 1.0) }
  samples.all(spared => moments.plus(spared.light, -1.0).is_wide())
}

// Sums of the products of some lights' coordinates. They're whole numbers, so the order of the
// lights doesn't matter.
data Moments {
  xx: F64 = 0.0,
  yy: F64 = 0.0,
  zz: F64 = 0.0,
  xy: F64 = 0.0,
  xz: F64 = 0.0,
  yz: F64 = 0.0,
}

inline fn Moments.plus(self, light: GridDirection, times: F64) -> Moments {
  (x, y, z) = (F64(light.x), F64(light.y), F64(light.z))
  Moments {
    xx: @xx + times * x * x,
    yy: @yy + times * y * y,
    zz: @zz + times * z * z,
    xy: @xy + times * x * y,
    xz: @xz + times * x * z,
    yz: @yz + times * y * z,
  }
}

// The least spread about any plane is the moments' smallest eigenvalue. It's above the minimum if
// they're still positive definite with that taken off the diagonal, which is Sylvester's criterion.
inline fn Moments.is_wide(self) -> Bool {
  (xx, yy, zz) = (@xx - min_spread, @yy - min_spread, @zz - min_spread)
  minor = xx * yy - @xy * @xy
  determinant = zz * minor - xx * @yz * @yz - yy * @xz * @xz + 2.0 * @xy * @xz * @yz
  xx > 0.0 and minor > 0.0 and determinant > 0.0
}
