import ./direction { Direction }
import ./studio { overhead, sample_with }

const flat = Normal { x: 0.0, y: 0.0, z: 10.0 }

// A sample that's this many tolerances brighter than `flat` predicts.
fn off_by(tolerances: F32, lamp: Direction = overhead) -> Sample {
  sample_with([0.0, 0.0, 1.0, 10.0 + tolerances], lamp)
}

fn support_among(agreeing: Size, too_bright: Size, too_dark: Size) -> Support? {
  samples = List.filled(agreeing, off_by(-1.0))
    + List.filled(too_bright, off_by(1.01))
    + List.filled(too_dark, off_by(-1.01))
  support_for(flat, samples)
}

test support_among {
  // More than half will do.
  4, 0, 3  => :majority
  4, 4, 0  => none
  9, 0, 8  => :majority
  9, 0, 9  => none
  // Under a sheen, it takes six,
  5, 6, 0  => none
  6, 7, 0  => :under_sheen
  // and over a quarter,
  6, 17, 0 => :under_sheen
  6, 18, 0 => none
  // and more than twice as many as are too dark.
  6, 7, 2  => :under_sheen
  6, 7, 3  => none
  7, 7, 3  => :under_sheen
}

// Whether a flat normal leans on the lamps that agree with it, which are 60 degrees up. The others
// are on the horizon, and so have four times the leverage.
fn leans(agreeing: Size, too_bright: Size, too_dark: Size) -> Bool {
  (high, low) = (Direction { x: 0.3, y: 0.4, z: 0.866 }, Direction { x: 0.0, y: 1.0, z: 0.0 })
  samples = List.filled(agreeing, off_by(0.0, high))
    + List.filled(too_bright, off_by(2.0, low))
    + List.filled(too_dark, off_by(-2.0, low))
  leans_on_high_lamps(flat, samples)
}

test leans {
  8, 0, 3 => false
  7, 0, 3 => true
  7, 2, 1 => true
  // Glints alone cast no doubt.
  7, 3, 0 => false
}

// Whether a flat normal has a rival that leans to the side by some degrees. Two samples fit both,
// and each of the others fits only the flat one, only the leaning one, or neither.
fn is_rivaled(degrees: F64, flat_count: Size, leaning_count: Size, stray_count: Size) -> Bool {
  upright = Normal { x: 0.0, y: 0.0, z: 1000.0 }
  leaning = Normal { ..upright, x: F32(1000.0 * degrees.to_radians().tan()) }
  samples = [fitting_sample(upright, 0.0, 0.6), fitting_sample(upright, 0.0, -0.6)]
    + List.filled_by(flat_count, i => fitting_sample(upright, 0.6, F32(i) * 0.4))
    + List.filled_by(leaning_count, i => fitting_sample(leaning, -0.6, F32(i) * -0.3))
    + List.filled(stray_count, fitting_sample(Normal { ..upright, z: 3000.0 }, 0.2, 0.1))
  has_rival(upright, samples)
}

fn fitting_sample(normal: Normal, x: F32, y: F32) -> Sample {
  sample_with([x, y, 1.0, x * normal.x + y * normal.y + normal.z])
}

test is_rivaled {
  5.5, 2, 2, 0  => true
  4.5, 2, 2, 0  => false
  30.0, 2, 2, 1 => true
  30.0, 2, 3, 0 => true
  30.0, 2, 1, 1 => false
  30.0, 3, 2, 0 => false
}
