// Compares a sample with what a normal predicts for it.

import ./least_squares { Normal }
import ./sample { Equation, Sample }

// How much darker a sample is than the normal (x, y, z) predicts, in tolerances.
pub inline fn misfit(equation: Equation, x: F32, y: F32, z: F32) -> F32 {
  [light_x, light_y, light_z, brightness] = equation
  light_x * x + light_y * y + light_z * z - brightness
}

pub fn agrees(normal: Normal, sample: Sample) -> Bool {
  misfit(sample.equation, normal.x, normal.y, normal.z).abs() <= 1.0
}

pub fn is_too_dark(normal: Normal, sample: Sample) -> Bool {
  misfit(sample.equation, normal.x, normal.y, normal.z) > 1.0
}

// Whether a sample is too bright, and has over twice the light that a normal predicts.
pub fn is_twice_as_bright(normal: Normal, sample: Sample) -> Bool {
  [_, _, _, brightness] = sample.equation
  unexplained = -misfit(sample.equation, normal.x, normal.y, normal.z)
  unexplained > 1.0 and unexplained > brightness / 2.0
}

pub fn agreeing_count(normal: Normal, samples: [Sample]) -> Size {
  samples.count(sample => agrees(normal, sample))
}
