import random
import ./studio { lamp_at, overhead, sample_with }

fn is_from_the_side(sample: Sample) -> Bool { sample.light.x != 0 }

test "the normal is the best fit to all of the included samples" {
  count = each(8, 50, 700)
  var rng = random.new(count)
  samples = List.filled_by(count, i => {
    lamp = if i % 3 == 0 { overhead } else { lamp_at(0.0, 45.0) }
    sample_with([F32(rng.normal()), F32(rng.normal()), F32(rng.normal()), F32(rng.normal())], lamp)
  })

  // At the best fit, no small step along any axis makes the sum of squared errors smaller.
  normal = solve(samples, is_from_the_side)
  for axis in 0..3 {
    var gradient = F32(0)
    for sample in samples.filter(is_from_the_side) {
      [x, y, z, brightness] = sample.equation
      gradient += sample.equation[axis] * (x * normal.x + y * normal.y + z * normal.z - brightness)
    }

    expect gradient.abs() < 1e-3
  }
}
