import random
import ./direction { GridDirection }
import ./studio { bronze }

test "the normal is the best fit to all of the included samples" {
  count = each(8, 50, 700)
  var rng = random.new(count)
  samples = List.filled_by(count, i => Sample {
    light: GridDirection { x: i, y: 0, z: 0 },
    color: bronze,
    equation: [F32(rng.normal()), F32(rng.normal()), F32(rng.normal()), F32(rng.normal())],
    is_clear: true,
  })

  // At the best fit, no small step along any axis makes the sum of squared errors smaller.
  normal = solve(samples, sample => sample.light.x % 3 != 0)
  for axis in 0..3 {
    var gradient = F32(0)
    for sample in samples.filter(sample => sample.light.x % 3 != 0) {
      [x, y, z, brightness] = sample.equation
      gradient += sample.equation[axis] * (x * normal.x + y * normal.y + z * normal.z - brightness)
    }

    expect gradient.abs() < 1e-3
  }
}
