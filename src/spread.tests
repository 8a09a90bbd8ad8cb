import random
import ./direction { Direction }
import ./studio { arc, lamp_at, ring, sample_of }

fn samples_from(lamps: [Direction]) -> List<Sample> { lamps.map(lamp => sample_of(lamp)) }

test "one lamp beside an arc has to be about 14 degrees out, and clearly lit, and can't be spared" {
  expect not is_wide_among_clearly_lit(samples_from(arc(40) + [lamp_at(1.5708, 76.0)]))

  var samples = samples_from(arc(40) + [lamp_at(1.5708, 75.0)])
  expect is_wide_among_clearly_lit(samples) and not is_wide_among_all_but_any_one(samples)

  samples[40].is_clearly_lit = false
  expect not is_wide_among_clearly_lit(samples)
}

test "faint samples count toward sparing a lamp" {
  var samples = samples_from(ring(6, 45.0))
  for edit sample in samples { sample.is_clearly_lit = false }
  expect is_wide_among_all_but_any_one(samples) and not is_wide_among_clearly_lit(samples)
}

test "three lamps have to be about 12 degrees from the camera" {
  expect is_wide_among_clearly_lit(samples_from(ring(3, 78.0)))
    and not is_wide_among_clearly_lit(samples_from(ring(3, 79.0)))
}

// Tries many planes, ever nearer to the best so far, for the least sum of squared distances.
fn least_spread(edit rng: random.Rng, lamps: [Direction]) -> F64 {
  var best = (0.0, 0.0, 1.0), least = F64.infinity()
  for step in 0..1000 {
    reach = 0.99.powi(step)
    (x, y, z) =
      (best.0 + reach * rng.normal(), best.1 + reach * rng.normal(), best.2 + reach * rng.normal())
    length = (x * x + y * y + z * z).sqrt()
    var sum = 0.0
    for lamp in lamps {
      sum += ((x * F64(lamp.x) + y * F64(lamp.y) + z * F64(lamp.z)) / length).powi(2)
    }

    if sum < least { (best, least) = ((x / length, y / length, z / length), sum) }
  }

  least
}

test "lamps are widely spread just when a search finds no plane that's near them all" {
  var rng = random.new(each(0..300))
  (turn, up, reach) = (6.3 * rng.float(), 90.0 * rng.float(), rng.float())
  lamps = List.filled_by(
    rng.between(1, 8),
    _ => lamp_at(turn + reach * rng.normal(), up + 30.0 * rng.normal()),
  )
  (samples, least) = (samples_from(lamps), least_spread(edit rng, lamps))
  expect is_wide_among_clearly_lit(samples) == (least > 0.06) or least.is_near(0.06, 0.001)
  expect is_wide_among_all_but_any_one(samples)
    == List
      .filled_by(samples.size, at => is_wide_among_clearly_lit(samples[..at] + samples[at + 1..]))
      .all(wide => wide)
}
