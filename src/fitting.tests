import ./stack
import ./studio { bronze, dome, ring, scaled, shading }

type Tenths = Int where -4 <= it <= 4

fn sample_of(lamp: Direction, color: Color) -> Sample {
  unit = lamp.unit() else panic("a test's lamp points somewhere")
  Sample { light: unit.on_grid(), color, equation: stack.equation_for(unit, color, 6) }
}

fn bronze_samples(lamps: [Direction], slope_x: F32, slope_y: F32) -> List<Sample> {
  lit = lamps.filter(lamp => shading(slope_x, slope_y, lamp) > 0.02)
  lit.map(lamp => sample_of(lamp, scaled(bronze, shading(slope_x, slope_y, lamp))))
}

fn is_bronze_at(found: Facet?, slope_x: F32, slope_y: F32) -> Bool {
  Facet { normal, color } = found else return false
  (-normal.x / normal.z).is_near(slope_x, 1e-3)
    and (-normal.y / normal.z).is_near(slope_y, 1e-3)
    and studio.is_near(color, bronze, 1e-3)
}

test "clean samples give the true slope and color" (x: Tenths, y: Tenths) {
  (slope_x, slope_y) = (F32(x) / 10.0, F32(y) / 10.0)
  for lamps in [ring(3, 45.0), ring(3, 81.0), ring(4, 45.0), ring(12, 20.0), dome(100)] {
    expect is_bronze_at(fit(bronze_samples(lamps, slope_x, slope_y)), slope_x, slope_y)
  }
}

test "fewer than three samples leave a pixel unknown" {
  expect fit(bronze_samples(ring(3, 45.0)[..each(0..3)], 0.1, 0.2)) is none
}

test "more photographs under the same two lamps don't help" {
  lamps = ring(3, 45.0)
  expect fit(bronze_samples([0, 1, 0, 1, 1, 0].map(i => lamps[i]), 0.1, 0.2)) is none
}

test "lamps along one arc aren't enough, even if they wobble, until one more stands aside" {
  arc = List.filled_by(30, i => Direction { x: F32(i - 15) / 15.0, y: F32(i % 2) / 100.0, z: 1.0 })
  expect fit(bronze_samples(arc, 0.1, 0.2)) is none

  var lamps = copy arc
  lamps.insert(each(0, 15, 30), Direction { x: 0.0, y: 1.0, z: 1.0 })
  expect is_bronze_at(fit(bronze_samples(lamps, 0.1, 0.2)), 0.1, 0.2)
}

test "samples that describe the back of a surface leave the pixel unknown" {
  lamps =
    [(F32(0.0), F32(0.1)), (0.3, 0.5), (-0.3, 0.5)].map(((y, z)) => Direction { x: 1.0, y, z })
  brightness = [F32(0.9), 0.4, 0.4]
  expect fit(List.filled_by(3, i => sample_of(lamps[i], scaled(bronze, brightness[i])))) is none
}
