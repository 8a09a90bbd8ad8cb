// Fits one pixel's slope and color to its samples, or decides that they aren't enough.

import ./direction { Direction, are_independent }
import ./least_squares { Normal }
import ./srgb { Color }
import ./stack { Sample }

// A point of the surface. Its normal has length 1, and its color is what it shows when a
// photograph's lamp shines straight at it.
pub data Facet { normal: Direction, color: Color }

// A facet that's tilted by more than about 89 degrees is edge on, and the camera can't have seen
// it.
const min_normal_z = 0.02

// Returns the facet that the samples show, or none if the pixel is unknown.
pub fn fit(samples: [Sample]) -> Facet? {
  if find_independent_trio(samples) is none { return none }
  facet_for(least_squares.solve(samples), samples)
}

// Returns the positions of three samples whose lights are independent.
fn find_independent_trio(samples: [Sample]) -> [Size; 3]? {
  for i in 0..samples.size {
    for j in i + 1..samples.size {
      for k in j + 1..samples.size {
        if are_independent(samples[i].light, samples[j].light, samples[k].light) {
          return [i, j, k]
        }
      }
    }
  }

  none
}

fn facet_for(normal: Normal, samples: [Sample]) -> Facet? {
  brightness = (normal.x * normal.x + normal.y * normal.y + normal.z * normal.z).sqrt()
  if not (normal.z > min_normal_z * brightness) { return none }

  // The fit says how bright the facet is, and the samples say how that's shared among the channels.
  var red = F32(0), green = F32(0), blue = F32(0)
  for sample in samples {
    red += sample.color.red
    green += sample.color.green
    blue += sample.color.blue
  }

  scale = 3.0 * brightness / (red + green + blue)
  Facet {
    normal: Direction {
      x: normal.x / brightness,
      y: normal.y / brightness,
      z: normal.z / brightness,
    },
    color: Color { red: red * scale, green: green * scale, blue: blue * scale },
  }
}
