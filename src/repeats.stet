// Makes each lamp count once, however many photographs were taken with it. They all meet the same
// shadow or glint, so one can't vouch for another.

import ./direction { GridDirection }
import ./stack { Sample }

// This is about 3 degrees, since a lamp's direction may be measured anew for each photograph.
const lamp_width = 500

pub fn are_one_lamp(a: GridDirection, b: GridDirection) -> Bool {
  (x, y, z) = (a.x - b.x, a.y - b.y, a.z - b.z)
  x * x + y * y + z * z <= lamp_width * lamp_width
}

pub spec fn has_each_lamp_once(samples: [Sample]) -> Bool {
  every i in 0..samples.size {
    every j in 0..i { not are_one_lamp(samples[j].light, samples[i].light) }
  }
}
