// What the tests of drawing share: random lighting, and a plain model of what it shows.

import random
import ../relight { Relief }
import ../src/direction { Direction }
import ../src/shading { Lamp, Lighting }
import ../src/srgb { Color }
import ../src/studio { marker }

// What a frame is full of before it's drawn into.
pub const untouched = u8(0xA5)

pub fn random_color(edit rng: random.Rng, limit: F64) -> Color {
  [red, green, blue] =
    List.filled_by(3, _ => F32(limit * rng.float())) else panic("there are three")
  Color { red, green, blue }
}

// The light of one channel of a known pixel, worked out from its reported relief.
pub fn modeled_light(relief: Relief, lighting: Lighting, channel: fn(Color) -> F32) -> F32 {
  Relief { slope_x, slope_y, color } = relief
  var light = channel(lighting.ambient)
  for lamp in lighting.lamps {
    boost = 1.0 + lighting.shine * studio.gloss(slope_x, slope_y, lamp.direction)
    light += channel(lamp.color) * studio.shading(slope_x, slope_y, lamp.direction) * boost
  }

  min(light * channel(color), 1.0)
}

// Some of these are below the table, and some are bright enough to be cut off at white.
pub fn random_lamps(edit rng: random.Rng) -> List<Lamp> {
  List.filled_by(rng.below(7), _ => {
    (x, y, z) = (F32(rng.normal()), F32(rng.normal()), F32(rng.normal() + 1.0))
    Lamp { direction: Direction { x, y, z }, color: random_color(edit rng, 1.5) }
  })
}

pub fn random_lighting(edit rng: random.Rng, lamps: [Lamp]) -> Lighting {
  ambient = random_color(edit rng, 0.3)
  Lighting { lamps, ambient, shine: F32(8.0 * rng.float()), unknown_color: marker }
}
