// Turns light into the levels that a frame holds.

import ./row { Colors, lanes }
import ./srgb { Color, Step }

// A color as a frame holds it, in sRGB levels.
pub data Levels { red: u8, green: u8, blue: u8 }

pub inline fn Levels.of(light: Color) -> Levels {
  Levels {
    red: srgb.encode(light.red),
    green: srgb.encode(light.green),
    blue: srgb.encode(light.blue),
  }
}

// A block's light, halfway to levels. This repeats `Levels.of` for speed, since the first half of
// encoding can be done for all of a block's pixels at once.
pub data Steps { red: [Step; lanes], green: [Step; lanes], blue: [Step; lanes] }

pub inline fn Steps.of(light: Colors) -> Steps {
  claim every k in 0..lanes { result.levels(k) == Levels.of(light.lane(k)) }

  var red = [Step(0); lanes], green = [Step(0); lanes], blue = [Step(0); lanes]
  for k in 0..lanes {
    red[k] = srgb.step_of(light.red[k])
    green[k] = srgb.step_of(light.green[k])
    blue[k] = srgb.step_of(light.blue[k])
  }

  Steps { red, green, blue }
}

pub inline fn Steps.levels(self, k: Size) -> Levels {
  require k < lanes

  Levels {
    red: srgb.level_of(@red[k]),
    green: srgb.level_of(@green[k]),
    blue: srgb.level_of(@blue[k]),
  }
}
