// Reads one pixel of a picture, takes the room's light out of it, and judges what's left.
// Throughout, `room` is the room picture's reading at the same pixel, or none if there's no such
// picture.

import ./photo { Thresholds }
import ./picture { Layout }
import ./sample_spec { channels_at }
import ./srgb { Color }

// A pixel's levels in one picture.
pub data Reading { red: u8, green: u8, blue: u8 }

pub inline fn Reading.at(pixels: [u8], layout: Layout, x: Size, y: Size) -> Reading {
  proved require layout.fits(layout.width, layout.height, pixels.size)
  proved require x < layout.width and y < layout.height
  claim channels_at(pixels, layout, x, y) == (result.red, result.green, result.blue)

  at = y * layout.stride + x * layout.format.pixel_size()
  red_offset = layout.format.red_offset()
  Reading { red: pixels[at + red_offset], green: pixels[at + 1], blue: pixels[at + 2 - red_offset] }
}

inline fn Reading.light(self) -> Color {
  Color { red: srgb.decode(@red), green: srgb.decode(@green), blue: srgb.decode(@blue) }
}

// The light that didn't come from the room, or none if this is a shadow or a glint.
pub inline fn Reading.usable_light(self, room: Reading?, thresholds: Thresholds) -> Color? {
  // A glint goes by the photograph's own levels. One that the camera cut off at white would pass
  // for a good sample once the room's light was taken out. A shadow here would only get darker.
  if not (thresholds.shadow < @brightest_level() < thresholds.glint) { return none }

  seen = @light()
  stray = room else return seen
  left = light_above(seen, stray.light())
  if is_shadow(left, thresholds.shadow) { none } else { left }
}

// What's left of some light without the room's. That's nothing where the room's is the brighter.
inline fn light_above(seen: Color, room: Color) -> Color {
  Color {
    red: max(seen.red - room.red, 0.0),
    green: max(seen.green - room.green, 0.0),
    blue: max(seen.blue - room.blue, 0.0),
  }
}

inline fn is_shadow(color: Color, threshold: u8) -> Bool {
  not (srgb.rounds_above(color.red, threshold)
    or srgb.rounds_above(color.green, threshold)
    or srgb.rounds_above(color.blue, threshold))
}

// Two levels of noise in each of two pictures can set them this far apart.
const max_noise = 4

// Whether some channel is further than noise could put it above both the shadows and the room.
// `left` is this reading's usable light.
pub inline fn Reading.is_clearly_lit(self, room: Reading?, left: Color, shadow: u8) -> Bool {
  stray = room else return @brightest_level() > Int(shadow) + max_noise
  faintest = u8.of(Int(shadow) + max_noise) else return false
  (Int(@red) - stray.red > max_noise and srgb.rounds_above(left.red, faintest))
    or (Int(@green) - stray.green > max_noise and srgb.rounds_above(left.green, faintest))
    or (Int(@blue) - stray.blue > max_noise and srgb.rounds_above(left.blue, faintest))
}

inline fn Reading.brightest_level(self) -> u8 { max(@red, max(@green, @blue)) }
