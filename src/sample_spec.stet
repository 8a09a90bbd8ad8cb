// Says what a pixel's samples are, for claims. None of this runs, and it's kept apart from
// the code that's proved to match it.

import ./direction { GridDirection }
import ./photo { Photo, RoomPicture, Thresholds }
import ./picture { Layout }
import ./sample { Sample, equation_for }
import ./srgb { Color }

// The red, green and blue levels at one of a picture's pixels, if the picture has that pixel.
pub spec fn channels_at(pixels: [u8], layout: Layout, x: Int, y: Int) -> (u8, u8, u8)? {
  at = layout.offset_of(x, y)
  if at < 0 or at + 3 > pixels.size { return none }
  (first, green, last) = (pixels[at], pixels[at + 1], pixels[at + 2])
  if layout.format is :rgb | :rgba { (first, green, last) } else { (last, green, first) }
}

pub spec fn light_at(pixels: [u8], layout: Layout, x: Int, y: Int) -> Color? {
  (red, green, blue) = try channels_at(pixels, layout, x, y)
  Color { red: srgb.decode(red), green: srgb.decode(green), blue: srgb.decode(blue) }
}

// The light at a photograph's pixel that didn't come from the room.
pub spec fn light_left(photo: Photo, room: RoomPicture?, x: Int, y: Int) -> Color? {
  seen = try light_at(photo.pixels, photo.layout, x, y)
  picture = room else return seen
  stray = try light_at(picture.pixels, picture.layout, x, y)
  Color {
    red: if stray.red > seen.red { 0.0 } else { seen.red - stray.red },
    green: if stray.green > seen.green { 0.0 } else { seen.green - stray.green },
    blue: if stray.blue > seen.blue { 0.0 } else { seen.blue - stray.blue },
  }
}

// How many levels a photograph's red, green and blue are above the room picture's, or above black.
pub spec fn levels_over(photo: Photo, room: RoomPicture?, x: Int, y: Int) -> (Int, Int, Int)? {
  seen = try channels_at(photo.pixels, photo.layout, x, y)
  stray = if room is some(picture) {
    try channels_at(picture.pixels, picture.layout, x, y)
  } else {
    (u8(0), u8(0), u8(0))
  }

  (Int(seen.0) - stray.0, Int(seen.1) - stray.1, Int(seen.2) - stray.2)
}

// Whether a photograph's pixel is neither dark enough to be a shadow nor bright enough to be a
// glint.
pub spec fn is_usable(
  photo: Photo,
  room: RoomPicture?,
  thresholds: Thresholds,
  x: Int,
  y: Int,
) -> Bool {
  at = photo.layout.offset_of(x, y)
  if at < 0 or at + 3 > photo.pixels.size { return false }
  (a, b, c) = (photo.pixels[at], photo.pixels[at + 1], photo.pixels[at + 2])
  is_lit = if room is none {
    a > thresholds.shadow or b > thresholds.shadow or c > thresholds.shadow
  } else {
    light_left(photo, room, x, y) is some(left)
      and (srgb.rounds_above(left.red, thresholds.shadow)
        or srgb.rounds_above(left.green, thresholds.shadow)
        or srgb.rounds_above(left.blue, thresholds.shadow))
  }

  is_lit and a < thresholds.glint and b < thresholds.glint and c < thresholds.glint
}

// Whether a photograph's pixel is usable, and has a channel with more light than noise could give.
pub spec fn is_clearly_lit(
  photo: Photo,
  room: RoomPicture?,
  thresholds: Thresholds,
  x: Int,
  y: Int,
) -> Bool {
  left = light_left(photo, room, x, y) else return false
  (red, green, blue) = levels_over(photo, room, x, y) else return false
  faintest = u8.of(Int(thresholds.shadow) + 4) else return false
  is_usable(photo, room, thresholds, x, y)
    and ((red >= 5 and srgb.rounds_above(left.red, faintest))
      or (green >= 5 and srgb.rounds_above(left.green, faintest))
      or (blue >= 5 and srgb.rounds_above(left.blue, faintest)))
}

pub spec fn is_lit_from(photo: Photo, light: GridDirection) -> Bool {
  photo.light.unit() is some(unit) and unit.on_grid() == light
}

// Whether some photograph that's lit from this direction has a clearly lit sample for a pixel.
pub spec fn is_clearly_lit_from(
  photos: [Photo],
  room: RoomPicture?,
  thresholds: Thresholds,
  x: Int,
  y: Int,
  light: GridDirection,
) -> Bool {
  any i in 0..photos.size {
    is_lit_from(photos[i], light) and is_clearly_lit(photos[i], room, thresholds, x, y)
  }
}

// What a photograph shows at a pixel, if that's usable.
pub spec fn sample_at(
  photo: Photo,
  room: RoomPicture?,
  thresholds: Thresholds,
  x: Int,
  y: Int,
) -> Sample? {
  if not is_usable(photo, room, thresholds, x, y) { return none }
  unit = try photo.light.unit()
  color = try light_left(photo, room, x, y)
  Sample {
    light: unit.on_grid(),
    color,
    equation: equation_for(unit, color, thresholds.tolerance),
    is_clearly_lit: is_clearly_lit(photo, room, thresholds, x, y),
  }
}

// All of a pixel's usable samples, in the order of the photographs.
pub spec fn usable_samples(
  photos: [Photo],
  room: RoomPicture?,
  thresholds: Thresholds,
  x: Int,
  y: Int,
) -> [Sample] {
  photos.filter_map(photo => sample_at(photo, room, thresholds, x, y))
}
