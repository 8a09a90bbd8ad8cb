// A checked stack of photographs, and the samples that it has for each pixel.

import ./direction { Direction, GridDirection }
import ./picture { BadLayout, Layout }
import ./repeats { are_one_lamp, has_each_lamp_once }
import ./srgb { Color }

// An 8-bit sRGB photograph that was lit by one distant lamp. All of a stack's photographs need the
// same camera position, exposure and lamp brightness.
pub data Photo { pixels: [u8], layout: Layout, light: Direction }

// An 8-bit sRGB picture that was taken with all of the lamps off, from the photographs' camera
// position and with their exposure. It needs their width and height, but not their format or
// stride.
pub data RoomPicture { pixels: [u8], layout: Layout }

// Says which samples to discard, in a photograph's levels from 0 to 255.
pub data Thresholds {
  // A sample is a shadow if none of its channels is above this, once the room's light is taken out.
  // A pixel is unknown unless three of its samples are at least 5 levels above it.
  shadow: u8 = 20,
  // A sample is a glint if one of its channels reaches this, with the room's light still in it. It
  // has to be above `shadow`.
  glint: u8 = 250,
  // A sample is a soft shadow or a faint glint if it's more than about this far from what the
  // pixel's fitted slope predicts. It has to be at least 1, and well above the camera's noise.
  tolerance: u8 = 6,
}

// The red, green and blue levels at one of a picture's pixels, if the picture has that pixel.
spec fn channels_at(pixels: [u8], layout: Layout, x: Int, y: Int) -> (u8, u8, u8)? {
  at = layout.offset_of(x, y)
  if at < 0 or at + 3 > pixels.size { return none }
  (first, green, last) = (pixels[at], pixels[at + 1], pixels[at + 2])
  if layout.format is :rgb | :rgba { (first, green, last) } else { (last, green, first) }
}

spec fn light_at(pixels: [u8], layout: Layout, x: Int, y: Int) -> Color? {
  (red, green, blue) = try channels_at(pixels, layout, x, y)
  Color { red: srgb.decode(red), green: srgb.decode(green), blue: srgb.decode(blue) }
}

// The light at a photograph's pixel that didn't come from the room.
spec fn Photo.light_left(self, room: RoomPicture?, x: Int, y: Int) -> Color? {
  seen = try light_at(@pixels, @layout, x, y)
  picture = room else return seen
  stray = try light_at(picture.pixels, picture.layout, x, y)
  Color {
    red: if stray.red > seen.red { 0.0 } else { seen.red - stray.red },
    green: if stray.green > seen.green { 0.0 } else { seen.green - stray.green },
    blue: if stray.blue > seen.blue { 0.0 } else { seen.blue - stray.blue },
  }
}

// How many levels a photograph's red, green and blue are above the room picture's, or above black.
spec fn Photo.levels_over(self, room: RoomPicture?, x: Int, y: Int) -> (Int, Int, Int)? {
  seen = try channels_at(@pixels, @layout, x, y)
  stray = if room is some(picture) {
    try channels_at(picture.pixels, picture.layout, x, y)
  } else {
    (u8(0), u8(0), u8(0))
  }

  (Int(seen.0) - stray.0, Int(seen.1) - stray.1, Int(seen.2) - stray.2)
}

// Whether a photograph's pixel is neither dark enough to be a shadow nor bright enough to be a
// glint.
pub spec fn Photo.is_usable(
  self,
  room: RoomPicture?,
  thresholds: Thresholds,
  x: Int,
  y: Int,
) -> Bool {
  at = @layout.offset_of(x, y)
  if at < 0 or at + 3 > @pixels.size { return false }
  (a, b, c) = (@pixels[at], @pixels[at + 1], @pixels[at + 2])
  is_lit = if room is none {
    a > thresholds.shadow or b > thresholds.shadow or c > thresholds.shadow
  } else {
    @light_left(room, x, y) is some(left)
      and (srgb.rounds_above(left.red, thresholds.shadow)
        or srgb.rounds_above(left.green, thresholds.shadow)
        or srgb.rounds_above(left.blue, thresholds.shadow))
  }

  is_lit and a < thresholds.glint and b < thresholds.glint and c < thresholds.glint
}

// Whether a photograph's pixel is usable, and has a channel with more light than noise could give.
pub spec fn Photo.is_clearly_lit(
  self,
  room: RoomPicture?,
  thresholds: Thresholds,
  x: Int,
  y: Int,
) -> Bool {
  left = @light_left(room, x, y) else return false
  (red, green, blue) = @levels_over(room, x, y) else return false
  faintest = u8.of(Int(thresholds.shadow) + 4) else return false
  @is_usable(room, thresholds, x, y)
    and ((red >= 5 and srgb.rounds_above(left.red, faintest))
      or (green >= 5 and srgb.rounds_above(left.green, faintest))
      or (blue >= 5 and srgb.rounds_above(left.blue, faintest)))
}

// Whether noise of two levels in each picture could explain all that a photograph adds to the room.
pub spec fn Photo.may_be_unlit(self, room: RoomPicture, x: Int, y: Int) -> Bool {
  @levels_over(room, x, y) is some((red, green, blue)) and max(red, max(green, blue)) <= 2 + 2
}

pub spec fn Photo.is_lit_from(self, light: GridDirection) -> Bool {
  @light.unit() is some(unit) and unit.on_grid() == light
}

// Whether some photograph that's lit from this direction has a clearly lit sample for a pixel.
pub spec fn is_clearly_lit_from(
  photos: [Photo],
  room: RoomPicture?,
  thresholds: Thresholds,
  x: Int,
  y: Int,
  light: GridDirection,
) -> Bool {
  any i in 0..photos.size {
    photos[i].is_lit_from(light) and photos[i].is_clearly_lit(room, thresholds, x, y)
  }
}

// What a photograph shows at a pixel, if that's usable.
pub spec fn Photo.sample_at(
  self,
  room: RoomPicture?,
  thresholds: Thresholds,
  x: Int,
  y: Int,
) -> Sample? {
  if not @is_usable(room, thresholds, x, y) { return none }
  unit = try @light.unit()
  color = try @light_left(room, x, y)
  Sample {
    light: unit.on_grid(),
    color,
    equation: equation_for(unit, color, thresholds.tolerance),
    is_clearly_lit: @is_clearly_lit(room, thresholds, x, y),
  }
}

// All of a pixel's usable samples, in the order of the photographs.
pub spec fn usable_samples(
  photos: [Photo],
  room: RoomPicture?,
  thresholds: Thresholds,
  x: Int,
  y: Int,
) -> [Sample] {
  photos.filter_map(photo => photo.sample_at(room, thresholds, x, y))
}

// Whether the room picture has no light at a pixel. Its padding and any fourth byte don't count.
pub spec fn RoomPicture.is_black_at(self, x: Int, y: Int) -> Bool {
  at = @layout.offset_of(x, y)
  0 <= at <= @pixels.size - 3 and @pixels[at] == 0 and @pixels[at + 1] == 0 and @pixels[at + 2] == 0
}

pub proof fn black_takes_nothing(
  photos: [Photo],
  room: RoomPicture,
  thresholds: Thresholds,
  x: Int,
  y: Int,
) {
  require room.is_black_at(x, y)
  claim identical(
    usable_samples(photos, room, thresholds, x, y),
    usable_samples(photos, none, thresholds, x, y),
  )

  prove every photo in photos {
    identical(photo.sample_at(room, thresholds, x, y), photo.sample_at(none, thresholds, x, y))
  } by {
    srgb.levels_round_to_themselves(thresholds.shadow)
    black_leaves_all_light(photo, room, x, y)
    prove photo.is_usable(room, thresholds, x, y) == photo.is_usable(none, thresholds, x, y)
    prove photo.levels_over(room, x, y) == photo.levels_over(none, x, y)
  }
}

proof fn black_leaves_all_light(photo: Photo, room: RoomPicture, x: Int, y: Int) {
  require room.is_black_at(x, y)
  claim identical(photo.light_left(room, x, y), photo.light_left(none, x, y))

  seen = light_at(photo.pixels, photo.layout, x, y) else return
  prove identical(seen.red - 0.0, seen.red)
  prove identical(seen.green - 0.0, seen.green)
  prove identical(seen.blue - 0.0, seen.blue)
}

// However bright the room is, it can't make a sample out of a shadow or a glint, or out of its own
// light, and it never leaves less than no light.
pub proof fn room_invents_nothing(
  photo: Photo,
  room: RoomPicture,
  thresholds: Thresholds,
  x: Int,
  y: Int,
) {
  claim if photo.is_usable(room, thresholds, x, y) { photo.is_usable(none, thresholds, x, y) }
  claim if photo.is_usable(room, thresholds, x, y) {
    light_at(photo.pixels, photo.layout, x, y) is some(seen)
      and light_at(room.pixels, room.layout, x, y) is some(stray)
      and (seen.red > stray.red or seen.green > stray.green or seen.blue > stray.blue)
  }

  claim if photo.light_left(room, x, y) is some(left) {
    left.red >= 0.0 and left.green >= 0.0 and left.blue >= 0.0
  }

  srgb.levels_round_to_themselves(thresholds.shadow)
  prove not srgb.rounds_above(srgb.decode(0), thresholds.shadow)
  prove if photo.light_left(room, x, y) is some(left)
      and light_at(photo.pixels, photo.layout, x, y) is some(seen) {
    left.red <= seen.red and left.green <= seen.green and left.blue <= seen.blue
  }
}

pub spec fn is_valid_stack(photos: [Photo], room: RoomPicture?, thresholds: Thresholds) -> Bool {
  photos.size > 0
    and thresholds.shadow < thresholds.glint
    and thresholds.tolerance > 0
    and if room is some(picture) {
      picture.layout.fits(photos[0].layout.width, photos[0].layout.height, picture.pixels.size)
    } else {
      true
    }
    and every photo in photos {
      photo.layout.fits(photos[0].layout.width, photos[0].layout.height, photo.pixels.size)
        and photo.light.unit() is not none
    }
}

pub data BadPhoto { index: Size, problem: BadLayout }

pub type BadStack =
  | no_photos
  | bad_thresholds
  | bad_photo(BadPhoto)
  // The photograph at this index has a light direction that's zero or isn't finite.
  | bad_light(Size)
  // The room picture has this problem.
  | bad_room(BadLayout)

// What one photograph's lamp shows at one pixel.
pub data Sample {
  light: GridDirection,
  color: Color,
  equation: Equation,
  // A sample that isn't clearly lit may be nothing but the camera's noise.
  is_clearly_lit: Bool,
}

// A matte surface's brightness is `light · normal`, if the normal's length is the surface's own
// brightness. This holds the light's x, y and z and then the brightness, all divided by the
// tolerance. So a normal agrees with the sample if the two sides differ by at most 1.
pub type Equation = [F32; 4]

data Light { unit: Direction, on_grid: GridDirection }

pub type Stack {
  pub readonly photos: [Photo],
  lights: List<Light>,
  pub readonly room: RoomPicture?,
  pub readonly thresholds: Thresholds,
  pub readonly width: Size,
  pub readonly height: Size,
  // Whether some lamp was used for more than one photograph.
  pub readonly has_repeats: Bool,
}
  claim @has_repeats or every i in 0..@lights.size {
    every j in 0..i { not are_one_lamp(@lights[j].on_grid, @lights[i].on_grid) }
  }
  claim @lights.size == @photos.size
  claim @photos.size > 0 and @width * @height <= @photos[0].pixels.size
  claim every i in 0..@photos.size {
    @photos[i].layout.fits(@width, @height, @photos[i].pixels.size)
  }
  claim if @room is some(picture) { picture.layout.fits(@width, @height, picture.pixels.size) }
  claim every i in 0..@photos.size { @photos[i].is_lit_from(@lights[i].on_grid) }
  claim every i in 0..@photos.size {
    @photos[i].light.unit() is some(unit) and identical(unit, @lights[i].unit)
  }

pub fn Stack.new(photos: [Photo], room: RoomPicture?, thresholds: Thresholds) -> Stack
    fails BadStack {
  claim succeeds == is_valid_stack(photos, room, thresholds)
  claim if succeeds {
    identical(result.photos, photos)
      and identical(result.room, room)
      and result.thresholds == thresholds
  }

  claim if succeeds {
    result.width == photos[0].layout.width and result.height == photos[0].layout.height
  }

  first = photos.first() else fail :no_photos
  if thresholds.glint <= thresholds.shadow or thresholds.tolerance == 0 { fail :bad_thresholds }

  (width, height) = (first.layout.width, first.layout.height)
  var lights = List<Light>()
  for index, photo in photos {
    if photo.layout.problem(width, height, photo.pixels.size) is some(problem) {
      fail :bad_photo(BadPhoto { index, problem })
    }

    unit = photo.light.unit() else fail :bad_light(index)
    lights.push(Light { unit, on_grid: unit.on_grid() })
  }

  if room is some(picture)
      and picture.layout.problem(width, height, picture.pixels.size) is some(problem) {
    fail :bad_room(problem)
  }

  Stack { photos, lights, room, thresholds, width, height, has_repeats: has_repeats(lights) }
}

fn has_repeats(lights: [Light]) -> Bool {
  for at, light in lights {
    if lights[..at].any(earlier => are_one_lamp(earlier.on_grid, light.on_grid)) { return true }
  }

  false
}

// Replaces `samples` with those of one pixel, less the room's light, apart from any that are dark
// or bright enough to be a shadow or a glint.
pub fn Stack.read_samples(self, x: Size, y: Size, edit samples: List<Sample>) {
  require x < @width and y < @height
  claim every sample in samples {
    if sample.is_clearly_lit {
      is_clearly_lit_from(@photos, @room, @thresholds, x, y, sample.light)
    }
  }

  claim identical(samples, usable_samples(@photos, @room, @thresholds, x, y))
  claim @has_repeats or has_each_lamp_once(samples)

  room_levels = @room.map(room => levels_at(room.pixels, room.layout, x, y))
  room_light = room_levels.map(levels => light_of(levels))
  samples.clear()
  for index, photo in @photos {
    invariant identical(samples, usable_samples(@photos[..index], @room, @thresholds, x, y))
    invariant every sample in samples {
      any i in 0..index { sample.light == @lights[i].on_grid }
    }

    // A glint goes by the photograph's own levels. One that the camera cut off at white would pass
    // for a good sample once the room's light was taken out. A shadow here would only get darker.
    levels = levels_at(photo.pixels, photo.layout, x, y)
    is_in_range = @thresholds.shadow < max(levels.0, max(levels.1, levels.2)) < @thresholds.glint
    prove is_in_range == photo.is_usable(none, @thresholds, x, y)
    proof if @room is some(room) { room_invents_nothing(photo, room, @thresholds, x, y) }
    if not is_in_range { continue }

    var color = light_of(levels)
    if room_light is some(stray) {
      color = light_above(color, stray)
      prove identical(photo.light_left(@room, x, y), some(color))
      if is_shadow(color, @thresholds.shadow) { continue }
    }

    prove identical(photo.light_left(@room, x, y), some(color))
    prove photo.is_usable(@room, @thresholds, x, y)
    light = @lights[index]
    equation = equation_for(light.unit, color, @thresholds.tolerance)
    sample = Sample {
      light: light.on_grid,
      color,
      equation,
      is_clearly_lit: is_clearly_lit(levels, room_levels else (0, 0, 0), color, @thresholds.shadow),
    }

    prove sample.is_clearly_lit == photo.is_clearly_lit(@room, @thresholds, x, y)
    samples.push(sample)
  }
}

// A pixel's red, green and blue.
inline fn levels_at(pixels: [u8], layout: Layout, x: Size, y: Size) -> (u8, u8, u8) {
  proved require layout.fits(layout.width, layout.height, pixels.size)
  proved require x < layout.width and y < layout.height

  at = y * layout.stride + x * layout.format.pixel_size()
  red_offset = layout.format.red_offset()
  (pixels[at + red_offset], pixels[at + 1], pixels[at + 2 - red_offset])
}

inline fn light_of(levels: (u8, u8, u8)) -> Color {
  Color { red: srgb.decode(levels.0), green: srgb.decode(levels.1), blue: srgb.decode(levels.2) }
}

// What's left of some light without the room's. That's nothing where the room's is the brighter.
inline fn light_above(seen: Color, room: Color) -> Color {
  Color {
    red: max(seen.red - room.red, 0.0),
    green: max(seen.green - room.green, 0.0),
    blue: max(seen.blue - room.blue, 0.0),
  }
}

inline fn is_shadow(color: Color, threshold: u8) -> Bool {
  not (srgb.rounds_above(color.red, threshold)
    or srgb.rounds_above(color.green, threshold)
    or srgb.rounds_above(color.blue, threshold))
}

// Two levels of noise in each of two pictures can set them this far apart.
const max_noise = 4

// Whether some channel is further than noise could put it above both the room and the shadows.
inline fn is_clearly_lit(seen: (u8, u8, u8), room: (u8, u8, u8), left: Color, shadow: u8) -> Bool {
  faintest = u8.of(Int(shadow) + max_noise) else return false
  (Int(seen.0) - room.0 > max_noise and srgb.rounds_above(left.red, faintest))
    or (Int(seen.1) - room.1 > max_noise and srgb.rounds_above(left.green, faintest))
    or (Int(seen.2) - room.2 > max_noise and srgb.rounds_above(left.blue, faintest))
}

pub fn equation_for(light: Direction, color: Color, tolerance: u8) -> Equation {
  brightness = (color.red + color.green + color.blue) * (1.0 / 3.0)

  // A level is close to 255 times the square root of its light, and this is that curve's slope.
  weight = 127.5 / (F32(tolerance) * brightness.sqrt())
  [light.x * weight, light.y * weight, light.z * weight, brightness * weight]
}
