import random
import ./src/direction { Direction }
import ./src/picture { Format }
import ./src/shading { Lamp }
import ./src/studio {
  black, bronze, degrees_between, exact_level, lamp_at, marker, matte, normal_of, one_pixel,
  overhead, ring, scaled, spiral, white,
}

type Side = Int where 1 <= it <= 5

// Fits pictures of one layout, each of which was lit by the lamp in the same place.
fn fit_pictures(
  lamps: [Direction],
  pictures: [List<u8>],
  layout: Layout,
  room: RoomPicture? = none,
  thresholds: Thresholds = Thresholds {},
) -> Surface {
  var photos = List<Photo>()
  for i, light in lamps { photos.push(Photo { pixels: pictures[i], layout, light }) }
  picture = room else return Surface.fit(photos, thresholds)
  Surface.fit_with_room(photos, picture, thresholds)
}

// Photographs an object, with two bytes of padding after each row. `seen` gives the light that
// reaches the camera from a pixel, under the lamp with the given index.
fn fit_scene(
  width: Size,
  height: Size,
  lamps: [Direction],
  seen: fn(Int, Int, Int) -> Color,
  thresholds: Thresholds = Thresholds {},
) -> Surface {
  var buffers = List<List<u8>>()
  for lamp in 0..lamps.size {
    var pixels = List<u8>()
    for y in 0..height {
      for x in 0..width {
        color = seen(x, y, lamp)
        pixels.extend([color.red, color.green, color.blue].map(light => srgb.encode(light)))
      }

      pixels.extend([u8(255), 255])
    }

    buffers.push(pixels)
  }

  layout = Layout { width, height, stride: width * 3 + 2, format: :rgb }
  fit_pictures(lamps, buffers, layout, none, thresholds)
}

// Gray rgb pixels, which have these levels.
fn gray_bytes(levels: [u8]) -> List<u8> { levels.flat_map(level => [level; 3]) }

// Fits one gray pixel, which has each of these levels under the lamp in the same place, and checks
// the count of unknown pixels.
fn gray_pixel(
  lamps: [Direction],
  levels: [u8],
  room: u8? = none,
  thresholds: Thresholds = Thresholds {},
) -> Pixel {
  pictures = levels.map(level => gray_bytes([level]))
  surface = if room is some(level) {
    pixels = gray_bytes([level])
    fit_pictures(lamps, pictures, one_pixel, RoomPicture { pixels, layout: one_pixel }, thresholds)
  } else {
    fit_pictures(lamps, pictures, one_pixel, none, thresholds)
  }

  pixel = surface.pixel(0, 0)
  expect surface.unknown_count() == if pixel == :unknown { 1 } else { 0 }
  pixel
}

// The test object is a bowl, whose slope grows evenly along each axis.
fn bowl_slope(position: Int) -> F32 { F32(position - 2) / 8.0 }

fn bowl_under(lamp: Direction, x: Int, y: Int) -> Color {
  scaled(bronze, studio.shading(bowl_slope(x), bowl_slope(y), lamp))
}

fn Surface.has_bowl_at(self, x: Int, y: Int) -> Bool {
  :known(relief) = @pixel(x, y) else return false
  relief.slope_x.is_near(bowl_slope(x), 0.02)
    and relief.slope_y.is_near(bowl_slope(y), 0.02)
    and studio.is_near(relief.color, bronze, 0.01)
}

test "a bowl's slopes and color are recovered" (width: Side, height: Side) {
  lamps = spiral(12)
  surface = fit_scene(width, height, lamps, (x, y, lamp) => bowl_under(lamps[lamp], x, y))
  expect surface.width() == width and surface.height() == height
  expect surface.unknown_count() == 0
  for y in 0..height {
    for x in 0..width { expect surface.has_bowl_at(x, y) }
  }
}

test "a clean wall gets its true slope and color, however steep, dark or bright it is" {
  // A low shadow threshold keeps the dark coin's samples, which are all under the usual one.
  (color, shadow) = each((bronze, 20), (scaled(white, 0.9), 20), (scaled(bronze, 0.013), 2))
  lamps = spiral(24) + ring(12, -20.0)
  tilts = [0.0, 20.0, 45.0, 65.0, 70.0, 80.0, 86.0]
  surface = fit_scene(
    tilts.size,
    6,
    lamps,
    (x, turn, lamp) => {
      (slope_x, slope_y) = wall_slopes(tilts[x], F64(turn))
      scaled(color, studio.shading(slope_x, slope_y, lamps[lamp]))
    },
    Thresholds { shadow: u8(shadow) },
  )

  for x, tilt in tilts {
    for turn in 0..6 {
      (slope_x, slope_y) = wall_slopes(tilt, F64(turn))
      expect surface.pixel(x, turn) is :known(relief)
        and degrees_between(normal_of(slope_x, slope_y), normal_of(relief.slope_x, relief.slope_y))
          < 1.5
        and studio.is_near(relief.color, color, 0.03 * color.red)
    }
  }
}

fn wall_slopes(tilt: F64, turn: F64) -> (F32, F32) {
  slope = tilt.to_radians().tan()
  (F32(slope * turn.cos()), F32(slope * turn.sin()))
}

test "every pattern of black shadows and white glints leaves a pixel true or unknown, and counted" {
  // The digits of a pixel's number, in base 3, say what each photograph shows there. The first four
  // lamps stand in two arcs, which the last one shares.
  lamps = ring(4, 45.0) + [overhead]
  surface = fit_scene(27, 9, lamps, (x, y, lamp) => match (y * 27 + x) / 3.pow(lamp) % 3 {
    0 => bowl_under(lamps[lamp], 1, 4)
    1 => black
    else => scaled(bronze, 3.0)
  })

  var unknown_count = 0
  for number in 0..243 {
    usable = [0, 1, 2, 3, 4].filter(lamp => number / 3.pow(lamp) % 3 == 0)
    pixel = surface.pixel(number % 27, number / 27)
    if usable.size < 3 or usable == [0, 2, 4] or usable == [1, 3, 4] {
      expect pixel == :unknown
      unknown_count += 1
    } else {
      expect pixel is :known(relief)
        and relief.slope_x.is_near(bowl_slope(1), 0.03)
        and relief.slope_y.is_near(bowl_slope(4), 0.03)
    }
  }

  expect surface.unknown_count() == unknown_count
}

expect default_thresholds() == Thresholds { shadow: 20, glint: 250, tolerance: 6 }

fn is_flat(pixel: Pixel) -> Bool {
  pixel is :known(relief) and relief.slope_x.abs() < 1e-4 and relief.slope_y.abs() < 1e-4
}

test "a flat pixel is known from 5 levels over the caller's shadow threshold, up to a glint" {
  (shadow, glint) = each((u8(0), u8(255)), (5, 100), (20, 250), (90, 92), (90, 96), (200, 252))
  for level in 0..256 {
    pixel = gray_pixel(ring(3, 45.0), [u8(level); 3], thresholds: Thresholds { shadow, glint })
    expect if Int(shadow) + 5 <= level < glint { is_flat(pixel) } else { pixel == :unknown }
  }
}

test "the caller's tolerance decides which samples are discarded" {
  (tolerance, direction) = (each(2, 6, 15, 40), each(-1, 1))
  thresholds = Thresholds { tolerance: u8(tolerance) }
  lamps = ring(24, 45.0)
  var levels = [u8(140); 24]

  // A sample that's kept tilts the pixel a little, and one that's discarded leaves it flat.
  levels[0] = u8(140 + direction * tolerance / 2)
  expect gray_pixel(lamps, levels, none, thresholds) is :known(relief)
    and relief.slope_x.abs() > 1e-3

  levels[0] = u8(140 + direction * tolerance * 2)
  expect is_flat(gray_pixel(lamps, levels, none, thresholds))
}

test "among four samples, one has to be about four tolerances off to be noticed" {
  expect gray_pixel(ring(4, 45.0), [160, 140, 140, 140]) is :known(_)
  expect gray_pixel(ring(4, 45.0), [170, 140, 140, 140]) == :unknown
}

test "a faint glow that's the same from every side gives no relief" {
  // Opposite lamps cancel out, and leave a normal that's nothing but this one's tiny offset.
  offset = each(F32(1e-15), F32(1e-30), F32(1e-7))
  lamps = [
    Direction { x: 1.0, y: 0.0, z: offset },
    Direction { x: -1.0, y: 0.0, z: 0.0 },
    Direction { x: 0.0, y: 1.0, z: 0.0 },
    Direction { x: 0.0, y: -1.0, z: 0.0 },
    Direction { x: 0.0, y: 0.0, z: 1.0 },
    Direction { x: 0.0, y: 0.0, z: -1.0 },
  ]

  glow = scaled(white, srgb.decode(7))
  expect fit_scene(1, 1, lamps, (_, _, _) => glow, Thresholds { shadow: 2 }).pixel(0, 0) == :unknown
}

test "a lamp's second photograph only counts where its first is unusable" {
  // The first lamp gives a soft shadow twice in column 0, and is black just once in column 1.
  lamps = ring(4, 45.0) + ring(4, 45.0)
  surface = fit_scene(2, 1, lamps, (x, y, lamp) => {
    factor = match (x, lamp) {
      (0, 0) | (0, 4) => F32(0.3)
      (1, 0) | (1, 1) | (1, 5) => 0.0
      else => 1.0
    }

    scaled(bowl_under(lamps[lamp], x, y), factor)
  })

  expect surface.pixel(0, 0) == :unknown and surface.has_bowl_at(1, 0)
}

test "with two photographs, every pixel is unknown" {
  lamps = spiral(2)
  expect fit_scene(3, 4, lamps, (x, y, lamp) => bowl_under(lamps[lamp], x, y)).unknown_count() == 12
}

test "a hundred lamps in one arc leave every pixel unknown, without a long search" {
  lamps = List.filled_by(100, i => Direction { x: F32(i - 50) / 50.0, y: 0.0, z: 1.0 })
  surface = fit_scene(64, 64, lamps, (_, _, lamp) => bowl_under(lamps[lamp], 1, 1))
  expect surface.unknown_count() == 64 * 64
}

test "there's no limit on the number of photographs" {
  lamps = spiral(700)
  surface = fit_scene(1, 1, lamps, (x, y, lamp) => {
    scaled(bowl_under(lamps[lamp], x, y), if lamp % 4 == 0 { 0.3 } else { 1.0 })
  })

  expect surface.has_bowl_at(0, 0)
}

test "a position beyond the edge is outside" {
  lamps = spiral(4)
  surface = fit_scene(3, 2, lamps, (x, y, lamp) => bowl_under(lamps[lamp], x, y))
  (x, y) = each((-1, 0), (0, -1), (3, 0), (0, 2), (Int.max_value(), Int.min_value()))
  expect surface.pixel(x, y) == :outside
}

const three_sides: List<Direction> = [
  Direction { x: 1.0, y: 0.0, z: 1.0 },
  Direction { x: -1.0, y: 0.0, z: 1.0 },
  Direction { x: 0.0, y: 1.0, z: 1.0 },
]

const four_sides: List<Direction> = three_sides + [Direction { x: 0.0, y: -1.0, z: 1.0 }]

// Whether a pixel has this slope to the right, none downward, and this much of each channel.
fn is_gray_slope(pixel: Pixel, slope_x: F32, color: F32) -> Bool {
  pixel is :known(relief)
    and relief.slope_x.is_near(slope_x, 0.02)
    and relief.slope_y.is_near(0.0, 0.02)
    and studio.is_near(relief.color, scaled(white, color), 0.01)
}

test "the room's light flattens and brightens a slope, unless it's taken out" {
  expect is_gray_slope(gray_pixel(three_sides, [139, 199, 173], room: 89), 0.5, 0.5)
  expect is_gray_slope(gray_pixel(three_sides, [139, 199, 173]), 0.38, 0.63)
}

test "the room's light is taken from each channel, in the room picture's own byte order" {
  photographed: List<u8> = [194, 179, 160]
  (format, size) = each((Format.rgb, 3), (Format.bgra, 4))
  pixels: List<u8> = if format is :rgb { [120, 89, 0] } else { [0, 89, 120, 255] }
  room = RoomPicture { pixels, layout: Layout { ..one_pixel, stride: size, format } }
  surface = fit_pictures(three_sides, List.filled(3, photographed), one_pixel, room)
  expect is_gray_slope(surface.pixel(0, 0), 0.0, 0.5)
}

test "the room's light is taken from each pixel, past the room picture's own padding" {
  column = Layout { ..one_pixel, height: 2 }
  pixels = gray_bytes([89]) + [u8(255); 5] + gray_bytes([40])
  room = RoomPicture { pixels, layout: Layout { ..column, stride: 8 } }
  pictures = [gray_bytes([139, 117]), gray_bytes([199, 187]), gray_bytes([173, 157])]
  surface = fit_pictures(three_sides, pictures, column, room)
  expect is_gray_slope(surface.pixel(0, each(0, 1)), 0.5, 0.5)
  expect pixels == [89, 89, 89, 255, 255, 255, 255, 255, 40, 40, 40]
}

test "a sample that only the room lit is a shadow, and one that's cut off at white is still a glint" {
  fourth = each(u8(87), u8(250), u8(255))
  expect is_gray_slope(gray_pixel(four_sides, [139, 199, 173, fourth], room: 89), 0.5, 0.5)
}

test "what's left of a sample has to be above the shadow threshold" {
  expect gray_pixel(three_sides, [91, 91, 91], room: 89) == :unknown
  expect is_gray_slope(gray_pixel(three_sides, [95, 95, 95], room: 89), 0.0, 0.02)
}

test "nothing is left in a channel where the room picture is the brighter" {
  photographed: List<u8> = [179, 60, 179]
  pixels: List<u8> = [89, 200, 89]
  surface = fit_pictures(three_sides, List.filled(3, photographed), one_pixel, RoomPicture {
    pixels,
    layout: one_pixel,
  })

  expect surface.pixel(0, 0) is :known(relief)
    and relief.color.green == 0.0
    and studio.is_near(relief.color, Color { red: 0.5, green: 0.0, blue: 0.5 }, 0.01)
}

const good_pictures: List<List<u8>> = [gray_bytes([139]), gray_bytes([199]), gray_bytes([173])]
const two_pixels = gray_bytes([89, 89])
const wide = Layout { ..one_pixel, width: 2, stride: 6 }

test "a room picture that doesn't fit is refused, and the reason names it" {
  (layout, size, reason) = each(
    (wide, 6, BadLayout.different_size),
    (Layout { ..one_pixel, height: 2 }, 6, BadLayout.different_size),
    (one_pixel, 2, BadLayout.buffer_too_small),
    (Layout { ..one_pixel, width: 0 }, 6, BadLayout.no_pixels),
    (Layout { ..one_pixel, format: :rgba }, 6, BadLayout.stride_too_small),
  )

  room = RoomPicture { pixels: two_pixels[..size], layout }
  expect fit_pictures(three_sides, good_pictures, one_pixel, room) fails :bad_room(reason)
}

test "a room picture isn't one of the photographs, and isn't blamed for them" {
  room = RoomPicture { pixels: two_pixels[..3], layout: one_pixel }
  expect fit_pictures([], [], one_pixel, room) fails :no_photos
  expect gray_pixel(three_sides[..2], [139, 199], room: 89) == :unknown

  empty = Layout { ..one_pixel, height: 0 }
  expect fit_pictures(three_sides, good_pictures, empty, room) fails :bad_photo(_)
}

test "a light that points nowhere is refused before a room picture that doesn't fit" {
  lamps = [three_sides[0], Direction { x: 0.0, y: 0.0, z: 0.0 }, three_sides[2]]
  room = RoomPicture { pixels: two_pixels, layout: wide }
  expect fit_pictures(lamps, good_pictures, one_pixel, room) fails :bad_light(1)
}

test "noise in any three photographs gives no relief where no lamp reaches" {
  lamps = ring(8, 20.0) + ring(8, 40.0) + ring(8, 60.0)
  room: u8? = each(none, 100)
  (quiet, noisy) = if room is none { (u8(19), u8(21)) } else { (u8(100), u8(104)) }
  for third in 0..24 {
    for second in 0..third {
      for first in 0..second {
        levels = List.filled_by(24, i => if [first, second, third].has(i) { noisy } else { quiet })
        expect gray_pixel(lamps, levels, room) == :unknown
      }
    }
  }
}

test "a slope needs three samples that are 5 levels above the shadow threshold and the room" {
  expect gray_pixel(three_sides, [24, 24, 24]) == :unknown
  expect is_gray_slope(gray_pixel(three_sides, [25, 25, 25]), 0.0, 0.01)
  expect gray_pixel(three_sides, [144, 144, 144], room: 140) == :unknown
  expect is_gray_slope(gray_pixel(three_sides, [145, 145, 145], room: 140), 0.0, 0.03)
  expect gray_pixel(three_sides, [117, 187, 22]) == :unknown
}

test "a faint sample still takes part in the fit" {
  expect is_flat(gray_pixel(three_sides, [30, 30, 30]))
  expect gray_pixel(four_sides, [30, 30, 30, 24]) is :known(relief) and relief.slope_y < -0.1
}

test "a repeated lamp's first usable sample is the one that counts, even if it's faint" {
  lamps = three_sides[..1] + three_sides
  expect gray_pixel(lamps, [22, 30, 30, 30]) == :unknown
  expect is_gray_slope(gray_pixel(lamps, [20, 30, 30, 30]), 0.0, 0.02)
  expect is_gray_slope(gray_pixel(lamps, [30, 22, 30, 30]), 0.0, 0.02)
}

test "a very low ring is too near the table's plane" {
  expect gray_pixel(ring(12, 4.0), [u8(52); 12]) == :unknown
  expect is_gray_slope(gray_pixel(ring(12, 5.0), [u8(59); 12]), 0.0, 0.5)
}

test "six samples under a sheen are believed until over two thirds as many bright ones agree" {
  lamps = ring(6, 20.0) + ring(8, 60.0)
  low = List.filled(6, u8(80))
  four_agree: List<u8> = [245, 180, 245, 180, 245, 180, 245, 180]
  five_agree: List<u8> = [245, 245, 245, 180, 245, 180, 245, 180]
  expect is_gray_slope(gray_pixel(lamps, low + four_agree), 0.0, 0.23)
  expect gray_pixel(lamps, low + five_agree) == :unknown
}

test "high lamps that share a sheen don't outvote the low ones" {
  lamps = ring(6, 15.0)
    + List.filled_by(6, i => lamp_at(F64(30 + 60 * i).to_radians(), 30.0))
    + ring(16, 80.0)
  low: List<u8> = [62, 71, 85, 92, 85, 71, 100, 108, 115, 115, 108, 100]
  high: List<u8> = [199, 200, 201, 204, 208, 211, 215, 217, 218, 217, 215, 211, 208, 204, 201, 200]
  expect is_gray_slope(gray_pixel(lamps[..12], low), 0.1, 0.3)

  pixel = gray_pixel(lamps, low + high)
  expect pixel == :unknown or is_gray_slope(pixel, 0.1, 0.3)
}

test "in a pit, a minority of shadows doesn't outvote the clean photographs" {
  shadow = each(u8(20), u8(21), u8(25))
  clean: List<u8> = [151, 153, 158, 165, 172, 178, 182, 183, 182, 178, 172, 165, 158, 153]
  pixel = gray_pixel(ring(10, 20.0) + ring(14, 55.0), List.filled(10, shadow) + clean)
  expect is_gray_slope(pixel, 0.3, 0.5) or (shadow > 20 and pixel == :unknown)
}

const untouched = u8(0xA5)

// A row of bowls, in which every seventh pixel is a pit that only two lamps reach.
fn pitted_bowls(width: Size, height: Size) -> Surface {
  lamps = spiral(6)
  fit_scene(width, height, lamps, (x, y, lamp) => {
    if is_pit(x, y) and lamp >= 2 { black } else { bowl_under(lamps[lamp], x % 5, y) }
  })
}

fn is_pit(x: Int, y: Int) -> Bool { (x + y) % 7 == 1 }

// Renders into a frame that's full of `untouched`, and compares each byte with a plain model.
fn expect_true_picture(
  width: Size,
  height: Size,
  format: Format,
  padding: Size,
  spare: Size,
  lamp: Direction,
) {
  channels = format.name.bytes
  stride = width * channels.size + padding
  var frame = List.filled(stride * height - padding + spare, untouched)
  lighting = matte([Lamp { direction: lamp, color: white }])
  pitted_bowls(width, height).render(lighting, Layout { width, height, stride, format }, edit frame)

  for at, byte in frame {
    (x, y) = (at % stride / channels.size, at / stride)
    channel = "rgba".find(channels[at % stride % channels.size])
      else panic("a format is named for its bytes")
    if x >= width or y >= height {
      expect byte == untouched
    } else if channel == 3 {
      expect byte == 255
    } else if is_pit(x, y) {
      expect byte == [marker.red, marker.green, marker.blue][channel]
    } else {
      color = bowl_under(lamp, x % 5, y)
      expect srgb.decode(byte).is_near([color.red, color.green, color.blue][channel], 0.012)
    }
  }
}

test "a new light gives the picture that a camera would take, and leaves the padding alone" (
  width: Side,
  height: Side,
  format: Format,
  padding: u8,
  spare: u8,
  lamp_x: i8,
  lamp_y: i8,
) {
  lamp = Direction { x: F32(lamp_x), y: F32(lamp_y), z: 10.0 }
  expect_true_picture(width, height, format, padding, spare, lamp)
}

test "rows of any length are painted to their end" {
  lamp = Direction { x: 1.0, y: -1.0, z: 1.0 }
  expect_true_picture(each(255, 256, 257, 531), 2, each(Format.rgb, Format.bgra), 1, 0, lamp)
}

fn random_color(edit rng: random.Rng, limit: F64) -> Color {
  [red, green, blue] =
    List.filled_by(3, _ => F32(limit * rng.float())) else panic("there are three")
  Color { red, green, blue }
}

// The level of one channel of a known pixel, worked out from the pixel's reported relief.
fn modeled_level(relief: Relief, lighting: Lighting, channel: fn(Color) -> F32) -> F32 {
  F32(exact_level(F64(modeled_light(relief, lighting, channel))))
}

fn modeled_light(relief: Relief, lighting: Lighting, channel: fn(Color) -> F32) -> F32 {
  Relief { slope_x, slope_y, color } = relief
  var light = channel(lighting.ambient)
  for lamp in lighting.lamps {
    boost = 1.0 + lighting.shine * studio.gloss(slope_x, slope_y, lamp.direction)
    light += channel(lamp.color) * studio.shading(slope_x, slope_y, lamp.direction) * boost
  }

  min(light * channel(color), 1.0)
}

// Some of these are below the table, and some are bright enough to be cut off at white.
fn random_lamps(edit rng: random.Rng) -> List<Lamp> {
  List.filled_by(rng.below(7), _ => {
    (x, y, z) = (F32(rng.normal()), F32(rng.normal()), F32(rng.normal() + 1.0))
    Lamp { direction: Direction { x, y, z }, color: random_color(edit rng, 1.5) }
  })
}

fn random_lighting(edit rng: random.Rng, lamps: [Lamp]) -> Lighting {
  ambient = random_color(edit rng, 0.3)
  Lighting { lamps, ambient, shine: F32(8.0 * rng.float()), unknown_color: marker }
}

test "shiny pictures under several colored lamps are within a level of a plain model" {
  var rng = random.new(each(0..100))
  (width, height) = (37, 4)
  surface = pitted_bowls(width, height)
  lamps = random_lamps(edit rng)
  lighting = random_lighting(edit rng, lamps)
  var frame = List.filled(width * height * 3, untouched)
  surface.render(lighting, Layout { width, height, stride: width * 3, format: :rgb }, edit frame)

  for at in 0..width * height {
    levels = frame[at * 3..at * 3 + 3]
    if surface.pixel(at % width, at / width) is :known(relief) {
      expect F32(levels[0]).is_near(modeled_level(relief, lighting, color => color.red), 0.75)
      expect F32(levels[1]).is_near(modeled_level(relief, lighting, color => color.green), 0.75)
      expect F32(levels[2]).is_near(modeled_level(relief, lighting, color => color.blue), 0.75)
    } else {
      expect levels == [marker.red, marker.green, marker.blue]
    }
  }
}

test "a render that's refused changes nothing" {
  surface = pitted_bowls(2, 2)
  layout = Layout { width: 2, height: 2, stride: 8, format: :rgba }
  var frame = List.filled(16, untouched)
  expect surface.render(matte([]), Layout { ..layout, stride: 9 }, edit frame) fails :bad_frame(
    :buffer_too_small
  )
  expect surface.render(matte([]), Layout { ..layout, height: 1 }, edit frame) fails :bad_frame(
    :different_size
  )
  expect surface.render(
    Lighting { ..matte([]), shine: -1.0 },
    layout,
    edit frame,
  ) fails :bad_lighting(:bad_shine)
  expect frame.all(byte => byte == untouched)
}

const backdrop = Levels { red: 9, green: 8, blue: 7 }

fn surface_of(width: Size, height: Size, facet_at: fn(Int, Int) -> fitting.Facet?) -> Surface {
  rows = List.filled_by(height, y => Row.of(List.filled_by(width, x => facet_at(x, y))))
  Surface { rows, width, unknown_count: rows.sum(row => row.unknown_count()) }
}

fn view_of(center_x: F64, center_y: F64, zoom: F64, turn: F64 = 0.0) -> View {
  View { center_x, center_y, zoom, turn, background: backdrop }
}

test "the whole view fits the surface into the frame, and a touch finds the pixel under it" {
  surface = surface_of(400, 300, (_, _) => none)
  view = surface.whole_view(192, 108, backdrop)
  expect view == view_of(200.0, 150.0, 0.36)
  expect surface.pixel_under(view, 192, 108, 24, 0) == Position { x: 1, y: 1 }
  expect surface.pixel_under(view, 192, 108, 167, 107) == Position { x: 398, y: 298 }
  for (x, y) in [(23, 0), (168, 107), (100, -1)] {
    expect surface.pixel_under(view, 192, 108, x, y) is none
  }
}

test "the whole view goes by the tighter side, and enlarges a small surface" {
  expect surface_of(5, 3, (_, _) => none).whole_view(20, 100, backdrop) == view_of(2.5, 1.5, 4.0)
}

test "there's no pixel under a touch that's off the frame, though the surface goes on there" {
  (surface, view) = (surface_of(9, 9, (_, _) => none), view_of(4.5, 4.5, 1.0))
  (x, y) = each((-1, 0), (0, -1), (3, 0), (0, 2), (Int.max_value(), Int.min_value()))
  expect surface.pixel_under(view, 3, 2, x, y) is none
}

test "a question about a frame with no pixels, or a bad view, is refused" {
  (surface, view) = (surface_of(4, 3, (_, _) => none), view_of(2.0, 1.5, 1.0))
  (width, height) = each((0, 108), (192, 0), (-192, -108))
  expect surface.whole_view(width, height, backdrop) fails :bad_frame(:no_pixels)
  expect surface.pixel_under(view, width, height, 0, 0) fails :bad_frame(:no_pixels)
  expect surface.pixel_under(View { ..view, zoom: 0.0 }, 4, 3, 0, 0) fails :bad_view(:bad_zoom)
}

// These stand for an unknown pixel or its color, and for the background, among gray levels.
const u = -1
const b = -2

// A flat surface that shows these levels under ambient light, row by row.
fn flat_surface(width: Size, levels: [Int]) -> Surface {
  surface_of(width, levels.size / width, (x, y) => {
    level = try u8.of(levels[y * width + x])
    fitting.Facet { normal: overhead, color: scaled(white, srgb.decode(level)) }
  })
}

const ambient_only = Lighting { lamps: [], ambient: white, shine: 0.0, unknown_color: marker }

// Draws a view, and gives its pixels row by row.
fn Surface.picture(
  self,
  view: View,
  lighting: Lighting,
  width: Size,
  height: Size,
) -> List<Levels> {
  var frame = List.filled(width * height * 3, untouched)
  @render_view(
    view,
    lighting,
    Layout { width, height, stride: width * 3, format: :rgb },
    edit frame,
  )
  frame.chunks(3).map(pixel => Levels { red: pixel[0], green: pixel[1], blue: pixel[2] })
}

fn Surface.levels_in(
  self,
  view: View,
  width: Size,
  height: Size,
  lighting: Lighting = ambient_only,
) -> List<Int> {
  @picture(view, lighting, width, height).map(levels => {
    if levels == marker { return u }
    if levels == backdrop { return b }
    expect levels.red == levels.green and levels.green == levels.blue
    Int(levels.red)
  })
}

test "a close view is smooth, and mixes light and not levels" {
  expect flat_surface(2, [60, 200]).levels_in(view_of(1.0, 0.5, 4.0), 8, 1)
    == [60, 60, 94, 136, 165, 189, 200, 200]
}

test "unknown pixels and the background have sharp edges, where a touch finds them" {
  (surface, view) = (flat_surface(3, [60, u, 200]), view_of(1.5, 0.5, 2.0))
  expect surface.levels_in(view, 8, 1) == [b, 60, 60, u, u, 200, 200, b]
  columns: List<Size?> = [none, 0, 0, 1, 1, 2, 2, none]
  for at, column in columns {
    expect surface.pixel_under(view, 8, 1, at, 0) == column.map(x => Position { x, y: 0 })
  }
}

test "a distant view takes the mean of the known pixels" {
  (surface, view) = (flat_surface(4, [60, 200, 200, 200, u, 200, 200, u]), view_of(2.0, 1.0, 0.5))
  expect surface.levels_in(view, 2, 1) == [170, u]
  expect surface.pixel_under(view, 2, 1, 0, 0) == Position { x: 1, y: 1 }
  expect surface.pixel_under(view, 2, 1, 1, 0) == Position { x: 3, y: 1 }
}

test "a wall that's nearly edge on counts in full in a view" {
  lamps = [
    Direction { x: -1.0, y: 0.0, z: 1.0 },
    Direction { x: -1.0, y: 1.0, z: 0.0 },
    Direction { x: -1.0, y: -1.0, z: 0.0 },
  ]

  surface =
    fit_pictures(lamps, [gray_bytes([164]), gray_bytes([160]), gray_bytes([160])], one_pixel)
  expect surface.pixel(0, 0) is :known(relief)
    and degrees_between(overhead, normal_of(relief.slope_x, relief.slope_y)).is_near(87.0, 0.5)
    and studio.is_near(relief.color, scaled(white, 0.5), 0.01)

  side = each(1, 3)
  view = surface.whole_view(side, side, backdrop)
  expect surface.levels_in(view, side, side).all(level => level is 187 | 188)
}

test "a view turns clockwise" {
  surface = flat_surface(3, [60, 128, 200])
  expect surface.levels_in(view_of(1.5, 0.5, 1.0, 90.0), 1, 3) == [60, 128, 200]
  expect surface.levels_in(view_of(1.5, 0.5, 1.0, each(-90.0, 270.0)), 1, 3) == [200, 128, 60]
  expect surface.levels_in(view_of(1.5, 0.5, 1.0, 45.0), 3, 3) == [60, b, b, b, 128, b, b, b, 200]
}

test "lamps stay with the screen" {
  normal = Direction { x: -1.0, y: 0.0, z: 1.0 }.unit() else panic("it points somewhere")
  surface = surface_of(1, 1, (_, _) => fitting.Facet { normal, color: scaled(white, 0.5) })
  (left, top) = (Direction { x: -1.0, y: 0.0, z: 1.0 }, Direction { x: 0.0, y: -1.0, z: 1.0 })
  (direction, turn, level) =
    each((left, 0.0, 188), (left, 90.0, 137), (left, 180.0, 0), (top, 0.0, 137), (top, 90.0, 188))
  lamps = [Lamp { direction, color: white }]
  expect surface.levels_in(view_of(0.5, 0.5, 1.0, turn), 1, 1, matte(lamps)) == [level]
}

test "extreme views are drawn" {
  surface = flat_surface(3, [60, 128, 200])
  expect surface.levels_in(view_of(1.5, 0.5, each(1e-30, 5e-324)), 3, 1) == [b, 144, b]
  expect surface.levels_in(view_of(1.5, 0.5, each(1e30, F64.max_value())), 3, 1) == [128, 128, 128]
  expect surface.levels_in(view_of(each(1e30, F64.min_value()), 0.5, 1.0), 3, 1) == [b, b, b]
}

test "light is cut off at white before the mean is taken" {
  bright = Lighting { ..ambient_only, ambient: scaled(white, each(F32(2.0), F32.max_value())) }
  expect flat_surface(2, [0, 255]).levels_in(view_of(1.0, 0.5, 0.5), 1, 1, bright) == [188]
}

test "a view that's refused changes nothing" {
  (surface, view) = (flat_surface(3, [60, 128, 200]), view_of(1.5, 0.5, 1.0))
  layout = Layout { width: 2, height: 2, stride: 8, format: :rgba }
  var frame = List.filled(16, untouched)
  (bad_view, reason) = each(
    (View { ..view, zoom: 0.0 }, BadView.bad_zoom),
    (View { ..view, zoom: -1.0 }, BadView.bad_zoom),
    (View { ..view, zoom: F64.infinity() }, BadView.bad_zoom),
    (View { ..view, center_x: F64.nan() }, BadView.bad_center),
    (View { ..view, turn: F64.infinity() }, BadView.bad_turn),
  )

  expect surface.render_view(bad_view, ambient_only, layout, edit frame) fails :bad_view(reason)

  (empty, tall) = (Layout { ..layout, width: 0 }, Layout { ..layout, height: 3 })
  expect surface.render_view(view, ambient_only, empty, edit frame) fails :bad_frame(:no_pixels)
  expect surface.render_view(view, ambient_only, tall, edit frame) fails :bad_frame(
    :buffer_too_small
  )

  dull = Lighting { ..ambient_only, shine: -1.0 }
  expect surface.render_view(view, dull, layout, edit frame) fails :bad_lighting(:bad_shine)
  expect frame.all(byte => byte == untouched)
}

test "a view in a window is opaque, background included, and leaves the rest of the screen alone" {
  // The screen is 7 x 4, and the window is 5 x 2 with one pixel around it.
  var screen = List.filled(7 * 4 * 4, untouched)
  window = Layout { width: 5, height: 2, stride: 7 * 4, format: :bgra }
  flat_surface(3, [60, u, 200])
    .render_view(view_of(1.5, 1.0, 1.0), ambient_only, window, edit screen[8 * 4..])

  (kept, empty) = ([untouched; 4], [u8(7), 8, 9, 255])
  expected = [kept; 8][..]
    + [empty, [60, 60, 60, 255], [3, 2, 1, 255], [200, 200, 200, 255], empty]
    + [kept; 2]
    + [empty; 5]
    + [kept; 8]
  for at, pixel in expected { expect screen[at * 4..at * 4 + 4] == pixel }
}

// No two pixels are alike, and one in five is unknown.
fn random_surface(edit rng: random.Rng, width: Size, height: Size) -> Surface {
  facets: List<fitting.Facet?> = List.filled_by(width * height, _ => {
    if rng.below(5) == 0 { return none }
    normal = try Direction { x: F32(rng.normal()), y: F32(rng.normal()), z: 1.5 }.unit()
    fitting.Facet { normal, color: random_color(edit rng, 1.0) }
  })

  surface_of(width, height, (x, y) => facets[y * width + x])
}

test "a centered view at zoom 1 gives the same bytes as drawing with no view" {
  var rng = random.new(each(0..6))
  (width, height) = each((1, 1), (2, 3), (17, 4), (131, 70), (5, 200))
  surface = random_surface(edit rng, width, height)
  lamps = random_lamps(edit rng)
  usual = random_lighting(edit rng, lamps)

  // Lights this large overflow, and have to come out the same way too.
  blinding = lamps.map(lamp => Lamp {
    ..lamp,
    color: Color { red: F32.max_value(), green: 0.0, blue: 1e-38 },
  })

  lighting = if each(false, true) {
    Lighting { ..usual, lamps: blinding, shine: F32.max_value() }
  } else {
    usual
  }

  format = Format.all[rng.below(4)]
  layout = Layout { width, height, stride: width * format.pixel_size() + rng.below(5), format }

  var direct = List.filled(height * layout.stride, untouched), viewed = copy direct
  surface.render(lighting, layout, edit direct)
  view = view_of(F64(width) / 2.0, F64(height) / 2.0, 1.0)
  surface.render_view(view, lighting, layout, edit viewed)
  expect viewed == direct
  expect surface.whole_view(width, height, backdrop) == view
}

// The level of one channel at a point. This turns the slopes with the coin, and leaves the lamps.
fn Surface.modeled_mean(
  self,
  view: View,
  lighting: Lighting,
  point: (F64, F64),
  channel: fn(Color) -> F32,
) -> F32 {
  (cosine, sine) = (F32(view.turn.to_radians().cos()), F32(view.turn.to_radians().sin()))
  side = max(1.0, 1.0 / view.zoom)
  (left, top) = (point.0 - side / 2.0, point.1 - side / 2.0)
  var light = 0.0, area = 0.0
  for y in top.to_int_clamped(0, @height())..=(top + side).to_int_clamped(0, @height()) {
    for x in left.to_int_clamped(0, @width())..=(left + side).to_int_clamped(0, @width()) {
      :known(Relief { slope_x, slope_y, color }) = @pixel(x, y) else continue
      turned = Relief {
        slope_x: slope_x * cosine - slope_y * sine,
        slope_y: slope_x * sine + slope_y * cosine,
        color,
      }

      covered = overlap(x, left, side) * overlap(y, top, side)
      light += covered * F64(modeled_light(turned, lighting, channel))
      area += covered
    }
  }

  F32(exact_level(light / area))
}

fn overlap(pixel: Int, start: F64, side: F64) -> F64 {
  (start + side - F64(pixel)).clamp(0.0, 1.0) - (start - F64(pixel)).clamp(0.0, 1.0)
}

// Compares each pixel of a view, and what a touch finds there, with a plain model.
fn Surface.expect_true_view(self, view: View, lighting: Lighting, width: Size, height: Size) {
  for at, levels in @picture(view, lighting, width, height) {
    (x, y) = (at % width, at / width)
    (right, down) = (F64(x) + 0.5 - F64(width) / 2.0, F64(y) + 0.5 - F64(height) / 2.0)
    (distance, angle) = (right.hypot(down) / view.zoom, down.atan2(right) - view.turn.to_radians())
    point = (view.center_x + distance * angle.cos(), view.center_y + distance * angle.sin())
    (column, line) = (point.0.floor().to_int_clamped(), point.1.floor().to_int_clamped())
    under = @pixel_under(view, width, height, x, y)
    if @pixel(column, line) is :outside {
      expect under is none and levels == view.background
      continue
    }

    expect under == Position { x: column, y: line }
    if @pixel(column, line) is :unknown {
      expect levels == lighting.unknown_color
      continue
    }

    expect F32(levels.red).is_near(@modeled_mean(view, lighting, point, color => color.red), 0.75)
    expect F32(levels.green)
      .is_near(@modeled_mean(view, lighting, point, color => color.green), 0.75)
    expect F32(levels.blue).is_near(@modeled_mean(view, lighting, point, color => color.blue), 0.75)
  }
}

test "any view under several colored lamps is within a level of a plain model" {
  var rng = random.new(each(0..60))
  surface = random_surface(edit rng, 1 + rng.below(70), 1 + rng.below(40))
  lamps = random_lamps(edit rng)
  view = view_of(
    F64(surface.width()) * (1.4 * rng.float() - 0.2),
    F64(surface.height()) * (1.4 * rng.float() - 0.2),
    (9.0 * rng.float() - 5.0).exp2(),
    if rng.below(3) == 0 { 90.0 * F64(rng.below(4)) } else { 1000.0 * rng.normal() },
  )

  surface.expect_true_view(
    view,
    random_lighting(edit rng, lamps),
    1 + rng.below(40),
    1 + rng.below(30),
  )
}

test "a view has no seams between its tiles, whether or not they fit in a patch" {
  (zoom, turn) = each(
    (2.7, 0.0),
    (1.01, 45.0),
    (0.6, 90.0),
    (0.19, 45.0),
    (0.17, 45.0),
    (0.13, 0.0),
    (0.12, 180.0),
    (0.03, 20.0),
  )
  var rng = random.new(1)
  surface = random_surface(edit rng, 330, 290)
  lamps = [Lamp { direction: Direction { x: 1.0, y: -0.5, z: 0.6 }, color: white }]
  surface.expect_true_view(
    view_of(170.21, 140.37, zoom, turn),
    random_lighting(edit rng, lamps),
    70,
    67,
  )
}

test "a square that starts just before an edge keeps its weights" {
  (surface, hair) = (flat_surface(2, [60, 200]), each(1e-15, 1e-9, 1e-7))
  center_y = each(0.5, 0.5 - hair)
  expect surface.levels_in(view_of(1.5 - hair, center_y, 1.0), 3, 1) == [60, 200, b]
  expect surface.levels_in(view_of(1.5 - hair, center_y, 1.0, 180.0), 3, 1) == [b, 200, 60]
}

test "any finite view is drawn, with each flat color just where a touch says" (
  center_x: F64,
  center_y: F64,
  zoom: F64,
  turn: F64,
  width: Side,
  height: Side,
) {
  (surface, view) =
    (flat_surface(3, [60, u, 200, 128, 128, u]), view_of(center_x, center_y, zoom, turn))
  if not ([center_x, center_y, zoom, turn].all(number => number.is_finite()) and zoom > 0.0) {
    expect surface.picture(view, ambient_only, width, height) fails :bad_view(_)
    return
  }

  for at, level in surface.levels_in(view, width, height) {
    expect match surface.pixel_under(view, width, height, at % width, at / width) {
      none => level == b
      some(under) if surface.pixel(under.x, under.y) is :unknown => level == u
      some(_) => 60 <= level <= 200
    }
  }
}
