// Made-up photographs for tests, and the ways to fit them.

import ../relight { Pixel, Surface }
import ../src/direction { Direction }
import ../src/photo { Photo, RoomPicture, Thresholds }
import ../src/picture { Layout }
import ../src/srgb { Color }
import ../src/studio { bronze, one_pixel, scaled, white }

pub type Side = Int where 1 <= it <= 5

pub const three_sides: List<Direction> = [
  Direction { x: 1.0, y: 0.0, z: 1.0 },
  Direction { x: -1.0, y: 0.0, z: 1.0 },
  Direction { x: 0.0, y: 1.0, z: 1.0 },
]

pub const four_sides: List<Direction> = three_sides + [Direction { x: 0.0, y: -1.0, z: 1.0 }]

// Fits pictures of one layout, each of which was lit by the lamp in the same place.
pub fn fit_pictures(
  lamps: [Direction],
  pictures: [List<u8>],
  layout: Layout,
  room: RoomPicture? = none,
  thresholds: Thresholds = Thresholds {},
) -> Surface {
  var photos = List<Photo>()
  for i, light in lamps { photos.push(Photo { pixels: pictures[i], layout, light }) }
  picture = room else return Surface.fit(photos, thresholds)
  Surface.fit_with_room(photos, picture, thresholds)
}

// Photographs an object, with two bytes of padding after each row. `seen` gives the light that
// reaches the camera from a pixel, under the lamp with the given index.
pub fn fit_scene(
  width: Size,
  height: Size,
  lamps: [Direction],
  seen: fn(Int, Int, Int) -> Color,
  thresholds: Thresholds = Thresholds {},
) -> Surface {
  var buffers = List<List<u8>>()
  for lamp in 0..lamps.size {
    var pixels = List<u8>()
    for y in 0..height {
      for x in 0..width {
        color = seen(x, y, lamp)
        pixels.extend([color.red, color.green, color.blue].map(light => srgb.encode(light)))
      }

      pixels.extend([u8(255), 255])
    }

    buffers.push(pixels)
  }

  layout = Layout { width, height, stride: width * 3 + 2, format: :rgb }
  fit_pictures(lamps, buffers, layout, none, thresholds)
}

// Gray rgb pixels, which have these levels.
pub fn gray_bytes(levels: [u8]) -> List<u8> { levels.flat_map(level => [level; 3]) }

// Fits one gray pixel, which has each of these levels under the lamp in the same place, and checks
// the count of unknown pixels.
pub fn gray_pixel(
  lamps: [Direction],
  levels: [u8],
  room: u8? = none,
  thresholds: Thresholds = Thresholds {},
) -> Pixel {
  pictures = levels.map(level => gray_bytes([level]))
  surface = if room is some(level) {
    pixels = gray_bytes([level])
    fit_pictures(lamps, pictures, one_pixel, RoomPicture { pixels, layout: one_pixel }, thresholds)
  } else {
    fit_pictures(lamps, pictures, one_pixel, none, thresholds)
  }

  pixel = surface.pixel(0, 0)
  expect surface.unknown_count() == if pixel == :unknown { 1 } else { 0 }
  pixel
}

// The test object is a bowl, whose slope grows evenly along each axis.
pub fn bowl_slope(position: Int) -> F32 { F32(position - 2) / 8.0 }

pub fn bowl_under(lamp: Direction, x: Int, y: Int) -> Color {
  scaled(bronze, studio.shading(bowl_slope(x), bowl_slope(y), lamp))
}

// Whether a pixel has this slope to the right, none downward, and this much of each channel.
pub fn is_gray_slope(pixel: Pixel, slope_x: F32, color: F32) -> Bool {
  pixel is :known(relief)
    and relief.slope_x.is_near(slope_x, 0.02)
    and relief.slope_y.is_near(0.0, 0.02)
    and studio.is_near(relief.color, scaled(white, color), 0.01)
}
