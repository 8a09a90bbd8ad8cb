// Tests fitting with a room picture.

import ../src/direction { Direction }
import ../src/photo { RoomPicture }
import ../src/picture { BadLayout, Format, Layout }
import ../src/srgb { Color }
import ../src/studio { one_pixel }
import ./scenes { fit_pictures, four_sides, gray_bytes, gray_pixel, is_gray_slope, three_sides }

test "the room's light flattens and brightens a slope, unless it's taken out" {
  expect is_gray_slope(gray_pixel(three_sides, [139, 199, 173], room: 89), 0.5, 0.5)
  expect is_gray_slope(gray_pixel(three_sides, [139, 199, 173]), 0.38, 0.63)
}

test "the room's light is taken from each channel, in the room picture's own byte order" {
  photographed: List<u8> = [194, 179, 160]
  (format, size) = each((Format.rgb, 3), (Format.bgra, 4))
  pixels: List<u8> = if format is :rgb { [120, 89, 0] } else { [0, 89, 120, 255] }
  room = RoomPicture { pixels, layout: Layout { ..one_pixel, stride: size, format } }
  surface = fit_pictures(three_sides, List.filled(3, photographed), one_pixel, room)
  expect is_gray_slope(surface.pixel(0, 0), 0.0, 0.5)
}

test "the room's light is taken from each pixel, past the room picture's own padding" {
  column = Layout { ..one_pixel, height: 2 }
  pixels = gray_bytes([89]) + [u8(255); 5] + gray_bytes([40])
  room = RoomPicture { pixels, layout: Layout { ..column, stride: 8 } }
  pictures = [gray_bytes([139, 117]), gray_bytes([199, 187]), gray_bytes([173, 157])]
  surface = fit_pictures(three_sides, pictures, column, room)
  expect is_gray_slope(surface.pixel(0, each(0, 1)), 0.5, 0.5)
  expect pixels == [89, 89, 89, 255, 255, 255, 255, 255, 40, 40, 40]
}

test "a sample that only the room lit is a shadow, and one that's cut off at white is still a glint" {
  fourth = each(u8(87), u8(250), u8(255))
  expect is_gray_slope(gray_pixel(four_sides, [139, 199, 173, fourth], room: 89), 0.5, 0.5)
}

test "what's left of a sample has to be above the shadow threshold" {
  expect gray_pixel(three_sides, [91, 91, 91], room: 89) == :unknown
  expect is_gray_slope(gray_pixel(three_sides, [95, 95, 95], room: 89), 0.0, 0.02)
}

test "nothing is left in a channel where the room picture is the brighter" {
  photographed: List<u8> = [179, 60, 179]
  pixels: List<u8> = [89, 200, 89]
  surface = fit_pictures(three_sides, List.filled(3, photographed), one_pixel, RoomPicture {
    pixels,
    layout: one_pixel,
  })

  expect surface.pixel(0, 0) is :known(relief)
    and relief.color.green == 0.0
    and studio.is_near(relief.color, Color { red: 0.5, green: 0.0, blue: 0.5 }, 0.01)
}

const good_pictures: List<List<u8>> = [gray_bytes([139]), gray_bytes([199]), gray_bytes([173])]
const two_pixels = gray_bytes([89, 89])
const wide = Layout { ..one_pixel, width: 2, stride: 6 }

test "a room picture that doesn't fit is refused, and the reason names it" {
  (layout, size, reason) = each(
    (wide, 6, BadLayout.different_size),
    (Layout { ..one_pixel, height: 2 }, 6, BadLayout.different_size),
    (one_pixel, 2, BadLayout.buffer_too_small),
    (Layout { ..one_pixel, width: 0 }, 6, BadLayout.no_pixels),
    (Layout { ..one_pixel, format: :rgba }, 6, BadLayout.stride_too_small),
  )

  room = RoomPicture { pixels: two_pixels[..size], layout }
  expect fit_pictures(three_sides, good_pictures, one_pixel, room) fails :bad_room(reason)
}

test "a room picture isn't one of the photographs, and isn't blamed for them" {
  room = RoomPicture { pixels: two_pixels[..3], layout: one_pixel }
  expect fit_pictures([], [], one_pixel, room) fails :no_photos
  expect gray_pixel(three_sides[..2], [139, 199], room: 89) == :unknown

  empty = Layout { ..one_pixel, height: 0 }
  expect fit_pictures(three_sides, good_pictures, empty, room) fails :bad_photo(_)
}

test "a light that points nowhere is refused before a room picture that doesn't fit" {
  lamps = [three_sides[0], Direction { x: 0.0, y: 0.0, z: 0.0 }, three_sides[2]]
  room = RoomPicture { pixels: two_pixels, layout: wide }
  expect fit_pictures(lamps, good_pictures, one_pixel, room) fails :bad_light(1)
}
