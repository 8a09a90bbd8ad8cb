// Tests drawing with no view.

import random
import ../relight { Relief, Surface }
import ../src/direction { Direction }
import ../src/picture { Format, Layout }
import ../src/shading { Lamp, Lighting }
import ../src/srgb { Color }
import ../src/studio { black, exact_level, marker, matte, spiral, white }
import ./drawing { modeled_light, random_lamps, random_lighting, untouched }
import ./scenes { Side, bowl_under, fit_scene }

// A row of bowls, in which every seventh pixel is a pit that only two lamps reach.
fn pitted_bowls(width: Size, height: Size) -> Surface {
  lamps = spiral(6)
  fit_scene(width, height, lamps, (x, y, lamp) => {
    if is_pit(x, y) and lamp >= 2 { black } else { bowl_under(lamps[lamp], x % 5, y) }
  })
}

fn is_pit(x: Int, y: Int) -> Bool { (x + y) % 7 == 1 }

// Renders into a frame that's full of `untouched`, and compares each byte with a plain model.
fn expect_true_picture(
  width: Size,
  height: Size,
  format: Format,
  padding: Size,
  spare: Size,
  lamp: Direction,
) {
  channels = format.name.bytes
  stride = width * channels.size + padding
  var frame = List.filled(stride * height - padding + spare, untouched)
  lighting = matte([Lamp { direction: lamp, color: white }])
  pitted_bowls(width, height).render(lighting, Layout { width, height, stride, format }, edit frame)

  for at, byte in frame {
    (x, y) = (at % stride / channels.size, at / stride)
    channel = "rgba".find(channels[at % stride % channels.size])
      else panic("a format is named for its bytes")
    if x >= width or y >= height {
      expect byte == untouched
    } else if channel == 3 {
      expect byte == 255
    } else if is_pit(x, y) {
      expect byte == [marker.red, marker.green, marker.blue][channel]
    } else {
      color = bowl_under(lamp, x % 5, y)
      expect srgb.decode(byte).is_near([color.red, color.green, color.blue][channel], 0.012)
    }
  }
}

test "a new light gives the picture that a camera would take, and leaves the padding alone" (
  width: Side,
  height: Side,
  format: Format,
  padding: u8,
  spare: u8,
  lamp_x: i8,
  lamp_y: i8,
) {
  lamp = Direction { x: F32(lamp_x), y: F32(lamp_y), z: 10.0 }
  expect_true_picture(width, height, format, padding, spare, lamp)
}

test "rows of any length are painted to their end" {
  lamp = Direction { x: 1.0, y: -1.0, z: 1.0 }
  expect_true_picture(each(255, 256, 257, 531), 2, each(Format.rgb, Format.bgra), 1, 0, lamp)
}

// The level of one channel of a known pixel, worked out from the pixel's reported relief.
fn modeled_level(relief: Relief, lighting: Lighting, channel: fn(Color) -> F32) -> F32 {
  F32(exact_level(F64(modeled_light(relief, lighting, channel))))
}

test "shiny pictures under several colored lamps are within a level of a plain model" {
  var rng = random.new(each(0..100))
  (width, height) = (37, 4)
  surface = pitted_bowls(width, height)
  lamps = random_lamps(edit rng)
  lighting = random_lighting(edit rng, lamps)
  var frame = List.filled(width * height * 3, untouched)
  surface.render(lighting, Layout { width, height, stride: width * 3, format: :rgb }, edit frame)

  for at in 0..width * height {
    levels = frame[at * 3..at * 3 + 3]
    if surface.pixel(at % width, at / width) is :known(relief) {
      expect F32(levels[0]).is_near(modeled_level(relief, lighting, color => color.red), 0.75)
      expect F32(levels[1]).is_near(modeled_level(relief, lighting, color => color.green), 0.75)
      expect F32(levels[2]).is_near(modeled_level(relief, lighting, color => color.blue), 0.75)
    } else {
      expect levels == [marker.red, marker.green, marker.blue]
    }
  }
}

test "a render that's refused changes nothing" {
  surface = pitted_bowls(2, 2)
  layout = Layout { width: 2, height: 2, stride: 8, format: :rgba }
  var frame = List.filled(16, untouched)
  expect surface.render(matte([]), Layout { ..layout, stride: 9 }, edit frame) fails :bad_frame(
    :buffer_too_small
  )
  expect surface.render(matte([]), Layout { ..layout, height: 1 }, edit frame) fails :bad_frame(
    :different_size
  )
  expect surface.render(
    Lighting { ..matte([]), shine: -1.0 },
    layout,
    edit frame,
  ) fails :bad_lighting(:bad_shine)
  expect frame.all(byte => byte == untouched)
}
