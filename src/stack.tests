import random
import ./picture { Format, Layout }
import ./studio { exact_level, exact_light, one_pixel, overhead }
import ./srgb { Color }

// A photograph's light needn't have length 1.
const long_overhead = Direction { x: 0.0, y: 0.0, z: 2.0 }

fn samples_at(photos: [Photo], x: Size, y: Size) -> List<Sample> {
  var samples = List<Sample>()
  Stack.new(photos, none, Thresholds {}).read_samples(x, y, edit samples)
  samples
}

fn is_kept(red: u8, green: u8, blue: u8) -> Bool {
  pixels = [red, green, blue]
  samples_at([Photo { pixels, layout: one_pixel, light: long_overhead }], 0, 0).size == 1
}

test is_kept {
  20, 20, 20    => false
  0, 0, 21      => true
  0, 21, 0      => true
  249, 249, 249 => true
  250, 90, 90   => false
  90, 90, 250   => false
}

fn comes_out_clearly_lit(levels: [u8; 3], room: [u8; 3], shadow: u8) -> Bool {
  photos = [Photo { pixels: levels, layout: one_pixel, light: long_overhead }]
  picture = RoomPicture { pixels: room, layout: one_pixel }
  var samples = List<Sample>()
  Stack.new(photos, picture, Thresholds { shadow, glint: 255 }).read_samples(0, 0, edit samples)
  samples[0].is_clearly_lit
}

test comes_out_clearly_lit {
  [24, 24, 24], [0, 0, 0], 20     => false
  [0, 0, 25], [0, 0, 0], 20       => true
  [0, 204, 0], [0, 200, 0], 20    => false
  [0, 205, 0], [0, 200, 0], 20    => true
  // One channel has to pass both tests.
  [204, 9, 0], [200, 0, 0], 20    => false
  [254, 254, 254], [0, 0, 0], 249 => true
  [254, 254, 254], [0, 0, 0], 253 => false
}

test "a pixel is found past the padding, in each format" {
  (format, pixel) =
    each((Format.rgb, "abc"), (Format.bgr, "cba"), (Format.rgba, "abc~"), (Format.bgra, "cba~"))

  pixels = "0".repeat(11 + pixel.size) + pixel
  layout = Layout { width: 2, height: 2, stride: 11, format }
  samples = samples_at([Photo { pixels: pixels.bytes, layout, light: long_overhead }], 1, 1)
  expected = Color { red: srgb.decode('a'), green: srgb.decode('b'), blue: srgb.decode('c') }
  expect samples.map(sample => sample.color) == [expected]
  expect samples[0].light == GridDirection { x: 0, y: 0, z: 10_000 }
}

test "a stack that can't be read is refused, and the failure names the photograph" {
  good = Photo { pixels: "abcdef".bytes, layout: one_pixel, light: long_overhead }
  short = Photo { ..good, pixels: "ab".bytes }
  wide = Photo { ..good, layout: Layout { ..one_pixel, width: 2, stride: 6 } }
  unlit = Photo { ..good, light: Direction { x: 0.0, y: 0.0, z: 0.0 } }
  usual = Thresholds {}
  expect Stack.new([], none, usual) fails :no_photos
  expect Stack.new([short], none, usual) fails :bad_photo(BadPhoto {
    index: 0,
    problem: :buffer_too_small,
  })

  expect Stack.new([good, wide], none, usual) fails :bad_photo(BadPhoto {
    index: 1,
    problem: :different_size,
  })

  expect Stack.new([good, good, unlit], none, usual) fails :bad_light(2)
  expect Stack.new(List.filled(300, good) + [unlit], none, usual) fails :bad_light(300)
  expect Stack.new([good], none, Thresholds { shadow: 9, glint: 9 }) fails :bad_thresholds
  expect Stack.new([good], none, Thresholds { tolerance: 0 }) fails :bad_thresholds
}

test "samples are what a plain model leaves, whatever each picture's format and padding" {
  var rng = random.new(each(0..200))
  (width, height) = (rng.between(1, 6), rng.between(1, 6))
  thresholds = Thresholds { shadow: u8(rng.below(128)), glint: u8(rng.between(200, 255)) }
  (photo, room) = (noise(edit rng, width, height), noise(edit rng, width, height))
  photos = [Photo { pixels: photo.pixels, layout: photo.layout, light: long_overhead }]
  stack = Stack.new(photos, RoomPicture { pixels: room.pixels, layout: room.layout }, thresholds)

  var samples = List<Sample>()
  for at in 0..width * height {
    (x, y) = (at % width, at / width)
    (seen, stray) = (photo.levels(x, y), room.levels(x, y))
    left = List.filled_by(3, k => max(exact_light(seen[k]) - exact_light(stray[k]), 0.0))
    is_shadow = left.all(light => exact_level(light).round() <= F64(thresholds.shadow))
    stack.read_samples(x, y, edit samples)
    if is_shadow or seen.any(level => level >= thresholds.glint) {
      expect samples.is_empty()
      continue
    }

    color = Color { red: F32(left[0]), green: F32(left[1]), blue: F32(left[2]) }
    expect samples.size == 1 and studio.is_near(samples[0].color, color, 1e-6)
    expect samples[0].is_clearly_lit == [0, 1, 2].any(k => {
      exact_level(left[k]).round() >= F64(thresholds.shadow) + 5.0 and seen[k] >= stray[k] + 5
    })

    expect samples[0].equation == equation_for(overhead, samples[0].color, 6)
  }
}

data Noise { pixels: List<u8>, layout: Layout }

// A picture of random bytes, in a random format and with random padding.
fn noise(edit rng: random.Rng, width: Size, height: Size) -> Noise {
  format = Format.all[rng.below(4)]
  stride = width * format.name.size + rng.below(6)
  pixels = List.filled_by(stride * height, _ => u8(rng.below(256)))
  Noise { pixels, layout: Layout { width, height, stride, format } }
}

fn Noise.levels(self, x: Int, y: Int) -> List<Int> {
  channels = @layout.format.name
  "rgb".bytes.map(channel => {
    offset = channels.find(channel) else panic("a format is named for its bytes")
    Int(@pixels[y * @layout.stride + x * channels.size + offset])
  })
}
