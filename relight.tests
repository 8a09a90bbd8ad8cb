import ./src/direction { Direction }
import ./src/picture { Layout }
import ./src/studio { bronze, dome, ring, scaled, shading }

type Side = Int where 1 <= it <= 5

// Photographs an object, with two bytes of padding after each row. `seen` gives the light that
// reaches the camera from a pixel, under the lamp with the given index.
fn fit_scene(
  width: Size,
  height: Size,
  lamps: [Direction],
  seen: fn(Int, Int, Int) -> Color,
) -> Surface {
  var buffers = List<List<u8>>()
  for lamp in 0..lamps.size {
    var pixels = List<u8>()
    for y in 0..height {
      for x in 0..width {
        color = seen(x, y, lamp)
        pixels.extend([color.red, color.green, color.blue].map(light => srgb.encode(light)))
      }

      pixels.extend([u8(255), 255])
    }

    buffers.push(pixels)
  }

  layout = Layout { width, height, stride: width * 3 + 2, format: :rgb }
  var photos = List<Photo>()
  for i, light in lamps { photos.push(Photo { pixels: buffers[i], layout, light }) }
  Surface.fit(photos, default_thresholds())
}

// The test object is a bowl, whose slope grows evenly along each axis.
fn bowl_slope(position: Int) -> F32 { F32(position - 2) / 8.0 }

fn bowl_under(lamp: Direction, x: Int, y: Int) -> Color {
  scaled(bronze, shading(bowl_slope(x), bowl_slope(y), lamp))
}

fn Surface.has_bowl_at(self, x: Int, y: Int) -> Bool {
  :known(relief) = @pixel(x, y) else return false
  relief.slope_x.is_near(bowl_slope(x), 0.02)
    and relief.slope_y.is_near(bowl_slope(y), 0.02)
    and studio.is_near(relief.color, bronze, 0.01)
}

test "a bowl's slopes and color are recovered" (width: Side, height: Side) {
  lamps = dome(12)
  surface = fit_scene(width, height, lamps, (x, y, lamp) => bowl_under(lamps[lamp], x, y))
  expect surface.width() == width and surface.height() == height
  expect surface.unknown_count() == 0
  for y in 0..height {
    for x in 0..width { expect surface.has_bowl_at(x, y) }
  }
}

test "every pattern of black shadows and white glints leaves a pixel true or unknown, and counted" {
  // The digits of a pixel's number, in base 3, say what each photograph shows there. The first four
  // lamps stand in two arcs, which the last one shares.
  lamps = ring(4, 45.0) + [Direction { x: 0.0, y: 0.0, z: 1.0 }]
  surface = fit_scene(27, 9, lamps, (x, y, lamp) => match (y * 27 + x) / 3.pow(lamp) % 3 {
    0 => bowl_under(lamps[lamp], 1, 4)
    1 => scaled(bronze, 0.0)
    else => scaled(bronze, 3.0)
  })

  var unknown_count = 0
  for number in 0..243 {
    usable = [0, 1, 2, 3, 4].filter(lamp => number / 3.pow(lamp) % 3 == 0)
    pixel = surface.pixel(number % 27, number / 27)
    if usable.size < 3 or usable == [0, 2, 4] or usable == [1, 3, 4] {
      expect pixel == :unknown
      unknown_count += 1
    } else {
      expect pixel is :known(relief)
        and relief.slope_x.is_near(bowl_slope(1), 0.03)
        and relief.slope_y.is_near(bowl_slope(4), 0.03)
    }
  }

  expect surface.unknown_count() == unknown_count
}

test "with two photographs, every pixel is unknown" {
  lamps = dome(2)
  expect fit_scene(3, 4, lamps, (x, y, lamp) => bowl_under(lamps[lamp], x, y)).unknown_count() == 12
}

test "a position beyond the edge is outside" {
  lamps = dome(4)
  surface = fit_scene(3, 2, lamps, (x, y, lamp) => bowl_under(lamps[lamp], x, y))
  (x, y) = each((-1, 0), (0, -1), (3, 0), (0, 2), (Int.max_value(), Int.min_value()))
  expect surface.pixel(x, y) == :outside
}
