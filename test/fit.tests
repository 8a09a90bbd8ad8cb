// Tests fitting, from photographs to the pixels that a caller is told about.

import ../relight { Pixel, Surface, default_thresholds }
import ../src/direction { Direction }
import ../src/photo { Thresholds }
import ../src/srgb
import ../src/studio {
  black, bronze, degrees_between, lamp_at, normal_of, overhead, ring, scaled, spiral, white,
}
import ./scenes {
  Side, bowl_slope, bowl_under, fit_scene, four_sides, gray_pixel, is_gray_slope, three_sides,
}

fn Surface.has_bowl_at(self, x: Int, y: Int) -> Bool {
  :known(relief) = @pixel(x, y) else return false
  relief.slope_x.is_near(bowl_slope(x), 0.02)
    and relief.slope_y.is_near(bowl_slope(y), 0.02)
    and studio.is_near(relief.color, bronze, 0.01)
}

test "a bowl's slopes and color are recovered" (width: Side, height: Side) {
  lamps = spiral(12)
  surface = fit_scene(width, height, lamps, (x, y, lamp) => bowl_under(lamps[lamp], x, y))
  expect surface.width() == width and surface.height() == height
  expect surface.unknown_count() == 0
  for y in 0..height {
    for x in 0..width { expect surface.has_bowl_at(x, y) }
  }
}

test "a clean wall gets its true slope and color, however steep, dark or bright it is" {
  // A low shadow threshold keeps the dark coin's samples, which are all under the usual one.
  (color, shadow) = each((bronze, 20), (scaled(white, 0.9), 20), (scaled(bronze, 0.013), 2))
  lamps = spiral(24) + ring(12, -20.0)
  tilts = [0.0, 20.0, 45.0, 65.0, 70.0, 80.0, 86.0]
  surface = fit_scene(
    tilts.size,
    6,
    lamps,
    (x, turn, lamp) => {
      (slope_x, slope_y) = wall_slopes(tilts[x], F64(turn))
      scaled(color, studio.shading(slope_x, slope_y, lamps[lamp]))
    },
    Thresholds { shadow: u8(shadow) },
  )

  for x, tilt in tilts {
    for turn in 0..6 {
      (slope_x, slope_y) = wall_slopes(tilt, F64(turn))
      expect surface.pixel(x, turn) is :known(relief)
        and degrees_between(normal_of(slope_x, slope_y), normal_of(relief.slope_x, relief.slope_y))
          < 1.5
        and studio.is_near(relief.color, color, 0.03 * color.red)
    }
  }
}

fn wall_slopes(tilt: F64, turn: F64) -> (F32, F32) {
  slope = tilt.to_radians().tan()
  (F32(slope * turn.cos()), F32(slope * turn.sin()))
}

test "every pattern of black shadows and white glints leaves a pixel true or unknown, and counted" {
  // The digits of a pixel's number, in base 3, say what each photograph shows there. The first four
  // lamps stand in two arcs, which the last one shares.
  lamps = ring(4, 45.0) + [overhead]
  surface = fit_scene(27, 9, lamps, (x, y, lamp) => match (y * 27 + x) / 3.pow(lamp) % 3 {
    0 => bowl_under(lamps[lamp], 1, 4)
    1 => black
    else => scaled(bronze, 3.0)
  })

  var unknown_count = 0
  for number in 0..243 {
    usable = [0, 1, 2, 3, 4].filter(lamp => number / 3.pow(lamp) % 3 == 0)
    pixel = surface.pixel(number % 27, number / 27)
    if usable.size < 3 or usable == [0, 2, 4] or usable == [1, 3, 4] {
      expect pixel == :unknown
      unknown_count += 1
    } else {
      expect pixel is :known(relief)
        and relief.slope_x.is_near(bowl_slope(1), 0.03)
        and relief.slope_y.is_near(bowl_slope(4), 0.03)
    }
  }

  expect surface.unknown_count() == unknown_count
}

expect default_thresholds() == Thresholds { shadow: 20, glint: 250, tolerance: 6 }

fn is_flat(pixel: Pixel) -> Bool {
  pixel is :known(relief) and relief.slope_x.abs() < 1e-4 and relief.slope_y.abs() < 1e-4
}

test "a flat pixel is known from 5 levels over the caller's shadow threshold, up to a glint" {
  (shadow, glint) = each((u8(0), u8(255)), (5, 100), (20, 250), (90, 92), (90, 96), (200, 252))
  for level in 0..256 {
    pixel = gray_pixel(ring(3, 45.0), [u8(level); 3], thresholds: Thresholds { shadow, glint })
    expect if Int(shadow) + 5 <= level < glint { is_flat(pixel) } else { pixel == :unknown }
  }
}

test "the caller's tolerance decides which samples are discarded" {
  (tolerance, direction) = (each(2, 6, 15, 40), each(-1, 1))
  thresholds = Thresholds { tolerance: u8(tolerance) }
  lamps = ring(24, 45.0)
  var levels = [u8(140); 24]

  // A sample that's kept tilts the pixel a little, and one that's discarded leaves it flat.
  levels[0] = u8(140 + direction * tolerance / 2)
  expect gray_pixel(lamps, levels, none, thresholds) is :known(relief)
    and relief.slope_x.abs() > 1e-3

  levels[0] = u8(140 + direction * tolerance * 2)
  expect is_flat(gray_pixel(lamps, levels, none, thresholds))
}

test "among four samples, one has to be about four tolerances off to be noticed" {
  expect gray_pixel(ring(4, 45.0), [160, 140, 140, 140]) is :known(_)
  expect gray_pixel(ring(4, 45.0), [170, 140, 140, 140]) == :unknown
}

test "a faint glow that's the same from every side gives no relief" {
  // Opposite lamps cancel out, and leave a normal that's nothing but this one's tiny offset.
  offset = each(F32(1e-15), F32(1e-30), F32(1e-7))
  lamps = [
    Direction { x: 1.0, y: 0.0, z: offset },
    Direction { x: -1.0, y: 0.0, z: 0.0 },
    Direction { x: 0.0, y: 1.0, z: 0.0 },
    Direction { x: 0.0, y: -1.0, z: 0.0 },
    Direction { x: 0.0, y: 0.0, z: 1.0 },
    Direction { x: 0.0, y: 0.0, z: -1.0 },
  ]

  glow = scaled(white, srgb.decode(7))
  expect fit_scene(1, 1, lamps, (_, _, _) => glow, Thresholds { shadow: 2 }).pixel(0, 0) == :unknown
}

test "a lamp's second photograph only counts where its first is unusable" {
  // The first lamp gives a soft shadow twice in column 0, and is black just once in column 1.
  lamps = ring(4, 45.0) + ring(4, 45.0)
  surface = fit_scene(2, 1, lamps, (x, y, lamp) => {
    factor = match (x, lamp) {
      (0, 0) | (0, 4) => F32(0.3)
      (1, 0) | (1, 1) | (1, 5) => 0.0
      else => 1.0
    }

    scaled(bowl_under(lamps[lamp], x, y), factor)
  })

  expect surface.pixel(0, 0) == :unknown and surface.has_bowl_at(1, 0)
}

test "with two photographs, every pixel is unknown" {
  lamps = spiral(2)
  expect fit_scene(3, 4, lamps, (x, y, lamp) => bowl_under(lamps[lamp], x, y)).unknown_count() == 12
}

test "a hundred lamps in one arc leave every pixel unknown, without a long search" {
  lamps = List.filled_by(100, i => Direction { x: F32(i - 50) / 50.0, y: 0.0, z: 1.0 })
  surface = fit_scene(64, 64, lamps, (_, _, lamp) => bowl_under(lamps[lamp], 1, 1))
  expect surface.unknown_count() == 64 * 64
}

test "there's no limit on the number of photographs" {
  lamps = spiral(700)
  surface = fit_scene(1, 1, lamps, (x, y, lamp) => {
    scaled(bowl_under(lamps[lamp], x, y), if lamp % 4 == 0 { 0.3 } else { 1.0 })
  })

  expect surface.has_bowl_at(0, 0)
}

test "a position beyond the edge is outside" {
  lamps = spiral(4)
  surface = fit_scene(3, 2, lamps, (x, y, lamp) => bowl_under(lamps[lamp], x, y))
  (x, y) = each((-1, 0), (0, -1), (3, 0), (0, 2), (Int.max_value(), Int.min_value()))
  expect surface.pixel(x, y) == :outside
}

test "noise in any three photographs gives no relief where no lamp reaches" {
  lamps = ring(8, 20.0) + ring(8, 40.0) + ring(8, 60.0)
  room: u8? = each(none, 100)
  (quiet, noisy) = if room is none { (u8(19), u8(21)) } else { (u8(100), u8(104)) }
  for third in 0..24 {
    for second in 0..third {
      for first in 0..second {
        levels = List.filled_by(24, i => if [first, second, third].has(i) { noisy } else { quiet })
        expect gray_pixel(lamps, levels, room) == :unknown
      }
    }
  }
}

test "a slope needs three samples that are 5 levels above the shadow threshold and the room" {
  expect gray_pixel(three_sides, [24, 24, 24]) == :unknown
  expect is_gray_slope(gray_pixel(three_sides, [25, 25, 25]), 0.0, 0.01)
  expect gray_pixel(three_sides, [144, 144, 144], room: 140) == :unknown
  expect is_gray_slope(gray_pixel(three_sides, [145, 145, 145], room: 140), 0.0, 0.03)
  expect gray_pixel(three_sides, [117, 187, 22]) == :unknown
}

test "a faint sample still takes part in the fit" {
  expect is_flat(gray_pixel(three_sides, [30, 30, 30]))
  expect gray_pixel(four_sides, [30, 30, 30, 24]) is :known(relief) and relief.slope_y < -0.1
}

test "a repeated lamp's first usable sample is the one that counts, even if it's faint" {
  lamps = three_sides[..1] + three_sides
  expect gray_pixel(lamps, [22, 30, 30, 30]) == :unknown
  expect is_gray_slope(gray_pixel(lamps, [20, 30, 30, 30]), 0.0, 0.02)
  expect is_gray_slope(gray_pixel(lamps, [30, 22, 30, 30]), 0.0, 0.02)
}

test "a very low ring is too near the table's plane" {
  expect gray_pixel(ring(12, 4.0), [u8(52); 12]) == :unknown
  expect is_gray_slope(gray_pixel(ring(12, 5.0), [u8(59); 12]), 0.0, 0.5)
}

test "six samples under a sheen are believed until over two thirds as many bright ones agree" {
  lamps = ring(6, 20.0) + ring(8, 60.0)
  low = List.filled(6, u8(80))
  four_agree: List<u8> = [245, 180, 245, 180, 245, 180, 245, 180]
  five_agree: List<u8> = [245, 245, 245, 180, 245, 180, 245, 180]
  expect is_gray_slope(gray_pixel(lamps, low + four_agree), 0.0, 0.23)
  expect gray_pixel(lamps, low + five_agree) == :unknown
}

test "high lamps that share a sheen don't outvote the low ones" {
  lamps = ring(6, 15.0)
    + List.filled_by(6, i => lamp_at(F64(30 + 60 * i).to_radians(), 30.0))
    + ring(16, 80.0)
  low: List<u8> = [62, 71, 85, 92, 85, 71, 100, 108, 115, 115, 108, 100]
  high: List<u8> = [199, 200, 201, 204, 208, 211, 215, 217, 218, 217, 215, 211, 208, 204, 201, 200]
  expect is_gray_slope(gray_pixel(lamps[..12], low), 0.1, 0.3)

  pixel = gray_pixel(lamps, low + high)
  expect pixel == :unknown or is_gray_slope(pixel, 0.1, 0.3)
}

test "in a pit, a minority of shadows doesn't outvote the clean photographs" {
  shadow = each(u8(20), u8(21), u8(25))
  clean: List<u8> = [151, 153, 158, 165, 172, 178, 182, 183, 182, 178, 172, 165, 158, 153]
  pixel = gray_pixel(ring(10, 20.0) + ring(14, 55.0), List.filled(10, shadow) + clean)
  expect is_gray_slope(pixel, 0.3, 0.5) or (shadow > 20 and pixel == :unknown)
}
