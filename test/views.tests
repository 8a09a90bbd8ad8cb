// Tests drawing through a view, and what a touch finds there.

import random
import ../relight { Relief, Surface, surface_of }
import ../src/direction { Direction }
import ../src/fitting { Facet }
import ../src/levels { Levels }
import ../src/picture { Format, Layout }
import ../src/shading { Lamp, Lighting }
import ../src/srgb { Color }
import ../src/studio {
  degrees_between, exact_level, marker, matte, normal_of, one_pixel, overhead, scaled, white,
}
import ../src/view { BadView, Position, View }
import ./drawing { modeled_light, random_color, random_lamps, random_lighting, untouched }
import ./scenes { Side, fit_pictures, gray_bytes }

const backdrop = Levels { red: 9, green: 8, blue: 7 }

fn view_of(center_x: F64, center_y: F64, zoom: F64, turn: F64 = 0.0) -> View {
  View { center_x, center_y, zoom, turn, background: backdrop }
}

test "the whole view fits the surface into the frame, and a touch finds the pixel under it" {
  surface = surface_of(400, 300, (_, _) => none)
  view = surface.whole_view(192, 108, backdrop)
  expect view == view_of(200.0, 150.0, 0.36)
  expect surface.pixel_under(view, 192, 108, 24, 0) == Position { x: 1, y: 1 }
  expect surface.pixel_under(view, 192, 108, 167, 107) == Position { x: 398, y: 298 }
  for (x, y) in [(23, 0), (168, 107), (100, -1)] {
    expect surface.pixel_under(view, 192, 108, x, y) is none
  }
}

test "the whole view goes by the tighter side, and enlarges a small surface" {
  expect surface_of(5, 3, (_, _) => none).whole_view(20, 100, backdrop) == view_of(2.5, 1.5, 4.0)
}

test "there's no pixel under a touch that's off the frame, though the surface goes on there" {
  (surface, view) = (surface_of(9, 9, (_, _) => none), view_of(4.5, 4.5, 1.0))
  (x, y) = each((-1, 0), (0, -1), (3, 0), (0, 2), (Int.max_value(), Int.min_value()))
  expect surface.pixel_under(view, 3, 2, x, y) is none
}

test "a question about a frame with no pixels, or a bad view, is refused" {
  (surface, view) = (surface_of(4, 3, (_, _) => none), view_of(2.0, 1.5, 1.0))
  (width, height) = each((0, 108), (192, 0), (-192, -108))
  expect surface.whole_view(width, height, backdrop) fails :bad_frame(:no_pixels)
  expect surface.pixel_under(view, width, height, 0, 0) fails :bad_frame(:no_pixels)
  expect surface.pixel_under(View { ..view, zoom: 0.0 }, 4, 3, 0, 0) fails :bad_view(:bad_zoom)
}

// These stand for an unknown pixel or its color, and for the background, among gray levels.
const u = -1
const b = -2

// A flat surface that shows these levels under ambient light, row by row.
fn flat_surface(width: Size, levels: [Int]) -> Surface {
  surface_of(width, levels.size / width, (x, y) => {
    level = try u8.of(levels[y * width + x])
    Facet { normal: overhead, color: scaled(white, srgb.decode(level)) }
  })
}

const ambient_only = Lighting { lamps: [], ambient: white, shine: 0.0, unknown_color: marker }

// Draws a view, and gives its pixels row by row.
fn Surface.picture(
  self,
  view: View,
  lighting: Lighting,
  width: Size,
  height: Size,
) -> List<Levels> {
  var frame = List.filled(width * height * 3, untouched)
  @render_view(
    view,
    lighting,
    Layout { width, height, stride: width * 3, format: :rgb },
    edit frame,
  )
  frame.chunks(3).map(pixel => Levels { red: pixel[0], green: pixel[1], blue: pixel[2] })
}

fn Surface.levels_in(
  self,
  view: View,
  width: Size,
  height: Size,
  lighting: Lighting = ambient_only,
) -> List<Int> {
  @picture(view, lighting, width, height).map(levels => {
    if levels == marker { return u }
    if levels == backdrop { return b }
    expect levels.red == levels.green and levels.green == levels.blue
    Int(levels.red)
  })
}

test "a close view is smooth, and mixes light and not levels" {
  expect flat_surface(2, [60, 200]).levels_in(view_of(1.0, 0.5, 4.0), 8, 1)
    == [60, 60, 94, 136, 165, 189, 200, 200]
}

test "unknown pixels and the background have sharp edges, where a touch finds them" {
  (surface, view) = (flat_surface(3, [60, u, 200]), view_of(1.5, 0.5, 2.0))
  expect surface.levels_in(view, 8, 1) == [b, 60, 60, u, u, 200, 200, b]
  columns: List<Size?> = [none, 0, 0, 1, 1, 2, 2, none]
  for at, column in columns {
    expect surface.pixel_under(view, 8, 1, at, 0) == column.map(x => Position { x, y: 0 })
  }
}

test "a distant view takes the mean of the known pixels" {
  (surface, view) = (flat_surface(4, [60, 200, 200, 200, u, 200, 200, u]), view_of(2.0, 1.0, 0.5))
  expect surface.levels_in(view, 2, 1) == [170, u]
  expect surface.pixel_under(view, 2, 1, 0, 0) == Position { x: 1, y: 1 }
  expect surface.pixel_under(view, 2, 1, 1, 0) == Position { x: 3, y: 1 }
}

test "a wall that's nearly edge on counts in full in a view" {
  lamps = [
    Direction { x: -1.0, y: 0.0, z: 1.0 },
    Direction { x: -1.0, y: 1.0, z: 0.0 },
    Direction { x: -1.0, y: -1.0, z: 0.0 },
  ]

  surface =
    fit_pictures(lamps, [gray_bytes([164]), gray_bytes([160]), gray_bytes([160])], one_pixel)
  expect surface.pixel(0, 0) is :known(relief)
    and degrees_between(overhead, normal_of(relief.slope_x, relief.slope_y)).is_near(87.0, 0.5)
    and studio.is_near(relief.color, scaled(white, 0.5), 0.01)

  side = each(1, 3)
  view = surface.whole_view(side, side, backdrop)
  expect surface.levels_in(view, side, side).all(level => level is 187 | 188)
}

test "a view turns clockwise" {
  surface = flat_surface(3, [60, 128, 200])
  expect surface.levels_in(view_of(1.5, 0.5, 1.0, 90.0), 1, 3) == [60, 128, 200]
  expect surface.levels_in(view_of(1.5, 0.5, 1.0, each(-90.0, 270.0)), 1, 3) == [200, 128, 60]
  expect surface.levels_in(view_of(1.5, 0.5, 1.0, 45.0), 3, 3) == [60, b, b, b, 128, b, b, b, 200]
}

test "lamps stay with the screen" {
  normal = Direction { x: -1.0, y: 0.0, z: 1.0 }.unit() else panic("it points somewhere")
  surface = surface_of(1, 1, (_, _) => Facet { normal, color: scaled(white, 0.5) })
  (left, top) = (Direction { x: -1.0, y: 0.0, z: 1.0 }, Direction { x: 0.0, y: -1.0, z: 1.0 })
  (direction, turn, level) =
    each((left, 0.0, 188), (left, 90.0, 137), (left, 180.0, 0), (top, 0.0, 137), (top, 90.0, 188))
  lamps = [Lamp { direction, color: white }]
  expect surface.levels_in(view_of(0.5, 0.5, 1.0, turn), 1, 1, matte(lamps)) == [level]
}

test "extreme views are drawn" {
  surface = flat_surface(3, [60, 128, 200])
  expect surface.levels_in(view_of(1.5, 0.5, each(1e-30, 5e-324)), 3, 1) == [b, 144, b]
  expect surface.levels_in(view_of(1.5, 0.5, each(1e30, F64.max_value())), 3, 1) == [128, 128, 128]
  expect surface.levels_in(view_of(each(1e30, F64.min_value()), 0.5, 1.0), 3, 1) == [b, b, b]
}

test "light is cut off at white before the mean is taken" {
  bright = Lighting { ..ambient_only, ambient: scaled(white, each(F32(2.0), F32.max_value())) }
  expect flat_surface(2, [0, 255]).levels_in(view_of(1.0, 0.5, 0.5), 1, 1, bright) == [188]
}

test "a view that's refused changes nothing" {
  (surface, view) = (flat_surface(3, [60, 128, 200]), view_of(1.5, 0.5, 1.0))
  layout = Layout { width: 2, height: 2, stride: 8, format: :rgba }
  var frame = List.filled(16, untouched)
  (bad_view, reason) = each(
    (View { ..view, zoom: 0.0 }, BadView.bad_zoom),
    (View { ..view, zoom: -1.0 }, BadView.bad_zoom),
    (View { ..view, zoom: F64.infinity() }, BadView.bad_zoom),
    (View { ..view, center_x: F64.nan() }, BadView.bad_center),
    (View { ..view, turn: F64.infinity() }, BadView.bad_turn),
  )

  expect surface.render_view(bad_view, ambient_only, layout, edit frame) fails :bad_view(reason)

  (empty, tall) = (Layout { ..layout, width: 0 }, Layout { ..layout, height: 3 })
  expect surface.render_view(view, ambient_only, empty, edit frame) fails :bad_frame(:no_pixels)
  expect surface.render_view(view, ambient_only, tall, edit frame) fails :bad_frame(
    :buffer_too_small
  )

  dull = Lighting { ..ambient_only, shine: -1.0 }
  expect surface.render_view(view, dull, layout, edit frame) fails :bad_lighting(:bad_shine)
  expect frame.all(byte => byte == untouched)
}

test "a view in a window is opaque, background included, and leaves the rest of the screen alone" {
  // The screen is 7 x 4, and the window is 5 x 2 with one pixel around it.
  var screen = List.filled(7 * 4 * 4, untouched)
  window = Layout { width: 5, height: 2, stride: 7 * 4, format: :bgra }
  flat_surface(3, [60, u, 200])
    .render_view(view_of(1.5, 1.0, 1.0), ambient_only, window, edit screen[8 * 4..])

  (kept, empty) = ([untouched; 4], [u8(7), 8, 9, 255])
  expected = [kept; 8][..]
    + [empty, [60, 60, 60, 255], [3, 2, 1, 255], [200, 200, 200, 255], empty]
    + [kept; 2]
    + [empty; 5]
    + [kept; 8]
  for at, pixel in expected { expect screen[at * 4..at * 4 + 4] == pixel }
}

// No two pixels are alike, and one in five is unknown.
fn random_surface(edit rng: random.Rng, width: Size, height: Size) -> Surface {
  facets: List<Facet?> = List.filled_by(width * height, _ => {
    if rng.below(5) == 0 { return none }
    normal = try Direction { x: F32(rng.normal()), y: F32(rng.normal()), z: 1.5 }.unit()
    Facet { normal, color: random_color(edit rng, 1.0) }
  })

  surface_of(width, height, (x, y) => facets[y * width + x])
}

test "a centered view at zoom 1 gives the same bytes as drawing with no view" {
  var rng = random.new(each(0..6))
  (width, height) = each((1, 1), (2, 3), (17, 4), (131, 70), (5, 200))
  surface = random_surface(edit rng, width, height)
  lamps = random_lamps(edit rng)
  usual = random_lighting(edit rng, lamps)

  // Lights this large overflow, and have to come out the same way too.
  blinding = lamps.map(lamp => Lamp {
    ..lamp,
    color: Color { red: F32.max_value(), green: 0.0, blue: 1e-38 },
  })

  lighting = if each(false, true) {
    Lighting { ..usual, lamps: blinding, shine: F32.max_value() }
  } else {
    usual
  }

  format = Format.all[rng.below(4)]
  layout = Layout { width, height, stride: width * format.pixel_size() + rng.below(5), format }

  var direct = List.filled(height * layout.stride, untouched), viewed = copy direct
  surface.render(lighting, layout, edit direct)
  view = view_of(F64(width) / 2.0, F64(height) / 2.0, 1.0)
  surface.render_view(view, lighting, layout, edit viewed)
  expect viewed == direct
  expect surface.whole_view(width, height, backdrop) == view
}

// The level of one channel at a point. This turns the slopes with the coin, and leaves the lamps.
fn Surface.modeled_mean(
  self,
  view: View,
  lighting: Lighting,
  point: (F64, F64),
  channel: fn(Color) -> F32,
) -> F32 {
  (cosine, sine) = (F32(view.turn.to_radians().cos()), F32(view.turn.to_radians().sin()))
  side = max(1.0, 1.0 / view.zoom)
  (left, top) = (point.0 - side / 2.0, point.1 - side / 2.0)
  var light = 0.0, area = 0.0
  for y in top.to_int_clamped(0, @height())..=(top + side).to_int_clamped(0, @height()) {
    for x in left.to_int_clamped(0, @width())..=(left + side).to_int_clamped(0, @width()) {
      :known(Relief { slope_x, slope_y, color }) = @pixel(x, y) else continue
      turned = Relief {
        slope_x: slope_x * cosine - slope_y * sine,
        slope_y: slope_x * sine + slope_y * cosine,
        color,
      }

      covered = overlap(x, left, side) * overlap(y, top, side)
      light += covered * F64(modeled_light(turned, lighting, channel))
      area += covered
    }
  }

  F32(exact_level(light / area))
}

fn overlap(pixel: Int, start: F64, side: F64) -> F64 {
  (start + side - F64(pixel)).clamp(0.0, 1.0) - (start - F64(pixel)).clamp(0.0, 1.0)
}

// Compares each pixel of a view, and what a touch finds there, with a plain model.
fn Surface.expect_true_view(self, view: View, lighting: Lighting, width: Size, height: Size) {
  for at, levels in @picture(view, lighting, width, height) {
    (x, y) = (at % width, at / width)
    (right, down) = (F64(x) + 0.5 - F64(width) / 2.0, F64(y) + 0.5 - F64(height) / 2.0)
    (distance, angle) = (right.hypot(down) / view.zoom, down.atan2(right) - view.turn.to_radians())
    point = (view.center_x + distance * angle.cos(), view.center_y + distance * angle.sin())
    (column, line) = (point.0.floor().to_int_clamped(), point.1.floor().to_int_clamped())
    under = @pixel_under(view, width, height, x, y)
    if @pixel(column, line) is :outside {
      expect under is none and levels == view.background
      continue
    }

    expect under == Position { x: column, y: line }
    if @pixel(column, line) is :unknown {
      expect levels == lighting.unknown_color
      continue
    }

    expect F32(levels.red).is_near(@modeled_mean(view, lighting, point, color => color.red), 0.75)
    expect F32(levels.green)
      .is_near(@modeled_mean(view, lighting, point, color => color.green), 0.75)
    expect F32(levels.blue).is_near(@modeled_mean(view, lighting, point, color => color.blue), 0.75)
  }
}

test "any view under several colored lamps is within a level of a plain model" {
  var rng = random.new(each(0..60))
  surface = random_surface(edit rng, 1 + rng.below(70), 1 + rng.below(40))
  lamps = random_lamps(edit rng)
  view = view_of(
    F64(surface.width()) * (1.4 * rng.float() - 0.2),
    F64(surface.height()) * (1.4 * rng.float() - 0.2),
    (9.0 * rng.float() - 5.0).exp2(),
    if rng.below(3) == 0 { 90.0 * F64(rng.below(4)) } else { 1000.0 * rng.normal() },
  )

  surface.expect_true_view(
    view,
    random_lighting(edit rng, lamps),
    1 + rng.below(40),
    1 + rng.below(30),
  )
}

test "a view has no seams between its tiles, whether or not they fit in a patch" {
  (zoom, turn) = each(
    (2.7, 0.0),
    (1.01, 45.0),
    (0.6, 90.0),
    (0.19, 45.0),
    (0.17, 45.0),
    (0.13, 0.0),
    (0.12, 180.0),
    (0.03, 20.0),
  )
  var rng = random.new(1)
  surface = random_surface(edit rng, 330, 290)
  lamps = [Lamp { direction: Direction { x: 1.0, y: -0.5, z: 0.6 }, color: white }]
  surface.expect_true_view(
    view_of(170.21, 140.37, zoom, turn),
    random_lighting(edit rng, lamps),
    70,
    67,
  )
}

test "a square that starts just before an edge keeps its weights" {
  (surface, hair) = (flat_surface(2, [60, 200]), each(1e-15, 1e-9, 1e-7))
  center_y = each(0.5, 0.5 - hair)
  expect surface.levels_in(view_of(1.5 - hair, center_y, 1.0), 3, 1) == [60, 200, b]
  expect surface.levels_in(view_of(1.5 - hair, center_y, 1.0, 180.0), 3, 1) == [b, 200, 60]
}

test "any finite view is drawn, with each flat color just where a touch says" (
  center_x: F64,
  center_y: F64,
  zoom: F64,
  turn: F64,
  width: Side,
  height: Side,
) {
  (surface, view) =
    (flat_surface(3, [60, u, 200, 128, 128, u]), view_of(center_x, center_y, zoom, turn))
  if not ([center_x, center_y, zoom, turn].all(number => number.is_finite()) and zoom > 0.0) {
    expect surface.picture(view, ambient_only, width, height) fails :bad_view(_)
    return
  }

  for at, level in surface.levels_in(view, width, height) {
    expect match surface.pixel_under(view, width, height, at % width, at / width) {
      none => level == b
      some(under) if surface.pixel(under.x, under.y) is :unknown => level == u
      some(_) => 60 <= level <= 200
    }
  }
}
