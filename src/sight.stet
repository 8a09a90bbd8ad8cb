// Works out what each pixel of a frame shows. Nothing here is given the unknown color or the
// background, so neither can tint the surface.

import ./averaging
import ./patch { Patch }
import ./row { Colors, Row, lanes }
import ./shading { Levels, Shader }
import ./srgb
import ./view { Placement, Point }

pub type Sight = off_surface | unknown | lit(Levels)

// The frame is worked out in tiles, each of which shades just the part of the surface under it.
const tile_side = 2 * lanes

// How many of the frame's lines to work out together. A distant view has the surface in a few
// lines, which still have to be shared among the cores.
pub fn band_height(placement: Placement) -> Size {
  (256.0 * placement.zoom).to_int_clamped(1, tile_side)
}

// What the frame shows in `height` lines, from the one at `top`.
pub fn band(
  rows: [Row],
  shader: Shader,
  placement: Placement,
  top: Size,
  height: Size,
) -> List<List<Sight>> {
  width = placement.frame.width
  var lines = List.filled_by(height, _ => List.filled(width, Sight.off_surface))
  for left in 0..width by tile_side {
    (right, bottom) = (left + tile_side - 1, top + height - 1)
    corners = [
      placement.point_under(left, top),
      placement.point_under(right, top),
      placement.point_under(left, bottom),
      placement.point_under(right, bottom),
    ]

    patch = Patch.new(rows, placement.surface, shader, corners, placement.square_side())
    for y, edit line in lines {
      look_along(
        rows,
        shader,
        placement,
        patch,
        left,
        top + y,
        edit line[left..min(right + 1, width)],
      )
    }
  }

  lines
}

// Works out one line of a tile. Without a patch, each square is shaded by itself.
simd fn look_along(
  rows: [Row],
  shader: Shader,
  placement: Placement,
  patch: Patch?,
  left: Size,
  y: Size,
  edit sights: [Sight],
) {
  for start in 0..sights.size by lanes {
    var xs = [0.0; lanes], ys = [0.0; lanes], columns = [0.0; lanes], lines = [0.0; lanes]
    for k in 0..lanes {
      point = placement.point_under(left + start + k, y)
      (xs[k], ys[k], columns[k], lines[k]) = (point.x, point.y, point.column, point.row)
    }

    light = if patch is some(shaded) { shaded.mean_lights(xs, ys) } else { Colors {} }
    var red = [srgb.Step(0); lanes], green = [srgb.Step(0); lanes], blue = [srgb.Step(0); lanes]
    for k in 0..lanes {
      red[k] = srgb.step_of(light.red[k])
      green[k] = srgb.step_of(light.green[k])
      blue[k] = srgb.step_of(light.blue[k])
    }

    for k in 0..min(lanes, sights.size - start) {
      point = Point { x: xs[k], y: ys[k], column: columns[k], row: lines[k] }
      sights[start + k] = match point.pixel_in(placement.surface) {
        none => :off_surface
        some(under) if not rows[under.y].is_known[under.x] => :unknown
        some(_) if patch is not none => :lit(Levels {
          red: srgb.level_of(red[k]),
          green: srgb.level_of(green[k]),
          blue: srgb.level_of(blue[k]),
        })
        some(_) => {
          mean = averaging.mean_light(rows, shader, point, placement.square_side())
          :lit(Levels {
            red: srgb.encode(mean.red),
            green: srgb.encode(mean.green),
            blue: srgb.encode(mean.blue),
          })
        }
      }
    }
  }
}
