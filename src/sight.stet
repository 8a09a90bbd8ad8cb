// Works out what each pixel of a frame shows. Nothing here is given the unknown color or the
// background, so neither can tint the surface.

import ./averaging
import ./levels { Levels, Steps }
import ./patch { Patch }
import ./row { Colors, Row, lanes }
import ./shading { Shader }
import ./view { Placement, Point, Position, longest_side }

pub type Sight = off_surface | unknown | lit(Levels)

// Whether this is the right kind of sight for a frame pixel with this under it.
pub spec fn Sight.suits(self, rows: [Row], under: Position?) -> Bool {
  some(Position { x, y }) = under else return self is :off_surface
  y < rows.size
    and x < rows[y].width()
    and if rows[y].is_known[x] { self is :lit(_) } else { self is :unknown }
}

pub spec fn is_line_of(sights: [Sight], rows: [Row], placement: Placement, y: Int) -> Bool {
  sights.size == placement.frame.width
    and every x in 0..sights.size { sights[x].suits(rows, placement.pixel_under(x, y)) }
}

pub spec fn is_surface_of(rows: [Row], placement: Placement) -> Bool {
  rows.size == placement.surface.height
    and every row in rows { row.width() == placement.surface.width }
}

// The frame is worked out in tiles, each of which shades just the part of the surface under it.
const tile_side = 2 * lanes

// What each pixel of the frame shows, line by line.
pub fn look(rows: [Row], shader: Shader, placement: Placement) -> List<List<Sight>> {
  proved require is_surface_of(rows, placement)
  proved require placement.frame.width <= longest_side and placement.frame.height <= longest_side
  claim result.size == placement.frame.height
  claim every y in 0..result.size { is_line_of(result[y], rows, placement, y) }

  // A distant view has the surface in a few lines, which still have to be shared among the cores.
  band_height = (256.0 * placement.zoom).to_int_clamped(1, tile_side)
  var lines = List.filled(placement.frame.height, List<Sight>())
  lines.parallel_chunks(
    band_height,
    (top, edit band) => look_at_band(rows, shader, placement, top, edit band),
  )
  lines
}

fn look_at_band(
  rows: [Row],
  shader: Shader,
  placement: Placement,
  top: Size,
  edit lines: [List<Sight>],
) {
  proved require is_surface_of(rows, placement)
  proved require placement.frame.width <= longest_side
    and top < top + lines.size <= placement.frame.height <= longest_side
  claim every y in 0..lines.size { is_line_of(lines[y], rows, placement, top + y) }

  width = placement.frame.width
  for edit line in lines { line = List.filled(width, Sight.off_surface) }
  for left in 0..width by tile_side {
    (right, bottom) = (left + tile_side - 1, top + lines.size - 1)
    corners = [
      placement.point_under(left, top),
      placement.point_under(right, top),
      placement.point_under(left, bottom),
      placement.point_under(right, bottom),
    ]

    patch = Patch.new(rows, placement.surface, shader, corners, placement.square_side())
    for y, edit line in lines {
      invariant every at in 0..lines.size {
        lines[at].size == width
          and every x in 0..min(if at < y { left + tile_side } else { left }, width) {
            lines[at][x].suits(rows, placement.pixel_under(x, top + at))
          }
      }

      look_along(
        rows,
        shader,
        placement,
        patch,
        left,
        top + y,
        edit line[left..min(right + 1, width)],
      )
    }
  }
}

// Works out one line of a tile. Without a patch, each square is shaded by itself.
simd fn look_along(
  rows: [Row],
  shader: Shader,
  placement: Placement,
  patch: Patch?,
  left: Size,
  y: Size,
  edit sights: [Sight],
) {
  proved require is_surface_of(rows, placement)
  proved require left + sights.size <= placement.frame.width and y < placement.frame.height
  claim every x in 0..sights.size { sights[x].suits(rows, placement.pixel_under(left + x, y)) }

  for start in 0..sights.size by lanes {
    var xs = [0.0; lanes], ys = [0.0; lanes], columns = [0.0; lanes], lines = [0.0; lanes]
    for k in 0..lanes {
      point = placement.point_under(left + start + k, y)
      (xs[k], ys[k], columns[k], lines[k]) = (point.x, point.y, point.column, point.row)
    }

    light = if patch is some(shaded) { shaded.mean_lights(xs, ys) } else { Colors {} }
    steps = Steps.of(light)
    for k in 0..min(lanes, sights.size - start) {
      invariant every x in 0..start + k {
        sights[x].suits(rows, placement.pixel_under(left + x, y))
      }

      point = Point { x: xs[k], y: ys[k], column: columns[k], row: lines[k] }

      // Drawing goes by the very point that a touch does.
      prove identical(point, placement.point_under(left + start + k, y))
      sights[start + k] = match point.pixel_in(placement.surface) {
        none => :off_surface
        some(under) if not rows[under.y].is_known[under.x] => :unknown
        some(_) if patch is not none => :lit(steps.levels(k))
        some(_) =>
          :lit(Levels.of(averaging.mean_light(rows, shader, point, placement.square_side())))
      }
    }
  }
}
