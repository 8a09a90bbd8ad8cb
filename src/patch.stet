// Shades a small part of the surface once, for all the frame pixels whose squares lie on it.

import cpu/simd
import ./averaging { Shares, overlap }
import ./row { Block, Colors, Row, lanes }
import ./shading { Shader }
import ./view { Extent, Point, longest_side }

// A patch of this size takes a megabyte, and still fits in a core's cache.
const max_side = 256

type Length = Int where 1 <= it <= max_side

// A patch can hang over the surface's left or top edge.
type Start = Int where -max_side <= it <= longest_side

// Whole blocks of the surface, row by row. Any that are off the surface count as unknown.
pub type Patch {
  left: Int,
  top: Int,
  blocks_across: Length,
  height: Length,
  square_side: F64,
  // The most pixels that a square touches along one axis.
  reach: Length,
  shares: List<Shares>,
} where shares.size == blocks_across * height, reach <= blocks_across * lanes, reach <= height

// Shades what's under the squares around these points, and around any points between them. Returns
// none if that's too large for a patch, or is all off the surface.
pub fn Patch.new(
  rows: [Row],
  surface: Extent,
  shader: Shader,
  corners: [Point; 4],
  square_side: F64,
) -> Patch? {
  reach = 1 + try square_side.ceil().to_int(1, max_side - 1)
  [a, b, c, d] = corners
  (first_column, end) = try touched([a.x, b.x, c.x, d.x], square_side, reach, surface.width)
  (top, bottom) = try touched([a.y, b.y, c.y, d.y], square_side, reach, surface.height)
  first_block = first_column.floor_div(lanes)
  blocks_across = (end - first_block * lanes).ceil_div(lanes)
  height = bottom - top
  shares = shade(rows, shader, first_block, blocks_across, top, height)
  Patch { left: first_block * lanes, top, blocks_across, height, square_side, reach, shares }
}

// The first pixel that these squares touch along one axis, and the one after the last.
fn touched(centers: [F64; 4], square_side: F64, reach: Length, count: Int) -> (Start, Int)? {
  low = min(min(centers[0], centers[1]), min(centers[2], centers[3]))
  high = max(max(centers[0], centers[1]), max(centers[2], centers[3]))
  first = try (low - square_side / 2.0).floor().to_int(-max_side, longest_side)
  end = reach + try (high - square_side / 2.0).floor().to_int(first, first + max_side - reach)
  if first < count and end > 0 { (first, end) } else { none }
}

const no_block = Block {}

simd fn shade(
  rows: [Row],
  shader: Shader,
  first_block: Start,
  blocks_across: Length,
  top: Start,
  height: Length,
) -> List<Shares> {
  var shares = List<Shares>()
  shares.reserve(blocks_across * height)
  for y in top..top + height {
    (blocks, later) = (blocks_of(rows, y), blocks_of(rows, y + 2))
    for index in first_block..first_block + blocks_across {
      later.prefetch(index)
      shares.push(Shares.of(blocks.get(index) else no_block, shader))
    }
  }

  shares
}

fn blocks_of(rows: [Row], y: Int) -> [Block] {
  if rows.get(y) is some(row) { row.blocks } else { [] }
}

type Index = i32 where 0 <= it <= max_side * lanes

// The mean light under the square around each of these points, which lie between the corners.
pub inline fn Patch.mean_lights(self, xs: [F64; lanes], ys: [F64; lanes]) -> Colors {
  simd.enable_gathers()

  // Each square starts in some pixel of the patch, and a fraction of the way into it.
  var columns = [Index(0); lanes]
  var lines = [Index(0); lanes]
  var lefts = [F32(0); lanes]
  var tops = [F32(0); lanes]
  for k in 0..lanes {
    x = F32(xs[k] - @square_side / 2.0 - F64(@left))
    y = F32(ys[k] - @square_side / 2.0 - F64(@top))
    columns[k] = i32(x.to_int_clamped(0, @blocks_across * lanes - @reach))
    lines[k] = i32(y.to_int_clamped(0, @height - @reach))
    lefts[k] = x - F32(columns[k])
    tops[k] = y - F32(lines[k])
  }

  side = F32(@square_side)
  var red = [F32(0); lanes], green = [F32(0); lanes], blue = [F32(0); lanes], area = [F32(0); lanes]
  for down in 0..@reach {
    for across in 0..@reach {
      for k in 0..lanes {
        weight = overlap(F32(down), tops[k], tops[k] + side)
          * overlap(F32(across), lefts[k], lefts[k] + side)
        column = columns[k] + i32(across)
        block = Int((lines[k] + i32(down)) * i32(@blocks_across) + column / lanes)
        lane = Int(column % lanes)
        red[k] += weight * @shares[block].red[lane]
        green[k] += weight * @shares[block].green[lane]
        blue[k] += weight * @shares[block].blue[lane]
        area[k] += weight * @shares[block].area[lane]
      }
    }
  }

  for k in 0..lanes {
    red[k] /= area[k]
    green[k] /= area[k]
    blue[k] /= area[k]
  }

  Colors { red, green, blue }
}
