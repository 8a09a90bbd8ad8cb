// One row of a fitted surface.

import ./direction { Direction }
import ./fitting { Facet }
import ./srgb { Color }

pub const lanes = 16

// One number for each of a block's pixels.
pub type Lanes = [F32; lanes]

pub data Colors {
  red: Lanes = [0.0; lanes],
  green: Lanes = [0.0; lanes],
  blue: Lanes = [0.0; lanes],
}

pub fn Colors.lane(self, k: Size) -> Color {
  require k < lanes

  Color { red: @red[k], green: @green[k], blue: @blue[k] }
}

// Neighboring facets, laid out so that they can all be shaded at once. An unknown pixel has zeros
// here, as does a lane past the end of the row.
pub data Block {
  normal_x: Lanes = [0.0; lanes],
  normal_y: Lanes = [0.0; lanes],
  normal_z: Lanes = [0.0; lanes],
  colors: Colors = Colors {},
}

pub fn Block.facet(self, k: Size) -> Facet {
  require k < lanes

  Facet {
    normal: Direction { x: @normal_x[k], y: @normal_y[k], z: @normal_z[k] },
    color: @colors.lane(k),
  }
}

pub type Row { pub readonly is_known: List<Bool>, pub readonly blocks: List<Block> }
  claim @blocks.size == @is_known.size.ceil_div(lanes)
  claim every x in 0..@is_known.size {
    if @is_known[x] { @blocks[x / lanes].facet(x % lanes).is_visible() }
  }

pub fn Row.of(facets: [Facet?]) -> Row {
  proved require every found in facets {
    if found is some(facet) { facet.is_visible() }
  }

  claim result.is_known.size == facets.size
  claim every x in 0..facets.size { result.is_known[x] == (facets[x] is not none) }
  claim every x in 0..facets.size { identical(result.facet(x), facets[x]) }

  var blocks = List.filled(facets.size.ceil_div(lanes), Block {})
  for x, facet in facets {
    invariant every done in 0..x {
      facets[done] is none
        or identical(facets[done], some(blocks[done / lanes].facet(done % lanes)))
    }

    Facet { normal, color } = facet else continue
    edit block = blocks[x / lanes]
    k = x % lanes
    (block.normal_x[k], block.normal_y[k], block.normal_z[k]) = (normal.x, normal.y, normal.z)
    block.colors.red[k] = color.red
    block.colors.green[k] = color.green
    block.colors.blue[k] = color.blue
  }

  Row { is_known: facets.map(facet => facet is not none), blocks }
}

pub fn Row.width(self) -> Size { @is_known.size }

pub fn Row.facet(self, x: Size) -> Facet? {
  require x < @width()

  if not @is_known[x] { return none }
  @blocks[x / lanes].facet(x % lanes)
}

pub fn Row.unknown_count(self) -> Size { @is_known.count(is_known => not is_known) }
