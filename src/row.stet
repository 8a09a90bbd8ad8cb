// One row of a fitted surface.

import ./direction { Direction }
import ./fitting { Facet }
import ./srgb { Color }

// Each part of a facet has a list of its own, so that shading can load many pixels at once. An
// unknown pixel has zeros in all of them.
pub type Row {
  pub readonly is_known: List<Bool>,
  pub readonly normal_x: List<F32>,
  pub readonly normal_y: List<F32>,
  pub readonly normal_z: List<F32>,
  pub readonly red: List<F32>,
  pub readonly green: List<F32>,
  pub readonly blue: List<F32>,
}

const blank = Facet {
  normal: Direction { x: 0.0, y: 0.0, z: 0.0 },
  color: Color { red: 0.0, green: 0.0, blue: 0.0 },
}

pub fn Row.of(facets: [Facet?]) -> Row {
  Row {
    is_known: facets.map(facet => facet is not none),
    normal_x: facets.map(facet => (facet else blank).normal.x),
    normal_y: facets.map(facet => (facet else blank).normal.y),
    normal_z: facets.map(facet => (facet else blank).normal.z),
    red: facets.map(facet => (facet else blank).color.red),
    green: facets.map(facet => (facet else blank).color.green),
    blue: facets.map(facet => (facet else blank).color.blue),
  }
}

pub fn Row.width(self) -> Size { @is_known.size }

pub fn Row.facet(self, x: Size) -> Facet? {
  require x < @width()

  if not @is_known[x] { return none }
  Facet {
    normal: Direction { x: @normal_x[x], y: @normal_y[x], z: @normal_z[x] },
    color: Color { red: @red[x], green: @green[x], blue: @blue[x] },
  }
}

pub fn Row.unknown_count(self) -> Size { @is_known.count(is_known => not is_known) }
