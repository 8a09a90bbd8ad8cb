// Light directions, and the rule for when three of them are independent.

// Points from the object toward a lamp: x along a row to the right, y down the picture, and z
// toward the camera. Its length doesn't matter, but it has to be finite and not zero.
pub data Direction { x: F32, y: F32, z: F32 }

spec fn Direction.points_somewhere(self) -> Bool {
  @x.is_finite() and @y.is_finite() and @z.is_finite() and (@x != 0.0 or @y != 0.0 or @z != 0.0)
}

// Returns the same direction at length 1, or none if it points nowhere.
pub fn Direction.unit(self) -> Direction? {
  claim (result is not none) == @points_somewhere()

  if not [@x, @y, @z].all(part => part.is_finite()) { return none }
  if [@x, @y, @z].all(part => part == 0.0) { return none }

  // No F32's square overflows or vanishes in an F64.
  (x, y, z) = (F64(@x), F64(@y), F64(@z))
  length = (x * x + y * y + z * z).sqrt()
  Direction { x: F32(x / length), y: F32(y / length), z: F32(z / length) }
}

pub const grid_steps = 10_000

type Coordinate = Int where -grid_steps <= it <= grid_steps

// A unit direction in ten-thousandths. Independence is decided on whole numbers, so that rounding
// can't make it depend on the order of the photographs.
pub data GridDirection { x: Coordinate, y: Coordinate, z: Coordinate }

// Rounds a direction of length 1 to the grid.
pub fn Direction.on_grid(self) -> GridDirection {
  GridDirection { x: nearest_step(@x), y: nearest_step(@y), z: nearest_step(@z) }
}

fn nearest_step(coordinate: F32) -> Coordinate {
  claim if coordinate.abs() <= 1.0 { (F64(result) - F64(coordinate) * 10_000.0).abs() <= 0.501 }

  (F64(coordinate) * F64(grid_steps)).round().to_int_clamped(-grid_steps, grid_steps)
}

// This is 0.05 of a unit cube. Flatter trios magnify a camera's noise into false relief.
const min_volume = grid_steps * grid_steps * grid_steps / 20

// Whether three directions are well clear of sharing a plane. A slope needs such a trio, but
// enough_lamps.stet asks for more than that.
pub fn are_independent(a: GridDirection, b: GridDirection, c: GridDirection) -> Bool {
  claim result == (box_volume(a, b, c) >= 50_000_000_000)

  volume =
    (a.y * b.z - a.z * b.y) * c.x + (a.z * b.x - a.x * b.z) * c.y + (a.x * b.y - a.y * b.x) * c.z
  volume.abs() >= min_volume
}

// The volume of the box that three directions span, by the rule of Sarrus.
spec fn box_volume(a: GridDirection, b: GridDirection, c: GridDirection) -> Int {
  falling = a.x * b.y * c.z + a.y * b.z * c.x + a.z * b.x * c.y
  rising = a.z * b.y * c.x + a.x * b.z * c.y + a.y * b.x * c.z
  (falling - rising).abs()
}

pub proof fn one_lamp_never_counts_twice(a: GridDirection, b: GridDirection) {
  claim not are_independent(a, a, b) and not are_independent(a, b, a)
  claim not are_independent(b, a, a)
}

pub proof fn order_does_not_matter(a: GridDirection, b: GridDirection, c: GridDirection) {
  claim are_independent(a, b, c) == are_independent(b, a, c)
  claim are_independent(a, b, c) == are_independent(a, c, b)
}
