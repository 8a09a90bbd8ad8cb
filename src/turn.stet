// How far a view turns the surface, clockwise on the screen.

pub data Turn { cosine: F64, sine: F64 }

// Whole quarters are taken off in degrees, where that's exact, and only the rest goes into radians.
pub fn Turn.of(degrees: F64) -> Turn {
  within_circle = degrees % 360.0
  quarters = (within_circle / 90.0).round()
  rest = (within_circle - 90.0 * quarters).to_radians()
  (cosine, sine) = (rest.cos(), rest.sin())
  match quarters.floor_mod(4.0).to_int_clamped(0, 3) {
    0 => Turn { cosine, sine }
    1 => Turn { cosine: -sine, sine: cosine }
    2 => Turn { cosine: -cosine, sine: -sine }
    else => Turn { cosine: sine, sine: -cosine }
  }
}

// Takes a step on the screen, and gives the same step along the surface's own axes.
pub fn Turn.undo(self, x: F64, y: F64) -> (F64, F64) {
  (x * @cosine + y * @sine, y * @cosine - x * @sine)
}
