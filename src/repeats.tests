import ./direction { Direction }
import ./studio { bronze, scaled }

// A sample from a lamp that leans this many degrees from overhead. Its number marks its color.
fn leaning(degrees: F64, turn: F64, number: Int) -> Sample {
  across = degrees.to_radians().sin()
  (x, y, z) = (across * turn.cos(), across * turn.sin(), degrees.to_radians().cos())
  light = Direction { x: F32(x), y: F32(y), z: F32(z) }.on_grid()
  Sample { light, color: scaled(bronze, F32(number)), equation: [0.0; 4], is_clear: true }
}

test "directions within about 3 degrees are one lamp, and its first sample is kept" {
  (start, turn) = (each(0.0, 40.0, 88.0, 150.0), each(0.0, 1.0, 2.0, 4.0))
  all = List.filled_by(4, i => leaning(start + [0.0, 2.7, 3.0, 0.0][i], turn, i))
  var samples = copy all
  discard(edit samples)
  expect samples == [all[0], all[2]]
}
