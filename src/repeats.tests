import ./studio { bronze, lamp_at, sample_of, scaled }

// A sample from a lamp that leans this many degrees from overhead. Its number marks its color.
fn leaning(degrees: F64, turn: F64, number: Int) -> Sample {
  sample_of(lamp_at(turn, 90.0 - degrees), scaled(bronze, F32(number + 1)))
}

test "directions within about 3 degrees are one lamp, and its first sample is kept" {
  (start, turn) = (each(0.0, 40.0, 88.0, 150.0), each(0.0, 1.0, 2.0, 4.0))
  all = List.filled_by(4, i => leaning(start + [0.0, 2.7, 3.0, 0.0][i], turn, i))
  var samples = copy all
  discard(edit samples)
  expect samples == [all[0], all[2]]
}
