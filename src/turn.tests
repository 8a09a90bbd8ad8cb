test "quarter turns are exact, however many circles come with them" {
  (degrees, cosine, sine) =
    each((0.0, 1.0, 0.0), (90.0, 0.0, 1.0), (180.0, -1.0, 0.0), (270.0, 0.0, -1.0))
  circles = each(0.0, 1.0, -1.0, -2.0, 1e13, -1e13)
  expect Turn.of(degrees + 360.0 * circles) == Turn { cosine, sine }
}

test "a turn has its angle's cosine and sine" {
  for step in -1000..1000 {
    degrees = F64(step) * 0.75
    turn = Turn.of(degrees)
    expect turn.cosine.is_near(degrees.to_radians().cos(), 1e-14)
    expect turn.sine.is_near(degrees.to_radians().sin(), 1e-14)
  }

  expect Turn.of(1e22) == Turn.of(280.0)
}
