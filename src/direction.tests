fn toward(x: F32, y: F32, z: F32) -> GridDirection {
  (Direction { x, y, z }.unit() else panic("a test's lamp points somewhere")).on_grid()
}

test "a direction's length doesn't matter" {
  scale = each(F32(1.0), F32(1e-40), F32(5e37))
  expect toward(3.0 * scale, 0.0, -4.0 * scale) == GridDirection { x: 6000, y: 0, z: -8000 }
}

test "a direction that points nowhere is refused" {
  x = each(F32(0.0), F32.nan(), F32.infinity(), -F32.infinity())
  expect Direction { x, y: 0.0, z: 0.0 }.unit() is none
}

test "every other direction gets length 1" (direction: Direction) {
  parts = [direction.x, direction.y, direction.z]
  if direction.unit() is some(unit) {
    expect (unit.x * unit.x + unit.y * unit.y + unit.z * unit.z).is_near(1.0, 1e-6)
  } else {
    expect parts.any(part => not part.is_finite()) or parts.all(part => part == 0.0)
  }
}

test "a direction is rounded to the nearest step on each axis" {
  expect toward(2.0, -3.0, 6.0) == GridDirection { x: 2857, y: -4286, z: 8571 }
  expect toward(-6.0, 2.0, 3.0) == GridDirection { x: -8571, y: 2857, z: 4286 }
}

test "the third lamp has to be about 3 degrees out of the others' plane" {
  (left, right) = (toward(-1.0, 0.0, 1.0), toward(1.0, 0.0, 1.0))
  expect are_independent(left, right, toward(0.0, 0.052, 1.0))
  expect not are_independent(left, right, toward(0.0, 0.048, 1.0))
}

test "lamps in any one plane aren't independent" (a: [i8; 3], b: [i8; 3], from_a: i8, from_b: i8) {
  c = [0, 1, 2].map(i => Int(a[i]) * from_a + Int(b[i]) * from_b)
  lamps = [a.map(n => Int(n)), b.map(n => Int(n)), c]
  if lamps.any(lamp => lamp == [0, 0, 0]) { return }

  on_grid = lamps.map(lamp => toward(F32(lamp[0]), F32(lamp[1]), F32(lamp[2])))
  expect not are_independent(on_grid[0], on_grid[1], on_grid[2])
}
