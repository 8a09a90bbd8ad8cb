import ./studio { sample_with }

test "a sample agrees up to one tolerance either way" {
  sign = each(F32(-1.0), F32(1.0))
  flat = Normal { x: 0.0, y: 0.0, z: 10.0 }
  expect agrees(flat, sample_with([0.0, 0.0, 1.0, 10.0 + sign]))
  expect not agrees(flat, sample_with([0.0, 0.0, 1.0, 10.0 + sign * 1.01]))
}
