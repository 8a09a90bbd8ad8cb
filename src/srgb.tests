import ./studio { exact_level, exact_light }

test "known levels have their standard light" {
  expect decode(0) == 0.0 and decode(255) == 1.0
  expect decode(10).is_near(0.003035, 1e-6)
  expect decode(128).is_near(0.215861, 1e-6)
}

test "every level comes back from its light" {
  for level in 0..256 { expect encode(decode(u8(level))) == u8(level) }
}

test "light outside the range comes out black or white" {
  expect encode(-1.0) == 0 and encode(1.5) == 255 and encode(F32.infinity()) == 255
}

test "the difference between any two levels' light is rounded to its nearest level" {
  for high in 0..256 {
    for low in 0..=high {
      light = decode(u8(high)) - decode(u8(low))
      nearest = exact_level(exact_light(high) - exact_light(low)).round().to_int_clamped()
      expect not rounds_above(light, u8(nearest))
      expect nearest == 0 or rounds_above(light, u8(nearest - 1))
    }
  }
}
