import ./studio { black, overhead }

test "the tolerance is measured in levels, roughly" {
  (level, tolerance) = (each(u8(40), u8(128), u8(230)), each(u8(1), u8(3), u8(6)))
  light = srgb.decode(level)
  equation = equation_for(overhead, Color { red: light, green: light, blue: light }, tolerance)
  expect ((srgb.decode(level + tolerance) - light) * equation[3] / light).is_near(1.0, 0.2)
}

test "every tolerance and every shade of gray has its own weight" {
  (tolerance, level) = (each(u8(1), u8(6), u8(100), u8(255)), each(u8(1), u8(20), u8(254)))
  light = srgb.decode(level)
  equation = equation_for(overhead, Color { red: light, green: light, blue: light }, tolerance)

  // A small change of light is this many tolerances, if a level is 255 times its square root.
  tolerances = 255.0 * ((light * 1.01).sqrt() - light.sqrt()) / F32(tolerance)
  expect (0.01 * equation[3] / tolerances).is_near(1.0, 0.01)
}

test "the three channels count alike toward a sample's brightness" {
  color = each(
    Color { ..black, red: 0.75 },
    Color { ..black, green: 0.75 },
    Color { ..black, blue: 0.75 },
  )
  gray = Color { red: 0.25, green: 0.25, blue: 0.25 }
  expect equation_for(overhead, color, 6) == equation_for(overhead, gray, 6)
}
