import ./fitting { Facet }
import ./row { Row }
import ./studio { black, bronze, matte, overhead, scaled, white }

const top_lamp = Lamp { direction: overhead, color: white }

fn lamp_toward(x: F32, y: F32, z: F32) -> Lamp {
  Lamp { ..top_lamp, direction: Direction { x, y, z } }
}

// Whether a bronze facet that leans to the right sends this much light to the visitor.
fn shows(lighting: Lighting, expected: Color) -> Bool {
  facet: Facet? = Facet { normal: Direction { x: 0.6, y: 0.0, z: 0.8 }, color: bronze }
  seen = Shader.new(lighting).shade(Row.of([none, facet]).blocks[0])
  studio.is_near(
    Color { red: seen.red[1], green: seen.green[1], blue: seen.blue[1] },
    expected,
    1e-4,
  )
}

test "a facet is as bright as it faces the lamp" {
  expect shows(matte([lamp_toward(3.0, 0.0, 4.0)]), bronze)
  expect shows(matte([top_lamp]), scaled(bronze, 0.8))
  expect shows(matte([lamp_toward(0.0, 3.0, 4.0)]), scaled(bronze, 0.64))
}

test "a lamp that's behind a facet neither lights nor darkens it" {
  behind = each(lamp_toward(-1.0, 0.0, 0.1), lamp_toward(0.0, 0.0, -1.0))
  expect shows(matte([behind, top_lamp]), scaled(bronze, 0.8))
}

test "a lamp that's below the table lights a facet that faces it" {
  expect shows(matte([lamp_toward(0.96, 0.0, -0.28)]), scaled(bronze, 0.352))
}

test "lamps and ambient light add up in each channel" {
  red_lamp = Lamp { ..top_lamp, color: Color { ..black, red: 2.0 } }
  lamps = [top_lamp, red_lamp]
  lighting = Lighting { ..matte(lamps), ambient: Color { ..black, blue: 0.2 } }
  expect shows(lighting, Color { red: 1.2, green: 0.24, blue: 0.1 })
}

test "a highlight appears where the lamp is mirrored toward the visitor" {
  (mirrored, aside) = ([lamp_toward(0.96, 0.0, 0.28)], [lamp_toward(-0.6, 0.0, 0.8)])
  expect shows(Lighting { ..matte(mirrored), shine: 2.0 }, scaled(bronze, 2.4))
  expect shows(Lighting { ..matte(aside), shine: 2.0 }, scaled(bronze, 0.28))
}

test "a highlight fades as the 32nd power of the cosine, from its middle to its outside" {
  // The facet leans by half of the angle at which it mirrors a lamp. It's lit from the same side.
  lean = 0.6.asin()
  off_middle = F64(each(-30..=25)).to_radians()
  angle = 2.0 * (lean + off_middle)
  lamps = [lamp_toward(F32(angle.sin()), 0.0, F32(angle.cos()))]
  strength = (angle - lean).cos() * (1.0 + 3.0 * off_middle.cos().pow(32.0))
  expect shows(Lighting { ..matte(lamps), shine: 3.0 }, scaled(bronze, F32(strength)))
}

test "meaningless lighting is refused" {
  bad = each(F32(-1.0), F32.nan(), F32.infinity())
  color =
    each(Color { ..white, red: bad }, Color { ..white, green: bad }, Color { ..white, blue: bad })
  expect Shader.new(Lighting { ..matte([]), shine: bad }) fails :bad_shine
  expect Shader.new(Lighting { ..matte([]), ambient: color }) fails :bad_ambient
  expect Shader.new(matte([top_lamp, Lamp { ..top_lamp, color }])) fails :bad_lamp(1)
  expect Shader.new(matte([lamp_toward(0.0, 0.0, 0.0)])) fails :bad_lamp(0)
}
