// Lamps, colors and samples that tests share. What a lamp shows is worked out from geometry alone.

import math { tau }
import ./direction { Direction }
import ./levels { Levels }
import ./picture { Layout }
import ./sample { Equation, Sample, equation_for }
import ./shading as lighting { Lamp, Lighting }
import ./srgb { Color }

pub const overhead = Direction { x: 0.0, y: 0.0, z: 1.0 }

pub const black = Color { red: 0.0, green: 0.0, blue: 0.0 }
pub const white = Color { red: 1.0, green: 1.0, blue: 1.0 }
pub const bronze = Color { red: 0.5, green: 0.3, blue: 0.1 }

pub const one_pixel = Layout { width: 1, height: 1, stride: 3, format: :rgb }

// The color that tests give to unknown pixels.
pub const marker = Levels { red: 1, green: 2, blue: 3 }

pub fn matte(lamps: [Lamp]) -> Lighting {
  Lighting { lamps, ambient: black, shine: 0.0, unknown_color: marker }
}

// Lamps that are evenly spaced around the object, at one height in degrees above the table.
pub fn ring(count: Size, elevation: F64) -> List<Direction> {
  List.filled_by(count, i => lamp_at(tau * F64(i) / F64(count), elevation))
}

// Lamps in a spiral from 20 to 70 degrees above the table.
pub fn spiral(count: Size) -> List<Direction> {
  List.filled_by(count, i => lamp_at(2.4 * F64(i), 20.0 + 50.0 * F64(i) / F64(count)))
}

// Lamps along one arm that arches over the object, from 25 degrees above the table on each side.
pub fn arc(count: Size) -> List<Direction> {
  List.filled_by(count, i => lamp_at(0.0, 25.0 + 130.0 * F64(i) / F64(max(count - 1, 1))))
}

// A lamp that is some radians around the object, and some degrees above the table.
pub fn lamp_at(turn: F64, elevation: F64) -> Direction {
  (across, up) = (elevation.to_radians().cos(), elevation.to_radians().sin())
  Direction { x: F32(across * turn.cos()), y: F32(across * turn.sin()), z: F32(up) }
}

// How much of a lamp's light falls on a surface with these slopes.
pub fn shading(slope_x: F32, slope_y: F32, lamp: Direction) -> F32 {
  facing = lamp.z - slope_x * lamp.x - slope_y * lamp.y
  lamp_length = (lamp.x * lamp.x + lamp.y * lamp.y + lamp.z * lamp.z).sqrt()
  max(facing, 0.0) / lamp_length / (1.0 + slope_x * slope_x + slope_y * slope_y).sqrt()
}

// How much of its full strength a lamp's highlight has, on a surface with these slopes.
pub fn gloss(slope_x: F32, slope_y: F32, lamp: Direction) -> F32 {
  lamp_length = (lamp.x * lamp.x + lamp.y * lamp.y + lamp.z * lamp.z).sqrt()
  halfway = Direction { ..lamp, z: lamp.z + lamp_length }
  shading(slope_x, slope_y, halfway).pow(32.0)
}

// The way that a surface with these slopes faces.
pub fn normal_of(slope_x: F32, slope_y: F32) -> Direction {
  Direction { x: -slope_x, y: -slope_y, z: 1.0 }
}

pub fn degrees_between(a: Direction, b: Direction) -> F32 {
  min(dot(a, b) / (dot(a, a) * dot(b, b)).sqrt(), 1.0).acos().to_degrees()
}

fn dot(a: Direction, b: Direction) -> F32 { a.x * b.x + a.y * b.y + a.z * b.z }

pub fn scaled(color: Color, scale: F32) -> Color {
  Color { red: color.red * scale, green: color.green * scale, blue: color.blue * scale }
}

pub fn is_near(a: Color, b: Color, tolerance: F32) -> Bool {
  a.red.is_near(b.red, tolerance)
    and a.green.is_near(b.green, tolerance)
    and a.blue.is_near(b.blue, tolerance)
}

// A clearly lit sample of this light, at the default tolerance.
pub fn sample_of(lamp: Direction, color: Color = bronze) -> Sample {
  unit = lamp.unit() else panic("a test's lamp points somewhere")
  Sample {
    light: unit.on_grid(),
    color,
    equation: equation_for(unit, color, 6),
    is_clearly_lit: true,
  }
}

// A sample for tests of the fit's arithmetic, whose equation needn't match its lamp or its color.
pub fn sample_with(equation: Equation, lamp: Direction = overhead) -> Sample {
  Sample { ..sample_of(lamp), equation }
}

// The sRGB curve, each way, with no tables and no rounding.
pub fn exact_light(level: Int) -> F64 {
  if level <= 10 { F64(level) / 3294.6 } else { ((F64(level) + 14.025) / 269.025).pow(2.4) }
}

pub fn exact_level(light: F64) -> F64 {
  if light <= 0.0031308 { 3294.6 * light } else { 269.025 * light.pow(1.0 / 2.4) - 14.025 }
}
