// A sample, which is all that the fit knows of a photograph.

import ./direction { Direction, GridDirection }
import ./srgb { Color }

// What one photograph's lamp shows at one pixel.
pub data Sample {
  light: GridDirection,
  color: Color,
  equation: Equation,
  // A sample that isn't clearly lit may be nothing but the camera's noise.
  is_clearly_lit: Bool,
}

// A matte surface's brightness is `light · normal`, if the normal's length is the surface's own
// brightness. This holds the light's x, y and z and then the brightness, all divided by the
// tolerance. So a normal agrees with the sample if the two sides differ by at most 1. It's an array
// because the fit is a few percent slower with a record.
pub type Equation = [F32; 4]

pub fn equation_for(light: Direction, color: Color, tolerance: u8) -> Equation {
  brightness = (color.red + color.green + color.blue) * (1.0 / 3.0)

  // A level is close to 255 times the square root of its light, and this is that curve's slope.
  weight = 127.5 / (F32(tolerance) * brightness.sqrt())
  [light.x * weight, light.y * weight, light.z * weight, brightness * weight]
}
