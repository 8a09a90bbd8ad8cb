// Takes the mean light of the known pixels under a square.

import ./row { Row, lanes }
import ./shading { Shader }
import ./srgb { Color }
import ./view { Square }

pub fn mean_light(rows: [Row], shader: Shader, square: Square) -> Color {
  require square.down.end <= rows.size
  require every row in rows { square.across.end <= row.width() }

  var red = 0.0, green = 0.0, blue = 0.0, area = 0.0
  for y in square.down.first..square.down.end {
    for x in square.across.first..square.across.end {
      if not rows[y].is_known[x] { continue }
      light = shader.shade(rows[y].blocks[x / lanes]).lane(x % lanes)
      weight = square.across.share_of(x) * square.down.share_of(y)
      red += weight * F64(cut_off(light.red))
      green += weight * F64(cut_off(light.green))
      blue += weight * F64(cut_off(light.blue))
      area += weight
    }
  }

  Color { red: F32(red / area), green: F32(green / area), blue: F32(blue / area) }
}

// Keeps light between black and white. Lamps that overflow can give NaN, which is drawn as black.
inline fn cut_off(light: F32) -> F32 {
  if light > 1.0 { 1.0 } else if light > 0.0 { light } else { 0.0 }
}
