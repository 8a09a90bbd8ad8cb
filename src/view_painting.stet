// Writes a view of a lit surface into the caller's frame buffer.

import ./averaging
import ./picture { Layout }
import ./row { Row }
import ./shading { Levels, Shader }
import ./srgb
import ./view { Placement }

pub fn paint(
  rows: [Row],
  shader: Shader,
  placement: Placement,
  unknown_color: Levels,
  background: Levels,
  layout: Layout,
  edit frame: [u8],
) {
  proved require layout.fits(placement.frame.width, placement.frame.height, frame.size)
  proved require rows.size == placement.surface.height
  proved require every row in rows { row.width() == placement.surface.width }

  (pixel_size, red_offset) = (layout.format.pixel_size(), layout.format.red_offset())
  frame.parallel_chunks(layout.stride, (start, edit line) => {
    y = start / layout.stride
    if y >= layout.height { return }
    for x in 0..layout.width {
      levels = match placement.pixel_under(x, y) {
        none => background
        some(under) if not rows[under.y].is_known[under.x] => unknown_color
        some(_) => {
          light = averaging.mean_light(rows, shader, placement.square_under(x, y))
          Levels {
            red: srgb.encode(light.red),
            green: srgb.encode(light.green),
            blue: srgb.encode(light.blue),
          }
        }
      }

      at = x * pixel_size
      line[at + red_offset] = levels.red
      line[at + 1] = levels.green
      line[at + 2 - red_offset] = levels.blue
      if pixel_size == 4 { line[at + 3] = 255 }
    }
  })
}
