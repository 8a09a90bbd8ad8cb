// Writes a lit surface into the caller's frame buffer.

import ./picture { Format, Layout }
import ./row { Row }
import ./shading { Levels, Shader, Span, span_size }
import ./srgb

pub fn paint(rows: [Row], shader: Shader, unknown_color: Levels, layout: Layout, edit frame: [u8]) {
  proved require layout.fits(layout.width, rows.size, frame.size)

  row_size = layout.width * layout.format.pixel_size()
  frame.parallel_chunks(layout.stride, (start, edit line) => {
    y = start / layout.stride
    if y < rows.size {
      paint_row(rows[y], shader, unknown_color, layout.format, edit line[..row_size])
    }
  })
}

fn paint_row(row: Row, shader: Shader, unknown_color: Levels, format: Format, edit pixels: [u8]) {
  require pixels.size == row.width() * format.pixel_size()

  var span = Span {}
  for start in 0..row.width() by span_size {
    count = min(span_size, row.width() - start)
    shader.shade(row, start, count, edit span)
    for i in 0..count {
      levels = if row.is_known[start + i] {
        Levels {
          red: srgb.encode(span.red[i]),
          green: srgb.encode(span.green[i]),
          blue: srgb.encode(span.blue[i]),
        }
      } else {
        unknown_color
      }

      at = (start + i) * format.pixel_size()
      pixels[at + format.red_offset()] = levels.red
      pixels[at + 1] = levels.green
      pixels[at + 2 - format.red_offset()] = levels.blue
      if format.pixel_size() == 4 { pixels[at + 3] = 255 }
    }
  }
}
