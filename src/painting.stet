// Writes a lit surface into the caller's frame buffer.

import ./fitting { Facet }
import ./levels { Levels, Steps }
import ./picture { Format, Layout }
import ./row { Row, lanes }
import ./shading { Shader }
import ./srgb { Color }

// Whether the pixel that starts at this offset has these levels, and is opaque.
pub spec fn shows(bytes: [u8], at: Int, format: Format, levels: Levels) -> Bool {
  (first, last) = if format is :rgb | :rgba {
    (levels.red, levels.blue)
  } else {
    (levels.blue, levels.red)
  }

  0 <= at
    and at + format.pixel_size() <= bytes.size
    and bytes[at] == first
    and bytes[at + 1] == levels.green
    and bytes[at + 2] == last
    and (format is :rgb | :bgr or bytes[at + 3] == 255)
}

// Whether the pixel that starts at this offset shows this facet in the shader's light. It spells
// out the levels, so that the claims don't rest on the code that they check.
pub spec fn shows_lit(bytes: [u8], at: Int, format: Format, shader: Shader, facet: Facet) -> Bool {
  Color { red, green, blue } = shader.light_from(facet)
  levels = Levels { red: srgb.encode(red), green: srgb.encode(green), blue: srgb.encode(blue) }
  shows(bytes, at, format, levels)
}

pub fn paint(rows: [Row], shader: Shader, unknown_color: Levels, layout: Layout, edit frame: [u8]) {
  proved require layout.fits(layout.width, rows.size, frame.size)
  proved require every row in rows { row.width() == layout.width }
  claim every at in 0..frame.size { layout.is_in_pixel(at) or frame[at] == (old frame)[at] }
  claim every y in 0..rows.size {
    every x in 0..layout.width {
      rows[y].is_known[x] or shows(frame, layout.offset_of(x, y), layout.format, unknown_color)
    }
  }

  claim every y in 0..rows.size {
    every x in 0..layout.width {
      if rows[y].facet(x) is some(facet) {
        shows_lit(frame, layout.offset_of(x, y), layout.format, shader, facet)
      }
    }
  }

  paint_rows(layout, edit frame, (y, edit pixels) => {
    paint_row(rows[y], shader, unknown_color, layout.format, edit pixels)
  })
}

// Shares a frame's rows among the cores. `paint_one` gets a row's number and its pixels, with no
// padding.
pub inline fn paint_rows(layout: Layout, edit frame: [u8], paint_one: pure fn(Size, edit [u8])) {
  row_size = layout.width * layout.format.pixel_size()
  frame.parallel_chunks(layout.stride, (start, edit line) => {
    y = start / layout.stride
    if y < layout.height { paint_one(y, edit line[..row_size]) }
  })
}

simd fn paint_row(
  row: Row,
  shader: Shader,
  unknown_color: Levels,
  format: Format,
  edit pixels: [u8],
) {
  require pixels.size == row.width() * format.pixel_size()
  claim every x in 0..row.width() {
    row.is_known[x] or shows(pixels, x * format.pixel_size(), format, unknown_color)
  }

  claim every x in 0..row.width() {
    if row.facet(x) is some(facet) {
      shows_lit(pixels, x * format.pixel_size(), format, shader, facet)
    }
  }

  brush = Brush.new(format)
  for index, block in row.blocks {
    row.blocks.prefetch(index + 6)  // A large surface is far bigger than the caches.
    steps = Steps.of(shader.shade(block))
    start = index * lanes
    for k in 0..min(lanes, row.width() - start) {
      invariant every x in 0..start + k {
        row.is_known[x] or shows(pixels, x * format.pixel_size(), format, unknown_color)
      }

      invariant every x in 0..start + k {
        if row.facet(x) is some(facet) {
          shows_lit(pixels, x * format.pixel_size(), format, shader, facet)
        }
      }

      levels = if row.is_known[start + k] { steps.levels(k) } else { unknown_color }
      brush.write(edit pixels, start + k, levels)
    }
  }
}

// Writes pixels in one format. Asking the format for these at each pixel makes a render a fifth
// slower.
pub type Brush { pixel_size: Int, red_offset: Int }

pub inline fn Brush.new(format: Format) -> Brush {
  Brush { pixel_size: format.pixel_size(), red_offset: format.red_offset() }
}

// Writes pixel x of a row.
pub inline fn Brush.write(self, edit pixels: [u8], x: Size, levels: Levels) {
  at = x * @pixel_size
  pixels[at + @red_offset] = levels.red
  pixels[at + 1] = levels.green
  pixels[at + 2 - @red_offset] = levels.blue
  if @pixel_size == 4 { pixels[at + 3] = 255 }
}
