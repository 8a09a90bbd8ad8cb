// Writes a view of a lit surface into the caller's frame buffer.

import ./picture { Format, Layout }
import ./row { Row }
import ./shading { Levels, Shader }
import ./sight { Sight }
import ./view { Placement }

// The colors that are drawn just as they're given.
pub data FlatColors { unknown: Levels, background: Levels }

fn FlatColors.levels_for(self, sight: Sight) -> Levels {
  match sight {
    :off_surface => @background
    :unknown => @unknown
    :lit(levels) => levels
  }
}

pub fn paint(
  rows: [Row],
  shader: Shader,
  placement: Placement,
  colors: FlatColors,
  layout: Layout,
  edit frame: [u8],
) {
  proved require layout.fits(placement.frame.width, placement.frame.height, frame.size)
  proved require rows.size == placement.surface.height
  proved require every row in rows { row.width() == placement.surface.width }

  band_height = min(sight.band_height(placement), layout.height)
  row_size = layout.width * layout.format.pixel_size()
  frame.parallel_chunks(layout.stride * band_height, (start, edit band) => {
    top = start / layout.stride
    if top >= layout.height { return }
    for y, sights in sight.band(
      rows,
      shader,
      placement,
      top,
      min(band_height, layout.height - top),
    ) {
      at = y * layout.stride
      paint_line(sights, colors, layout.format, edit band[at..at + row_size])
    }
  })
}

fn paint_line(sights: [Sight], colors: FlatColors, format: Format, edit pixels: [u8]) {
  require pixels.size == sights.size * format.pixel_size()

  (pixel_size, red_offset) = (format.pixel_size(), format.red_offset())
  for x, sight in sights {
    levels = colors.levels_for(sight)
    at = x * pixel_size
    pixels[at + red_offset] = levels.red
    pixels[at + 1] = levels.green
    pixels[at + 2 - red_offset] = levels.blue
    if pixel_size == 4 { pixels[at + 3] = 255 }
  }
}
