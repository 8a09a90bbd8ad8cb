// Writes a view of a lit surface into the caller's frame buffer.

import ./levels { Levels }
import ./painting { Brush, shows }
import ./picture { Format, Layout }
import ./sight { Sight }

// The colors that are drawn just as they're given.
pub data FlatColors { unknown: Levels, background: Levels }

pub fn FlatColors.levels_for(self, sight: Sight) -> Levels {
  match sight {
    :off_surface => @background
    :unknown => @unknown
    :lit(levels) => levels
  }
}

pub fn paint(lines: [List<Sight>], colors: FlatColors, layout: Layout, edit frame: [u8]) {
  proved require layout.fits(layout.width, lines.size, frame.size)
  proved require every line in lines { line.size == layout.width }
  claim every at in 0..frame.size { layout.is_in_pixel(at) or frame[at] == (old frame)[at] }
  claim every y in 0..lines.size {
    every x in 0..layout.width {
      shows(frame, layout.offset_of(x, y), layout.format, colors.levels_for(lines[y][x]))
    }
  }

  painting.paint_rows(layout, edit frame, (y, edit pixels) => {
    paint_line(lines[y], colors, layout.format, edit pixels)
  })
}

fn paint_line(sights: [Sight], colors: FlatColors, format: Format, edit pixels: [u8]) {
  require pixels.size == sights.size * format.pixel_size()
  claim every x in 0..sights.size {
    shows(pixels, x * format.pixel_size(), format, colors.levels_for(sights[x]))
  }

  brush = Brush.new(format)
  for x, sight in sights { brush.write(edit pixels, x, colors.levels_for(sight)) }
}
