// Takes the mean light of the known pixels under a square.

import math
import ./row { Block, Lanes, Row, lanes }
import ./shading { Shader }
import ./srgb { Color }
import ./view { Point }

// What each of a block's pixels adds to a mean, if it's all under the square.
pub data Shares { red: Lanes, green: Lanes, blue: Lanes, area: Lanes }

// An unknown pixel has zeros in its block, and so gets no light and no area.
pub inline fn Shares.of(block: Block, shader: Shader) -> Shares {
  light = shader.shade(block)
  var red = [F32(0); lanes], green = [F32(0); lanes], blue = [F32(0); lanes], area = [F32(0); lanes]
  for k in 0..lanes {
    red[k] = cut_off(light.red[k])
    green[k] = cut_off(light.green[k])
    blue[k] = cut_off(light.blue[k])
    area[k] = if block.normal_z[k] > 0.0 { 1.0 } else { 0.0 }
  }

  Shares { red, green, blue, area }
}

// Keeps an amount between 0 and 1. Lamps that overflow can give NaN, which is drawn as black.
inline fn cut_off(amount: F32) -> F32 {
  positive = if amount > 0.0 { amount } else { 0.0 }
  if positive < 1.0 { positive } else { 1.0 }
}

// How much of a pixel's side lies between `from` and `to`.
pub inline fn overlap(pixel: F32, from: F32, to: F32) -> F32 {
  cut_off(to - pixel) - cut_off(from - pixel)
}

// This shades the pixels as it goes, so it suits a large square, which shares few with the next.
pub simd fn mean_light(rows: [Row], shader: Shader, center: Point, side: F64) -> Color {
  (left, right) = (center.x - side / 2.0, center.x + side / 2.0)
  (top, bottom) = (center.y - side / 2.0, center.y + side / 2.0)

  // A square can cover millions of pixels, which is too many to add up in an F32.
  var red = [0.0; lanes], green = [0.0; lanes], blue = [0.0; lanes], area = [0.0; lanes]
  for y in top.to_int_clamped(0, rows.size)..bottom.ceil().to_int_clamped(0, rows.size) {
    row = rows[y]
    height = overlap(0.0, F32(top - F64(y)), F32(bottom - F64(y)))
    end = right.ceil().to_int_clamped(0, row.width()).ceil_div(lanes)
    for index in left.to_int_clamped(0, row.width()) / lanes..end {
      row.blocks.prefetch(index + 2)
      shares = Shares.of(row.blocks[index], shader)
      (from, to) = (F32(left - F64(index * lanes)), F32(right - F64(index * lanes)))
      for k in 0..lanes {
        weight = height * overlap(F32(k), from, to)
        red[k] += F64(weight * shares.red[k])
        green[k] += F64(weight * shares.green[k])
        blue[k] += F64(weight * shares.blue[k])
        area[k] += F64(weight * shares.area[k])
      }
    }
  }

  covered = math.sum(area)
  Color {
    red: F32(math.sum(red) / covered),
    green: F32(math.sum(green) / covered),
    blue: F32(math.sum(blue) / covered),
  }
}
