// Where a picture's pixels lie in its caller's memory.

// The order of a pixel's bytes in memory. The fourth is ignored in a photograph, and set to 255 in
// a frame. A little-endian XRGB8888 or ARGB8888 frame buffer is bgra.
pub type Format = rgb | bgr | rgba | bgra

pub table Format.pixel_size(self) -> Int {
  :rgb or :bgr   => 3
  :rgba or :bgra => 4
}

// The claims about padding rely on these sizes.
claim every format: Format {
  format.pixel_size() == if format is :rgb | :bgr { 3 } else { 4 }
}

// Where red is in a pixel. Green is always at 1, and blue is at the other end.
pub table Format.red_offset(self) -> Int {
  :rgb or :rgba => 0
  :bgr or :bgra => 2
}

// A picture's rows go from top to bottom. The last one needs no padding after it, so a layout can
// also describe a window in a larger picture.
pub data Layout {
  width: Int,
  height: Int,
  // The bytes from the start of one row to the start of the next.
  stride: Int,
  format: Format,
}

pub type BadLayout =
  // The width or the height is less than 1.
  | no_pixels
  // The stride is less than a row's pixels take.
  | stride_too_small
  // The buffer ends before the last pixel does.
  | buffer_too_small
  // The width or the height differs from the first photograph's, which is also the surface's.
  | different_size

// Whether this is a picture of the given size, whose rows lie apart in a buffer of `size` bytes.
pub spec fn Layout.fits(self, width: Int, height: Int, size: Int) -> Bool {
  row_size = @width * @format.pixel_size()
  @width == width
    and @height == height
    and width >= 1
    and height >= 1
    and @stride >= row_size
    and (height - 1) * @stride + row_size <= size
}

// Whether the byte at this offset belongs to a pixel, and not to the padding or to what follows.
pub spec fn Layout.is_in_pixel(self, at: Int) -> Bool {
  @stride > 0 and at / @stride < @height and at % @stride < @width * @format.pixel_size()
}

pub spec fn Layout.offset_of(self, x: Int, y: Int) -> Int { y * @stride + x * @format.pixel_size() }

// Says why this isn't a picture of the given size in a buffer of `size` bytes, if it isn't.
pub fn Layout.problem(self, width: Int, height: Int, size: Size) -> BadLayout? {
  claim (result is none) == @fits(width, height, size)
  claim never panics

  if @width < 1 or @height < 1 { return :no_pixels }
  if @width != width or @height != height { return :different_size }

  // The caller's numbers may be anything, so their products need more than 64 bits.
  row_size = i128(@width) * @format.pixel_size()
  if @stride < row_size { return :stride_too_small }
  if i128(@height - 1) * @stride + row_size > size { return :buffer_too_small }
  none
}
