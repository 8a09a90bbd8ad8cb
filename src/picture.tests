fn problem_of(width: Int, height: Int, stride: Int, format: Format, size: Size) -> BadLayout? {
  Layout { width, height, stride, format }.problem(width, height, size)
}

const huge = Int.max_value()

test problem_of {
  2, 3, 10, :rgb, 26           => none
  2, 3, 10, :rgb, 25           => :buffer_too_small
  2, 3, 8, :bgra, 24           => none
  2, 3, 7, :bgra, 24           => :stride_too_small
  2, 3, -8, :bgra, 24          => :stride_too_small
  0, 3, 8, :bgra, 24           => :no_pixels
  2, -1, 8, :bgra, 24          => :no_pixels
  2, 1, huge, :bgr, 6          => none
  2, huge, huge, :bgr, 100     => :buffer_too_small
  huge, huge, huge, :rgba, 100 => :stride_too_small
}

test "a picture of another size is refused" {
  (width, height) = each((3, 3), (2, 2))
  layout = Layout { width: 2, height: 3, stride: 6, format: :rgb }
  expect layout.problem(width, height, 100) == :different_size
}
