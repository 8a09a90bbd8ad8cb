const plain = View {
  center_x: 0.0,
  center_y: 0.0,
  zoom: 1.0,
  turn: 0.0,
  background: Levels { red: 0, green: 0, blue: 0 },
}

test "a view that isn't finite is refused, with the reason" {
  bad = each(F64.nan(), F64.infinity(), -F64.infinity())
  expect View { ..plain, center_x: bad }.problem() == :bad_center
  expect View { ..plain, center_y: bad }.problem() == :bad_center
  expect View { ..plain, zoom: each(bad, 0.0, -0.0, -1.0) }.problem() == :bad_zoom
  expect View { ..plain, turn: bad }.problem() == :bad_turn
}

// The columns of a surface of 3 x 1 that lie under a frame of one row, with -1 for none.
fn columns_under(center_x: F64, zoom: F64, turn: F64, width: Size) -> List<Int> {
  view = View { ..plain, center_x, center_y: 0.5, zoom, turn }
  placement = Placement.new(view, Extent { width: 3, height: 1 }, Extent { width, height: 1 })
  List.filled_by(width, x => if placement.pixel_under(x, 0) is some(under) {
    Int(under.x)
  } else {
    -1
  })
}

test "an edge belongs to the surface's pixel on its right" {
  expect columns_under(1.0, 1.0, 0.0, 5) == [-1, 0, 1, 2, -1]
  expect columns_under(1.0, 1.0, 180.0, 5) == [-1, 2, 1, 0, -1]
}

test "a point that's exactly on an edge is found there at any whole zoom" {
  for zoom in 1..120 {
    expect columns_under(1.0, F64(zoom), 0.0, 2 * zoom + 1)[2 * zoom] == 2
  }
}

test "however close a view is, each side of an edge has its own pixel" {
  zoom = each(1e3, 1e17, 1e30, F64.max_value())
  expect columns_under(0.0, zoom, 0.0, 3) == [-1, 0, 0]
  expect columns_under(2.0, zoom, 0.0, 3) == [1, 2, 2]
  expect columns_under(3.0, zoom, 0.0, 3) == [2, -1, -1]
}

test "however distant a view is, its center is under the frame's middle" {
  zoom = each(1e-3, 1e-30, 5e-324)
  expect columns_under(1.5, zoom, each(0.0, 30.0, 90.0), 3) == [-1, 1, -1]
}

test "the middle of the largest frame is found exactly" {
  frame = Extent { width: Int.max_value(), height: Int.max_value() }
  placement = Placement.new(plain, Extent { width: 3, height: 3 }, frame)
  middle = Int.max_value() / 2
  expect placement.pixel_under(middle + 2, middle + 1) == Position { x: 2, y: 1 }
  expect placement.pixel_under(middle - 1, middle) is none
}

test "a centered view at zoom 1 moves no pixel, on a surface of any size" (
  x: u32,
  y: u32,
  right: u32,
  below: u32,
) {
  size = Extent { width: Int(x) + 1 + right, height: Int(y) + 1 + below }
  placement = Placement.new(View.whole(size, size, plain.background), size, size)
  expect placement.pixel_under(x, y) == Position { x, y }
}
