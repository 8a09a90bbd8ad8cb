// Works out which part of the surface a view puts under each pixel of a frame.

import ./levels { Levels }
import ./turn { Turn }

// A way of looking at a surface. On the surface and in the frame, pixel (x, y) covers x to x + 1
// and y to y + 1. Each number has to be finite.
pub data View {
  // The point of the surface that lies at the middle of the frame. It may be off the surface.
  center_x: F64,
  center_y: F64,
  // How many frame pixels one surface pixel spans. It has to be above 0.
  zoom: F64,
  // In degrees, clockwise on the screen, about the center. Lamps stay with the screen.
  turn: F64,
  // What's drawn where there's no surface.
  background: Levels,
}

pub spec fn View.is_valid(self) -> Bool {
  @center_x.is_finite()
    and @center_y.is_finite()
    and 0.0 < @zoom < F64.infinity()
    and @turn.is_finite()
}

pub type BadView =
  // One of the center's coordinates isn't finite.
  | bad_center
  // The zoom isn't above 0, or isn't finite.
  | bad_zoom
  // The turn isn't finite.
  | bad_turn

pub fn View.problem(self) -> BadView? {
  claim (result is none) == @is_valid()

  if not (@center_x.is_finite() and @center_y.is_finite()) { return :bad_center }
  if not (@zoom.is_finite() and @zoom > 0.0) { return :bad_zoom }
  if not @turn.is_finite() { return :bad_turn }
  none
}

type Count = Int where it >= 0

// A surface or a frame that's drawn is in memory, so its sides are no longer than a list can be.
// That keeps sums of positions from overflowing. A frame that's only touched can have any size.
pub const longest_side = Size.largest()

// The size of a surface or a frame, in pixels.
pub data Extent { width: Count, height: Count }

// A pixel of the surface, counting from 0 at the top left.
pub data Position { x: Count, y: Count }

// Shows all of a surface, as large as fits in the frame.
pub fn View.whole(surface: Extent, frame: Extent, background: Levels) -> View {
  claim if surface.width >= 1 and surface.height >= 1 and frame.width >= 1 and frame.height >= 1 {
    result.is_valid()
  }

  (width, height) = (F64(surface.width), F64(surface.height))
  zoom = min(F64(frame.width) / width, F64(frame.height) / height)
  View { center_x: width / 2.0, center_y: height / 2.0, zoom, turn: 0.0, background }
}

// A place along one of the surface's axes, as a whole number and what's added to it. In a very
// close view, their sum would round a place that's just before an edge onto that edge.
data Coordinate { whole: F64, rest: F64 }

fn Coordinate.of(place: F64) -> Coordinate {
  Coordinate { whole: place.round(), rest: place - place.round() }
}

// A point on the surface's plane, with the column and the row that it's in.
pub data Point { x: F64, y: F64, column: F64, row: F64 }

pub inline fn Point.pixel_in(self, surface: Extent) -> Position? {
  claim if result is some(under) { under.x < surface.width and under.y < surface.height }

  (x, y) = (@column.to_int_clamped(), @row.to_int_clamped())
  if 0 <= x < surface.width and 0 <= y < surface.height { Position { x, y } } else { none }
}

// Where a view puts a surface in a frame.
pub type Placement {
  pub readonly surface: Extent,
  pub readonly frame: Extent,
  pub readonly turn: Turn,
  pub readonly zoom: F64,
  center_x: Coordinate,
  center_y: Coordinate,
}

pub fn Placement.new(view: View, surface: Extent, frame: Extent) -> Placement {
  Placement {
    surface,
    frame,
    turn: Turn.of(view.turn),
    zoom: view.zoom,
    center_x: Coordinate.of(view.center_x),
    center_y: Coordinate.of(view.center_y),
  }
}

// The side of the square that a frame pixel takes its light from.
pub fn Placement.square_side(self) -> F64 { 1.0 / min(@zoom, 1.0) }

// The point under the middle of a frame pixel.
pub inline fn Placement.point_under(self, x: Count, y: Count) -> Point {
  (across, down) = @turn.undo(from_middle(x, @frame.width), from_middle(y, @frame.height))

  // Multiplying by 1 / zoom would round twice, and miss edges that a point is exactly on.
  (rest_x, rest_y) = (@center_x.rest + across / @zoom, @center_y.rest + down / @zoom)
  Point {
    x: @center_x.whole + rest_x,
    y: @center_y.whole + rest_y,
    column: @center_x.whole + rest_x.floor(),
    row: @center_y.whole + rest_y.floor(),
  }
}

// How far a pixel's middle is past the middle of `count` pixels.
inline fn from_middle(pixel: Count, count: Count) -> F64 {
  F64(pixel - count / 2) + if count % 2 == 0 { 0.5 } else { 0.0 }
}

pub fn Placement.pixel_under(self, x: Int, y: Int) -> Position? {
  if not (0 <= x < @frame.width and 0 <= y < @frame.height) { return none }
  @point_under(x, y).pixel_in(@surface)
}

pub proof fn background_moves_nothing(
  view: View,
  background: Levels,
  surface: Extent,
  frame: Extent,
) {
  claim identical(
    Placement.new(View { ..view, background }, surface, frame),
    Placement.new(view, surface, frame),
  )
}
