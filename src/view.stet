// Works out which part of the surface a view puts under each pixel of a frame.

import ./shading { Levels }
import ./turn { Turn }

// A way of looking at a surface. On the surface and in the frame, pixel (x, y) covers x to x + 1
// and y to y + 1. Each number has to be finite.
pub data View {
  // The point of the surface that lies at the middle of the frame. It may be off the surface.
  center_x: F64,
  center_y: F64,
  // How many frame pixels one surface pixel spans. It has to be above 0.
  zoom: F64,
  // In degrees, clockwise on the screen, about the center. Lamps stay with the screen.
  turn: F64,
  // What's drawn where there's no surface.
  background: Levels,
}

pub spec fn View.is_valid(self) -> Bool {
  @center_x.is_finite()
    and @center_y.is_finite()
    and 0.0 < @zoom < F64.infinity()
    and @turn.is_finite()
}

pub type BadView =
  // One of the center's coordinates isn't finite.
  | bad_center
  // The zoom isn't above 0, or isn't finite.
  | bad_zoom
  // The turn isn't finite.
  | bad_turn

pub fn View.problem(self) -> BadView? {
  claim (result is none) == @is_valid()

  if not (@center_x.is_finite() and @center_y.is_finite()) { return :bad_center }
  if not (@zoom.is_finite() and @zoom > 0.0) { return :bad_zoom }
  if not @turn.is_finite() { return :bad_turn }
  none
}

// The size of a surface or a frame, in pixels.
pub data Extent { width: Int, height: Int }

// A pixel of the surface, counting from 0 at the top left.
pub data Position { x: Size, y: Size }

// Shows all of a surface, as large as fits in the frame.
pub fn View.whole(surface: Extent, frame: Extent, background: Levels) -> View {
  (width, height) = (F64(surface.width), F64(surface.height))
  zoom = min(F64(frame.width) / width, F64(frame.height) / height)
  View { center_x: width / 2.0, center_y: height / 2.0, zoom, turn: 0.0, background }
}

// A place along one of the surface's axes, as a whole number and what's added to it. In a very
// close view, their sum would round a place that's just before an edge onto that edge.
data Coordinate { whole: F64, rest: F64 }

fn Coordinate.of(place: F64) -> Coordinate {
  Coordinate { whole: place.round(), rest: place - place.round() }
}

fn Coordinate.moved(self, step: F64) -> Coordinate { Coordinate { ..self, rest: @rest + step } }

// Which of `count` pixels this is in, if any.
fn Coordinate.pixel(self, count: Int) -> Size? {
  claim if result is some(pixel) { pixel < count }

  pixel = (@whole + @rest.floor()).to_int_clamped(-1, 1 << 56)
  if 0 <= pixel < count { pixel } else { none }
}

// The part of the surface that lies within `reach` of this, along an axis of `count` pixels.
fn Coordinate.span(self, reach: F64, count: Size) -> Span {
  claim result.end <= count

  place = @whole + @rest
  (from, to) = (place - reach, place + reach)
  Span { from, to, first: from.to_int_clamped(0, count), end: to.ceil().to_int_clamped(0, count) }
}

// A stretch of one axis. The surface's pixels in `first..end` are at least partly under it.
pub data Span { from: F64, to: F64, first: Size, end: Size }

// How much of a pixel's side is under this span.
pub fn Span.share_of(self, pixel: Size) -> F64 {
  min(@to, F64(pixel) + 1.0) - max(@from, F64(pixel))
}

// What a frame pixel takes its light from. It's upright on the surface.
pub data Square { across: Span, down: Span }

// Where a view puts a surface in a frame.
pub type Placement {
  pub readonly surface: Extent,
  pub readonly frame: Extent,
  pub readonly turn: Turn,
  zoom: F64,
  // Half of a square's side.
  reach: F64,
  center_x: Coordinate,
  center_y: Coordinate,
}

pub fn Placement.new(view: View, surface: Extent, frame: Extent) -> Placement {
  Placement {
    surface,
    frame,
    turn: Turn.of(view.turn),
    zoom: view.zoom,
    reach: 0.5 / min(view.zoom, 1.0),
    center_x: Coordinate.of(view.center_x),
    center_y: Coordinate.of(view.center_y),
  }
}

// The point of the surface under the middle of a frame pixel.
fn Placement.point_under(self, x: Int, y: Int) -> (Coordinate, Coordinate) {
  require 0 <= x < @frame.width, 0 <= y < @frame.height

  (across, down) = @turn.undo(from_middle(x, @frame.width), from_middle(y, @frame.height))

  // Multiplying by 1 / zoom would round twice, and miss edges that a point is exactly on.
  (@center_x.moved(across / @zoom), @center_y.moved(down / @zoom))
}

// How far a pixel's middle is past the middle of `count` pixels.
fn from_middle(pixel: Int, count: Int) -> F64 {
  require 0 <= pixel < count

  (before, after) = (pixel, count - 1 - pixel)
  F64(before - after) / 2.0
}

pub fn Placement.pixel_under(self, x: Int, y: Int) -> Position? {
  claim if result is some(under) { under.x < @surface.width and under.y < @surface.height }

  if not (0 <= x < @frame.width and 0 <= y < @frame.height) { return none }
  (across, down) = @point_under(x, y)
  Position { x: try across.pixel(@surface.width), y: try down.pixel(@surface.height) }
}

pub fn Placement.square_under(self, x: Int, y: Int) -> Square {
  require 0 <= x < @frame.width, 0 <= y < @frame.height

  (across, down) = @point_under(x, y)
  Square { across: across.span(@reach, @surface.width), down: down.span(@reach, @surface.height) }
}
