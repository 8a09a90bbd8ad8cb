// Recovers a surface's slopes and colors from photographs that were lit from different sides, and
// renders it under new light.

// A panic would end the exhibit.
must not panic

import parallel
import ./src/direction { GridDirection, are_independent }
import ./src/fitting
import ./src/levels { Levels }
import ./src/painting
import ./src/picture { BadLayout, Layout }
import ./src/repeats
import ./src/row { Row }
import ./src/shading { BadLighting, Lighting, Shader }
import ./src/sight
import ./src/srgb { Color }
import ./src/stack { BadStack, Stack, is_valid_stack }
import ./src/photo { Photo, RoomPicture, Thresholds }
import ./src/room_proofs { black_takes_nothing, is_black_at, may_be_unlit }
import ./src/sample { Sample }
import ./src/sample_spec { is_clearly_lit_from, usable_samples }
import ./src/view { BadView, Extent, Placement, Position, View }
import ./src/view_painting { FlatColors }

// The relief and color of a photographed object. It keeps nothing that points into the photographs.
pub type Surface { rows: List<Row>, width: Size, unknown_count: Size }
  claim every row in @rows { row.width() == @width }
  claim @unknown_count == @rows.sum(row => row.unknown_count())

// A slope is how far the surface rises toward the camera for each unit to the right (x) or down the
// picture (y). The color is what the pixel shows when a photograph's lamp shines straight at it.
pub data Relief { slope_x: F32, slope_y: F32, color: Color }

pub type Pixel =
  // The photographs don't say what this pixel's slope is.
  | unknown
  | known(Relief)
  // The surface has no pixel at this position.
  | outside

pub type BadRender = bad_frame(BadLayout) | bad_lighting(BadLighting) | bad_view(BadView)

// Thresholds that suit well-exposed photographs from a dark room.
export fn default_thresholds() -> Thresholds { Thresholds {} }

// Fits each pixel's slope and color. The photographs are only read, and only during this call.
export fn Surface.fit(photos: [Photo], thresholds: Thresholds) -> Surface fails BadStack {
  claim succeeds == is_valid_stack(photos, none, thresholds)
  claim if succeeds {
    result.width() == photos[0].layout.width and result.height() == photos[0].layout.height
  }

  claim if succeeds {
    every y in 0..result.height() {
      every x in 0..result.width() {
        has_three_lights(photos, none, thresholds, x, y) or result.pixel(x, y) is :unknown
      }
    }
  }

  // A pixel depends on its own usable samples, on all of them, and on nothing else.
  claim if succeeds {
    every y in 0..result.height() {
      every x in 0..result.width() {
        identical(
          result.rows[y].facet(x),
          fitting.fitted(usable_samples(photos, none, thresholds, x, y)),
        )
      }
    }
  }

  fit_stack(Stack.new(photos, none, thresholds))
}

// Takes the room's light out of each photograph, and fits the surface as in a dark room. Like the
// photographs, the room picture is only read, and only during this call.
export fn Surface.fit_with_room(
  photos: [Photo],
  room: RoomPicture,
  thresholds: Thresholds,
) -> Surface fails BadStack {
  claim succeeds == is_valid_stack(photos, room, thresholds)
  claim if succeeds {
    result.width() == photos[0].layout.width and result.height() == photos[0].layout.height
  }

  claim if succeeds {
    every y in 0..result.height() {
      every x in 0..result.width() {
        has_three_lights(photos, room, thresholds, x, y) or result.pixel(x, y) is :unknown
      }
    }
  }

  // A pixel depends on its own usable samples, on all of them, and on nothing else.
  claim if succeeds {
    every y in 0..result.height() {
      every x in 0..result.width() {
        identical(
          result.rows[y].facet(x),
          fitting.fitted(usable_samples(photos, room, thresholds, x, y)),
        )
      }
    }
  }

  // A pixel that no lamp reaches is unknown, however bright the room is.
  claim if succeeds {
    every y in 0..result.height() {
      every x in 0..result.width() {
        if every photo in photos { may_be_unlit(photo, room, x, y) } {
          result.pixel(x, y) is :unknown
        }
      }
    }
  }

  // Where the room picture is black, a pixel is just what it would be with none.
  claim if succeeds {
    every y in 0..result.height() {
      every x in 0..result.width() {
        if is_black_at(room, x, y) {
          identical(
            result.rows[y].facet(x),
            fitting.fitted(usable_samples(photos, none, thresholds, x, y)),
          )
        }
      }
    }
  }

  stack = Stack.new(photos, room, thresholds)
  prove every y in 0..stack.height {
    every x in 0..stack.width {
      if is_black_at(room, x, y) {
        identical(
          usable_samples(photos, room, thresholds, x, y),
          usable_samples(photos, none, thresholds, x, y),
        )
      }
    }
  } by {
    if is_black_at(room, x, y) { black_takes_nothing(photos, room, thresholds, x, y) }
  }

  fit_stack(stack)
}

fn fit_stack(stack: Stack) -> Surface {
  rows = parallel.filled_by(stack.height, y => fit_row(stack, y))
  var unknown_count: Size = 0
  for y, row in rows {
    invariant unknown_count == rows[..y].sum(done => done.unknown_count())
    invariant unknown_count <= y * stack.width

    unknown_count += row.unknown_count()
  }

  Surface { rows, width: stack.width, unknown_count }
}

// Whether a pixel has clearly lit samples from three independent directions.
spec fn has_three_lights(
  photos: [Photo],
  room: RoomPicture?,
  thresholds: Thresholds,
  x: Int,
  y: Int,
) -> Bool {
  any a: GridDirection {
    any b: GridDirection {
      any c: GridDirection {
        are_independent(a, b, c)
          and is_clearly_lit_from(photos, room, thresholds, x, y, a)
          and is_clearly_lit_from(photos, room, thresholds, x, y, b)
          and is_clearly_lit_from(photos, room, thresholds, x, y, c)
      }
    }
  }
}

fn fit_row(stack: Stack, y: Size) -> Row {
  require y < stack.height
  claim result.width() == stack.width
  claim every x in 0..stack.width {
    if result.is_known[x] {
      has_three_lights(stack.photos, stack.room, stack.thresholds, x, y)
    }
  }

  claim every x in 0..stack.width {
    identical(
      result.facet(x),
      fitting.fitted(usable_samples(stack.photos, stack.room, stack.thresholds, x, y)),
    )
  }

  var facets = List<fitting.Facet?>(), samples = List<Sample>()
  for x in 0..stack.width {
    invariant every done in 0..x {
      facets[done] is none or has_three_lights(stack.photos, stack.room, stack.thresholds, done, y)
    }

    invariant every done in 0..x {
      identical(
        facets[done],
        fitting.fitted(usable_samples(stack.photos, stack.room, stack.thresholds, done, y)),
      )
    }

    stack.read_samples(x, y, edit samples)
    if stack.has_repeats { repeats.discard(edit samples) }
    facets.push(fitting.fit(edit samples))
  }

  Row.of(facets)
}

export fn Surface.width(self) -> Size { @width }
export fn Surface.height(self) -> Size { @rows.size }

// How many pixels are unknown.
export fn Surface.unknown_count(self) -> Size {
  claim result == @rows.sum(row => row.is_known.count(is_known => not is_known))

  @unknown_count
}

// What was found at column x of row y, counting from 0 at the top left.
export fn Surface.pixel(self, x: Int, y: Int) -> Pixel {
  // With Surface's own claims, this makes the count that of the pixels that are reported unknown.
  claim if 0 <= x < @width and 0 <= y < @rows.size {
    if @rows[y].is_known[x] { result is :known(_) } else { result is :unknown }
  } else {
    result is :outside
  }

  claim if result is :known(relief) {
    @rows[y].facet(x) is some(fitting.Facet { normal, color }) and identical(relief, Relief {
      slope_x: -normal.x / normal.z,
      slope_y: -normal.y / normal.z,
      color,
    })
  }

  // A caller never gets a slope that's infinite, NaN or absurdly steep.
  claim if result is :known(relief) {
    relief.slope_x.abs() <= 58.0 and relief.slope_y.abs() <= 58.0
  }

  if not (0 <= x < @width and 0 <= y < @rows.size) { return :outside }
  fitting.Facet { normal, color } = @rows[y].facet(x) else return :unknown
  :known(Relief { slope_x: -normal.x / normal.z, slope_y: -normal.y / normal.z, color })
}

// Draws the surface into a frame of the same width and height. It writes only the frame's pixels,
// and nothing at all if it fails. Several threads may render one surface at once.
export fn Surface.render(self, lighting: Lighting, layout: Layout, edit frame: [u8])
    fails BadRender {
  claim every at in 0..frame.size { layout.is_in_pixel(at) or frame[at] == (old frame)[at] }
  claim if fails { frame == old frame }
  claim succeeds == (layout.fits(@width(), @height(), frame.size) and lighting.is_valid())
  claim if succeeds {
    every y in 0..@height() {
      every x in 0..@width() {
        if @pixel(x, y) is :unknown {
          painting.shows(frame, layout.offset_of(x, y), layout.format, lighting.unknown_color)
        }
      }
    }
  }

  // A known pixel shows its own facet in this call's light, whatever the frame held before.
  claim if succeeds {
    every y in 0..@height() {
      every x in 0..@width() {
        if @rows[y].facet(x) is some(facet) {
          painting.shows_lit(
            frame,
            layout.offset_of(x, y),
            layout.format,
            Shader.new(lighting),
            facet,
          )
        }
      }
    }
  }

  if layout.problem(@width, @rows.size, frame.size) is some(problem) { fail :bad_frame(problem) }
  shader = Shader.new(lighting) catch problem { fail :bad_lighting(problem) }
  painting.paint(@rows, shader, lighting.unknown_color, layout, edit frame)
}

// Draws the surface through a view, into a frame of any size. It writes only the frame's pixels,
// and nothing at all if it fails. Several threads may render one surface at once.
export fn Surface.render_view(
  self,
  view: View,
  lighting: Lighting,
  layout: Layout,
  edit frame: [u8],
) fails BadRender {
  claim every at in 0..frame.size { layout.is_in_pixel(at) or frame[at] == (old frame)[at] }
  claim if fails { frame == old frame }
  claim succeeds
    == (layout.fits(layout.width, layout.height, frame.size)
      and view.is_valid()
      and lighting.is_valid())

  // The background and the unknown color are drawn just where a touch says that they belong.
  claim if succeeds {
    every y in 0..layout.height {
      every x in 0..layout.width {
        if @pixel_under(view, layout.width, layout.height, x, y) is none {
          painting.shows(frame, layout.offset_of(x, y), layout.format, view.background)
        }
      }
    }
  }

  claim if succeeds {
    every y in 0..layout.height {
      every x in 0..layout.width {
        if @pixel_under(view, layout.width, layout.height, x, y) is some(under)
            and @pixel(under.x, under.y) is :unknown {
          painting.shows(frame, layout.offset_of(x, y), layout.format, lighting.unknown_color)
        }
      }
    }
  }

  // Any other pixel is worked out from the shader and the placement, which have neither color.
  claim if succeeds {
    placed = @place(view, layout.width, layout.height)
    seen = sight.look(@rows, Shader.new(lighting).turned(placed.turn), placed)
    every y in 0..layout.height {
      every x in 0..layout.width {
        if placed.pixel_under(x, y) is some(under) and @pixel(under.x, under.y) is :known(_) {
          seen[y][x] is :lit(levels)
            and painting.shows(frame, layout.offset_of(x, y), layout.format, levels)
        }
      }
    }
  }

  if layout.problem(layout.width, layout.height, frame.size) is some(problem) {
    fail :bad_frame(problem)
  }

  placement = @place(view, layout.width, layout.height)
  shader = Shader.new(lighting) catch problem { fail :bad_lighting(problem) }
  sights = sight.look(@rows, shader.turned(placement.turn), placement)
  colors = FlatColors { unknown: lighting.unknown_color, background: view.background }
  view_painting.paint(sights, colors, layout, edit frame)
  prove every y in 0..layout.height {
    every x in 0..layout.width {
      @pixel_under(view, layout.width, layout.height, x, y) == placement.pixel_under(x, y)
    }
  }
}

// The view that shows the whole surface as large as fits in a frame, centered and unturned.
export fn Surface.whole_view(self, frame_width: Int, frame_height: Int, background: Levels) -> View
    fails BadRender {
  claim succeeds == (frame_width >= 1 and frame_height >= 1)

  View.whole(@extent(), frame_extent(frame_width, frame_height), background)
}

// The surface's pixel under the middle of frame pixel (x, y). There's none off the surface, or off
// the frame.
export fn Surface.pixel_under(
  self,
  view: View,
  frame_width: Int,
  frame_height: Int,
  x: Int,
  y: Int,
) -> Position? fails BadRender {
  claim succeeds == (frame_width >= 1 and frame_height >= 1 and view.is_valid())
  claim if succeeds and result is some(under) {
    0 <= x < frame_width and 0 <= y < frame_height and @pixel(under.x, under.y) is not :outside
  }

  @place(view, frame_width, frame_height).pixel_under(x, y)
}

fn Surface.place(self, view: View, frame_width: Int, frame_height: Int) -> Placement
    fails BadRender {
  frame = frame_extent(frame_width, frame_height)
  if view.problem() is some(problem) { fail :bad_view(problem) }
  Placement.new(view, @extent(), frame)
}

fn Surface.extent(self) -> Extent { Extent { width: @width, height: @rows.size } }

fn frame_extent(width: Int, height: Int) -> Extent fails BadRender {
  if width < 1 or height < 1 { fail :bad_frame(:no_pixels) }
  Extent { width, height }
}
