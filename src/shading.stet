// Works out how much light each pixel sends to the visitor.

import ./direction { Direction }
import ./fitting { Facet }
import ./levels { Levels }
import ./row { Block, Colors, lanes }
import ./srgb { Color }
import ./turn { Turn }

// A distant lamp. A color of 1, 1, 1 is the lamp that the photographs were taken with.
pub data Lamp { direction: Direction, color: Color }

// Each amount of light, and the shine, has to be finite and at least 0.
pub data Lighting {
  lamps: [Lamp],
  // Light that falls on every pixel alike.
  ambient: Color,
  // How much extra light the middle of a highlight has. 0 is matte, and 2 looks like metal.
  shine: F32,
  // Unknown pixels are painted in this, whatever the light.
  unknown_color: Levels,
}

pub spec fn Lighting.is_valid(self) -> Bool {
  is_light(@ambient)
    and is_amount(@shine)
    and every lamp in @lamps { lamp.direction.unit() is not none and is_light(lamp.color) }
}

pub type BadLighting =
  // The lamp at this index points nowhere, or has a color that's negative or isn't finite.
  | bad_lamp(Size)
  | bad_ambient
  | bad_shine

// A highlight is brightest where the normal points halfway between the lamp and the camera.
data Beam { toward: Direction, halfway: Direction, color: Color }

spec fn Lamp.beam(self) -> Beam? {
  toward = try @direction.unit()
  halfway = try Direction { x: toward.x, y: toward.y, z: toward.z + 1.0 }.unit()
  Beam { toward, halfway, color: @color }
}

// Lighting that has been checked.
pub type Shader { beams: List<Beam>, ambient: Color, shine: F32 }

pub fn Shader.new(lighting: Lighting) -> Shader fails BadLighting {
  claim succeeds == lighting.is_valid()

  // No lamp is left out or dimmed, however many there are.
  claim if succeeds {
    identical(result.beams, lighting.lamps.filter_map(lamp => lamp.beam()))
      and identical((result.ambient, result.shine), (lighting.ambient, lighting.shine))
  }

  if not is_light(lighting.ambient) { fail :bad_ambient }
  if not is_amount(lighting.shine) { fail :bad_shine }

  var beams = List<Beam>()
  for index, lamp in lighting.lamps {
    toward = lamp.direction.unit() else fail :bad_lamp(index)
    if not is_light(lamp.color) { fail :bad_lamp(index) }

    // Only a lamp that's straight behind the object has no halfway, and it lights nothing in view.
    halfway = Direction { ..toward, z: toward.z + 1.0 }.unit() else continue
    beams.push(Beam { toward, halfway, color: lamp.color })
  }

  Shader { beams, ambient: lighting.ambient, shine: lighting.shine }
}

// The same light as a turned surface sees it, since the lamps stay with the screen.
pub fn Shader.turned(self, turn: Turn) -> Shader {
  Shader {
    ..self,
    beams: @beams.map(beam => Beam {
      ..beam,
      toward: on_surface(beam.toward, turn),
      halfway: on_surface(beam.halfway, turn),
    }),
  }
}

fn on_surface(direction: Direction, turn: Turn) -> Direction {
  (x, y) = turn.undo(F64(direction.x), F64(direction.y))
  Direction { x: F32(x), y: F32(y), z: direction.z }
}

fn is_light(color: Color) -> Bool {
  claim result
    == every amount in [color.red, color.green, color.blue] { 0.0 <= amount < F32.infinity() }

  is_amount(color.red) and is_amount(color.green) and is_amount(color.blue)
}

fn is_amount(amount: F32) -> Bool {
  claim result == (0.0 <= amount < F32.infinity())

  amount.is_finite() and amount >= 0.0
}

// The light from one facet, with no regard to its neighbors or its place in a block.
pub spec fn Shader.light_from(self, facet: Facet) -> Color {
  falling = @light_on(facet.normal, @beams.size)
  Color {
    red: falling.red * facet.color.red,
    green: falling.green * facet.color.green,
    blue: falling.blue * facet.color.blue,
  }
}

// The ambient light, and what the first `count` beams add to it.
spec fn Shader.light_on(self, normal: Direction, count: Int) -> Color {
  decreases count

  if not (0 < count <= @beams.size) { return @ambient }
  before = @light_on(normal, count - 1)
  Beam { toward, halfway, color } = @beams[count - 1]
  lit = if cosine(normal, toward) > 0.0 { cosine(normal, toward) } else { 0.0 }
  strength = lit * (1.0 + @shine * highlight(cosine(normal, halfway)))
  Color {
    red: before.red + color.red * strength,
    green: before.green + color.green * strength,
    blue: before.blue + color.blue * strength,
  }
}

spec fn cosine(a: Direction, b: Direction) -> F32 { a.x * b.x + a.y * b.y + a.z * b.z }

// Returns the light from each of a block's pixels.
pub inline fn Shader.shade(self, block: Block) -> Colors {
  claim every k in 0..lanes { identical(result.lane(k), @light_from(block.facet(k))) }

  var red = [@ambient.red; lanes], green = [@ambient.green; lanes], blue = [@ambient.blue; lanes]
  for done, Beam { toward, halfway, color } in @beams {
    invariant every k in 0..lanes {
      identical(Colors { red, green, blue }.lane(k), @light_on(block.facet(k).normal, done))
    }

    for k in 0..lanes {
      (x, y, z) = (block.normal_x[k], block.normal_y[k], block.normal_z[k])
      facing = x * toward.x + y * toward.y + z * toward.z
      alignment = x * halfway.x + y * halfway.y + z * halfway.z
      lit = if facing > 0.0 { facing } else { 0.0 }
      strength = lit * (1.0 + @shine * highlight(alignment))
      red[k] += color.red * strength
      green[k] += color.green * strength
      blue[k] += color.blue * strength
    }
  }

  for k in 0..lanes {
    red[k] *= block.colors.red[k]
    green[k] *= block.colors.green[k]
    blue[k] *= block.colors.blue[k]
  }

  Colors { red, green, blue }
}

// Raises the alignment to the power of 32. Small ones are cut off, since they'd add nothing that
// shows, and the processor is very slow on the tiny numbers that they lead to.
inline fn highlight(alignment: F32) -> F32 {
  claim if 0.0 <= alignment <= 1.001 { (F64(result) - F64(alignment).powi(32)).abs() <= 1e-4 }
  claim if alignment < 0.0 { result == 0.0 }

  first = if alignment > 0.25 { alignment } else { 0.0 }
  second = first * first
  fourth = second * second
  eighth = fourth * fourth
  sixteenth = eighth * eighth
  sixteenth * sixteenth
}
