// Converts between a picture's sRGB levels and linear light.

// Amounts of linear light, in which 1 is white.
pub data Color { red: F32, green: F32, blue: F32 }

const light_of_level: [F32; 256] = decoding_table(0.0)
const light_halfway_to_next: [F32; 256] = decoding_table(0.5)

// With this many steps, even the darkest level spans two of them.
const light_steps = 8191
const level_of_step: [u8; light_steps + 1] = encoding_table()

pub fn decode(level: u8) -> F32 {
  claim 0.0 <= result <= 1.0
  claim if level == 0 { identical(result, 0.0) }

  light_of_level[level]
}

// Whether some light's nearest level is above this one. `encode` can't say, since its steps put it
// a level off for light that's nearly halfway between two.
pub fn rounds_above(light: F32, level: u8) -> Bool { light >= light_halfway_to_next[level] }

// A level's own light rounds to that level.
pub proof fn levels_round_to_themselves(threshold: u8) {
  claim every level: u8 {
    rounds_above(decode(level), threshold) == (level > threshold)
  } by {
    one_level_rounds_to_itself(level, threshold)
  }
}

proof fn one_level_rounds_to_itself(level: u8, threshold: u8) {
  claim rounds_above(decode(level), threshold) == (level > threshold)
}

pub fn encode(light: F32) -> u8 { level_of(step_of(light)) }

// Encoding has two halves, since only the first can be done for many pixels at once.
pub type Step = i32 where 0 <= it <= light_steps

// Light that's brighter than white comes out as white.
pub inline fn step_of(light: F32) -> Step {
  i32((light * F32(light_steps) + 0.5).to_int_clamped(0, light_steps))
}

pub inline fn level_of(step: Step) -> u8 { level_of_step[step] }

// The light of each level, after an offset is added to the level.
fn decoding_table(offset: F64) -> [F32; 256] {
  var lights = [F32(0); 256]
  for level, edit light in lights {
    coded = (F64(level) + offset) / 255.0
    light = F32(if coded <= 0.04045 { coded / 12.92 } else { ((coded + 0.055) / 1.055).pow(2.4) })
  }

  lights
}

fn encoding_table() -> [u8; light_steps + 1] {
  var levels = [u8(0); light_steps + 1]
  for step, edit level in levels {
    light = F64(step) / F64(light_steps)
    coded = if light <= 0.0031308 { light * 12.92 } else { 1.055 * light.pow(1.0 / 2.4) - 0.055 }
    level = u8((coded * 255.0).round().to_int_clamped(0, 255))
  }

  levels
}
