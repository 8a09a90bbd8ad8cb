// Decides whether to believe a normal that only some of a pixel's samples agree with. The rules
// have the names and the order that they have in NOTES.md.

import ./agreement { agreeing_count, agrees, is_too_dark, is_twice_as_bright }
import ./consensus
import ./direction { GridDirection }
import ./least_squares { Normal }
import ./sample { Sample }

table Fraction | numerator: u8 | denominator: u8 {
  a_quarter    | 1             | 4
  a_third      | 1             | 3
  half         | 1             | 2
  two_thirds   | 2             | 3
}

inline fn is_over(count: Size, fraction: Fraction, of: Size) -> Bool {
  count * Int(fraction.denominator) > of * Int(fraction.numerator)
}

// Why too many samples agree with a normal for that to be chance.
pub type Support =
  | majority
  // The others look like a sheen, which only ever adds light.
  | under_sheen

pub spec fn is_majority(agreeing: Int, total: Int) -> Bool { agreeing > total - agreeing }

pub spec fn is_under_sheen(agreeing: Int, total: Int, too_dark: Int) -> Bool {
  agreeing > 5 and agreeing > total / 4 and agreeing > too_dark + too_dark
}

// Returns none if too few samples agree with the normal.
pub fn support_for(normal: Normal, samples: [Sample]) -> Support? {
  spec kept = samples.count(sample => agrees(normal, sample))
  spec darker = samples.count(sample => is_too_dark(normal, sample))
  claim (result is not none)
    == (is_majority(kept, samples.size) or is_under_sheen(kept, samples.size, darker))
  claim (result is some(:majority)) == is_majority(kept, samples.size)

  agreeing = agreeing_count(normal, samples)
  if is_over(agreeing, :half, of: samples.size) { return :majority }

  too_dark = samples.count(sample => is_too_dark(normal, sample))
  if agreeing >= 6 and is_over(agreeing, :a_quarter, of: samples.size) and agreeing > 2 * too_dark {
    return :under_sheen
  }

  none
}

// Whether something other than the true surface could have given a normal its support.
pub fn is_in_doubt(normal: Normal, samples: [Sample], support: Support) -> Bool {
  match support {
    :majority => has_rival(normal, samples) or leans_on_high_lamps(normal, samples)
    :under_sheen => {
      agreeing = agreeing_count(normal, samples)
      may_be_noise(normal, samples, agreeing) or may_be_shadows(normal, samples, agreeing)
    }
  }
}

// Whether another slope explains as many samples as this normal does, where there are up to six, or
// just four of seven agree. Any three fit some normal, so that few are weak evidence: shadows on
// one side of the lamps can look just like glints on the other.
fn has_rival(normal: Normal, samples: [Sample]) -> Bool {
  if samples.size > 7 { return false }

  agreeing = agreeing_count(normal, samples)
  if samples.size == 7 and agreeing > 4 { return false }

  consensus.any_suggestion(samples, other => {
    if agreeing_count(other, samples) < agreeing or not are_apart(normal, other) { return false }

    // If over four samples fit both, and no others do, it's only a rougher guess at the same slope.
    agreeing <= 4 or samples.any(sample => agrees(other, sample) and not agrees(normal, sample))
  })
}

// This is the cosine of 5 degrees. Noise alone can put two suggestions nearly that far apart.
const min_same_slope_cosine = 0.9962

fn are_apart(a: Normal, b: Normal) -> Bool {
  dot(a, b) < min_same_slope_cosine * (dot(a, a) * dot(b, b)).sqrt()
}

fn dot(a: Normal, b: Normal) -> F32 { a.x * b.x + a.y * b.y + a.z * b.z }

const two_fifths = 2.0 / 5.0

// Whether a majority may only be high lamps that share a sheen. They stand close together, so they
// agree on some steep, bright normal, by which other samples are too dark. Low lamps say more about
// a slope, so in that case the majority also needs two fifths of all the lamps' leverage.
fn leans_on_high_lamps(normal: Normal, samples: [Sample]) -> Bool {
  if not samples.any(sample => is_too_dark(normal, sample)) { return false }

  var agreeing = 0.0, total = 0.0
  for sample in samples {
    total += leverage(sample.light)
    if agrees(normal, sample) { agreeing += leverage(sample.light) }
  }

  agreeing / total < two_fifths
}

// The square of how far to the side a light is. One that's overhead says nothing about a slope.
fn leverage(light: GridDirection) -> F64 { F64(light.x * light.x + light.y * light.y) }

// Whether the samples under a sheen may only be the darkest of some noise. They may if they aren't
// clear of where a sheen would be, which is around the lamp that's mirrored.
fn may_be_noise(normal: Normal, samples: [Sample], agreeing: Size) -> Bool {
  var total = F32(0), bright_count = F32(0)
  for sample in samples {
    if not agrees(normal, sample) and not is_too_dark(normal, sample) {
      total += nearness_to_mirror(normal, sample.light)
      bright_count += 1.0
    }
  }

  mean = total / bright_count
  amid_sheen = samples.count(sample => {
    agrees(normal, sample) and nearness_to_mirror(normal, sample.light) >= mean
  })

  is_over(amid_sheen, :a_third, of: agreeing)
}

// This grows as a light nears the direction that the surface would mirror into the camera.
fn nearness_to_mirror(normal: Normal, light: GridDirection) -> F32 {
  Normal { x, y, z } = normal
  2.0 * z * (x * F32(light.x) + y * F32(light.y)) + (z * z - x * x - y * y) * F32(light.z)
}

// Whether the samples under a sheen may only be shadows, and the sheen the clean samples. They may
// if as many others are over twice as bright as the normal predicts, and nearly as many of those
// agree on a normal of their own. A sheen is seldom so bright, so that search is seldom made.
fn may_be_shadows(normal: Normal, samples: [Sample], agreeing: Size) -> Bool {
  bright = samples.filter(sample => is_twice_as_bright(normal, sample))
  if bright.size < max(agreeing, 3) { return false }

  // A few of the clean samples may have glints, so they needn't all agree.
  bright_agreeing = agreeing_count(consensus.refined_suggestion(bright), bright)
  is_over(bright_agreeing, :two_thirds, of: agreeing)
}
