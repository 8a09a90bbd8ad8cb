// Fits one pixel's slope and color to its samples, or decides that they aren't enough.

import ./agreement { agrees }
import ./belief
import ./consensus
import ./direction { Direction }
import ./enough_lamps { is_enough_among_all_but_any_one, is_enough_among_clearly_lit }
import ./least_squares { Normal }
import ./repeats
import ./srgb { Color }
import ./sample { Sample }

// A point of the surface. Its normal has length 1, and its color is what it shows when a
// photograph's lamp shines straight at it.
pub data Facet { normal: Direction, color: Color }

// Whether a facet's normal is finite, and tilted by no more than 89 degrees.
pub spec fn Facet.is_visible(self) -> Bool {
  0.0175 <= @normal.z <= 1.001 and @normal.x.abs() <= 1.001 and @normal.y.abs() <= 1.001
}

// A facet that's tilted by more than about 89 degrees is edge on, and the camera can't have seen
// it.
const min_normal_z = 0.02

// This is a tenth of the faintest light that a photograph can show. A shorter normal is what
// rounding leaves when samples cancel out, and its direction means nothing.
const min_brightness = 1e-5

// Returns the facet that the samples show, or none if the pixel is unknown. It discards the samples
// that the others contradict.
pub fn fit(edit samples: List<Sample>) -> Facet? {
  // Samples vouch for each other here, which only means something if their lamps differ.
  proved require repeats.has_each_lamp_once(samples)
  claim if result is not none {
    is_enough_among_clearly_lit(old samples) and is_enough_among_clearly_lit(samples)
  }

  claim if result is some(facet) { facet.is_visible() }

  // Samples that all agree are all used, and give a facet unless it's edge on or faces away.
  claim if is_enough_among_clearly_lit(old samples) and all_agree(old samples) {
    identical(samples, old samples) and identical(result, facet_for(best_fit(samples), samples))
  }

  // A sample that's discarded adds nothing to the slope or the color.
  claim if result is not none { identical(result, facet_for(best_fit(samples), samples)) }

  // When samples disagree, relief never rests on a few of them, or on any single one.
  claim if result is not none and not all_agree(old samples) {
    (belief.is_majority(samples.size, (old samples).size)
        or belief.is_under_sheen(samples.size, (old samples).size, too_dark: 0))
      and is_enough_among_all_but_any_one(samples)
  }

  // Such a pixel is fitted just when the samples that agree pass each rule, and it keeps them all.
  claim if is_enough_among_clearly_lit(old samples) and not all_agree(old samples) {
    if is_settled(old samples) {
      identical(samples, agreeing_samples(old samples))
        and identical(result, facet_for(best_fit(samples), samples))
    } else {
      result is none
    }
  }

  if not enough_lamps.among_clearly_lit(samples) { return none }
  overall = best_fit(samples)
  if samples.all(sample => agrees(overall, sample)) { return facet_for(overall, samples) }

  refined = consensus.refined_suggestion(samples)
  support = try belief.support_for(refined, samples)
  if belief.is_in_doubt(refined, samples, support) { return none }

  samples.retain(sample => agrees(refined, sample))
  if not enough_lamps.among_clearly_lit(samples) { return none }
  if not enough_lamps.among_all_but_any_one(samples) { return none }
  facet_for(best_fit(samples), samples)
}

inline fn best_fit(samples: [Sample]) -> Normal { least_squares.solve(samples, _ => true) }

spec fn agreeing_samples(samples: [Sample]) -> [Sample] {
  if samples.size < 3 { return [] }
  normal = consensus.refined_suggestion(samples)
  samples.filter(sample => agrees(normal, sample))
}

// Whether samples that disagree still show which of them are right.
spec fn is_settled(samples: [Sample]) -> Bool {
  kept = agreeing_samples(samples)
  samples.size >= 3
    and belief.support_for(consensus.refined_suggestion(samples), samples) is some(support)
    and not belief.is_in_doubt(consensus.refined_suggestion(samples), samples, support)
    and is_enough_among_clearly_lit(kept)
    and is_enough_among_all_but_any_one(kept)
}

spec fn all_agree(samples: [Sample]) -> Bool {
  overall = best_fit(samples)
  samples.all(sample => agrees(overall, sample))
}

// What a pixel with these usable samples comes out as. Claims use this, since they can't edit a
// list.
pub fn fitted(samples: [Sample]) -> Facet? {
  claim never panics

  var kept = copy samples
  repeats.discard(edit kept)
  fit(edit kept)
}

fn facet_for(normal: Normal, samples: [Sample]) -> Facet? {
  claim if result is some(facet) { facet.is_visible() }

  // A wall is kept up to a slope of 49, which is 88.8 degrees, at any plausible brightness.
  spec is_plausible = 2e-5 <= normal.z <= 1e3 and normal.x.abs() <= 1e3 and normal.y.abs() <= 1e3
  spec across_squared = normal.x * normal.x + normal.y * normal.y
  claim if is_plausible and across_squared <= 2401.0 * normal.z * normal.z { result is not none }

  brightness = (normal.x * normal.x + normal.y * normal.y + normal.z * normal.z).sqrt()
  if not (brightness > min_brightness and normal.z > min_normal_z * brightness) { return none }

  prove brightness.is_finite()
  prove (normal.x * normal.x).is_finite()
    and (normal.y * normal.y).is_finite()
    and (normal.z * normal.z).is_finite()
  prove normal.x.abs() <= 2e19 and normal.y.abs() <= 2e19 and normal.z.abs() <= 2e19

  // The fit says how bright the facet is, and the samples say how that's shared among the channels.
  var red = F32(0), green = F32(0), blue = F32(0)
  for sample in samples {
    red += sample.color.red
    green += sample.color.green
    blue += sample.color.blue
  }

  scale = 3.0 * brightness / (red + green + blue)
  Facet {
    normal: Direction {
      x: normal.x / brightness,
      y: normal.y / brightness,
      z: normal.z / brightness,
    },
    color: Color { red: red * scale, green: green * scale, blue: blue * scale },
  }
}
