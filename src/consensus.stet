// Finds the normal that the most samples agree on.
//
// Any three samples suggest a normal, and this tries many trios side by side. Dropping the worst
// sample again and again would be simpler, but a shadow or a glint usually covers several
// neighboring lamps, and together they pull a fit so far that a good sample looks the worst.

import random
import ./direction { GridDirection, are_independent }
import ./least_squares { Normal }
import ./stack { Equation, Sample }

const lanes = 16

// Ten samples have 120 trios, so up to that many every trio is tried.
const max_trios = 128
const max_exhaustive_count = 10

// Lists the trios of 3 samples, then those that a 4th adds, and so on.
const ordered_trios: [[u8; 3]; max_trios] = list_trios()

// For more samples than that, these are positions in 256ths of their count.
const scattered_trios: [[u8; 3]; max_trios] = scatter_trios()

pub fn agrees(normal: Normal, sample: Sample) -> Bool {
  misfit(sample.equation, normal.x, normal.y, normal.z).abs() <= 1.0
}

pub fn is_too_dark(normal: Normal, sample: Sample) -> Bool {
  misfit(sample.equation, normal.x, normal.y, normal.z) > 1.0
}

pub spec fn is_majority(agreeing: Int, total: Int) -> Bool { agreeing > total - agreeing }

pub spec fn is_under_sheen(agreeing: Int, total: Int, too_dark: Int) -> Bool {
  agreeing > 5 and agreeing > total / 4 and agreeing > too_dark + too_dark
}

// Whether too many samples agree with a normal for that to be chance. It takes a majority, unless
// the others look like a sheen, which only ever adds light.
pub fn is_convincing(normal: Normal, samples: [Sample]) -> Bool {
  spec kept = samples.count(sample => agrees(normal, sample))
  spec too_dark = samples.count(sample => is_too_dark(normal, sample))
  claim result == (is_majority(kept, samples.size) or is_under_sheen(kept, samples.size, too_dark))

  agreeing = agreeing_count(normal, samples)
  if agreeing * 2 > samples.size { return true }

  darker = samples.count(sample => is_too_dark(normal, sample))
  agreeing >= 6 and agreeing * 4 > samples.size and darker * 2 < agreeing
}

// Whether something other than the true surface could have made these samples agree with a normal.
pub fn is_in_doubt(normal: Normal, samples: [Sample]) -> Bool {
  if has_rival(normal, samples) { return true }

  agreeing = agreeing_count(normal, samples)
  if agreeing * 2 > samples.size {
    leans_on_high_lamps(normal, samples)
  } else {
    is_chance(normal, samples, agreeing) or is_outshone(normal, samples, agreeing)
  }
}

// Whether a minority that agrees with a normal is just the darkest of some noise. It is if it isn't
// clear of where a sheen would be, which is around the lamp that's mirrored.
fn is_chance(normal: Normal, samples: [Sample], agreeing: Size) -> Bool {
  var total = F32(0), bright_count = F32(0)
  for sample in samples {
    if not agrees(normal, sample) and not is_too_dark(normal, sample) {
      total += nearness_to_mirror(normal, sample.light)
      bright_count += 1.0
    }
  }

  mean = total / bright_count
  amid_sheen = samples.count(sample => {
    agrees(normal, sample) and nearness_to_mirror(normal, sample.light) >= mean
  })

  amid_sheen * 3 > agreeing
}

// Whether a minority may only be shadows, which make the clean samples look like a sheen. It may if
// as many others are over twice as bright as its normal predicts, and nearly as many of those agree
// on a normal of their own. A sheen is seldom so bright, so that search is seldom made.
fn is_outshone(normal: Normal, samples: [Sample], agreeing: Size) -> Bool {
  bright = samples.filter(sample => is_twice_as_bright(normal, sample))
  if bright.size < max(agreeing, 3) { return false }

  // A few of the clean samples may have glints, so over two thirds as many will do.
  agreeing_count(refined_suggestion(bright), bright) * 3 > agreeing * 2
}

fn is_twice_as_bright(normal: Normal, sample: Sample) -> Bool {
  excess = -misfit(sample.equation, normal.x, normal.y, normal.z)
  excess > 1.0 and 2.0 * excess > sample.equation[3]
}

// Whether a majority may only be high lamps that share a sheen. They stand close together, so they
// agree on some steep, bright normal, by which other samples are too dark. Low lamps say more about
// a slope, so in that case the majority also needs two fifths of all the lamps' leverage.
fn leans_on_high_lamps(normal: Normal, samples: [Sample]) -> Bool {
  if not samples.any(sample => is_too_dark(normal, sample)) { return false }

  var kept = 0.0, total = 0.0
  for sample in samples {
    total += leverage(sample.light)
    if agrees(normal, sample) { kept += leverage(sample.light) }
  }

  5.0 * kept < 2.0 * total
}

// The square of how far to the side a light is. One that's overhead says nothing about a slope.
fn leverage(light: GridDirection) -> F64 { F64(light.x * light.x + light.y * light.y) }

// This grows as a light nears the direction that the surface would mirror into the camera.
fn nearness_to_mirror(normal: Normal, light: GridDirection) -> F32 {
  Normal { x, y, z } = normal
  2.0 * z * (x * F32(light.x) + y * F32(light.y)) + (z * z - x * x - y * y) * F32(light.z)
}

// Whether another slope explains as many samples as this normal does, where there are up to six, or
// just four of seven agree. Any three fit some normal, so that few are weak evidence: shadows on
// one side of the lamps can look just like glints on the other.
fn has_rival(normal: Normal, samples: [Sample]) -> Bool {
  if samples.size > 7 { return false }

  agreeing = agreeing_count(normal, samples)
  if samples.size == 7 and agreeing > 4 { return false }

  for index in 0..trios_among(samples.size) {
    (a, b, c) = trio_at(index, samples.size)
    other = suggestion(samples[a].equation, samples[b].equation, samples[c].equation)
    if agreeing_count(other, samples) < agreeing or not are_apart(normal, other) { continue }

    // If over four samples fit both, and no others do, it's only a rougher guess at the same slope.
    if agreeing <= 4
        or samples.any(sample => agrees(other, sample) and not agrees(normal, sample)) {
      return true
    }
  }

  false
}

fn agreeing_count(normal: Normal, samples: [Sample]) -> Size {
  samples.count(sample => agrees(normal, sample))
}

// This is the cosine of 5 degrees. Noise alone can put two suggestions nearly that far apart.
const min_same_slope_cosine = 0.9962

fn are_apart(a: Normal, b: Normal) -> Bool {
  dot(a, b) < min_same_slope_cosine * (dot(a, a) * dot(b, b)).sqrt()
}

fn dot(a: Normal, b: Normal) -> F32 { a.x * b.x + a.y * b.y + a.z * b.z }

// How much darker a sample is than a normal predicts, in tolerances.
inline fn misfit(equation: Equation, x: F32, y: F32, z: F32) -> F32 {
  equation[0] * x + equation[1] * y + equation[2] * z - equation[3]
}

// A sample that disagrees has a fixed cost, so a glint counts the same however bright it is. One
// that's too dark costs more, since a broad sheen can brighten most of a pixel's samples, and the
// matte surface is then the one beneath them.
inline fn cost_of(distance: F32) -> F32 {
  if distance * distance < 1.0 { distance * distance } else if distance > 0.0 { 1.5 } else { 1.0 }
}

// The positions of three samples.
type Trio = (Size, Size, Size)

spec fn is_among(trio: Trio, count: Int) -> Bool {
  trio.0 < count and trio.1 < count and trio.2 < count
}

data Candidate { trio: Trio, normal: Normal, cost: F32 }

// A suggestion carries the noise of its three samples, so it's refined before it judges the rest.
pub fn refined_suggestion(samples: [Sample]) -> Normal {
  require samples.size >= 3

  suggested = best_suggestion(samples)
  least_squares.solve(samples, sample => agrees(suggested, sample))
}

// Returns the normal with the lowest cost, among those that the trios suggest.
simd fn best_suggestion(samples: [Sample]) -> Normal {
  require samples.size >= 3

  count = samples.size
  is_exhaustive = count <= max_exhaustive_count
  trio_count = if is_exhaustive { trios_among(count) } else { max_trios }
  var best = Candidate {
    trio: (0, 1, 2),
    normal: Normal { x: 0.0, y: 0.0, z: 0.0 },
    cost: F32.infinity(),
  }

  for first in 0..trio_count by lanes {
    try_trios(samples, edit best, k => trio_at(min(first + k, trio_count - 1), count))

    // Once two thirds of many samples agree, more such trios would rarely do better.
    if not is_exhaustive and 3.0 * best.cost < F32(count) { break }
  }

  if not is_exhaustive and leans_on_arc(samples, best.trio) { hear_dissenters(samples, edit best) }
  best.normal
}

// Whether at least half of the lamps share a plane with two of a trio's.
inline fn leans_on_arc(samples: [Sample], trio: Trio) -> Bool {
  (a, b, c) = (samples[trio.0].light, samples[trio.1].light, samples[trio.2].light)
  [(a, b), (b, c), (c, a)].any(((first, second)) => {
    2 * samples.count(sample => are_independent(first, second, sample.light)) <= samples.size
  })
}

// Lamps along an arc agree with a wrong slope as well as with the right one, and the few beside it
// may never have been tried. So each sample that disagrees takes each place in the best trio.
inline fn hear_dissenters(samples: [Sample], edit best: Candidate) {
  proved require is_among(best.trio, samples.size)

  (a, b, c) = best.trio
  var trios = List<Trio>()
  for at, sample in samples {
    invariant every trio in trios { is_among(trio, samples.size) }

    if not agrees(best.normal, sample) { trios.extend([(at, b, c), (a, at, c), (a, b, at)]) }
  }

  for first in 0..trios.size by lanes {
    try_trios(samples, edit best, k => trios[min(first + k, trios.size - 1)])
  }
}

// Tries a trio in each lane, and keeps any that does better than the best so far.
inline fn try_trios(samples: [Sample], edit best: Candidate, trio_for: fn(Size) -> Trio) {
  var x = [F32(0); lanes], y = [F32(0); lanes], z = [F32(0); lanes], cost = [F32(0); lanes]
  for k in 0..lanes {
    (a, b, c) = trio_for(k)
    normal = suggestion(samples[a].equation, samples[b].equation, samples[c].equation)
    (x[k], y[k], z[k]) = (normal.x, normal.y, normal.z)
  }

  for sample in samples {
    for k in 0..lanes {
      cost[k] += cost_of(misfit(sample.equation, x[k], y[k], z[k]))
    }
  }

  for k in 0..lanes {
    if cost[k] < best.cost {
      best = Candidate {
        trio: trio_for(k),
        normal: Normal { x: x[k], y: y[k], z: z[k] },
        cost: cost[k],
      }
    }
  }
}

inline fn trios_among(count: Size) -> Int { count * (count - 1) * (count - 2) / 6 }

inline fn trio_at(index: Size, count: Size) -> Trio {
  if count <= max_exhaustive_count {
    [a, b, c] = ordered_trios[index]
    (a, b, c)
  } else {
    [a, b, c] = scattered_trios[index]
    (a * count / 256, b * count / 256, c * count / 256)
  }
}

// The normal that fits three samples exactly. If their lights share a plane it isn't finite, and
// then no sample agrees with it.
inline fn suggestion(a: Equation, b: Equation, c: Equation) -> Normal {
  (bc, ca, ab) = (cross(b, c), cross(c, a), cross(a, b))
  scale = 1.0 / (a[0] * bc.x + a[1] * bc.y + a[2] * bc.z)
  Normal {
    x: (a[3] * bc.x + b[3] * ca.x + c[3] * ab.x) * scale,
    y: (a[3] * bc.y + b[3] * ca.y + c[3] * ab.y) * scale,
    z: (a[3] * bc.z + b[3] * ca.z + c[3] * ab.z) * scale,
  }
}

inline fn cross(a: Equation, b: Equation) -> Normal {
  Normal {
    x: a[1] * b[2] - a[2] * b[1],
    y: a[2] * b[0] - a[0] * b[2],
    z: a[0] * b[1] - a[1] * b[0],
  }
}

fn list_trios() -> [[u8; 3]; max_trios] {
  var trios = [[u8(0); 3]; max_trios], at = 0
  for c in 2..max_exhaustive_count {
    for b in 1..c {
      for a in 0..b {
        trios[at] = [u8(a), u8(b), u8(c)]
        at += 1
      }
    }
  }

  trios
}

// The seed is fixed, so the same photographs always give the same surface.
fn scatter_trios() -> [[u8; 3]; max_trios] {
  var trios = [[u8(0); 3]; max_trios], rng = random.new(1)
  for edit trio in trios {
    trio = [u8(rng.below(256)), u8(rng.below(256)), u8(rng.below(256))]
  }

  trios
}
