// Finds the normal that the most samples agree on. Whether to believe it is up to belief.stet.
//
// Any three samples suggest a normal, and this tries many trios side by side. Dropping the worst
// sample again and again would be simpler, but a shadow or a glint usually covers several
// neighboring lamps, and together they pull a fit so far that a good sample looks the worst.

import random
import ./agreement { agrees, misfit }
import ./direction { are_independent }
import ./least_squares { Normal }
import ./sample { Equation, Sample }

const lanes = 16

// Ten samples have 120 trios, so up to that many every trio is tried.
const max_trios = 128
const max_exhaustive_count = 10

// Lists the trios of 3 samples, then those that a 4th adds, and so on.
const ordered_trios: [[u8; 3]; max_trios] = list_trios()

// For more samples than that, these are positions in 256ths of their count.
const scattered_trios: [[u8; 3]; max_trios] = scatter_trios()

// A sample that disagrees has a fixed cost, so a glint counts the same however bright it is. One
// that's too dark costs more, since a broad sheen can brighten most of a pixel's samples, and the
// matte surface is then the one beneath them.
inline fn cost_of(distance: F32) -> F32 {
  if distance * distance < 1.0 { distance * distance } else if distance > 0.0 { 1.5 } else { 1.0 }
}

// The positions of three samples.
type Trio = (Size, Size, Size)

spec fn is_among(trio: Trio, count: Int) -> Bool {
  trio.0 < count and trio.1 < count and trio.2 < count
}

data Candidate { trio: Trio, normal: Normal, cost: F32 }

// A suggestion carries the noise of its three samples, so it's refined before it judges the rest.
pub fn refined_suggestion(samples: [Sample]) -> Normal {
  require samples.size >= 3

  suggested = best_suggestion(samples)
  least_squares.solve(samples, sample => agrees(suggested, sample))
}

// Whether any three of a few samples suggest a normal that passes a test.
pub inline fn any_suggestion(samples: [Sample], passes: fn(Normal) -> Bool) -> Bool {
  require samples.size <= max_exhaustive_count

  for index in 0..trios_among(samples.size) {
    (a, b, c) = trio_at(index, samples.size)
    if passes(suggestion(samples[a].equation, samples[b].equation, samples[c].equation)) {
      return true
    }
  }

  false
}

// Returns the normal with the lowest cost, among those that the trios suggest.
simd fn best_suggestion(samples: [Sample]) -> Normal {
  require samples.size >= 3

  count = samples.size
  is_exhaustive = count <= max_exhaustive_count
  trio_count = if is_exhaustive { trios_among(count) } else { max_trios }
  var best = Candidate {
    trio: (0, 1, 2),
    normal: Normal { x: 0.0, y: 0.0, z: 0.0 },
    cost: F32.infinity(),
  }

  for first in 0..trio_count by lanes {
    try_trios(samples, edit best, k => trio_at(min(first + k, trio_count - 1), count))

    // Once two thirds of many samples agree, more such trios would rarely do better.
    if not is_exhaustive and 3.0 * best.cost < F32(count) { break }
  }

  if not is_exhaustive and leans_on_arc(samples, best.trio) { hear_dissenters(samples, edit best) }
  best.normal
}

// Whether at least half of the lamps share a plane with two of a trio's.
inline fn leans_on_arc(samples: [Sample], trio: Trio) -> Bool {
  (a, b, c) = (samples[trio.0].light, samples[trio.1].light, samples[trio.2].light)
  [(a, b), (b, c), (c, a)].any(((first, second)) => {
    2 * samples.count(sample => are_independent(first, second, sample.light)) <= samples.size
  })
}

// Lamps along an arc agree with a wrong slope as well as with the right one, and the few beside it
// may never have been tried. So each sample that disagrees takes each place in the best trio.
inline fn hear_dissenters(samples: [Sample], edit best: Candidate) {
  proved require is_among(best.trio, samples.size)

  (a, b, c) = best.trio
  var trios = List<Trio>()
  for at, sample in samples {
    invariant every trio in trios { is_among(trio, samples.size) }

    if not agrees(best.normal, sample) { trios.extend([(at, b, c), (a, at, c), (a, b, at)]) }
  }

  for first in 0..trios.size by lanes {
    try_trios(samples, edit best, k => trios[min(first + k, trios.size - 1)])
  }
}

// Tries a trio in each lane, and keeps any that does better than the best so far.
inline fn try_trios(samples: [Sample], edit best: Candidate, trio_for: fn(Size) -> Trio) {
  var x = [F32(0); lanes], y = [F32(0); lanes], z = [F32(0); lanes], cost = [F32(0); lanes]
  for k in 0..lanes {
    (a, b, c) = trio_for(k)
    normal = suggestion(samples[a].equation, samples[b].equation, samples[c].equation)
    (x[k], y[k], z[k]) = (normal.x, normal.y, normal.z)
  }

  for sample in samples {
    for k in 0..lanes {
      cost[k] += cost_of(misfit(sample.equation, x[k], y[k], z[k]))
    }
  }

  for k in 0..lanes {
    if cost[k] < best.cost {
      best = Candidate {
        trio: trio_for(k),
        normal: Normal { x: x[k], y: y[k], z: z[k] },
        cost: cost[k],
      }
    }
  }
}

inline fn trios_among(count: Size) -> Int { count * (count - 1) * (count - 2) / 6 }

inline fn trio_at(index: Size, count: Size) -> Trio {
  if count <= max_exhaustive_count {
    [a, b, c] = ordered_trios[index]
    (a, b, c)
  } else {
    [a, b, c] = scattered_trios[index]
    (a * count / 256, b * count / 256, c * count / 256)
  }
}

// The normal that fits three samples exactly. If their lights share a plane it isn't finite, and
// then no sample agrees with it.
inline fn suggestion(a: Equation, b: Equation, c: Equation) -> Normal {
  (bc, ca, ab) = (cross(b, c), cross(c, a), cross(a, b))
  scale = 1.0 / (a[0] * bc.x + a[1] * bc.y + a[2] * bc.z)
  Normal {
    x: (a[3] * bc.x + b[3] * ca.x + c[3] * ab.x) * scale,
    y: (a[3] * bc.y + b[3] * ca.y + c[3] * ab.y) * scale,
    z: (a[3] * bc.z + b[3] * ca.z + c[3] * ab.z) * scale,
  }
}

inline fn cross(a: Equation, b: Equation) -> Normal {
  Normal {
    x: a[1] * b[2] - a[2] * b[1],
    y: a[2] * b[0] - a[0] * b[2],
    z: a[0] * b[1] - a[1] * b[0],
  }
}

fn list_trios() -> [[u8; 3]; max_trios] {
  var trios = [[u8(0); 3]; max_trios], at = 0
  for c in 2..max_exhaustive_count {
    for b in 1..c {
      for a in 0..b {
        trios[at] = [u8(a), u8(b), u8(c)]
        at += 1
      }
    }
  }

  trios
}

// The seed is fixed, so the same photographs always give the same surface.
fn scatter_trios() -> [[u8; 3]; max_trios] {
  var trios = [[u8(0); 3]; max_trios], rng = random.new(1)
  for edit trio in trios {
    trio = [u8(rng.below(256)), u8(rng.below(256)), u8(rng.below(256))]
  }

  trios
}
