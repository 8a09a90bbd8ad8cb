// Decides whether a pixel has enough lamps. Some lamps are enough if they're spread out, and three
// of them are independent. The fit asks that of two sets of them: those whose samples are clearly
// lit, and all but any one.

import ./direction { are_independent }
import ./spread
import ./sample { Sample }

// Whether the lamps of the clearly lit samples are enough.
pub fn among_clearly_lit(samples: [Sample]) -> Bool {
  claim result == is_enough_among_clearly_lit(samples)

  spread.is_wide_among_clearly_lit(samples)
    and find_trio(samples, at => samples[at].is_clearly_lit) is not none
}

// Whether the lamps of all the samples, faint or not, are enough whichever one is taken away. A
// sample that's needed for that is fitted exactly, so it would seem to agree even if it were the
// glint.
pub fn among_all_but_any_one(samples: [Sample]) -> Bool {
  claim result == is_enough_among_all_but_any_one(samples)

  spread.is_wide_among_all_but_any_one(samples) and has_trio_among_all_but_any_one(samples)
}

// The same two rules for claims, which try every trio.
pub spec fn is_enough_among_clearly_lit(samples: [Sample]) -> Bool {
  spread.is_wide_among_clearly_lit(samples) and has_clearly_lit_trio(samples)
}

pub spec fn is_enough_among_all_but_any_one(samples: [Sample]) -> Bool {
  samples.size > 0
    and spread.is_wide_among_all_but_any_one(samples)
    and every spared in 0..samples.size { has_trio_without(samples, spared) }
}

// Whether three samples are clearly lit, and have independent lights.
spec fn has_clearly_lit_trio(samples: [Sample]) -> Bool {
  any i in 0..samples.size {
    any j in i + 1..samples.size {
      any k in j + 1..samples.size {
        samples[i].is_clearly_lit
          and samples[j].is_clearly_lit
          and samples[k].is_clearly_lit
          and are_independent(samples[i].light, samples[j].light, samples[k].light)
      }
    }
  }
}

// Whether three samples other than the one at `spared` have independent lights.
spec fn has_trio_without(samples: [Sample], spared: Int) -> Bool {
  any i in 0..samples.size {
    any j in i + 1..samples.size {
      any k in j + 1..samples.size {
        i != spared
          and j != spared
          and k != spared
          and are_independent(samples[i].light, samples[j].light, samples[k].light)
      }
    }
  }
}

fn has_trio_among_all_but_any_one(samples: [Sample]) -> Bool {
  claim result
    == (samples.size > 0 and every spared in 0..samples.size { has_trio_without(samples, spared) })

  trio = find_trio(samples, _ => true) else return false
  for member in trio {
    if find_trio(samples, at => at != member) is none {
      prove not has_trio_without(samples, member)
      return false
    }
  }

  true
}

// Returns three of the included positions, whose samples have independent lights. It may try every
// trio if the lamps are near one plane, so check their spread first.
inline fn find_trio(samples: [Sample], is_included: pure fn(Size) -> Bool) -> [Size; 3]? {
  claim if result is none {
    every i in 0..samples.size {
      every j in i + 1..samples.size {
        every k in j + 1..samples.size {
          not (is_included(i) and is_included(j) and is_included(k))
            or not are_independent(samples[i].light, samples[j].light, samples[k].light)
        }
      }
    }
  }

  claim if result is some([i, j, k]) {
    i < j < k < samples.size
      and is_included(i)
      and is_included(j)
      and is_included(k)
      and are_independent(samples[i].light, samples[j].light, samples[k].light)
  }

  for i in 0..samples.size {
    if not is_included(i) { continue }
    for j in i + 1..samples.size {
      if not is_included(j) { continue }
      for k in j + 1..samples.size {
        if is_included(k)
            and are_independent(samples[i].light, samples[j].light, samples[k].light) {
          return [i, j, k]
        }
      }
    }
  }

  none
}
