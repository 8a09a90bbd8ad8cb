// Finds many of a stack's lights that share a plane, as those along one arc do. A pixel that has
// only those would otherwise try every trio of them in vain, which can take minutes for a picture.

import ./direction { GridDirection, are_independent }

// Some lights, no three of which are independent.
pub type Plane { pub readonly lights: Set<GridDirection> = Set() }
  claim every a in @lights {
    every b in @lights {
      every c in @lights { not are_independent(a, b, c) }
    }
  }

pub fn Plane.empty() -> Plane { Plane {} }

pub fn Plane.among(lights: [GridDirection]) -> Plane {
  // The first few lights settle which plane it is, so those that stand out from the rest go last.
  ranked = lights.map(light => (prominence(light, lights), light))
  var shared = List<GridDirection>()
  for (_, light) in ranked.sorted_by(pair => pair.0) {
    invariant every a in shared {
      every b in shared {
        every c in shared { not are_independent(a, b, c) }
      }
    }

    if not shared.any(a => shared.any(b => are_independent(a, b, light))) { shared.push(light) }
  }

  Plane { lights: Set.of(shared) }
}

// Pairs each light with one further on, and counts the pairs that this one is independent of.
fn prominence(light: GridDirection, lights: [GridDirection]) -> Size {
  var count: Size = 0
  for at, first in lights {
    second = lights[(at + lights.size / 3) % lights.size]
    if are_independent(first, second, light) { count += 1 }
  }

  count
}
