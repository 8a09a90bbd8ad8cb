import random
import ./studio {
  arc, bronze, degrees_between, lamp_at, normal_of, ring, sample_of, scaled, shading, spiral,
}

type Tenths = Int where -4 <= it <= 4

fn bronze_samples(lamps: [Direction], slope_x: F32, slope_y: F32) -> List<Sample> {
  lit = lamps.filter(lamp => shading(slope_x, slope_y, lamp) > 0.02)
  lit.map(lamp => sample_of(lamp, scaled(bronze, shading(slope_x, slope_y, lamp))))
}

fn is_bronze_at(found: Facet?, slope_x: F32, slope_y: F32) -> Bool {
  Facet { normal, color } = found else return false
  (-normal.x / normal.z).is_near(slope_x, 1e-3)
    and (-normal.y / normal.z).is_near(slope_y, 1e-3)
    and studio.is_near(color, bronze, 1e-3)
}

test "clean samples give the true slope and color" (x: Tenths, y: Tenths) {
  (slope_x, slope_y) = (F32(x) / 10.0, F32(y) / 10.0)
  for lamps in [ring(3, 45.0), ring(3, 78.0), ring(4, 45.0), ring(12, 20.0), spiral(100)] {
    expect is_bronze_at(fitted(bronze_samples(lamps, slope_x, slope_y)), slope_x, slope_y)
  }
}

test "three lamps that are 9 degrees from the camera are too near one plane" {
  expect fitted(bronze_samples(ring(3, 81.0), 0.1, 0.2)) is none
}

test "a wall is known up to a tilt of about 89 degrees" {
  (tilt, turn) = (each(60.0, 70.0, 80.0, 88.7, 89.0, 89.9), each(0.0, 2.0, 4.0))
  slope = tilt.to_radians().tan()
  found = fitted(bronze_samples(spiral(24), F32(slope * turn.cos()), F32(slope * turn.sin())))
  if tilt < 89.0 {
    expect found is some(Facet { normal, color })
      and F64(normal.z).acos().to_degrees().is_near(tilt, 0.01)
      and studio.is_near(color, bronze, 1e-3)
  } else {
    expect found is none
  }
}

test "fewer than three samples leave a pixel unknown" {
  expect fitted(bronze_samples(ring(3, 45.0)[..each(0..3)], 0.1, 0.2)) is none
}

test "more photographs under the same two lamps don't help" {
  lamps = ring(3, 45.0)
  expect fitted(bronze_samples([0, 1, 0, 1, 1, 0].map(i => lamps[i]), 0.1, 0.2)) is none
}

test "lamps along one arc aren't enough, even if they wobble, until one more stands aside" {
  row = List.filled_by(30, i => Direction { x: F32(i - 15) / 15.0, y: F32(i % 2) / 100.0, z: 1.0 })
  expect fitted(bronze_samples(row, 0.1, 0.2)) is none

  var lamps = copy row
  lamps.insert(each(0, 15, 30), Direction { x: 0.0, y: 1.0, z: 1.0 })
  expect is_bronze_at(fitted(bronze_samples(lamps, 0.1, 0.2)), 0.1, 0.2)
}

test "noise rarely bends the relief under an arc of lamps, however much it wobbles" {
  (count, wobble) = (each(4, 8, 16, 48), F64(each(1..=24)) / 2.0)
  var rng = random.new(count), bent_count = 0
  for _ in 0..200 {
    (turn, slope_x, slope_y) = (6.3 * rng.float(), F32(0.2 * rng.normal()), F32(0.2 * rng.normal()))
    lamps = arc(count).map(lamp => {
      aside = (wobble * (2.0 * rng.float() - 1.0)).to_radians().tan()
      (x, y) = (
        F64(lamp.x) * turn.cos() - aside * turn.sin(),
        F64(lamp.x) * turn.sin() + aside * turn.cos(),
      )
      Direction { x: F32(x), y: F32(y), z: lamp.z }
    })

    // Each sample is up to two levels off.
    samples = lamps.filter(lamp => shading(slope_x, slope_y, lamp) > 0.02).map(lamp => {
      color = scaled(bronze, shading(slope_x, slope_y, lamp))
      noise = (4.0 * rng.float() - 2.0) / studio.exact_level(F64(color.green))
      sample_of(lamp, scaled(color, F32((1.0 + noise).pow(2.0))))
    })

    if fitted(samples) is some(facet)
        and degrees_between(facet.normal, normal_of(slope_x, slope_y)) > 10.0 {
      bent_count += 1
    }
  }

  expect bent_count <= 2
}

test "samples that describe the back of a surface leave the pixel unknown" {
  lamps =
    [(F32(0.0), F32(0.1)), (0.3, 0.5), (-0.3, 0.5)].map(((y, z)) => Direction { x: 1.0, y, z })
  brightness = [F32(0.9), 0.4, 0.4]
  expect fitted(List.filled_by(3, i => sample_of(lamps[i], scaled(bronze, brightness[i])))) is none
}

// Photographs one facet, and multiplies some of its samples, as a glint or a soft shadow would.
fn spoiled_samples(lamps: [Direction], spoiled: [Int], factor: F32) -> List<Sample> {
  List.filled_by(lamps.size, i => {
    scale = shading(0.1, 0.2, lamps[i]) * if spoiled.has(i) { factor } else { 1.0 }
    sample_of(lamps[i], scaled(bronze, scale))
  })
}

test "a clearly lit sample that's discarded doesn't count toward the three" {
  clearly_lit_count = each(3, 4)
  var samples = spoiled_samples(spiral(12), [0], 1.9)
  for edit sample in samples[clearly_lit_count..] { sample.is_clearly_lit = false }
  found = fit(edit samples)
  expect if clearly_lit_count == 3 {
    found is none
  } else {
    is_bronze_at(found, 0.1, 0.2) and samples.size == 11
  }
}

test "one faint glint or soft shadow among five or more lamps is discarded" {
  factor = each(F32(0.3), F32(1.9))
  for count in 5..=14 {
    for lamp in 0..count {
      var samples = spoiled_samples(ring(count, 45.0), [lamp], factor)
      expect is_bronze_at(fit(edit samples), 0.1, 0.2) and samples.size == count - 1
    }
  }
}

test "a glint or a shadow that covers neighboring lamps is discarded" {
  factor = each(F32(0.3), F32(1.9))
  for (count, covered) in [(8, 2), (10, 3), (16, 5), (48, 16)] {
    for start in 0..count {
      spoiled = List.filled_by(covered, i => (start + i) % count)
      expect is_bronze_at(fitted(spoiled_samples(ring(count, 45.0), spoiled, factor)), 0.1, 0.2)
    }
  }
}

test "a long run of shadows is discarded wherever it is in a large stack" {
  (count, first) = (each(100, 600), each(0, 1, 2))
  spoiled = List.filled_by(count / 3, i => first * count / 3 + i)
  expect is_bronze_at(fitted(spoiled_samples(spiral(count), spoiled, 0.3)), 0.1, 0.2)
}

test "shadows in under half of the samples never give a dark spot" (seed: u32) {
  var rng = random.new(seed)
  for _ in 0..20 {
    count = rng.between(12, 48)
    shadowed = rng.between(1, (count - 1) / 2)
    (low, high) = (10.0 + 15.0 * rng.float(), 45.0 + 20.0 * rng.float())
    lamps = if rng.chance(0.5) {
      spiral(count)
    } else {
      ring(shadowed, low) + ring(count - shadowed, high)
    }

    // A shadow has the same stray light under each lamp, or else it lets some of the lamp's
    // through.
    (slope_x, slope_y) = (F32(0.6 * rng.float() - 0.3), F32(0.6 * rng.float() - 0.3))
    (stray, share) = if rng.chance(0.5) {
      (0.02 + 0.04 * rng.float(), 0.0)
    } else {
      (0.0, 0.1 + 0.3 * rng.float())
    }

    var samples = List<Sample>()
    for i, lamp in lamps {
      lit = shading(slope_x, slope_y, lamp)
      light = if i < shadowed { F32(stray) + F32(share) * lit } else { lit }
      if light > 0.015 { samples.push(sample_of(lamp, scaled(bronze, light))) }
    }

    if fitted(samples) is some(facet) { expect facet.color.red > bronze.red / 2.0 }
  }
}

test "shadows don't win because a few of the clean samples have glints" {
  lamps = ring(11, 15.0) + ring(13, 55.0)
  glint_count = each(0..=5)
  found = fitted(List.filled_by(24, i => {
    glint = if i < 11 + glint_count { F32(i % 3 + 1) / 3.0 } else { 0.0 }
    sample_of(
      lamps[i],
      scaled(bronze, if i < 11 { 0.03 } else { shading(0.1, 0.2, lamps[i]) + glint }),
    )
  }))

  expect found is none or is_bronze_at(found, 0.1, 0.2)
}

test "a glint from one of the few lamps that stand beside an arc is discarded" {
  aside = [lamp_at(1.5, 40.0), lamp_at(1.5, 55.0), lamp_at(-1.5, 40.0), lamp_at(-1.5, 55.0)]
  lamps = arc(24) + aside
  (spoiled, seed) = (each(24..28), each(0..25))
  var rng = random.new(seed)
  var samples = List.filled_by(lamps.size, i => {
    factor = if i == spoiled { 1.9 } else { 0.97 + 0.06 * rng.float() }
    sample_of(lamps[i], scaled(bronze, shading(0.1, 0.2, lamps[i]) * F32(factor)))
  })

  expect fit(edit samples) is not none and samples.size == 27
}

test "noise within the tolerance costs no samples when a glint is discarded" {
  var rng = random.new(each(0..50))
  lamps = spiral(24)
  var samples = List.filled_by(lamps.size, i => {
    factor = if i == 7 { 1.9 } else { 0.95 + 0.1 * rng.float() }
    sample_of(lamps[i], scaled(bronze, shading(0.1, 0.2, lamps[i]) * F32(factor)))
  })

  expect fit(edit samples) is not none and samples.size == 23
}

test "a color may be brighter than white, if no lamp shone straight at it" {
  bright = Color { red: 1.5, green: 1.9, blue: 1.2 }
  samples = ring(5, 20.0).map(lamp => sample_of(lamp, scaled(bright, shading(0.0, 0.0, lamp))))
  expect fitted(samples) is some(facet) and studio.is_near(facet.color, bright, 1e-3)
}

test "four samples that disagree don't show which is wrong" {
  expect fitted(spoiled_samples(ring(4, 45.0), [each(0..4)], 1.9)) is none
}

test "four lamps that disagree don't show which is wrong, even if each is photographed twice" {
  samples = spoiled_samples(ring(4, 45.0), [each(0..4)], each(F32(0.3), F32(1.9)))
  expect fitted(samples + samples) is none
}

test "a glint that only its opposite lamp could expose leaves the pixel unknown" {
  lamps = ring(4, 45.0) + [Direction { x: 0.0, y: 0.0, z: 1.0 }]
  expect fitted(spoiled_samples(lamps, [each(0..4)], 1.9)) is none
}

test "two spoiled neighbors among six never bend the relief" {
  // Two shadows on one side look just like two glints on the other, on a steeper facet.
  lamps = each(ring(6, 45.0), spiral(6))
  for start in 0..6 {
    for factor in [F32(0.2), 0.3, 0.5, 1.6, 1.9, 2.4] {
      found = fitted(spoiled_samples(lamps, [start, (start + 1) % 6], factor))
      expect found is none or is_bronze_at(found, 0.1, 0.2)
    }
  }
}

test "one soft shadow among five or six uneven lamps isn't taken for a glint elsewhere" {
  five: List<(Int, Int)> = [(50, 50), (110, 70), (150, 30), (230, 70), (280, 70)]
  six: List<(Int, Int)> = [(20, 50), (120, 50), (150, 30), (190, 70), (270, 60), (300, 40)]
  lamps = each(five, six).map(((turn, up)) => lamp_at(F64(turn).to_radians(), F64(up)))
  found = fitted(spoiled_samples(lamps, [0], 0.3))
  expect found is none or is_bronze_at(found, 0.1, 0.2)
}

test "four samples of six are enough if no other four agree" {
  expect is_bronze_at(fitted(spoiled_samples(spiral(6), [0, 2], 1.9)), 0.1, 0.2)
}

fn noise_samples(count: Size, seed: Int) -> List<Sample> {
  var rng = random.new(seed)
  spiral(count).map(lamp => sample_of(lamp, scaled(bronze, F32(0.05 + 1.9 * rng.float()))))
}

test "samples that have nothing in common give no relief" (seed: u16) {
  expect fitted(noise_samples(48, seed)) is none
}

test "noise isn't taken for a sheen, though 13 of its 48 samples agree by chance" {
  expect fitted(noise_samples(48, 604)) is none
}

test "noise rarely gives relief, however many photographs there are" {
  // A few samples will sometimes agree by chance, so this limits how many of 1,000 pixels do.
  (count, limit) = each((12, 40), (16, 20), (24, 5), (32, 2), (100, 0))
  expect List
      .filled_by(1000, seed => fitted(noise_samples(count, seed)) is not none)
      .count(known => known)
    <= limit
}

test "a matte surface is found beneath a sheen that brightens most of its samples" {
  lamps = spiral(48)
  samples = List.filled_by(48, i => {
    sheen = if i < 20 { F32(0.0) } else { 0.3 + F32(i * 7 % 11) / 10.0 }
    sample_of(lamps[i], scaled(bronze, shading(0.1, 0.2, lamps[i]) + sheen))
  })

  expect is_bronze_at(fitted(samples), 0.1, 0.2)
}

test "it takes six samples to show the surface beneath a sheen" {
  // These amounts are too uneven for the samples that have them to agree on any slope.
  sheen = [F32(0.4), 2.5, 0.7, 1.2, 3.0, 1.8, 0.3]
  matte_count = each(4..=7)
  lamps = spiral(matte_count + sheen.size)
  found = fitted(List.filled_by(lamps.size, i => {
    extra = if i < matte_count { F32(0.0) } else { sheen[i - matte_count] }
    sample_of(lamps[i], scaled(bronze, shading(0.1, 0.2, lamps[i]) + extra))
  }))

  expect if matte_count < 6 { found is none } else { is_bronze_at(found, 0.1, 0.2) }
}

// A lamp's sample of a bronze facet whose sheen has this strength.
fn satin_sample(lamp: Direction, slope_x: F32, slope_y: F32, strength: F32) -> Sample {
  matte = scaled(bronze, shading(slope_x, slope_y, lamp))
  sheen = strength * studio.gloss(slope_x, slope_y, lamp).pow(0.625)
  sample_of(lamp, Color {
    red: matte.red + sheen,
    green: matte.green + sheen,
    blue: matte.blue + sheen,
  })
}

test "adding high lamps to a good stack rarely bends a satin facet" {
  // The photographs can't always settle it, so this limits how many good pixels go wrong.
  var rng = random.new(1), good_count = 0, bent_count = 0
  for _ in 0..1000 {
    (slope_x, slope_y) = (F32(0.2 * rng.normal()), F32(0.2 * rng.normal()))
    strength = F32(0.2 + 0.3 * rng.float())
    low = spiral(rng.between(12, 32)).map(lamp => satin_sample(lamp, slope_x, slope_y, strength))
    if not (fitted(low) is some(before)
        and degrees_between(before.normal, normal_of(slope_x, slope_y)) < 5.0) {
      continue
    }

    good_count += 1

    high =
      List.filled_by(rng.between(8, 40), _ => lamp_at(6.3 * rng.float(), 70.0 + 15.0 * rng.float()))
    all = low + high.map(lamp => satin_sample(lamp, slope_x, slope_y, strength))
    if fitted(all) is some(after)
        and degrees_between(after.normal, normal_of(slope_x, slope_y)) > 10.0 {
      bent_count += 1
    }
  }

  expect good_count >= 500 and bent_count * 100 < good_count * 15
}

test "the order of up to ten noisy samples doesn't matter" {
  var rng = random.new(each(0..300))
  var samples = spiral(rng.between(5, 10)).map(lamp => {
    factor = if rng.chance(0.25) { 0.2 + 2.0 * rng.float() } else { 0.98 + 0.04 * rng.float() }
    sample_of(lamp, scaled(bronze, shading(0.1, 0.2, lamp) * F32(factor)))
  })

  before = fitted(samples)
  rng.shuffle(edit samples)
  if before is some(Facet { normal, color }) {
    expect fitted(samples) is some(after)
      and after.normal.x.is_near(normal.x, 1e-5)
      and after.normal.y.is_near(normal.y, 1e-5)
      and studio.is_near(after.color, color, 1e-5)
  } else {
    expect fitted(samples) is none
  }
}

const spoilings = [F32(0.2), 0.4, 1.8, 2.4]

// Takes a sample again, with the lamp's direction measured up to about 2 degrees differently.
fn retaken(edit rng: random.Rng, lamp: Direction, sample: Sample) -> Sample {
  (x, y) = (F32(0.05 * rng.float() - 0.025), F32(0.05 * rng.float() - 0.025))
  sample_of(Direction { ..lamp, x: lamp.x + x, y: lamp.y + y }, sample.color)
}

test "photographing lamps again doesn't change which of them are believed" (seed: u32) {
  var rng = random.new(seed)
  count = rng.between(4, 16)
  lamps = if rng.chance(0.5) { spiral(count) } else { ring(count, 45.0) }
  once = lamps.map(lamp => {
    factor = if rng.chance(0.25) { spoilings[rng.below(4)] } else { F32(1.0) }
    sample_of(lamp, scaled(bronze, shading(0.1, 0.2, lamp) * factor))
  })

  var again = copy once
  for i, lamp in lamps {
    for _ in 0..rng.below(4) { again.push(retaken(edit rng, lamp, once[i])) }
  }

  if fitted(once) is some(before) {
    expect fitted(again) is some(after) and degrees_between(before.normal, after.normal) < 5.0
  } else {
    expect fitted(again) is none
  }
}

test "one spoiled sample among five or six is never believed in place of a good one" (seed: u32) {
  var rng = random.new(seed)
  for _ in 0..50 {
    lamps =
      List.filled_by(rng.between(5, 6), _ => lamp_at(6.3 * rng.float(), 25.0 + 55.0 * rng.float()))
    var samples = spoiled_samples(lamps, [0], spoilings[rng.below(4)])
    repeats.discard(edit samples)

    // A sample that no other lamp can check goes unnoticed, and then none is discarded.
    lamp_count = samples.size
    if fit(edit samples) is some(facet) and samples.size < lamp_count {
      expect degrees_between(facet.normal, normal_of(0.1, 0.2)) < 10.0
    }
  }
}

test "a spoiled lamp or two cost nothing, however few of the others stand off one arc" (seed: u32) {
  var rng = random.new(seed)
  aside = List.filled_by(rng.between(6, 8), i => {
    lamp_at(if i % 2 == 0 { 1.5 } else { -1.5 }, 30.0 + 4.0 * F64(i))
  })

  var lamps = arc(rng.between(8, 40)) + aside
  rng.shuffle(edit lamps)
  for first in 0..lamps.size {
    spoiled = [first, rng.below(lamps.size)]
    found = fitted(spoiled_samples(lamps, spoiled, spoilings[rng.below(4)]))
    expect is_bronze_at(found, 0.1, 0.2)
  }
}
