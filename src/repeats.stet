// Makes each lamp count once, however many photographs were taken with it. They all meet the same
// shadow or glint, so one can't vouch for another.

import ./direction { GridDirection, grid_steps }
import ./sample { Sample }

// This is about 3 degrees, since a lamp's direction may be measured anew for each photograph.
const lamp_width = 500

pub fn are_one_lamp(a: GridDirection, b: GridDirection) -> Bool {
  claim if result {
    (a.x - b.x).abs() <= lamp_width and (a.y - b.y).abs() <= lamp_width
  }

  (x, y, z) = (a.x - b.x, a.y - b.y, a.z - b.z)
  x * x + y * y + z * z <= lamp_width * lamp_width
}

pub spec fn has_each_lamp_once(samples: [Sample]) -> Bool {
  every i in 0..samples.size {
    every j in 0..i { not are_one_lamp(samples[j].light, samples[i].light) }
  }
}

// Keeps the first sample from each lamp.
pub fn discard(edit samples: List<Sample>) {
  claim has_each_lamp_once(samples)
  claim every kept in samples {
    any sample in old samples { identical(kept, sample) }
  }

  // No lamp is lost.
  claim every sample in old samples {
    any kept in samples { are_one_lamp(kept.light, sample.light) }
  }

  claim if has_each_lamp_once(old samples) { identical(samples, old samples) }

  var chart = Chart {}
  chart.marks.reserve(samples.size)
  for at in 0..samples.size {
    invariant chart.marks.size <= at and identical(samples[at..], (old samples)[at..])
    invariant every i in 0..chart.marks.size { chart.marks[i].light == samples[i].light }

    light = samples[at].light
    if chart.has_lamp(light) { continue }

    if chart.marks.size < at { samples[chart.marks.size] = samples[at] }
    chart.add(light)
  }

  samples.truncate(chart.marks.size)
}

// Finds lamps by where the camera sees them, since comparing every pair of a pixel's lamps would
// take longer than its fit. Marks are numbered from 1, and those in one cell form a chain.
type Chart { marks: List<Mark> = [], latest: [Size; cell_count] = [0; cell_count] }
  claim every cell in 0..cell_count { is_latest(@marks, cell, @latest[cell]) }
  claim every i in 0..@marks.size {
    is_latest(@marks[..i], cell_of(@marks[i].light), @marks[i].earlier)
  }

data Mark { light: GridDirection, earlier: Size }

// Whether this is the number of the last mark in a cell, or is 0 and there's none.
spec fn is_latest(marks: [Mark], cell: Int, number: Int) -> Bool {
  0 <= number <= marks.size
    and (number == 0 or cell_of(marks[number - 1].light) == cell)
    and every i in number..marks.size { cell_of(marks[i].light) != cell }
}

// This is over twice a lamp's width, so its surroundings reach into just two cells each way.
const cell_width = 1024
const cells_across = 2 * grid_steps / cell_width + 3
const cell_count = cells_across * cells_across

inline fn cell_at(x: Int, y: Int) -> Int {
  (y + grid_steps + lamp_width) / cell_width * cells_across
    + (x + grid_steps + lamp_width) / cell_width
}

inline fn cell_of(light: GridDirection) -> Int { cell_at(light.x, light.y) }

inline fn Chart.add(edit self, light: GridDirection) {
  claim @marks.size == (old @marks).size + 1 and @marks[@marks.size - 1].light == light
  claim @marks[..@marks.size - 1] == old @marks

  @marks.push(Mark { light, earlier: @latest[cell_of(light)] })
  @latest[cell_of(light)] = @marks.size
}

inline fn Chart.has_lamp(self, light: GridDirection) -> Bool {
  claim result == any mark in @marks { are_one_lamp(mark.light, light) }

  first = cell_at(light.x - lamp_width, light.y - lamp_width)
  @has_lamp_in(first, light)
    or @has_lamp_in(first + 1, light)
    or @has_lamp_in(first + cells_across, light)
    or @has_lamp_in(first + cells_across + 1, light)
}

inline fn Chart.has_lamp_in(self, cell: Size, light: GridDirection) -> Bool {
  require cell < cell_count
  claim result == any mark in @marks {
    cell_of(mark.light) == cell and are_one_lamp(mark.light, light)
  }

  var number = @latest[cell]
  while number > 0 {
    decreases number
    invariant number <= @marks.size and (number == 0 or cell_of(@marks[number - 1].light) == cell)
    invariant every mark in @marks[number..] {
      cell_of(mark.light) != cell or not are_one_lamp(mark.light, light)
    }

    if are_one_lamp(@marks[number - 1].light, light) { return true }
    number = @marks[number - 1].earlier
  }

  false
}
