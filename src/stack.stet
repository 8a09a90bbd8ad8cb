// A checked stack of photographs, and the samples that it has for each pixel.

import ./direction { Direction, GridDirection }
import ./photo { Photo, RoomPicture, Thresholds }
import ./picture { BadLayout }
import ./reading { Reading }
import ./repeats { are_one_lamp, has_each_lamp_once }
import ./room_proofs { room_invents_nothing }
import ./sample { Sample, equation_for }
import ./sample_spec { is_clearly_lit_from, is_lit_from, light_left, usable_samples }
import ./srgb

pub spec fn is_valid_stack(photos: [Photo], room: RoomPicture?, thresholds: Thresholds) -> Bool {
  photos.size > 0
    and thresholds.shadow < thresholds.glint
    and thresholds.tolerance > 0
    and if room is some(picture) {
      picture.layout.fits(photos[0].layout.width, photos[0].layout.height, picture.pixels.size)
    } else {
      true
    }
    and every photo in photos {
      photo.layout.fits(photos[0].layout.width, photos[0].layout.height, photo.pixels.size)
        and photo.light.unit() is not none
    }
}

pub data BadPhoto { index: Size, problem: BadLayout }

pub type BadStack =
  | no_photos
  | bad_thresholds
  | bad_photo(BadPhoto)
  // The photograph at this index has a light direction that's zero or isn't finite.
  | bad_light(Size)
  // The room picture has this problem.
  | bad_room(BadLayout)

data Light { unit: Direction, on_grid: GridDirection }

pub type Stack {
  pub readonly photos: [Photo],
  lights: List<Light>,
  pub readonly room: RoomPicture?,
  pub readonly thresholds: Thresholds,
  pub readonly width: Size,
  pub readonly height: Size,
  // Whether some lamp was used for more than one photograph.
  pub readonly has_repeats: Bool,
}
  claim @has_repeats or every i in 0..@lights.size {
    every j in 0..i { not are_one_lamp(@lights[j].on_grid, @lights[i].on_grid) }
  }
  claim @lights.size == @photos.size
  claim @photos.size > 0 and @width * @height <= @photos[0].pixels.size
  claim every i in 0..@photos.size {
    @photos[i].layout.fits(@width, @height, @photos[i].pixels.size)
  }
  claim if @room is some(picture) { picture.layout.fits(@width, @height, picture.pixels.size) }
  claim every i in 0..@photos.size { is_lit_from(@photos[i], @lights[i].on_grid) }
  claim every i in 0..@photos.size {
    @photos[i].light.unit() is some(unit) and identical(unit, @lights[i].unit)
  }

pub fn Stack.new(photos: [Photo], room: RoomPicture?, thresholds: Thresholds) -> Stack
    fails BadStack {
  claim succeeds == is_valid_stack(photos, room, thresholds)
  claim if succeeds {
    identical(result.photos, photos)
      and identical(result.room, room)
      and result.thresholds == thresholds
  }

  claim if succeeds {
    result.width == photos[0].layout.width and result.height == photos[0].layout.height
  }

  first = photos.first() else fail :no_photos
  if thresholds.glint <= thresholds.shadow or thresholds.tolerance == 0 { fail :bad_thresholds }

  (width, height) = (first.layout.width, first.layout.height)
  var lights = List<Light>()
  for index, photo in photos {
    if photo.layout.problem(width, height, photo.pixels.size) is some(problem) {
      fail :bad_photo(BadPhoto { index, problem })
    }

    unit = photo.light.unit() else fail :bad_light(index)
    lights.push(Light { unit, on_grid: unit.on_grid() })
  }

  if room is some(picture)
      and picture.layout.problem(width, height, picture.pixels.size) is some(problem) {
    fail :bad_room(problem)
  }

  Stack { photos, lights, room, thresholds, width, height, has_repeats: has_repeats(lights) }
}

fn has_repeats(lights: [Light]) -> Bool {
  for at, light in lights {
    if lights[..at].any(earlier => are_one_lamp(earlier.on_grid, light.on_grid)) { return true }
  }

  false
}

// Replaces `samples` with those of one pixel, less the room's light, apart from any that are dark
// or bright enough to be a shadow or a glint.
pub fn Stack.read_samples(self, x: Size, y: Size, edit samples: List<Sample>) {
  require x < @width and y < @height
  claim every sample in samples {
    if sample.is_clearly_lit {
      is_clearly_lit_from(@photos, @room, @thresholds, x, y, sample.light)
    }
  }

  claim identical(samples, usable_samples(@photos, @room, @thresholds, x, y))
  claim @has_repeats or has_each_lamp_once(samples)

  room = @room.map(picture => Reading.at(picture.pixels, picture.layout, x, y))
  samples.clear()
  for index, photo in @photos {
    invariant identical(samples, usable_samples(@photos[..index], @room, @thresholds, x, y))

    // Reading goes by levels where it can, and the spec goes by light. These show that they agree.
    proof if @room is some(picture) { room_invents_nothing(photo, picture, @thresholds, x, y) }
    proof if u8.of(Int(@thresholds.shadow) + 4) is some(faintest) {
      srgb.levels_round_to_themselves(faintest)
    }

    seen = Reading.at(photo.pixels, photo.layout, x, y)
    color = seen.usable_light(room, @thresholds) else continue
    prove identical(light_left(photo, @room, x, y), some(color))

    light = @lights[index]
    equation = equation_for(light.unit, color, @thresholds.tolerance)
    is_clearly_lit = seen.is_clearly_lit(room, color, @thresholds.shadow)
    samples.push(Sample { light: light.on_grid, color, equation, is_clearly_lit })
  }
}
