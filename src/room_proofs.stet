// Proves what a room picture can and can't do to a pixel's samples.

import ./photo { Photo, RoomPicture, Thresholds }
import ./sample_spec { is_usable, levels_over, light_at, light_left, sample_at, usable_samples }
import ./srgb

// Whether noise of two levels in each picture could explain all that a photograph adds to the room.
pub spec fn may_be_unlit(photo: Photo, room: RoomPicture, x: Int, y: Int) -> Bool {
  levels_over(photo, room, x, y) is some((red, green, blue)) and max(red, max(green, blue)) <= 2 + 2
}

// Whether the room picture has no light at a pixel. Its padding and any fourth byte don't count.
pub spec fn is_black_at(room: RoomPicture, x: Int, y: Int) -> Bool {
  at = room.layout.offset_of(x, y)
  0 <= at <= room.pixels.size - 3
    and room.pixels[at] == 0
    and room.pixels[at + 1] == 0
    and room.pixels[at + 2] == 0
}

pub proof fn black_takes_nothing(
  photos: [Photo],
  room: RoomPicture,
  thresholds: Thresholds,
  x: Int,
  y: Int,
) {
  require is_black_at(room, x, y)
  claim identical(
    usable_samples(photos, room, thresholds, x, y),
    usable_samples(photos, none, thresholds, x, y),
  )

  prove every photo in photos {
    identical(sample_at(photo, room, thresholds, x, y), sample_at(photo, none, thresholds, x, y))
  } by {
    srgb.levels_round_to_themselves(thresholds.shadow)
    black_leaves_all_light(photo, room, x, y)
    prove is_usable(photo, room, thresholds, x, y) == is_usable(photo, none, thresholds, x, y)
    prove levels_over(photo, room, x, y) == levels_over(photo, none, x, y)
  }
}

proof fn black_leaves_all_light(photo: Photo, room: RoomPicture, x: Int, y: Int) {
  require is_black_at(room, x, y)
  claim identical(light_left(photo, room, x, y), light_left(photo, none, x, y))

  seen = light_at(photo.pixels, photo.layout, x, y) else return
  prove identical(seen.red - 0.0, seen.red)
  prove identical(seen.green - 0.0, seen.green)
  prove identical(seen.blue - 0.0, seen.blue)
}

// However bright the room is, it can't make a sample out of a shadow or a glint, or out of its own
// light, and it never leaves less than no light.
pub proof fn room_invents_nothing(
  photo: Photo,
  room: RoomPicture,
  thresholds: Thresholds,
  x: Int,
  y: Int,
) {
  claim if is_usable(photo, room, thresholds, x, y) { is_usable(photo, none, thresholds, x, y) }
  claim if is_usable(photo, room, thresholds, x, y) {
    light_at(photo.pixels, photo.layout, x, y) is some(seen)
      and light_at(room.pixels, room.layout, x, y) is some(stray)
      and (seen.red > stray.red or seen.green > stray.green or seen.blue > stray.blue)
  }

  claim if light_left(photo, room, x, y) is some(left) {
    left.red >= 0.0 and left.green >= 0.0 and left.blue >= 0.0
  }

  srgb.levels_round_to_themselves(thresholds.shadow)
  prove not srgb.rounds_above(srgb.decode(0), thresholds.shadow)
  prove if light_left(photo, room, x, y) is some(left)
      and light_at(photo.pixels, photo.layout, x, y) is some(seen) {
    left.red <= seen.red and left.green <= seen.green and left.blue <= seen.blue
  }
}
