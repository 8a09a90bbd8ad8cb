import ./studio { arc, lamp_at }

test "an arc is found, wherever the lamps beside it are in the stack" {
  along = arc(20).map(lamp => lamp.on_grid())
  beside = List.filled_by(each(0..4), i => lamp_at(1.0 + 1.4 * F64(i), 40.0).on_grid())
  place = each(0, 1, 10, 20)
  found = Plane.among(along[..place] + beside + along[place..])
  expect found.lights == Set.of(along)
}
