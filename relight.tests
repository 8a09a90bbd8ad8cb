// The tests of the library's calls are in test/. This helper needs a Surface's private fields.

pub fn surface_of(width: Size, height: Size, facet_at: fn(Int, Int) -> fitting.Facet?) -> Surface {
  rows = List.filled_by(height, y => Row.of(List.filled_by(width, x => facet_at(x, y))))
  Surface { rows, width, unknown_count: rows.sum(row => row.unknown_count()) }
}
