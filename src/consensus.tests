test "with up to ten samples, every trio is tried" {
  count = each(3..=10)
  tried = Set.of(List.filled_by(trios_among(count), index => trio_at(index, count)))
  for a in 0..count {
    for b in a + 1..count {
      for c in b + 1..count { expect tried.has((a, b, c)) }
    }
  }
}
