test "a position is in the ranges that a plain search finds" (drawn: List<(u8, u8?)>) {
  all = drawn.map(((start, size)) => {
    Positions { first: Int(start) + 1, last: size.map(more => Int(start) + 1 + more / 8) }
  })

  ranges = Ranges.new(all)
  for position in List.filled_by(300, at => at + 1) + [Int.max_value()] {
    expected = List<Size>.filled_by(all.size, at => at).filter(at => all[at].has(position))
    expect ranges.having(position) == expected
  }
}
