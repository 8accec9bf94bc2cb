fn bitmap_of(positions: [Position]) -> Bitmap {
  var bitmap = Bitmap.new()
  for position in positions { bitmap.set(position, true) }
  bitmap
}

test "each position has a bit of its own" {
  var bitmap = Bitmap.new()
  for position in 0..100 {
    expect not bitmap.has(position)
    bitmap.set(position, true)
    expect bitmap.has(position) and bitmap.count() == position + 1
  }

  for position in 0..100 {
    bitmap.set(position, false)
    expect not bitmap.has(position) and bitmap.count() == 99 - position
  }
}

test "a union counts a shared position once" (left: List<Position>, right: List<Position>) {
  expect bitmap_of(left).union(bitmap_of(right)).count() == Set.of(left + right).size
}

test "a complement has just the other positions" (positions: List<Position>) {
  others = List.filled_by(100, n => Position(n)).filter(position => not positions.has(position))
  expect bitmap_of(positions).complement() == bitmap_of(others)
}
