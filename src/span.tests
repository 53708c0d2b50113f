type Small = Size where it < 300

test "a span touches just the lines that hold one of its bytes" (offset: Small, length: Small) {
  span = Span { offset, length }
  for address in 0..12 {
    holds_a_byte = List.filled_by(length, i => offset + i).any(at => at / 64 == address)
    expect (span.start() <= address < span.end()) == holds_a_byte
  }
}

test "the parts of its lines are a span's bytes, in order" (offset: Small, length: Small) {
  span = Span { offset, length }
  var offsets = List<Int>()
  for address in span.start()..span.end() {
    (from, to) = span.part_of(address)
    expect span.covers(address) == (to - from == 64)
    for i in from..to { offsets.push(64 * address + i) }
  }

  expect offsets == List.filled_by(length, i => offset + i)
}
