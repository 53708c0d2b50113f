type Small = Size where it < 300

test "a span touches just the lines that hold one of its bytes" (offset: Small, length: Small) {
  span = Span { offset, length }
  for address in 0..12 {
    holds_a_byte = List.filled_by(length, i => offset + i).any(at => at / 64 == address)
    expect (span.start() <= address < span.end()) == holds_a_byte
  }
}
