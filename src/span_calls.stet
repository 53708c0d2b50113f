// The calls that take any span of bytes, and not just a whole line.

part of freebits

// Returns the bytes of a span. Every line that it touches is read, and so repaired or marked, even
// beyond a damaged one. The failure names the first that's damaged.
pub simd fn Memory.read_span(edit self, offset: Size, length: Size) -> List<u8> fails Damaged {
  require offset + length <= line_size * @line_count()

  span = Span { offset, length }
  var bytes = List<u8>(), first_damaged: Size? = none
  bytes.reserve(length)
  for address in span.start()..span.end() {
    line = @read(address) catch _ {
      if first_damaged is none { first_damaged = address }
      continue
    }

    (from, to) = span.part_of(address)
    bytes.extend(line[from..to])
  }

  if first_damaged is some(address) { fail Damaged { address } }
  bytes
}

// Counts the lines that a span touches, by how they're stored.
pub fn Memory.span_coverage(self, offset: Size, length: Size) -> Coverage {
  require offset + length <= line_size * @line_count()

  span = Span { offset, length }
  @lines_coverage(span.start(), span.end())
}
