// The calls that take any span of bytes, and not just a whole line.

part of freebits

// Counts the lines that a span touches, by how they're stored.
pub fn Memory.span_coverage(self, offset: Size, length: Size) -> Coverage {
  require offset + length <= line_size * @line_count()

  span = Span { offset, length }
  @lines_coverage(span.start(), span.end())
}
