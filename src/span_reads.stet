// Reading any span of bytes, and reporting on the lines that it touches.

part of freebits

// Returns the bytes of a span. Every line that it touches is read, and so repaired or marked, even
// beyond a damaged one. The failure names the first that's damaged.
pub fn Memory.read_span(edit self, offset: Size, length: Size) -> List<u8> fails Damaged {
  require offset + length <= line_size * @line_count()

  spec span = Span { offset, length }
  claim never panics except [count_is_full]
  claim @has_read(span, old self)
  claim fails == (old self).has_damage(span.start(), span.end())
  claim if fails Damaged { address } { (old self).is_first_damaged(span, address) }
  claim if succeeds {
    result.size == length and every i in 0..length { (old self).byte_at(offset + i) == result[i] }
  }

  var bytes = List.filled(length, u8(0))
  @read_span_into(offset, edit bytes)
  bytes
}

// The same, into bytes that the caller already has. For a long span, new memory can cost several
// times as much as the reading. After a failure, only the parts from readable lines are filled in.
pub simd fn Memory.read_span_into(edit self, offset: Size, edit bytes: [u8]) fails Damaged {
  require offset + bytes.size <= line_size * @line_count()

  spec asked = Span { offset, length: bytes.size }
  claim never panics except [count_is_full]
  claim @has_read(asked, old self)
  claim fails == (old self).has_damage(asked.start(), asked.end())
  claim if fails Damaged { address } { (old self).is_first_damaged(asked, address) }
  claim every i in 0..bytes.size {
    bytes[i] == ((old self).byte_at(offset + i) else (old bytes)[i])
  }

  span = Span { offset, length: bytes.size }
  var first_damaged: Size? = none
  for address in span.start()..span.end() {
    invariant @repaired_bits == old @repaired_bits + (old self).repairs(span.start(), address)
    invariant every other in 0..@line_count() {
      @slot(other)
        == if span.start() <= other < address {
          after_read((old self).slot(other), other)
        } else {
          (old self).slot(other)
        }
    }

    invariant if first_damaged is some(first) {
      (old self).is_first_damaged(span, first)
    } else {
      not (old self).has_damage(span.start(), address)
    }

    invariant every i in 0..bytes.size {
      bytes[i]
        == if offset + i < line_size * address {
          (old self).byte_at(offset + i) else (old bytes)[i]
        } else {
          (old bytes)[i]
        }
    }

    line = @read(address) catch _ {
      if first_damaged is none { first_damaged = address }
      continue
    }

    at = line_size * address - offset
    if span.covers(address) {
      // A copy of a fixed size is a single instruction.
      bytes[at..at + line_size].copy_from(line)
    } else {
      (from, to) = span.part_of(address)
      bytes[at + from..at + to].copy_from(line[from..to])
    }
  }

  if first_damaged is some(address) { fail Damaged { address } }
}

// Counts the lines that a span touches, by how they're stored.
pub fn Memory.span_coverage(self, offset: Size, length: Size) -> Coverage {
  require offset + length <= line_size * @line_count()

  spec asked = Span { offset, length }
  claim never panics
  claim result.line_count() == asked.end() - asked.start()
  claim every finding: Finding {
    reported(result, finding) == @count(finding, asked.start(), asked.end())
  }

  span = Span { offset, length }
  @lines_coverage(span.start(), span.end())
}
