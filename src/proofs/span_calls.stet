part of freebits

proof fn line_has_these_bytes(memory: Memory, offset: Int, bytes: [u8], address: Int, line: [u8]) {
  require line.size == line_size
  require every i in 0..line_size {
    memory.byte_after(offset, bytes, line_size * address + i) == line[i]
  }

  claim memory.line_after(offset, bytes, address) == limbs.from_bytes(line)

  prove range_list(0, line_size)
      .map(i => memory.byte_after(offset, bytes, line_size * address + i) else 0)
    == line
}

proof fn covered_line_is_replaced(memory: Memory, offset: Int, bytes: [u8], address: Int) {
  spec at = line_size * address - offset

  require 0 <= at <= bytes.size - line_size

  claim memory.line_after(offset, bytes, address) == limbs.from_bytes(bytes[at..at + line_size])

  line_has_these_bytes(memory, offset, bytes, address, bytes[at..at + line_size])
}

// Every line between the first and the last is wholly covered.
proof fn only_the_ends_are_kept(memory: Memory, span: Span) {
  require span.start() < span.end()

  spec start = span.start()
  spec last = span.end() - 1
  claim memory.kept_repairs(span)
    == memory.kept_repairs_at(span, start)
      + if last == start { 0 } else { memory.kept_repairs_at(span, last) }

  if start < last {
    prove range_list(start + 1, last).sum(address => memory.kept_repairs_at(span, address)) == 0
  }
}

proof fn taken_only_grows(memory: Memory, start: Int, placements: [Placement], count: Int) {
  require 0 <= count <= placements.size

  claim memory.taken(start, placements, count) <= memory.taken(start, placements, placements.size)
}

// A read of a line that a span's write has stored finds the bytes that it should.
internal proof fn written_byte_is_found(memory: Memory, offset: Int, bytes: [u8], at: Size) {
  spec address = at / line_size
  spec line = memory.line_after(offset, bytes, address)
  spec slot = slot_for(line, address)
  claim contents_of(slot, address) == line and after_read(slot, address) == slot
  claim if memory.byte_after(offset, bytes, at) is some(byte) {
    limbs.to_bytes(line)[at % line_size] == byte
  }

  written_line_is_found(line, address)
  limbs.bytes_round_trip(
    range_list(0, line_size)
      .map(i => memory.byte_after(offset, bytes, line_size * address + i) else 0)
  )
}
