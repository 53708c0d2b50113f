part of freebits

proof fn line_has_these_bytes(memory: Memory, offset: Int, bytes: [u8], address: Int, line: [u8]) {
  require line.size == line_size
  require every i in 0..line_size {
    memory.byte_after(offset, bytes, line_size * address + i) == line[i]
  }

  claim memory.line_after(offset, bytes, address) == limbs.from_bytes(line)

  prove range_list(0, line_size)
      .map(i => memory.byte_after(offset, bytes, line_size * address + i) else 0)
    == line
}

proof fn covered_line_is_replaced(memory: Memory, offset: Int, bytes: [u8], address: Int) {
  spec at = line_size * address - offset

  require 0 <= at <= bytes.size - line_size

  claim memory.line_after(offset, bytes, address) == limbs.from_bytes(bytes[at..at + line_size])

  line_has_these_bytes(memory, offset, bytes, address, bytes[at..at + line_size])
}

// Every line between the first and the last is wholly covered.
proof fn only_the_ends_are_kept(memory: Memory, span: Span) {
  require span.start() < span.end()

  spec start = span.start()
  spec last = span.end() - 1
  claim memory.kept_repairs(span)
    == memory.kept_repairs_at(span, start)
      + if last == start { 0 } else { memory.kept_repairs_at(span, last) }

  if start < last {
    prove range_list(start + 1, last).sum(address => memory.kept_repairs_at(span, address)) == 0
  }
}

proof fn taken_only_grows(memory: Memory, start: Int, placements: [Placement], count: Int) {
  require 0 <= count <= placements.size

  claim memory.taken(start, placements, count) <= memory.taken(start, placements, placements.size)
}

// A read of a line that a span's write has stored finds the bytes that it should.
internal proof fn written_byte_is_found(memory: Memory, offset: Int, bytes: [u8], at: Size) {
  spec address = at / line_size
  spec line = memory.line_after(offset, bytes, address)
  spec slot = slot_for(line, address)
  claim contents_of(slot, address) == line and after_read(slot, address) == slot
  claim if memory.byte_after(offset, bytes, at) is some(byte) {
    limbs.to_bytes(line)[at % line_size] == byte
  }

  written_line_is_found(line, address)
  limbs.bytes_round_trip(
    range_list(0, line_size)
      .map(i => memory.byte_after(offset, bytes, line_size * address + i) else 0)
  )
}

internal proof fn covered_line_is_zeros(memory: Memory, span: Span, address: Size) {
  require span.covers(address)

  claim memory.line_after(span.offset, zero_run(span.length), address) == [0; 8]
  claim placement_for([0; 8], address) is :protected

  line_has_these_bytes(memory, span.offset, zero_run(span.length), address, [u8(0); line_size])
}

// The two remnants are all that an erase has to work out, since it covers every line between them.
proof fn erasure_is_planned(memory: Memory, span: Span, first: Remnant, last: Remnant) {
  spec start = span.start()
  spec end = span.end()

  require start < end, memory.leaves(span, start, first), memory.leaves(span, end - 1, last)

  spec planned = memory.placements_after(span, zero_run(span.length))
  claim every address in start + 1..end - 1 {
    memory.line_after(span.offset, zero_run(span.length), address) == [0; 8]
  } by {
    covered_line_is_zeros(memory, span, address)
  }

  claim planned.size == end - start
  claim every i in 0..end - start { planned[i] == erased_placement(first, last, start + i) } by {
    if 0 < i < end - start - 1 { covered_line_is_zeros(memory, span, start + i) }
  }
}

// If the lines between the ends are protected, the ends decide each count.
proof fn erasure_is_counted(memory: Memory, start: Int, planned: [Placement]) {
  require planned.size > 0, every i in 1..planned.size - 1 { planned[i] is :protected }

  spec size = planned.size
  spec raw = Int(planned[0] is :raw) + Int(size > 1 and planned[size - 1] is :raw)
  spec diverted = Int(planned[0] is :diverted) + Int(size > 1 and planned[size - 1] is :diverted)
  claim planned.count(placement => placement is :raw) == raw
  claim planned.count(placement => placement is :diverted) == diverted
  claim planned.count(placement => placement is :protected) == size - raw - diverted
  claim memory.places_after(start, planned)
    == memory.places_used() - memory.places_held(start, start + size) + diverted

  // Without this step, the search is too long for a user's release.
  places_are_exchanged(memory, start, planned, size)
}

// Lines that are stored end up with one place for each that's diverted, whatever they had before.
proof fn places_are_exchanged(memory: Memory, start: Int, planned: [Placement], count: Int) {
  require 0 <= count <= planned.size

  claim memory.taken(start, planned, count) - memory.given_up(start, planned, count)
    == planned[..count].count(placement => placement is :diverted)
      - memory.places_held(start, start + count)

  if count > 0 { places_are_exchanged(memory, start, planned, count - 1) }
}
