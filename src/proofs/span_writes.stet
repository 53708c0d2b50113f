part of freebits

proof fn line_has_these_bytes(memory: Memory, offset: Int, bytes: [u8], address: Int, line: [u8]) {
  require line.size == line_size
  require every i in 0..line_size {
    memory.byte_after(offset, bytes, line_size * address + i) == line[i]
  }

  claim memory.line_after(offset, bytes, address) == limbs.from_bytes(line)

  prove range_list(0, line_size)
      .map(i => memory.byte_after(offset, bytes, line_size * address + i) else 0)
    == line
}

proof fn covered_line_is_replaced(memory: Memory, offset: Int, bytes: [u8], address: Int) {
  spec at = line_size * address - offset

  require 0 <= at <= bytes.size - line_size

  claim memory.line_after(offset, bytes, address) == limbs.from_bytes(bytes[at..at + line_size])

  line_has_these_bytes(memory, offset, bytes, address, bytes[at..at + line_size])
}

// Every line between the first and the last is wholly covered.
proof fn only_the_ends_are_kept(memory: Memory, span: Span) {
  require span.start() < span.end()

  spec start = span.start()
  spec last = span.end() - 1
  claim memory.kept_repairs(span)
    == memory.kept_repairs_at(span, start)
      + if last == start { 0 } else { memory.kept_repairs_at(span, last) }

  if start < last {
    prove range_list(start + 1, last).sum(address => memory.kept_repairs_at(span, address)) == 0
  }
}

proof fn lines_between_are_replaced(memory: Memory, draft: Draft) {
  spec span = draft.span
  spec bytes = new_bytes(span, draft.bytes)
  claim every address in span.start() + 1..span.end() - 1 {
    draft.limbs_at(address) == memory.line_after(span.offset, bytes, address)
  } by {
    if draft.bytes is some(given) {
      covered_line_is_replaced(memory, span.offset, given, address)
    } else {
      covered_line_is_zeros(memory, span, address)
    }
  }
}

proof fn draft_is_planned(memory: Memory, draft: Draft) {
  require memory.is_drafted(draft), draft.has_right_placements()

  claim draft.planned() == memory.placements_after(draft.span, new_bytes(draft.span, draft.bytes))
}

proof fn plan_has_three_parts(draft: Draft) {
  spec planned = draft.planned()
  spec size = draft.span.end() - draft.span.start()
  claim planned.size == size
  claim planned[0] == draft.first.placement and planned[size - 1] == draft.last.placement
  claim every i in 1..size - 1 {
    planned[i] == if draft.bytes is none { :protected } else { draft.between[i - 1] }
  }

  claim every i, placement in draft.between { planned[i + 1] == placement }
}

proof fn plan_is_counted(draft: Draft) {
  spec planned = draft.planned()
  spec size = draft.span.end() - draft.span.start()
  spec raw = planned.count(placement => placement is :raw)
  spec diverted = planned.count(placement => placement is :diverted)
  claim planned.count(placement => placement is :protected) == size - raw - diverted
  claim raw
    == Int(draft.first.placement is :raw)
      + draft.between.count(placement => placement is :raw)
      + Int(size > 1 and draft.last.placement is :raw)
  claim diverted
    == Int(draft.first.placement is :diverted)
      + draft.between.count(placement => placement is :diverted)
      + Int(size > 1 and draft.last.placement is :diverted)

  plan_has_three_parts(draft)
  placements_add_up(planned)
  if size > 1 {
    spec middle = planned[1..size - 1]

    // Each count is then the sum of three.
    prove planned == [draft.first.placement] + middle + [draft.last.placement]
    if draft.bytes is none {
      // An erase's lines between the ends are all protected, so they add to neither count.
      prove middle.count(placement => placement is :raw) == 0
      prove middle.count(placement => placement is :diverted) == 0
    } else {
      prove middle == draft.between
    }
  }
}

proof fn placements_add_up(planned: [Placement]) {
  claim planned.count(placement => placement is :protected)
      + planned.count(placement => placement is :raw)
      + planned.count(placement => placement is :diverted)
    == planned.size
}

// Only lines that won't be diverted give up places, so that doesn't change which ones need one.
proof fn needs_are_the_same(before: Memory, after: Memory, draft: Draft) {
  require draft.span.end() <= after.lines.size, after.has_given_up(draft, draft.span.end(), before)

  spec start = draft.span.start()
  spec planned = draft.planned()
  claim after.taken(start, planned, planned.size) == before.taken(start, planned, planned.size)

  count_same(
    range_list(0, planned.size),
    i => after.needs_place(start, planned, i),
    i => before.needs_place(start, planned, i),
  )
}

proof fn taken_only_grows(memory: Memory, start: Int, placements: [Placement], count: Int) {
  require 0 <= count <= placements.size

  claim memory.taken(start, placements, count) <= memory.taken(start, placements, placements.size)
}

// A read of a line that a span's write has stored finds the bytes that it should.
internal proof fn written_byte_is_found(memory: Memory, offset: Int, bytes: [u8], at: Size) {
  spec address = at / line_size
  spec line = memory.line_after(offset, bytes, address)
  spec slot = slot_for(line, address)
  claim contents_of(slot, address) == line and after_read(slot, address) == slot
  claim if memory.byte_after(offset, bytes, at) is some(byte) {
    limbs.to_bytes(line)[at % line_size] == byte
  }

  written_line_is_found(line, address)
  limbs.bytes_round_trip(
    range_list(0, line_size)
      .map(i => memory.byte_after(offset, bytes, line_size * address + i) else 0)
  )
}

internal proof fn covered_line_is_zeros(memory: Memory, span: Span, address: Size) {
  require span.covers(address)

  claim memory.line_after(span.offset, zero_run(span.length), address) == [0; 8]
  claim placement_for([0; 8], address) is :protected

  line_has_these_bytes(memory, span.offset, zero_run(span.length), address, [u8(0); line_size])
}
