// The terms that the claims of span_reads.stet and span_writes.stet use. None of this is compiled.

part of freebits

// The byte that a read would give. It's none if its line is damaged, or isn't in the memory.
internal spec fn Memory.byte_at(self, at: Int) -> u8? {
  if not (0 <= at < line_size * @lines.size) { return none }
  limbs.to_bytes(try contents_of(@slot(at / line_size), at / line_size))[at % line_size]
}

// Whether this is `before` after a read of each line that the span touches, and of no other.
internal spec fn Memory.has_read(self, span: Span, before: Memory) -> Bool {
  @lines.size == before.lines.size
    and @repaired_bits == before.repaired_bits + before.repairs(span.start(), span.end())
    and every address in 0..@lines.size {
      @slot(address)
        == if span.start() <= address < span.end() {
          after_read(before.slot(address), address)
        } else {
          before.slot(address)
        }
    }
}

// Whether this is `before` after a read of one line, and nothing else.
internal spec fn Memory.has_only_read(self, address: Size, before: Memory) -> Bool {
  address < @lines.size
    and @changes_only(address, before)
    and @slot(address) == after_read(before.slot(address), address)
    and @repaired_bits == before.repaired_bits + repairs_in(before.slot(address), address)
    and identical(@side_table, before.side_table)
}

internal spec fn Memory.has_damage(self, start: Int, end: Int) -> Bool {
  any address in start..end { @is_unreadable(address) }
}

internal spec fn Memory.is_first_damaged(self, span: Span, address: Int) -> Bool {
  span.start() <= address < span.end()
    and @is_unreadable(address)
    and not @has_damage(span.start(), address)
}

// The byte that should be at `at` once `bytes` are written at `offset`.
internal spec fn Memory.byte_after(self, offset: Int, bytes: [u8], at: Int) -> u8? {
  if offset <= at < offset + bytes.size { bytes[at - offset] } else { @byte_at(at) }
}

// The same, for a whole line. It means nothing if it would keep a byte of a damaged one.
internal spec fn Memory.line_after(self, offset: Int, bytes: [u8], address: Int) -> Limbs {
  opaque

  limbs.from_bytes(
    range_list(0, line_size).map(i => @byte_after(offset, bytes, line_size * address + i) else 0)
  )
}

internal spec fn Memory.placements_after(self, span: Span, bytes: [u8]) -> [Placement] {
  range_list(span.start(), span.end())
    .map(address => placement_for(@line_after(span.offset, bytes, address), address))
}

spec fn Draft.limbs_at(self, address: Int) -> Limbs {
  if @span.start() <= address < @span.end() { limbs.from_bytes(@line(address)) } else { [0; 8] }
}

// Whether a write of the span would have to keep some bytes of this line, and can't read them.
internal spec fn Memory.is_kept_damage(self, span: Span, address: Int) -> Bool {
  span.start() <= address < span.end() and not span.covers(address) and @is_unreadable(address)
}

// Whether there's such a line before `end`.
internal spec fn Memory.keeps_damage(self, span: Span, end: Int) -> Bool {
  any address in 0..end { @is_kept_damage(span, address) }
}

internal spec fn Memory.is_first_kept_damage(self, span: Span, address: Int) -> Bool {
  @is_kept_damage(span, address) and not @keeps_damage(span, address)
}

// The number of bits that reads of the partly covered lines would repair.
internal spec fn Memory.kept_repairs(self, span: Span) -> Int {
  range_list(span.start(), span.end()).sum(address => @kept_repairs_at(span, address))
}

spec fn Memory.kept_repairs_at(self, span: Span, address: Int) -> Int {
  if 0 <= address < @lines.size and not span.covers(address) { @repairs_at(address) } else { 0 }
}

// Suppose that the lines from `start` on are to be kept in these ways. This is how many of the
// first `count` give up a place in the side table.
spec fn Memory.given_up(self, start: Int, placements: [Placement], count: Int) -> Int {
  range_list(0, count).count(i => placements.get(i) != :diverted and @side_table.holds(start + i))
}

// And this is how many of them need a place that they don't have.
spec fn Memory.taken(self, start: Int, placements: [Placement], count: Int) -> Int {
  range_list(0, count).count(i => @needs_place(start, placements, i))
}

spec fn Memory.needs_place(self, start: Int, placements: [Placement], i: Int) -> Bool {
  placements.get(i) == :diverted and not @side_table.holds(start + i)
}

spec fn Memory.spare_places(self, start: Int, placements: [Placement]) -> Int {
  @side_capacity - @places_used() + @given_up(start, placements, placements.size)
}

internal spec fn Memory.places_after(self, start: Int, placements: [Placement]) -> Int {
  @places_used()
    - @given_up(start, placements, placements.size)
    + @taken(start, placements, placements.size)
}

// Whether this line needs a place, and the lines before it take just as many as there are.
internal spec fn Memory.is_first_left_out(
  self,
  start: Int,
  placements: [Placement],
  address: Int,
) -> Bool {
  @needs_place(start, placements, address - start)
    and @taken(start, placements, address - start) == @spare_places(start, placements)
}

// What an erase writes, in effect.
internal spec fn zero_run(length: Size) -> [u8] { range_list(0, length).map(_ => u8(0)) }

// Whether this is what erasing the span leaves of the line at this address.
spec fn Memory.leaves(self, span: Span, address: Size, remnant: Remnant) -> Bool {
  remnant.address == address
    and limbs.from_bytes(remnant.bytes) == @line_after(span.offset, zero_run(span.length), address)
    and remnant.placement == placement_for(limbs.from_bytes(remnant.bytes), address)
    and remnant.repairs == @kept_repairs_at(span, address)
}

// How many of the lines from `start` up to `end` have a place in the side table.
spec fn Memory.places_held(self, start: Int, end: Int) -> Int {
  range_list(0, end - start).count(i => @side_table.holds(start + i))
}
