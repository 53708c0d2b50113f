// The terms that the claims about spans use. None of this is compiled.

part of freebits

// Reading

// The byte that a read would give. It's none if its line is damaged, or isn't in the memory.
internal spec fn Memory.byte_at(self, at: Int) -> u8? {
  if not (0 <= at < line_size * @lines.size) { return none }
  limbs.to_bytes(try contents_of(@slot(at / line_size), at / line_size))[at % line_size]
}

// Whether this is `before` after a read of each line that the span touches, and of no other.
internal spec fn Memory.has_read(self, span: Span, before: Memory) -> Bool {
  @lines.size == before.lines.size
    and @repaired_bits == before.repaired_bits + before.repairs(span.start(), span.end())
    and every address in 0..@lines.size {
      @slot(address)
        == if span.start() <= address < span.end() {
          after_read(before.slot(address), address)
        } else {
          before.slot(address)
        }
    }
}

internal spec fn Memory.has_damage(self, start: Int, end: Int) -> Bool {
  any address in start..end { @is_unreadable(address) }
}

internal spec fn Memory.is_first_damaged(self, span: Span, address: Int) -> Bool {
  span.start() <= address < span.end()
    and @is_unreadable(address)
    and not @has_damage(span.start(), address)
}

// What a write or an erase stores

// Whether this is `before` after a write of these bytes that succeeded, and returned `placed`.
internal spec fn Memory.has_written(
  self,
  span: Span,
  bytes: [u8],
  placed: Placements,
  before: Memory,
) -> Bool {
  planned = before.placements_after(span, bytes)
  @lines.size == before.lines.size
    and placed.counts(planned)
    and @repaired_bits == before.repaired_bits + before.kept_repairs(span)
    and @places_used() == before.places_after(span.start(), planned)
    and every address in 0..@lines.size {
      @slot(address)
        == if span.start() <= address < span.end() {
          slot_for(before.line_after(span.offset, bytes, address), address)
        } else {
          before.slot(address)
        }
    }
}

internal spec fn Placements.counts(self, planned: [Placement]) -> Bool {
  @protected == planned.count(placement => placement is :protected)
    and @raw == planned.count(placement => placement is :raw)
    and @diverted == planned.count(placement => placement is :diverted)
}

// What an erase writes, in effect.
internal spec fn zero_run(length: Size) -> [u8] { range_list(0, length).map(_ => u8(0)) }

// The byte that should be at `at` once `bytes` are written at `offset`.
internal spec fn Memory.byte_after(self, offset: Int, bytes: [u8], at: Int) -> u8? {
  if offset <= at < offset + bytes.size { bytes[at - offset] } else { @byte_at(at) }
}

// The same, for a whole line. It means nothing if it would keep a byte of a damaged one.
internal spec fn Memory.line_after(self, offset: Int, bytes: [u8], address: Int) -> Limbs {
  opaque

  limbs.from_bytes(
    range_list(0, line_size).map(i => @byte_after(offset, bytes, line_size * address + i) else 0)
  )
}

internal spec fn Memory.placements_after(self, span: Span, bytes: [u8]) -> [Placement] {
  range_list(span.start(), span.end())
    .map(address => placement_for(@line_after(span.offset, bytes, address), address))
}

// The number of bits that reads of the partly covered lines would repair.
internal spec fn Memory.kept_repairs(self, span: Span) -> Int {
  range_list(span.start(), span.end()).sum(address => @kept_repairs_at(span, address))
}

spec fn Memory.kept_repairs_at(self, span: Span, address: Int) -> Int {
  if 0 <= address < @lines.size and not span.covers(address) { @repairs_at(address) } else { 0 }
}

// When it fails with Damaged

// Whether this is `before` after a read of the first line that refuses the span, and nothing else.
internal spec fn Memory.has_marked(self, span: Span, address: Size, before: Memory) -> Bool {
  before.is_first_kept_damage(span, address) and @has_only_read(address, before)
}

// Whether this is `before` after a read of one line, and nothing else.
internal spec fn Memory.has_only_read(self, address: Size, before: Memory) -> Bool {
  address < @lines.size
    and @changes_only(address, before)
    and @slot(address) == after_read(before.slot(address), address)
    and @repaired_bits == before.repaired_bits + repairs_in(before.slot(address), address)
    and identical(@side_table, before.side_table)
}

// Whether a write of the span would have to keep some bytes of this line, and can't read them.
internal spec fn Memory.is_kept_damage(self, span: Span, address: Int) -> Bool {
  span.start() <= address < span.end() and not span.covers(address) and @is_unreadable(address)
}

// Whether there's such a line before `end`.
internal spec fn Memory.keeps_damage(self, span: Span, end: Int) -> Bool {
  any address in 0..end { @is_kept_damage(span, address) }
}

internal spec fn Memory.is_first_kept_damage(self, span: Span, address: Int) -> Bool {
  @is_kept_damage(span, address) and not @keeps_damage(span, address)
}

// When it fails with Unprotected

// The lowest line that a write of these bytes would leave raw or diverted.
internal spec fn Memory.first_unprotected(self, span: Span, bytes: [u8]) -> Int? {
  first_unprotected_of(span.start(), @placements_after(span, bytes))
}

spec fn first_unprotected_of(start: Int, planned: [Placement]) -> Int? {
  start + try planned.find_where(placement => placement is not :protected)
}

// When it fails with SideTableFull

// Whether the side table would be over its capacity once the whole write is done.
internal spec fn Memory.overfills(self, span: Span, bytes: [u8]) -> Bool {
  @places_after(span.start(), @placements_after(span, bytes)) > @side_capacity
}

// Whether this is still `before`, and the failure names the first line that gets no place.
internal spec fn Memory.has_left_out(
  self,
  span: Span,
  bytes: [u8],
  full: SideTableFull,
  before: Memory,
) -> Bool {
  identical(self, before)
    and before.is_first_left_out(span.start(), before.placements_after(span, bytes), full.address)
    and full.capacity == before.side_capacity
}

// Suppose that the lines from `start` on are to be kept in these ways. This is how many of the
// first `count` give up a place in the side table.
spec fn Memory.given_up(self, start: Int, placements: [Placement], count: Int) -> Int {
  range_list(0, count).count(i => placements.get(i) != :diverted and @side_table.holds(start + i))
}

// And this is how many of them need a place that they don't have.
spec fn Memory.taken(self, start: Int, placements: [Placement], count: Int) -> Int {
  range_list(0, count).count(i => @needs_place(start, placements, i))
}

spec fn Memory.needs_place(self, start: Int, placements: [Placement], i: Int) -> Bool {
  placements.get(i) == :diverted and not @side_table.holds(start + i)
}

spec fn Memory.spare_places(self, start: Int, placements: [Placement]) -> Int {
  @side_capacity - @places_used() + @given_up(start, placements, placements.size)
}

internal spec fn Memory.places_after(self, start: Int, placements: [Placement]) -> Int {
  @places_used()
    - @given_up(start, placements, placements.size)
    + @taken(start, placements, placements.size)
}

// Whether this line needs a place, and the lines before it take just as many as there are.
internal spec fn Memory.is_first_left_out(
  self,
  start: Int,
  placements: [Placement],
  address: Int,
) -> Bool {
  @needs_place(start, placements, address - start)
    and @taken(start, placements, address - start) == @spare_places(start, placements)
}

// Drafts

// The bytes that a draft gives its span.
spec fn new_bytes(span: Span, bytes: [u8]?) -> [u8] { bytes else zero_run(span.length) }

// Whether a draft has the lines that its span should be given here.
spec fn Memory.is_drafted(self, draft: Draft) -> Bool {
  span = draft.span
  draft.repairs == @kept_repairs(span) and every address in span.start()..span.end() {
    draft.limbs_at(address) == @line_after(span.offset, new_bytes(span, draft.bytes), address)
  }
}

spec fn Draft.limbs_at(self, address: Int) -> Limbs {
  if @span.start() <= address < @span.end() and @line(address) is some(bytes) {
    limbs.from_bytes(bytes)
  } else {
    [0; 8]
  }
}

spec fn Draft.planned(self) -> [Placement] {
  range_list(@span.start(), @span.end()).map(address => @placement_at(address))
}

spec fn Draft.placement_at(self, address: Int) -> Placement {
  if @span.start() <= address < @span.end() { @placement(address) } else { :protected }
}

// Whether it says of each line what a whole-line write would do with it.
spec fn Draft.has_right_placements(self) -> Bool {
  every address in @span.start()..@span.end() {
    @placement_at(address) == placement_for(@limbs_at(address), address)
  }
}

// Whether the side table is `before`'s, less the draft's lines up to `end` that won't be diverted.
spec fn Memory.has_given_up(self, draft: Draft, end: Int, before: Memory) -> Bool {
  every address in 0..@lines.size {
    @side_table.get(address)
      == if draft.span.start() <= address < end and draft.placement_at(address) is not :diverted {
        none
      } else {
        before.side_table.get(address)
      }
  }
}

// Whether the draft's lines up to `end` are stored, and all others are as in `before`.
spec fn Memory.has_stored(self, draft: Draft, end: Int, before: Memory) -> Bool {
  @lines.size == before.lines.size and every address in 0..@lines.size {
    @slot(address)
      == if draft.span.start() <= address < end {
        slot_for(draft.limbs_at(address), address)
      } else {
        before.slot(address)
      }
  }
}
