// The calls that take any span of bytes, and not just a whole line.

part of freebits

// How many of the lines that a write or an erase touched are now kept in each way.
pub data Placements { protected: Size = 0, raw: Size = 0, diverted: Size = 0 }

// The caller insisted on protection, and the line at this address would have been raw or diverted.
pub data Unprotected { address: Size }

Unprotected is Shown {
  fn text(self) -> Text { "line {@address} would have no room for check bits" }
}

// Returns the bytes of a span. Every line that it touches is read, and so repaired or marked, even
// beyond a damaged one. The failure names the first that's damaged.
pub fn Memory.read_span(edit self, offset: Size, length: Size) -> List<u8> fails Damaged {
  require offset + length <= line_size * @line_count()

  spec span = Span { offset, length }
  claim never panics except [count_is_full]
  claim @has_read(span, old self)
  claim fails == (old self).has_damage(span.start(), span.end())
  claim if fails Damaged { address } { (old self).is_first_damaged(span, address) }
  claim if succeeds {
    result.size == length and every i in 0..length { (old self).byte_at(offset + i) == result[i] }
  }

  var bytes = List.filled(length, u8(0))
  @read_span_into(offset, edit bytes)
  bytes
}

// The same, into bytes that the caller already has. For a long span, new memory can cost several
// times as much as the reading. After a failure, only the parts from readable lines are filled in.
pub simd fn Memory.read_span_into(edit self, offset: Size, edit bytes: [u8]) fails Damaged {
  require offset + bytes.size <= line_size * @line_count()

  spec asked = Span { offset, length: bytes.size }
  claim never panics except [count_is_full]
  claim @has_read(asked, old self)
  claim fails == (old self).has_damage(asked.start(), asked.end())
  claim if fails Damaged { address } { (old self).is_first_damaged(asked, address) }
  claim every i in 0..bytes.size {
    bytes[i] == ((old self).byte_at(offset + i) else (old bytes)[i])
  }

  span = Span { offset, length: bytes.size }
  var first_damaged: Size? = none
  for address in span.start()..span.end() {
    invariant @repaired_bits == old @repaired_bits + (old self).repairs(span.start(), address)
    invariant every other in 0..@line_count() {
      @slot(other)
        == if span.start() <= other < address {
          after_read((old self).slot(other), other)
        } else {
          (old self).slot(other)
        }
    }

    invariant if first_damaged is some(first) {
      (old self).is_first_damaged(span, first)
    } else {
      not (old self).has_damage(span.start(), address)
    }

    invariant every i in 0..bytes.size {
      bytes[i]
        == if offset + i < line_size * address {
          (old self).byte_at(offset + i) else (old bytes)[i]
        } else {
          (old bytes)[i]
        }
    }

    line = @read(address) catch _ {
      if first_damaged is none { first_damaged = address }
      continue
    }

    at = line_size * address - offset
    if span.covers(address) {
      // A copy of a fixed size is a single instruction.
      bytes[at..at + line_size].copy_from(line)
    } else {
      (from, to) = span.part_of(address)
      bytes[at + from..at + to].copy_from(line[from..to])
    }
  }

  if first_damaged is some(address) { fail Damaged { address } }
}

// Counts the lines that a span touches, by how they're stored.
pub fn Memory.span_coverage(self, offset: Size, length: Size) -> Coverage {
  require offset + length <= line_size * @line_count()

  spec asked = Span { offset, length }
  claim never panics
  claim result.line_count() == asked.end() - asked.start()
  claim every finding: Finding {
    reported(result, finding) == @count(finding, asked.start(), asked.end())
  }

  span = Span { offset, length }
  @lines_coverage(span.start(), span.end())
}

// Stores bytes at an offset, and keeps all others. A line that's only partly covered has to be
// readable, and with `must_protect`, every touched line has to get check bits.
//
// If several failures apply, it's the first in the list below, for the lowest line. `Damaged`
// leaves that line as a read would. Otherwise a write that fails doesn't even repair a flip.
pub fn Memory.write_span(
  edit self,
  offset: Size,
  bytes: [u8],
  must_protect: Bool = false,
) -> ignorable Placements fails Damaged | Unprotected | SideTableFull {
  require offset + bytes.size <= line_size * @line_count()

  spec asked = Span { offset, length: bytes.size }
  spec start = asked.start()
  spec planned = (old self).placements_after(asked, bytes)
  claim never panics except [count_is_full]
  claim if fails Damaged { address } {
    @has_only_read(address, old self)
  } else if fails {
    identical(self, old self)
  }

  claim if succeeds {
    every address in 0..@line_count() {
      @slot(address)
        == if start <= address < asked.end() {
          slot_for((old self).line_after(offset, bytes, address), address)
        } else {
          (old self).slot(address)
        }
    }
  }

  claim if succeeds {
    result.protected == planned.count(placement => placement is :protected)
      and result.raw == planned.count(placement => placement is :raw)
      and result.diverted == planned.count(placement => placement is :diverted)
  }

  claim if succeeds {
    @repaired_bits == old @repaired_bits + (old self).kept_repairs(asked)
  }

  claim if succeeds { @places_used() == (old self).places_after(start, planned) }

  claim if (old self).keeps_damage(asked, asked.end()) {
    fails Damaged { address } and (old self).is_first_kept_damage(asked, address)
  } else if must_protect
      and planned.find_where(placement => placement is not :protected) is some(i) {
    fails Unprotected { address } and address == start + i
  } else if (old self).places_after(start, planned) > @side_capacity {
    fails SideTableFull { address, capacity }
      and (old self).is_first_left_out(start, planned, address)
      and capacity == @side_capacity
  } else {
    succeeds
  }

  if bytes.is_empty() { return Placements {} }

  // These steps find every cause of failure, before any new byte is stored.
  span = Span { offset, length: bytes.size }
  draft = @draft(span, bytes) catch damaged { fail @marked(damaged) }
  placements = draft.placements()
  prove placements == planned
  if must_protect and placements.find_where(placement => placement is not :protected) is some(i) {
    fail Unprotected { address: span.start() + i }
  }

  if @first_left_out(span.start(), placements.size, i => placements[i]) is some(address) {
    fail SideTableFull { address, capacity: @side_capacity }
  }

  @count_repairs(draft.repairs)
  @store_all(draft, placements)
  Placements {
    protected: placements.count(placement => placement is :protected),
    raw: placements.count(placement => placement is :raw),
    diverted: placements.count(placement => placement is :diverted),
  }
}

// The lines that a write is going to store. The first and the last may keep some of their old
// bytes, so they're put together here. The rest are only borrowed from the caller.
type Draft {
  span: Span,
  bytes: [u8],
  first: [u8; line_size],
  last: [u8; line_size],
  // The flips that were undone to get those old bytes.
  repairs: Int,
}
  claim @bytes.size == @span.length

inline fn Draft.line(self, address: Size) -> [u8] {
  require @span.start() <= address < @span.end()

  if address == @span.start() { return @first[..] }
  if address == @span.end() - 1 { return @last[..] }

  at = line_size * address - @span.offset
  @bytes[at..at + line_size]
}

fn Memory.draft(self, span: Span, bytes: [u8]) -> Draft fails Damaged {
  from bytes
  require span.length == bytes.size, span.start() < span.end() <= @lines.size

  claim fails == @keeps_damage(span, span.end())
  claim if fails Damaged { address } { @is_first_kept_damage(span, address) }
  claim if succeeds {
    result.span == span and result.repairs == @kept_repairs(span)
  }

  claim if succeeds {
    every address in span.start()..span.end() {
      result.limbs_at(address) == @line_after(span.offset, bytes, address)
    }
  }

  (first, first_repairs) = @merged(span, bytes, span.start())
  (last, last_repairs) = if span.end() - span.start() == 1 {
    (first, 0)
  } else {
    @merged(span, bytes, span.end() - 1)
  }

  proof only_the_ends_are_kept(self, span)
  prove every address in span.start() + 1..span.end() - 1 {
    limbs.from_bytes(
      bytes[line_size * address - span.offset..line_size * address - span.offset + line_size]
    ) == @line_after(span.offset, bytes, address)
  } by {
    covered_line_is_replaced(self, span.offset, bytes, address)
  }

  Draft { span, bytes, first, last, repairs: first_repairs + last_repairs }
}

// Returns a touched line's new bytes, and the number of flips that were undone to get them.
fn Memory.merged(self, span: Span, bytes: [u8], address: Size) -> ([u8; line_size], Int)
    fails Damaged {
  require span.length == bytes.size, span.start() <= address < span.end() <= @lines.size

  claim if @is_kept_damage(span, address) {
    fails Damaged { address: failed } and failed == address
  } else {
    succeeds
      and limbs.from_bytes(result.0) == @line_after(span.offset, bytes, address)
      and result.1 == @kept_repairs_at(span, address)
  }

  (kept, repairs) = if span.covers(address) { ([u64(0); 8], 0) } else { @peek(address) }
  (from, to) = span.part_of(address)
  at = line_size * address - span.offset
  var line = limbs.to_bytes(kept)
  line[from..to].copy_from(bytes[at + from..at + to])
  proof line_has_these_bytes(self, span.offset, bytes, address, line)
  (line, repairs)
}

// Returns the line that a read would, and the number of flips that it would count.
simd fn Memory.peek(self, address: Size) -> (Limbs, Int) fails Damaged {
  require address < @lines.size

  claim if contents_of(@slot(address), address) is some(line) {
    succeeds and result.0 == line and result.1 == repairs_in(@slot(address), address)
  } else {
    fails Damaged { address: failed } and failed == address
  }

  stored = @lines[address]
  salt = hamming.salt_for(address)
  if decode.intact_line(stored, salt) is some(line) { return (line, 0) }

  var flips = 0
  if hamming.repair(stored, hamming.syndrome(stored, salt)) is some(done) {
    flips = done.flips
    if packing.unpack(hamming.unseal(done.line)) is some(line) { return (line, flips) }
  }

  (@side_table.get(address) else fail Damaged { address }, flips)
}

// Reads a line that `peek` found damaged, which marks it. A caller who's told of damage can then
// rely on later flips not making the line pass for good data.
fn Memory.marked(edit self, damaged: Damaged) -> Damaged {
  require damaged.address < @lines.size

  claim result == damaged and @has_only_read(damaged.address, old self)

  _ = @read(damaged.address) catch _ {}
  damaged
}

// How each of a draft's lines would be kept, in order.
simd fn Draft.placements(self) -> List<Placement> {
  claim result.size == @span.end() - @span.start()
  claim every i, placement in result {
    placement == placement_for(@limbs_at(@span.start() + i), @span.start() + i)
  }

  simd512.enable()
  (start, end) = (@span.start(), @span.end())
  List.filled_by(end - start, i => placement_of(@line(start + i), start + i))
}

// How a write would keep these bytes at this address.
inline fn placement_of(bytes: [u8], address: Size) -> Placement {
  require bytes.size == line_size

  claim result == placement_for(limbs.from_bytes(bytes), address)

  line = limbs.from_bytes(bytes)
  salt = hamming.salt_for(address)
  if encode.protected_line(line, salt) is not none { return :protected }
  if hamming.looks_protected(checks.parities(line) ^ salt) { :diverted } else { :raw }
}

// The first line that would get no place in the side table, if `count` lines from `start` on were
// kept in these ways. A place that any of them gives up can serve another.
fn Memory.first_left_out(
  self,
  start: Size,
  count: Size,
  placement_at: pure fn(Size) -> Placement,
) -> Size? {
  require start + count <= @lines.size

  spec placements = range_list(0, count).map(i => placement_at(i))
  claim (result is none) == (@places_after(start, placements) <= @side_capacity)
  claim if result is some(address) { @is_first_left_out(start, placements, address) }

  var spare = @side_capacity - @side_table.lines.size
  for i in 0..count {
    invariant spare == @side_capacity - @places_used() + @given_up(start, placements, i)

    if placement_at(i) is not :diverted and @side_table.has(start + i) { spare += 1 }
  }

  for i in 0..count {
    invariant 0 <= spare == @spare_places(start, placements) - @taken(start, placements, i)

    proof taken_only_grows(self, start, placements, i + 1)
    if placement_at(i) is :diverted and not @side_table.has(start + i) {
      if spare == 0 { return start + i }
      spare -= 1
    }
  }

  none
}

// Stores a draft that has been checked.
simd fn Memory.store_all(edit self, draft: Draft, placements: [Placement]) {
  require draft.span.start() + placements.size == draft.span.end() <= @lines.size

  spec lowest = draft.span.start()
  proved require every i, placement in placements {
    placement == placement_for(draft.limbs_at(lowest + i), lowest + i)
  }

  proved require @places_after(lowest, placements) <= @side_capacity
  claim never panics
  claim @lines.size == old @lines.size
  claim @places_used() == (old self).places_after(lowest, placements)
  claim every address in 0..@lines.size {
    @slot(address)
      == if lowest <= address < draft.span.end() {
        slot_for(draft.limbs_at(address), address)
      } else {
        (old self).slot(address)
      }
  }

  // Places are given up first, since an early line may need a later one's.
  start = draft.span.start()
  for i, placement in placements {
    invariant @places_used() == (old self).places_used() - (old self).given_up(start, placements, i)
    invariant every address in 0..@lines.size {
      @side_table.get(address)
        == if start <= address < start + i and placements[address - start] is not :diverted {
          none
        } else {
          (old @side_table).get(address)
        }
    }

    if placement is not :diverted and @side_table.has(start + i) { @side_table.remove(start + i) }
  }

  spec freed = self
  for i, placement in placements {
    invariant @places_used() == freed.places_used() + (old self).taken(start, placements, i)
    invariant every address in 0..@lines.size {
      @slot(address)
        == if start <= address < start + i {
          slot_for(draft.limbs_at(address), address)
        } else {
          freed.slot(address)
        }
    }

    proof taken_only_grows(old self, start, placements, i + 1)
    bytes = draft.line(start + i)
    if placement is :raw {
      // `write` would test the line again, which is nearly all that a raw one costs.
      @lines[start + i] = limbs.from_bytes(bytes)
    } else {
      @write(start + i, bytes) catch _ { panic("the check found room for every line") }
    }
  }
}

// Sets the bytes of a span to zero, and keeps all others. A line that's wholly covered is then as
// in a new memory, even if it was damaged.
//
// Only a line that's partly covered can refuse. If it's damaged, its other bytes can't be kept, and
// making it readable would pass made-up ones for good data. And what's left of it may have to be
// diverted. An erase fails just as a write of zeros would, and leaves the memory the same way.
pub fn Memory.erase_span(edit self, offset: Size, length: Size) -> ignorable Placements
    fails Damaged | SideTableFull {
  require offset + length <= line_size * @line_count()

  spec asked = Span { offset, length }
  spec lowest = asked.start()
  spec planned = (old self).placements_after(asked, zero_run(length))
  claim never panics except [count_is_full]
  claim if fails Damaged { address } {
    @has_only_read(address, old self)
  } else if fails {
    identical(self, old self)
  }

  claim if succeeds {
    every address in 0..@line_count() {
      @slot(address)
        == if lowest <= address < asked.end() {
          slot_for((old self).line_after(offset, zero_run(length), address), address)
        } else {
          (old self).slot(address)
        }
    }
  }

  claim if succeeds {
    result.protected == planned.count(placement => placement is :protected)
      and result.raw == planned.count(placement => placement is :raw)
      and result.diverted == planned.count(placement => placement is :diverted)
  }

  claim if succeeds {
    @repaired_bits == old @repaired_bits + (old self).kept_repairs(asked)
  }

  claim if succeeds { @places_used() == (old self).places_after(lowest, planned) }

  claim if (old self).keeps_damage(asked, asked.end()) {
    fails Damaged { address } and (old self).is_first_kept_damage(asked, address)
  } else if (old self).places_after(lowest, planned) > @side_capacity {
    fails SideTableFull { address, capacity }
      and (old self).is_first_left_out(lowest, planned, address)
      and capacity == @side_capacity
  } else {
    succeeds
  }

  if length == 0 { return Placements {} }

  // These steps find every cause of failure, before any byte is erased.
  span = Span { offset, length }
  (start, end) = (span.start(), span.end())
  (first, last) = @remnants(span) catch damaged { fail @marked(damaged) }
  proof only_the_ends_are_kept(self, span)
  proof erasure_is_planned(self, span, first, last)
  if @first_left_out(start, end - start, i => erased_placement(first, last, start + i))
      is some(address) {
    fail SideTableFull { address, capacity: @side_capacity }
  }

  proof erasure_is_counted(self, start, planned)

  // Places are given up first, since an end may need another line's.
  @clear(start, end)
  var placed = Placements { protected: end - start }
  @put_back(first, edit placed)
  if end - start > 1 { @put_back(last, edit placed) }
  placed
}

// What an erase is going to leave of its first line or its last.
data Remnant {
  address: Size,
  bytes: [u8; line_size],
  placement: Placement,
  // The flips that were undone to get the bytes that are kept.
  repairs: Int,
}

// Those of the first line and the last, which are the same if the span touches only one.
inline fn Memory.remnants(self, span: Span) -> (Remnant, Remnant) fails Damaged {
  require span.start() < span.end() <= @lines.size

  claim fails == @keeps_damage(span, span.end())
  claim if fails Damaged { address } { @is_first_kept_damage(span, address) }
  claim if succeeds {
    @leaves(span, span.start(), result.0) and @leaves(span, span.end() - 1, result.1)
  }

  first = @remnant(span, span.start())
  (first, if span.end() - span.start() == 1 { first } else { @remnant(span, span.end() - 1) })
}

fn Memory.remnant(self, span: Span, address: Size) -> Remnant fails Damaged {
  require span.start() <= address < span.end() <= @lines.size

  claim if @is_kept_damage(span, address) {
    fails Damaged { address: failed } and failed == address
  } else {
    succeeds and @leaves(span, address, result)
  }

  (kept, repairs) = if span.covers(address) { ([u64(0); 8], 0) } else { @peek(address) }
  (from, to) = span.part_of(address)
  var bytes = limbs.to_bytes(kept)
  bytes[from..to].fill(0)
  proof line_has_these_bytes(self, span.offset, zero_run(span.length), address, bytes)
  Remnant { address, bytes, placement: placement_of(bytes, address), repairs }
}

// Every line between the two ends is all zeros, and so it's protected.
inline fn erased_placement(first: Remnant, last: Remnant, address: Size) -> Placement {
  if address == first.address { return first.placement }
  if address == last.address { last.placement } else { :protected }
}

// Makes the lines from `start` up to `end` as they are in a new memory.
fn Memory.clear(edit self, start: Size, end: Size) {
  require start <= end <= @lines.size

  claim @lines.size == old @lines.size
  claim @places_used() == (old self).places_used() - (old self).places_held(start, end)
  claim every address in 0..@lines.size {
    @slot(address)
      == if start <= address < end { slot_for([0; 8], address) } else { (old self).slot(address) }
  }

  for address in start..end {
    invariant @places_used() == (old self).places_used() - (old self).places_held(start, address)
    invariant every other in 0..@lines.size {
      @side_table.get(other)
        == if start <= other < address { none } else { (old @side_table).get(other) }
    }

    if @side_table.has(address) { @side_table.remove(address) }
  }

  seal_zeros(edit @lines[start..end], start)
}

// Stores a remnant over a line that has been cleared, and counted as protected.
fn Memory.put_back(edit self, remnant: Remnant, edit placed: Placements) {
  require remnant.address < @lines.size

  spec line = limbs.from_bytes(remnant.bytes)
  proved require remnant.placement == placement_for(line, remnant.address)
  proved require @places_used_by(remnant.address) == 0
  proved require @places_used() + Int(remnant.placement is :diverted) <= @side_capacity
  proved require placed.protected >= 1 and placed.raw + placed.diverted <= 1
  claim never panics except [count_is_full]
  claim @slot(remnant.address) == slot_for(line, remnant.address)
  claim @changes_only(remnant.address, old self)
  claim @places_used() == (old self).places_used() + Int(remnant.placement is :diverted)
  claim @repaired_bits == old @repaired_bits + remnant.repairs
  claim placed.protected == (old placed).protected - Int(remnant.placement is not :protected)
    and placed.raw == (old placed).raw + Int(remnant.placement is :raw)
    and placed.diverted == (old placed).diverted + Int(remnant.placement is :diverted)

  @count_repairs(remnant.repairs)
  placement = @write(remnant.address, remnant.bytes) catch _ {
    panic("the check found room for both ends")
  }

  if placement is not :protected { placed.protected -= 1 }
  if placement is :raw { placed.raw += 1 }
  if placement is :diverted { placed.diverted += 1 }
}

// The claims above are written in terms of these definitions, which are never compiled.

// The byte that a read would give. It's none if its line is damaged, or isn't in the memory.
internal spec fn Memory.byte_at(self, at: Int) -> u8? {
  if not (0 <= at < line_size * @lines.size) { return none }
  limbs.to_bytes(try contents_of(@slot(at / line_size), at / line_size))[at % line_size]
}

// Whether this is `before` after a read of each line that the span touches, and of no other.
internal spec fn Memory.has_read(self, span: Span, before: Memory) -> Bool {
  @lines.size == before.lines.size
    and @repaired_bits == before.repaired_bits + before.repairs(span.start(), span.end())
    and every address in 0..@lines.size {
      @slot(address)
        == if span.start() <= address < span.end() {
          after_read(before.slot(address), address)
        } else {
          before.slot(address)
        }
    }
}

// Whether this is `before` after a read of one line, and nothing else.
internal spec fn Memory.has_only_read(self, address: Size, before: Memory) -> Bool {
  address < @lines.size
    and @changes_only(address, before)
    and @slot(address) == after_read(before.slot(address), address)
    and @repaired_bits == before.repaired_bits + repairs_in(before.slot(address), address)
    and identical(@side_table, before.side_table)
}

internal spec fn Memory.has_damage(self, start: Int, end: Int) -> Bool {
  any address in start..end { @is_unreadable(address) }
}

internal spec fn Memory.is_first_damaged(self, span: Span, address: Int) -> Bool {
  span.start() <= address < span.end()
    and @is_unreadable(address)
    and not @has_damage(span.start(), address)
}

// The byte that should be at `at` once `bytes` are written at `offset`.
internal spec fn Memory.byte_after(self, offset: Int, bytes: [u8], at: Int) -> u8? {
  if offset <= at < offset + bytes.size { bytes[at - offset] } else { @byte_at(at) }
}

// The same, for a whole line. It means nothing if it would keep a byte of a damaged one.
internal spec fn Memory.line_after(self, offset: Int, bytes: [u8], address: Int) -> Limbs {
  opaque

  limbs.from_bytes(
    range_list(0, line_size).map(i => @byte_after(offset, bytes, line_size * address + i) else 0)
  )
}

internal spec fn Memory.placements_after(self, span: Span, bytes: [u8]) -> [Placement] {
  range_list(span.start(), span.end())
    .map(address => placement_for(@line_after(span.offset, bytes, address), address))
}

spec fn Draft.limbs_at(self, address: Int) -> Limbs {
  if @span.start() <= address < @span.end() { limbs.from_bytes(@line(address)) } else { [0; 8] }
}

// Whether a write of the span would have to keep some bytes of this line, and can't read them.
internal spec fn Memory.is_kept_damage(self, span: Span, address: Int) -> Bool {
  span.start() <= address < span.end() and not span.covers(address) and @is_unreadable(address)
}

// Whether there's such a line before `end`.
internal spec fn Memory.keeps_damage(self, span: Span, end: Int) -> Bool {
  any address in 0..end { @is_kept_damage(span, address) }
}

internal spec fn Memory.is_first_kept_damage(self, span: Span, address: Int) -> Bool {
  @is_kept_damage(span, address) and not @keeps_damage(span, address)
}

// The number of bits that reads of the partly covered lines would repair.
internal spec fn Memory.kept_repairs(self, span: Span) -> Int {
  range_list(span.start(), span.end()).sum(address => @kept_repairs_at(span, address))
}

spec fn Memory.kept_repairs_at(self, span: Span, address: Int) -> Int {
  if 0 <= address < @lines.size and not span.covers(address) { @repairs_at(address) } else { 0 }
}

// Suppose that the lines from `start` on are to be kept in these ways. This is how many of the
// first `count` give up a place in the side table.
spec fn Memory.given_up(self, start: Int, placements: [Placement], count: Int) -> Int {
  range_list(0, count)
    .count(i => placements.get(i) != :diverted and @side_table.lines.has(start + i))
}

// And this is how many of them need a place that they don't have.
spec fn Memory.taken(self, start: Int, placements: [Placement], count: Int) -> Int {
  range_list(0, count).count(i => @needs_place(start, placements, i))
}

spec fn Memory.needs_place(self, start: Int, placements: [Placement], i: Int) -> Bool {
  placements.get(i) == :diverted and not @side_table.lines.has(start + i)
}

spec fn Memory.spare_places(self, start: Int, placements: [Placement]) -> Int {
  @side_capacity - @places_used() + @given_up(start, placements, placements.size)
}

internal spec fn Memory.places_after(self, start: Int, placements: [Placement]) -> Int {
  @places_used()
    - @given_up(start, placements, placements.size)
    + @taken(start, placements, placements.size)
}

// Whether this line needs a place, and the lines before it take just as many as there are.
internal spec fn Memory.is_first_left_out(
  self,
  start: Int,
  placements: [Placement],
  address: Int,
) -> Bool {
  @needs_place(start, placements, address - start)
    and @taken(start, placements, address - start) == @spare_places(start, placements)
}

// What an erase writes, in effect.
internal spec fn zero_run(length: Size) -> [u8] { range_list(0, length).map(_ => u8(0)) }

// Whether this is what erasing the span leaves of the line at this address.
spec fn Memory.leaves(self, span: Span, address: Size, remnant: Remnant) -> Bool {
  remnant.address == address
    and limbs.from_bytes(remnant.bytes) == @line_after(span.offset, zero_run(span.length), address)
    and remnant.placement == placement_for(limbs.from_bytes(remnant.bytes), address)
    and remnant.repairs == @kept_repairs_at(span, address)
}

// How many of the lines from `start` up to `end` have a place in the side table.
spec fn Memory.places_held(self, start: Int, end: Int) -> Int {
  range_list(0, end - start).count(i => @side_table.lines.has(start + i))
}
