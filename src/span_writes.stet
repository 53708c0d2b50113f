// Writing and erasing any span of bytes.

part of freebits

// How many of the lines that a write or an erase touched are now kept in each way.
pub data Placements { protected: Size = 0, raw: Size = 0, diverted: Size = 0 }

// The caller insisted on protection, and the line at this address would have been raw or diverted.
pub data Unprotected { address: Size }

Unprotected is Shown {
  fn text(self) -> Text { "line {@address} would have no room for check bits" }
}

// Stores bytes at an offset, and keeps all others. A line that's only partly covered has to be
// readable, and with `must_protect`, every touched line has to get check bits.
//
// If several failures apply, it's the first in the list below, for the lowest line. `Damaged`
// leaves that line as a read would. Otherwise a write that fails doesn't even repair a flip.
pub fn Memory.write_span(
  edit self,
  offset: Size,
  bytes: [u8],
  must_protect: Bool = false,
) -> ignorable Placements fails Damaged | Unprotected | SideTableFull {
  require offset + bytes.size <= line_size * @line_count()

  spec asked = Span { offset, length: bytes.size }
  spec start = asked.start()
  spec planned = (old self).placements_after(asked, bytes)
  claim never panics except [count_is_full]
  claim if fails Damaged { address } {
    @has_only_read(address, old self)
  } else if fails {
    identical(self, old self)
  }

  claim if succeeds {
    every address in 0..@line_count() {
      @slot(address)
        == if start <= address < asked.end() {
          slot_for((old self).line_after(offset, bytes, address), address)
        } else {
          (old self).slot(address)
        }
    }
  }

  claim if succeeds {
    result.protected == planned.count(placement => placement is :protected)
      and result.raw == planned.count(placement => placement is :raw)
      and result.diverted == planned.count(placement => placement is :diverted)
  }

  claim if succeeds {
    @repaired_bits == old @repaired_bits + (old self).kept_repairs(asked)
  }

  claim if succeeds { @places_used() == (old self).places_after(start, planned) }

  claim if (old self).keeps_damage(asked, asked.end()) {
    fails Damaged { address } and (old self).is_first_kept_damage(asked, address)
  } else if must_protect
      and planned.find_where(placement => placement is not :protected) is some(i) {
    fails Unprotected { address } and address == start + i
  } else if (old self).places_after(start, planned) > @side_capacity {
    fails SideTableFull { address, capacity }
      and (old self).is_first_left_out(start, planned, address)
      and capacity == @side_capacity
  } else {
    succeeds
  }

  if bytes.is_empty() { return Placements {} }

  // These steps find every cause of failure, before any new byte is stored.
  span = Span { offset, length: bytes.size }
  draft = @draft(span, bytes) catch damaged { fail @marked(damaged) }
  placements = draft.placements()
  prove placements == planned
  if must_protect and placements.find_where(placement => placement is not :protected) is some(i) {
    fail Unprotected { address: span.start() + i }
  }

  if @first_left_out(span.start(), placements.size, i => placements[i]) is some(address) {
    fail SideTableFull { address, capacity: @side_capacity }
  }

  @count_repairs(draft.repairs)
  @store_all(draft, placements)
  Placements {
    protected: placements.count(placement => placement is :protected),
    raw: placements.count(placement => placement is :raw),
    diverted: placements.count(placement => placement is :diverted),
  }
}

// The lines that a write is going to store. The first and the last may keep some of their old
// bytes, so they're put together here. The rest are only borrowed from the caller.
type Draft {
  span: Span,
  bytes: [u8],
  first: [u8; line_size],
  last: [u8; line_size],
  // The flips that were undone to get those old bytes.
  repairs: Int,
}
  claim @bytes.size == @span.length

inline fn Draft.line(self, address: Size) -> [u8] {
  require @span.start() <= address < @span.end()

  if address == @span.start() { return @first[..] }
  if address == @span.end() - 1 { return @last[..] }

  at = line_size * address - @span.offset
  @bytes[at..at + line_size]
}

fn Memory.draft(self, span: Span, bytes: [u8]) -> Draft fails Damaged {
  from bytes
  require span.length == bytes.size, span.start() < span.end() <= @lines.size

  claim fails == @keeps_damage(span, span.end())
  claim if fails Damaged { address } { @is_first_kept_damage(span, address) }
  claim if succeeds {
    result.span == span and result.repairs == @kept_repairs(span)
  }

  claim if succeeds {
    every address in span.start()..span.end() {
      result.limbs_at(address) == @line_after(span.offset, bytes, address)
    }
  }

  (first, first_repairs) = @merged(span, bytes, span.start())
  (last, last_repairs) = if span.end() - span.start() == 1 {
    (first, 0)
  } else {
    @merged(span, bytes, span.end() - 1)
  }

  proof only_the_ends_are_kept(self, span)
  prove every address in span.start() + 1..span.end() - 1 {
    limbs.from_bytes(
      bytes[line_size * address - span.offset..line_size * address - span.offset + line_size]
    ) == @line_after(span.offset, bytes, address)
  } by {
    covered_line_is_replaced(self, span.offset, bytes, address)
  }

  Draft { span, bytes, first, last, repairs: first_repairs + last_repairs }
}

// Returns a touched line's new bytes, and the number of flips that were undone to get them.
fn Memory.merged(self, span: Span, bytes: [u8], address: Size) -> ([u8; line_size], Int)
    fails Damaged {
  require span.length == bytes.size, span.start() <= address < span.end() <= @lines.size

  claim if @is_kept_damage(span, address) {
    fails Damaged { address: failed } and failed == address
  } else {
    succeeds
      and limbs.from_bytes(result.0) == @line_after(span.offset, bytes, address)
      and result.1 == @kept_repairs_at(span, address)
  }

  (kept, repairs) = if span.covers(address) { ([u64(0); 8], 0) } else { @peek(address) }
  (from, to) = span.part_of(address)
  at = line_size * address - span.offset
  var line = limbs.to_bytes(kept)
  line[from..to].copy_from(bytes[at + from..at + to])
  proof line_has_these_bytes(self, span.offset, bytes, address, line)
  (line, repairs)
}

// Returns the line that a read would, and the number of flips that it would count.
simd fn Memory.peek(self, address: Size) -> (Limbs, Int) fails Damaged {
  require address < @lines.size

  claim if contents_of(@slot(address), address) is some(line) {
    succeeds and result.0 == line and result.1 == repairs_in(@slot(address), address)
  } else {
    fails Damaged { address: failed } and failed == address
  }

  if decode.intact_line(@lines[address], hamming.salt_for(address)) is some(line) {
    return (line, 0)
  }

  found = @examine(address)
  if found.finding is :damaged { fail Damaged { address } }
  (found.contents, found.repairs)
}

// Reads a line that `peek` found damaged, which marks it. A caller who's told of damage can then
// rely on later flips not making the line pass for good data.
fn Memory.marked(edit self, damaged: Damaged) -> Damaged {
  require damaged.address < @lines.size

  claim result == damaged and @has_only_read(damaged.address, old self)

  _ = @read(damaged.address) catch _ {}
  damaged
}

// How each of a draft's lines would be kept, in order.
simd fn Draft.placements(self) -> List<Placement> {
  claim result.size == @span.end() - @span.start()
  claim every i, placement in result {
    placement == placement_for(@limbs_at(@span.start() + i), @span.start() + i)
  }

  simd512.enable()
  (start, end) = (@span.start(), @span.end())
  List.filled_by(end - start, i => placement_of(@line(start + i), start + i))
}

// How a write would keep these bytes at this address.
inline fn placement_of(bytes: [u8], address: Size) -> Placement {
  require bytes.size == line_size

  claim result == placement_for(limbs.from_bytes(bytes), address)

  line = limbs.from_bytes(bytes)
  salt = hamming.salt_for(address)
  if encode.protected_line(line, salt) is not none { return :protected }
  if hamming.looks_protected(checks.parities(line) ^ salt) { :diverted } else { :raw }
}

// The first line that would get no place in the side table, if `count` lines from `start` on were
// kept in these ways. A place that any of them gives up can serve another.
fn Memory.first_left_out(
  self,
  start: Size,
  count: Size,
  placement_at: pure fn(Size) -> Placement,
) -> Size? {
  require start + count <= @lines.size

  spec placements = range_list(0, count).map(i => placement_at(i))
  claim (result is none) == (@places_after(start, placements) <= @side_capacity)
  claim if result is some(address) { @is_first_left_out(start, placements, address) }

  var spare = @side_capacity - @side_table.size()
  for i in 0..count {
    invariant spare == @side_capacity - @places_used() + @given_up(start, placements, i)

    if placement_at(i) is not :diverted and @side_table.has(start + i) { spare += 1 }
  }

  for i in 0..count {
    invariant 0 <= spare == @spare_places(start, placements) - @taken(start, placements, i)

    proof taken_only_grows(self, start, placements, i + 1)
    if placement_at(i) is :diverted and not @side_table.has(start + i) {
      if spare == 0 { return start + i }
      spare -= 1
    }
  }

  none
}

// Stores a draft that has been checked.
simd fn Memory.store_all(edit self, draft: Draft, placements: [Placement]) {
  require draft.span.start() + placements.size == draft.span.end() <= @lines.size

  spec lowest = draft.span.start()
  proved require every i, placement in placements {
    placement == placement_for(draft.limbs_at(lowest + i), lowest + i)
  }

  proved require @places_after(lowest, placements) <= @side_capacity
  claim never panics
  claim @lines.size == old @lines.size
  claim @places_used() == (old self).places_after(lowest, placements)
  claim every address in 0..@lines.size {
    @slot(address)
      == if lowest <= address < draft.span.end() {
        slot_for(draft.limbs_at(address), address)
      } else {
        (old self).slot(address)
      }
  }

  // Places are given up first, since an early line may need a later one's.
  start = draft.span.start()
  for i, placement in placements {
    invariant @places_used() == (old self).places_used() - (old self).given_up(start, placements, i)
    invariant every address in 0..@lines.size {
      @side_table.get(address)
        == if start <= address < start + i and placements[address - start] is not :diverted {
          none
        } else {
          (old @side_table).get(address)
        }
    }

    if placement is not :diverted and @side_table.has(start + i) { @side_table.remove(start + i) }
  }

  spec freed = self
  for i, placement in placements {
    invariant @places_used() == freed.places_used() + (old self).taken(start, placements, i)
    invariant every address in 0..@lines.size {
      @slot(address)
        == if start <= address < start + i {
          slot_for(draft.limbs_at(address), address)
        } else {
          freed.slot(address)
        }
    }

    proof taken_only_grows(old self, start, placements, i + 1)
    bytes = draft.line(start + i)
    if placement is :raw {
      // `write` would test the line again, which is nearly all that a raw one costs.
      @lines[start + i] = limbs.from_bytes(bytes)
    } else {
      @write(start + i, bytes) catch _ { panic("the check found room for every line") }
    }
  }
}

// Sets the bytes of a span to zero, and keeps all others. A line that's wholly covered is then as
// in a new memory, even if it was damaged.
//
// Only a line that's partly covered can refuse. If it's damaged, its other bytes can't be kept, and
// making it readable would pass made-up ones for good data. And what's left of it may have to be
// diverted. An erase fails just as a write of zeros would, and leaves the memory the same way.
pub fn Memory.erase_span(edit self, offset: Size, length: Size) -> ignorable Placements
    fails Damaged | SideTableFull {
  require offset + length <= line_size * @line_count()

  spec asked = Span { offset, length }
  spec lowest = asked.start()
  spec planned = (old self).placements_after(asked, zero_run(length))
  claim never panics except [count_is_full]
  claim if fails Damaged { address } {
    @has_only_read(address, old self)
  } else if fails {
    identical(self, old self)
  }

  claim if succeeds {
    every address in 0..@line_count() {
      @slot(address)
        == if lowest <= address < asked.end() {
          slot_for((old self).line_after(offset, zero_run(length), address), address)
        } else {
          (old self).slot(address)
        }
    }
  }

  claim if succeeds {
    result.protected == planned.count(placement => placement is :protected)
      and result.raw == planned.count(placement => placement is :raw)
      and result.diverted == planned.count(placement => placement is :diverted)
  }

  claim if succeeds {
    @repaired_bits == old @repaired_bits + (old self).kept_repairs(asked)
  }

  claim if succeeds { @places_used() == (old self).places_after(lowest, planned) }

  claim if (old self).keeps_damage(asked, asked.end()) {
    fails Damaged { address } and (old self).is_first_kept_damage(asked, address)
  } else if (old self).places_after(lowest, planned) > @side_capacity {
    fails SideTableFull { address, capacity }
      and (old self).is_first_left_out(lowest, planned, address)
      and capacity == @side_capacity
  } else {
    succeeds
  }

  if length == 0 { return Placements {} }

  // These steps find every cause of failure, before any byte is erased.
  span = Span { offset, length }
  (start, end) = (span.start(), span.end())
  (first, last) = @remnants(span) catch damaged { fail @marked(damaged) }
  proof only_the_ends_are_kept(self, span)
  proof erasure_is_planned(self, span, first, last)
  if @first_left_out(start, end - start, i => erased_placement(first, last, start + i))
      is some(address) {
    fail SideTableFull { address, capacity: @side_capacity }
  }

  proof erasure_is_counted(self, start, planned)

  // Places are given up first, since an end may need another line's.
  @clear(start, end)
  var placed = Placements { protected: end - start }
  @put_back(first, edit placed)
  if end - start > 1 { @put_back(last, edit placed) }
  placed
}

// What an erase is going to leave of its first line or its last.
data Remnant {
  address: Size,
  bytes: [u8; line_size],
  placement: Placement,
  // The flips that were undone to get the bytes that are kept.
  repairs: Int,
}

// Those of the first line and the last, which are the same if the span touches only one.
inline fn Memory.remnants(self, span: Span) -> (Remnant, Remnant) fails Damaged {
  require span.start() < span.end() <= @lines.size

  claim fails == @keeps_damage(span, span.end())
  claim if fails Damaged { address } { @is_first_kept_damage(span, address) }
  claim if succeeds {
    @leaves(span, span.start(), result.0) and @leaves(span, span.end() - 1, result.1)
  }

  first = @remnant(span, span.start())
  (first, if span.end() - span.start() == 1 { first } else { @remnant(span, span.end() - 1) })
}

fn Memory.remnant(self, span: Span, address: Size) -> Remnant fails Damaged {
  require span.start() <= address < span.end() <= @lines.size

  claim if @is_kept_damage(span, address) {
    fails Damaged { address: failed } and failed == address
  } else {
    succeeds and @leaves(span, address, result)
  }

  (kept, repairs) = if span.covers(address) { ([u64(0); 8], 0) } else { @peek(address) }
  (from, to) = span.part_of(address)
  var bytes = limbs.to_bytes(kept)
  bytes[from..to].fill(0)
  proof line_has_these_bytes(self, span.offset, zero_run(span.length), address, bytes)
  Remnant { address, bytes, placement: placement_of(bytes, address), repairs }
}

// Every line between the two ends is all zeros, and so it's protected.
inline fn erased_placement(first: Remnant, last: Remnant, address: Size) -> Placement {
  if address == first.address { return first.placement }
  if address == last.address { last.placement } else { :protected }
}

// Makes the lines from `start` up to `end` as they are in a new memory.
fn Memory.clear(edit self, start: Size, end: Size) {
  require start <= end <= @lines.size

  claim @lines.size == old @lines.size
  claim @places_used() == (old self).places_used() - (old self).places_held(start, end)
  claim every address in 0..@lines.size {
    @slot(address)
      == if start <= address < end { slot_for([0; 8], address) } else { (old self).slot(address) }
  }

  for address in start..end {
    invariant @places_used() == (old self).places_used() - (old self).places_held(start, address)
    invariant every other in 0..@lines.size {
      @side_table.get(other)
        == if start <= other < address { none } else { (old @side_table).get(other) }
    }

    if @side_table.has(address) { @side_table.remove(address) }
  }

  seal_zeros(edit @lines[start..end], start)
}

// Stores a remnant over a line that has been cleared, and counted as protected.
fn Memory.put_back(edit self, remnant: Remnant, edit placed: Placements) {
  require remnant.address < @lines.size

  spec line = limbs.from_bytes(remnant.bytes)
  proved require remnant.placement == placement_for(line, remnant.address)
  proved require @places_used_by(remnant.address) == 0
  proved require @places_used() + Int(remnant.placement is :diverted) <= @side_capacity
  proved require placed.protected >= 1 and placed.raw + placed.diverted <= 1
  claim never panics except [count_is_full]
  claim @slot(remnant.address) == slot_for(line, remnant.address)
  claim @changes_only(remnant.address, old self)
  claim @places_used() == (old self).places_used() + Int(remnant.placement is :diverted)
  claim @repaired_bits == old @repaired_bits + remnant.repairs
  claim placed.protected == (old placed).protected - Int(remnant.placement is not :protected)
    and placed.raw == (old placed).raw + Int(remnant.placement is :raw)
    and placed.diverted == (old placed).diverted + Int(remnant.placement is :diverted)

  @count_repairs(remnant.repairs)
  placement = @write(remnant.address, remnant.bytes) catch _ {
    panic("the check found room for both ends")
  }

  if placement is not :protected { placed.protected -= 1 }
  if placement is :raw { placed.raw += 1 }
  if placement is :diverted { placed.diverted += 1 }
}
