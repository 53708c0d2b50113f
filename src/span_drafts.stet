// Works out what a span's write or erase is going to store. Nothing here changes the memory.
//
// Most of it is inlined, since for a short record the calls would add about a tenth to the time.

part of freebits

// The lines that a write or an erase is going to store, and how each is going to be kept.
type Draft {
  span: Span,
  // The caller's bytes, or none for an erase.
  bytes: [u8]?,
  // These may keep some of their old bytes. They're the same if the span touches only one line.
  first: EndLine,
  last: EndLine,
  // The flips that were undone to get those old bytes.
  repairs: Int,
  // The lines between the ends are wholly covered, so this is all that's kept of them. An erase
  // lists none, since a line of zeros is always protected.
  between: List<Placement>,
}
  claim @span.start() < @span.end()
  claim if @span.end() - @span.start() == 1 { @last.placement == @first.placement }
  claim if @bytes is some(given) {
    given.size == @span.length and @between.size == max(@span.end() - @span.start() - 2, 0)
  } else {
    @between.is_empty()
  }

data EndLine { bytes: [u8; line_size], placement: Placement }

inline fn Memory.draft(self, span: Span, bytes: [u8]?) -> Draft fails Damaged {
  from bytes
  require span.start() < span.end() <= @lines.size

  proved require new_bytes(span, bytes).size == span.length
  claim fails == @keeps_damage(span, span.end())
  claim if fails Damaged { address } { @is_first_kept_damage(span, address) }
  claim if succeeds { result.span == span and result.bytes == bytes }
  claim if succeeds { @is_drafted(result) and result.has_right_placements() }

  // This gives the caller a version for AVX-512, so that a line can stay in a register.
  simd512.enable()
  (start, end) = (span.start(), span.end())
  (first, first_repairs) = @merged(span, bytes, start)
  (last, last_repairs) = if end - start > 1 { @merged(span, bytes, end - 1) } else { (first, 0) }
  placement = placement_of(first, start)
  draft = Draft {
    span,
    bytes,
    first: EndLine { bytes: first, placement },
    last: EndLine {
      bytes: last,
      placement: if end - start > 1 { placement_of(last, end - 1) } else { placement },
    },
    repairs: first_repairs + last_repairs,
    between: if bytes is some(given) and end - start > 2 {
      placements_between(span, given)
    } else {
      []
    },
  }

  proof only_the_ends_are_kept(self, span)
  proof lines_between_are_replaced(self, draft)
  draft
}

// Returns a touched line's new bytes, and the number of flips that were undone to get them.
inline fn Memory.merged(self, span: Span, bytes: [u8]?, address: Size) -> ([u8; line_size], Int)
    fails Damaged {
  require span.start() <= address < span.end() <= @lines.size

  proved require new_bytes(span, bytes).size == span.length
  claim if @is_kept_damage(span, address) {
    fails Damaged { address: failed } and failed == address
  } else {
    succeeds
      and limbs.from_bytes(result.0) == @line_after(span.offset, new_bytes(span, bytes), address)
      and result.1 == @kept_repairs_at(span, address)
  }

  (kept, repairs) = if span.covers(address) { ([u64(0); 8], 0) } else { @peek(address) }
  (from, to) = span.part_of(address)
  at = line_size * address - span.offset
  var line = limbs.to_bytes(kept)
  if bytes is some(given) {
    line[from..to].copy_from(given[at + from..at + to])
  } else {
    line[from..to].fill(0)
  }

  proof line_has_these_bytes(self, span.offset, new_bytes(span, bytes), address, line)
  (line, repairs)
}

// Returns the line that a read would, and the number of flips that it would count.
inline fn Memory.peek(self, address: Size) -> (Limbs, Int) fails Damaged {
  require address < @lines.size

  claim if contents_of(@slot(address), address) is some(line) {
    succeeds and result.0 == line and result.1 == repairs_in(@slot(address), address)
  } else {
    fails Damaged { address: failed } and failed == address
  }

  if decode.intact_line(@lines[address], hamming.salt_for(address)) is some(line) {
    return (line, 0)
  }

  found = @examine(address)
  if found.finding is :damaged { fail Damaged { address } }
  (found.contents, found.repairs)
}

inline fn placements_between(span: Span, bytes: [u8]) -> List<Placement> {
  require span.length == bytes.size, span.end() - span.start() > 2

  spec second = span.start() + 1
  claim result.size == span.end() - 1 - second
  claim every i, placement in result {
    placement == placement_for(limbs.from_bytes(span.line_in(bytes, second + i)), second + i)
  }

  (start, end) = (span.start() + 1, span.end() - 1)
  List.filled_by(end - start, i => placement_of(span.line_in(bytes, start + i), start + i))
}

// How a write would keep these bytes at this address.
inline fn placement_of(bytes: [u8], address: Size) -> Placement {
  require bytes.size == line_size

  claim result == placement_for(limbs.from_bytes(bytes), address)

  line = limbs.from_bytes(bytes)
  salt = hamming.salt_for(address)
  if encode.protected_line(line, salt) is not none { return :protected }
  if hamming.looks_protected(checks.parities(line) ^ salt) { :diverted } else { :raw }
}

// A line's new bytes. It's none between the ends of an erase, where they're all zeros.
inline fn Draft.line(self, address: Size) -> [u8]? {
  require @span.start() <= address < @span.end()

  if address == @span.start() { return @first.bytes[..] }
  if address == @span.end() - 1 { return @last.bytes[..] }
  @span.line_in(try @bytes, address)
}

inline fn Draft.placement(self, address: Size) -> Placement {
  require @span.start() <= address < @span.end()

  if address == @span.start() { return @first.placement }
  if address == @span.end() - 1 { return @last.placement }
  if @bytes is none { :protected } else { @between[address - @span.start() - 1] }
}

inline fn Draft.first_unprotected(self) -> Size? {
  claim result == first_unprotected_of(@span.start(), @planned())

  proof plan_has_three_parts(self)
  if @first.placement is not :protected { return @span.start() }
  if @between.find_where(placement => placement is not :protected) is some(i) {
    return @span.start() + 1 + i
  }

  if @last.placement is not :protected { @span.end() - 1 } else { none }
}

inline fn Draft.counts(self) -> Placements {
  claim result.counts(@planned())

  proof plan_is_counted(self)
  lines = @span.end() - @span.start()
  var raw = Int(@first.placement is :raw) + @between.count(placement => placement is :raw)
  var diverted =
    Int(@first.placement is :diverted) + @between.count(placement => placement is :diverted)
  if lines > 1 and @last.placement is :raw { raw += 1 }
  if lines > 1 and @last.placement is :diverted { diverted += 1 }
  Placements { protected: lines - raw - diverted, raw, diverted }
}
