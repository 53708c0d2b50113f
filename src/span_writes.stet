// Writing and erasing any span of bytes. An erase is a write of zeros that nobody has to supply.
//
// Each has two stages. `draft`, in span_drafts.stet, works out what the touched lines are going to
// be. `commit` then checks that the side table has room, and stores them. The terms in the claims
// are defined in span_definitions.stet.

part of freebits

// How many of the lines that a write or an erase touched are now kept in each way.
pub data Placements { protected: Size = 0, raw: Size = 0, diverted: Size = 0 }

// The caller insisted on protection, and the line at this address would have been raw or diverted.
pub data Unprotected { address: Size }

Unprotected is Shown {
  fn text(self) -> Text { "line {@address} would have no room for check bits" }
}

// Stores bytes at an offset, and keeps all others. A line that's only partly covered has to be
// readable, and with `must_protect`, every touched line has to get check bits.
//
// If several failures apply, it's the first in the list below, for the lowest line. `Damaged`
// leaves that line as a read would. Otherwise a write that fails doesn't even repair a flip.
pub fn Memory.write_span(
  edit self,
  offset: Size,
  bytes: [u8],
  must_protect: Bool = false,
) -> ignorable Placements fails Damaged | Unprotected | SideTableFull {
  require offset + bytes.size <= line_size * @line_count()

  spec asked = Span { offset, length: bytes.size }
  claim never panics except [count_is_full]
  claim if (old self).keeps_damage(asked, asked.end()) {
    fails Damaged { address } and @has_marked(asked, address, old self)
  } else if must_protect and (old self).first_unprotected(asked, bytes) is some(first) {
    fails Unprotected { address } and address == first and identical(self, old self)
  } else if (old self).overfills(asked, bytes) {
    fails SideTableFull(full) and @has_left_out(asked, bytes, full, old self)
  } else {
    succeeds and @has_written(asked, bytes, result, old self)
  }

  if bytes.is_empty() { return Placements {} }

  span = Span { offset, length: bytes.size }
  draft = @draft(span, bytes) catch damaged { fail @marked(damaged) }
  proof draft_is_planned(self, draft)
  if must_protect and draft.first_unprotected() is some(address) { fail Unprotected { address } }
  @commit(draft)
}

// Sets the bytes of a span to zero, and keeps all others. A line that's wholly covered is then as
// in a new memory, even if it was damaged.
//
// Only a line that's partly covered can refuse. If it's damaged, its other bytes can't be kept, and
// making it readable would pass made-up ones for good data. And what's left of it may have to be
// diverted. An erase fails just as a write of zeros would, and leaves the memory the same way.
pub fn Memory.erase_span(edit self, offset: Size, length: Size) -> ignorable Placements
    fails Damaged | SideTableFull {
  require offset + length <= line_size * @line_count()

  spec asked = Span { offset, length }
  claim never panics except [count_is_full]
  claim if (old self).keeps_damage(asked, asked.end()) {
    fails Damaged { address } and @has_marked(asked, address, old self)
  } else if (old self).overfills(asked, zero_run(length)) {
    fails SideTableFull(full) and @has_left_out(asked, zero_run(length), full, old self)
  } else {
    succeeds and @has_written(asked, zero_run(length), result, old self)
  }

  if length == 0 { return Placements {} }

  draft = @draft(Span { offset, length }, none) catch damaged { fail @marked(damaged) }
  @commit(draft)
}

// Reads a line that `peek` found damaged, which marks it. A caller who's told of damage can then
// rely on later flips not making the line pass for good data.
fn Memory.marked(edit self, damaged: Damaged) -> Damaged {
  require damaged.address < @lines.size

  claim result == damaged and @has_only_read(damaged.address, old self)

  _ = @read(damaged.address) catch _ {}
  damaged
}

// Stores a draft, unless the side table has no room for it.
inline fn Memory.commit(edit self, draft: Draft) -> Placements fails SideTableFull {
  require draft.span.end() <= @lines.size

  spec bytes = new_bytes(draft.span, draft.bytes)
  proved require @is_drafted(draft) and draft.has_right_placements()
  claim never panics except [count_is_full]
  claim if (old self).overfills(draft.span, bytes) {
    fails SideTableFull(full) and @has_left_out(draft.span, bytes, full, old self)
  } else {
    succeeds and @has_written(draft.span, bytes, result, old self)
  }

  proof draft_is_planned(self, draft)
  placed = draft.counts()

  // There's nearly always a spare place for each diverted line, and so no need to look closer.
  is_tight = placed.diverted > @side_capacity - @side_table.size()
  if is_tight and @first_left_out(draft) is some(address) {
    fail SideTableFull { address, capacity: @side_capacity }
  }

  @count_repairs(draft.repairs)

  // Places are given up first, since an early line may need a later one's.
  @give_up_places(draft)
  proof needs_are_the_same(old self, self, draft)
  @store_lines(draft)
  placed
}

// The first line that would get no place in the side table. A place that any of the draft's lines
// gives up can serve another.
fn Memory.first_left_out(self, draft: Draft) -> Size? {
  require draft.span.end() <= @lines.size

  spec planned = draft.planned()
  claim (result is none) == (@places_after(draft.span.start(), planned) <= @side_capacity)
  claim if result is some(address) { @is_first_left_out(draft.span.start(), planned, address) }

  (start, count) = (draft.span.start(), draft.span.end() - draft.span.start())
  var spare = @side_capacity - @side_table.size()
  for i in 0..count {
    invariant spare == @side_capacity - @places_used() + @given_up(start, planned, i)

    if draft.placement(start + i) is not :diverted and @side_table.has(start + i) { spare += 1 }
  }

  for i in 0..count {
    invariant 0 <= spare == @spare_places(start, planned) - @taken(start, planned, i)

    proof taken_only_grows(self, start, planned, i + 1)
    if draft.placement(start + i) is :diverted and not @side_table.has(start + i) {
      if spare == 0 { return start + i }
      spare -= 1
    }
  }

  none
}

// Takes out of the side table each of the draft's lines that won't be diverted.
inline fn Memory.give_up_places(edit self, draft: Draft) {
  require draft.span.end() <= @lines.size

  spec planned = draft.planned()
  claim identical(self, Memory { ..old self, side_table: @side_table })
  claim @places_used()
    == (old self).places_used() - (old self).given_up(draft.span.start(), planned, planned.size)
  claim @has_given_up(draft, draft.span.end(), old self)

  (start, end) = (draft.span.start(), draft.span.end())
  for address in start..end {
    invariant @places_used()
      == (old self).places_used() - (old self).given_up(start, planned, address - start)
    invariant @has_given_up(draft, address, old self)

    // `remove` looks the address up itself, so the quick test is enough here.
    if @side_table.may_have(address) and draft.placement(address) is not :diverted {
      @side_table.remove(address)
    }
  }
}

// Stores a draft's lines, once the side table has a place for each that needs one.
inline fn Memory.store_lines(edit self, draft: Draft) {
  require draft.span.end() <= @lines.size

  spec span = draft.span
  spec planned = draft.planned()
  proved require draft.has_right_placements()
  proved require every address in span.start()..span.end() {
    draft.placement_at(address) is :diverted or not @side_table.holds(address)
  }

  proved require @places_used() + @taken(span.start(), planned, planned.size) <= @side_capacity
  claim never panics
  claim @lines.size == old @lines.size
  claim @places_used()
    == (old self).places_used() + (old self).taken(span.start(), planned, planned.size)
  claim @has_stored(draft, span.end(), old self)

  // The zeros between the ends of an erase need no packing, so the loop leaves them to this.
  (start, end) = (draft.span.start(), draft.span.end())
  if draft.bytes is none and end - start > 2 {
    seal_zeros(edit @lines[start + 1..end - 1], start + 1)
  }

  spec sealed = self
  prove every address in 0..@lines.size {
    @slot(address)
      == if start <= address < end and draft.line(address) is none {
        slot_for(draft.limbs_at(address), address)
      } else {
        (old self).slot(address)
      }
  }

  for address in start..end {
    invariant @places_used()
      == (old self).places_used() + (old self).taken(start, planned, address - start)
    invariant @has_stored(draft, address, sealed)

    // The steps in this loop keep its proof short enough for a user's release.
    proof taken_only_grows(old self, start, planned, address - start + 1)
    prove (old self).needs_place(start, planned, address - start)
      == (draft.placement(address) is :diverted and not @side_table.holds(address))
    prove (old self).taken(start, planned, address - start + 1)
      == (old self).taken(start, planned, address - start)
        + Int((old self).needs_place(start, planned, address - start))
    bytes = draft.line(address) else continue
    @store_as(draft.placement(address), address, bytes) catch _ {
      panic("the check found room for every line")
    }
  }
}

// Does what `write` would, for a line that has no place to give up. Knowing its placement saves
// testing it again, which is nearly all that a raw one costs.
inline fn Memory.store_as(edit self, placement: Placement, address: Size, bytes: [u8])
    fails SideTableFull {
  require address < @lines.size, bytes.size == line_size

  spec line = limbs.from_bytes(bytes)
  proved require placement == placement_for(line, address)
  proved require if placement is :diverted {
    @has_room_for(address)
  } else {
    @places_used_by(address) == 0
  }

  claim succeeds and @slot(address) == slot_for(line, address)
  claim @changes_only(address, old self)
  claim @places_used()
    == (old self).places_used() - (old self).places_used_by(address) + Int(placement is :diverted)

  match placement {
    :protected => @write(address, bytes)
    :raw => @lines[address] = limbs.from_bytes(bytes)
    :diverted => @divert(address, limbs.from_bytes(bytes))
  }
}
