// The package's promises, as functions that make the real calls. They're in the order of
// README.md's "What's proved", which names each. A promise about just one call is a claim on that
// call instead.
//
// This file is only here for its proofs, and has no "pub module" line, so users can't import it.

part src/proved_helpers, src/proofs/proved

import ./freebits { BitIndex, Damaged, Memory, Placement, line_size }
import ./src/coverage { Coverage, Finding, reported }
import ./src/hamming
import ./src/limbs
import ./src/packing
import ./src/rules { Burst }
import ./src/span { Span }

// Reading back

// A line that was never written reads as zeros, and is protected from the start.
pub fn new_line_is_zeros(line_count: Size, address: Size, bit: BitIndex?, steps: [Step]) -> Bool {
  require address < line_count

  claim result

  proof freebits.written_line_is_found([0; 8], address)
  var memory = Memory(line_count)
  carry_on(edit memory, address, steps)
  if bit is some(flipped) {
    memory.flip(address, flipped)
    proof freebits.line_survives_one_flip([0; 8], address, flipped)
  }

  found = memory.read(address) catch _ { return false }
  found == [u8(0); line_size]
}

// A line that was written reads back exactly, whatever it resembles.
pub fn line_reads_back(
  edit memory: Memory,
  address: Size,
  bytes: [u8; line_size],
  steps: [Step],
) -> Bool {
  require address < memory.line_count()

  claim result

  proof limbs.bytes_round_trip(bytes)
  proof freebits.written_line_is_found(limbs.from_bytes(bytes), address)
  _ = memory.write(address, bytes) catch _ { return true }
  carry_on(edit memory, address, steps)
  found = memory.read(address) catch _ { return false }
  found == bytes
}

// With no flips in its line, a byte reads back as it was last written or erased, by any call.
pub fn byte_reads_as_last_written(
  line_count: Size,
  side_capacity: Size?,
  steps: [Step],
  at: Size,
) -> Bool {
  require at < line_size * line_count

  claim result

  watched = at / line_size
  proof freebits.written_line_is_found([0; 8], watched)
  var memory = Memory(line_count, side_capacity), last_written: u8 = 0
  for i, step in steps {
    invariant freebits.after_read(memory.slot(watched), watched) == memory.slot(watched)
    invariant memory.byte_at(at) == last_written

    match step {
      :write(address, bytes) if address == watched => {
        _ = memory.write(address, bytes) catch _ { continue }
        proof limbs.bytes_round_trip(bytes)
        proof freebits.written_line_is_found(limbs.from_bytes(bytes), watched)
        last_written = bytes[at % line_size]
      }
      :write_span(offset, bytes, must_protect) if is_inside(memory, offset, bytes.size) => {
        proof freebits.written_byte_is_found(memory, offset, bytes, at)
        _ = memory.write_span(offset, bytes, must_protect) catch _ { continue }
        if offset <= at < offset + bytes.size { last_written = bytes[at - offset] }
      }
      :erase_span(offset, length) if is_inside(memory, offset, length) => {
        proof freebits.written_byte_is_found(memory, offset, freebits.zero_run(length), at)
        _ = memory.erase_span(offset, length) catch _ { continue }
        if offset <= at < offset + length { last_written = 0 }
      }
      else => carry_on(edit memory, watched, steps[i..=i])
    }
  }

  line = read_or_none(edit memory, watched) else return false
  line[at % line_size] == last_written and byte_or_none(memory, at) == last_written
}

// Flips

// A hit on a line that isn't raw is repaired, in the memory too. The one exception is a protected
// line with a word that's hit twice, and then the read fails.
pub fn hit_is_repaired_or_reported(
  edit memory: Memory,
  address: Size,
  bytes: [u8; line_size],
  hit: Hit,
) -> Bool {
  require address < memory.line_count()

  claim result

  placement = memory.write(address, bytes) catch _ { return true }
  if placement is :raw { return true }

  stored = memory.stored_bytes(address)
  is_lost = placement is :protected and hit.hits_a_word_twice()
  strike(edit memory, address, hit)
  proof limbs.bytes_round_trip(bytes)
  proof hit_never_misleads(limbs.from_bytes(bytes), address, hit)
  found = memory.read(address) catch _ { return is_lost }
  found == bytes and memory.stored_bytes(address) == stored and not is_lost
}

// A line that isn't raw survives any number of flips, if it's read after each.
pub fn each_flip_is_repaired(
  edit memory: Memory,
  address: Size,
  bytes: [u8; line_size],
  bits: [BitIndex],
  steps: [Step],
) -> Bool {
  require address < memory.line_count()

  claim result

  spec line = limbs.from_bytes(bytes)
  proof limbs.bytes_round_trip(bytes)
  proof freebits.written_line_is_found(line, address)
  placement = memory.write(address, bytes) catch _ { return true }
  if placement is :raw { return true }

  stored = memory.stored_bytes(address)
  for bit in bits {
    invariant memory.slot(address) == freebits.slot_for(line, address)

    carry_on(edit memory, address, steps)
    memory.flip(address, bit)
    proof freebits.line_survives_one_flip(line, address, bit)
    found = memory.read(address) catch _ { return false }
    if found != bytes or memory.stored_bytes(address) != stored { return false }
  }

  true
}

// A short burst in a line that isn't raw is repaired, in the memory too, and its flips are counted.
pub fn short_burst_is_repaired(
  edit memory: Memory,
  address: Size,
  bytes: [u8; line_size],
  burst: Burst,
) -> Bool {
  require address < memory.line_count(), burst.flips < 16

  claim result

  placement = memory.write(address, bytes) catch _ { return true }
  if placement is :raw { return true }

  stored = memory.stored_bytes(address)
  before = memory.repaired_bits
  strike(edit memory, address, :burst(burst))
  proof limbs.bytes_round_trip(bytes)
  proof freebits.burst_never_misleads(limbs.from_bytes(bytes), address, burst)
  found = memory.read(address) catch _ { return false }
  found == bytes
    and memory.stored_bytes(address) == stored
    and memory.repaired_bits - burst.flips.count_ones() == before
}

// A line that isn't raw never gives wrong data, if it's read after each hit.
pub fn watched_line_gives_no_wrong_data(
  edit memory: Memory,
  address: Size,
  bytes: [u8; line_size],
  hits: [Hit],
  steps: [Step],
) -> Bool {
  require address < memory.line_count()

  claim result

  spec line = limbs.from_bytes(bytes)
  proof limbs.bytes_round_trip(bytes)
  proof freebits.written_line_is_found(line, address)
  proof freebits.lost_line_is_unreadable(address)
  placement = memory.write(address, bytes) catch _ { return true }
  if placement is :raw { return true }

  for hit in hits {
    invariant memory.slot(address) == freebits.slot_for(line, address)
      or memory.slot(address) == freebits.lost_slot(address)

    carry_on(edit memory, address, steps)
    strike(edit memory, address, hit)
    proof hit_never_misleads(line, address, hit)
    proof hit_leaves_line_lost(address, hit)
    if read_or_none(edit memory, address) is some(found) and found != bytes { return false }
  }

  true
}

// Once any call has failed with `Damaged` for a line, whatever the cause, so does every read of it
// until all of it is written or erased.
pub fn damaged_line_stays_damaged(
  edit memory: Memory,
  call: Step,
  hits: [Hit],
  steps: [Step],
) -> Bool {
  claim result

  address = damage_found_by(edit memory, call) else return true
  proof freebits.lost_line_is_unreadable(address)
  for hit in hits {
    invariant memory.slot(address) == freebits.lost_slot(address)

    carry_on_after_damage(edit memory, address, steps)
    strike(edit memory, address, hit)
    proof hit_leaves_line_lost(address, hit)
    if read_or_none(edit memory, address) is not none { return false }
  }

  carry_on_after_damage(edit memory, address, steps)
  read_or_none(edit memory, address) is none
}

// `repaired_bits` goes up by one for each flip that the check bits undo, and only once.
pub fn repairs_are_counted(
  edit memory: Memory,
  address: Size,
  bytes: [u8; line_size],
  flips: Scatter,
) -> Bool {
  require address < memory.line_count()

  claim result

  spec line = limbs.from_bytes(bytes)
  proof freebits.written_line_is_found(line, address)
  proof freebits.lost_line_is_unreadable(address)
  before = memory.repaired_bits
  placement = memory.write(address, bytes) catch _ { return true }
  _ = memory.read(address) catch _ { return false }
  if memory.repaired_bits != before { return false }
  if placement is :raw { return true }

  strike(edit memory, address, :scatter(flips))
  proof hit_never_misleads(line, address, :scatter(flips))
  proof scatter_is_counted(line, address, flips)
  undone = if flips.hits_a_word_twice() { 0 } else if flips.second is none { 1 } else { 2 }
  _ = memory.read(address) catch _ {}
  _ = memory.read(address) catch _ {}
  memory.repaired_bits - undone == before
}

// Where a line is kept

// A line in any row of README.md's table of packings is protected, so its write can't fail.
pub fn slack_is_protected(edit memory: Memory, address: Size, bytes: [u8; line_size]) -> Bool {
  require address < memory.line_count()

  claim if has_slack(bytes) { result }

  proof slack_has_a_packing(bytes)
  proof packing.first_fit_is_used(limbs.from_bytes(bytes))
  placement = memory.write(address, bytes) catch _ { return false }
  placement is :protected
}

// A line is diverted only if no packing fits it and it could mislead a read, and only such a line's
// write can fail. That's what it returns none for.
pub fn placement_follows_the_rules(
  edit memory: Memory,
  address: Size,
  bytes: [u8; line_size],
) -> Placement? {
  require address < memory.line_count()

  spec line = limbs.from_bytes(bytes)
  spec salt = hamming.salt_for(address)
  claim if rules.packing_for(line) is not none {
    result == :protected
  } else if not rules.is_misleading(line, salt) {
    result == :raw
  } else if (old memory).has_room_for(address) {
    result == :diverted
  } else {
    result is none
  }

  proof packing.first_fit_is_used(line)
  proof hamming.misleading_lines_look_protected(line, salt)
  some(memory.write(address, bytes)) catch _ { none }
}

// A diverted line can always be overwritten. Unless the new line is diverted too, that makes room
// for any line at any address.
pub fn overwriting_makes_room(
  edit memory: Memory,
  address: Size,
  misleading: [u8; line_size],
  steps: [Step],
  replacement: [u8; line_size],
  other: Size,
  bytes: [u8; line_size],
) -> Bool {
  require address < memory.line_count(), other < memory.line_count()

  claim result

  proof freebits.written_line_is_found(limbs.from_bytes(misleading), address)
  first = memory.write(address, misleading) catch _ { return true }
  if first is not :diverted { return true }

  carry_on(edit memory, address, steps)
  prove memory.has_room_for(address)
  second = memory.write(address, replacement) catch _ { return false }
  if second is :diverted { return true }

  _ = memory.write(other, bytes) catch _ { return false }
  true
}

// Spans

// Whatever has flipped, a byte reads as a span's write gave it, if the write succeeded and the byte
// is in the span. Otherwise it reads as it would have before, or still can't be read.
pub fn span_write_is_all_or_nothing(
  edit memory: Memory,
  offset: Size,
  bytes: [u8],
  must_protect: Bool,
  at: Size,
) -> Bool {
  require is_inside(memory, offset, bytes.size), at < line_size * memory.line_count()

  claim result

  before = byte_or_none(memory, at)
  proof freebits.failed_read_leaves_line_lost(memory.slot(at / line_size), at / line_size)
  _ = memory.write_span(offset, bytes, must_protect) catch _ {
    return byte_or_none(memory, at) == before
  }

  proof freebits.written_byte_is_found(old memory, offset, bytes, at)
  byte_or_none(memory, at)
    == if offset <= at < offset + bytes.size { some(bytes[at - offset]) } else { before }
}

// A line that isn't raw is hit, and then a span is written. The line's other bytes are still right,
// unless it was damaged, and then they still can't be read.
pub fn partial_write_gives_no_wrong_data(
  edit memory: Memory,
  original: [u8; line_size],
  hit: Hit,
  offset: Size,
  bytes: [u8],
  must_protect: Bool,
  at: Size,
) -> Bool {
  require is_inside(memory, offset, bytes.size), at < line_size * memory.line_count()
  require at < offset or at >= offset + bytes.size

  claim result

  address = at / line_size
  placement = memory.write(address, original) catch _ { return true }
  if placement is :raw { return true }

  strike(edit memory, address, hit)
  proof limbs.bytes_round_trip(original)
  proof hit_never_misleads(limbs.from_bytes(original), address, hit)
  is_lost = byte_or_none(memory, at) is none
  proof freebits.failed_read_leaves_line_lost(memory.slot(address), address)
  proof freebits.written_byte_is_found(memory, offset, bytes, at)
  _ = memory.write_span(offset, bytes, must_protect) catch _ {}
  byte_or_none(memory, at) == if is_lost { none } else { some(original[at % line_size]) }
}

// After a write that insisted on protection, the span's report has every line as protected.
pub fn insisting_protects_every_line(edit memory: Memory, offset: Size, bytes: [u8]) -> Bool {
  require is_inside(memory, offset, bytes.size)

  claim result

  _ = memory.write_span(offset, bytes, must_protect: true) catch _ { return true }
  spec span = Span { offset, length: bytes.size }
  prove every address in span.start()..span.end() {
    memory.finding_at(address) is some(:protected(_))
  } by {
    prove (old memory).placements_after(span, bytes)[address - span.start()] is :protected
    freebits.written_line_is_counted((old memory).line_after(offset, bytes, address), address)
  }

  report = memory.span_coverage(offset, bytes.size)
  prove reported(report, :raw) == 0
    and reported(report, :diverted) == 0
    and reported(report, :damaged) == 0
  report.protected() == report.line_count()
}

// Erasing

// After an erase, a byte of its span reads as zero, whatever then happens to other lines.
pub fn erased_byte_reads_as_zero(
  edit memory: Memory,
  offset: Size,
  length: Size,
  steps: [Step],
  at: Size,
) -> Bool {
  require is_inside(memory, offset, length), offset <= at < offset + length

  claim result

  proof freebits.written_byte_is_found(memory, offset, freebits.zero_run(length), at)
  _ = memory.erase_span(offset, length) catch _ { return true }
  carry_on(edit memory, at / line_size, steps)
  byte_or_none(memory, at) == 0
}

// Whatever has flipped, a byte outside the span reads as it would have before, or still can't be
// read. So an erase never makes up a neighbor's bytes.
pub fn erase_keeps_other_bytes(edit memory: Memory, offset: Size, length: Size, at: Size) -> Bool {
  require is_inside(memory, offset, length), at < line_size * memory.line_count()
  require at < offset or at >= offset + length

  claim result

  before = byte_or_none(memory, at)
  proof freebits.failed_read_leaves_line_lost(memory.slot(at / line_size), at / line_size)
  proof freebits.written_byte_is_found(memory, offset, freebits.zero_run(length), at)
  _ = memory.erase_span(offset, length) catch _ {}
  byte_or_none(memory, at) == before
}

// Returns a new memory to compare with, or none if the erase fails. A line that's wholly covered is
// the same in both, and has left nothing in the side table.
pub fn erased_line_is_as_new(
  edit memory: Memory,
  offset: Size,
  length: Size,
  address: Size,
) -> Memory? {
  require is_inside(memory, offset, length)
  require offset <= line_size * address, line_size * (address + 1) <= offset + length

  claim if result is some(fresh) {
    memory.stored_bytes(address) == fresh.stored_bytes(address)
      and memory.slot(address).diverted is none
  }

  proof freebits.covered_line_is_zeros(memory, Span { offset, length }, address)
  _ = memory.erase_span(offset, length) catch _ { return none }
  Memory(memory.line_count())
}

// An erase of whole lines is never refused, however damaged they are or full the side table is.
pub fn whole_lines_can_be_erased(edit memory: Memory, address: Size, count: Size) -> Bool {
  require address + count <= memory.line_count()

  claim result

  spec span = Span { offset: line_size * address, length: line_size * count }
  prove every placement in memory.placements_after(span, freebits.zero_run(span.length)) {
    placement is :protected
  } by {
    prove every other in address..address + count {
      freebits.placement_for(
        memory.line_after(span.offset, freebits.zero_run(span.length), other),
        other,
      ) is :protected
    } by {
      freebits.covered_line_is_zeros(memory, span, other)
    }
  }

  placed = memory.erase_span(line_size * address, line_size * count) catch _ { return false }
  placed.protected == count
}

// Scrubs and reports

// A scrub lists the lines that can't be read, and the report counts as many as damaged.
pub fn report_and_scrub_agree(edit memory: Memory, address: Size) -> Bool {
  require address < memory.line_count()

  claim result

  proof damaged_lines_are_counted(memory)
  report = memory.coverage()
  var scrubbed = copy memory
  damaged = scrubbed.scrub()
  if report.damaged != damaged.size { return false }

  _ = memory.read(address) catch _ { return damaged.has(address) }
  not damaged.has(address)
}

// Returns the report after a write and perhaps a hit, or none if the write fails. The line has
// moved from its old count to the right one, and no other count has changed.
pub fn written_line_is_reported(
  edit memory: Memory,
  address: Size,
  bytes: [u8; line_size],
  hit: Hit?,
) -> Coverage? {
  require address < memory.line_count()

  spec line = limbs.from_bytes(bytes)
  claim if result is some(report) {
    every finding: Finding {
      reported(report, finding) - Int(finding == expected_finding(line, address, hit))
        == (old memory).count(finding, 0, (old memory).line_count())
          - Int((old memory).finding_at(address) == finding)
    }
  }

  placement = memory.write(address, bytes) catch _ { return none }
  if placement is not :raw and hit is some(fault) { strike(edit memory, address, fault) }
  proof finding_is_expected(line, address, hit)
  proof one_line_moves(old memory, memory, address)
  memory.coverage()
}
