// A memory that squeezes each 64-byte line to make room for error correction.
//
// A line that can be squeezed by four bytes is stored with Hamming check bits, and any other is
// stored raw. No flag says which is which: a protected line is known by its valid codewords, or
// by the checks that a burst of flips makes them fail. The rare raw line that looks like that by
// chance is diverted to a small side table.
//
// hamming.stet and packing.stet are the plain code, which defines the format and handles the rare
// cases. The code in src/fast/ handles the rest, and is proved to agree with it. So each call here
// tries the fast code, and has a fallback that uses only the plain code. These calls take whole
// lines, and src/span_reads.stet and src/span_writes.stet build on them.

pub module

part src/span_reads, src/span_writes, src/span_drafts, src/span_definitions
part src/proofs/freebits, src/proofs/span_writes

must only panic explicitly

import parallel
import cpu/simd512

import ./src/coverage { Finding, reported }
import ./src/fast/checks
import ./src/fast/decode
import ./src/fast/encode
import ./src/hamming
import ./src/limbs { Limbs }
import ./src/packing
import ./src/rules
import ./src/side_table { SideTable }
import ./src/span { Span }

pub const line_size = 64

// Each call starts to fetch the line this far ahead, in case it's part of a run.
const lookahead = 4

// Work on the whole memory is shared among the cores in blocks of this many lines, which is 2 MiB.
const block_size = 1 << 15

pub type BitIndex = limbs.BitIndex
pub type Coverage = coverage.Coverage
pub type Packing = packing.Packing

// How a line is kept. Only a protected one has check bits.
pub type Placement = protected | raw | diverted

// The line at this address had to be diverted, and there was no room for it.
pub data SideTableFull { address: Size, capacity: Size }

SideTableFull is Shown {
  fn text(self) -> Text {
    "line {@address} needs a place in the side table, but its capacity of {@capacity} is used up"
  }
}

// The line at this address has flips that can't be repaired. Writing all of it makes it usable.
pub data Damaged { address: Size }

Damaged is Shown {
  fn text(self) -> Text { "line {@address} has more flipped bits than can be repaired" }
}

// An address is the number of a line, from 0 up to `line_count()`.
pub type Memory {
  lines: List<Limbs>,
  side_table: SideTable,
  pub readonly side_capacity: Size,
  // How many flips the check bits have undone so far.
  pub readonly repaired_bits: Int = 0,
}
  claim @side_table.size() <= @side_capacity
  claim @side_table.covers(@lines.size)
  claim every pub method {
    @lines.size == old @lines.size and @side_capacity == old @side_capacity
  }
  // Only a write or an erase can take a place in the side table, or free one.
  claim every pub method except [write, write_span, erase_span] {
    identical(@side_table, old @side_table)
  }
  claim every pub method except [read, read_span, read_span_into, write_span, erase_span, scrub] {
    @repaired_bits == old @repaired_bits
  }
  // Nothing else ever changes, so there's nowhere to note which lines are protected.
  claim every pub method {
    identical(self, Memory {
      ..old self,
      lines: @lines,
      side_table: @side_table,
      repaired_bits: @repaired_bits,
    })
  }

// Makes a memory of zeros. The side table's default capacity is well over twice what it needs if
// every line is random.
pub fn Memory.new(line_count: Size, side_capacity: Size? = none) -> Memory {
  claim never panics
  claim result.line_count() == line_count
  claim result.places_used() == 0 and result.repaired_bits == 0
  claim result.side_capacity == (side_capacity else (16 + line_count / 4096))
  claim every address in 0..line_count { result.slot(address) == slot_for([0; 8], address) }

  var lines = List<Limbs>.filled(line_count, [0; 8])
  lines.parallel_chunks(block_size, (start, edit block) => seal_zeros(edit block, start))
  Memory {
    lines,
    side_table: SideTable(line_count),
    side_capacity: side_capacity else (16 + line_count / 4096),
  }
}

// A line of zeros packs to zeros, so it only needs check bits.
simd fn seal_zeros(edit block: [Limbs], start: Size) {
  require start + block.size <= 1 << 56

  claim every i in 0..block.size {
    block[i] == hamming.seal([0; 8], hamming.salt_for(start + i))
  }

  for i, edit line in block {
    line = checks.with_check_bits([0; 8], hamming.salt_for(start + i))
  }
}

pub fn Memory.line_count(self) -> Size { @lines.size }

// Stores 64 bytes, with check bits if there's room for them. A write that fails changes nothing.
pub inline fn Memory.write(edit self, address: Size, bytes: [u8]) -> ignorable Placement
    fails SideTableFull {
  require address < @line_count(), bytes.size == line_size

  spec wanted = limbs.from_bytes(bytes)
  claim never panics
  claim fails
    == (placement_for(wanted, address) is :diverted and not (old self).has_room_for(address))
  claim if fails { identical(self, old self) }
  claim if succeeds {
    result == placement_for(wanted, address) and @slot(address) == slot_for(wanted, address)
  }

  claim @changes_only(address, old self)

  // Whether a line is protected or raw leaves no trace outside its own 64 bytes.
  claim if @places_used_by(address) == 0 and (old self).places_used_by(address) == 0 {
    identical(@side_table, old @side_table)
  }

  // A line has a place in the side table only for as long as it's diverted.
  claim @places_used() - @places_used_by(address)
    == (old self).places_used() - (old self).places_used_by(address)

  // This gives the caller a version for AVX-512, so that the line can stay in a register.
  simd512.enable()
  @lines.prefetch(address + lookahead)
  if not @side_table.may_have(address) {
    line = limbs.from_bytes(bytes)
    salt = hamming.salt_for(address)
    if encode.protected_line(line, salt) is some(sealed) {
      // The steps here and in `fallback_write` keep this proof short enough for a user's release.
      prove placement_for(wanted, address) is :protected
        and slot_for(wanted, address) == Slot { stored: sealed, diverted: none }
      @lines[address] = sealed
      return :protected
    }

    if not hamming.looks_protected(checks.parities(line) ^ salt) {
      // No packing fits, and it can't mislead a read.
      prove placement_for(wanted, address) is :raw
        and slot_for(wanted, address) == Slot { stored: line, diverted: none }
      @lines[address] = line
      return :raw
    }
  }

  @fallback_write(address, bytes)
}

// Writes any line. `write` only needs it where the side table may have to change.
simd fn Memory.fallback_write(edit self, address: Size, bytes: [u8]) -> Placement
    fails SideTableFull {
  require address < @line_count(), bytes.size == line_size

  line = limbs.from_bytes(bytes)
  salt = hamming.salt_for(address)
  if packing.pack(line) is some(packed) {
    // A packing fits.
    prove placement_for(line, address) is :protected
    @store(address, hamming.seal(packed, salt))
    :protected
  } else if hamming.looks_protected(hamming.syndrome(line, salt)) {
    // None fits, and it could mislead a read.
    prove placement_for(line, address) is :diverted
    @divert(address, line)
    :diverted
  } else {
    // None fits, and it couldn't.
    prove placement_for(line, address) is :raw
    @store(address, line)
    :raw
  }
}

inline fn Memory.store(edit self, address: Size, stored: Limbs) {
  require address < @lines.size

  @lines[address] = stored
  @side_table.remove(address)
}

fn Memory.divert(edit self, address: Size, line: Limbs) fails SideTableFull {
  require address < @lines.size

  if @side_table.size() == @side_capacity and not @side_table.has(address) {
    fail SideTableFull { address, capacity: @side_capacity }
  }

  @side_table.put(address, line)
  @lines[address] = marker(address)
}

// What's stored in a diverted line's own place, so that reading other lines needs no lookup. A
// marker with no line in the side table stands for a damaged line.
fn marker(address: Size) -> Limbs { hamming.seal(packing.no_line, hamming.salt_for(address)) }

// Returns the 64 bytes that were last written. If a protected line has flips, this repairs the
// stored line too, so that they can't pile up. If it can't, it replaces the line with a marker, so
// that later flips can't make it pass for good data. A flip in a raw line goes unnoticed.
pub inline fn Memory.read(edit self, address: Size) -> [u8; line_size] fails Damaged {
  require address < @line_count()

  spec contents = contents_of((old self).slot(address), address)
  claim if contents is some(line) {
    succeeds and result == limbs.to_bytes(line)
  } else {
    fails Damaged { address: failed } and failed == address
  }

  claim @slot(address) == after_read((old self).slot(address), address)
  claim @repaired_bits == old @repaired_bits + repairs_in((old self).slot(address), address)
  claim @changes_only(address, old self)
  claim never allocates
  claim never panics except [count_is_full]

  // This gives the caller a version for AVX-512, so that the line can stay in a register.
  simd512.enable()
  @lines.prefetch(address + lookahead)
  if decode.intact_line(@lines[address], hamming.salt_for(address)) is some(line) {
    return limbs.to_bytes(line)
  }

  @fallback_read(address)
}

// Reads any line. `read` only needs it for one that has flips, or for a marker.
simd fn Memory.fallback_read(edit self, address: Size) -> [u8; line_size] fails Damaged {
  require address < @line_count()

  found = @examine(address)
  @lines[address] = found.mended
  @count_repairs(found.repairs)
  if found.finding is :damaged { fail Damaged { address } }
  limbs.to_bytes(found.contents)
}

// All that a close look at one stored line can tell.
data Examination {
  finding: Finding,
  // The line's data, which is zeros if it's damaged. An optional wouldn't stay in registers.
  contents: Limbs,
  // What a read stores in its place, and the number of flips that the check bits undid.
  mended: Limbs,
  repairs: Int,
}

// Works out what any line holds, whatever has flipped, and changes nothing. It's inlined, so that
// each caller pays only for the fields that it uses.
inline fn Memory.examine(self, address: Size) -> Examination {
  require address < @lines.size

  spec slot = @slot(address)
  claim result.finding == finding_for(slot, address)
  claim contents_of(slot, address)
    == if result.finding is :damaged { none } else { some(result.contents) }
  claim result.mended == after_read(slot, address).stored
  claim result.repairs == repairs_in(slot, address)

  stored = @lines[address]
  failed = hamming.syndrome(stored, hamming.salt_for(address))
  if not hamming.looks_protected(failed) {
    return Examination { finding: :raw, contents: stored, mended: stored, repairs: 0 }
  }

  var repairs = 0
  if hamming.repair(stored, failed) is some(done) {
    repairs = done.flips
    packed = hamming.unseal(done.line)
    if packing.packing_of(packed) is some(used) {
      contents = packing.unpack_as(used, packed)
      return Examination { finding: :protected(used), contents, mended: done.line, repairs }
    }
  }

  // It's a marker, or it's beyond repair. Either way, only the side table can have its data.
  aside = @side_table.get(address)
  finding: Finding = if aside is none { :damaged } else { :diverted }
  Examination { finding, contents: aside else [0; 8], mended: marker(address), repairs }
}

inline fn Memory.count_repairs(edit self, flips: Int) {
  @repaired_bits = @repaired_bits.checked_add(flips) else count_is_full()
}

// This is apart from its caller so that the claims can allow this panic, and no other.
fn count_is_full() -> never { panic("repairing 2^63 bits would take centuries") }

// Repairs every line that can be repaired, and returns the addresses of those that can't. Call it
// now and then, so that a line that's seldom read doesn't collect a second flip.
pub fn Memory.scrub(edit self) -> List<Size> {
  claim never panics except [count_is_full]
  claim result == (old self).unreadable(0, (old self).line_count())
  claim @repaired_bits == old @repaired_bits + (old self).repairs(0, (old self).line_count())
  claim @line_count() == (old self).line_count()
  claim every address in 0..@line_count() {
    @slot(address) == after_read((old self).slot(address), address)
  }

  // Flips are rare, so all the cores look for them, and then this one repairs what they found.
  var damaged = List<Size>()
  for block, is_intact in @intact_blocks() {
    spec done = min(block * block_size, @lines.size)

    invariant damaged == (old self).unreadable(0, done)
    invariant @repaired_bits == old @repaired_bits + (old self).repairs(0, done)
    invariant every address in 0..@line_count() {
      @slot(address)
        == if address < block * block_size {
          after_read((old self).slot(address), address)
        } else {
          (old self).slot(address)
        }
    }

    proof unreadable_by_block(old self, self, block)
    proof repairs_by_block(old self, self, block)
    if not is_intact { @scrub_block(block, edit damaged) }
  }

  damaged
}

fn Memory.block_count(self) -> Size { @lines.size.ceil_div(block_size) }

// The first address in a block, and the one after its last.
fn Memory.bounds(self, block: Size) -> (Size, Size) {
  require block < @block_count()

  (block * block_size, min((block + 1) * block_size, @lines.size))
}

fn Memory.intact_blocks(self) -> List<Bool> {
  parallel.filled_by(@block_count(), block => @is_intact(block))
}

// Whether every line in a block can be read, with nothing to repair.
simd fn Memory.is_intact(self, block: Size) -> Bool {
  require block < @block_count()

  claim if result {
    every address in @bounds(block).0..@bounds(block).1 { @is_intact_at(address) }
  }

  (start, end) = @bounds(block)
  for address in start..end {
    invariant every done in start..address { @is_intact_at(done) }

    proof marker_is_sound(address)
    if decode.intact_finding(@lines[address], hamming.salt_for(address)) is none {
      if @lines[address] != marker(address) or not @side_table.has(address) { return false }
    }
  }

  true
}

simd fn Memory.scrub_block(edit self, block: Size, edit damaged: List<Size>) {
  require block < @block_count()

  spec bounds = (old self).bounds(block)
  claim damaged == old damaged + (old self).unreadable(bounds.0, bounds.1)
  claim @repaired_bits == old @repaired_bits + (old self).repairs(bounds.0, bounds.1)
  claim @line_count() == (old self).line_count()
  claim every address in 0..@line_count() {
    @slot(address)
      == if @bounds(block).0 <= address < @bounds(block).1 {
        after_read((old self).slot(address), address)
      } else {
        (old self).slot(address)
      }
  }

  (start, end) = @bounds(block)
  for address in start..end {
    invariant damaged == old damaged + (old self).unreadable(start, address)
    invariant @repaired_bits == old @repaired_bits + (old self).repairs(start, address)
    invariant every other in 0..@line_count() {
      @slot(other)
        == if start <= other < address {
          after_read((old self).slot(other), other)
        } else {
          (old self).slot(other)
        }
    }

    _ = @read(address) catch _ { damaged.push(address) }
  }
}

// Counts the lines by how they're stored. There are no flags to count, so this looks at each line.
pub fn Memory.coverage(self) -> Coverage {
  claim never panics
  claim result.line_count() == @line_count()
  claim every finding: Finding {
    reported(result, finding) == @count(finding, 0, @line_count())
  }

  var total = coverage.empty()
  for block, part in parallel.filled_by(@block_count(), block => @block_coverage(block)) {
    spec done = min(block * block_size, @lines.size)

    invariant total.line_count() == done
    invariant every finding: Finding { reported(total, finding) == @count(finding, 0, done) }

    coverage.add(edit total, part)
  }

  total
}

fn Memory.block_coverage(self, block: Size) -> Coverage {
  require block < @block_count()

  claim result.line_count() == @bounds(block).1 - @bounds(block).0
  claim every finding: Finding {
    reported(result, finding) == @count(finding, @bounds(block).0, @bounds(block).1)
  }

  (start, end) = @bounds(block)
  @lines_coverage(start, end)
}

simd fn Memory.lines_coverage(self, start: Size, end: Size) -> Coverage {
  require start <= end <= @lines.size

  claim result.line_count() == end - start
  claim every finding: Finding { reported(result, finding) == @count(finding, start, end) }

  coverage.of_lines(start, end, address => @look_at(address))
}

inline fn Memory.look_at(self, address: Size) -> Finding {
  require address < @lines.size

  claim result == finding_for(@slot(address), address)

  decode.intact_finding(@lines[address], hamming.salt_for(address)) else @fallback_finding(address)
}

// Looks at any line. `coverage` only needs it for one that has flips, or for a marker.
simd fn Memory.fallback_finding(self, address: Size) -> Finding {
  require address < @lines.size

  claim result == finding_for(@slot(address), address)

  @examine(address).finding
}

// Flips one stored bit, as a fault in the hardware would. Bit b is bit b % 8 of byte b / 8.
pub simd fn Memory.flip(edit self, address: Size, bit: BitIndex) {
  require address < @line_count()

  claim never panics
  claim @slot(address) == with_flip((old self).slot(address), bit)
  claim @changes_only(address, old self)

  @lines[address] = limbs.flipped(@lines[address], bit)
}

// Returns what the memory really holds at an address, with its packing, check bits and flips.
pub fn Memory.stored_bytes(self, address: Size) -> [u8; line_size] {
  require address < @line_count()

  claim never panics
  claim result == limbs.to_bytes(@slot(address).stored)

  limbs.to_bytes(@lines[address])
}

// The claims above are written in terms of these definitions, which are never compiled.

// All that a memory keeps for one address.
internal data Slot { stored: Limbs, diverted: Limbs? }

internal spec fn Memory.slot(self, address: Size) -> Slot {
  require address < @lines.size

  Slot { stored: @lines[address], diverted: @side_table.get(address) }
}

internal spec fn Memory.changes_only(self, address: Size, before: Memory) -> Bool {
  @lines.size == before.lines.size
    and @side_capacity == before.side_capacity
    and every other in 0..@lines.size { other == address or @slot(other) == before.slot(other) }
}

// The addresses from `start` up to `end` at which a read would fail, in order.
internal spec fn Memory.unreadable(self, start: Size, end: Size) -> [Int] {
  range_list(start, end).filter(address => @is_unreadable(address))
}

internal spec fn Memory.is_unreadable(self, address: Int) -> Bool {
  0 <= address < @lines.size and contents_of(@slot(address), address) is none
}

// The number of bits that reading the lines from `start` up to `end` would repair.
spec fn Memory.repairs(self, start: Size, end: Size) -> Int {
  range_list(start, end).sum(address => @repairs_at(address))
}

spec fn Memory.repairs_at(self, address: Int) -> Int {
  if 0 <= address < @lines.size { repairs_in(@slot(address), address) } else { 0 }
}

// Whether a read would succeed, and change nothing.
spec fn Memory.is_intact_at(self, address: Size) -> Bool {
  require address < @lines.size

  after_read(@slot(address), address) == @slot(address)
    and not @is_unreadable(address)
    and @repairs_at(address) == 0
}

// The number of lines from `start` up to `end` that have this finding.
internal spec fn Memory.count(self, finding: Finding, start: Size, end: Size) -> Int {
  range_list(start, end).count(address => @finding_at(address) == finding)
}

// It's none if there's no line at this address.
internal spec fn Memory.finding_at(self, address: Int) -> Finding? {
  if 0 <= address < @lines.size { finding_for(@slot(address), address) } else { none }
}

internal spec fn Memory.has_room_for(self, address: Size) -> Bool {
  @places_used() - @places_used_by(address) < @side_capacity
}

internal spec fn Memory.places_used(self) -> Int { @side_table.size() }

spec fn Memory.places_used_by(self, address: Size) -> Int { Int(@side_table.holds(address)) }

internal spec fn placement_for(line: Limbs, address: Size) -> Placement {
  if packing.pack(line) is not none { return :protected }
  if hamming.looks_protected(hamming.syndrome(line, hamming.salt_for(address))) {
    :diverted
  } else {
    :raw
  }
}

internal spec fn slot_for(line: Limbs, address: Size) -> Slot {
  if packing.pack(line) is some(packed) {
    Slot { stored: hamming.seal(packed, hamming.salt_for(address)), diverted: none }
  } else if placement_for(line, address) is :diverted {
    Slot { stored: marker(address), diverted: line }
  } else {
    Slot { stored: line, diverted: none }
  }
}

// What a read leaves of a damaged line.
internal spec fn lost_slot(address: Size) -> Slot {
  Slot { stored: marker(address), diverted: none }
}

internal spec fn with_flip(slot: Slot, bit: BitIndex) -> Slot {
  Slot { ..slot, stored: limbs.flipped(slot.stored, bit) }
}

internal spec fn with_burst(slot: Slot, burst: rules.Burst) -> Slot {
  Slot { ..slot, stored: rules.after_burst(slot.stored, burst) }
}

spec fn passes_for_raw(slot: Slot, address: Size) -> Bool {
  not hamming.looks_protected(hamming.syndrome(slot.stored, hamming.salt_for(address)))
}

// The stored line with its flips undone, or none if the check bits can't say where they are.
spec fn repaired(slot: Slot, address: Size) -> Limbs? {
  failed = hamming.syndrome(slot.stored, hamming.salt_for(address))
  if failed == 0 { some(slot.stored) } else { hamming.repair(slot.stored, failed)?.line }
}

internal spec fn after_read(slot: Slot, address: Size) -> Slot {
  if passes_for_raw(slot, address) { return slot }
  if repaired(slot, address) is some(sealed)
      and packing.unpack(hamming.unseal(sealed)) is not none {
    return Slot { ..slot, stored: sealed }
  }

  Slot { ..slot, stored: marker(address) }
}

// The number of flips that a read undoes by the check bits.
internal spec fn repairs_in(slot: Slot, address: Size) -> Int {
  failed = hamming.syndrome(slot.stored, hamming.salt_for(address))
  if failed == 0 or not hamming.looks_protected(failed) { return 0 }
  if hamming.repair(slot.stored, failed) is some(done) { done.flips } else { 0 }
}

// The line that a read finds, or none if it's damaged.
internal spec fn contents_of(slot: Slot, address: Size) -> Limbs? {
  if passes_for_raw(slot, address) { return slot.stored }
  sealed = repaired(slot, address) else return slot.diverted
  packing.unpack(hamming.unseal(sealed)) else slot.diverted
}

// What the coverage report counts a line as. It's protected if a read would unpack it.
internal spec fn finding_for(slot: Slot, address: Size) -> Finding {
  // A proof about a count of lines gets lost if it looks inside this.
  opaque

  if passes_for_raw(slot, address) { return :raw }
  if repaired(slot, address) is some(sealed)
      and packing.packing_of(hamming.unseal(sealed)) is some(used) {
    return :protected(used)
  }

  if slot.diverted is none { :damaged } else { :diverted }
}
