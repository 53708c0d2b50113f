// The tests of the whole-line calls, by subject.

import sim
import tasks

import ./src/fixtures {
  Address, bits_of, damage, diverted_at_7, flip_all, impostor, mixed_memory, model_lines, record,
}
import ./src/rules { Burst }
import ./src/samples { Kind, sample }

// The record, padded to fill a line.
fn payroll() -> Text { record.pad_end(line_size) }

fn payroll_memory() -> Memory {
  var memory = Memory(16)
  memory.write(7, payroll())
  memory
}

const whole_byte: [BitIndex; 8] = [80, 81, 82, 83, 84, 85, 86, 87]

// Writing and reading

test "a new memory is all zeros" {
  var memory = Memory(3)
  expect memory.line_count() == 3
  expect memory.read(each(0..3)) == [u8(0); 64]
  expect Memory(0).line_count() == 0
}

test "a new memory's lines are sealed as the plain code seals zeros, in every block" {
  memory = Memory(block_size + 2)
  zeros = packing.pack([0; 8]) else panic("a line of zeros always packs")
  for address, line in memory.lines {
    expect line == hamming.seal(zeros, hamming.salt_for(address))
  }
}

test "each kind of line reads back" (kind: Kind, seed: u64) {
  var memory = Memory(2)
  placement = memory.write(1, sample(kind, seed))
  expect kind is :noise or placement == :protected
  expect memory.read(1) == sample(kind, seed)
}

test "noise is stored as it is" {
  var memory = Memory(1)
  expect memory.write(0, sample(:noise, 1)) == :raw
  expect memory.stored_bytes(0) == sample(:noise, 1)
}

test "a line that isn't 64 bytes panics, even if it's 64 characters" {
  text = each("", " ".repeat(63), "Café is due on Friday.".pad_end(64))
  sim.allow_panics(1)
  expect tasks.isolated(() => {
    var memory = Memory(1)
    memory.write(0, text)
  }) fails tasks.StopReport { reason: :panic, .. }
}

test "failures say which line they're about" {
  expect "{Damaged { address: 3 }}" == "line 3 has more flipped bits than can be repaired"
  expect "{Unprotected { address: 3 }}" == "line 3 would have no room for check bits"
  expect "{SideTableFull { address: 3, capacity: 2 }}"
    == "line 3 needs a place in the side table, but its capacity of 2 is used up"
}

// Lines that resemble protected ones

test "a raw line that resembles a protected one is diverted, and reads back" (seed: u64) {
  var memory = Memory(6)
  expect memory.write(5, impostor(5, seed)) == :diverted
  expect memory.read(5) == impostor(5, seed)
}

test "a raw line is diverted if two or more of its words are valid, or a burst spoiled them" {
  spoiled = each(0..16)
  gap = each(1, 5, 41)
  var line = limbs.from_bytes(impostor(0, 1)), memory = Memory(1)
  for word in 0..4 {
    if (spoiled >> word) & 1 == 1 { line = limbs.flipped(line, 200 + gap * word) }
  }

  placement = memory.write(0, limbs.to_bytes(line))
  expect placement == if u8(spoiled).count_ones() <= 2 or gap == 1 { :diverted } else { :raw }
  expect memory.read(0) == limbs.to_bytes(line)
}

test "data that's a copy of a diverted line's marker reads back" {
  var memory = Memory(1)
  memory.write(0, impostor(0, 1))
  marker = memory.stored_bytes(0)
  memory.write(0, marker)
  expect memory.read(0) == marker
}

test "data that resembles a protected line after a burst is diverted" {
  var memory = payroll_memory(), full = Memory(16, side_capacity: 0)
  flip_all(edit memory, 7, [8, 9, 10])
  line = memory.stored_bytes(7)
  expect memory.write(7, line) == :diverted
  expect memory.read(7) == line

  expect full.write(7, line) fails SideTableFull { address: 7, capacity: 0 }
  expect full.read(7) == [u8(0); line_size]
}

test "data that resembles a protected line after any burst reads back" (
  kind: Kind,
  seed: u64,
  burst: Burst,
) {
  var memory = Memory(1)
  memory.write(0, sample(kind, seed))
  flip_all(edit memory, 0, bits_of(burst))
  line = memory.stored_bytes(0)
  memory.write(0, line)
  expect memory.read(0) == line and memory.repaired_bits == 0
}

// Places in the side table

test "a write that needs a full side table fails, and changes nothing" {
  var memory = Memory(2, side_capacity: 1)
  memory.write(0, impostor(0, 1))
  memory.write(1, sample(each(Kind.all), 1))
  before = copy memory
  expect memory.write(1, impostor(1, 2)) fails SideTableFull { address: 1, capacity: 1 }
  expect memory == before
}

test "a full side table still lets a diverted line be replaced by another" {
  var memory = Memory(1, side_capacity: 1)
  memory.write(0, impostor(0, 1))
  expect memory.write(0, impostor(0, 100)) == :diverted
  expect memory.read(0) == impostor(0, 100)
}

test "overwriting a diverted line frees its place" {
  var memory = Memory(2, side_capacity: 1)
  memory.write(0, impostor(0, 1))
  memory.write(0, sample(each(Kind.all), 1))
  expect memory.write(1, impostor(1, 1)) == :diverted
}

test "overwriting a diverted line frees its place, even if its marker is ruined" {
  var memory = Memory(2, side_capacity: 1)
  memory.write(0, impostor(0, 1))
  for bit in [40, 81, 122, 163] { memory.flip(0, bit) }
  expect memory.coverage().raw == 1
  memory.write(0, sample(:ascii, 1))
  expect memory.write(1, impostor(1, 1)) == :diverted
}

test "filling a memory with one misleading line doesn't fill the side table" {
  var memory = Memory(20_000)
  line = impostor(0, 1)
  for address in 0..20_000 { memory.write(address, line) }
  expect 1 <= memory.side_table.size() <= 6
}

// Flips and bursts

test "any one flip in a protected line is repaired, in the memory too" (kind: Kind, seed: u64) {
  var memory = Memory(3)
  if memory.write(2, sample(kind, seed)) != :protected { return }
  stored = memory.stored_bytes(2)
  for bit in 0..512 {
    memory.flip(2, bit)
    expect memory.stored_bytes(2) != stored
    expect memory.read(2) == sample(kind, seed)
    expect memory.stored_bytes(2) == stored and memory.repaired_bits == bit + 1
  }
}

test "two flips in a protected line never give wrong data" (
  kind: Kind,
  seed: u64,
  first: BitIndex,
) {
  var memory = Memory(1)
  line = sample(kind, seed)
  for second in 0..512 {
    if second == first or memory.write(0, line) != :protected { continue }
    memory.flip(0, first)
    memory.flip(0, second)
    if first % 4 == second % 4 {
      var marked = copy memory
      marked.lines[0] = marker(0)
      expect memory.read(0) fails Damaged { address: 0 }
      expect memory == marked
    } else {
      expect memory.read(0) == line
    }
  }
}

test "a read repairs three neighboring flips" {
  var memory = payroll_memory()
  flip_all(edit memory, 7, [8, 9, 10])
  expect memory.coverage().protected() == 16 and memory.coverage().raw == 0
  expect memory.read(7) == payroll().bytes and memory.repaired_bits == 3
  expect memory.stored_bytes(7) == payroll_memory().stored_bytes(7)
}

test "a garbled byte with two flips in one word is reported as damage" {
  var memory = payroll_memory()
  if each(true, false) {
    flip_all(edit memory, 7, whole_byte)
  } else {
    flip_all(edit memory, 7, [80, 81, 82, 84])
  }

  expect memory.coverage().raw == 0 and memory.coverage().damaged == 1
  expect memory.read(7) fails Damaged { address: 7 }
}

test "a diverted line survives two flips in its marker" (first: BitIndex) {
  var memory = Memory(1)
  line = impostor(0, 1)
  memory.write(0, line)
  stored = memory.stored_bytes(0)
  for second in 0..512 {
    memory.flip(0, first)
    memory.flip(0, second)
    expect memory.read(0) == line and memory.stored_bytes(0) == stored
  }
}

test "a diverted line survives a burst, and then a garbled byte" {
  line = diverted_at_7()
  var memory = payroll_memory()
  expect memory.write(7, line) == :diverted
  flip_all(edit memory, 7, [8, 9, 10])
  expect memory.read(7) == line
  flip_all(edit memory, 7, whole_byte)
  expect memory.read(7) == line
  expect memory.coverage().protected() == 15 and memory.coverage().diverted == 1
}

test "every line that isn't raw is right after a burst, or else reported as damaged" (
  bursts: List<Burst>,
) {
  // Line 7 is damaged from the start.
  var memory = mixed_memory(), lost: List<Size> = [7]
  written = List.filled_by(7, address => memory.read(address))
  damage(edit memory, 7)
  expect memory.scrub() == lost

  for burst in bursts {
    bits = bits_of(burst)
    is_repairable = not bits.any(bit => bits.any(other => other == bit + 4))
    for address in [0, 1, 2, 3, 4, 6, 7] { flip_all(edit memory, address, bits) }
    if not is_repairable { lost = [0, 1, 2, 3, 4, 7] }

    report = memory.coverage()
    expect report.raw == 1 and report.diverted == 1 and report.damaged == lost.size
    repaired = memory.repaired_bits + if is_repairable { 7 * bits.size } else { 0 }
    expect memory.scrub() == lost and memory.repaired_bits == repaired
    for address in 0..8 {
      expect (some(memory.read(address)) catch _ { none })
        == if lost.has(address) { none } else { some(written[address]) }
    }
  }
}

test "a flip in a raw line goes unnoticed" {
  var memory = Memory(1), line = sample(:noise, 1)
  memory.write(0, line)
  memory.flip(0, 9)
  line[1] ^= 2
  expect memory.read(0) == line and memory.repaired_bits == 0
}

// Damaged lines

test "a marker with no line in the side table is damaged" {
  var memory = Memory(2)
  memory.lines[1] = marker(1)
  expect memory.read(1) fails Damaged { address: 1 }
  expect memory.scrub() == [1] and memory.coverage().damaged == 1
}

test "a line that a scrub found damaged stays so after another flip" {
  var memory = Memory(1)
  memory.write(0, payroll())
  damage(edit memory, 0)
  expect memory.scrub() == [0]

  memory.flip(0, 200)
  expect memory.read(0) fails Damaged { address: 0 }
  expect memory.scrub() == [0] and memory.coverage().damaged == 1
}

test "a damaged line stays so through a burst and a garbled byte, until it's written" {
  var memory = payroll_memory()
  damage(edit memory, 7)
  expect memory.scrub() == [7]
  flip_all(edit memory, 7, [200, 201, 202, 203])
  expect memory.read(7) fails Damaged { address: 7 }
  flip_all(edit memory, 7, whole_byte)
  expect memory.read(7) fails Damaged { address: 7 }
  memory.write(7, payroll())
  expect memory.read(7) == payroll().bytes
}

test "a line that's scrubbed after every two flips is right, or else damaged from then on" (
  kind: Kind,
  seed: u64,
  hits: List<(BitIndex, BitIndex)>,
) {
  var memory = Memory(1), is_lost = false
  line = sample(kind, seed)
  if memory.write(0, line) != :protected { return }
  for (first, second) in hits {
    memory.flip(0, first)
    if second != first { memory.flip(0, second) }
    if second != first and second % 4 == first % 4 { is_lost = true }

    expect memory.coverage().damaged == Int(is_lost)
    expect memory.scrub().has(0) == is_lost
    expect (some(memory.read(0)) catch _ { none }) == if is_lost { none } else { some(line) }
  }
}

// Scrubs and reports

test "a scrub repairs what it can, and lists the rest" {
  var memory = mixed_memory()
  for address in [0, 1, 2, 3, 4, 6, 7] { memory.flip(address, 100) }
  for address in [1, 3] { memory.flip(address, 104) }
  expect memory.scrub() == [1, 3] and memory.repaired_bits == 5

  for address in [1, 3] { memory.write(address, sample(Kind.all[address], 1)) }
  expect memory.lines == mixed_memory().lines and memory.scrub() == []
}

test "a scrub repairs a burst across two limbs, one with a gap, and one at the end" {
  var memory = payroll_memory()
  flip_all(edit memory, 7, [62, 63, 64, 65])
  expect memory.scrub() == []
  flip_all(edit memory, 7, [300, 302, 303])
  expect memory.scrub() == []
  flip_all(edit memory, 7, [508, 509, 510, 511])
  expect memory.scrub() == []
  expect memory.repaired_bits == 11 and memory.read(7) == payroll().bytes
}

test "coverage counts each line once" {
  report = mixed_memory().coverage()
  expect Packing.all.map(used => report.protected_by(used)) == [2, 1, 1, 1, 1]
  expect "{report}" == "6 of 8 lines protected (75.0%), 1 raw, 1 diverted, 0 damaged"
}

test "a line that can be repaired is still covered, and one that can't is damaged" {
  var memory = mixed_memory()
  for address in [0, 1, 2, 3, 4, 6, 7] { memory.flip(address, 33) }
  expect memory.coverage() == mixed_memory().coverage()
  for address in [1, 6] { memory.flip(address, 37) }
  expect "{memory.coverage()}" == "5 of 8 lines protected (62.5%), 1 raw, 1 diverted, 1 damaged"
}

test "only full coverage is shown as 100%" {
  var memory = Memory(5000)
  expect "{memory.coverage()}".contains("(100.0%)")
    and "{Memory(0).coverage()}".contains("(100.0%)")
  memory.write(0, sample(:noise, 1))
  expect "{memory.coverage()}".contains("(99.9%)")
}

test "a scrub and a report reach both ends of every block" {
  ends = [0, block_size - 1, block_size, 2 * block_size - 1, 2 * block_size]
  var memory = Memory(2 * block_size + 1)
  for address in ends { memory.flip(address, 100) }
  expect memory.scrub() == [] and memory.repaired_bits == ends.size

  for address in ends { damage(edit memory, address) }
  expect memory.scrub() == ends
  expect memory.coverage().damaged == ends.size
  expect memory.coverage().line_count() == memory.line_count()
}

// The space that a line takes

// Uses a memory with only enough room for its lines, a byte for every 128 of them, and 8 KiB.
// `extra` bytes of that are held back. Returns the number of lines in its report.
fn use_in_tight_space(line_count: Size, extra: Size) -> Int {
  limits = tasks.Limits { memory: line_size * line_count + line_count / 128 + 8192 }
  tasks.isolated(limits, () => {
    held = List.filled(extra, u8(1))
    var memory = Memory(line_count)
    for address in 0..line_count by 1000 {
      memory.write(address, sample(Kind.all[address / 1000 % Kind.all.size], 1))
      _ = memory.read(address)
    }

    expect memory.scrub() == []
    report = memory.coverage()
    expect held.size == extra
    report.line_count()
  })
}

test "a line takes 64 bytes, which leaves no room for even one bit more" {
  line_count = 1 << 16
  expect use_in_tight_space(line_count, extra: 0) == line_count

  sim.allow_panics(1)
  expect use_in_tight_space(line_count, extra: line_count / 8) fails tasks.StopReport {
    reason: :memory,
    ..,
  }
}

test "a line's stored bytes are all that another memory needs to read and count it" (
  kind: Kind,
  other: Kind,
  seed: u64,
) {
  var source = Memory(1), target = Memory(1)
  if source.write(0, sample(kind, seed)) is :diverted { return }
  if target.write(0, sample(other, seed +% 1)) is :diverted { return }

  wanted = source.stored_bytes(0)
  for bit in 0..512 {
    if (wanted[bit / 8] ^ target.stored_bytes(0)[bit / 8]) & (u8(1) << (bit % 8)) != 0 {
      target.flip(0, bit)
    }
  }

  expect target == source and target.coverage() == source.coverage()
  expect target.read(0) == sample(kind, seed)
}

// Generated steps, against a model

type Step =
  | write(Address, Kind, u8)
  | write_impostor(Address, u8)
  | write_stored_bytes(Address, Address)
  | flip(Address, BitIndex)
  | scrub

// A memory with no packing and no faults. It only learns each line's placement from the real one.
type Model { lines: List<[u8; 64]>, placements: List<Placement> }

fn Model.count(self, placement: Placement) -> Int { @placements.count(other => other == placement) }

fn write_both(edit memory: Memory, edit model: Model, address: Address, line: [u8; 64]) {
  before = copy memory
  model.placements[address] = memory.write(address, line) catch _ {
    expect model.count(:diverted) == memory.side_capacity and model.placements[address] != :diverted
    expect memory == before
    return
  }

  model.lines[address] = line
}

test "it behaves like a list of lines" (side_capacity: Address, steps: List<Step>) {
  var memory = Memory(model_lines, side_capacity)
  var model = Model {
    lines: List.filled(model_lines, [0; 64]),
    placements: List.filled(model_lines, :protected),
  }

  for step in steps {
    match step {
      :write(address, kind, seed) =>
        write_both(edit memory, edit model, address, sample(kind, seed))
      :write_impostor(address, seed) => {
        write_both(edit memory, edit model, address, impostor(address, seed))
      }
      :write_stored_bytes(address, source) => {
        write_both(edit memory, edit model, address, memory.stored_bytes(source))
      }
      :flip(address, bit) => if model.placements[address] != :raw { memory.flip(address, bit) }
      :scrub => expect memory.scrub() == []
    }

    report = memory.coverage()
    expect report.protected() == model.count(:protected) and report.raw == model.count(:raw)
    expect report.diverted == model.count(:diverted) and report.diverted <= side_capacity
    for address, line in model.lines { expect memory.read(address) == line }
  }
}

// The same steps, against the fallbacks, which use only the plain code

// Models of a scrub and a report, which give each line to its fallback, in order and on one core.
fn Memory.model_scrub(edit self) -> List<Size> {
  var damaged = List<Size>()
  for address in 0..@line_count() {
    _ = @fallback_read(address) catch _ { damaged.push(address) }
  }

  damaged
}

fn Memory.model_coverage(self) -> Coverage {
  coverage.of_lines(0, @line_count(), address => @fallback_finding(address))
}

fn check_write(edit fast: Memory, edit plain: Memory, address: Size, line: [u8; 64]) {
  expect (some(fast.write(address, line)) catch _ { none })
    == (some(plain.fallback_write(address, line)) catch _ { none })
}

fn check_read(edit fast: Memory, edit plain: Memory, address: Size) {
  expect (some(fast.read(address)) catch _ { none })
    == (some(plain.fallback_read(address)) catch _ { none })
}

// Here flips pile up, and hit raw lines too.
test "the fast code agrees with the plain code, whatever flips" (
  side_capacity: Address,
  steps: List<(Step, Address?)>,
) {
  var fast = Memory(model_lines, side_capacity), plain = Memory(model_lines, side_capacity)
  for (step, then_read) in steps {
    match step {
      :write(address, kind, seed) => check_write(edit fast, edit plain, address, sample(kind, seed))
      :write_impostor(address, seed) =>
        check_write(edit fast, edit plain, address, impostor(address, seed))
      :write_stored_bytes(address, source) =>
        check_write(edit fast, edit plain, address, fast.stored_bytes(source))
      :flip(address, bit) => {
        fast.flip(address, bit)
        plain.flip(address, bit)
      }
      :scrub => expect fast.scrub() == plain.model_scrub()
    }

    if then_read is some(address) { check_read(edit fast, edit plain, address) }
    expect fast == plain and fast.coverage() == plain.model_coverage()
  }
}
