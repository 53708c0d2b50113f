// The tests of writing and erasing spans, by subject, and of all the span calls together.

import sim
import tasks

import ./fixtures {
  Address, bits_of, damage, damaged_record_memory, diverted_at_6, diverted_at_7, flip_all, impostor,
  invoice, mixed_memory, model_lines, record, record_memory, spaces, zeros,
}
import ./rules { Burst }
import ./samples { sample }

// The bounds of a span

test "an empty span touches no line, even a damaged one that it starts in" {
  var memory = damaged_record_memory()
  before = copy memory
  expect memory.read_span(each(0, 128, 130, 1024), 0) == []
  expect memory.write_span(each(0, 128, 130, 1024), "") == Placements {}
  expect memory == before and Memory(0).span_coverage(0, 0).line_count() == 0
}

test "a span that passes the end panics" {
  (offset, length) = each((1024, 1), (1025, 0), (1000, 25), (0, 1025))
  sim.allow_panics(3)
  expect tasks.isolated(
    () => record_memory().span_coverage(offset, length)
  ) fails tasks.StopReport { reason: :panic, .. }
  expect tasks.isolated(() => {
    var memory = record_memory()
    memory.read_span(offset, length)
  }) fails tasks.StopReport { reason: :panic, .. }

  expect tasks.isolated(() => {
    var memory = record_memory()
    memory.write_span(offset, spaces(length))
  }) fails tasks.StopReport { reason: :panic, .. }
}

test "an erase that passes the end panics" {
  (offset, length) = each((1024, 1), (1025, 0), (1000, 25), (0, 1025))
  sim.allow_panics(1)
  expect tasks.isolated(() => {
    var memory = record_memory()
    memory.erase_span(offset, length)
  }) fails tasks.StopReport { reason: :panic, .. }
}

// What an erase leaves

test "an erase zeroes its bytes, and keeps the others" {
  var memory = record_memory()
  expect memory.erase_span(120, 7) == Placements { protected: 1 }
  expect memory.erase_span(130, 0) == Placements {}
  expect memory.erase_span(1024, 0) == Placements {}
  expect memory.read_span(120, 25) == concat([zeros(7), " is due on Friday."])
}

test "a raw line stays so until an erase gives it slack" {
  var memory = record_memory()
  memory.write_span(256, invoice)
  expect memory.write_span(273, [0xc3, 0xa9]) == Placements { raw: 1 }
  expect memory.erase_span(256, 1) == Placements { raw: 1 }
  expect memory.erase_span(273, 2) == Placements { protected: 1 }
  expect memory.read(4)
    == "\0he invoice for F\0\0ruary has been paid, and the statement is due".bytes
}

test "erasing everything leaves a new memory" {
  var memory = record_memory(side_capacity: 1)
  memory.write(7, diverted_at_7())
  expect memory.write(9, diverted_at_6()) == :raw
  damage(edit memory, 3)
  expect memory.erase_span(0, 1024) == Placements { protected: 16 }
  for address in 0..16 {
    expect memory.stored_bytes(address) == Memory(16).stored_bytes(address)
  }

  expect memory == Memory(16, side_capacity: 1)
  expect memory.write(6, diverted_at_6()) == :diverted
}

// Flips in a line that is partly covered

test "writing part of a line repairs the rest, and counts its flips once" {
  var memory = record_memory()
  flip_all(edit memory, 2, [8, 9, 10])
  expect memory.write_span(138, "Monday") == Placements { protected: 1 }
  expect memory.repaired_bits == 3
  expect memory.read_span(120, 25) == "Payroll is due on Monday.".bytes
  expect memory.repaired_bits == 3
}

test "an erase counts the flips in a line that it partly covers, and no others" {
  var memory = record_memory()
  memory.flip(1, 300)
  flip_all(edit memory, 2, [8, 9, 10])
  expect memory.erase_span(64, 74) == Placements { protected: 2 }
  expect memory.repaired_bits == 3
  expect memory.read_span(120, 25) == concat([zeros(18), "Friday."])
  expect memory.repaired_bits == 3
}

type Within = Size where it < line_size

// Writes "!" at an offset, or else erases the byte there.
fn change_byte(edit memory: Memory, offset: Size, is_erase: Bool) {
  if is_erase { memory.erase_span(offset, 1) } else { memory.write_span(offset, "!") }
}

test "writing or erasing part of a line after a burst keeps the rest right, or else is refused" (
  burst: Burst,
  within: Within,
) {
  for is_erase in [false, true] {
    // Line 6 is diverted, and line 7 is damaged from the start.
    for address in [0, 1, 2, 3, 4, 6, 7] {
      var memory = mixed_memory(), wanted = memory.read(address)
      if address == 7 {
        damage(edit memory, 7)
        expect memory.scrub() == [7]
      }

      flip_all(edit memory, address, bits_of(burst))
      offset = line_size * address + within
      wanted[within] = if is_erase { 0 } else { '!' }
      if address == 7 or (address != 6 and rules.hits_a_word_twice(burst)) {
        expect change_byte(edit memory, offset, is_erase) fails Damaged { address }
        expect memory.read(address) fails Damaged { address }
      } else {
        change_byte(edit memory, offset, is_erase)
        expect memory.read(address) == wanted
      }
    }
  }
}

// Damaged lines

test "a damaged line refuses a write of part of it, and takes a write of all of it" {
  var memory = damaged_record_memory()
  memory.flip(1, 300)
  var marked = copy memory
  marked.lines[2] = marker(2)
  expect memory.write_span(124, "0123456789") fails Damaged { address: 2 }
  expect memory == marked and memory.repaired_bits == 0

  expect memory.read_span(120, 25) fails Damaged { address: 2 }
  expect memory.repaired_bits == 1
  expect memory.write_span(127, spaces(65)) == Placements { protected: 2 }
  expect memory.read_span(120, 72) == concat(["Payroll", spaces(65)])
  expect memory.scrub() == []
}

test "erasing a damaged line makes it usable, whether or not a read had found the damage" {
  var memory = record_memory()
  for address in [3, 4] { damage(edit memory, address) }
  expect memory.read(3) fails Damaged { address: 3 }
  expect memory.erase_span(150, 200) == Placements { protected: 4 }
  expect memory.read_span(150, 200) == zeros(200)
  expect memory.read_span(120, 25) == record.bytes
  expect memory.scrub() == [] and memory.repaired_bits == 0
}

test "erasing part of a damaged line is refused, so that the rest of it isn't made up" {
  var memory = damaged_record_memory()
  memory.flip(1, 300)
  if each(false, true) { expect memory.read(2) fails Damaged { address: 2 } }
  var marked = copy memory
  marked.lines[2] = marker(2)
  (offset, length) = each((120, 10), (130, 2), (129, 200))
  expect memory.erase_span(offset, length) fails Damaged { address: 2 }
  expect memory.erase_span(130, 0) == Placements {}
  expect memory == marked
  expect memory.read_span(138, 6) fails Damaged { address: 2 }

  expect memory.erase_span(128, 64) == Placements { protected: 1 }
  expect memory.read_span(120, 25) == concat(["Payroll ", zeros(17)])
}

test "a line that refused a write or an erase stays damaged after another flip" {
  var refused = damaged_record_memory()
  if each(true, false) {
    expect refused.erase_span(120, 25) fails Damaged { address: 2 }
  } else {
    expect refused.write_span(138, "Monday") fails Damaged { address: 2 }
  }

  for bit in 0..512 {
    var memory = copy refused
    memory.flip(2, bit)
    expect "{memory.span_coverage(120, 25)}"
      == "1 of 2 lines protected (50.0%), 0 raw, 0 diverted, 1 damaged"
    expect memory.read_span(120, 25) fails Damaged { address: 2 }
    expect memory.read_span(120, 8) == "Payroll ".bytes
  }
}

test "a write that finds damage reads that line, and doesn't repair its other end" {
  var memory = damaged_record_memory()
  memory.flip(1, 300)
  var after_read = copy memory
  expect after_read.read(2) fails Damaged { address: 2 }

  expect memory.write_span(120, spaces(25)) fails Damaged { address: 2 }
  expect memory == after_read and memory.repaired_bits == 0
  expect memory.stored_bytes(1) != record_memory().stored_bytes(1)

  memory.flip(2, 5)
  expect memory.write_span(120, spaces(25)) fails Damaged { address: 2 }
  expect memory.lines == after_read.lines and memory.repaired_bits == 1
}

test "an erase with two damaged ends marks only the one that it names" {
  var memory = damaged_record_memory()
  damage(edit memory, 1)
  stored = memory.stored_bytes(2)
  expect memory.erase_span(120, 25) fails Damaged { address: 1 }
  expect memory.stored_bytes(1) == limbs.to_bytes(marker(1)) and memory.stored_bytes(2) == stored

  expect memory.erase_span(64, 64) == Placements { protected: 1 }
  expect memory.erase_span(120, 25) fails Damaged { address: 2 }
  expect memory.erase_span(128, 64) == Placements { protected: 1 }
  expect memory.read_span(120, 25) == zeros(25)
}

// Protection

test "insisting on protection refuses a letter that would make its line raw" {
  var memory = record_memory()
  expect memory.write_span(256, invoice, must_protect: true) == Placements { protected: 1 }
  expect memory.write_span(273, [0xc3, 0xa9], must_protect: true) fails Unprotected { address: 4 }
  expect memory.read_span(256, 64) == invoice.bytes

  expect memory.write_span(273, [0xc3, 0xa9]) == Placements { raw: 1 }
  report = memory.span_coverage(256, 1)
  expect report.line_count() == 1 and report.raw == 1
}

test "a write that's refused for lack of protection doesn't repair a flip" {
  var memory = Memory(16)
  memory.write_span(256, invoice)
  memory.flip(4, 33)
  before = copy memory
  expect memory.write_span(273, [0xc3, 0xa9], must_protect: true) fails Unprotected { address: 4 }
  expect memory == before and memory.repaired_bits == 0
}

test "lines that are full of text in another alphabet get no protection, wherever they start" {
  sentence = each(
    "Счёт за февраль оплачен, а зарплату выдадут в пятницу. ",
    "Το τιμολόγιο του Φεβρουαρίου έχει πληρωθεί. ",
    "二月の請求書は支払い済みで、給料日は金曜日です。",
  )
  text = sentence.repeat(10)
  for start in 0..line_size {
    var memory = Memory(8)
    expect memory.write_span(0, text.bytes[start..start + 512]).protected == 0
  }
}

test "damage is reported first, then a lack of protection, and then a full side table" {
  var memory = record_memory(side_capacity: 0)
  damage(edit memory, 8)
  bytes = concat(["a", diverted_at_7()])
  expect memory.write_span(447, concat([bytes, "b"]), must_protect: true) fails Damaged {
    address: 8,
  }

  expect memory.write_span(447, bytes, must_protect: true) fails Unprotected { address: 7 }
  expect memory.write_span(447, bytes) fails SideTableFull { address: 7, capacity: 0 }
  expect memory.read_span(384, 128) == [u8(0); 128]
}

// Places in the side table

test "a place that a later line gives up can serve an earlier one" {
  var memory = record_memory(side_capacity: 1)
  memory.write(7, diverted_at_7())
  expect memory.write_span(384, diverted_at_6() + spaces(64))
    == Placements { protected: 1, diverted: 1 }
  expect memory.write_span(384, diverted_at_6() + diverted_at_7()) fails SideTableFull {
    address: 7,
    capacity: 1,
  }

  expect memory.read_span(384, 128) == diverted_at_6() + spaces(64)
}

test "a line that stays diverted keeps its place, even from an earlier one" {
  var memory = record_memory(side_capacity: 1)
  memory.write(7, diverted_at_7())
  before = copy memory
  expect memory.write_span(384, diverted_at_6() + diverted_at_7()) fails SideTableFull {
    address: 6,
    capacity: 1,
  }

  expect memory == before
}

test "a line that an erase leaves protected gives up its place in the side table" {
  var memory = record_memory(side_capacity: 1)
  memory.write(7, diverted_at_7())
  expect memory.write(6, diverted_at_6()) fails SideTableFull { address: 6, capacity: 1 }
  expect memory.erase_span(504, 8) == Placements { protected: 1 }
  expect memory.read(7) == concat([diverted_at_7()[..56], zeros(8)])
  expect memory.write(6, diverted_at_6()) == :diverted
}

// What erasing one byte does to a line's place in the side table.
type Change = keeps_place | needs_place | gives_up_place | stays_raw

// Returns a line that changes in this way when the byte at `within` is erased. An impostor is still
// misleading with the low half of one byte flipped, and is raw with that of two.
fn line_that(change: Change, address: Size, within: Within) -> [u8; line_size] {
  if change is :stays_raw { return sample(:noise, 1) }

  original: u8 = if change is :gives_up_place { 0x0f } else { 0 }
  var seed: u64 = 1
  while impostor(address, seed)[within] != original { seed += 1 }

  var line = impostor(address, seed)
  line[within] = 0x0f
  if change is not :keeps_place { line[30] ^= 0x0f }
  line
}

test "an erase that needs a place in a full side table is refused, unless it frees one" {
  var memory = record_memory(side_capacity: 1)
  line = line_that(:needs_place, 6, 63)
  expect memory.write(6, line) == :raw and memory.write(7, diverted_at_7()) == :diverted
  memory.flip(7, 300)
  before = copy memory
  expect memory.erase_span(447, 1) fails SideTableFull { address: 6, capacity: 1 }
  expect memory == before

  expect memory.erase_span(447, each(9, 65)) == Placements { protected: 1, diverted: 1 }
  expect memory.read(6) == concat([line[..63], zeros(1)])
}

// Against a model, which makes only whole-line calls on a copy

type Outcome = bytes(List<u8>) | stored(Placements) | damaged(Size) | unprotected(Size) | full(Size)

fn touched_lines(offset: Size, length: Size) -> List<Size> {
  var addresses = List<Size>()
  for at in offset..offset + length { addresses.push_unique(at / line_size) }
  addresses
}

fn Memory.model_read_span(edit self, offset: Size, length: Size) -> Outcome {
  var lines = Map<Size, [u8; line_size]>(), damaged = List<Size>()
  for address in touched_lines(offset, length) {
    lines[address] = @read(address) catch _ {
      damaged.push(address)
      continue
    }
  }

  if damaged.min() is some(address) { return :damaged(address) }
  :bytes(List.filled_by(length, i => lines[(offset + i) / line_size][(offset + i) % line_size]))
}

fn Memory.model_write_span(edit self, offset: Size, bytes: [u8], must_protect: Bool) -> Outcome {
  require offset + bytes.size <= line_size * @line_count()

  touched = touched_lines(offset, bytes.size)
  var after = Memory { ..self, side_capacity: @side_capacity + touched.size }
  var placed = Map<Size, Placement>()
  for address in touched {
    covered = List
      .filled_by(line_size, i => line_size * address + i - offset)
      .filter(at => 0 <= at < bytes.size)
    var line = [u8(0); line_size]
    if covered.size < line_size {
      line = after.read(address) catch _ {
        // The memory keeps what this one read does, and nothing else.
        expect @read(address) fails Damaged { address }
        return :damaged(address)
      }
    }

    for at in covered { line[(offset + at) % line_size] = bytes[at] }
    placed[address] = after.write(address, line) catch _ { panic("every line has a place") }
  }

  for address in touched {
    if must_protect and placed[address] != :protected { return :unprotected(address) }
  }

  newcomers = touched.filter(at => placed[at] == :diverted and @side_table.get(at) is none)
  staying = after.side_table.size() - newcomers.size
  if newcomers.get(@side_capacity - staying) is some(address) { return :full(address) }

  self = Memory { ..after, side_capacity: @side_capacity }
  :stored(Placements {
    protected: placed.count((_, placement) => placement == :protected),
    raw: placed.count((_, placement) => placement == :raw),
    diverted: placed.count((_, placement) => placement == :diverted),
  })
}

fn Memory.try_write_span(edit self, offset: Size, bytes: [u8], must_protect: Bool) -> Outcome {
  Outcome.stored(@write_span(offset, bytes, must_protect)) catch failure {
    match failure {
      Damaged(damaged) => :damaged(damaged.address)
      Unprotected(unprotected) => :unprotected(unprotected.address)
      SideTableFull(full) => :full(full.address)
    }
  }
}

fn Memory.try_erase_span(edit self, offset: Size, length: Size) -> Outcome {
  Outcome.stored(@erase_span(offset, length)) catch failure {
    match failure {
      Damaged(damaged) => :damaged(damaged.address)
      SideTableFull(full) => :full(full.address)
    }
  }
}

// A place where a span starts or ends. Half of them are between two lines.
data Boundary { address: Address, within: Within? }

fn Boundary.offset(self) -> Size { line_size * @address + (@within else line_size) }

type Fill = text | integers | noise | misleading

// The bytes from `from` up to `to` of a memory that's filled in this way.
fn bytes_for(fills: [Fill; model_lines], seed: u64, from: Size, to: Size) -> List<u8> {
  var image = List<u8>()
  for address, fill in fills {
    image.extend(match fill {
      :text => sample(:ascii, seed +% u64(address))
      :integers => sample(:integers, seed +% u64(address))
      :noise => sample(:noise, seed +% u64(address))
      :misleading => impostor(address, 1)
    })
  }

  copy image[from..to]
}

// Line i is misleading if bit i of the set is set, and otherwise it's text.
fn misleading_at(set: Int) -> [Fill; model_lines] {
  var fills = [Fill.text; model_lines]
  for i in 0..model_lines {
    if (set >> i) & 1 == 1 { fills[i] = :misleading }
  }

  fills
}

type SpanStep =
  | write([Fill; model_lines], u8)
  | insist([Fill; model_lines], u8)
  | erase
  | read
  | flip(Address, BitIndex)
  | burst(Address, Burst)
  | damage(Address)

fn flip_both(edit one: Memory, edit other: Memory, address: Size, bits: [BitIndex]) {
  flip_all(edit one, address, bits)
  flip_all(edit other, address, bits)
}

// Here flips pile up, and hit raw lines too.
test "span calls agree with their models, whatever flips" (
  side_capacity: Address,
  steps: List<(SpanStep, Boundary?, Boundary)>,
) {
  var real = Memory(model_lines, side_capacity), model = Memory(model_lines, side_capacity)
  for (step, one, other) in steps {
    offset = min(one?.offset() else 0, other.offset())
    end = max(one?.offset() else 0, other.offset())
    match step {
      :write(fills, seed) | :insist(fills, seed) => {
        bytes = bytes_for(fills, seed, offset, end)
        expect real.try_write_span(offset, bytes, step is :insist(_, _))
          == model.model_write_span(offset, bytes, step is :insist(_, _))
      }
      :erase => {
        expect real.try_erase_span(offset, end - offset)
          == model.model_write_span(offset, zeros(end - offset), false)
      }
      :read => {
        found = Outcome.bytes(real.read_span(offset, end - offset)) catch failure {
          :damaged(failure.address)
        }

        expect found == model.model_read_span(offset, end - offset)
      }
      :flip(address, bit) => flip_both(edit real, edit model, address, [bit])
      :burst(address, burst) => flip_both(edit real, edit model, address, bits_of(burst))
      :damage(address) => {
        damage(edit real, address)
        damage(edit model, address)
      }
    }

    touched = touched_lines(offset, end - offset)
    expect real == model
    expect real.span_coverage(offset, end - offset)
      == coverage.of_lines(0, touched.size, i => model.fallback_finding(touched[i]))
  }
}

test "places are shared out as in the model, whichever lines have and need one" {
  (held, needed, side_capacity) = (each(0..16), each(0..16), each(0..=model_lines))
  var real = Memory(model_lines, side_capacity)
  real.write_span(0, bytes_for(misleading_at(held), 1, 0, 256)) catch _ { return }

  // Line 0 is outside the span, so it keeps any place that it has.
  var model = copy real
  bytes = bytes_for(misleading_at(needed), 2, 64, 256)
  expect real.try_write_span(64, bytes, false) == model.model_write_span(64, bytes, false)
  expect real == model
}

test "an erase shares out places as the model does, whatever happens at its two ends" {
  (first, last) = (each(Change.all), each(Change.all))
  ends = [line_that(first, 1, 63), line_that(last, 3, 0)]
  var roomy = Memory(model_lines)
  expect (roomy.write(1, ends[0]) == :diverted) == (first is :keeps_place | :gives_up_place)
  expect (roomy.write(3, ends[1]) == :diverted) == (last is :keeps_place | :gives_up_place)

  for held in [0b0000, 0b0001, 0b0100, 0b0101] {
    // Line 0 is outside the span, and line 2 is wholly inside it.
    var image = bytes_for(misleading_at(held), 1, 0, 256)
    image[64..128].copy_from(ends[0])
    image[192..256].copy_from(ends[1])
    for side_capacity in 0..=model_lines {
      var real = Memory(model_lines, side_capacity)
      real.write_span(0, image) catch _ { continue }
      var model = copy real
      outcome = real.try_erase_span(127, 66)
      expect outcome == model.model_write_span(127, zeros(66), false)
      expect real == model
      if outcome is :stored(placed) {
        expect placed.diverted
          == [first, last].count(change => change is :keeps_place | :needs_place)
      }
    }
  }
}

test "with no flips, it behaves like a list of bytes" (
  side_capacity: Address,
  writes: List<([Fill; model_lines], Boundary, Boundary?)>,
) {
  var memory = Memory(model_lines, side_capacity)
  var model = List.filled(model_lines * line_size, u8(0))
  for seed, (fills, one, other) in writes {
    // With only one boundary, it's a whole-line write.
    (from, to) = if other is some(second) {
      (min(one.offset(), second.offset()), max(one.offset(), second.offset()))
    } else {
      (line_size * one.address, line_size * (one.address + 1))
    }

    bytes = bytes_for(fills, u64(seed), from, to)
    {
      if other is none { memory.write(one.address, bytes) } else { memory.write_span(from, bytes) }
      model[from..to].copy_from(bytes)
    } catch SideTableFull(_) {}

    expect memory.read_span(0, model.size) == model
    for address in 0..model_lines {
      expect memory.read(address) == model[line_size * address..line_size * (address + 1)]
    }
  }
}
