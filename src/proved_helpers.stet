// What the promises in proved.stet are told with: the other calls that may come between theirs, the
// faults that hit a line, and the answers that they expect.

part of proved

// Other calls

// Whatever else may happen to a memory between a write and a read.
pub type Step =
  | write(Size, [u8; line_size])
  | read(Size)
  | write_span(Size, List<u8>, Bool)
  | read_span(Size, Size)
  | read_span_into(Size, List<u8>)
  | erase_span(Size, Size)
  | flip(Size, BitIndex)
  | scrub

// Takes each step, apart from those that would overwrite or flip the watched line.
fn carry_on(edit memory: Memory, watched: Size, steps: [Step]) {
  require watched < memory.line_count()

  proved require freebits.after_read(memory.slot(watched), watched) == memory.slot(watched)
  claim memory.line_count() == (old memory).line_count()
  claim memory.slot(watched) == (old memory).slot(watched)

  for step in steps {
    invariant memory.slot(watched) == (old memory).slot(watched)

    match step {
      :write(other, bytes) if other < memory.line_count() and other != watched => {
        _ = memory.write(other, bytes) catch _ { continue }
      }
      :flip(other, bit) if other < memory.line_count() and other != watched =>
        memory.flip(other, bit)
      :read(address) if address < memory.line_count() => _ = memory.read(address) catch _ {
        continue
      }
      :write_span(offset, bytes, must_protect)
          if is_inside(memory, offset, bytes.size) and misses(offset, bytes.size, watched) => {
        _ = memory.write_span(offset, bytes, must_protect) catch _ { continue }
      }
      :read_span(offset, length) if is_inside(memory, offset, length) => {
        _ = memory.read_span(offset, length) catch _ { continue }
      }
      :read_span_into(offset, bytes) if is_inside(memory, offset, bytes.size) => {
        var found = copy bytes
        memory.read_span_into(offset, edit found) catch _ { continue }
      }
      :erase_span(offset, length)
          if is_inside(memory, offset, length) and misses(offset, length, watched) => {
        _ = memory.erase_span(offset, length) catch _ { continue }
      }
      :scrub => _ = memory.scrub()
      else => {}
    }
  }
}

// The same as `carry_on`, but it also tries to write and erase parts of the line, which is damaged.
fn carry_on_after_damage(edit memory: Memory, address: Size, steps: [Step]) {
  require address < memory.line_count()

  proved require memory.slot(address) == freebits.lost_slot(address)
  claim memory.line_count() == (old memory).line_count()
  claim memory.slot(address) == freebits.lost_slot(address)

  proof freebits.lost_line_is_unreadable(address)
  for i, step in steps {
    invariant memory.slot(address) == freebits.lost_slot(address)

    match step {
      :write_span(offset, bytes, must_protect)
          if is_inside(memory, offset, bytes.size) and not covers(offset, bytes.size, address) => {
        prove misses(offset, bytes.size, address)
          or memory.is_kept_damage(Span { offset, length: bytes.size }, address)
        _ = memory.write_span(offset, bytes, must_protect) catch _ { continue }
      }
      :erase_span(offset, length)
          if is_inside(memory, offset, length) and not covers(offset, length, address) => {
        prove misses(offset, length, address)
          or memory.is_kept_damage(Span { offset, length }, address)
        _ = memory.erase_span(offset, length) catch _ { continue }
      }
      else => carry_on(edit memory, address, steps[i..=i])
    }
  }
}

// Makes a call. If that fails with `Damaged`, it returns the address that the failure names.
fn damage_found_by(edit memory: Memory, call: Step) -> Size? {
  claim memory.line_count() == (old memory).line_count()
  claim if result is some(address) {
    address < memory.line_count() and memory.slot(address) == freebits.lost_slot(address)
  }

  {
    match call {
      :read(address) if address < memory.line_count() => _ = memory.read(address)
      :read_span(offset, length) if is_inside(memory, offset, length) => {
        _ = memory.read_span(offset, length)
      }
      :read_span_into(offset, bytes) if is_inside(memory, offset, bytes.size) => {
        var found = copy bytes
        memory.read_span_into(offset, edit found)
      }
      :write_span(offset, bytes, must_protect) if is_inside(memory, offset, bytes.size) => {
        memory.write_span(offset, bytes, must_protect)
      }
      :erase_span(offset, length) if is_inside(memory, offset, length) => {
        memory.erase_span(offset, length)
      }
      else => {}
    }
  } catch failure {
    if failure is Damaged(damaged) {
      spec named = damaged.address
      prove (old memory).is_unreadable(named)
      prove memory.slot(named) == freebits.after_read((old memory).slot(named), named)
      return damaged.address
    }
  }

  none
}

fn is_inside(memory: Memory, offset: Size, length: Size) -> Bool {
  offset + length <= line_size * memory.line_count()
}

fn misses(offset: Size, length: Size, address: Size) -> Bool {
  length == 0 or offset + length <= line_size * address or offset >= line_size * (address + 1)
}

fn covers(offset: Size, length: Size, address: Size) -> Bool {
  offset <= line_size * address and line_size * (address + 1) <= offset + length
}

// Faults

// One or two flips, anywhere in a line.
pub data Scatter { first: BitIndex, second: BitIndex? } where second != first

// Bits that are a multiple of four apart share a word.
fn Scatter.hits_a_word_twice(self) -> Bool { @second is some(bit) and bit % 4 == @first % 4 }

// Any of the faults that are covered, if it's all that hits a line between two reads of it.
pub type Hit = scatter(Scatter) | burst(Burst)

fn Hit.hits_a_word_twice(self) -> Bool {
  match self {
    :scatter(flips) => flips.hits_a_word_twice()
    :burst(burst) => rules.hits_a_word_twice(burst)
  }
}

fn strike(edit memory: Memory, address: Size, hit: Hit) {
  require address < memory.line_count()

  claim memory.slot(address) == with_hit((old memory).slot(address), hit)
  claim memory.changes_only(address, old memory)
  claim memory.repaired_bits == (old memory).repaired_bits

  match hit {
    :scatter(flips) => {
      memory.flip(address, flips.first)
      if flips.second is some(bit) { memory.flip(address, bit) }
    }
    :burst(burst) => flip_burst(edit memory, address, burst)
  }
}

fn flip_burst(edit memory: Memory, address: Size, burst: Burst) {
  require address < memory.line_count()

  claim memory.slot(address) == freebits.with_burst((old memory).slot(address), burst)
  claim memory.changes_only(address, old memory)
  claim memory.repaired_bits == (old memory).repaired_bits

  spec before = memory.slot(address)
  for i in 0..8 {
    invariant memory.slot(address) == freebits.with_burst(before, first_flips(burst, i))

    proof burst_grows_by_a_flip(before.stored, burst, i)
    if (burst.flips >> i) & 1 == 1 { memory.flip(address, burst.start + i) }
  }
}

// Reads that don't fail

fn read_or_none(edit memory: Memory, address: Size) -> [u8; line_size]? {
  require address < memory.line_count()

  some(memory.read(address)) catch _ { none }
}

// What a read of one byte gives, or none if it fails. It reads a copy, so it repairs nothing.
fn byte_or_none(memory: Memory, at: Size) -> u8? {
  require at < line_size * memory.line_count()

  claim result == memory.byte_at(at)

  var other = copy memory
  some(other.read_span(at, 1)[0]) catch _ { none }
}

// Expected answers

// What a report should count a written line as, after any hit.
spec fn expected_finding(line: limbs.Limbs, address: Size, hit: Hit?) -> Finding {
  if rules.packing_for(line) is some(used) {
    if hit is some(fault) and fault.hits_a_word_twice() { :damaged } else { :protected(used) }
  } else if rules.is_misleading(line, hamming.salt_for(address)) {
    :diverted
  } else {
    :raw
  }
}

// Whether a line is in any row of README.md's table of packings.
spec fn has_slack(bytes: [u8; line_size]) -> Bool {
  (every i in 0..8 { bytes[8 * i + 7] == bytes[7] })
    or (every i in 0..8 { bytes[8 * i + 7] & 0b0111_1100 == bytes[7] & 0b0111_1100 })
    or bytes.is_ascii()
    or (every i in 0..8 { rules.is_small_integer(bytes.load_le64(8 * i)) })
    or (every i in 0..8 { rules.is_moderate_float(bytes.load_le64(8 * i)) })
    or range_list(0, 32).count(pair => is_zero_pair(bytes, pair)) >= 3
}

spec fn is_zero_pair(bytes: [u8; line_size], pair: Int) -> Bool {
  0 <= pair < 32 and bytes[2 * pair] == 0 and bytes[2 * pair + 1] == 0
}
