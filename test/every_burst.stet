// Runs every short burst and every garbled byte through the optimized build, each in a line of its
// own, and checks what a report, a scrub and a read make of them.

import freebits { BitIndex, Memory, line_size }
import random

import ./support/bursts { every_burst, hits_a_word_twice }

fn strike_every_line(edit memory: Memory, bursts: [List<BitIndex>]) {
  for address, bits in bursts {
    for bit in bits { memory.flip(address, bit) }
  }
}

fn text_for(address: Size) -> List<u8> {
  var rng = random.new(address)
  rng.bytes(line_size).map(byte => byte & 0x7f)
}

fn check_protected_lines(bursts: [List<BitIndex>]) {
  var memory = Memory(bursts.size), damaged = List<Size>(), repairable_bits = 0
  for address, bits in bursts {
    memory.write(address, text_for(address))
    if hits_a_word_twice(bits) { damaged.push(address) } else { repairable_bits += bits.size }
  }

  strike_every_line(edit memory, bursts)
  report = memory.coverage()
  Console.print("{report}")
  if report.damaged != damaged.size or report.protected() != bursts.size - damaged.size {
    panic("the report is wrong")
  }

  if memory.scrub() != damaged { panic("the scrub's list is wrong") }
  if memory.repaired_bits != repairable_bits { panic("the count of repaired bits is wrong") }

  // This time the bursts hit the damaged lines' markers, and it's the reads that find them.
  strike_every_line(edit memory, bursts)
  for address, bits in bursts {
    found = memory.read(address) catch _ {
      if hits_a_word_twice(bits) { continue }
      panic("line {address} wasn't repaired")
    }

    if hits_a_word_twice(bits) or found != text_for(address) { panic("line {address} is wrong") }
  }
}

// What the bursts leave of protected lines is the data that's most likely to mislead a read.
fn check_diverted_lines(bursts: [List<BitIndex>]) {
  var source = Memory(bursts.size), memory = Memory(bursts.size, side_capacity: bursts.size)
  for address in 0..bursts.size { source.write(address, text_for(address)) }
  strike_every_line(edit source, bursts)
  for address, bits in bursts {
    // A packing happens to fit a few, and they're left alone.
    if memory.write(address, source.stored_bytes(address)) is :diverted {
      for bit in bits { memory.flip(address, bit) }
    }
  }

  report = memory.coverage()
  Console.print("{report}")
  if report.raw != 0 or report.diverted < bursts.size * 9 / 10 { panic("the report is wrong") }
  if memory.scrub() != [] { panic("a diverted line was lost") }
  for address in 0..bursts.size {
    if memory.read(address) != source.stored_bytes(address) { panic("line {address} changed") }
  }
}

fn main() {
  bursts = every_burst()
  check_protected_lines(bursts)
  check_diverted_lines(bursts)
}
