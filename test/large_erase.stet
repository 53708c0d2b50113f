// Erases a span of 256 MiB, under a limit on memory that has no room for even a bit for each line.
// Then it erases many short records, which would take hours if each call looked at every line.

import freebits { Memory, Placements, line_size }
import random
import tasks

const line_count = 1 << 22
const size = line_size * line_count

// The memory, and 384 KiB for the side table and all else.
const room = size + (384 << 10)

// Fills a memory with random lines, damages some, and erases all but its first and last bytes.
fn erased_memory() -> Memory {
  var memory = Memory(line_count), rng = random.new(1)
  for address in 0..line_count { memory.write(address, rng.bytes(line_size)) }
  for address in 1..line_count - 1 by 100_000 {
    memory.write(address, "Payroll is due on Friday.".pad_end(line_size))

    // Two flips in one word are beyond repair.
    for bit in [8, 12] { memory.flip(address, bit) }
  }

  for offset in [0, size - 1] { memory.write_span(offset, "!") }
  report = memory.coverage()
  Console.print("{report}")
  if report.diverted == 0 or report.damaged == 0 { panic("a kind of line is missing") }

  if memory.erase_span(1, size - 2) != (Placements { protected: line_count }) {
    panic("the erase's counts are wrong")
  }

  memory
}

fn main() {
  var memory = tasks.isolated(tasks.Limits { memory: room }, () => erased_memory())
  if memory.coverage().protected() != line_count { panic("a line isn't protected") }

  fresh = Memory(line_count)
  for address in 1..line_count - 1 {
    if memory.stored_bytes(address) != fresh.stored_bytes(address) { panic("a line isn't as new") }
  }

  if memory.read_span(0, 2) != "!\0".bytes or memory.read_span(size - 2, 2) != "\0!".bytes {
    panic("an end is wrong")
  }

  var rng = random.new(2)
  for _ in 0..100_000 {
    length = rng.below(200)
    offset = rng.below(size - length - 1)
    memory.write_span(offset, List.filled(length + 2, u8('!')))
    memory.erase_span(offset + 1, length)
    if memory.read_span(offset, length + 2) != concat(["!", List.filled(length, u8(0)), "!"]) {
      panic("a record wasn't erased, or its neighbor was")
    }
  }
}
