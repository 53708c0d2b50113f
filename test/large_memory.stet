// Fills a large memory with random lines, half of which have slack. Then it flips a bit in every
// line that isn't raw, scrubs, and reads it all back.

import freebits { Memory, line_size }
import random

const line_count = 1 << 22

fn line_for(address: Size) -> [u8; line_size] {
  var rng = random.new(address), bytes = [u8(0); line_size]
  for at in 0..line_size by 8 { bytes.store_le64(at, rng.next()) }
  if address % 2 == 0 { bytes.store_le64(8 * rng.below(8), 0) }

  bytes
}

fn main() {
  var memory = Memory(line_count), flips = 0
  for address in 0..line_count {
    if memory.write(address, line_for(address)) != :raw {
      memory.flip(address, address / 2 % 512)
      flips += 1
    }
  }

  report = memory.coverage()
  Console.print("{report}")
  if report.protected() + report.diverted != flips { panic("the report is wrong") }
  if report.protected() < line_count / 2 { panic("a line with slack isn't protected") }

  // One raw line in 10,640 looks protected, which makes 197 here, give or take 14.
  if not (140 <= report.diverted <= 240) { panic("lines aren't diverted at the expected rate") }

  if memory.scrub() != [] or memory.repaired_bits != flips { panic("a flip wasn't repaired") }
  for address in 0..line_count {
    if memory.read(address) != line_for(address) { panic("line {address} changed") }
  }
}
