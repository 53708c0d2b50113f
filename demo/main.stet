// A program that uses the package. It stores a few lines, flips bits in them, and reads them back.

import freebits { Memory, line_size }
import random

fn main() {
  var memory = Memory(4, side_capacity: 1)

  // Text has slack, so it gets check bits. Random bytes don't.
  var memo = copy "Payroll is due on Friday.".bytes
  memo.grow_to(line_size, '.')
  var rng = random.new(1)
  Console.print("A memo is {memory.write(0, memo).name}.")
  Console.print("Random bytes are {memory.write(1, rng.bytes(line_size)).name}.")

  memory.flip(0, bit: 300)
  Console.print("After a flip, the memo reads: {memory.read(0).utf8_lossy()}")
  Console.print("Bits repaired so far: {memory.repaired_bits}")

  // About one raw line in 10,600 looks protected by chance, so this tries until it finds one.
  var noise = rng.bytes(line_size)
  while memory.write(2, noise) != :diverted { noise = rng.bytes(line_size) }
  Console.print("A misleading line is diverted, and reads back: {memory.read(2) == noise}")

  // The side table is full now, so the next such line is refused.
  loop {
    _ = memory.write(3, rng.bytes(line_size)) catch full {
      Console.print("Refused: {full}.")
      break
    }
  }

  // Bits that are a multiple of four apart share a word, and a word can repair only one.
  memory.flip(0, bit: 8)
  memory.flip(0, bit: 12)
  Console.print("After two flips in one word, a scrub reports lines {memory.scrub()}.")
  Console.print("{memory.coverage()}")

  memory.write(0, memo)
  Console.print("After the memo is written again: {memory.coverage()}")
}
