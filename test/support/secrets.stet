// Diverts lines and gets rid of them again, so that test/no_trace.py can search the process.
//
// It prints each line as eight decimal numbers, so that printing doesn't leave a copy of it.

import freebits { Memory, line_size }
import random

const line_count = 1024

fn print_line(label: Str, line: [u8; line_size]) {
  var text = "{label}"
  for at in 0..line_size by 8 { text.add(" {line.load_le64(at)}") }
  Console.print(text)
}

// Writes random lines at an address until one is diverted.
fn divert(edit memory: Memory, address: Size, edit rng: random.Rng) {
  var line = [u8(0); line_size]
  loop {
    for at in 0..line_size by 8 { line.store_le64(at, rng.next()) }
    if memory.write(address, line) is :diverted { break }
  }

  print_line("diverted", line)
  line.fill(0)
}

// Says what the memory holds, and waits while the process is searched.
fn wait_for_search(edit memory: Memory) {
  for address in 0..line_count {
    is_diverted = memory.span_coverage(line_size * address, 1).diverted == 1
    print_line(if is_diverted { "keeps_aside" } else { "holds" }, memory.read(address))
  }

  Console.print("search")
  _ = Stdout.flush()
  _ = Stdin.read(1)
}

fn divert_200(edit memory: Memory) {
  var rng = random.new(1)
  for i in 0..200 { divert(edit memory, 5 * i, edit rng) }
}

fn main() {
  var memory = Memory(line_count, side_capacity: 200)
  divert_200(edit memory)
  wait_for_search(edit memory)
  if Env.args()[0] == "erase" {
    memory.erase_span(0, line_size * line_count)
  } else {
    for i in 0..200 { memory.write(5 * i, "Paid".repeat(16)) }
  }

  wait_for_search(edit memory)
}
