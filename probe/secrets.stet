// Diverts lines and gets rid of them again, so that test/no_trace.py can search the process.
//
// It prints each line as eight decimal numbers, so that printing doesn't leave a copy of it.
//
// It isn't in test/, since stet takes a program there for a script. Directly in test/ it would be
// run by itself, and in a subfolder it would be reported as a script that never ran.

import freebits { Memory, line_size }
import random

const line_count = 1024

fn print_line(label: Str, line: [u8; line_size]) {
  var text = "{label}"
  for at in 0..line_size by 8 { text.add(" {line.load_le64(at)}") }
  Console.print(text)
}

// Writes random lines at an address until one is diverted.
fn divert(edit memory: Memory, address: Size, edit rng: random.Rng) {
  var line = [u8(0); line_size]
  loop {
    for at in 0..line_size by 8 { line.store_le64(at, rng.next()) }
    if memory.write(address, line) is :diverted { break }
  }

  print_line("diverted", line)
  line.fill(0)
}

// Says what the memory holds, and waits while the process is searched.
fn wait_for_search(edit memory: Memory) {
  for address in 0..line_count {
    is_diverted = memory.span_coverage(line_size * address, 1).diverted == 1
    print_line(if is_diverted { "keeps_aside" } else { "holds" }, memory.read(address))
  }

  Console.print("search")
  _ = Stdout.flush()
  _ = Stdin.read(1)
}

// Diverts 200 lines, and then erases or overwrites them all.
fn get_rid_of_200(by_erasing: Bool) {
  var memory = Memory(line_count, side_capacity: 200), rng = random.new(1)
  for i in 0..200 { divert(edit memory, 5 * i, edit rng) }
  wait_for_search(edit memory)
  if by_erasing {
    memory.erase_span(0, line_size * line_count)
  } else {
    for i in 0..200 { memory.write(5 * i, "Paid".repeat(16)) }
  }

  wait_for_search(edit memory)
}

// The ways to replace some or all of a line.
type Way = text | noise | diverted_line | diverted_span | span | erase | after_ruin

fn replace_at(edit memory: Memory, address: Size, way: Way, edit rng: random.Rng) {
  offset = line_size * address + rng.below(2) * rng.below(line_size)
  length = min(rng.below(3 * line_size), line_size * line_count - offset)
  match way {
    :text => memory.write(address, "Paid".repeat(16))
    :noise => memory.write(address, rng.bytes(line_size))
    :diverted_line => divert(edit memory, address, edit rng)
    :diverted_span => {
      // The other memory is dropped at once, so nothing ever reads what its erase wipes.
      var other = Memory(line_count)
      divert(edit other, address, edit rng)
      memory.write_span(line_size * address, other.read(address))
      other.erase_span(line_size * address, line_size)
    }
    :span => memory.write_span(offset, rng.bytes(length))
    :erase => memory.erase_span(offset, length)
    :after_ruin => {
      // A diverted line's marker then passes for a raw line.
      for bit in [40, 81, 122, 163] { memory.flip(address, bit) }
      memory.erase_span(line_size * address, line_size)
    }
  }
}

// The side table grows, loses lines from anywhere in it, and is copied with no room to spare.
fn take_random_steps(seed: u64) {
  var memory = Memory(line_count, side_capacity: line_count), rng = random.new(seed)
  for round in 0..8 {
    in_use = line_count >> (7 - round)
    for _ in 0..in_use { divert(edit memory, rng.below(in_use), edit rng) }
    for _ in 0..in_use {
      replace_at(edit memory, rng.below(in_use), Way.all[rng.below(Way.all.size)], edit rng)
    }

    wait_for_search(edit memory)
    if rng.below(2) == 0 {
      twin = copy memory
      memory.erase_span(0, line_size * line_count)
      memory = twin
    }
  }

  memory.erase_span(0, line_size * line_count)
  wait_for_search(edit memory)
}

fn main() {
  argument = Env.args()[0]
  if argument.to_u64() is some(seed) {
    take_random_steps(seed)
  } else {
    get_rid_of_200(by_erasing: argument == "erase")
  }
}
