// Times one long span against whole-line calls on the same lines, and then short records. Its
// argument is the size of the memory in MiB.

import freebits { Memory, line_size }
import random

import ./harness { Timer, note, refuse, size_argument }

type Kind = text | noise

const record_size = 100

// Small memories are gone over several times, so that each timing covers this many bytes.
const min_bytes_timed = 1 << 30

fn sample_data(kind: Kind, size: Size) -> List<u8> {
  var rng = random.new(1), bytes = rng.bytes(size)
  if kind is :text {
    for edit byte in bytes { byte &= 0x7f }
  }

  bytes
}

fn time_memory(size: Size, kind: Kind) {
  data = sample_data(kind, size)
  line_count = size / line_size
  timer = Timer { passes: min_bytes_timed.ceil_div(size), width: 9 }
  var memory = Memory(line_count), seen = [u8(0); line_size], last: u8 = 0

  line_write = timer.time(line_count, () => {
    for address in 0..line_count {
      memory.write(address, data[line_size * address..line_size * (address + 1)])
    }
  })

  span_write = timer.time(line_count, () => { memory.write_span(1, data[1..size - 1]) })
  line_read = timer.time(line_count, () => {
    for address in 0..line_count { note(edit seen, memory.read(address)) }
  })

  var buffer = copy data[2..]
  span_into = timer.time(line_count, () => memory.read_span_into(1, edit buffer))
  span_read = timer.time(line_count, () => { last |= memory.read_span(1, size - 2)[size - 3] })
  report = timer.time(line_count, () => {
    if memory.span_coverage(1, size - 2).damaged > 0 { panic("a line is damaged") }
  })

  records = size / record_size
  record_write = timer.time(records, () => {
    for at in 0..=size - record_size by record_size {
      memory.write_span(at, data[at..at + record_size])
    }
  })

  record_read = timer.time(records, () => {
    for at in 0..=size - record_size by record_size { last |= memory.read_span(at, record_size)[0] }
  })

  if memory.read_span(0, size) != data or buffer != data[1..size - 1] { panic("the bytes changed") }
  if last == 0 or seen.all(byte => byte == 0) { panic("only zeros were read") }

  // Only the first pass finds old data, which makes no difference unless a line is diverted.
  span_erase = timer.time(line_count, () => { memory.erase_span(1, size - 2) })
  record_erase = timer.time(records, () => {
    for at in 0..=size - record_size by record_size { memory.erase_span(at, record_size) }
  })

  Console.print(
    "{kind.name.pad_end(5)}{line_write}{span_write}{line_read}{span_into}{span_read}{report}"
      + "{span_erase}{record_write}{record_read}{record_erase}"
  )
}

fn main() -> u8 {
  size = size_argument() else return refuse("usage: spans MEBIBYTES")

  Console.print(
    "       write, ns a line            read, ns a line   report    erase                ns a record"
  )
  Console.print(
    "         lines     span    lines     into     span     span     span    write     read    erase"
  )
  for kind in Kind.all { time_memory(size, kind) }
  0
}
