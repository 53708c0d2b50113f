// Times each call on several kinds of data, and checks that every line reads back. Its argument is
// the size of the memory in MiB.

import freebits { Memory, line_size }
import random

import ./harness { Timer, note, refuse, sample_line, sample_lines, size_argument }

type Kind = pointers | text | integers | floats | padded | noise | mixed

// Small memories are gone over several times, so that each timing covers this many lines.
const min_lines_timed = 1 << 23

fn sample_value(kind: Kind, edit rng: random.Rng) -> u64 {
  bits = rng.next()
  match kind {
    :pointers => 0x7f3a_0000_0000 | (bits >> 32)
    :text => bits & 0x7f7f_7f7f_7f7f_7f7f
    :integers => (bits >> 8) -% (1 << 55)
    :floats => (10.0 * rng.normal()).bits()
    :padded | :noise | :mixed => bits
  }
}

fn sample_data(kind: Kind) -> List<u8> {
  var rng = random.new(1), bytes = List<u8>()
  for _ in 0..sample_lines {
    line_kind = if kind is :mixed { Kind.all[rng.below(Int(Kind.mixed))] } else { kind }
    start = bytes.size
    for _ in 0..8 { bytes.put_le64(sample_value(line_kind, edit rng)) }
    if line_kind is :padded {
      for third in 0..3 { bytes.store_le16(start + 20 * third + 2 * rng.below(10), 0) }
    }
  }

  bytes
}

fn check_every_line(edit memory: Memory, data: [u8]) {
  for address in 0..memory.line_count() {
    if memory.read(address) != sample_line(data, address) { panic("line {address} changed") }
  }
}

fn time_memory(line_count: Size, kind: Kind) {
  data = sample_data(kind)
  timer = Timer { passes: min_lines_timed.ceil_div(line_count), width: 10 }
  var memory = Memory(line_count)

  write = timer.time(line_count, () => {
    for address in 0..line_count { memory.write(address, sample_line(data, address)) }
  })

  // Comparing a line takes longer than reading it, so that's done outside the timings.
  var seen = [u8(0); line_size]
  reading = timer.time(line_count, () => {
    for address in 0..line_count { note(edit seen, memory.read(address)) }
  })

  check_every_line(edit memory, data)

  var report = memory.coverage()
  counting = timer.time(line_count, () => { report = memory.coverage() })

  repair = if report.raw > 0 {
    "-".pad_start(timer.width)
  } else {
    timer.time(line_count, () => {
      for address in 0..line_count {
        memory.flip(address, address * 37 % 512)
        note(edit seen, memory.read(address))
      }
    })
  }

  check_every_line(edit memory, data)
  if seen.all(byte => byte == 0) { panic("only zeros were read") }

  Console.print("{kind.name.pad_end(8)}{write}{reading}{repair}{counting}  {report}")
}

fn main() -> u8 {
  size = size_argument() else return refuse("usage: bench MEBIBYTES")

  Console.print("ns/line      write      read    repair  coverage")
  for kind in Kind.all { time_memory(size / line_size, kind) }
  0
}
