// Writes a span of 256 MiB, under a limit on memory that has no room for a second copy. Then it
// changes many short records there, which would take hours if each call looked at the whole memory.

import freebits { Memory, SideTableFull, line_size }
import random
import tasks

const line_count = 1 << 22
const size = line_size * line_count

// The memory, a byte for each line of the span, and 1 MiB for the side table and all else.
const room = size + line_count + (1 << 20)

// Random bytes, with slack in every other line. The first and the last are outside the span.
fn sample_data() -> List<u8> {
  var rng = random.new(1), bytes = rng.bytes(size)
  for at in 0..size by 2 * line_size { bytes.store_le64(at, 0) }
  bytes[size - 1] = 0
  bytes
}

fn filled_memory(data: [u8]) -> Memory {
  var memory = Memory(line_count)
  placed = memory.write_span(1, data[1..size - 1])
  report = memory.span_coverage(1, size - 2)
  Console.print("{report}")
  if (placed.protected, placed.raw, placed.diverted)
      != (report.protected(), report.raw, report.diverted) {
    panic("the write's counts are wrong")
  }

  if report.line_count() != line_count { panic("the span's report is wrong") }
  memory
}

// Only the last line that needs a place finds none, and all the others have to be left alone.
fn check_refusal(data: [u8], diverted: Size) {
  var memory = Memory(line_count, side_capacity: diverted - 1)
  memory.write_span(1, data[1..size - 1]) catch SideTableFull(_) {
    if memory.coverage().protected_by(:shared_high_bits) == line_count { return }
  }

  panic("the write wasn't refused, or it changed a line")
}

fn main() {
  var data = sample_data(), rng = random.new(2)
  var memory = tasks.isolated(tasks.Limits { memory: room }, () => filled_memory(data))
  check_refusal(data, memory.coverage().diverted)

  for _ in 0..100_000 {
    record = rng.bytes(rng.below(200))
    offset = rng.below(size - record.size + 1)
    memory.write_span(offset, record)
    data[offset..offset + record.size].copy_from(record)
    if memory.read_span(offset, record.size) != record { panic("a record changed") }
    if memory.span_coverage(offset, record.size).damaged > 0 { panic("a record is damaged") }
  }

  if memory.read_span(0, size) != data { panic("the memory doesn't hold what was written") }
}
