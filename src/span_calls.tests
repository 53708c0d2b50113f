import sim
import tasks

// A memory of 16 lines, with a record that lies across lines 1 and 2.
fn record_memory(side_capacity: Size? = none) -> Memory {
  var memory = Memory(16, side_capacity)
  memory.write(1, concat([[u8(0); 56], "Payroll "]))
  memory.write(2, concat(["is due on Friday.", [u8(0); 47]]))
  memory
}

test "a span's report counts each line that it touches once" {
  memory = mixed_memory()
  expect memory.span_coverage(0, 512) == memory.coverage()
  expect "{memory.span_coverage(319, 66)}"
    == "1 of 3 lines protected (33.3%), 1 raw, 1 diverted, 0 damaged"
  expect memory.span_coverage(319, 66).protected_by(:zero_pairs) == 1
  expect memory.span_coverage(each(0, 130, 512), 0).line_count() == 0
}

test "a span's report repairs nothing, and its read repairs lines beyond a damaged one" {
  var memory = record_memory()
  for address in [3, 5] { memory.flip_all(address, [8, 12]) }
  memory.flip(6, 0)
  report = memory.span_coverage(255, 130)
  expect report.line_count() == 4 and report.protected() == 2 and report.damaged == 2
  expect memory.repaired_bits == 0

  expect memory.read_span(255, 130) fails Damaged { address: 3 }
  expect memory.repaired_bits == 1 and memory.lines[5] == marker(5)
}

test "a span's read gives exactly its bytes" {
  var memory = record_memory()
  expect memory.read_span(118, 29) == "\0\0Payroll is due on Friday.\0\0".bytes
  expect memory.read_span(135, 2) == "on".bytes
  expect memory.read_span(1023, 1) == [0]
}

test "an empty span touches no line, even a damaged one that it starts in" {
  var memory = record_memory()
  memory.flip_all(2, [8, 12])
  before = copy memory
  expect memory.read_span(each(0, 128, 130, 1024), 0) == []
  expect memory == before and Memory(0).span_coverage(0, 0).line_count() == 0
}

test "a span that passes the end panics" {
  (offset, length) = each((1024, 1), (1025, 0), (1000, 25), (0, 1025))
  sim.allow_panics(2)
  expect tasks.isolated(
    () => record_memory().span_coverage(offset, length)
  ) fails tasks.StopReport { reason: :panic, .. }
  expect tasks.isolated(() => {
    var memory = record_memory()
    memory.read_span(offset, length)
  }) fails tasks.StopReport { reason: :panic, .. }
}
