import ./fixtures { damage, mixed_memory, record_memory, spaces }

// Reading

test "a span's read gives exactly its bytes" {
  var memory = record_memory()
  expect memory.read_span(118, 29) == "\0\0Payroll is due on Friday.\0\0".bytes
  expect memory.read(2) == concat(["is due on Friday.", [u8(0); 47]])
  expect memory.read_span(135, 2) == "on".bytes
  expect memory.read_span(1023, 1) == [0]
}

test "a read into the caller's bytes fills in each line that can be read" {
  var memory = record_memory(), bytes = spaces(12)
  memory.read_span_into(120, edit bytes[1..11])
  expect bytes == " Payroll is ".bytes

  damage(edit memory, 1)
  expect memory.read_span_into(122, edit bytes) fails Damaged { address: 1 }
  expect bytes == " Payrois due".bytes
}

// Reports

test "a span's report counts each line that it touches once" {
  memory = mixed_memory()
  expect memory.span_coverage(0, 512) == memory.coverage()
  expect "{memory.span_coverage(319, 66)}"
    == "1 of 3 lines protected (33.3%), 1 raw, 1 diverted, 0 damaged"
  expect memory.span_coverage(319, 66).protected_by(:zero_pairs) == 1
  expect memory.span_coverage(each(0, 130, 512), 0).line_count() == 0
}

test "a span's report repairs nothing, and its read repairs lines beyond a damaged one" {
  var memory = record_memory()
  for address in [3, 5] { damage(edit memory, address) }
  memory.flip(6, 0)
  report = memory.span_coverage(255, 130)
  expect report.line_count() == 4 and report.protected() == 2 and report.damaged == 2
  expect memory.repaired_bits == 0

  expect memory.read_span(255, 130) fails Damaged { address: 3 }
  expect memory.repaired_bits == 1 and memory.lines[5] == marker(5)
}
