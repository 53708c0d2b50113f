import codec
import sim
import tasks

// A memory of 16 lines, with a record that lies across lines 1 and 2.
fn record_memory(side_capacity: Size? = none) -> Memory {
  var memory = Memory(16, side_capacity)
  expect memory.write_span(120, "Payroll is due on Friday.") == Placements { protected: 2 }
  memory
}

fn diverted_at_7() -> List<u8> {
  codec.from_hex(
    "217e769f39d864419bc0e5bdbcfbc85b33ce91cbde1fc1b0ea6b44f130436dd7"
      + "29fe69bd9e8ceba6a07d1dec25b1b087efe26c07ff0d21d7db0b33777738a5c6"
  ) else panic("it's hex")
}

fn diverted_at_6() -> List<u8> {
  codec.from_hex(
    "ba5118cbe8dfe59290946bd26935a014ba3a2b7c73a420c339a0f94237376d09"
      + "8c9a1d00c7994425347aaea9cfd7239622956278262c2cf7ecb47dc2c13a1ebc"
  ) else panic("it's hex")
}

fn spaces(count: Size) -> List<u8> { List.filled(count, ' ') }

test "a span's report counts each line that it touches once" {
  memory = mixed_memory()
  expect memory.span_coverage(0, 512) == memory.coverage()
  expect "{memory.span_coverage(319, 66)}"
    == "1 of 3 lines protected (33.3%), 1 raw, 1 diverted, 0 damaged"
  expect memory.span_coverage(319, 66).protected_by(:zero_pairs) == 1
  expect memory.span_coverage(each(0, 130, 512), 0).line_count() == 0
}

test "a span's report repairs nothing, and its read repairs lines beyond a damaged one" {
  var memory = record_memory()
  for address in [3, 5] { memory.flip_all(address, [8, 12]) }
  memory.flip(6, 0)
  report = memory.span_coverage(255, 130)
  expect report.line_count() == 4 and report.protected() == 2 and report.damaged == 2
  expect memory.repaired_bits == 0

  expect memory.read_span(255, 130) fails Damaged { address: 3 }
  expect memory.repaired_bits == 1 and memory.lines[5] == marker(5)
}

test "a span's read gives exactly its bytes" {
  var memory = record_memory()
  expect memory.read_span(118, 29) == "\0\0Payroll is due on Friday.\0\0".bytes
  expect memory.read(2) == concat(["is due on Friday.", [u8(0); 47]])
  expect memory.read_span(135, 2) == "on".bytes
  expect memory.read_span(1023, 1) == [0]
}

test "an empty span touches no line, even a damaged one that it starts in" {
  var memory = record_memory()
  memory.flip_all(2, [8, 12])
  before = copy memory
  expect memory.read_span(each(0, 128, 130, 1024), 0) == []
  expect memory.write_span(each(0, 128, 130, 1024), "") == Placements {}
  expect memory == before and Memory(0).span_coverage(0, 0).line_count() == 0
}

test "a span that passes the end panics" {
  (offset, length) = each((1024, 1), (1025, 0), (1000, 25), (0, 1025))
  sim.allow_panics(3)
  expect tasks.isolated(
    () => record_memory().span_coverage(offset, length)
  ) fails tasks.StopReport { reason: :panic, .. }
  expect tasks.isolated(() => {
    var memory = record_memory()
    memory.read_span(offset, length)
  }) fails tasks.StopReport { reason: :panic, .. }

  expect tasks.isolated(() => {
    var memory = record_memory()
    memory.write_span(offset, spaces(length))
  }) fails tasks.StopReport { reason: :panic, .. }
}

test "writing part of a line repairs the rest, and counts its flips once" {
  var memory = record_memory()
  memory.flip_all(2, [8, 9, 10])
  expect memory.write_span(138, "Monday") == Placements { protected: 1 }
  expect memory.repaired_bits == 3
  expect memory.read_span(120, 25) == "Payroll is due on Monday.".bytes
  expect memory.repaired_bits == 3
}

test "a damaged line refuses a write of part of it, and takes a write of all of it" {
  var memory = record_memory()
  memory.flip(1, 300)
  memory.flip_all(2, [8, 12])
  before = copy memory
  expect memory.write_span(124, "0123456789") fails Damaged { address: 2 }
  expect memory == before and memory.repaired_bits == 0

  expect memory.read_span(120, 25) fails Damaged { address: 2 }
  expect memory.repaired_bits == 1
  expect memory.write_span(127, spaces(65)) == Placements { protected: 2 }
  expect memory.read_span(120, 72) == concat(["Payroll", spaces(65)])
  expect memory.scrub() == []
}

test "a place that a later line gives up can serve an earlier one" {
  var memory = record_memory(side_capacity: 1)
  memory.write(7, diverted_at_7())
  expect memory.write_span(384, diverted_at_6() + spaces(64))
    == Placements { protected: 1, diverted: 1 }
  expect memory.write_span(384, diverted_at_6() + diverted_at_7()) fails SideTableFull {
    address: 7,
    capacity: 1,
  }

  expect memory.read_span(384, 128) == diverted_at_6() + spaces(64)
}

test "a line that stays diverted keeps its place, even from an earlier one" {
  var memory = record_memory(side_capacity: 1)
  memory.write(7, diverted_at_7())
  before = copy memory
  expect memory.write_span(384, diverted_at_6() + diverted_at_7()) fails SideTableFull {
    address: 6,
    capacity: 1,
  }

  expect memory == before
}

test "insisting on protection refuses a letter that would make its line raw" {
  var memory = record_memory()
  sentence = "The invoice for February has been paid, and the statement is due"
  expect memory.write_span(256, sentence, must_protect: true) == Placements { protected: 1 }
  expect memory.write_span(273, [0xc3, 0xa9], must_protect: true) fails Unprotected { address: 4 }
  expect memory.read_span(256, 64) == sentence.bytes

  expect memory.write_span(273, [0xc3, 0xa9]) == Placements { raw: 1 }
  report = memory.span_coverage(256, 1)
  expect report.line_count() == 1 and report.raw == 1
}

test "damage is reported first, then a lack of protection, and then a full side table" {
  var memory = record_memory(side_capacity: 0)
  memory.flip_all(8, [8, 12])
  bytes = concat(["a", diverted_at_7()])
  expect memory.write_span(447, concat([bytes, "b"]), must_protect: true) fails Damaged {
    address: 8,
  }

  expect memory.write_span(447, bytes, must_protect: true) fails Unprotected { address: 7 }
  expect memory.write_span(447, bytes) fails SideTableFull { address: 7, capacity: 0 }
  expect memory.read_span(384, 128) == [u8(0); 128]
}
