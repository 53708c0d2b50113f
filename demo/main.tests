import system { FakeLog, FakeStdout }

test "the demo tells its story" {
  var stdout = FakeStdout.new()
  code = with Console = edit stdout, Log = FakeLog.new() { main() }
  expect code == 0
  expect stdout.out.utf8_lossy().lines() == [
    "A memo is protected.",
    "Random bytes are raw.",
    "After a flip, the memo reads: Payroll is due on Friday.{".".repeat(39)}",
    "Bits repaired so far: 1",
    "A misleading line is diverted, and reads back: true",
    "Refused: line 3 needs a place in the side table, but its capacity of 1 is used up.",
    "After two flips in one word, a scrub reports lines [0].",
    "0 of 4 lines protected (0.0%), 2 raw, 1 diverted, 1 damaged",
    "After the memo is written again: 1 of 4 lines protected (25.0%), 2 raw, 1 diverted, 0 damaged",
  ]
}
