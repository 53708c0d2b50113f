// What the benchmarks share. Their arguments, data and output stay the same from one version of the
// package to the next, so that old and new builds can be compared.

import freebits { line_size }

// Sample data repeats after this many lines, so that making it doesn't count toward the time.
pub const sample_lines = 1 << 14

pub inline fn sample_line(data: [u8], index: Size) -> [u8] {
  start = index % sample_lines * line_size
  data[start..start + line_size]
}

// How many passes each timing covers, and the width of the column that it's printed in.
pub data Timer { passes: Size, width: Size }

// Returns the nanoseconds that a pass takes for each of `count` things.
pub fn Timer.time<E>(self, count: Size, pass: fn() fails E) -> Text fails E {
  start = Clock.monotonic()
  for _ in 0..@passes { pass() }
  seconds = (Clock.monotonic() - start).float_seconds()
  (1e9 * seconds / F64(@passes * count)).to_fixed(1).pad_start(@width)
}

// A read whose bytes aren't used doesn't unpack them, so this uses every one.
pub inline fn note(edit seen: [u8; line_size], bytes: [u8; line_size]) {
  for i in 0..line_size { seen[i] |= bytes[i] }
}

// The size of the memory in bytes, if the program's one argument gives that in MiB.
pub fn size_argument() -> Size? {
  [argument] = Env.args() else return none
  mebibytes = try argument.to_int()
  if 1 <= mebibytes <= 1 << 20 { mebibytes << 20 } else { none }
}

// Says how to run the program, and returns its exit code.
pub fn refuse(line: LogLine) -> u8 {
  Log.line(line)
  2
}
