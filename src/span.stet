// A run of bytes, and the lines that hold them. Byte offset n is byte n % 64 of line n / 64.

import ../freebits { line_size }

pub data Span { offset: Size, length: Size }

// The address of the first line that the span touches.
pub inline fn Span.start(self) -> Size { @offset / line_size }

// The address after that of the last. An empty span touches no line, even if it starts inside one.
pub inline fn Span.end(self) -> Size {
  if @length == 0 { @start() } else { (@offset + @length - 1) / line_size + 1 }
}

// Where the span's bytes begin and end, within a line that it touches.
pub inline fn Span.part_of(self, address: Size) -> (Size, Size) {
  require @start() <= address < @end()

  line_offset = line_size * address
  (max(@offset - line_offset, 0), min(@offset + @length - line_offset, line_size))
}

// Whether the span holds every byte of a line.
pub inline fn Span.covers(self, address: Size) -> Bool {
  @offset <= line_size * address and line_size * (address + 1) <= @offset + @length
}

// The bytes of a line that the span covers, given all of the span's own.
pub inline fn Span.line_in(self, bytes: [u8], address: Size) -> [u8] {
  from bytes
  require bytes.size == @length, @covers(address)

  at = line_size * address - @offset
  bytes[at..at + line_size]
}

// The claims about spans use the functions above, so this ties them to the bytes themselves.
pub proof fn lines_hold_the_bytes(span: Span, address: Size) {
  spec first = 64 * address
  claim (span.start() <= address < span.end()) == any at in first..first + 64 { span.has(at) }
  claim span.covers(address) == every at in first..first + 64 { span.has(at) }

  prove if span.start() <= address < span.end() { span.has(max(first, span.offset)) }
}

spec fn Span.has(self, at: Int) -> Bool { @offset <= at < @offset + @length }
