// Worked examples with exact answers, which use only what the package's users can.

import ../freebits { Memory, Placements, SideTableFull, Unprotected }
import ./fixtures { damage, diverted_at_7, flip_all, invoice, record_memory, zeros }

// The bytes of a line of floats, with this one first.
fn prices(first: F64) -> List<u8> {
  var bytes = List<u8>()
  for price in [first, 19.99, 0.3, 7.7, 1234.56, 0.07, 3.3, 99.9] { bytes.put_le64(price.bits()) }
  bytes
}

test "the side table's capacity grows with the memory, unless it's given" {
  expect [0, 4095, 4096, 8192].map(lines => Memory(lines).side_capacity) == [16, 16, 17, 18]
  expect Memory(8192, side_capacity: 0).side_capacity == 0
}

test "an accent makes a full line raw, and the report rounds down" {
  var memory = Memory(3)
  memory.write_span(64, invoice)
  memory.write_span(81, [0xc3, 0xa9])
  expect "{memory.coverage()}" == "2 of 3 lines protected (66.6%), 1 raw, 0 diverted, 0 damaged"
}

test "flips in a marker are counted only if its check bits undo them" {
  var memory = Memory(16)
  memory.write(7, diverted_at_7())
  damage(edit memory, 7)
  expect memory.read(7) == diverted_at_7() and memory.repaired_bits == 0
  flip_all(edit memory, 7, [8, 301])
  expect memory.read(7) == diverted_at_7() and memory.repaired_bits == 2
}

test "an erase across two lines counts the flips in both" {
  var memory = record_memory()
  memory.flip(1, 300)
  flip_all(edit memory, 2, [8, 9])
  expect memory.erase_span(124, 10) == Placements { protected: 2 }
  expect memory.repaired_bits == 3
  expect memory.read_span(120, 25) == concat(["Payr", zeros(10), " on Friday."])
  expect memory.repaired_bits == 3
}

test "an erase within one line counts its flips once" {
  var memory = record_memory()
  flip_all(edit memory, 2, [8, 9])
  expect memory.erase_span(131, 3) == Placements { protected: 1 }
  expect memory.repaired_bits == 2
  expect memory.read_span(120, 25) == concat(["Payroll is ", zeros(3), " on Friday."])
}

test "writing part of a diverted line repairs its marker, and can't protect it" {
  var memory = Memory(16, side_capacity: 1)
  memory.write(7, diverted_at_7())
  memory.flip(7, 300)
  expect memory.write_span(450, [0x76, 0x9f]) == Placements { diverted: 1 }
  expect memory.repaired_bits == 1
  expect memory.read(7) == diverted_at_7()
  expect memory.write_span(450, [0x76, 0x9f], must_protect: true) fails Unprotected { address: 7 }
}

test "erasing half of a float can leave its line raw" {
  var memory = Memory(16)
  memory.write_span(0, prices(1.1), must_protect: true)
  expect memory.erase_span(60, 4) == Placements { raw: 1 }
  expect memory.read_span(0, 60) == prices(1.1)[..60]
  expect "{memory.coverage()}" == "15 of 16 lines protected (93.7%), 1 raw, 0 diverted, 0 damaged"
}

test "a full side table can refuse to erase half of a float, and still erase all of it" {
  var memory = Memory(16, side_capacity: 1)
  memory.write(7, diverted_at_7())
  memory.write_span(576, prices(6.48), must_protect: true)
  expect memory.erase_span(636, 4) fails SideTableFull { address: 9, capacity: 1 }
  expect memory.read_span(632, 8) == (99.9).bits().le_bytes()
  expect memory.erase_span(632, 8) == Placements { protected: 1 }
  expect memory.read_span(632, 8) == zeros(8)
}
