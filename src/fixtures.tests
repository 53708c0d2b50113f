// The data, memories and faults that the tests of Memory share.

import codec

import ../freebits { BitIndex, Memory, Placements }
import ./limbs
import ./packing
import ./rules { Burst }
import ./samples { Kind, sample }

// Data

pub const record = "Payroll is due on Friday."

// This fills a line, and only the packing for text fits it.
pub const invoice = "The invoice for February has been paid, and the statement is due"

pub fn spaces(count: Size) -> List<u8> { List.filled(count, ' ') }

pub fn zeros(count: Size) -> List<u8> { List.filled(count, 0) }

// Random bytes that happen to look protected at one address.
pub fn diverted_at_6() -> List<u8> {
  codec.from_hex(
    "ba5118cbe8dfe59290946bd26935a014ba3a2b7c73a420c339a0f94237376d09"
      + "8c9a1d00c7994425347aaea9cfd7239622956278262c2cf7ecb47dc2c13a1ebc"
  ) else panic("it's hex")
}

pub fn diverted_at_7() -> List<u8> {
  codec.from_hex(
    "217e769f39d864419bc0e5bdbcfbc85b33ce91cbde1fc1b0ea6b44f130436dd7"
      + "29fe69bd9e8ceba6a07d1dec25b1b087efe26c07ff0d21d7db0b33777738a5c6"
  ) else panic("it's hex")
}

// Returns a line that can't be packed, and looks protected at this address. It's what a memory
// stores there for some other line, which is the worst that raw data could resemble.
pub fn impostor(address: Size, seed: u64) -> [u8; 64] {
  var memory = Memory(address + 1), attempt = seed
  loop {
    memory.write(address, sample(:pointers, attempt))
    stored = memory.stored_bytes(address)
    if packing.pack(limbs.from_bytes(stored)) is none { return stored }
    attempt +%= 1
  }
}

// Memories

// Generated tests use only four lines, so that their steps often meet.
pub const model_lines = 4

pub type Address = Int where 0 <= it < model_lines

// Lines 0 to 4 have one packing each, 5 is raw, 6 is diverted, and 7 is still zeros.
pub fn mixed_memory() -> Memory {
  var memory = Memory(8)
  for address, kind in Kind.all { memory.write(address, sample(kind, 1)) }
  memory.write(6, impostor(6, 1))
  memory
}

// A memory of 16 lines, with the record at offset 120, so that it lies across lines 1 and 2.
pub fn record_memory(side_capacity: Size? = none) -> Memory {
  var memory = Memory(16, side_capacity)
  expect memory.write_span(120, record) == Placements { protected: 2 }
  memory
}

// The same, with damage in line 2 that no call has found yet.
pub fn damaged_record_memory() -> Memory {
  var memory = record_memory()
  damage(edit memory, 2)
  memory
}

// Faults

pub fn flip_all(edit memory: Memory, address: Size, bits: [BitIndex]) {
  for bit in bits { memory.flip(address, bit) }
}

// Flips two bits of one word, which is more than a protected line's check bits can repair.
pub fn damage(edit memory: Memory, address: Size) { flip_all(edit memory, address, [8, 12]) }

pub fn bits_of(burst: Burst) -> List<BitIndex> {
  var bits = List<BitIndex>()
  for i in 0..8 {
    if (burst.flips >> i) & 1 == 1 { bits.push(burst.start + i) }
  }

  bits
}
