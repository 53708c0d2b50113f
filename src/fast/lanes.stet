// A line as lanes of 8, 16 or 32 bits. Going from one view to another takes no instructions, so
// each step of the fast code uses whichever width suits it.

import ../limbs { Limbs }

pub type Pairs = [u16; 32]
pub type Quads = [u32; 16]

pub inline fn to_pairs(line: Limbs) -> Pairs {
  var pairs = [u16(0); 32]
  for i in 0..32 { pairs[i] = u16.wrap(line[i / 4] >> (16 * (i % 4))) }
  pairs
}

pub inline fn to_quads(line: Limbs) -> Quads {
  var quads = [u32(0); 16]
  for i in 0..16 { quads[i] = u32.wrap(line[i / 2] >> (32 * (i % 2))) }
  quads
}

// Joining lanes is only free by way of bytes, and not by shifts.
pub inline fn from_quads(quads: Quads) -> Limbs {
  var bytes = [u8(0); 64]
  for i in 0..16 { bytes.store_le32(4 * i, quads[i]) }
  limbs.from_bytes(bytes)
}

pub inline fn from_pairs(pairs: Pairs) -> Limbs {
  var bytes = [u8(0); 64]
  for i in 0..32 { bytes.store_le16(2 * i, pairs[i]) }
  limbs.from_bytes(bytes)
}

pub type ByteLane = u8 where it < 64

// Byte i of the result is byte `sources[i]` of the line.
pub inline fn shuffled(line: Limbs, sources: [ByteLane; 64]) -> Limbs {
  bytes = limbs.to_bytes(line)
  var picked = [u8(0); 64]
  for i in 0..64 { picked[i] = bytes[Int(sources[i])] }
  limbs.from_bytes(picked)
}

// A row that has a value at one place, and zeros at the others.
pub inline fn only_at(place: u16, value: u16) -> Pairs {
  var pairs = [u16(0); 32]
  for i in 0..32 {
    pairs[i] = if u16(i) == place { value } else { 0 }
  }

  pairs
}

// Makes a table's row from a function of the lane, as the package is built.
pub fn row_of<T: Plain, n>(value_at: fn(Size) -> T) -> [T; n] {
  var row = [value_at(0); n]
  for i in 1..n { row[i] = value_at(i) }
  row
}
