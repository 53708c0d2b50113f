// A line as eight 64-bit numbers, which is the form that the rest of the package computes with.
//
// Code that does the same thing to all eight limbs, with its differences in a table, becomes a few
// vector instructions. Storing to a single limb can force the line out of its registers, and that
// costs more than all the arithmetic.

// Bit b of a line is bit b % 8 of byte b / 8, and so it's bit b % 64 of limb b / 64.
pub type Limbs = [u64; 8]
pub type BitIndex = Int where 0 <= it < 512

// A shift for each limb. They're as wide as the limbs, so that they fit the same vector lanes.
pub type Shift = u64 where it < 64
pub type Shifts = [Shift; 8]

pub inline fn from_bytes(bytes: [u8]) -> Limbs {
  require bytes.size == 64

  var limbs = [u64(0); 8]
  for i in 0..8 { limbs[i] = bytes.load_le64(8 * i) }
  limbs
}

pub inline fn to_bytes(limbs: Limbs) -> [u8; 64] {
  var bytes = [u8(0); 64]
  for i in 0..8 { bytes.store_le64(8 * i, limbs[i]) }
  bytes
}

// A mask for the first limb.
pub const only_first: Limbs = [u64.max_value(), 0, 0, 0, 0, 0, 0, 0]

// Replaces the first limb. With AVX2, a plain assignment makes a write three times as slow.
pub inline fn with_first(limbs: Limbs, first: u64) -> Limbs {
  var changed = limbs
  for i in 0..8 {
    changed[i] = (limbs[i] & ~only_first[i]) | (first & only_first[i])
  }

  changed
}

// The bits that are set in any limb.
pub inline fn union(limbs: Limbs) -> u64 {
  var bits: u64 = 0
  for i in 0..8 { bits |= limbs[i] }
  bits
}

pub inline fn flipped(limbs: Limbs, bit: BitIndex) -> Limbs {
  var changed = limbs
  for i in 0..8 {
    changed[i] ^= if i == bit >> 6 { u64(1) << (bit & 63) } else { 0 }
  }

  changed
}

pub proof fn bytes_round_trip(bytes: [u8]) {
  require bytes.size == 64

  claim to_bytes(from_bytes(bytes)) == bytes
}

// A flip changes the one bit that it names, so the claims about any flip do cover every bit.
pub proof fn flip_changes_one_bit(limbs: Limbs, bit: BitIndex) {
  claim every i in 0..64 {
    to_bytes(flipped(limbs, bit))[i]
      == to_bytes(limbs)[i] ^ (if i == bit / 8 { u8(1) << (bit % 8) } else { 0 })
  } by bits
}
