// A line as eight 64-bit numbers, which is the form that the rest of the package computes with.

// Bit b of a line is bit b % 8 of byte b / 8, and so it's bit b % 64 of limb b / 64.
pub type Limbs = [u64; 8]
pub type BitIndex = Int where 0 <= it < 512

pub inline fn from_bytes(bytes: [u8]) -> Limbs {
  require bytes.size == 64

  var limbs = [u64(0); 8]
  for i in 0..8 { limbs[i] = bytes.load_le64(8 * i) }
  limbs
}

pub inline fn to_bytes(limbs: Limbs) -> [u8; 64] {
  var bytes = [u8(0); 64]
  for i in 0..8 { bytes.store_le64(8 * i, limbs[i]) }
  bytes
}

pub inline fn flipped(limbs: Limbs, bit: BitIndex) -> Limbs {
  var changed = limbs
  changed[bit >> 6] ^= u64(1) << (bit & 63)
  changed
}
