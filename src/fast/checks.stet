// The fast version of hamming.stet's check bits, in about a dozen vector instructions.

part proofs/checks

import ../hamming { Parities }
import ../limbs { Limbs }
import ./lanes { Pairs }
import ./layout { check_places, check_shifts }

type PairLane = u16 where it < 32

// `parities` works out each bit of its result in a lane of its own. The lane takes the XOR of two
// pairs of partial sums, and counts the nibbles' bits that belong to its word and its check. The
// rows are in the order of the nibbles in Parities.
table Check | one: PairLane | other: PairLane | nibbles: u16 {
  at_0      | 0             | 16              | 0x1111
  at_1      | 0             | 16              | 0x1010
  at_2      | 0             | 16              | 0x1100
  at_16     | 4             | 20              | 0x1111
  at_4      | 1             | 17              | 0x1111
  at_32     | 8             | 16              | 0x1111
  at_64     | 24            | 16              | 0x1111
  at_8      | 2             | 18              | 0x1111
}

const ones: [PairLane; 32] = lanes.row_of(bit => Check.all[bit / 4].one)
const others: [PairLane; 32] = lanes.row_of(bit => Check.all[bit / 4].other)
const counted: Pairs = lanes.row_of(bit => Check.all[bit / 4].nibbles <<% (bit % 4))

// If the line's quarters are A, B, C and D, this makes them A ^ B, B ^ C, C ^ D and zero. The
// checks need A ^ B ^ C ^ D, B ^ D and C ^ D, and each of those is then the XOR of two quarters.
const next_quarter = [2, 3, 4, 5, 6, 7, 6, 7]

pub inline fn parities(line: Limbs) -> Parities {
  claim result == hamming.parities(line)

  proof parities_are_plain(line)
  odd_lanes(check_lanes(partial_sums(line)))
}

inline fn partial_sums(line: Limbs) -> Limbs {
  // After these steps, pair n of each quarter is the XOR of the pairs whose number has n's bits.
  var quads = lanes.to_quads(line)
  for i in 0..16 { quads[i] ^= quads[i] >> 16 }
  var sums = lanes.from_quads(quads), odd_limbs = [u64(0); 8], mixed = [u64(0); 8]
  for i in 0..8 { sums[i] ^= sums[i] >> 32 }
  for i in 0..8 {
    odd_limbs[i] = if i & 1 == 0 { sums[i ^ 1] } else { 0 }
  }

  for i in 0..8 { sums[i] ^= odd_limbs[i] }

  for i in 0..8 { mixed[i] = sums[i] ^ sums[next_quarter[i]] }
  mixed
}

inline fn check_lanes(sums: Limbs) -> Pairs {
  pairs = lanes.to_pairs(sums)
  var bits = [u16(0); 32]
  for i in 0..32 {
    bits[i] = (pairs[Int(ones[i])] ^ pairs[Int(others[i])]) & counted[i]
  }

  bits
}

// Bit i of the result is set if lane i has an odd number of bits set.
inline fn odd_lanes(bits: Pairs) -> u32 {
  var counts = [u16(0); 32], odd: u32 = 0
  for i in 0..32 { counts[i] = u16(bits[i].count_ones()) }
  for i in 0..32 {
    odd |= if counts[i] & 1 != 0 { u32(1) << i } else { 0 }
  }

  odd
}

// Toggles a line's check bits until its parities are the salt, so they needn't be cleared first.
pub inline fn with_check_bits(line: Limbs, salt: Parities) -> Limbs {
  claim result == hamming.seal(hamming.unseal(line), salt)

  proof toggling_seals(line, salt)
  with_checks_toggled(line, parities(line) ^ salt)
}

inline fn with_checks_toggled(line: Limbs, failed: Parities) -> Limbs {
  // Position 0 covers the other checks too, so it has to make up for each one that's toggled.
  var whole = failed ^ failed.rotate_right(16)
  whole ^= whole.rotate_right(8)
  whole ^= whole.rotate_right(4)
  toggled = (failed & ~0xf) | (whole & 0xf)

  var quads = lanes.to_quads(line)
  for i in 0..16 {
    quads[i] ^= (toggled >> Int(check_shifts[i])) & check_places[i]
  }

  lanes.from_quads(quads)
}
