// The rules that README.md gives, written out for claims to use. They're slow and obvious, and are
// never compiled. They share no code with hamming.stet or packing.stet, which they check.

import ./limbs { BitIndex, Limbs }
import ./packing { Packing }

// 2^-31 and 2^33.
const smallest_float = 1.0 / 2_147_483_648.0
const float_limit = 8_589_934_592.0

// The first packing that fits a line, or none if the line has no slack.
pub spec fn packing_for(line: Limbs) -> Packing? {
  if has_shared_high_bits(line) { return :shared_high_bits }
  if has_text(line) { return :text }
  if has_small_integers(line) { return :small_integers }
  if has_moderate_floats(line) { return :moderate_floats }
  if zero_pair_count(line) >= 3 { :zero_pairs } else { none }
}

pub spec fn has_shared_high_bits(line: Limbs) -> Bool {
  every i in 1..8 { (line[i] >> 58) % 32 == (line[0] >> 58) % 32 }
}

pub spec fn has_text(line: Limbs) -> Bool {
  every i in 0..8 {
    every byte in 0..5 { u8.wrap(line[i] >> (8 * byte)) < 128 }
  }
}

pub spec fn has_small_integers(line: Limbs) -> Bool {
  every i in 1..8 { is_small_integer(line[i]) }
}

pub spec fn has_moderate_floats(line: Limbs) -> Bool {
  every i in 1..8 { is_moderate_float(line[i]) }
}

pub spec fn is_small_integer(value: u64) -> Bool { -(1 << 58) <= Int.wrap(value) < 1 << 58 }

pub spec fn is_moderate_float(value: u64) -> Bool {
  smallest_float <= F64.from_bits(value).abs() < float_limit
}

pub spec fn zero_pair_count(line: Limbs) -> Int {
  range_list(0, 32).count(pair => is_zero_pair(line, pair))
}

pub spec fn is_zero_pair(line: Limbs, pair: Int) -> Bool {
  0 <= pair < 32 and u16.wrap(line[pair / 4] >> (16 * (pair % 4))) == 0
}

// Any set of flips within four neighboring bits, which is a short burst, or within one byte. If
// bit i of `flips` is set, bit `start + i` of the line flips.
pub data Burst { start: BitIndex, flips: u8 } where (flips < 16 and start <= 508) or start % 8 == 0

pub spec fn after_burst(line: Limbs, burst: Burst) -> Limbs {
  // A proof by bits doesn't follow a loop in a spec function, so the limbs are written out.
  [
    line[0] ^ flips_in_limb(burst, 0),
    line[1] ^ flips_in_limb(burst, 1),
    line[2] ^ flips_in_limb(burst, 2),
    line[3] ^ flips_in_limb(burst, 3),
    line[4] ^ flips_in_limb(burst, 4),
    line[5] ^ flips_in_limb(burst, 5),
    line[6] ^ flips_in_limb(burst, 6),
    line[7] ^ flips_in_limb(burst, 7),
  ]
}

pub spec fn flips_in_limb(burst: Burst, limb: Int) -> u64 {
  if limb == burst.start >> 6 {
    u64(burst.flips) <<% (burst.start & 63)
  } else if limb == (burst.start >> 6) + 1 {
    (u64(burst.flips) >> 1) >> (63 - (burst.start & 63))
  } else {
    0
  }
}

// Bits that are four apart share a word.
pub fn hits_a_word_twice(burst: Burst) -> Bool { burst.flips & (burst.flips >> 4) != 0 }

// Whether a read could take these bits for a protected line that has had two flips, or a burst.
pub spec fn is_misleading(line: Limbs, salt: u32) -> Bool {
  valid_word_count(line, salt) >= 2
    or any burst: Burst { valid_word_count(after_burst(line, burst), salt) == 4 }
}

// How many of a line's four words are valid codewords, at an address that has this salt.
pub spec fn valid_word_count(line: Limbs, salt: u32) -> Int {
  range_list(0, 4).count(word => is_valid_word(line, salt, word))
}

// A word is valid if each of its eight checks has the parity that the salt gives it.
pub spec fn is_valid_word(line: Limbs, salt: u32, word: Int) -> Bool {
  0 <= word < 4 and every i in 0..8 { parity(line, 4 * i + word) == (salt >> (4 * i + word)) & 1 }
}

// The parity of the bits that a check covers. Checks are numbered by their bits in a salt.
pub spec fn parity(line: Limbs, check: Int) -> Int {
  require 0 <= check < 32

  // A proof by bits doesn't follow a loop in a spec function, so the limbs are written out.
  mask = covered[check]
  low = (line[0] & mask[0]) ^ (line[1] & mask[1]) ^ (line[2] & mask[2]) ^ (line[3] & mask[3])
  high = (line[4] & mask[4]) ^ (line[5] & mask[5]) ^ (line[6] & mask[6]) ^ (line[7] & mask[7])
  (low ^ high).count_ones() % 2
}

const covered = covered_bits()

// Bit b of a line has position b / 4 in word b % 4. A check covers each position in its word whose
// number has all the bits of its own.
fn covered_bits() -> [Limbs; 32] {
  var masks = [[u64(0); 8]; 32]
  for nibble, position in [0, 1, 2, 16, 4, 32, 64, 8] {
    for bit in 0..512 {
      if (bit / 4) & position != position { continue }
      masks[4 * nibble + bit % 4][bit / 64] |= u64(1) << (bit % 64)
    }
  }

  masks
}
