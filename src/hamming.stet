// Check bits for a line, and the test that tells a protected line from a raw one.
//
// A line is four words of 128 bits. They're interleaved: bit b of the line has position b / 4 in
// word b % 4. So flips that are side by side hit different words, and an XOR of two limbs works on
// all four words at once.
//
// In a protected line, each word is an extended Hamming codeword. Positions 1, 2, 4 ... 64 are
// check bits, each of which covers the positions that have its bit set, and position 0 covers the
// whole word. A nibble of the line holds the same position of all four words.

part proofs/bursts, proofs/hamming

import ./limbs { BitIndex, Limbs, Shifts, flipped, union, with_first }
import ./rules { Burst }

// The parities of all eight checks, a nibble for each, with a bit in each nibble for each word.
// From the low nibble up, they're the checks at positions 0, 1, 2, 16, 4, 32, 64 and 8. That order
// leaves half of them in the nibble where the line keeps them.
pub type Parities = u32

// A line counts as protected if this many of its four words are valid. Two flips spoil at most two
// words, so they can't make a protected line pass for a raw one. A burst can spoil all four, so
// there's a further test for that.
const min_valid_words = 2

const low_half: u64 = 0xffff_ffff
const low_nibbles: u64 = 0x0f0f_0f0f_0f0f_0f0f
const low_bytes: u64 = 0x00ff_00ff_00ff_00ff
const low_pairs: u64 = 0x0000_ffff_0000_ffff

// The checks at positions 0 to 8 are in the first limb. The outer checks, at 16, 32 and 64, are the
// low nibbles of limbs 1, 2 and 4. These tables say where each is, and where Parities has it.
const outer_masks: Limbs = [0, 0xf, 0xf, 0, 0xf, 0, 0, 0]
const outer_shifts: Shifts = [0, 12, 20, 0, 24, 0, 0, 0]

// The outer checks that cover each limb, as their nibbles in Parities.
const covered_by: Limbs = [
  0, 0x000_f000, 0x0f0_0000, 0x0f0_f000, 0xf00_0000, 0xf00_f000, 0xff0_0000, 0xff0_f000,
]

// The check at position 8 is nibble 8 of the first limb, and nibble 7 of Parities.
const nibble_7: u64 = 0xf << 28
const nibble_8: u64 = 0xf << 32

pub inline fn parities(line: Limbs) -> Parities {
  var total: u64 = 0
  for i in 0..8 {
    // After these steps, nibble n is the XOR of all the nibbles whose number has all of n's bits.
    // So nibbles 0, 1, 2, 4 and 8 are this limb's share of the checks at those positions.
    var sums = line[i] ^ (line[i] >> 32)
    sums ^= (sums >> 16) & low_pairs
    sums ^= (sums >> 8) & low_bytes
    sums ^= (sums >> 4) & low_nibbles

    whole = sums & 0xf
    outer = ((whole << 12) | (whole << 20) | (whole << 24)) & covered_by[i]
    total ^= (sums & 0xf_000f_0fff) | outer
  }

  u32.wrap(total | ((total & nibble_8) >> 4))
}

// The parities that a protected line has at this address. If they were the same everywhere, a raw
// line that happens to look protected would do so at every address, and one buffer that's filled
// with it would use up the side table.
pub inline fn salt_for(address: Size) -> Parities {
  u32(((u64(address) +% 1) *% 0x9e37_79b9_7f4a_7c15) >> 32)
}

// The checks that fail. A word is a valid codeword if none of its checks do.
pub inline fn syndrome(line: Limbs, salt: Parities) -> Parities { parities(line) ^ salt }

// Bit w of the result is set if word w fails any check.
inline fn invalid_words(failed: Parities) -> u32 {
  var invalid = failed | (failed >> 16)
  invalid |= invalid >> 8
  (invalid | (invalid >> 4)) & 0xf
}

pub inline fn looks_protected(failed: Parities) -> Bool {
  4 - invalid_words(failed).count_ones() >= min_valid_words or looks_like_burst(failed)
}

// Whether just these checks fail after some flips within one byte, or within four neighboring bits.
//
// A byte holds two positions of each word, one in each half. So for a word with one flip, the check
// at position 1 says which half it's in, and the six checks after that name the byte. A word with
// both of its flips in one byte fails only the check at position 1.
inline fn looks_like_burst(failed: Parities) -> Bool {
  in_low_half = failed & ~(failed >> 4) & 0xf
  in_high_half = failed & (failed >> 4) & 0xf
  low_byte = byte_checks(failed, in_low_half)
  high_byte = byte_checks(failed, in_high_half)

  // The flips in each half have to name one byte. Almost every raw line stops here, so this branch
  // is easy to predict.
  if failed >> 8 != (low_byte *% in_low_half) | (high_byte *% in_high_half) { return false }
  if in_low_half == 0 or in_high_half == 0 or low_byte == high_byte { return true }

  // Only a short burst can be in two bytes. It hits the last words at the end of one, and earlier
  // words at the start of the next.
  invalid_words(failed) == failed & 0xf
    and in_low_half >> in_high_half.trailing_zeros() == 0
    and flipped_bit(failed, in_low_half) / 8 == flipped_bit(failed, in_high_half) / 8 + 1
}

// The checks that name a byte, for the first of a set of words. Each is the low bit of a nibble.
inline fn byte_checks(failed: Parities, words: u32) -> u32 {
  u32.wrap(u64(failed >> 8) >> words.trailing_zeros()) & 0x11_1111
}

// Returns what's in the outer checks' places, at their nibbles in Parities.
inline fn outer_nibbles(line: Limbs) -> u64 {
  var nibbles = [u64(0); 8]
  for i in 0..8 {
    nibbles[i] = (line[i] & outer_masks[i]) <<% Int(outer_shifts[i])
  }

  union(nibbles)
}

// Replaces the first limb, and fills the outer checks' places from their nibbles of `outer`.
inline fn with_checks(line: Limbs, first: u64, outer: u64) -> Limbs {
  var changed = line
  for i in 0..8 {
    changed[i] = (line[i] & ~outer_masks[i]) | ((outer >> Int(outer_shifts[i])) & outer_masks[i])
  }

  with_first(changed, first)
}

// Makes four valid codewords of a packed line, whose first 32 bits are free. Four of the checks
// belong outside those bits, so the data in their places moves to the free nibbles that are left.
pub inline fn seal(packed: Limbs, salt: Parities) -> Limbs {
  moved = ((packed[0] & nibble_8) >> 4) | outer_nibbles(packed)
  first = (packed[0] & ~(nibble_8 | low_half)) | moved
  failed = u64(syndrome(with_checks(packed, first, 0), salt))

  // Position 0 covers the other checks too, so it has to make up for each one that's set here.
  var whole = failed ^ (failed >> 16)
  whole ^= whole >> 8
  whole ^= whole >> 4
  inner = (whole & 0xf) | (failed & 0x000f_0ff0) | ((failed & nibble_7) << 4)
  with_checks(packed, first | inner, failed)
}

// Returns the packed line that was sealed.
pub inline fn unseal(line: Limbs) -> Limbs {
  first = (line[0] & ~(nibble_8 | low_half)) | ((line[0] & nibble_7) << 4)
  with_checks(line, first, line[0])
}

// A line with its flips undone, and how many there were.
pub data Repair { line: Limbs, flips: Int }

// Undoes one flip in each word that has one. Returns none if a word has two, since its checks
// can't say where they are.
pub inline fn repair(line: Limbs, failed: Parities) -> Repair? {
  claim (result is none) == (invalid_words(failed) != failed & 0xf)
  claim if result is some(done) { done.line == flipped_back(line, failed, failed & 0xf) }
  claim if result is some(done) { done.flips == (failed & 0xf).count_ones() }

  // An even number of flips leaves the parity of the whole word as it was.
  var words = invalid_words(failed)
  if words != failed & 0xf { return none }

  var repaired = line
  while words != 0 {
    decreases words
    invariant flipped_back(repaired, failed, words) == flipped_back(line, failed, failed & 0xf)

    repaired = flipped(repaired, flipped_bit(failed, words))
    words &= words - 1
  }

  Repair { line: repaired, flips: (failed & 0xf).count_ones() }
}

// Finds the flip in the first of a set of words. The checks that it breaks add up to its position.
inline fn flipped_bit(failed: Parities, words: u32) -> BitIndex {
  require 0 < words < 16

  word = words.trailing_zeros()
  checks = failed >> word
  low = ((checks >> 4) & 1) | ((checks >> 7) & 2) | ((checks >> 14) & 4) | ((checks >> 25) & 8)
  high = ((checks >> 8) & 16) | ((checks >> 15) & 32) | ((checks >> 18) & 64)
  4 * Int(low | high) + word
}

spec fn flipped_back(line: Limbs, failed: Parities, words: u32) -> Limbs {
  decreases words

  if words == 0 or words >= 16 { return line }
  flipped_back(flipped(line, flipped_bit(failed, words)), failed, words & (words - 1))
}
