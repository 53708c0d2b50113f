// Check bits for a line, and the test that tells a protected line from a raw one.
//
// A line is four words of 128 bits. They're interleaved: bit b of the line has position b / 4 in
// word b % 4. So flips that are side by side hit different words, and an XOR of two limbs works on
// all four words at once.
//
// In a protected line, each word is an extended Hamming codeword. Positions 1, 2, 4 ... 64 are
// check bits, each of which covers the positions that have its bit set, and position 0 covers the
// whole word. A nibble of the line holds the same position of all four words.

import ./limbs { Limbs, flipped }

// The parities of all eight checks, a nibble for each, with a bit in each nibble for each word.
// From the low nibble up, they're the checks at positions 0, 1, 2, 16, 4, 32, 64 and 8. That order
// leaves half of them in the nibble where the line keeps them.
pub type Parities = u32

// A line counts as protected if this many of its four words are valid. Two flips spoil at most two
// words, so they can't make a protected line pass for a raw one.
const min_valid_words = 2

const low_half: u64 = 0xffff_ffff
const low_nibbles: u64 = 0x0f0f_0f0f_0f0f_0f0f
const low_bytes: u64 = 0x00ff_00ff_00ff_00ff
const low_pairs: u64 = 0x0000_ffff_0000_ffff

// XORs a limb's sixteen nibbles together.
inline fn fold(limb: u64) -> u64 {
  var sum = limb ^ (limb >> 32)
  sum ^= sum >> 16
  sum ^= sum >> 8
  (sum ^ (sum >> 4)) & 0xf
}

inline fn parities(line: Limbs) -> Parities {
  last_pair = line[6] ^ line[7]
  second_pair = line[2] ^ line[3]
  under_16 = line[1] ^ line[3] ^ line[5] ^ line[7]
  under_32 = second_pair ^ last_pair
  under_64 = line[4] ^ line[5] ^ last_pair

  // After these steps, nibble n is the XOR of all the nibbles whose number has all of n's bits.
  // So nibbles 0, 1, 2, 4 and 8 are the checks at those positions.
  var sums = line[0] ^ line[1] ^ second_pair ^ under_64
  sums ^= sums >> 32
  sums ^= (sums >> 16) & low_pairs
  sums ^= (sums >> 8) & low_bytes
  sums ^= (sums >> 4) & low_nibbles

  in_first_limb = (sums & 0x000f_0fff) | ((sums >> 4) & 0xf000_0000)
  u32(in_first_limb | (fold(under_16) << 12) | (fold(under_32) << 20) | (fold(under_64) << 24))
}

// The parities that a protected line has at this address. If they were the same everywhere, a raw
// line that happens to look protected would do so at every address, and one buffer that's filled
// with it would use up the side table.
pub inline fn salt_for(address: Size) -> Parities {
  u32(((u64(address) +% 1) *% 0x9e37_79b9_7f4a_7c15) >> 32)
}

// The checks that fail. A word is a valid codeword if none of its checks do.
pub inline fn syndrome(line: Limbs, salt: Parities) -> Parities { parities(line) ^ salt }

pub inline fn looks_protected(failed: Parities) -> Bool {
  var invalid = failed | (failed >> 16)
  invalid |= invalid >> 8
  invalid |= invalid >> 4
  4 - (invalid & 0xf).count_ones() >= min_valid_words
}

// Packing frees the low half of the first limb, but four of the checks belong outside it, at
// positions 8, 16, 32 and 64. This swaps those nibbles with the four in it that aren't checks.
inline fn swap_outer_checks(line: Limbs) -> Limbs {
  at_8 = (line[0] ^ (line[0] >> 4)) & 0xf000_0000
  at_16 = (line[1] ^ (line[0] >> 12)) & 0xf
  at_32 = (line[2] ^ (line[0] >> 20)) & 0xf
  at_64 = (line[4] ^ (line[0] >> 24)) & 0xf

  var swapped = line
  swapped[0] ^= at_8 | (at_8 << 4) | (at_16 << 12) | (at_32 << 20) | (at_64 << 24)
  swapped[1] ^= at_16
  swapped[2] ^= at_32
  swapped[4] ^= at_64
  swapped
}

// Makes four valid codewords of a packed line, whose first 32 bits are free.
pub inline fn seal(packed: Limbs, salt: Parities) -> Limbs {
  require packed[0] & low_half == 0

  var line = swap_outer_checks(packed)
  failed = u64(syndrome(line, salt))

  // Position 0 covers the other checks too, so it has to make up for each one that's set here.
  line[0] |= (failed & 0x000f_0ff0) | ((failed & 0xf000_0000) << 4) | fold(failed)
  line[1] |= (failed >> 12) & 0xf
  line[2] |= (failed >> 20) & 0xf
  line[4] |= (failed >> 24) & 0xf
  line
}

// Returns the packed line that was sealed.
pub inline fn unseal(line: Limbs) -> Limbs {
  var packed = swap_outer_checks(line)
  packed[0] &= ~low_half
  packed
}

// A line with its flips undone, and how many there were.
pub data Repair { line: Limbs, flips: Int }

// Undoes one flip in each word that has one. Returns none if a word has two, since its checks
// can't say where they are.
pub fn repair(line: Limbs, failed: Parities) -> Repair? {
  var repaired = line, flips = 0
  for word in 0..4 {
    checks = (failed >> word) & 0x1111_1111
    if checks == 0 { continue }

    // An even number of flips leaves the parity of the whole word as it was.
    if checks & 1 == 0 { return none }
    repaired = flipped(repaired, 4 * position_of(checks) + word)
    flips += 1
  }

  Repair { line: repaired, flips }
}

// The checks that one flip breaks add up to its position in the word.
inline fn position_of(checks: Parities) -> Int {
  low = ((checks >> 4) & 1) | ((checks >> 7) & 2) | ((checks >> 14) & 4) | ((checks >> 25) & 8)
  high = ((checks >> 8) & 16) | ((checks >> 15) & 32) | ((checks >> 18) & 64)
  Int(low | high)
}
