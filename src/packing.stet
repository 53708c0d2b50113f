// Simple packings, each of which frees the first 32 bits of a line for check bits.
//
// A packed line's first limb has those 32 free bits, and then a tag of 3 that names the packing.
// The 35 bits that were there are moved into other bits of the line, whose values the tag implies.
// Everything else stays where it is, so there's no stream of bits to shift.

import ./limbs { Limbs }

// The ways to squeeze a line, in the order that they're tried.
pub type Packing =
  // The 8-byte values share the five bits below their signs, as they do if they share a high byte.
  | shared_high_bits
  // The line is ASCII. Only the first five bytes of each eight have to be.
  | text
  // The 8-byte values after the first begin with six equal bits, as small numbers of any sign do.
  | small_integers
  // The 8-byte values after the first are floats whose sizes are from 2^-31 up to 2^33.
  | moderate_floats
  // At least three of the line's 32 pairs of bytes are zero, as padding and empty fields are.
  | zero_pairs

// The tag for zero pairs is just the low bit, and the 15 bits above it say where the pairs were.
const zero_pairs_tag: u64 = 0b1
const shared_high_bits_tag: u64 = 0b000
const text_tag: u64 = 0b010
const small_integers_tag: u64 = 0b100
const moderate_floats_tag: u64 = 0b110
const tag_shift = 32

// The part of the first limb that's given up to the check bits and the tag.
const header: u64 = (1 << 35) - 1

// The three packings for numbers all free these five bits of each later limb.
const high_shift = 58
const high_bits: u64 = 0b11111 << high_shift

// The low bit and the top bit of each byte that the header touches.
const text_low_bits: u64 = 0x01_0101_0101
const text_top_bits: u64 = 0x80_8080_8080

// Something to seal in place of a line that's kept elsewhere. It names the same zero pair three
// times, so it isn't the packing of any line.
pub const no_line: Limbs = [zero_pairs_tag << tag_shift, 0, 0, 0, 0, 0, 0, 0]

// Returns the line with its first 32 bits free, or none if no packing fits it.
pub inline fn pack(line: Limbs) -> Limbs? {
  if has_implied_high_bits(line, shared_high_bits_tag) {
    pack_numbers(line, shared_high_bits_tag)
  } else if is_text(line) {
    pack_text(line)
  } else if has_implied_high_bits(line, small_integers_tag) {
    pack_numbers(line, small_integers_tag)
  } else if has_implied_high_bits(line, moderate_floats_tag) {
    pack_numbers(line, moderate_floats_tag)
  } else {
    pack_zero_pairs(line)
  }
}

// Returns the line that was packed, or none if `pack` never writes such a tag.
pub inline fn unpack(packed: Limbs) -> Limbs? {
  match try packing_of(packed) {
    :shared_high_bits => unpack_numbers(packed, shared_high_bits_tag)
    :text => unpack_text(packed)
    :small_integers => unpack_numbers(packed, small_integers_tag)
    :moderate_floats => unpack_numbers(packed, moderate_floats_tag)
    :zero_pairs => unpack_zero_pairs(packed)
  }
}

pub inline fn packing_of(packed: Limbs) -> Packing? {
  match (packed[0] & header) >> tag_shift {
    packing.shared_high_bits_tag => :shared_high_bits
    packing.text_tag => :text
    packing.small_integers_tag => :small_integers
    packing.moderate_floats_tag => :moderate_floats
    else => {
      (first, second, third) = zero_pair_places(packed)
      if first < second < third { :zero_pairs } else { none }
    }
  }
}

// What a limb's high bits have to be under a packing for numbers. This reads only bits that the
// packing leaves in place.
inline fn implied_high_bits(first: u64, limb: u64, tag: u64) -> u64 {
  match tag {
    packing.shared_high_bits_tag => first & high_bits
    packing.small_integers_tag => (limb >> 63) * high_bits
    // An exponent that's near its bias begins with 100000 or 011111.
    else => (0b10000 - ((limb >> (high_shift - 1)) & 1)) << high_shift
  }
}

inline fn has_implied_high_bits(line: Limbs, tag: u64) -> Bool {
  var differences: u64 = 0
  for i in 1..8 {
    differences |= line[i] ^ implied_high_bits(line[0], line[i], tag)
  }

  differences & high_bits == 0
}

inline fn pack_numbers(line: Limbs, tag: u64) -> Limbs {
  var packed = line
  packed[0] = (line[0] & ~header) | (tag <<% tag_shift)
  for i in 1..8 {
    packed[i] = (line[i] & ~high_bits) | ((line[0] <<% (high_shift - 5 * (i - 1))) & high_bits)
  }

  packed
}

inline fn unpack_numbers(packed: Limbs, tag: u64) -> Limbs {
  var line = packed
  line[0] &= ~header
  for i in 1..8 {
    line[0] |= (packed[i] & high_bits) >> (high_shift - 5 * (i - 1))
    line[i] = (packed[i] & ~high_bits) | implied_high_bits(packed[0], packed[i], tag)
  }

  line
}

inline fn is_text(line: Limbs) -> Bool {
  var all: u64 = 0
  for i in 0..8 { all |= line[i] }
  all & text_top_bits == 0
}

// Each of the seven later limbs takes one bit of each ASCII byte that the header touches.
inline fn pack_text(line: Limbs) -> Limbs {
  var packed = line
  packed[0] = (line[0] & ~header) | (text_tag << tag_shift)
  for i in 1..8 { packed[i] |= ((line[0] >> (i - 1)) & text_low_bits) << 7 }
  packed
}

inline fn unpack_text(packed: Limbs) -> Limbs {
  var line = packed
  line[0] &= ~header
  for i in 1..8 {
    line[0] |= (packed[i] & text_top_bits) >> (8 - i)
    line[i] &= ~text_top_bits
  }

  line
}

type PairIndex = Int where 0 <= it < 32

// Bit i of the result is set if pair i is zero.
inline fn zero_pair_mask(line: Limbs) -> u32 {
  var mask: u32 = 0
  for half in 0..2 {
    // This puts the flag for pair k of the half's limb i at bit 16 * k + 4 * i.
    var flags: u64 = 0
    for i in 0..4 { flags |= zero_pair_flags(line[4 * half + i]) >> (15 - 4 * i) }
    flags |= flags >> 30
    flags |= flags >> 15
    mask |= u32(flags & 0xffff) << (16 * half)
  }

  mask
}

// Sets the top bit of each pair that's zero. Adding carries into it from any lower bit that's set.
inline fn zero_pair_flags(limb: u64) -> u64 {
  low_bits: u64 = 0x7fff_7fff_7fff_7fff
  ~(((limb & low_bits) + low_bits) | limb | low_bits)
}

// Exchanges one of the first limb's pairs with any pair of the line.
inline fn swap_pairs(edit line: Limbs, front: PairIndex, other: PairIndex) {
  require front < 4

  shift = 16 * (other & 3)
  difference = ((line[0] >> (16 * front)) ^ (line[other >> 2] >> shift)) & 0xffff
  line[other >> 2] ^= difference << shift
  line[0] ^= difference << (16 * front)
}

// Swaps the first three zero pairs to the front. They go in ascending order, so that no swap moves
// a zero that a later one needs.
inline fn pack_zero_pairs(line: Limbs) -> Limbs? {
  zeros = zero_pair_mask(line)
  after_first = zeros & (zeros -% 1)
  after_second = after_first & (after_first -% 1)
  if after_second == 0 { return none }

  first = zeros.trailing_zeros()
  second = after_first.trailing_zeros()
  third = after_second.trailing_zeros()

  var packed = line
  swap_pairs(edit packed, 0, first)
  swap_pairs(edit packed, 1, second)
  swap_pairs(edit packed, 2, third)
  places = u64(first) | (u64(second) << 5) | (u64(third) << 10)
  packed[0] |= ((places << 1) | zero_pairs_tag) << tag_shift
  packed
}

inline fn zero_pair_places(packed: Limbs) -> (PairIndex, PairIndex, PairIndex) {
  places = packed[0] >> (tag_shift + 1)
  (Int(places & 31), Int((places >> 5) & 31), Int((places >> 10) & 31))
}

inline fn unpack_zero_pairs(packed: Limbs) -> Limbs {
  (first, second, third) = zero_pair_places(packed)

  var line = packed
  line[0] &= 0xffff << 48
  swap_pairs(edit line, 2, third)
  swap_pairs(edit line, 1, second)
  swap_pairs(edit line, 0, first)
  line
}
