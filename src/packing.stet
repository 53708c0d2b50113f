// Simple packings, each of which frees the first 32 bits of a line for check bits.
//
// A packed line's first limb has those 32 free bits, and then a tag of 3 that names the packing.
// The 35 bits that were there are moved into other bits of the line, whose values the tag implies.
// Everything else stays where it is, so there's no stream of bits to shift.

part proofs/packing

import ./limbs { Limbs, Shifts, union, with_first }
import ./rules

// The ways to squeeze a line, in the order that they're tried.
pub type Packing =
  // The 8-byte values share the five bits below their signs, as they do if they share a high byte.
  | shared_high_bits
  // The line is ASCII. Only the first five bytes of each eight have to be.
  | text
  // The 8-byte values after the first begin with six equal bits, as small numbers of any sign do.
  | small_integers
  // The 8-byte values after the first are floats whose sizes are from 2^-31 up to 2^33.
  | moderate_floats
  // At least three of the line's 32 pairs of bytes are zero, as padding and empty fields are.
  | zero_pairs

// The tag for zero pairs is just the low bit, and the 15 bits above it say where the pairs are.
const zero_pairs_tag: u64 = 0b1
const shared_high_bits_tag: u64 = 0b000
const text_tag: u64 = 0b010
const small_integers_tag: u64 = 0b100
const moderate_floats_tag: u64 = 0b110
const tag_shift = 32

// The part of the first limb that's given up to the check bits and the tag.
const header: u64 = (1 << 35) - 1

// The three packings for numbers all free these five bits of each later limb.
const high_shift = 58
const high_bits: u64 = 0b11111 << high_shift

// The top bit of each byte that the header touches.
const text_top_bits: u64 = 0x80_8080_8080

// Holes are the bits that a packing frees in each limb, and the header is shifted left to fill
// them. For numbers, each later limb takes the header's next five bits. For text, it takes the next
// bit of each of the header's bytes, which have only seven.
const number_holes = in_later_limbs(high_bits)
const number_shifts: Shifts = [0, 58, 53, 48, 43, 38, 33, 28]
const text_holes = in_later_limbs(text_top_bits)
const text_shifts: Shifts = [0, 7, 6, 5, 4, 3, 2, 1]

fn in_later_limbs(mask: u64) -> Limbs { [0, mask, mask, mask, mask, mask, mask, mask] }

// Something to seal in place of a line that's kept elsewhere. It names the same zero pair three
// times, so it isn't the packing of any line.
pub const no_line: Limbs = [zero_pairs_tag << tag_shift, 0, 0, 0, 0, 0, 0, 0]

// Returns the line with its first 32 bits free, or none if no packing fits it.
pub inline fn pack(line: Limbs) -> Limbs? {
  if has_implied_high_bits(line, shared_high_bits_tag) {
    fill_holes(line, number_holes, number_shifts, shared_high_bits_tag)
  } else if is_text(line) {
    fill_holes(line, text_holes, text_shifts, text_tag)
  } else if has_implied_high_bits(line, small_integers_tag) {
    fill_holes(line, number_holes, number_shifts, small_integers_tag)
  } else if has_implied_high_bits(line, moderate_floats_tag) {
    fill_holes(line, number_holes, number_shifts, moderate_floats_tag)
  } else {
    pack_zero_pairs(line)
  }
}

// Returns the line that was packed, or none if `pack` never writes such a tag.
pub inline fn unpack(packed: Limbs) -> Limbs? { unpack_as(try packing_of(packed), packed) }

pub inline fn unpack_as(used: Packing, packed: Limbs) -> Limbs {
  match used {
    :shared_high_bits => unpack_numbers(packed, shared_high_bits_tag)
    :text => empty_holes(packed, text_holes, text_shifts)
    :small_integers => unpack_numbers(packed, small_integers_tag)
    :moderate_floats => unpack_numbers(packed, moderate_floats_tag)
    :zero_pairs => unpack_zero_pairs(packed)
  }
}

pub inline fn packing_of(packed: Limbs) -> Packing? {
  match (packed[0] & header) >> tag_shift {
    packing.shared_high_bits_tag => :shared_high_bits
    packing.text_tag => :text
    packing.small_integers_tag => :small_integers
    packing.moderate_floats_tag => :moderate_floats
    else => {
      places = places_in(packed[0])
      if places.first != places.second { :zero_pairs } else { none }
    }
  }
}

// What a limb's high bits have to be under a packing for numbers. This reads only bits that the
// packing leaves in place.
inline fn implied_high_bits(first: u64, limb: u64, tag: u64) -> u64 {
  match tag {
    packing.shared_high_bits_tag => first & high_bits
    packing.small_integers_tag => (0 -% (limb >> 63)) & high_bits
    // An exponent that's near its bias begins with 100000 or 011111.
    else => (0b10000 - ((limb >> (high_shift - 1)) & 1)) << high_shift
  }
}

inline fn has_implied_high_bits(line: Limbs, tag: u64) -> Bool {
  var differences = [u64(0); 8]
  for i in 0..8 {
    differences[i] = (line[i] ^ implied_high_bits(line[0], line[i], tag)) & number_holes[i]
  }

  union(differences) == 0
}

inline fn is_text(line: Limbs) -> Bool { union(line) & text_top_bits == 0 }

// Moves the header into the holes, and leaves a tag in its place.
inline fn fill_holes(line: Limbs, holes: Limbs, shifts: Shifts, tag: u64) -> Limbs {
  var packed = line
  for i in 0..8 {
    packed[i] = (line[i] & ~holes[i]) | ((line[0] <<% Int(shifts[i])) & holes[i])
  }

  with_first(packed, (line[0] & ~header) | (tag <<% tag_shift))
}

// Moves the header back, and leaves zeros in the holes.
inline fn empty_holes(packed: Limbs, holes: Limbs, shifts: Shifts) -> Limbs {
  var moved = [u64(0); 8], line = packed
  for i in 0..8 { moved[i] = (packed[i] & holes[i]) >> Int(shifts[i]) }

  for i in 0..8 { line[i] &= ~holes[i] }
  with_first(line, (packed[0] & ~header) | union(moved))
}

inline fn unpack_numbers(packed: Limbs, tag: u64) -> Limbs {
  var line = empty_holes(packed, number_holes, number_shifts)
  for i in 0..8 {
    line[i] |= implied_high_bits(packed[0], packed[i], tag) & number_holes[i]
  }

  line
}

pub type PairIndex = Int where 0 <= it < 32

// The packing for zero pairs gives up the line's first three pairs. This says where each is kept.
pub data Places { first: PairIndex, second: PairIndex, third: PairIndex }

const front_pairs: u64 = (1 << 48) - 1
const first_pair_of: Shifts = [0, 4, 8, 12, 16, 20, 24, 28]

// Bit p of the result is set if pair p is zero.
pub inline fn zero_pair_mask(line: Limbs) -> u32 {
  low_bits: u64 = 0x7fff_7fff_7fff_7fff
  var masks = [u64(0); 8]
  for i in 0..8 {
    // The sum carries into a pair's top bit if any lower bit is set.
    var flags = ~(((line[i] & low_bits) +% low_bits) | line[i] | low_bits) >> 15
    flags |= flags >> 30
    flags |= flags >> 15
    masks[i] = (flags & 0xf) <<% Int(first_pair_of[i])
  }

  u32.wrap(union(masks))
}

pub inline fn pair_at(line: Limbs, place: PairIndex) -> u16 {
  u16.wrap(line[place >> 2] >> (16 * (place & 3)))
}

inline fn xor_pair(line: Limbs, place: PairIndex, value: u16) -> Limbs {
  var changed = line
  for i in 0..8 {
    changed[i] ^= if i == place >> 2 { u64(value) << (16 * (place & 3)) } else { 0 }
  }

  changed
}

// Replaces the three front pairs with the low 48 bits of `front`.
pub inline fn with_front(line: Limbs, front: u64) -> Limbs {
  with_first(line, (line[0] & ~front_pairs) | (front & front_pairs))
}

// Gives each front pair the next zero pair behind them. One that's zero already needs no room, so
// its place is its own index.
pub inline fn choose_places(zeros: u32) -> Places {
  require zeros.count_ones() >= 3

  claim never panics

  for_first = zeros & ~0b110
  for_second = without_lowest(for_first) | (zeros & 0b010)
  for_third = without_lowest(for_second) | (zeros & 0b100)
  prove for_first != 0 and for_second != 0 and for_third != 0 by bits
  Places {
    first: for_first.trailing_zeros(),
    second: for_second.trailing_zeros(),
    third: for_third.trailing_zeros(),
  }
}

inline fn without_lowest(bits: u32) -> u32 { bits & (bits -% 1) }

inline fn zero_pairs_header(places: Places) -> u64 {
  fields = (u64(places.first) << 1) | (u64(places.second) << 6) | (u64(places.third) << 11)
  (zero_pairs_tag | fields) << tag_shift
}

pub inline fn places_in(first_limb: u64) -> Places {
  fields = first_limb >> tag_shift
  Places {
    first: Int((fields >> 1) & 31),
    second: Int((fields >> 6) & 31),
    third: Int((fields >> 11) & 31),
  }
}

inline fn pack_zero_pairs(line: Limbs) -> Limbs? {
  zeros = zero_pair_mask(line)
  if zeros.count_ones() < 3 { none } else { move_front_pairs(line, choose_places(zeros)) }
}

pub inline fn move_front_pairs(line: Limbs, places: Places) -> Limbs {
  var packed = xor_pair(line, places.first, pair_at(line, 0))
  packed = xor_pair(packed, places.second, pair_at(line, 1))
  packed = xor_pair(packed, places.third, pair_at(line, 2))
  with_front(packed, zero_pairs_header(places))
}

pub inline fn unpack_zero_pairs(packed: Limbs) -> Limbs {
  places = places_in(packed[0])
  rest = with_front(packed, 0)
  first = pair_at(rest, places.first)
  second = pair_at(rest, places.second)
  third = pair_at(rest, places.third)

  var line = xor_pair(rest, places.first, first)
  line = xor_pair(line, places.second, second)
  line = xor_pair(line, places.third, third)
  with_front(line, u64(first) | (u64(second) << 16) | (u64(third) << 32))
}
