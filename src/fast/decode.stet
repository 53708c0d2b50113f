// The fast way from a stored line to its data, which unseals and unpacks it in one go.
//
// A scattered read waits for memory, and meanwhile the processor starts on the calls after it, as
// far as its few hundred instructions of lookahead reach. So each instruction here costs time, and
// a branch on the line's contents costs more. Four packings share one path, and differ in a table.

part proofs/decode

import ../coverage { Finding }
import ../hamming { Parities }
import ../limbs { Limbs, Shifts, only_first }
import ../packing { Packing }
import ./checks
import ./lanes { Pairs, Quads }
import ./layout { QuadShift, Squeeze, check_places, check_shifts, front_pairs }

// Returns a stored line's data. It's none if the line has flips, or if it's a marker.
pub inline fn intact_line(stored: Limbs, salt: Parities) -> Limbs? {
  claim result == intact_line_for(stored, salt)

  parities = checks.parities(stored)
  prove (parities == salt) == (parities ^ salt == 0) by bits
  if parities != salt {
    if hamming.looks_protected(parities ^ salt) { none } else { stored }
  } else if stored[0] & layout.zero_pairs_bit == 0 {
    // With a lemma for each path, the proof is short enough for a user's release to find.
    proof squeezed_line_is_unpacked(stored)
    unsqueeze(stored, recipes[squeeze_of(stored)])
  } else {
    // The tag for zero pairs is also a marker's.
    proof zero_pairs_are_unpacked(stored)
    if is_marker(places_of(stored)) { none } else { restore_front_pairs(stored) }
  }
}

// What the plain code makes of the same line.
spec fn intact_line_for(stored: Limbs, salt: Parities) -> Limbs? {
  failed = hamming.syndrome(stored, salt)
  if failed == 0 { return packing.unpack(hamming.unseal(stored)) }
  if hamming.looks_protected(failed) { none } else { stored }
}

// Says how a line is stored, without unpacking it. It's none wherever `intact_line` is.
pub inline fn intact_finding(stored: Limbs, salt: Parities) -> Finding? {
  claim result == intact_finding_for(stored, salt)
  claim (result is none) == (intact_line_for(stored, salt) is none)

  proof tag_is_found(stored)
  parities = checks.parities(stored)
  prove (parities == salt) == (parities ^ salt == 0) by bits
  if parities != salt {
    if hamming.looks_protected(parities ^ salt) { none } else { :raw }
  } else if stored[0] & layout.zero_pairs_bit == 0 {
    :protected(Packing.all[squeeze_of(stored)])
  } else {
    if is_marker(places_of(stored)) { none } else { :protected(:zero_pairs) }
  }
}

spec fn intact_finding_for(stored: Limbs, salt: Parities) -> Finding? {
  failed = hamming.syndrome(stored, salt)
  if failed == 0 {
    return :protected(try packing.packing_of(hamming.unseal(stored)))
  }

  if hamming.looks_protected(failed) { none } else { :raw }
}

inline fn squeeze_of(stored: Limbs) -> Int { Int(stored[0] >> layout.squeeze_shift) & 3 }

// The tag for zero pairs, with five bits above it for each of the three places.
inline fn places_of(stored: Limbs) -> u16 {
  u16.wrap(((stored[0] >> 32) & 0xfff0) | ((stored[0] >> 28) & 0xf))
}

// A marker names the same place twice.
inline fn is_marker(places: u16) -> Bool { (places >> 1) & 31 == (places >> 6) & 31 }

type QuadLane = u32 where it < 16

// How to undo one Squeeze. The header comes out of the holes, and some bits are kept. Each of the
// rest is copied from a quad, shifted left, and then shifted right with its sign.
type Recipe {
  holes: Limbs,
  header_shifts: Shifts,
  kept: Quads,
  copied: Quads,
  sources: [QuadLane; 16],
  lefts: [QuadShift; 16],
  rights: [QuadShift; 16],
  inverted: Limbs,
}

const recipes: [Recipe; 4] = lanes.row_of(i => recipe_for(Squeeze.all[i]))

fn recipe_for(squeeze: Squeeze) -> Recipe {
  holes = lanes.to_quads(squeeze.hole_row())

  // This much puts back the data that made room for check bits. The tag's three bits aren't data.
  var recipe = Recipe {
    holes: squeeze.hole_row(),
    header_shifts: squeeze.shift_row(),
    kept: lanes.row_of(i => if i == 0 { 0 } else { ~(holes[i] | check_places[i]) }),
    copied: lanes.row_of(i => if i == 0 { 0 } else if i == 1 { 0b1000 } else { check_places[i] }),
    sources: [0; 16],
    lefts: [0; 16],
    rights: check_shifts,
    inverted: [0; 8],
  }

  // Text's holes are left as zeros. The others' are in the high quad of each later limb.
  if squeeze is :text { return recipe }
  for limb in 1..8 {
    high = 2 * limb + 1
    recipe.copied[high] = holes[high]
    recipe.sources[high] = if squeeze is :shared_high_bits { 1 } else { u32(high) }
    recipe.rights[high] = if squeeze is :shared_high_bits { 0 } else { 5 }
    if squeeze is :moderate_floats {
      // An exponent that's near its bias begins with 100000 or 011111.
      recipe.lefts[high] = 6
      recipe.inverted[limb] = 1 << 62
    }
  }

  recipe
}

inline fn unsqueeze(stored: Limbs, recipe: Recipe) -> Limbs {
  var pieces = [u64(0); 8], twos = [u64(0); 8], fours = [u64(0); 8], header = [u64(0); 8]
  for i in 0..8 {
    pieces[i] = (stored[i] & recipe.holes[i]) >> Int(recipe.header_shifts[i])
  }

  for i in 0..8 { twos[i] = pieces[i] | pieces[i ^ 4] }
  for i in 0..8 { fours[i] = twos[i] | twos[i ^ 2] }
  for i in 0..8 { header[i] = (fours[i] | fours[i ^ 1]) & only_first[i] }

  quads = lanes.to_quads(stored)
  var rest = [u32(0); 16]
  for i in 0..16 { rest[i] = quads[Int(recipe.sources[i])] }
  for i in 0..16 {
    moved = i32.wrap(rest[i] <<% Int(recipe.lefts[i])) >> Int(recipe.rights[i])
    rest[i] = (u32.wrap(moved) & recipe.copied[i]) | (quads[i] & recipe.kept[i])
  }

  var line = lanes.from_quads(rest)
  for i in 0..8 { line[i] = (line[i] | header[i]) ^ recipe.inverted[i] }
  line
}

type PairShift = u16 where it < 16

// Where the third pair of a packed line says that each front pair is kept.
const place_shifts: [PairShift; 32] = lanes.row_of(i => if i < 3 { u16(1 + 5 * i) } else { 0 })

inline fn restore_front_pairs(stored: Limbs) -> Limbs {
  claim result == packing.unpack_zero_pairs(hamming.unseal(stored))

  proof restoring_is_plain(stored)
  back = back_pairs(stored)
  lanes.from_pairs(with_front_pairs(back, looked_up(back, places_of(stored)), places_of(stored)))
}

// Unseals a line, and clears the three pairs at its front.
inline fn back_pairs(stored: Limbs) -> Pairs {
  var quads = lanes.to_quads(stored)
  moved = quads[0]
  for i in 0..16 {
    quads[i] = (quads[i] & ~check_places[i]) | ((moved >> Int(check_shifts[i])) & check_places[i])
  }

  var pairs = lanes.to_pairs(lanes.from_quads(quads))
  for i in 0..32 { pairs[i] &= ~front_pairs[i] }
  pairs
}

// The first three lanes of the result are the pairs at the three places.
inline fn looked_up(back: Pairs, places: u16) -> Pairs {
  var sources = [u16(0); 32], front = [u16(0); 32]
  for i in 0..32 { sources[i] = places >> Int(place_shifts[i]) }
  for i in 0..32 { front[i] = back[Int(sources[i] & 31)] }
  front
}

// Puts the front pairs back, and empties the places where they were kept.
inline fn with_front_pairs(back: Pairs, front: Pairs, places: u16) -> Pairs {
  first = lanes.only_at((places >> 1) & 31, 0xffff)
  second = lanes.only_at((places >> 6) & 31, 0xffff)
  third = lanes.only_at(places >> 11, 0xffff)
  var pairs = back
  for i in 0..32 {
    pairs[i] = (back[i] & ~(first[i] ^ second[i] ^ third[i])) | (front[i] & front_pairs[i])
  }

  pairs
}
