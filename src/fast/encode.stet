// The fast way from a line's data to what's stored, which packs and seals it in one go. As in
// decode.stet, four packings share one path, and differ in a table.

part proofs/encode

import ../hamming { Parities }
import ../limbs { Limbs, Shifts }
import ../packing
import ./checks
import ./lanes { ByteLane, Pairs }
import ./layout { Squeeze, front_pairs }

// Returns the line packed and sealed, or none if no packing fits it.
pub inline fn protected_line(line: Limbs, salt: Parities) -> Limbs? {
  claim result == packing.pack(line).map(plain => hamming.seal(plain, salt))

  proof probes_find_what_fits(line)
  probes = probe_rows(lanes.shuffled(line, probed), limbs.to_bytes(line)[7])
  choice = choices[Int(failed_probes(probes))]
  proof choice_is_first(failed_probes(probes))
  packed = if choice < no_squeeze {
    proof squeezing_is_plain(line, choice)
    squeezed(line, lanes.shuffled(line, spread), recipes[choice])
  } else {
    proof zero_pairs_are_plain(line)
    zeros = zero_pairs(line)
    if zeros.count_ones() < 3 { return none }
    moved = without_front_pairs(line, packing.choose_places(zeros))
    proof moving_is_plain(line, packing.choose_places(zeros))
    proof packing.unpack_undoes_pack(line)
    proof making_room_is_undone(moved)
    with_room_for_checks(moved, lanes.shuffled(moved, spread))
  }

  checks.with_check_bits(packed, salt)
}

// A probe looks at the same byte of all eight limbs. It passes if none of them has a bit of the
// mask set, after `added` is added. The first probe compares each with the first limb's instead.
table Probe        | byte: u8 | added: u8 | mask: u64 {
  shared_high_bits | 7        | 0         | 0x7c7c_7c7c_7c7c_7c00
  text_0           | 0        | 0         | 0x8080_8080_8080_8080
  text_1           | 1        | 0         | 0x8080_8080_8080_8080
  text_2           | 2        | 0         | 0x8080_8080_8080_8080
  text_3           | 3        | 0         | 0x8080_8080_8080_8080
  text_4           | 4        | 0         | 0x8080_8080_8080_8080
  small_integers   | 7        | 4         | 0xf8f8_f8f8_f8f8_f800
  moderate_floats  | 7        | 0x42      | 0x7c7c_7c7c_7c7c_7c00
}

const probed: [ByteLane; 64] = lanes.row_of(i => u8(8 * (i % 8)) + Probe.all[i / 8].byte)
const added: [u8; 64] = lanes.row_of(i => Probe.all[i / 8].added)
const compared: [u8; 64] = lanes.row_of(i => if i < 8 { 0xff } else { 0 })
const probe_masks: Limbs = lanes.row_of(i => Probe.all[i].mask)

// Takes the line as `probed` shuffles it, with a limb for each probe.
inline fn probe_rows(transposed: Limbs, first_high_byte: u8) -> Limbs {
  var bytes = limbs.to_bytes(transposed)
  for i in 0..64 {
    bytes[i] = (bytes[i] +% added[i]) ^ (first_high_byte & compared[i])
  }

  limbs.from_bytes(bytes)
}

// Bit p of the result is set if probe p fails.
inline fn failed_probes(probes: Limbs) -> u8 {
  var failed: u8 = 0
  for i in 0..8 {
    failed |= if probes[i] & probe_masks[i] != 0 { u8(1) << i } else { 0 }
  }

  failed
}

// The position of the first Squeeze that fits, for each set of failed probes.
type Choice = u8 where it <= no_squeeze

const no_squeeze = 4

const choices: [Choice; 256] = lanes.row_of(failed => {
  u8(
    [0b0000_0001, 0b0011_1110, 0b0100_0000, 0b1000_0000].find_where(probes => failed & probes == 0)
      else no_squeeze
  )
})

// This shuffle copies the first limb to each later one, for filling the holes. In the first quad it
// gathers the bytes whose low nibbles make room for check bits. Three of those nibbles get to their
// places by one shift, and the fourth is there already.
const displaced_bytes: [ByteLane; 4] = [8, 16, 4, 32]

const spread: [ByteLane; 64] = lanes.row_of(i => if i < 4 { displaced_bytes[i] } else { u8(i % 8) })

const displaced_shift = 12
const shifted_nibbles: Limbs = [0xf0f0_f000, 0, 0, 0, 0, 0, 0, 0]
const unshifted_nibble: Limbs = [0x0f00_0000, 0, 0, 0, 0, 0, 0, 0]

// How to do one Squeeze. Some bits are kept, and some are filled from `spread`, shifted left.
type Recipe { kept: Limbs, filled: Limbs, shifts: Shifts, tag: Limbs }

const recipes: [Recipe; 4] = lanes.row_of(i => recipe_for(Squeeze.all[i]))

fn recipe_for(squeeze: Squeeze) -> Recipe {
  var recipe = Recipe {
    kept: lanes.row_of(i => ~squeeze.hole_row()[i]),
    filled: squeeze.hole_row(),
    shifts: squeeze.shift_row(),
    tag: [0; 8],
  }

  recipe.kept[0] = ~0xffff_ffff
  recipe.filled[0] = shifted_nibbles[0] & ~(0b111 << 28)
  recipe.shifts[0] = displaced_shift
  recipe.tag[0] = u64(Int(squeeze)) << layout.squeeze_shift
  recipe
}

// Returns the sealed line, but for its check bits. `copies` is the line as `spread` shuffles it.
inline fn squeezed(line: Limbs, copies: Limbs, recipe: Recipe) -> Limbs {
  var packed = [u64(0); 8]
  for i in 0..8 {
    packed[i] = (copies[i] & unshifted_nibble[i]) | recipe.tag[i]
  }

  for i in 0..8 {
    packed[i] |= (copies[i] <<% Int(recipe.shifts[i])) & recipe.filled[i]
  }

  for i in 0..8 { packed[i] |= line[i] & recipe.kept[i] }
  packed
}

// Bit p of the result is set if pair p is zero.
inline fn zero_pairs(line: Limbs) -> u32 {
  pairs = lanes.to_pairs(line)
  var zeros: u32 = 0
  for i in 0..32 {
    zeros |= if pairs[i] == 0 { u32(1) << i } else { 0 }
  }

  zeros
}

// Moves the front pairs to their places, and leaves a tag that says where they are.
inline fn without_front_pairs(line: Limbs, places: packing.Places) -> Limbs {
  var pairs = lanes.to_pairs(line)
  first = lanes.only_at(u16(places.first), pairs[0])
  second = lanes.only_at(u16(places.second), pairs[1])
  third = lanes.only_at(u16(places.third), pairs[2])
  header = u16(1 | (places.first << 1) | (places.second << 6) | (places.third << 11))
  for i in 0..32 {
    pairs[i] =
      ((pairs[i] ^ first[i] ^ second[i] ^ third[i]) & ~front_pairs[i]) | (header & header_pair[i])
  }

  lanes.from_pairs(pairs)
}

const header_pair: Pairs = lanes.only_at(2, 0xffff)

// Moves the data out of the check bits' way, as `squeezed` does for the other packings.
inline fn with_room_for_checks(packed: Limbs, copies: Limbs) -> Limbs {
  var line = packed
  for i in 0..8 {
    line[i] |= ((copies[i] <<% displaced_shift) & shifted_nibbles[i])
      | (copies[i] & unshifted_nibble[i])
  }

  line
}
