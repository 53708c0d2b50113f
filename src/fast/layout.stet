// Where a protected line keeps things, as rows that vector code can load. hamming.stet and
// packing.stet define the format, and explain it.

import ../limbs { Limbs, Shifts }
import ./lanes { Pairs, Quads }

pub type QuadShift = u32 where it < 32

// The check bits in each quad, and how far Parities has to be shifted right to line up with them.
// The first quad keeps the data from the others' places, at those same shifts.
pub const check_places: Quads = [0xf_0fff, 0xf, 0xf, 0, 0xf, 0, 0, 0, 0xf, 0, 0, 0, 0, 0, 0, 0]
pub const check_shifts: [QuadShift; 16] = [0, 28, 12, 0, 20, 0, 0, 0, 24, 0, 0, 0, 0, 0, 0, 0]

// Sealing moves the tag to the top nibble of the first quad. Its low bit is set for zero pairs.
// Otherwise, its other two bits are the position of the packing in the table below.
pub const zero_pairs_bit: u64 = 1 << 28
pub const squeeze_shift = 29

// The packings that free the same bits of each later limb. The header is shifted left to fill those
// holes, by less for each limb than for the one before.
pub table Squeeze  | holes: u64            | first_shift: u64 | shift_step: u64 {
  shared_high_bits | 0x7c00_0000_0000_0000 | 58               | 5
  text             | 0x0000_0080_8080_8080 | 7                | 1
  small_integers   | 0x7c00_0000_0000_0000 | 58               | 5
  moderate_floats  | 0x7c00_0000_0000_0000 | 58               | 5
}

pub fn Squeeze.hole_row(self) -> Limbs {
  lanes.row_of(i => if i == 0 { 0 } else { @holes })
}

pub fn Squeeze.shift_row(self) -> Shifts {
  lanes.row_of(i => if i == 0 { 0 } else { @first_shift - @shift_step * u64(i - 1) })
}

// The three pairs that a packing for zero pairs gives up.
pub const front_pairs: Pairs = lanes.row_of(i => if i < 3 { 0xffff } else { 0 })
