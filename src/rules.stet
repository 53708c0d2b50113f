// The rules that README.md gives, written out for claims to use. They're slow and obvious, and are
// never compiled. They share no code with hamming.stet or packing.stet, which they check.

import ./limbs { Limbs }
import ./packing { Packing }

// 2^-31 and 2^33.
const smallest_float = 1.0 / 2_147_483_648.0
const float_limit = 8_589_934_592.0

// The first packing that fits a line, or none if the line has no slack.
pub spec fn packing_for(line: Limbs) -> Packing? {
  if has_shared_high_bits(line) { return :shared_high_bits }
  if has_text(line) { return :text }
  if has_small_integers(line) { return :small_integers }
  if has_moderate_floats(line) { return :moderate_floats }
  if zero_pair_count(line) >= 3 { :zero_pairs } else { none }
}

pub spec fn has_shared_high_bits(line: Limbs) -> Bool {
  every i in 1..8 { (line[i] >> 58) % 32 == (line[0] >> 58) % 32 }
}

pub spec fn has_text(line: Limbs) -> Bool {
  every i in 0..8 {
    every byte in 0..5 { u8.wrap(line[i] >> (8 * byte)) < 128 }
  }
}

pub spec fn has_small_integers(line: Limbs) -> Bool {
  every i in 1..8 { is_small_integer(line[i]) }
}

pub spec fn has_moderate_floats(line: Limbs) -> Bool {
  every i in 1..8 { is_moderate_float(line[i]) }
}

pub spec fn is_small_integer(value: u64) -> Bool { -(1 << 58) <= Int.wrap(value) < 1 << 58 }

pub spec fn is_moderate_float(value: u64) -> Bool {
  smallest_float <= F64.from_bits(value).abs() < float_limit
}

pub spec fn zero_pair_count(line: Limbs) -> Int {
  range_list(0, 32).count(pair => is_zero_pair(line, pair))
}

pub spec fn is_zero_pair(line: Limbs, pair: Int) -> Bool {
  0 <= pair < 32 and u16.wrap(line[pair / 4] >> (16 * (pair % 4))) == 0
}
