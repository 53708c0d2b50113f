// Lines of the kinds that programs keep in memory, for the other tests.

import random

pub type Kind = pointers | ascii | integers | floats | padded | noise

pub fn sample(kind: Kind, seed: u64) -> [u8; 64] {
  var rng = random.new(seed), bytes = [u8(0); 64]
  high_byte = rng.next() & (0xff << 56)
  for at in 0..64 by 8 {
    bits = rng.next()
    is_odd = at % 16 == 8
    bytes.store_le64(at, match kind {
      :pointers => high_byte | (bits >> 8)
      :ascii => bits & 0x7f7f_7f7f_7f7f_7f7f
      :integers => if is_odd { ~(bits >> 6) } else { bits >> 6 }
      :floats => (if is_odd { -2.0 - 1e9 * rng.float() } else { 1e-9 + rng.float() }).bits()
      :padded | :noise => bits
    })
  }

  if kind is :padded {
    for pair in rng.sample(List.filled_by(32, i => i), 3) { bytes.store_le16(2 * pair, 0) }
  }

  bytes
}
