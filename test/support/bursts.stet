// Bursts as lists of bits, for src/hamming.tests and test/every_burst.stet. A script can't import a
// .tests file, so this is an ordinary module.

import freebits { BitIndex }

// The bits that flip in each short burst, and in each garbled byte.
pub fn every_burst() -> List<List<BitIndex>> {
  var bursts = List<List<BitIndex>>()
  for start in 0..=508 {
    for flips in 1..if start % 8 == 0 { 256 } else { 16 } {
      var bits = List<BitIndex>()
      for i in 0..8 {
        if (flips >> i) & 1 == 1 { bits.push(start + i) }
      }

      bursts.push(bits)
    }
  }

  bursts
}

pub fn hits_a_word_twice(bits: [BitIndex]) -> Bool {
  Set.of(bits.map(bit => bit % 4)).size < bits.size
}
