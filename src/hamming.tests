import random

import /test/support/bursts { every_burst, hits_a_word_twice }

// A model of `parities`, which looks at one bit at a time.
fn model_parities(line: Limbs) -> Parities {
  var sums: u32 = 0
  for bit in 0..512 {
    if (line[bit / 64] >> (bit % 64)) & 1 == 0 { continue }
    for nibble, check in [0, 1, 2, 16, 4, 32, 64, 8] {
      if (bit / 4) & check == check { sums ^= u32(1) << (4 * nibble + bit % 4) }
    }
  }

  sums
}

fn random_packed_line(seed: u64) -> Limbs {
  var rng = random.new(seed), line = [u64(0); 8]
  for i in 0..8 { line[i] = rng.next() }
  line[0] &= ~low_half
  line
}

test "each bit is covered by the checks that its position names" {
  for bit in 0..512 {
    line = flipped([0; 8], bit)
    expect parities(line) == model_parities(line)
  }
}

test "the parities of a whole line are the model's" (line: Limbs) {
  expect parities(line) == model_parities(line)
}

test "a sealed line passes every check, and unseals to what it was" (seed: u64, salt: u32) {
  packed = random_packed_line(seed)
  line = seal(packed, salt)
  expect model_parities(line) == salt
  expect unseal(line) == packed
}

test looks_protected {
  0x0000_0000 => true
  0x8888_8888 => true
  0x1000_0004 => true
  0x0102_0040 => false
  0x0000_f000 => false
}

test "any one flip is noticed and undone" (seed: u64, salt: u32) {
  line = seal(random_packed_line(seed), salt)
  for bit in 0..512 {
    hit = flipped(line, bit)
    failed = syndrome(hit, salt)
    expect failed != 0 and looks_protected(failed)
    expect repair(hit, failed) == Repair { line, flips: 1 }
  }
}

test "any two flips are undone if they're in different words, and otherwise refused" {
  salt = salt_for(7)
  line = seal(random_packed_line(1), salt)
  for first in 0..512 {
    for second in 0..first {
      hit = flipped(flipped(line, first), second)
      failed = syndrome(hit, salt)
      expect failed != 0 and looks_protected(failed)
      if first % 4 == second % 4 {
        expect repair(hit, failed) is none
      } else {
        expect repair(hit, failed) == Repair { line, flips: 2 }
      }
    }
  }
}

fn with_flips(line: Limbs, bits: [BitIndex]) -> Limbs {
  var hit = line
  for bit in bits { hit = flipped(hit, bit) }
  hit
}

test "any burst is noticed, and is undone unless it hits a word twice" {
  salt = salt_for(7)
  line = seal(random_packed_line(1), salt)
  for bits in every_burst() {
    hit = with_flips(line, bits)
    failed = syndrome(hit, salt)
    expect failed != 0 and looks_protected(failed)
    if hits_a_word_twice(bits) {
      expect repair(hit, failed) is none
    } else {
      expect repair(hit, failed) == Repair { line, flips: bits.size }
    }
  }
}

// The checks that fail after each burst that leaves fewer than two valid words.
fn wide_bursts() -> Set<Parities> {
  found = every_burst().map(bits => parities(with_flips([0; 8], bits)))
  Set.of(found.filter(failed => invalid_words(failed).count_ones() > 2))
}

test "a line that's one check away from a burst is raw, unless it's like another" {
  bursts = wide_bursts()
  for burst in bursts {
    for check in 0..32 {
      failed = burst ^ (u32(1) << check)
      expect looks_protected(failed)
        == (invalid_words(failed).count_ones() <= 2 or bursts.has(failed))
    }
  }
}

test "fewer than 1 random line in 10,000 looks protected" {
  // Each of the 2^32 sets of failed checks is as likely as any other. A word can fail in 255 ways.
  with_two_valid_words = 1 + 4 * 255 + 6 * 255 * 255
  one_in = (1 << 32) / (with_two_valid_words + wide_bursts().size)
  expect one_in == 10_640
}
