part of hamming

// The checks that a burst breaks. Its flips are at two neighboring positions.
spec fn checks_under(burst: Burst) -> Parities {
  words = u32(burst.flips) <<% (burst.start & 3)
  position = u32(burst.start) >> 2
  checks_at(position, words & 0xf) ^ checks_at(position + 1, words >> 4)
}

// The checks that cover one position in each of a set of words.
spec fn checks_at(position: u32, words: u32) -> Parities {
  low = ((position & 1) << 4) | ((position & 2) << 7) | ((position & 4) << 14)
  high = ((position & 16) << 8) | ((position & 32) << 15) | ((position & 64) << 18)
  checks = 1 | low | ((position & 8) << 25) | high
  (checks *% 0xf) & ((words & 0xf) *% 0x1111_1111)
}

proof fn burst_toggles_its_checks(line: Limbs, salt: Parities, burst: Burst) {
  claim syndrome(rules.after_burst(line, burst), salt) == syndrome(line, salt) ^ checks_under(burst)

  prove parities(rules.after_burst([0; 8], burst)) == checks_under(burst) by bits

  parities_add_up(line, rules.after_burst([0; 8], burst), rules.after_burst(line, burst))
}

proof fn parities_add_up(one: Limbs, other: Limbs, both: Limbs) {
  require every i in 0..8 { both[i] == one[i] ^ other[i] }

  claim parities(both) == parities(one) ^ parities(other) by bits
}

// Undoes the flip in one word, if it has one.
spec fn word_flipped_back(line: Limbs, failed: Parities, word: u32) -> Limbs {
  require 0 < word < 16

  if failed & word == 0 { line } else { flipped(line, flipped_bit(failed, word)) }
}

// This is `flipped_back` without its recursion, which a proof by bits doesn't follow.
spec fn words_flipped_back(line: Limbs, failed: Parities) -> Limbs {
  half_done = word_flipped_back(word_flipped_back(line, failed, 1), failed, 2)
  word_flipped_back(word_flipped_back(half_done, failed, 4), failed, 8)
}

proof fn flips_go_back_by_word(line: Limbs, failed: Parities) {
  claim flipped_back(line, failed, failed & 0xf) == words_flipped_back(line, failed) by {
    cases failed & 0xf
  }
}

// This is too large for one proof by bits, so it's split by where in a byte the burst starts.
proof fn burst_is_noticed(burst: Burst) {
  claim looks_like_burst(checks_under(burst))

  if burst.start & 7 <= 4 { early_burst_is_noticed(burst) } else { late_burst_is_noticed(burst) }
}

proof fn early_burst_is_noticed(burst: Burst) {
  require burst.start & 7 <= 4

  claim looks_like_burst(checks_under(burst)) by bits
}

proof fn late_burst_is_noticed(burst: Burst) {
  require burst.start & 7 > 4

  claim looks_like_burst(checks_under(burst)) by bits
}

proof fn checks_name_a_burst(burst: Burst) {
  spec failed = checks_under(burst)
  spec is_single = not rules.hits_a_word_twice(burst)
  claim (failed == 0) == (burst.flips == 0) by bits
  claim (invalid_words(failed) == failed & 0xf) == is_single by bits
  claim if is_single { (failed & 0xf).count_ones() == burst.flips.count_ones() } by bits
}

// Flipping a bit that a burst has flipped takes it out of the burst.
pub proof fn flip_shrinks_burst(line: Limbs, burst: Burst, i: Int) {
  require 0 <= i < 8, (burst.flips >> i) & 1 == 1

  spec rest = Burst { start: burst.start, flips: burst.flips ^ (u8(1) << i) }
  claim burst.start + i < 512
  claim flipped(rules.after_burst(line, burst), burst.start + i) == rules.after_burst(line, rest)

  spec before = rules.after_burst(line, burst)
  prove every limb in 0..8 {
    flipped(before, burst.start + i)[limb] == rules.after_burst(line, rest)[limb]
  } by {
    flip_shrinks_limb(burst, i, limb)
    flip_is_in_one_limb(before, burst.start + i, limb)
    burst_goes_by_limb(line, rest, limb)
  }
}

proof fn flip_is_in_one_limb(line: Limbs, bit: BitIndex, limb: Int) {
  require 0 <= limb < 8

  claim flipped(line, bit)[limb]
    == line[limb] ^ (if limb == bit >> 6 { u64(1) << (bit & 63) } else { 0 })
}

proof fn burst_goes_by_limb(line: Limbs, burst: Burst, limb: Int) {
  require 0 <= limb < 8

  claim rules.after_burst(line, burst)[limb] == line[limb] ^ rules.flips_in_limb(burst, limb)
}

proof fn flip_shrinks_limb(burst: Burst, i: Int, limb: Int) {
  require 0 <= i < 8, 0 <= limb < 8, burst.start + i < 512, (burst.flips >> i) & 1 == 1

  spec rest = Burst { start: burst.start, flips: burst.flips ^ (u8(1) << i) }
  spec bit = burst.start + i
  claim rules.flips_in_limb(burst, limb) ^ (if limb == bit >> 6 { u64(1) << (bit & 63) } else { 0 })
    == rules.flips_in_limb(rest, limb) by bits
}

// The flips of a burst that aren't in its line's first `count` words.
spec fn later_flips(burst: Burst, count: Int) -> Burst {
  require 0 <= count <= 4

  words = ((u32(0xf) << count) & 0xf) *% 0x111
  Burst { start: burst.start, flips: burst.flips & u8.wrap(words >> (burst.start & 3)) }
}

proof fn word_is_flipped_back(line: Limbs, burst: Burst, word: Int) {
  require 0 <= word < 4, not rules.hits_a_word_twice(burst)

  spec failed = checks_under(burst)
  spec before = later_flips(burst, word)
  spec after = later_flips(burst, word + 1)
  claim word_flipped_back(rules.after_burst(line, before), failed, u32(1) << word)
    == rules.after_burst(line, after)

  spec i = (before.flips ^ after.flips).trailing_zeros()
  flip_in_word_is_found(burst, word)
  if before != after { flip_shrinks_burst(line, before, i) }
}

proof fn flip_in_word_is_found(burst: Burst, word: Int) {
  require 0 <= word < 4, not rules.hits_a_word_twice(burst)

  spec failed = checks_under(burst)
  spec before = later_flips(burst, word).flips
  spec after = later_flips(burst, word + 1).flips
  spec i = (before ^ after).trailing_zeros()
  claim (failed & (u32(1) << word) == 0) == (before == after) by bits
  claim if before != after {
    i < 8 and (before >> i) & 1 == 1 and before ^ (u8(1) << i) == after
  } by bits

  claim if before != after { flipped_bit(failed, u32(1) << word) == burst.start + i } by bits
}

proof fn burst_is_flipped_back(line: Limbs, burst: Burst) {
  require not rules.hits_a_word_twice(burst)

  claim words_flipped_back(rules.after_burst(line, burst), checks_under(burst)) == line

  prove later_flips(burst, 0) == burst

  word_is_flipped_back(line, burst, 0)
  word_is_flipped_back(line, burst, 1)
  word_is_flipped_back(line, burst, 2)
  word_is_flipped_back(line, burst, 3)
  prove rules.after_burst(line, later_flips(burst, 4)) == line
}

pub proof fn burst_is_undone_or_refused(line: Limbs, salt: Parities, burst: Burst) {
  require syndrome(line, salt) == 0

  spec hit = rules.after_burst(line, burst)
  spec failed = syndrome(hit, salt)
  claim looks_protected(failed)
  claim if failed == 0 { burst.flips == 0 and hit == line }
  claim (repair(hit, failed) is none) == rules.hits_a_word_twice(burst)
  claim if repair(hit, failed) is some(done) {
    done.line == line and done.flips == burst.flips.count_ones()
  }

  burst_toggles_its_checks(line, salt, burst)
  prove failed == checks_under(burst)
  burst_is_noticed(burst)
  checks_name_a_burst(burst)
  if not rules.hits_a_word_twice(burst) { burst_is_flipped_back(line, burst) }
  flips_go_back_by_word(hit, failed)
}

// The position of the flip in the first of a set of words.
spec fn position_in(failed: Parities, words: u32) -> u32 {
  if 0 < words < 16 { u32(flipped_bit(failed, words)) >> 2 } else { 0 }
}

spec fn low_half_words(failed: Parities) -> u32 { failed & ~(failed >> 4) & 0xf }

spec fn high_half_words(failed: Parities) -> u32 { failed & (failed >> 4) & 0xf }

// The checks that name a byte, if each of a set of words names the same one as the first.
spec fn byte_checks_for(failed: Parities, words: u32) -> u32 {
  byte_checks(failed, words) *% (words & 0xf)
}

spec fn halves_name_bytes(failed: Parities) -> Bool {
  failed >> 8
    == byte_checks_for(failed, low_half_words(failed))
      | byte_checks_for(failed, high_half_words(failed))
}

spec fn names_one_byte(failed: Parities) -> Bool {
  low_half_words(failed) == 0
    or high_half_words(failed) == 0
    or byte_checks(failed, low_half_words(failed)) == byte_checks(failed, high_half_words(failed))
}

proof fn flips_are_in_one_byte(failed: Parities) {
  require halves_name_bytes(failed), names_one_byte(failed)

  spec position = position_in(failed, failed & 0xf)
  spec high = (failed >> 4) & 0xf
  spec found = checks_at(position & ~1, (failed & 0xf) ^ high) ^ checks_at(position | 1, high)
  claim failed == found

  prove failed >> 8 == byte_checks_for(failed, failed & 0xf) by bits
  prove found >> 8 == byte_checks_for(failed, failed & 0xf) by bits
}

proof fn position_names_its_byte(failed: Parities, words: u32) {
  require 0 < words < 16

  claim checks_at(position_in(failed, words), words) >> 8 == byte_checks_for(failed, words) by bits
}

proof fn flips_are_at_two_positions(failed: Parities) {
  require halves_name_bytes(failed), invalid_words(failed) == failed & 0xf
  require low_half_words(failed) != 0, high_half_words(failed) != 0

  spec first = position_in(failed, high_half_words(failed))
  spec second = position_in(failed, low_half_words(failed))
  spec at_first = checks_at(first, high_half_words(failed))
  spec at_second = checks_at(second, low_half_words(failed))
  claim first & 1 == 1 and second & 1 == 0 by bits
  claim failed == at_first ^ at_second

  position_names_its_byte(failed, high_half_words(failed))
  position_names_its_byte(failed, low_half_words(failed))
  prove at_first & at_second == 0 by bits
  prove failed & 0xff == (at_first | at_second) & 0xff by bits
  parts_add_up(failed, at_first, at_second)
}

proof fn parts_add_up(whole: u32, one: u32, other: u32) {
  require one & other == 0, whole & 0xff == (one | other) & 0xff
  require whole >> 8 == (other >> 8) | (one >> 8)

  claim whole == one ^ other
}

// Nothing looks like a burst unless some burst breaks just those checks.
proof fn burst_is_found(failed: Parities) {
  require looks_like_burst(failed)

  claim any burst: Burst { checks_under(burst) == failed }

  if names_one_byte(failed) {
    spec high = (failed >> 4) & 0xf
    flips_are_in_one_byte(failed)
    byte_is_a_burst(position_in(failed, failed & 0xf), (failed & 0xf) ^ high, high)
  } else {
    spec first = position_in(failed, high_half_words(failed))
    flips_are_at_two_positions(failed)
    prove position_in(failed, low_half_words(failed)) == first + 1
    spill_is_a_burst(first, high_half_words(failed), low_half_words(failed))
  }
}

proof fn byte_is_a_burst(position: u32, low: u32, high: u32) {
  require position < 128, low < 16, high < 16

  spec failed = checks_at(position & ~1, low) ^ checks_at(position | 1, high)
  claim any burst: Burst { checks_under(burst) == failed }

  spec found = Burst { start: 8 * Int(position >> 1), flips: u8.wrap(low | (high << 4)) }
  prove checks_under(found) == failed by bits
}

proof fn spill_is_a_burst(position: u32, first: u32, second: u32) {
  require position < 127, 0 < first < 16, second >> first.trailing_zeros() == 0

  spec failed = checks_at(position, first) ^ checks_at(position + 1, second)
  claim any burst: Burst { checks_under(burst) == failed }

  spec word = first.trailing_zeros()
  spec flips = u8.wrap((first | (second <<% 4)) >> word) & 0xf
  spec found = Burst { start: 4 * Int(position) + word, flips }
  prove checks_under(found) == failed by bits
}

// A line is taken to be protected exactly if two or more of its words are valid, or a burst would
// make all four so.
pub proof fn misleading_lines_look_protected(line: Limbs, salt: Parities) {
  claim looks_protected(syndrome(line, salt)) == rules.is_misleading(line, salt)

  spec failed = syndrome(line, salt)
  valid_words_are_counted(line, salt)
  prove every burst: Burst {
    (rules.valid_word_count(rules.after_burst(line, burst), salt) == 4)
      == (checks_under(burst) == failed)
  } by {
    burst_makes_words_valid(line, salt, burst)
  }

  prove every burst: Burst { looks_like_burst(checks_under(burst)) } by { burst_is_noticed(burst) }

  if looks_like_burst(failed) { burst_is_found(failed) }
}

proof fn burst_makes_words_valid(line: Limbs, salt: Parities, burst: Burst) {
  claim (rules.valid_word_count(rules.after_burst(line, burst), salt) == 4)
    == (syndrome(line, salt) == checks_under(burst))

  burst_toggles_its_checks(line, salt, burst)
  valid_words_are_counted(rules.after_burst(line, burst), salt)
}
