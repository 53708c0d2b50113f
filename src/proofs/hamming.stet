part of hamming

pub proof fn sealed_line_is_valid(packed: Limbs, salt: Parities) {
  claim syndrome(seal(packed, salt), salt) == 0 by bits
}

pub proof fn unseal_undoes_seal(packed: Limbs, salt: Parities) {
  require u32.wrap(packed[0]) == 0

  claim unseal(seal(packed, salt)) == packed by bits
}

// The checks that cover one bit.
spec fn checks_on(bit: BitIndex) -> Parities { parities(flipped([0; 8], bit)) }

spec fn word_of(bit: BitIndex) -> u32 { u32(1) << (bit & 3) }

proof fn flip_toggles_its_checks(line: Limbs, salt: Parities, bit: BitIndex) {
  claim syndrome(flipped(line, bit), salt) == syndrome(line, salt) ^ checks_on(bit) by bits
}

pub proof fn flips_cancel(line: Limbs, first: BitIndex, second: BitIndex) {
  claim flipped(flipped(line, first), first) == line
  claim flipped(flipped(line, first), second) == flipped(flipped(line, second), first)
}

proof fn checks_name_one_bit(bit: BitIndex) {
  spec failed = checks_on(bit)
  claim invalid_words(failed) == word_of(bit) by bits
  claim failed & 0xf == word_of(bit) and (failed & 0xf).count_ones() == 1 by bits
  claim flipped_bit(failed, word_of(bit)) == bit by bits
  claim failed != 0 and looks_protected(failed) by bits
}

pub proof fn one_flip_is_undone(line: Limbs, salt: Parities, bit: BitIndex) {
  require syndrome(line, salt) == 0

  spec hit = flipped(line, bit)
  spec failed = syndrome(hit, salt)
  claim failed != 0 and looks_protected(failed)
  claim repair(hit, failed) is some(done) and done.line == line and done.flips == 1

  flip_toggles_its_checks(line, salt, bit)
  prove failed == checks_on(bit)
  checks_name_one_bit(bit)
  flips_cancel(line, bit, bit)
  prove 0 < word_of(bit) < 16 and word_of(bit) & (word_of(bit) - 1) == 0
  prove flipped_back(hit, failed, word_of(bit)) == line by {
    unfold flipped_back(hit, failed, word_of(bit)) 2
  }
}

proof fn checks_name_two_bits(first: BitIndex, second: BitIndex) {
  require first != second, first & 3 <= second & 3

  spec failed = checks_on(first) ^ checks_on(second)
  spec words = word_of(first) | word_of(second)
  claim failed != 0 and looks_protected(failed) by bits
  claim invalid_words(failed) == words by bits
  claim (failed & 0xf == words) == (first & 3 != second & 3) by bits
  claim if first & 3 != second & 3 { (failed & 0xf).count_ones() == 2 } by bits
  claim if first & 3 != second & 3 { flipped_bit(failed, words) == first } by bits
  claim if first & 3 != second & 3 { flipped_bit(failed, word_of(second)) == second } by bits
  claim if first & 3 != second & 3 { words & (words - 1) == word_of(second) } by bits
}

pub proof fn two_flips_are_undone_or_refused(
  line: Limbs,
  salt: Parities,
  first: BitIndex,
  second: BitIndex,
) {
  require syndrome(line, salt) == 0, first != second, first & 3 <= second & 3

  spec hit = flipped(flipped(line, second), first)
  spec failed = syndrome(hit, salt)
  claim failed != 0 and looks_protected(failed)
  claim (repair(hit, failed) is none) == (first & 3 == second & 3)
  claim if repair(hit, failed) is some(done) { done.line == line and done.flips == 2 }

  flip_toggles_its_checks(line, salt, second)
  flip_toggles_its_checks(flipped(line, second), salt, first)
  prove failed == checks_on(first) ^ checks_on(second)
  checks_name_two_bits(first, second)
  flips_cancel(flipped(line, second), first, first)
  flips_cancel(line, second, second)
  prove 0 < word_of(second) < 16 and word_of(second) & (word_of(second) - 1) == 0
  prove if first & 3 != second & 3 { flipped_back(hit, failed, failed & 0xf) == line } by {
    unfold flipped_back(hit, failed, failed & 0xf) 3
  }
}

proof fn valid_words_are_counted(line: Limbs, salt: Parities) {
  spec failed = syndrome(line, salt)
  claim rules.valid_word_count(line, salt) == 4 - invalid_words(failed).count_ones()
  claim (rules.valid_word_count(line, salt) == 4) == (failed == 0)

  prove every word in 0..4 {
    rules.is_valid_word(line, salt, word) == passes(failed, word)
  } by {
    parities_follow_the_rules(line)
    checks_pass_by_word(parities(line), salt, word)
  }

  passing_words_are_counted(failed)
}

spec fn passes(failed: Parities, word: Int) -> Bool {
  0 <= word < 4 and (failed >> word) & 0x1111_1111 == 0
}

proof fn checks_pass_by_word(found: Parities, salt: Parities, word: Int) {
  require 0 <= word < 4

  claim passes(found ^ salt, word) == every i in 0..8 {
    (found >> (4 * i + word)) & 1 == (salt >> (4 * i + word)) & 1
  } by bits
}

proof fn passing_words_are_counted(failed: Parities) {
  claim range_list(0, 4).count(word => passes(failed, word))
    == 4 - invalid_words(failed).count_ones()
  claim (invalid_words(failed).count_ones() == 0) == (failed == 0)
}

proof fn parities_follow_the_rules(line: Limbs) {
  claim every check in 0..32 { (parities(line) >> check) & 1 == rules.parity(line, check) } by bits
}
