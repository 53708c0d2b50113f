part of checks

// A proof by bits only sees into functions up to a certain size. That's why the code in src/fast/
// comes in small steps, and why the lemmas about it name each step.

proof fn parities_are_plain(line: Limbs) {
  claim odd_lanes(check_lanes(partial_sums(line))) == hamming.parities(line) by bits
}

proof fn toggling_seals(line: Limbs, salt: Parities) {
  spec toggled = with_checks_toggled(line, hamming.parities(line) ^ salt)
  claim toggled == hamming.seal(hamming.unseal(line), salt)

  prove every i in 0..8 { toggled[i] == hamming.seal(hamming.unseal(line), salt)[i] } by bits
}
