part of encode

proof fn probes_find_what_fits(line: Limbs) {
  spec failed = failed_probes(probe_rows(lanes.shuffled(line, probed), limbs.to_bytes(line)[7]))
  claim (failed & 0b0000_0001 == 0) == packing.fits(line, 0) by bits
  claim (failed & 0b0011_1110 == 0) == packing.fits(line, 1) by bits
  claim (failed & 0b0100_0000 == 0) == packing.fits(line, 2) by bits
  claim (failed & 0b1000_0000 == 0) == packing.fits(line, 3) by bits
}

proof fn choice_is_first(failed: u8) {
  claim choices[Int(failed)]
    == if failed & 1 == 0 {
      0
    } else if failed & 0b0011_1110 == 0 {
      1
    } else if failed & 0b0100_0000 == 0 {
      2
    } else if failed & 0b1000_0000 == 0 {
      3
    } else {
      4
    } by bits
}

// What the shuffle `spread` makes of a line.
spec fn copies_of(line: Limbs) -> Limbs {
  displaced = (line[1] & 0xff)
    | ((line[2] & 0xff) << 8)
    | (((line[0] >> 32) & 0xff) << 16)
    | ((line[4] & 0xff) << 24)
  limbs.with_first([line[0]; 8], (line[0] & ~0xffff_ffff) | displaced)
}

proof fn spreading_copies(line: Limbs) { claim lanes.shuffled(line, spread) == copies_of(line) }

proof fn squeezing_is_plain(line: Limbs, choice: Choice) {
  require choice < no_squeeze

  claim hamming.unseal(squeezed(line, lanes.shuffled(line, spread), recipes[choice]))
    == packing.squeezed(line, choice)

  spec copies = copies_of(line)
  spreading_copies(line)
  prove every i in 0..8 {
    hamming.unseal(squeezed(line, copies, recipes[0]))[i] == packing.squeezed(line, 0)[i]
  } by bits

  prove every i in 0..8 {
    hamming.unseal(squeezed(line, copies, recipes[1]))[i] == packing.squeezed(line, 1)[i]
  } by bits

  prove every i in 0..8 {
    hamming.unseal(squeezed(line, copies, recipes[2]))[i] == packing.squeezed(line, 2)[i]
  } by bits

  prove every i in 0..8 {
    hamming.unseal(squeezed(line, copies, recipes[3]))[i] == packing.squeezed(line, 3)[i]
  } by bits
}

proof fn zero_pairs_are_plain(line: Limbs) {
  claim zero_pairs(line) == packing.zero_pair_mask(line) by bits
}

proof fn moving_is_plain(line: Limbs, places: packing.Places) {
  claim without_front_pairs(line, places) == packing.move_front_pairs(line, places)
}

proof fn making_room_is_undone(packed: Limbs) {
  require u32.wrap(packed[0]) == 0
  claim hamming.unseal(with_room_for_checks(packed, lanes.shuffled(packed, spread))) == packed
  prove every i in 0..8 {
    hamming.unseal(with_room_for_checks(packed, lanes.shuffled(packed, spread)))[i] == packed[i]
  } by bits
}
