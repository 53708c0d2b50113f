part of decode

proof fn unsqueezing_is_plain(stored: Limbs, squeeze: u64) {
  require squeeze < 4
  claim unsqueeze(stored, recipes[Int(squeeze)])
    == packing.unsqueezed(hamming.unseal(stored), squeeze)

  prove every i in 0..8 {
    unsqueeze(stored, recipes[0])[i] == packing.unsqueezed(hamming.unseal(stored), 0)[i]
  } by bits

  prove every i in 0..8 {
    unsqueeze(stored, recipes[1])[i] == packing.unsqueezed(hamming.unseal(stored), 1)[i]
  } by bits

  prove every i in 0..8 {
    unsqueeze(stored, recipes[2])[i] == packing.unsqueezed(hamming.unseal(stored), 2)[i]
  } by bits

  prove every i in 0..8 {
    unsqueeze(stored, recipes[3])[i] == packing.unsqueezed(hamming.unseal(stored), 3)[i]
  } by bits
}

proof fn back_is_plain(stored: Limbs) {
  spec rest = packing.with_front(hamming.unseal(stored), 0)
  claim every i in 0..32 { back_pairs(stored)[i] == packing.pair_at(rest, i) } by bits
  claim every i in 0..3 { back_pairs(stored)[i] == 0 } by bits
}

proof fn front_is_found(back: Pairs, places: u16) {
  claim looked_up(back, places)[0] == back[Int((places >> 1) & 31)]
  claim looked_up(back, places)[1] == back[Int((places >> 6) & 31)]
  claim looked_up(back, places)[2] == back[Int(places >> 11)]
}

proof fn front_is_put_back(back: Pairs, front: Pairs, places: u16) {
  spec pairs = with_front_pairs(back, front, places)
  claim every i in 0..3 { back[i] != 0 or pairs[i] == front[i] } by bits
  claim every i in 3..32 {
    pairs[i]
      == if ((i == (places >> 1) & 31) != (i == (places >> 6) & 31)) != (i == places >> 11) {
        0
      } else {
        back[i]
      }
  } by bits
}

proof fn joining_keeps_pairs(pairs: Pairs) {
  claim every i in 0..32 { packing.pair_at(lanes.from_pairs(pairs), i) == pairs[i] } by bits
}

proof fn places_are_plain(stored: Limbs) {
  spec places = packing.places_in(hamming.unseal(stored)[0])
  claim places.first == (places_of(stored) >> 1) & 31 by bits
  claim places.second == (places_of(stored) >> 6) & 31 by bits
  claim places.third == places_of(stored) >> 11 by bits
}

proof fn restored_pair_is_plain(stored: Limbs, place: packing.PairIndex) {
  spec back = back_pairs(stored)
  spec front = looked_up(back, places_of(stored))
  claim with_front_pairs(back, front, places_of(stored))[place]
    == packing.unpacked_pair(hamming.unseal(stored), place)

  back_is_plain(stored)
  places_are_plain(stored)
  front_is_found(back, places_of(stored))
  front_is_put_back(back, front, places_of(stored))
}

proof fn restoring_is_plain(stored: Limbs) {
  spec back = back_pairs(stored)
  spec pairs = with_front_pairs(back, looked_up(back, places_of(stored)), places_of(stored))
  spec plain = packing.unpack_zero_pairs(hamming.unseal(stored))
  claim lanes.from_pairs(pairs) == plain

  joining_keeps_pairs(pairs)
  prove every place in 0..32 { packing.pair_at(plain, place) == pairs[place] } by {
    restored_pair_is_plain(stored, place)
    packing.unpacking_goes_by_pairs(hamming.unseal(stored), place)
  }

  packing.same_pairs_are_equal(lanes.from_pairs(pairs), plain)
}

proof fn tag_is_found(stored: Limbs) {
  spec first = hamming.unseal(stored)[0]
  spec tag = (first >> 32) & 7
  claim (stored[0] & layout.zero_pairs_bit == 0) == (tag & 1 == 0) by bits
  claim squeeze_of(stored) == tag >> 1 by bits
  claim is_marker(places_of(stored))
    == (packing.places_in(first).first == packing.places_in(first).second) by bits
}

proof fn squeezed_line_is_unpacked(stored: Limbs) {
  require stored[0] & layout.zero_pairs_bit == 0

  claim packing.unpack(hamming.unseal(stored)) == unsqueeze(stored, recipes[squeeze_of(stored)])

  tag_is_found(stored)
  unsqueezing_is_plain(stored, u64(squeeze_of(stored)))
  packing.tag_chooses_unpacking(hamming.unseal(stored))
}

proof fn zero_pairs_are_unpacked(stored: Limbs) {
  require stored[0] & layout.zero_pairs_bit != 0

  spec packed = hamming.unseal(stored)
  claim packing.unpack(packed)
    == if is_marker(places_of(stored)) { none } else { some(packing.unpack_zero_pairs(packed)) }

  tag_is_found(stored)
  packing.tag_chooses_unpacking(packed)
}
