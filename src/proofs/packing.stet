part of packing

// Packing frees the first 32 bits, and loses nothing.
pub proof fn unpack_undoes_pack(line: Limbs) {
  claim if pack(line) is some(packed) { u32.wrap(packed[0]) == 0 and unpack(packed) == line }

  if has_implied_high_bits(line, shared_high_bits_tag) {
    numbers_round_trip(line, shared_high_bits_tag)
  } else if is_text(line) {
    text_round_trip(line)
  } else if has_implied_high_bits(line, small_integers_tag) {
    numbers_round_trip(line, small_integers_tag)
  } else if has_implied_high_bits(line, moderate_floats_tag) {
    numbers_round_trip(line, moderate_floats_tag)
  } else if zero_pair_mask(line).count_ones() >= 3 {
    places_are_zero(line)
    zero_pairs_round_trip(line, choose_places(zero_pair_mask(line)))
  }
}

pub proof fn marker_is_no_line() { claim unpack(no_line) is none }

proof fn numbers_round_trip(line: Limbs, tag: u64) {
  require tag == shared_high_bits_tag or tag == small_integers_tag or tag == moderate_floats_tag
  require has_implied_high_bits(line, tag)

  spec packed = fill_holes(line, number_holes, number_shifts, tag)
  claim u32.wrap(packed[0]) == 0 and (packed[0] & header) >> tag_shift == tag by bits
  claim unpack_numbers(packed, tag) == line

  prove every i in 0..8 { unpack_numbers(packed, tag)[i] == line[i] } by bits
}

proof fn text_round_trip(line: Limbs) {
  require is_text(line)

  spec packed = fill_holes(line, text_holes, text_shifts, text_tag)
  claim u32.wrap(packed[0]) == 0 and (packed[0] & header) >> tag_shift == text_tag by bits
  claim empty_holes(packed, text_holes, text_shifts) == line

  prove every i in 0..8 { empty_holes(packed, text_holes, text_shifts)[i] == line[i] } by bits
}

// Where a front pair may be kept: in its own place or behind the front, if that pair is zero.
spec fn is_free(line: Limbs, front: Int, place: PairIndex) -> Bool {
  (place == front or place >= 3) and pair_at(line, place) == 0
}

spec fn has_room(line: Limbs, places: Places) -> Bool {
  is_free(line, 0, places.first)
    and is_free(line, 1, places.second)
    and is_free(line, 2, places.third)
    and places.first != places.second
    and places.first != places.third
    and places.second != places.third
}

proof fn mask_marks_zero_pairs(line: Limbs, place: PairIndex) {
  claim ((zero_pair_mask(line) >> place) & 1 == 1) == (pair_at(line, place) == 0) by bits
}

proof fn places_are_marked(zeros: u32) {
  require zeros.count_ones() >= 3

  spec places = choose_places(zeros)
  claim (zeros >> places.first) & 1 == 1 and (places.first == 0 or places.first >= 3) by bits
  claim (zeros >> places.second) & 1 == 1 and (places.second == 1 or places.second >= 3) by bits
  claim (zeros >> places.third) & 1 == 1 and (places.third == 2 or places.third >= 3) by bits
  claim places.first != places.second
    and places.first != places.third
    and places.second != places.third by bits
}

proof fn places_are_zero(line: Limbs) {
  require zero_pair_mask(line).count_ones() >= 3

  spec places = choose_places(zero_pair_mask(line))
  claim has_room(line, places)

  places_are_marked(zero_pair_mask(line))
  mask_marks_zero_pairs(line, places.first)
  mask_marks_zero_pairs(line, places.second)
  mask_marks_zero_pairs(line, places.third)
}

proof fn xor_changes_one_pair(line: Limbs, place: PairIndex, value: u16, other: PairIndex) {
  spec changed = xor_pair(line, place, value)
  claim if other == place { pair_at(changed, other) == pair_at(line, other) ^ value }
  claim if other != place { pair_at(changed, other) == pair_at(line, other) }

  spec change = if other >> 2 == place >> 2 { u64(value) << (16 * (place & 3)) } else { 0 }

  // Only the limb that holds the other pair matters.
  prove changed[other >> 2] == line[other >> 2] ^ change

  xor_in_one_limb(line[other >> 2], place & 3, value, other & 3)
}

proof fn xor_in_one_limb(limb: u64, place: Int, value: u16, other: Int) {
  require 0 <= place < 4, 0 <= other < 4

  spec before = u16.wrap(limb >> (16 * other))
  spec after = u16.wrap((limb ^ (u64(value) << (16 * place))) >> (16 * other))
  claim if other == place { after == before ^ value } else { after == before } by bits
}

proof fn front_changes_three_pairs(line: Limbs, front: u64, other: PairIndex) {
  claim pair_at(with_front(line, front), other)
    == if other < 3 { u16.wrap(front >> (16 * other)) } else { pair_at(line, other) } by bits
}

pub proof fn same_pairs_are_equal(a: Limbs, b: Limbs) {
  require every place in 0..32 { pair_at(a, place) == pair_at(b, place) }

  claim a == b
}

proof fn header_holds_places(line: Limbs, places: Places) {
  spec first_limb = with_front(line, zero_pairs_header(places))[0]
  claim places_in(first_limb) == places by bits
  claim u32.wrap(first_limb) == 0 and ((first_limb & header) >> tag_shift) % 2 == 1 by bits
}

spec fn xor_three(line: Limbs, places: Places, first: u16, second: u16, third: u16) -> Limbs {
  xor_pair(
    xor_pair(xor_pair(line, places.first, first), places.second, second),
    places.third,
    third,
  )
}

proof fn xor_changes_three_pairs(
  line: Limbs,
  places: Places,
  first: u16,
  second: u16,
  third: u16,
  other: PairIndex,
) {
  require places.first != places.second, places.first != places.third, places.second != places.third

  spec before = pair_at(line, other)
  spec after = pair_at(xor_three(line, places, first, second, third), other)
  claim if other == places.first { after == before ^ first }
  claim if other == places.second { after == before ^ second }
  claim if other == places.third { after == before ^ third }
  claim if other != places.first and other != places.second and other != places.third {
    after == before
  }

  spec once = xor_pair(line, places.first, first)
  xor_changes_one_pair(line, places.first, first, other)
  xor_changes_one_pair(once, places.second, second, other)
  xor_changes_one_pair(xor_pair(once, places.second, second), places.third, third, other)
}

proof fn xor_sets_or_clears(pair: u16, value: u16) {
  claim if pair == 0 { pair ^ value == value } by bits
  claim if pair == value { pair ^ value == 0 } by bits
}

// What a packed line has at each pair, once its header is cleared.
proof fn moved_pair(line: Limbs, places: Places, place: PairIndex) {
  require has_room(line, places)

  spec packed = move_front_pairs(line, places)
  claim pair_at(with_front(packed, 0), place)
    == if place < 3 {
      0
    } else if place == places.first {
      pair_at(line, 0)
    } else if place == places.second {
      pair_at(line, 1)
    } else if place == places.third {
      pair_at(line, 2)
    } else {
      pair_at(line, place)
    }

  spec moved = xor_three(line, places, pair_at(line, 0), pair_at(line, 1), pair_at(line, 2))
  xor_changes_three_pairs(line, places, pair_at(line, 0), pair_at(line, 1), pair_at(line, 2), place)
  front_changes_three_pairs(moved, zero_pairs_header(places), place)
  front_changes_three_pairs(packed, 0, place)
  xor_sets_or_clears(pair_at(line, place), pair_at(line, 0))
  xor_sets_or_clears(pair_at(line, place), pair_at(line, 1))
  xor_sets_or_clears(pair_at(line, place), pair_at(line, 2))
}

spec fn joined(first: u16, second: u16, third: u16) -> u64 {
  u64(first) | (u64(second) << 16) | (u64(third) << 32)
}

proof fn joined_pairs_come_apart(first: u16, second: u16, third: u16) {
  spec front = joined(first, second, third)
  claim u16.wrap(front) == first
    and u16.wrap(front >> 16) == second
    and u16.wrap(front >> 32) == third
}

spec fn restored(line: Limbs, places: Places) -> Limbs {
  (first, second, third) = (pair_at(line, 0), pair_at(line, 1), pair_at(line, 2))
  rest = with_front(move_front_pairs(line, places), 0)
  with_front(xor_three(rest, places, first, second, third), joined(first, second, third))
}

proof fn restored_pair(line: Limbs, places: Places, place: PairIndex) {
  require has_room(line, places)

  claim pair_at(restored(line, places), place) == pair_at(line, place)

  (first, second, third) = (pair_at(line, 0), pair_at(line, 1), pair_at(line, 2))
  rest = with_front(move_front_pairs(line, places), 0)
  moved_pair(line, places, place)
  xor_changes_three_pairs(rest, places, first, second, third, place)
  front_changes_three_pairs(
    xor_three(rest, places, first, second, third),
    joined(first, second, third),
    place,
  )
  joined_pairs_come_apart(first, second, third)
  xor_sets_or_clears(pair_at(rest, place), first)
  xor_sets_or_clears(pair_at(rest, place), second)
  xor_sets_or_clears(pair_at(rest, place), third)
}

proof fn zero_pairs_round_trip(line: Limbs, places: Places) {
  require has_room(line, places)

  spec packed = move_front_pairs(line, places)
  claim u32.wrap(packed[0]) == 0 and packing_of(packed) == :zero_pairs
  claim unpack_zero_pairs(packed) == line

  header_holds_places(
    xor_three(line, places, pair_at(line, 0), pair_at(line, 1), pair_at(line, 2)),
    places,
  )
  moved_pair(line, places, places.first)
  moved_pair(line, places, places.second)
  moved_pair(line, places, places.third)
  prove unpack_zero_pairs(packed) == restored(line, places)
  prove every place in 0..32 {
    pair_at(restored(line, places), place) == pair_at(line, place)
  } by {
    restored_pair(line, places, place)
  }

  same_pairs_are_equal(restored(line, places), line)
}

// A line is packed exactly if one of the packings fits it, and its tag names the first that does.
pub proof fn first_fit_is_used(line: Limbs) {
  claim (pack(line) is none) == (rules.packing_for(line) is none)
  claim if pack(line) is some(packed) { packing_of(packed) == rules.packing_for(line) }

  fits_follow_the_rules(line)
  mask_counts_zero_pairs(line)
  if has_implied_high_bits(line, shared_high_bits_tag) {
    numbers_round_trip(line, shared_high_bits_tag)
  } else if is_text(line) {
    text_round_trip(line)
  } else if has_implied_high_bits(line, small_integers_tag) {
    numbers_round_trip(line, small_integers_tag)
  } else if has_implied_high_bits(line, moderate_floats_tag) {
    numbers_round_trip(line, moderate_floats_tag)
  } else if zero_pair_mask(line).count_ones() >= 3 {
    places_are_zero(line)
    zero_pairs_round_trip(line, choose_places(zero_pair_mask(line)))
  }
}

proof fn fits_follow_the_rules(line: Limbs) {
  claim has_implied_high_bits(line, shared_high_bits_tag)
    == rules.has_shared_high_bits(line) by bits
  claim is_text(line) == rules.has_text(line) by bits
  claim has_implied_high_bits(line, small_integers_tag) == rules.has_small_integers(line) by bits
  claim has_implied_high_bits(line, moderate_floats_tag) == rules.has_moderate_floats(line)

  prove has_implied_high_bits(line, moderate_floats_tag)
    == (every i in 1..8 { has_moderate_exponent(line[i]) }) by bits

  // The packing looks only at a float's exponent, which decides whether its size is in the range.
  prove every i in 1..8 {
    has_moderate_exponent(line[i]) == rules.is_moderate_float(line[i])
  }
}

// An exponent's bias is 1,023.
spec fn has_moderate_exponent(value: u64) -> Bool { 1023 - 31 <= (value >> 52) & 0x7ff < 1023 + 33 }

proof fn mask_counts_zero_pairs(line: Limbs) {
  spec mask = zero_pair_mask(line)
  claim mask.count_ones() == rules.zero_pair_count(line)

  ones_are_counted(mask)
  prove every pair in 0..32 { is_set(mask, pair) == rules.is_zero_pair(line, pair) } by {
    mask_marks_zero_pairs(line, pair)
  }
}

spec fn is_set(mask: u32, bit: Int) -> Bool { (mask >> (bit & 31)) & 1 == 1 }

proof fn ones_are_counted(mask: u32) {
  claim mask.count_ones() == range_list(0, 32).count(bit => is_set(mask, bit))
}

// The steps of `pack` and `unpack`, for the proofs that the fast code agrees with them. Here
// `squeeze` is the position of one of the first four packings, which is half of its tag.

pub spec fn fits(line: Limbs, squeeze: u64) -> Bool {
  require squeeze < 4

  if 2 * squeeze == text_tag { is_text(line) } else { has_implied_high_bits(line, 2 * squeeze) }
}

pub spec fn squeezed(line: Limbs, squeeze: u64) -> Limbs {
  require squeeze < 4

  if 2 * squeeze == text_tag { return fill_holes(line, text_holes, text_shifts, text_tag) }
  fill_holes(line, number_holes, number_shifts, 2 * squeeze)
}

pub spec fn unsqueezed(packed: Limbs, squeeze: u64) -> Limbs {
  require squeeze < 4

  if 2 * squeeze == text_tag { return empty_holes(packed, text_holes, text_shifts) }
  unpack_numbers(packed, 2 * squeeze)
}

// What unpacking leaves at each pair. A place that's named twice is emptied and then filled again.
pub spec fn unpacked_pair(packed: Limbs, place: PairIndex) -> u16 {
  places = places_in(packed[0])
  rest = with_front(packed, 0)
  if place == 0 { return pair_at(rest, places.first) }
  if place == 1 { return pair_at(rest, places.second) }
  if place == 2 { return pair_at(rest, places.third) }

  is_emptied = ((place == places.first) != (place == places.second)) != (place == places.third)
  if is_emptied { 0 } else { pair_at(rest, place) }
}

pub proof fn unpacking_goes_by_pairs(packed: Limbs, place: PairIndex) {
  claim pair_at(unpack_zero_pairs(packed), place) == unpacked_pair(packed, place)

  places = places_in(packed[0])
  rest = with_front(packed, 0)
  first = pair_at(rest, places.first)
  second = pair_at(rest, places.second)
  third = pair_at(rest, places.third)
  once = xor_pair(rest, places.first, first)
  twice = xor_pair(once, places.second, second)
  xor_changes_one_pair(rest, places.first, first, place)
  xor_changes_one_pair(once, places.second, second, place)
  xor_changes_one_pair(twice, places.third, third, place)
  xor_sets_or_clears(pair_at(rest, place), first)
  xor_sets_or_clears(pair_at(once, place), second)
  xor_sets_or_clears(pair_at(twice, place), third)
  front_changes_three_pairs(
    xor_pair(twice, places.third, third),
    joined(first, second, third),
    place,
  )
  joined_pairs_come_apart(first, second, third)
}

pub proof fn tag_chooses_unpacking(packed: Limbs) {
  spec tag = (packed[0] >> 32) & 7
  spec places = places_in(packed[0])
  claim if tag & 1 == 0 { unpack(packed) == unsqueezed(packed, tag >> 1) }
  claim if tag & 1 != 0 and places.first == places.second { unpack(packed) is none }
  claim if tag & 1 != 0 and places.first != places.second {
    unpack(packed) == unpack_zero_pairs(packed)
  }
}
