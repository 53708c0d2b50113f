part of proved

proof fn slack_has_a_packing(bytes: [u8; line_size]) {
  spec line = limbs.from_bytes(bytes)
  claim if has_slack(bytes) { rules.packing_for(line) is not none }

  limbs_hold_the_bytes(bytes)
  byte_rules_hold_of_limbs(line, bytes)
  count_same(
    range_list(0, 32),
    pair => is_zero_pair(bytes, pair),
    pair => rules.is_zero_pair(line, pair),
  )
}

proof fn limbs_hold_the_bytes(bytes: [u8; line_size]) {
  spec line = limbs.from_bytes(bytes)
  claim every i in 0..8 { line[i] == bytes.load_le64(8 * i) }
  claim every pair in 0..32 { is_zero_pair(bytes, pair) == rules.is_zero_pair(line, pair) }
}

proof fn byte_rules_hold_of_limbs(line: limbs.Limbs, bytes: [u8; line_size]) {
  require line == limbs.from_bytes(bytes)
  claim if (every i in 0..8 { bytes[8 * i + 7] & 0b0111_1100 == bytes[7] & 0b0111_1100 }) {
    rules.has_shared_high_bits(line)
  } by bits

  claim if (every i in 0..64 { bytes[i] < 128 }) { rules.has_text(line) } by bits
}

proof fn finding_is_expected(line: limbs.Limbs, address: Size, hit: Hit?) {
  spec slot = freebits.slot_for(line, address)
  spec is_raw = freebits.placement_for(line, address) is :raw
  spec struck = if not is_raw and hit is some(fault) { with_hit(slot, fault) } else { slot }
  claim freebits.finding_for(struck, address) == expected_finding(line, address, hit)

  hamming.misleading_lines_look_protected(line, hamming.salt_for(address))
  packing.first_fit_is_used(line)
  freebits.written_line_is_counted(line, address)
  if not is_raw and hit is some(fault) { hit_changes_finding(line, address, fault) }
}

proof fn hit_changes_finding(line: limbs.Limbs, address: Size, hit: Hit) {
  require freebits.placement_for(line, address) is not :raw

  spec slot = freebits.slot_for(line, address)
  spec is_lost = freebits.placement_for(line, address) is :protected and hit.hits_a_word_twice()
  claim freebits.finding_for(with_hit(slot, hit), address)
    == if is_lost { :damaged } else { freebits.finding_for(slot, address) }

  freebits.written_line_is_found(line, address)
  freebits.written_line_is_counted(line, address)
  hit_never_misleads(line, address, hit)
  freebits.damaged_means_unreadable(with_hit(slot, hit), address)
}

// The flips of a burst that are in its first `count` bits.
spec fn first_flips(burst: Burst, count: Int) -> Burst {
  require 0 <= count <= 8

  Burst { start: burst.start, flips: burst.flips & u8.wrap((u32(1) << count) - 1) }
}

proof fn burst_grows_by_a_flip(line: limbs.Limbs, burst: Burst, i: Int) {
  require 0 <= i < 8

  spec before = rules.after_burst(line, first_flips(burst, i))
  spec after = rules.after_burst(line, first_flips(burst, i + 1))
  claim if (burst.flips >> i) & 1 == 1 {
    burst.start + i < 512 and after == limbs.flipped(before, burst.start + i)
  } else {
    after == before
  }

  if (burst.flips >> i) & 1 == 1 {
    // Flipping the new bit again gives the shorter burst.
    hamming.flip_shrinks_burst(line, first_flips(burst, i + 1), i)

    // And flipping it twice changes nothing.
    hamming.flips_cancel(after, burst.start + i, burst.start + i)
  }
}

spec fn with_hit(slot: freebits.Slot, hit: Hit) -> freebits.Slot {
  match hit {
    :scatter(flips) => {
      once = freebits.with_flip(slot, flips.first)
      if flips.second is some(bit) { freebits.with_flip(once, bit) } else { once }
    }
    :burst(burst) => freebits.with_burst(slot, burst)
  }
}

proof fn hit_leaves_line_lost(address: Size, hit: Hit) {
  spec struck = with_hit(freebits.lost_slot(address), hit)
  claim freebits.contents_of(struck, address) is none
  claim freebits.after_read(struck, address) == freebits.lost_slot(address)

  match hit {
    :scatter(flips) => freebits.lost_line_stays_lost(address, flips.first, flips.second)
    :burst(burst) => freebits.burst_leaves_line_lost(address, burst)
  }
}

proof fn hit_never_misleads(line: limbs.Limbs, address: Size, hit: Hit) {
  require freebits.placement_for(line, address) is not :raw

  spec slot = freebits.slot_for(line, address)
  spec struck = with_hit(slot, hit)
  claim if freebits.placement_for(line, address) is :protected and hit.hits_a_word_twice() {
    freebits.contents_of(struck, address) is none
      and freebits.after_read(struck, address) == freebits.lost_slot(address)
  } else {
    freebits.contents_of(struck, address) == line and freebits.after_read(struck, address) == slot
  }

  match hit {
    :scatter(flips) => {
      freebits.line_survives_one_flip(line, address, flips.first)
      if flips.second is some(bit) {
        freebits.two_flips_never_mislead(line, address, flips.first, bit)
      }
    }
    :burst(burst) => freebits.burst_never_misleads(line, address, burst)
  }
}

proof fn scatter_is_counted(line: limbs.Limbs, address: Size, flips: Scatter) {
  require freebits.placement_for(line, address) is not :raw

  claim freebits.repairs_in(with_hit(freebits.slot_for(line, address), :scatter(flips)), address)
    == if flips.hits_a_word_twice() { 0 } else if flips.second is none { 1 } else { 2 }

  freebits.line_survives_one_flip(line, address, flips.first)
  if flips.second is some(bit) {
    freebits.two_flips_never_mislead(line, address, flips.first, bit)
  }
}

proof fn one_line_moves(before: Memory, after: Memory, address: Size) {
  require address < before.line_count(), after.changes_only(address, before)

  spec size = before.line_count()
  claim every finding: Finding {
    after.count(finding, 0, size) - Int(after.finding_at(address) == finding)
      == before.count(finding, 0, size) - Int(before.finding_at(address) == finding)
  } by {
    count_differs_at(
      range_list(0, size),
      address,
      other => after.finding_at(other) == finding,
      other => before.finding_at(other) == finding,
    )
  }
}

proof fn damaged_lines_are_counted(memory: Memory) {
  spec size = memory.line_count()
  claim memory.count(:damaged, 0, size) == memory.unreadable(0, size).size

  count_same(
    range_list(0, size),
    address => memory.finding_at(address) == :damaged,
    address => memory.is_unreadable(address),
  )
}
