part of freebits

proof fn marker_is_sound(address: Size) {
  claim hamming.syndrome(marker(address), hamming.salt_for(address)) == 0
  claim packing.unpack(hamming.unseal(marker(address))) is none

  // The marker is sealed like any packed line, so a read gets as far as unpacking it.
  hamming.sealed_line_is_valid(packing.no_line, hamming.salt_for(address))
  hamming.unseal_undoes_seal(packing.no_line, hamming.salt_for(address))

  // What it unseals to is the packing of no line.
  packing.marker_is_no_line()
}

internal proof fn written_line_is_found(line: Limbs, address: Size) {
  spec slot = slot_for(line, address)
  claim contents_of(slot, address) == line and after_read(slot, address) == slot
  claim repairs_in(slot, address) == 0
  claim if placement_for(line, address) is not :raw {
    hamming.syndrome(slot.stored, hamming.salt_for(address)) == 0
  }

  marker_is_sound(address)
  packing.unpack_undoes_pack(line)
  prove hamming.looks_protected(0)
  if packing.pack(line) is some(packed) {
    hamming.sealed_line_is_valid(packed, hamming.salt_for(address))
    hamming.unseal_undoes_seal(packed, hamming.salt_for(address))
  }
}

internal proof fn line_survives_one_flip(line: Limbs, address: Size, bit: BitIndex) {
  require placement_for(line, address) is not :raw

  spec slot = slot_for(line, address)
  claim contents_of(with_flip(slot, bit), address) == line
  claim after_read(with_flip(slot, bit), address) == slot
  claim repairs_in(with_flip(slot, bit), address) == 1

  written_line_is_found(line, address)
  hamming.one_flip_is_undone(slot.stored, hamming.salt_for(address), bit)
}

internal proof fn two_flips_never_mislead(
  line: Limbs,
  address: Size,
  first: BitIndex,
  second: BitIndex,
) {
  require placement_for(line, address) is not :raw, first != second

  spec slot = slot_for(line, address)
  spec hit = with_flip(with_flip(slot, first), second)
  claim if first % 4 == second % 4 and placement_for(line, address) is :protected {
    contents_of(hit, address) is none and after_read(hit, address) == lost_slot(address)
  } else {
    contents_of(hit, address) == line and after_read(hit, address) == slot
  }

  claim repairs_in(hit, address) == if first % 4 == second % 4 { 0 } else { 2 }

  written_line_is_found(line, address)
  if second & 3 <= first & 3 {
    hamming.two_flips_are_undone_or_refused(slot.stored, hamming.salt_for(address), second, first)
  } else {
    hamming.two_flips_are_undone_or_refused(slot.stored, hamming.salt_for(address), first, second)
    hamming.flips_cancel(slot.stored, first, second)
  }
}

internal proof fn lost_line_is_unreadable(address: Size) {
  spec slot = lost_slot(address)
  claim contents_of(slot, address) is none and after_read(slot, address) == slot
  claim repairs_in(slot, address) == 0

  marker_is_sound(address)
  prove hamming.looks_protected(0)
}

internal proof fn failed_read_leaves_line_lost(slot: Slot, address: Size) {
  claim if contents_of(slot, address) is none { after_read(slot, address) == lost_slot(address) }
  claim contents_of(lost_slot(address), address) is none

  lost_line_is_unreadable(address)
}

internal proof fn lost_line_stays_lost(address: Size, first: BitIndex, second: BitIndex?) {
  require second != first

  spec once = with_flip(lost_slot(address), first)
  spec hit = if second is some(bit) { with_flip(once, bit) } else { once }
  claim contents_of(hit, address) is none and after_read(hit, address) == lost_slot(address)

  marker_is_sound(address)
  hamming.one_flip_is_undone(marker(address), hamming.salt_for(address), first)
  if second is some(bit) {
    if bit & 3 <= first & 3 {
      hamming.two_flips_are_undone_or_refused(
        marker(address),
        hamming.salt_for(address),
        bit,
        first,
      )
    } else {
      hamming.two_flips_are_undone_or_refused(
        marker(address),
        hamming.salt_for(address),
        first,
        bit,
      )
      hamming.flips_cancel(marker(address), first, bit)
    }
  }
}

internal proof fn burst_never_misleads(line: Limbs, address: Size, burst: rules.Burst) {
  require placement_for(line, address) is not :raw

  spec slot = slot_for(line, address)
  spec hit = with_burst(slot, burst)
  spec is_lost = rules.hits_a_word_twice(burst) and placement_for(line, address) is :protected
  claim if is_lost {
    contents_of(hit, address) is none and after_read(hit, address) == lost_slot(address)
  } else {
    contents_of(hit, address) == line and after_read(hit, address) == slot
  }

  claim finding_for(hit, address) == if is_lost { :damaged } else { finding_for(slot, address) }
  claim if burst.flips < 16 {
    not is_lost and repairs_in(hit, address) == burst.flips.count_ones()
  }

  written_line_is_found(line, address)
  hamming.burst_is_undone_or_refused(slot.stored, hamming.salt_for(address), burst)
}

internal proof fn burst_leaves_line_lost(address: Size, burst: rules.Burst) {
  spec hit = with_burst(lost_slot(address), burst)
  claim contents_of(hit, address) is none and after_read(hit, address) == lost_slot(address)

  marker_is_sound(address)
  hamming.burst_is_undone_or_refused(marker(address), hamming.salt_for(address), burst)
}

internal proof fn written_line_is_counted(line: Limbs, address: Size) {
  spec finding = finding_for(slot_for(line, address), address)
  claim if packing.pack(line) is some(packed) {
    finding is :protected(used) and packing.packing_of(packed) == used
  } else if placement_for(line, address) is :diverted {
    finding is :diverted
  } else {
    finding is :raw
  }

  packing.unpack_undoes_pack(line)
  prove hamming.looks_protected(0)
  if packing.pack(line) is some(packed) {
    hamming.sealed_line_is_valid(packed, hamming.salt_for(address))
    hamming.unseal_undoes_seal(packed, hamming.salt_for(address))
  }
}

// The report calls a line damaged exactly when a read of it fails.
internal proof fn damaged_means_unreadable(slot: Slot, address: Size) {
  claim (finding_for(slot, address) is :damaged) == (contents_of(slot, address) is none)
}

// Partway through a scrub, the next block is as it was, so its damaged lines are the next to list.
proof fn unreadable_by_block(before: Memory, now: Memory, block: Size) {
  require block < before.block_count(), now.lines.size == before.lines.size

  spec start = before.bounds(block).0
  spec end = before.bounds(block).1

  require every address in start..end { now.slot(address) == before.slot(address) }

  claim before.unreadable(0, end) == before.unreadable(0, start) + now.unreadable(start, end)
  claim if (every address in start..end { not before.is_unreadable(address) }) {
    before.unreadable(0, end) == before.unreadable(0, start)
  }

  range_list_join(0, start, end)
  filter_join(
    range_list(0, start),
    range_list(start, end),
    address => before.is_unreadable(address),
  )
  filter_same(
    range_list(start, end),
    address => before.is_unreadable(address),
    address => now.is_unreadable(address),
  )
}

// The same, for the bits that it repairs.
proof fn repairs_by_block(before: Memory, now: Memory, block: Size) {
  require block < before.block_count(), now.lines.size == before.lines.size

  spec start = before.bounds(block).0
  spec end = before.bounds(block).1

  require every address in start..end { now.slot(address) == before.slot(address) }

  claim before.repairs(0, end) == before.repairs(0, start) + now.repairs(start, end)
  claim if (every address in start..end { before.repairs_at(address) == 0 }) {
    before.repairs(0, end) == before.repairs(0, start)
  }

  sum_same(
    range_list(start, end),
    address => before.repairs_at(address),
    address => now.repairs_at(address),
  )
}
