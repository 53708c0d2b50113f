part of proved

proof fn slack_has_a_packing(bytes: [u8; line_size]) {
  spec line = limbs.from_bytes(bytes)
  claim if has_slack(bytes) { rules.packing_for(line) is not none }

  limbs_hold_the_bytes(bytes)
  byte_rules_hold_of_limbs(line, bytes)
  count_same(
    range_list(0, 32),
    pair => is_zero_pair(bytes, pair),
    pair => rules.is_zero_pair(line, pair),
  )
}

proof fn limbs_hold_the_bytes(bytes: [u8; line_size]) {
  spec line = limbs.from_bytes(bytes)
  claim every i in 0..8 { line[i] == bytes.load_le64(8 * i) }
  claim every pair in 0..32 { is_zero_pair(bytes, pair) == rules.is_zero_pair(line, pair) }
}

proof fn byte_rules_hold_of_limbs(line: limbs.Limbs, bytes: [u8; line_size]) {
  require line == limbs.from_bytes(bytes)
  claim if (every i in 0..8 { bytes[8 * i + 7] & 0b0111_1100 == bytes[7] & 0b0111_1100 }) {
    rules.has_shared_high_bits(line)
  } by bits

  claim if (every i in 0..64 { bytes[i] < 128 }) { rules.has_text(line) } by bits
}
