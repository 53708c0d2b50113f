import ../samples { Kind, sample }

test "each kind of line comes back from the plain version's sealing" (
  kind: Kind,
  seed: u64,
  salt: u32,
) {
  line = limbs.from_bytes(sample(kind, seed))
  packed = packing.pack(line) else return
  expect intact_line(hamming.seal(packed, salt), salt) == line
}

// Enough flips can make any bits at all look like a protected line.
test "bits that no write stores are unpacked as the plain version does it" (seed: u64) {
  var stored = limbs.from_bytes(sample(:noise, seed))
  for tag in 0..16 {
    stored[0] = (stored[0] & ~(0xf << 28)) | (u64(tag) << 28)
    expect intact_line(stored, hamming.parities(stored)) == packing.unpack(hamming.unseal(stored))
  }
}

test "so are any three places for zero pairs, even if they're the same" {
  var packed = limbs.from_bytes(sample(:noise, 1))
  for places in 0..1 << 15 {
    packed[0] = (packed[0] & (0xffff << 48)) | (u64(2 * places + 1) << 32)
    expect intact_line(hamming.seal(packed, 0), 0) == packing.unpack(packed)
  }
}

test "a line with two or three valid words or a burst is left for repair, and any other is raw" {
  spoiled = each(1..16)
  gap = each(1, 5, 41)
  var stored = limbs.from_bytes(sample(:noise, 1))
  salt = hamming.parities(stored)
  for word in 0..4 {
    if (spoiled >> word) & 1 == 1 { stored = limbs.flipped(stored, 200 + gap * word) }
  }

  expect intact_line(stored, salt)
    == if u8(spoiled).count_ones() <= 2 or gap == 1 { none } else { some(stored) }
}
