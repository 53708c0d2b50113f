import ../samples { Kind, sample }

fn check(line: Limbs, salt: Parities) {
  expect protected_line(line, salt) == packing.pack(line).map(packed => hamming.seal(packed, salt))
}

test "any line is stored as the plain version stores it" (line: Limbs, salt: u32) {
  check(line, salt)
}

test "so is a line that's one bit away from a typical one" (kind: Kind, seed: u64, salt: u32) {
  line = limbs.from_bytes(sample(kind, seed))
  check(line, salt)
  for bit in 0..512 { check(limbs.flipped(line, bit), salt) }
}

test "so is a typical line with any high byte in one of its values" {
  var bytes = sample(each(Kind.all), 1)
  at = each(7, 15, 63)
  for high in 0..256 {
    bytes[at] = u8(high)
    check(limbs.from_bytes(bytes), 1)
  }
}

test "so is a line with three zero pairs, wherever they are" {
  for third in 0..32 {
    for second in 0..third {
      for first in 0..second {
        var bytes = sample(:noise, 1)
        for pair in [first, second, third] { bytes.store_le16(2 * pair, 0) }
        check(limbs.from_bytes(bytes), 1)
      }
    }
  }
}
