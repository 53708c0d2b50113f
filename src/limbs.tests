test "bytes survive the trip through limbs" (bytes: [u8; 64]) {
  expect to_bytes(from_bytes(bytes)) == bytes
}

test "bits are numbered from the low bit of the first byte" {
  for bit in 0..512 {
    var bytes = [u8(0); 64]
    bytes[bit / 8] = u8(1) << (bit % 8)
    expect to_bytes(flipped([0; 8], bit)) == bytes
  }
}
