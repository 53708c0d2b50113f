test "each bit is covered by the same checks as in the plain version" {
  for bit in 0..512 {
    line = limbs.flipped([0; 8], bit)
    expect parities(line) == hamming.parities(line)
  }
}

test "a whole line has the plain version's parities" (line: Limbs) {
  expect parities(line) == hamming.parities(line)
}
