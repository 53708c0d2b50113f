type Address = Size where it < 300

test "only a group with a line in the table may have one" (steps: List<(Bool, Address)>) {
  var table = SideTable(300)
  for (is_put, address) in steps {
    if is_put { table.put(address, [1; 8]) } else { table.remove(address) }
    expect table.lines.has(address) == is_put and table.has(address) == is_put
    expect table.get(address) == if is_put { some([u64(1); 8]) } else { none }
    for other in [0, 127, 128, 255, 256, 299] {
      expect table.may_have(other) == table.lines.any((kept, _) => kept / 128 == other / 128)
    }
  }
}

test "a whole group can be diverted, and freed again" {
  var table = SideTable(128)
  for address in 0..256 { table.put(address % 128, [1; 8]) }
  for address in 0..128 {
    expect table.may_have(0)
    table.remove(address)
  }

  expect not table.may_have(0)
}
