// The lines that are diverted, by their addresses.
//
// Every write has to ask whether it replaces a diverted line, and almost none does. So the table
// counts its lines in each group of neighboring addresses, and a count of zero saves a lookup.

import ./limbs { Limbs }

// A count has to fit in a byte.
const group_size = 128

pub type SideTable { pub readonly lines: Map<Size, Limbs>, counts: List<u8> }
  claim every group in 0..@counts.size {
    @counts[group] == @lines.count((address, _) => address / group_size == group)
  }

pub fn SideTable.new(address_count: Size) -> SideTable {
  SideTable { lines: Map(), counts: List.filled(address_count.ceil_div(group_size), 0) }
}

// Whether the table was made for this many addresses.
pub fn SideTable.covers(self, address_count: Int) -> Bool {
  address_count <= group_size * @counts.size
}

pub inline fn SideTable.may_have(self, address: Size) -> Bool {
  require @covers(address + 1)

  claim result or not @lines.has(address)

  @counts[address / group_size] != 0
}

pub inline fn SideTable.has(self, address: Size) -> Bool {
  require @covers(address + 1)

  claim result == @lines.has(address)

  @may_have(address) and @lines.has(address)
}

pub fn SideTable.put(edit self, address: Size, line: Limbs) {
  require @covers(address + 1)

  proof group_is_small(@lines, address / group_size)
  if not @lines.has(address) {
    @counts[address / group_size] =
      @counts[address / group_size].checked_add(1) else panic("a group has only 128 addresses")
  }

  @lines[address] = line
}

pub fn SideTable.remove(edit self, address: Size) {
  require @covers(address + 1)

  if @lines.swap_remove(address) is not none { @counts[address / group_size] -= 1 }
}

proof fn group_is_small(lines: Map<Size, Limbs>, group: Int) {
  require group >= 0

  claim lines.count((address, _) => address / group_size == group) <= group_size

  members = lines.entry_list().filter(entry => entry.key / group_size == group)
  pigeonhole_in_range(members, entry => entry.key, group * group_size, (group + 1) * group_size)
}
