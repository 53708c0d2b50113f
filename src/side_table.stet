// The lines that are diverted, by their addresses.
//
// Every write has to ask whether it replaces a diverted line, and almost none does. So the table
// counts its lines in each group of neighboring addresses, and a count of zero saves a lookup.
//
// A line that's gone must leave no trace. A Map leaves copies of its values behind when it grows or
// closes a gap, so each line is in a box, which never moves, and is wiped before it's freed.

import ./limbs { Limbs }

// A count has to fit in a byte.
const group_size = 128

pub type SideTable { lines: Map<Size, Box<Limbs>>, counts: List<u8> }
  claim every group in 0..@counts.size {
    @counts[group] == @lines.count((address, _) => address / group_size == group)
  }

pub fn SideTable.new(address_count: Size) -> SideTable {
  SideTable { lines: Map(), counts: List.filled(address_count.ceil_div(group_size), 0) }
}

// Whether the table was made for this many addresses.
pub fn SideTable.covers(self, address_count: Int) -> Bool {
  address_count <= group_size * @counts.size
}

pub inline fn SideTable.size(self) -> Size { @lines.size }

// What `has` answers, in a form that a claim can ask of any number.
pub spec fn SideTable.holds(self, address: Int) -> Bool { @lines.has(address) }

// A quick test with no lookup. It's true of every address in the table, and of its neighbors.
pub inline fn SideTable.may_have(self, address: Size) -> Bool {
  require @covers(address + 1)

  claim result or not @holds(address)

  @counts[address / group_size] != 0
}

pub inline fn SideTable.has(self, address: Size) -> Bool {
  require @covers(address + 1)

  claim result == @holds(address)

  @may_have(address) and @lines.has(address)
}

pub inline fn SideTable.get(self, address: Size) -> Limbs? { (try @lines.get(address)).value }

pub fn SideTable.put(edit self, address: Size, line: Limbs) {
  require @covers(address + 1)

  // A new box would leave the old line in the one that it replaced.
  if edit @lines.get(address) is some(box) {
    box.value = line
    return
  }

  proof group_is_small(@lines, address / group_size)
  @counts[address / group_size] =
    @counts[address / group_size].checked_add(1) else panic("a group has only 128 addresses")
  @lines[address] = Box.of(line)
}

pub fn SideTable.remove(edit self, address: Size) {
  require @covers(address + 1)

  edit box = @lines.get(address) else return
  wipe(edit box)
  @lines.swap_remove(address)
  @counts[address / group_size] -= 1
}

// Nothing reads these zeros, but freeing a box doesn't clear it, so without them the line would
// stay in the heap. test/no_trace.py checks that an optimized build still stores them.
inline fn wipe(edit box: Box<Limbs>) { box.value = [0; 8] }

proof fn group_is_small(lines: Map<Size, Box<Limbs>>, group: Int) {
  require group >= 0

  claim lines.count((address, _) => address / group_size == group) <= group_size

  members = lines.entry_list().filter(entry => entry.key / group_size == group)
  pigeonhole_in_range(members, entry => entry.key, group * group_size, (group + 1) * group_size)
}
