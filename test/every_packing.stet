// The proofs are about the source. This runs the optimized vector code on all the cores, with every
// packing and with damage all over the memory, and checks each number that comes out.

import freebits { Memory, Packing, line_size }
import random

// This isn't a whole number of blocks.
const line_count = (1 << 19) + 7

// A line that this packing fits, and no earlier one does.
fn line_for(packing: Packing, address: Size) -> [u8; line_size] {
  var rng = random.new(address), bytes = [u8(0); line_size]
  for at in 0..line_size by 8 {
    // The bit that's forced on keeps a value from being text.
    bits = rng.next() | 0x80
    is_odd = at % 16 == 8
    bytes.store_le64(at, match packing {
      :shared_high_bits => (0xa5 << 56) | (bits >> 8)
      :text => (bits & 0x3f7f_7f7f_7f7f_7f7f) | if is_odd { 1 << 62 } else { 0 }
      :small_integers => if is_odd { bits | (0x3f << 58) } else { bits & ~(0x3f << 58) }
      :moderate_floats => (bits & ~(0x3f << 57)) | if is_odd { 0x20 << 57 } else { 0x1f << 57 }
      :zero_pairs => (bits & ~(0x1f << 58)) | if is_odd { 0x0a << 58 } else { 0x15 << 58 }
    })
  }

  if packing is :zero_pairs {
    for limb in rng.sample([0, 1, 2, 3, 4, 5, 6, 7], 3) { bytes.store_le16(8 * limb + 2, 0) }
  }

  bytes
}

fn packing_at(address: Size) -> Packing { Packing.all[address % Packing.all.size] }

// A few lines get two flips in one word. They're far enough apart to leave some blocks with none.
fn is_damaged(address: Size) -> Bool { address % 100_003 == 0 or address == line_count - 1 }

// Some get two flips in different words, but only in the first half of the memory.
fn is_repairable(address: Size) -> Bool {
  address % 7 == 0 and address < line_count / 2 and not is_damaged(address)
}

fn main() {
  var memory = Memory(line_count), damaged = List<Size>(), repairable_bits = 0
  var protected = [0; Packing.all.size]
  for address in 0..line_count {
    memory.write(address, line_for(packing_at(address), address))
    if is_damaged(address) {
      for bit in [address % 500, address % 500 + 4] { memory.flip(address, bit) }
      damaged.push(address)
      continue
    }

    protected[Int(packing_at(address))] += 1
    if is_repairable(address) {
      for bit in [address % 511, address % 511 + 1] { memory.flip(address, bit) }
      repairable_bits += 2
    }
  }

  report = memory.coverage()
  Console.print("{report}")
  if Packing.all.map(packing => Int(report.protected_by(packing))) != protected {
    panic("a line is counted under the wrong packing")
  }

  if report.damaged != damaged.size or report.line_count() != line_count {
    panic("the report is wrong")
  }

  for _ in 0..2 {
    if memory.scrub() != damaged { panic("a scrub's list is wrong") }
    if memory.repaired_bits != repairable_bits { panic("the count of repaired bits is wrong") }
    if memory.coverage() != report { panic("a scrub changed the report") }
  }

  for address in 0..line_count {
    found = some(memory.read(address)) catch _ { none }
    wanted = if is_damaged(address) { none } else { some(line_for(packing_at(address), address)) }
    if found != wanted { panic("line {address} reads wrongly") }
  }
}
