import ./limbs { flipped, from_bytes, to_bytes }
import ./samples { Kind, sample }

// A model of the choice of a packing, written from their descriptions.
fn model_packing(line: Limbs) -> Packing? {
  later = line[1..]
  if later.all(limb => (limb >> 58) % 32 == (line[0] >> 58) % 32) { return :shared_high_bits }
  if line.all(limb => limb.le_bytes()[..5].is_ascii()) { return :text }
  if later.all(limb => -(1 << 58) <= Int.wrap(limb) < 1 << 58) { return :small_integers }
  if later.all(limb => (2.0).powi(-31) <= F64.from_bits(limb).abs() < (2.0).powi(33)) {
    return :moderate_floats
  }

  zero_pairs = to_bytes(line).chunks(2).list().count(pair => pair == [0, 0])
  if zero_pairs >= 3 { :zero_pairs } else { none }
}

fn packing_for(line: Limbs) -> Packing? { packing_of(try pack(line)) }

fn check_round_trip(line: Limbs) {
  expect packing_for(line) == model_packing(line)
  if pack(line) is some(packed) {
    expect u32.wrap(packed[0]) == 0
    expect unpack(packed) == line
  }
}

fn packing_for_kind(kind: Kind) -> Packing? { packing_for(from_bytes(sample(kind, 1))) }

test packing_for_kind {
  :pointers => :shared_high_bits
  :ascii    => :text
  :integers => :small_integers
  :floats   => :moderate_floats
  :padded   => :zero_pairs
  :noise    => none
}

test "any line that packs unpacks to what it was" (line: Limbs) { check_round_trip(line) }

test "so does a line that's one bit away from a typical one" (kind: Kind, seed: u64) {
  line = from_bytes(sample(kind, seed))
  check_round_trip(line)
  for bit in 0..512 { check_round_trip(flipped(line, bit)) }
}

test "three zero pairs are enough wherever they are, and two aren't" {
  for third in 0..32 {
    for second in 0..third {
      var bytes = sample(:noise, 1)
      bytes.store_le16(2 * third, 0)
      bytes.store_le16(2 * second, 0)
      expect pack(from_bytes(bytes)) is none
      for first in 0..second {
        var padded = copy bytes
        padded.store_le16(2 * first, 0)
        expect packing_for(from_bytes(padded)) == :zero_pairs
        check_round_trip(from_bytes(padded))
      }
    }
  }
}
