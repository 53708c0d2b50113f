// Times an office computer's use of a memory: it's made, filled, and then given a long mix of
// calls. The arguments are the numbers of lines and of calls. The answers go to standard output and
// the times to standard error, so that two builds can be compared.

import freebits { Memory, line_size }
import random

import ./harness { refuse, sample_line, sample_lines }

table Kind   | percent: Int {
  pointers   | 25
  text       | 20
  integers   | 15
  floats     | 10
  zeros      | 10
  records    | 10
  compressed | 10
}

const longest_run = 64
const calls_per_flip = 1000
const calls_per_scrub = 10_000_000

fn sample_value(kind: Kind, edit rng: random.Rng) -> u64 {
  bits = rng.next()
  match kind {
    :pointers => 0x7f3a_0000_0000 | (bits >> 32)
    :text => 0x2020_2020_2020_2020 | (bits & 0x5f5f_5f5f_5f5f_5f5f)
    :integers => (bits >> 48) -% (1 << 15)
    :floats => (1000.0 * rng.normal()).bits()
    :zeros => 0
    :records | :compressed => bits
  }
}

// Deals the kinds from shuffled decks, so that even a short sample has close to the right mix.
fn sample_data(edit rng: random.Rng) -> List<u8> {
  var bytes = List<u8>(), deck = List<Kind>()
  while bytes.size < sample_lines * line_size {
    if deck.is_empty() {
      for kind in Kind.all { deck.grow_by(kind.percent / 5, kind) }
      rng.shuffle(edit deck)
    }

    kind = deck.pop() else panic("the deck was just filled")
    for _ in 0..=rng.below(longest_run) {
      start = bytes.size
      for _ in 0..8 { bytes.put_le64(sample_value(kind, edit rng)) }
      if kind is :records {
        for third in 0..3 { bytes.store_le32(start + 20 * third + 4 * rng.below(5), 0) }
      }
    }
  }

  bytes
}

// The program that's using the memory. Its checksum covers every byte that it has read.
type Caller { rng: random.Rng, checksum: u64 = 0, last_protected: Size? = none }

inline fn Caller.read(edit self, edit memory: Memory, address: Size) {
  bytes = memory.read(address)
  var sum: u64 = 0
  for i in 0..8 { sum +%= bytes.load_le64(8 * i) }
  @checksum = @checksum.rotate_left(1) ^ sum
}

inline fn Caller.write(edit self, edit memory: Memory, address: Size, line: [u8]) {
  if memory.write(address, line) is :protected {
    @last_protected = address
  } else if @last_protected == address {
    @last_protected = none
  }
}

// Makes `count` calls. Runs of neighboring lines take turns with as many scattered ones.
fn Caller.make_calls(edit self, edit memory: Memory, data: [u8], count: Size) {
  line_count = memory.line_count()
  var left = count
  while left > 0 {
    length = min(1 + @rng.below(min(longest_run, line_count)), left.ceil_div(2))
    start = @rng.below(line_count - length + 1)
    source = @rng.below(sample_lines)
    for i in 0..length {
      if @rng.next() % 4 == 0 {
        @write(edit memory, start + i, sample_line(data, source + i))
      } else {
        @read(edit memory, start + i)
      }
    }

    left -= length
    for _ in 0..min(length, left) {
      bits = @rng.next()
      address = Int(bits.mul_high(u64(line_count)))
      if bits % 4 == 0 {
        @write(edit memory, address, sample_line(data, Int(u16.wrap(bits >> 2))))
      } else {
        @read(edit memory, address)
      }
    }

    left -= min(length, left)
  }
}

fn Caller.flip_and_read(edit self, edit memory: Memory) {
  if @last_protected is some(address) {
    memory.flip(address, @rng.below(8 * line_size))
    @read(edit memory, address)
  }
}

fn timed<E>(edit total: Duration, work: fn() fails E) fails E {
  start = Clock.monotonic()
  work()
  total += Clock.monotonic() - start
}

fn run(line_count: Size, call_count: Size) {
  var caller = Caller { rng: random.new(1) }, memory = Memory(0)
  var making = 0s, filling = 0s, calling = 0s, scrubbing = 0s, counting = 0s
  data = sample_data(edit caller.rng)

  timed(edit making, () => { memory = Memory(line_count) })
  timed(edit filling, () => {
    for address in 0..line_count { memory.write(address, sample_line(data, address)) }
  })

  for done in 0..call_count by calls_per_scrub {
    round = min(calls_per_scrub, call_count - done)
    timed(edit calling, () => {
      for at in 0..round by calls_per_flip {
        caller.make_calls(edit memory, data, min(calls_per_flip, round - at))
        caller.flip_and_read(edit memory)
      }
    })

    timed(edit scrubbing, () => Console.print("damaged: {memory.scrub()}"))
    timed(edit counting, () => Console.print("{memory.coverage()}"))
  }

  Console.print("checksum {caller.checksum.hex(16)}, {memory.repaired_bits} bits repaired")
  Log.line("new {making.ms()} ms, fill {filling.ms()} ms, calls {calling.ms()} ms")
  Log.line("scrubs {scrubbing.ms()} ms, reports {counting.ms()} ms")
}

// The numbers of lines and of calls, if the program's arguments give them.
fn count_arguments() -> (Size, Size)? {
  [lines, calls] = Env.args() else return none
  (line_count, call_count) = (try lines.to_int(), try calls.to_int())
  if not (1 <= line_count <= 1 << 34 and 0 <= call_count <= 1 << 50) { return none }
  (line_count, call_count)
}

fn main() -> u8 {
  (line_count, call_count) = count_arguments() else return refuse("usage: office LINES CALLS")
  run(line_count, call_count)
  0
}
