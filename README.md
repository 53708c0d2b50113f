# freebits
This package corrects flipped bits in memory that has no spare bits for the job, as in most small office computers. Most 64-byte lines have a few bytes of slack, so it squeezes each line by four bytes and fills the space with Hamming check bits. A line still takes 64 bytes, and no flag says which ones are protected.

Add it to a Stet program with `stet add PATH/TO/freebits local/freebits`. This program stores a line, and reads it back after a fault:

    import local/freebits { Memory, line_size }

    fn main() {
      var memory = Memory(1024)   // 1,024 lines of zeros
      var line = copy "Payroll is due on Friday.".bytes
      line.grow_to(line_size, 0)  // pads it with zeros to 64 bytes, in any alphabet
      memory.write(7, line)
      memory.flip(7, bit: 300)    // a fault in the hardware
      Console.print(memory.read(7).trim_chars("\0").utf8_lossy())
      Console.print("{memory.coverage()}")
    }

It prints:

    Payroll is due on Friday.
    1024 of 1024 lines protected (100.0%), 0 raw, 0 diverted, 0 damaged

The report counts four kinds of line.

- A *protected* line had slack, and has check bits.
- A *raw* line had none, and is stored as it is.
- A *diverted* line had none either, but would look protected by chance. It's kept in a small *side table*, and a protected *marker* takes its place.
- A *damaged* line has flips that can't be repaired. Reading it fails until all of it is written or erased.

demo/main.stet shows all four. Build it with `stet build demo/main.stet -o tmp/demo`, and run `tmp/demo`.

## Limits to know before you use it
### Raw lines have no protection
A flip in a raw line is almost never noticed. About 1 in 20,000 makes the line look protected, which garbles all of it or makes it unreadable. How many lines are raw depends on your data, and **text in an alphabet other than Latin gets almost no protection.**

| Data | Lines protected |
|-|-:|
| A text file that's nearly all ASCII | over 99% |
| A Python process's heap | 98% |
| Two x86-64 executables | 55 to 61% |
| Programs' messages in German | 50% |
| The same in French | 27% |
| The same in Vietnamese | 1% |
| The same wholly in Greek, Hebrew, Arabic, Hindi, Chinese or Japanese | under 1% |
| Russian text in UTF-8 | 1 of 5,065 |
| A gzip file | 0.1% |

One accented letter in a full line of text makes it raw about three times in four, and that exposes any other record in the line too. So writing or erasing part of a line can cost the rest its protection. It can also make a raw line protected with an unnoticed flip still in it. A write can pass `must_protect` to be refused instead of leaving a line raw, and `span_coverage` tells you afterward.

### Only small faults are covered
A line is stored as four words, and bits share a word if they're a multiple of four apart. A *short burst* is any set of flips within four neighboring stored bits, wherever they start. A *garbled byte* is any set of flips within one stored byte.

| All that hits a line between two reads or scrubs | A protected line | A diverted line | A damaged line |
|-|-|-|-|
| One flip, or a short burst | is repaired | survives | stays damaged |
| Two flips or a garbled byte, with no word hit twice | is repaired | survives | stays damaged |
| Two flips or a garbled byte, with a word hit twice | fails with `Damaged` | survives | stays damaged |

Of the 255 ways to garble a byte, 80 are repaired and the rest are reported. **Anything more can give wrong data with no failure,** so call `scrub()` now and then. These figures are from 400,000 random tries each, and the other tries in a protected line nearly all failed with `Damaged`.

| Fault | Gave wrong data |
|-|-:|
| Three scattered flips in a protected line | 44% |
| Three scattered flips in a diverted line's marker | 38% |
| Five neighboring bits of a protected line, all flipped | 50% |
| Two neighboring bytes of a protected line, both garbled | 88% |
| Four neighboring flips in a protected line, and one more anywhere | 99% |

### The side table can fill up
A write or an erase fails if it needs a place in a full side table. Only one random line in 10,640 is diverted, and the default capacity is well over twice that. Which lines are diverted depends on the address too, but it's the same in every run. So someone who chooses the data and its addresses can fill the table on purpose, and so can a copy of another memory's stored bytes at the same addresses. The table has no check bits, and is taken not to flip.

### An erase isn't a secure wipe
Once a diverted line has been erased or overwritten, no copy of its old bytes is left in space that the side table uses, or has ever used. But copies of any line may stay on the stack, in registers, in your own bytes, such as those that you wrote or read, and in any copy of the whole memory. Dropping a memory doesn't erase it, so erase it first.

## Whole lines
An *address* is the number of a line, and the constant `line_size` is a line's 64 bytes.

| Call | What it does |
|-|-|
| `Memory(line_count, side_capacity)` | Makes a memory of zeros. If you leave the capacity out, the side table holds 16 lines, plus one for every 4,096. |
| `line_count()`, `side_capacity` | Give those two sizes, which never change. The second is a field. |
| `write(address, bytes)` | Stores 64 bytes, and returns a `Placement`, which is `protected`, `raw` or `diverted`. It fails with `SideTableFull`, and changes nothing, if the line needs a new place there and none is left. |
| `read(address)` | Returns the 64 bytes, and repairs the stored line. It fails with `Damaged` if it can't. |
| `scrub()` | Repairs every line, and returns the addresses of the damaged ones, in order. |
| `coverage()` | Returns a `Coverage`, which has `line_count()`, `protected()`, `protected_by(packing)`, `percent_protected()`, `raw`, `diverted` and `damaged`. It changes nothing. |
| `repaired_bits` | Counts the flips that the check bits have undone. It's a field. |
| `flip(address, bit)`, `stored_bytes(address)` | Let you flip a stored bit from 0 to 511, as a fault would, and see what's really stored. |

Each failure names its line in the field `address`. A call panics if its address, its span, its bit or a size is out of range, if a line isn't 64 bytes, or if `repaired_bits` would reach 2^63.

## Records of any size
A *span* is an offset and a length, in bytes. Offset n is byte n mod 64 of line n div 64, and a span *touches* each line that holds one of its bytes. An empty span touches none. This program stores a record, changes it, checks it and throws it away:

    import local/freebits { Memory }

    fn main() {
      var memory = Memory(1024)
      placed = memory.write_span(120, "Payroll is due on Friday.")  // in lines 1 and 2
      Console.print("{placed.protected} lines have check bits.")
      memory.write_span(138, "Monday", must_protect: true)          // protected, or not at all
      Console.print(memory.read_span(120, 25).utf8_lossy())
      Console.print("{memory.span_coverage(120, 25)}")
      memory.erase_span(120, 25)                                    // zeros again
    }

It prints:

    2 lines have check bits.
    Payroll is due on Monday.
    2 of 2 lines protected (100.0%), 0 raw, 0 diverted, 0 damaged

| Call | What it does |
|-|-|
| `write_span(offset, bytes, must_protect)` | Replaces those bytes and keeps all others, or fails and writes none. It returns a `Placements`, whose fields `protected`, `raw` and `diverted` count the touched lines. `must_protect` is false if you leave it out, and applies only to this write. |
| `read_span(offset, length)` | Returns the bytes. It reads every touched line as `read` does, even beyond a damaged one, and then fails with `Damaged` for the lowest, if there is one. |
| `read_span_into(offset, edit bytes)` | Does the same into bytes that you already have, which is faster for a long span. If it fails, the parts from damaged lines are left as they were. |
| `erase_span(offset, length)` | Does just what a write of zeros would without `must_protect`, but needs no run of zeros. |
| `span_coverage(offset, length)` | Reports on the touched lines as `coverage()` does on all. |

A write or an erase doesn't read a line that it wholly covers, so that makes a damaged one usable again. In a line that it partly covers, it repairs and counts flips as a read would. It fails with the first of these that applies, for the lowest line:

1. `Damaged`, if a line that it partly covers is damaged. This counts as a read of the line that it names, and changes nothing else, even if the span's other end has flips or is damaged too.
2. `Unprotected`, if `must_protect` is true and a touched line would be raw or diverted.
3. `SideTableFull`, if the table would be over its capacity once the whole call is done. Lines that stay diverted keep their places, the others take what's left in order of address, and the failure names the first that gets none.

The last two change nothing at all, so they don't count as a read.

An erase of whole lines never fails, but a line that it only partly covers can refuse it. Rarely, what's left of that line has to be diverted. Or the line is damaged, and making it readable would pass made-up bytes for a neighboring record. To give those bytes up too, erase all of the line with `erase_span(line_size * address, line_size)`, and try again.

## How it works
A write uses the first `Packing` that fits. Values are little-endian.

| Packing | Fits a line in which |
|-|-|
| `shared_high_bits` | the 8-byte values share a high byte, or just the five bits below their signs |
| `text` | the bytes are ASCII |
| `small_integers` | the 8-byte values are from -2^58 up to 2^58 |
| `moderate_floats` | the 8-byte values are floats of either sign, with sizes from 2^-31 up to 2^33 |
| `zero_pairs` | any three of the 32 aligned pairs of bytes are zero |

Some fit a little more than that. `text` looks only at the first five bytes of each eight, and `small_integers` and `moderate_floats` ignore the first value.

A packed line is stored as four interleaved words of 128 bits, each a Hamming codeword with 8 check bits. A read takes a line to be protected if at least two of its words are valid, or if a short burst or a garbled byte would make all four so. A line that no packing fits is diverted if it would pass that test, and is otherwise raw.

A scrub, or a call that fails with `Damaged`, replaces a damaged line with a marker too, so that later flips can't make it pass for good data. What was left of the line isn't kept.

## Speed
These are nanoseconds for a line, going through the memory in order on one core of an AMD EPYC with AVX-512. With only AVX2, writes and reads take two to three times as long. To measure your own machine, build a benchmark with `stet build bench/main.stet -o tmp/bench`, and give it the arguments below.

bench/main.stet, with the argument 1024, times the whole-line calls on 1 GiB.

| Protected data | `write` | `read` | `flip`, and then a `read` that repairs it |
|-|-:|-:|-:|
| Pointers, text or integers | 7 | 4 | 24 to 25 |
| Floats | 7 | 4 | 34 |
| Zero pairs | 11 | 4 | 32 |

bench/spans.stet, with the argument 256, times them against one span of 256 MiB.

| Data | `write` | `write_span` | `read` | `read_span_into` | `read_span` | `span_coverage` |
|-|-:|-:|-:|-:|-:|-:|
| Text, which is protected | 5.2 | 9.6 | 3.2 | 4.0 | 6 to 17 | 2.4 |
| Random bytes, which are raw | 6.3 | 11.9 | 5.3 | 5.9 | 8 to 18 | 5.4 |

A span's write goes over its bytes twice, first to see whether it can succeed, and `read_span` has to get the space for its result. A record of 100 bytes takes about 65 ns to write and 22 to read. An erase takes no longer than a write.

bench/office.stet, with the arguments 4194304 and 100000000, makes 100 million mixed calls on 256 MiB, half of them at scattered addresses. That takes 3.2 s, or 6.9 s with only AVX2, and its peak is 259 MiB.

`Memory(…)`, `scrub()` and `coverage()` use all the cores if the memory is over 2 MiB, unless `STET_CORES` limits them. On four, each takes about 6 to 10 ms for 256 MiB.

## What's proved
Each promise holds for every line and address, and is followed by the names of the functions that claim it. A name that begins with `Memory` is in freebits.stet or src/span_*.stet, and the others are in proved.stet. A *covered fault* is one in the table of faults above, if it's all that has hit the line since it was last stored, read or scrubbed.

**Reading back**
- A new memory reads as zeros, and all its lines are protected. (`new_line_is_zeros`, `Memory.new`)
- A line with no flips reads back exactly, even if it resembles a protected line or one after a burst, and whatever happens at other addresses. (`line_reads_back`)
- A byte of such a line reads as it was last written or erased, however spans and whole lines are mixed. (`byte_reads_as_last_written`)
- A write or a read changes no other line. (`Memory.write`, `Memory.read`)

**Flips**
- A covered fault does to a protected or diverted line just what the table says, and a read that succeeds puts the stored line right too. (`hit_is_repaired_or_reported`)
- So such a line survives any number of flips if it's read after each, and never gives wrong data after any number of covered faults. (`each_flip_is_repaired`, `watched_line_gives_no_wrong_data`)
- Once any call has failed with `Damaged` for a line, its reads keep failing through any covered faults, until all of it is written or erased. (`damaged_line_stays_damaged`)
- `repaired_bits` starts at zero, and goes up by the number of flips when a read repairs one flip, two in different words or a short burst in a protected or diverted line. A whole-line write doesn't change it, and nor does reading a line that has no flips, or two in one word. (`Memory.new`, `repairs_are_counted`, `short_burst_is_repaired`)

**Where a line is kept**
- Every line in the table of packings is protected. (`slack_is_protected`)
- A line is protected, diverted or raw just as "How it works" says. Its write fails exactly when it needs a new place in a full side table, and then changes nothing. (`placement_follows_the_rules`, `Memory.write`)
- A line holds a place only while it's diverted, and the side table never outgrows its capacity. (`overwriting_makes_room`, `Memory`)
- Nothing outside a line's stored bytes records whether it's protected. Unless the old line or the new one is diverted, a write changes those bytes and nothing else. (`Memory`, `Memory.write`)

**Spans**
- A span's read gives exactly its bytes, or fails for its lowest damaged line. Either way it leaves the memory as a read of each touched line would. (`Memory.read_span`, `Memory.read_span_into`)
- A write or an erase fails exactly as the list under "Records of any size" says, and changes only what that says. (`Memory.write_span`, `Memory.erase_span`)
- One that succeeds stores each touched line as a whole-line write of its new bytes would, leaves every other line alone, and returns the right counts. It adds to `repaired_bits` just what reads of its partly covered lines would. (`Memory.write_span`, `Memory.erase_span`)
- Whatever has flipped, a byte outside the span then reads as it would have before, or still can't be read. So after a covered fault in a line that isn't raw, changing part of it never makes the rest wrong. (`span_write_is_all_or_nothing`, `erase_keeps_other_bytes`, `partial_write_gives_no_wrong_data`)
- If a write succeeds with `must_protect`, the span's report has every line as protected. (`insisting_protects_every_line`)

**Erasing**
- After an erase succeeds, every byte of its span reads as zero, whatever had flipped before, and whatever then happens to other lines. (`erased_byte_reads_as_zero`)
- Every line that it wholly covers is stored as in a new memory, with no entry in the side table. (`erased_line_is_as_new`)
- An erase of whole lines never fails. (`whole_lines_can_be_erased`)

**Scrubs and reports**
- A scrub repairs and counts each line's flips as a read would, and returns exactly the addresses that can't be read, in order. (`Memory.scrub`)
- A report counts each line of the memory or the span once. Whatever has flipped, the lines that it counts as damaged are just those that can't be read. (`Memory.coverage`, `Memory.span_coverage`, `report_and_scrub_agree`)
- A line with no flips is counted as it was written: as raw, as diverted, or under the first packing that fits. A covered fault doesn't change that for a line that isn't raw, unless it damages the line. (`written_line_is_reported`)

**The code**
- The vector code in src/fast/ writes, reads and counts a line exactly as the plain code in src/hamming.stet and src/packing.stet does. (`protected_line`, `intact_line` and `intact_finding`, in src/fast/)
- A whole-line read never allocates, and no call of a memory panics, apart from the checks under "Whole lines". (`Memory.read`, and each call's `never panics`)

After a flip in a raw line, or a fault that isn't covered, the data may be wrong, and the calls are only proved to agree with each other about it. The proofs take the side table to have no flips, and don't cover running out of memory. They're about the source, so they trust the compiler, and that a loop on all the cores gives what it would on one.

## What's only tested
| What | How |
|-|-|
| A line takes 64 bytes. | A test in freebits.tests runs 65,536 lines under a limit on memory. That has room for the side table's one byte for every 128 lines, and none for another bit a line. |
| A span's write needs no second copy. | test/large_span.stet writes 256 MiB with room for one more byte a line, and 1 MiB. |
| An erase's extra memory doesn't grow with its span. | test/large_erase.stet erases 256 MiB with room for 384 KiB more. |
| A span's call doesn't take longer in a larger memory. | Those two scripts each make 100,000 short calls of a kind. Speed is otherwise measured only by hand. |
| The side table keeps no trace of a line that's gone. | test/no_trace.py searches the process of an optimized native build, after every kind of write and erase. Builds for JavaScript and Wasm aren't searched. |
| A program that uses the package can be released. | test/release_example.py releases the example of a record, and test/release_every_call.py a program that makes every call. slow/release_each_call.py, which is run by hand, releases one for each call alone. |
| The first example works in any alphabet. | test/first_example.py runs it with an accent, and in Russian and Japanese. |
| The calls work at full size, on all the cores. | test/large_memory.stet fills 256 MiB, and flips a bit in every line that isn't raw. test/every_packing.stet uses every packing, and damages lines in several blocks. test/every_burst.stet tries every short burst and garbled byte. |

The .tests files check that a garbled byte that's repaired adds its flips to `repaired_bits`, how rare a diverted line is, and that one which is diverted at one address seldom is at another. They check `percent_protected()`, the text of the report and of the failures, and that a few sentences in other alphabets are left raw. The figures for real data and for larger faults were measured by hand.

The tests also compare the packings, the check bits, the memory and the span calls with simple models, and run the fast and the plain code side by side while flips pile up. `stet test --scripts` doesn't optimize a .stet script, so to try the real vector code, build one with `stet build` and run that. AGENTS.md says what's where in the source.
