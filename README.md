# freebits
Error correction for memory that has no spare bits for it. Most 64-byte lines have a few bytes of slack, so this package squeezes each by four bytes and fills the space with Hamming check bits. A line still takes 64 bytes, and no flag says which ones are protected.

Add it to a Stet program with `stet add PATH/TO/freebits local/freebits`, and then:

    import local/freebits { Memory }

    fn main() {
      var memory = Memory(1024)  // 1,024 lines of zeros
      var line = copy "Payroll is due on Friday.".bytes
      line.grow_to(64, 0)        // pads it with zeros to 64 bytes, in any alphabet
      memory.write(7, line)
      memory.flip(7, bit: 300)   // a fault in the hardware
      Console.print(memory.read(7).trim_chars("\0").utf8_lossy())  // Payroll is due on Friday.
      Console.print("{memory.coverage()}")
    }

demo/main.stet goes further, with the side table and a line that can't be repaired. Build it with `stet build demo/main.stet -o tmp/demo`, and run `tmp/demo`.

| Call | What it does |
|-|-|
| `Memory(line_count, side_capacity)` | Makes a memory of zeros. If you leave the capacity out, it's 16 lines, plus one for every 4,096. |
| `write(address, bytes)` | Stores 64 bytes, and says whether they're `protected`, `raw` or `diverted`. It fails with `SideTableFull` if they need a place there and none is left. |
| `read(address)` | Returns the 64 bytes, and repairs the stored line. It fails with `Damaged` if it finds flips that it can't repair, and the line then stays damaged until all of it is written or erased. |
| `scrub()` | Repairs every line, and returns the addresses of the damaged ones, in order. |
| `coverage()` | Looks at every line, and reports `protected()`, `protected_by(packing)`, `percent_protected()`, `raw`, `diverted` and `damaged`. |
| `repaired_bits` | Counts the flips that the check bits have undone. |
| `flip(address, bit)`, `stored_bytes(address)` | Let you inject a fault, and see what's really stored. |

An address is the number of a line. One that's out of range, or a line that isn't 64 bytes, is the caller's mistake and panics.

## Records of any size
A *span* is an offset and a length, in bytes. Offset n is byte n mod 64 of line n div 64, and a span *touches* each line that holds one of its bytes. This stores a record, changes it, checks it and throws it away:

    var memory = Memory(1024)
    memory.write_span(120, "Payroll is due on Friday.")    // in lines 1 and 2
    memory.write_span(138, "Monday", must_protect: true)   // with check bits, or not at all
    Console.print(memory.read_span(120, 25).utf8_lossy())  // Payroll is due on Monday.
    Console.print("{memory.span_coverage(120, 25)}")       // 2 of 2 lines protected (100.0%), …
    memory.erase_span(120, 25)                             // zeros again

| Call | What it does |
|-|-|
| `write_span(offset, bytes, must_protect)` | Replaces those bytes and keeps all others, or fails and writes none. It returns how many touched lines are now `protected`, `raw` and `diverted`. `must_protect` is false if you leave it out. |
| `read_span(offset, length)` | Returns the bytes. It reads every touched line as `read` does, even beyond a damaged one, and then fails with `Damaged` for the lowest, if there is one. |
| `read_span_into(offset, edit bytes)` | Does the same into bytes that you already have, which is faster for a long span. If it fails, the parts from damaged lines are left as they were. |
| `erase_span(offset, length)` | Sets those bytes to zero and keeps all others, or fails and erases none. It returns the same counts as a write, and needs no run of zeros. |
| `span_coverage(offset, length)` | Reports on the touched lines as `coverage()` does on all, and changes nothing. |

A span that passes the memory's end panics. An empty one touches no line.

A write doesn't read a line that it wholly covers, so that makes a damaged one usable again. In a line that it partly covers, it repairs and counts flips as a read would. It fails with the first of these that applies, for the lowest line:

1. `Damaged`, if a line that it partly covers is damaged.
2. `Unprotected`, if `must_protect` is true and a touched line would be raw or diverted.
3. `SideTableFull`, if the table would be over its capacity once the whole write is done. Lines that stay diverted keep their places, the others take what's left in order of address, and the failure names the first that gets none.

A write that fails with `Damaged` counts as a read of the line that it names, so that line stays damaged until all of it is written or erased. It changes nothing else, even if its other end has flips or is damaged too. `Unprotected` and `SideTableFull` change nothing at all, so they don't count as a read in the table of faults below.

An erase does just what a write of zeros would, without `must_protect`. A line that it wholly covers is then as in a new memory, even if it was damaged, so an erase of whole lines never fails. But a line that it only partly covers can refuse it:

- With `Damaged`, if that line is damaged. Its other bytes are lost, and if it became readable, a neighboring record would read as made-up bytes with no failure. To give those up too, erase all of the line that the failure names, with `erase_span(64 * address, 64)`, and try again.
- With `SideTableFull`, in the rare case that what's left of the line has to be diverted, and the table has no place for it even after the erase has freed some.

Once a diverted line has been erased or overwritten, no copy of its old bytes is left in space that the side table uses, or has ever used. **But that isn't a secure wipe of the process.** Copies may stay on the stack, in registers, in your own bytes, such as those that you wrote or read, and in any copy of the whole memory. Dropping a memory doesn't erase it, so erase it first.

**Text in an alphabet other than Latin gets almost no protection.** Of 5,065 lines of Russian in UTF-8, 1 was protected. Of programs' messages written wholly in Greek, Hebrew, Arabic, Hindi, Chinese or Japanese, under 1% of the lines were.

Accents cost protection too. One accented letter in a full line of text makes it raw about three times in four, and programs' messages came to 50% protected in German, 27% in French and 1% in Vietnamese. A raw line exposes any other record in it too. Use `must_protect` to be refused instead, or `span_coverage` to find out afterward.

## How it works
A write uses the first of these packings that fits. Values are little-endian.

| Packing | Fits a line in which |
|-|-|
| `shared_high_bits` | the 8-byte values share a high byte, or just the five bits below their signs |
| `text` | the bytes are ASCII |
| `small_integers` | the 8-byte values are from -2^58 up to 2^58 |
| `moderate_floats` | the 8-byte values are floats of either sign, with sizes from 2^-31 up to 2^33 |
| `zero_pairs` | any three of the 32 aligned pairs of bytes are zero |

Some fit a little more than that. `text` looks only at the first five bytes of each eight, and `small_integers` and `moderate_floats` ignore the first value.

A packed line is stored as four interleaved words of 128 bits, each a Hamming codeword with 8 check bits. Any other line is stored raw. A read takes a line to be protected if at least two of its words are valid, or if a short burst or a garbled byte would make all four so. One random line in 10,640 passes that test by chance, so a write diverts it to the side table, and leaves a protected marker in its place. A scrub, or a call that fails with `Damaged`, replaces a damaged line with that marker too, so that later flips can't make it pass for good data. What was left of the line isn't kept.

These packings protected 98% of the lines of a Python process's heap, over 99% of a text file, 55 to 61% of two x86-64 executables, and 0.1% of a gzip file. Text only does that well if it's nearly all ASCII.

## Which faults are covered
A *short burst* is any set of flips within four neighboring stored bits, wherever they start. A *garbled byte* is any set of flips within one stored byte. Bits share a word if they're a multiple of four apart.

| All that hits a line between two reads or scrubs | A protected line | A diverted line | A damaged line |
|-|-|-|-|
| One flip, or a short burst | is repaired | survives | stays damaged |
| Two flips or a garbled byte, with no word hit twice | is repaired | survives | stays damaged |
| Two flips or a garbled byte, with a word hit twice | fails with `Damaged` | survives | stays damaged |

Of the 255 ways to garble a byte, 80 are repaired and the rest are reported.

**What it can't do.** Anything more can give wrong data with no failure, so scrub now and then. These are from 400,000 random tries each. The other tries in a protected line nearly all failed with `Damaged`.

| Fault | Gave wrong data |
|-|-:|
| Three scattered flips in a protected line | 44% |
| Three scattered flips in a diverted line's marker | 38% |
| Five neighboring bits of a protected line, all flipped | 50% |
| Two neighboring bytes of a protected line, both garbled | 88% |
| Four neighboring flips in a protected line, and one more anywhere | 99% |

A flip in a raw line is almost never noticed. About 1 in 20,000 makes the line look protected, which garbles all of it or makes it unreadable.

The side table has no check bits, and is taken not to flip. Which lines are misleading at an address is fixed, so that runs repeat exactly. So someone who chooses the data and its addresses can fill that table on purpose, and so can a copy of another memory's stored bytes at the same addresses.

## Speed
Nanoseconds for a line, going through 1 GiB in order on one core of an AMD EPYC with AVX-512. With only AVX2, writes and reads take two to three times as long.

| Data | Write | Read | Flip, then read and repair |
|-|-:|-:|-:|
| Pointers, text or integers | 7 | 4 | 24 to 25 |
| Floats | 7 | 4 | 34 |
| Zero pairs | 11 | 4 | 32 |
| Random | 4 | 3 | |

The last row leaves out the test for bursts, which adds 2 to 3 ns to a raw line on an Intel Xeon. A protected line with no flips never reaches that test.

That gigabyte of random data diverted 1,505 lines, of the 4,112 that there was room for. To measure your own machine, build with `stet build bench/main.stet -o tmp/bench`, and run `tmp/bench 1024`.

bench/office.stet is a mixed load, with half of its calls at scattered addresses and a scrub and a report after every 10 million. Built the same way, `tmp/office 4194304 100000000` makes 100 million calls on 256 MiB in 3.2 s, or 6.9 s with only AVX2. Its peak is 259 MiB. Most of that time is spent waiting for scattered lines.

bench/spans.stet times one span of 256 MiB against whole-line calls on the same lines. These are nanoseconds for a line, from `tmp/spans 256`.

| Data | `write` | `write_span` | `read` | `read_span_into` | `read_span` | `span_coverage` |
|-|-:|-:|-:|-:|-:|-:|
| Text | 5.2 | 9.6 | 3.2 | 4.0 | 6 to 17 | 2.4 |
| Random | 6.3 | 11.9 | 5.3 | 5.9 | 8 to 18 | 5.4 |

The rest of `read_span`'s time goes on getting 256 MiB from the system for its result. A record of 100 bytes takes about 65 ns to write and 22 to read.

- A span's write goes over its bytes twice, first to see whether it can succeed. In between it keeps one byte for each line, and a copy of only the first line and the last.
- An erase puts together only its first line and its last, and keeps nothing for the others. On an Intel Xeon, erasing 256 MiB takes about half as long as whole-line writes of text there, and erasing a record of 100 bytes about 1.3 times as long as writing it.
- `read` and `write` are inlined, and the function that calls them gets a version for AVX-512.
- `Memory(…)`, `scrub()` and `coverage()` use all the cores if the memory is over 2 MiB. On four, each takes about 6 to 10 ms for 256 MiB. `STET_CORES` limits the cores.
- The side table keeps one byte for every 128 lines, so that most writes needn't search it. Each of its lines has an allocation of its own, so that it never moves and can be wiped.

## What's proved
These hold for every line and address. A rule that names a fault, such as two flips or a short burst, holds if that's all that has hit the line since it was last stored, read or scrubbed. A write or an erase that fails with `Damaged` counts as a read of the line that it names, and of no other. Its other failures don't count as a read, and nor does a report.

proved.stet states most of the rules with the real calls. src/rules.stet defines their terms, such as a packing and a burst, apart from the code.

**Reading and repairing**
- A new memory reads as zeros, and all its lines are protected.
- A line that was written reads back exactly if none of its bits has flipped, even if it resembles a protected line or one after a burst, and whatever is written or flipped at other addresses.
- Any one flip in a protected line is repaired, in the memory too. So it survives any number of flips if it's read after each.
- Two flips in a protected line never give wrong data. They're repaired if they hit different words, as neighboring bits do, and otherwise the read fails.
- Any short burst in a protected line is repaired, in the memory too.
- A garbled byte in a protected line never gives wrong data. It's repaired if it hits no word twice, and otherwise the read fails.
- A diverted line survives any one or two flips, short burst or garbled byte in its marker, and a read puts the marker right.
- A line that isn't raw never gives wrong data, however many bits flip in all, if it gets at most two flips, one short burst or one garbled byte between reads.
- On the same terms, once any call has failed with `Damaged` for a line, its reads keep failing until all of it is written or erased.
- `repaired_bits` starts at zero. When a read or a scrub repairs one flip, two flips in different words or a short burst in a protected or diverted line, it goes up by the number of flips. A whole-line write doesn't change it, and nor does reading a line that has no flips, or two in one word.

**Writing whole lines**
- A line is protected exactly when one of the packings fits it, as every line in their table does. The first that fits is used.
- Any other line is diverted if two or more of its words are valid, or if a short burst or a garbled byte would make all four so. Otherwise it's raw.
- A write fails exactly when its line has to be diverted, isn't replacing a diverted line, and finds the side table full. It then changes nothing.
- A line holds a place in the side table only while it's diverted, so overwriting it with one that isn't makes room for another. The table never outgrows its capacity.
- A write or a read changes no other line.
- Nothing outside a line's stored bytes records whether it's protected. Unless the old line or the new one is diverted, a write changes those bytes and nothing else in the memory.

**Spans**
- A span's write that fails with `Damaged` changes just what a read of the line that it names would, including `repaired_bits`. Any other failure changes nothing at all.
- One that succeeds stores each touched line as a whole-line write of its new bytes would, leaves every other line alone, and returns the right counts.
- Whatever has flipped, a byte outside the span reads after the write as it would have before, or still can't be read. So if a line that isn't raw has had up to two flips, a short burst or a garbled byte, writing part of it never makes the rest wrong.
- If its line has no flips, a byte reads back as it was last written or erased, however spans and whole lines are mixed.
- A span's write fails exactly as the list under "Records of any size" says, and names that line. If it succeeds with `must_protect`, the span's report has every line as protected.
- A span's write adds to `repaired_bits` just what reads of its partly covered lines would, if it succeeds.
- A span's read gives exactly its bytes, or fails for its lowest damaged line. Either way it leaves the memory as a read of each touched line would.
- A span's report counts each touched line once, as the whole memory's does.

**Erasing**
- After an erase succeeds, every byte of its span reads as zero, whatever had flipped before, and whatever is then written, erased or flipped in other lines.
- Every line that it wholly covers then has the stored bytes that it has in a new memory, and no entry in the side table.
- Whatever has flipped, a byte outside the span reads after the erase as it would have before, or still can't be read.
- An erase stores each touched line as a whole-line write of its new bytes would, leaves every other line alone, and returns the right counts. It adds to `repaired_bits` just what reads of its partly covered lines would.
- It fails exactly when a write of zeros would, with the same failure, and leaves the memory as that write would. An erase of whole lines never fails.

**Scrubs and reports**
- A scrub repairs each line as a read would, and returns exactly the addresses that can't be read, in order.
- The report counts each line once. Whatever has flipped, the lines that it counts as damaged are just those that can't be read.
- A line with no flips is counted as it was written: as raw, as diverted, or as protected by the packing that was used.
- After one or two flips, a short burst or a garbled byte, a protected or diverted line is still counted that way, unless it's now damaged.

**The code**
- The vector code in src/fast/ writes, reads and counts a line exactly as the plain code in src/hamming.stet and src/packing.stet does.
- A whole-line read never allocates. `Memory(…)` and its methods never panic, apart from the checks below.

**Where the proofs stop**
- After a flip in a raw line, or a fault that isn't listed as covered, the data may be wrong. All that's proved then is that reads, scrubs and reports agree with each other.
- Writing or erasing part of a line keeps its other bytes, but not always their protection. An erase, or a write without `must_protect`, can leave a protected line raw. And a raw line can become protected with an unnoticed flip still in it.
- The proofs take the side table to have no flips, and don't cover running out of memory.
- They're about the source, so they trust the compiler, and that a loop on all the cores gives what it would on one.

## What's checked at run time
A call panics if its address, its span, its bit or a size is out of range, if a line isn't 64 bytes, or if `repaired_bits` would reach 2^63.

## What's only tested
- That a line takes 64 bytes. A test runs 65,536 lines under a limit on memory that has room for the side table's byte for every 128, and none for another bit a line.
- That a span's write needs no second copy. A script writes 256 MiB under a limit on memory that has room for one more byte a line, and 1 MiB.
- That an erase's extra memory doesn't grow with its span. Another script erases 256 MiB under a limit that has room for 384 KiB more, which is less than a bit a line.
- That the side table keeps no trace of a line that's been erased or overwritten. A script searches the process of an optimized native build, after every kind of write and erase, for any of that line's 8-byte values. Builds for JavaScript and Wasm aren't searched.
- That a program in a project of its own can be released. Two scripts release the example under "Records of any size" and a program that makes every call. slow/release_each_call.py, which is run by hand, releases one for each call alone.
- That a span's call doesn't take longer in a larger memory. Those scripts make 100,000 short ones of each kind. Their speed is only measured by hand.
- That a garbled byte that's repaired adds its flips to `repaired_bits`.
- That full lines of text in other alphabets are left unprotected, for a few sentences. The figures above were measured by hand.
- How rare a misleading line is, and that one which is misleading at one address seldom is at another.
- `percent_protected()`, and the text of the report and of the failures.

The tests compare the packings and the check bits with plain versions, the memory with a list of lines and a list of bytes, and the span calls with plain versions that make only whole-line calls. They also run the fast and the plain code side by side while flips pile up, and follow lines through many flips, bursts and scrubs. One script runs this page's first example with text in several alphabets. Five others run at a larger size. `stet test --scripts` doesn't optimize them, so to try the real vector code, build one with `stet build` and run that. One fills 256 MiB, and flips a bit in every line that isn't raw. One uses every packing, damages lines in several blocks, and checks each count and each line. Those two use all the cores. The third tries every short burst and every garbled byte, the fourth writes and reads a span of 256 MiB, and the fifth erases one.
