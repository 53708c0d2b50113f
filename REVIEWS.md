# Reviews
Each is a record of the commit that it names. README.md and NOTES.md say what holds today.

## 2027-01-09, a second review, of commit 47a7221
**One bug found: a program that calls `write_span` or `erase_span` can't be released.** No call gave a wrong answer.

### The bug
**Input.** With Stet 20270105-b000e3838, run `stet new app tool`, and in that folder `stet add PATH/TO/freebits local/freebits`. Save README.md's example from "Records of any size" as src/rec/main.stet, and run `stet release src/rec/main.stet`.

    import local/freebits { Memory }

    fn main() {
      var memory = Memory(1024)
      memory.write_span(120, "Payroll is due on Friday.")
      memory.write_span(138, "Monday", must_protect: true)
      Console.print(memory.read_span(120, 25).utf8_lossy())
      Console.print("{memory.span_coverage(120, 25)}")
      memory.erase_span(120, 25)
    }

**The right answer.** The release is built. SPEC.md asks for "a package that other programs import", README.md says to add and use it this way, and a release is how a Stet program is shipped.

**What happened.** Nothing is built, and both places that it names are in the package:

    release: FAILED: 2 claims aren't proved (deps/local.freebits/src/fast/decode.stet:19, deps/local.freebits/src/proofs/span_calls.stet:103).

For each it says "no proof was found. The search reached its limit". It doesn't say that either is false.

- One call of `erase_span` is enough for both. One of `write_span` is enough for the first, and was at ea2bb15 too, before there was an erase.
- Programs that use only `write`, `read`, `read_span`, `scrub`, `flip` and the reports are released.
- The caller's `stet prove --thorough` fails the same way. It doesn't help to run the release again, to add `--fresh` or `--thorough`, or to copy the package's proofs/found/ into the caller.
- These all pass, so none of them shows it: the caller's `stet build` and `stet prove deps`, the package's own `stet release`, and a release of the same example from a subfolder of the package.

### What else was tried
All of it went through separate programs that add the package, apart from the benchmarks.

- 300,000 random calls, half of them with faults beyond the covered ones, and then 60,000 flips in 200,001 lines. Results, failures and stored bytes were the same in builds for JavaScript and Wasm, with `--dev`, `--min` and `--no-avx512`, and with `STET_CORES` at 1, 3 and 64. With only covered faults, span reads matched a list of bytes.
- 16 tasks that share one memory, and write, flip, scrub and erase neighboring records. Erasing a copy of a memory leaves the original alone.
- README.md's examples print what it says, and the failures' texts are right. So is the report's percentage, in 2 million reports on 1 to 2,000 lines.
- Two executables, a gzip file, and Russian text in UTF-8 and UTF-16 read back from an odd offset. Up to 256 MiB each of counters, floats and multiples of the address fit the default side table. Only lines built to hold their own address's salt filled it.
- One flip in 21,000 made a raw line look protected, which is about what README.md says.
- The older calls are as fast as before the erase was added, by bench/spans.stet and bench/office.stet.

Builds for ARM, macOS and Windows weren't tried, since their runtimes aren't installed here.

### Gaps for the owner to decide
These add to the seven in the review below. README.md allows each.

- **Erased bytes of diverted lines stay in the process, in the clear.** This is gap 7, now seen. Write 200 diverted lines that each hold a password, and erase the whole memory. The report says 0 diverted, but a search of the process's memory finds all 200 lines, in 452 copies.
- **A full side table can refuse an erase of healthy, protected data.** In `Memory(16, 1)`, write the ticket's X to line 7, and the floats 6.48, 19.99, 0.3, 7.7, 1234.56, 0.07, 3.3 and 99.9 at 576, with `must_protect`. `erase_span(636, 4)` fails with `SideTableFull`, and the bytes are still there.
- **Text in another alphabet gets almost no protection.** Of 88,891 lines of Russian in UTF-8, 2 were protected. README.md says only that such text is "often" left raw.
- **README.md's first example panics if its text gets an accent.** `"Café is due on Friday.".pad_end(64)` is 65 bytes, since `pad_end` counts characters.

## 2027-01-09, of commit 7ff75d8
**No bug found.**

### What was tried
All of it went through a separate program that adds the package as README.md says.

- 1.3 million random calls, compared with a model written apart from the code, in builds with and without AVX-512. They mixed every call with the covered faults, values at the edge of each packing, lines built to be diverted, spans that end on or beside a line's edge, and side tables of 0 to 3 places. Every result, failure, report and `repaired_bits` agreed.
- 256 MiB with every line diverted: written, read, copied, moved along by one byte and erased. Then the same with every line damaged. No step took over 2 s, and the erased memory's stored bytes were those of a new one.
- Memories of 0 and 1 lines, and sizes beside 128 and 32,768. Spans, addresses, bits and line sizes that are out of range all panic.
- A short erase takes as long in 4 GiB as in 64 KiB, and a long one about 11 ns a line.
- Filling a memory with one random line, over 480,000 times at four sizes, never overfilled the default side table.
- README.md's rates for misleading lines, for an accented letter and for wrong data in a protected line all came out as it says.

### Gaps for the owner to decide
README.md or NOTES.md allows each of these, but each could hurt a user. Each starts with a new memory of 16 lines. The *invoice* is the 64 bytes "The invoice for February has been paid, and the statement is due".

1. **A bad record often can't be erased, though the ticket says that damage doesn't stop an erase.** Write "Payroll is due on Friday." at 120, and flip bits 8 and 12 of line 2. `erase_span(120, 25)` fails with `Damaged`, and "Payroll " can still be read. The way out is to erase all of line 2, with whatever else it holds. This is the open question in NOTES.md.
2. **An erase or a write that fails with `Damaged` doesn't mark the line, as a read would.** After 1, flip bit 300 of line 2. It now reads "is due oo Friday." with no failure, and is reported as protected, though the caller was told that it's damaged. Of the 512 possible third flips, 126 give wrong data. Marking it would break the rule that a failure changes nothing.
3. **A short erase can take away its neighbors' protection.** Write the floats 1.1, 19.99, 0.3, 7.7, 1234.56, 0.07, 3.3 and 99.9 at 0, with `must_protect`. `erase_span(60, 4)` leaves the line raw, and only its counts say so. Flip bit 62, and 1.1 reads as a NaN with no failure. The ticket asks for no option to insist.
4. **A flip in a raw line can be sealed in as protected data.** Write the invoice at 256 and "é" at 273, which leaves line 4 raw, and flip its bit 33. `erase_span(273, 2)` returns 1 protected line, which reads "The knvoice". So a report of 100% protected doesn't mean that the data is right.
5. **A fault just beyond the covered ones often gives wrong data with no failure.** Write the invoice to line 0, and flip bits 100 to 104. The line passes for raw, and the read returns it still packed. Three scattered flips gave wrong data in 44% of tries, and two garbled neighboring bytes in 89%.
6. **Another memory's stored bytes fill the side table.** Copying `stored_bytes` of random ASCII lines to the same addresses of a second memory, both of 1,024 lines here, fails with `SideTableFull` at line 16. So a snapshot of that kind needs a larger capacity.
7. **An erase isn't a secure wipe.** README.md says that a line that was once diverted may stay in the side table's unused space. No call tried here got it back, and the process's memory wasn't searched. It matters if the ticket's "no trace of the old bytes" is about secrets.
