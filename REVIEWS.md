# Reviews

## 2027-01-09, of commit 7ff75d8
**No bug found.**

### What was tried
All of it went through a separate program that adds the package as README.md says.

- 1.3 million random calls, compared with a model written apart from the code, in builds with and without AVX-512. They mixed every call with the covered faults, values at the edge of each packing, lines built to be diverted, spans that end on or beside a line's edge, and side tables of 0 to 3 places. Every result, failure, report and `repaired_bits` agreed.
- 256 MiB with every line diverted: written, read, copied, moved along by one byte and erased. Then the same with every line damaged. No step took over 2 s, and the erased memory's stored bytes were those of a new one.
- Memories of 0 and 1 lines, and sizes beside 128 and 32,768. Spans, addresses, bits and line sizes that are out of range all panic.
- A short erase takes as long in 4 GiB as in 64 KiB, and a long one about 11 ns a line.
- Filling a memory with one random line, over 480,000 times at four sizes, never overfilled the default side table.
- README.md's rates for misleading lines, for an accented letter and for wrong data in a protected line all came out as it says.

### Gaps for the owner to decide
README.md or NOTES.md allows each of these, but each could hurt a user. Each starts with a new memory of 16 lines. The *invoice* is the 64 bytes "The invoice for February has been paid, and the statement is due".

1. **A bad record often can't be erased, though the ticket says that damage doesn't stop an erase.** Write "Payroll is due on Friday." at 120, and flip bits 8 and 12 of line 2. `erase_span(120, 25)` fails with `Damaged`, and "Payroll " can still be read. The way out is to erase all of line 2, with whatever else it holds. This is the open question in NOTES.md.
2. **An erase or a write that fails with `Damaged` doesn't mark the line, as a read would.** After 1, flip bit 300 of line 2. It now reads "is due oo Friday." with no failure, and is reported as protected, though the caller was told that it's damaged. Of the 512 possible third flips, 126 give wrong data. Marking it would break the rule that a failure changes nothing.
3. **A short erase can take away its neighbors' protection.** Write the floats 1.1, 19.99, 0.3, 7.7, 1234.56, 0.07, 3.3 and 99.9 at 0, with `must_protect`. `erase_span(60, 4)` leaves the line raw, and only its counts say so. Flip bit 62, and 1.1 reads as a NaN with no failure. The ticket asks for no option to insist.
4. **A flip in a raw line can be sealed in as protected data.** Write the invoice at 256 and "é" at 273, which leaves line 4 raw, and flip its bit 33. `erase_span(273, 2)` returns 1 protected line, which reads "The knvoice". So a report of 100% protected doesn't mean that the data is right.
5. **A fault just beyond the covered ones often gives wrong data with no failure.** Write the invoice to line 0, and flip bits 100 to 104. The line passes for raw, and the read returns it still packed. Three scattered flips gave wrong data in 44% of tries, and two garbled neighboring bytes in 89%.
6. **Another memory's stored bytes fill the side table.** Copying `stored_bytes` of random ASCII lines to the same addresses of a second memory, both of 1,024 lines here, fails with `SideTableFull` at line 16. So a snapshot of that kind needs a larger capacity.
7. **An erase isn't a secure wipe.** README.md says that a line that was once diverted may stay in the side table's unused space. No call tried here got it back, and the process's memory wasn't searched. It matters if the ticket's "no trace of the old bytes" is about secrets.
