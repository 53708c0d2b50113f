# Notes

## Open questions about the spec
There are none.

## Rules that must always hold
README.md defines a *short burst*, a *garbled byte*, a *span* and the lines that a span *touches*.

1. **Reading back.** When nothing has flipped, every byte reads as I last wrote it, or as zero if I last erased it. That holds however spans and whole lines are mixed, and even if the byte's line resembles a protected one, or one after a burst.
2. **Flips.** A line that isn't raw never gives me wrong data, if all that hits it between reads is up to two flips, one short burst or one garbled byte. After one flip or a short burst, I still read what I wrote. Writing or erasing part of such a line never turns flips that a read would repair or report into wrong data.
3. **Damage.** Once any call has failed with `Damaged` for a line, reads of it keep failing until I write or erase all of it, on the terms of rule 2.
4. **Failures.** A write or an erase happens whole or not at all. It fails only if a line that it partly covers is damaged, if I insist on protection and a touched line wouldn't have it, or if the side table would be over its capacity once the whole call is done. `Damaged` leaves the line that it names, and `repaired_bits`, as a read of that line would, and changes nothing else. Any other failure changes nothing at all.
5. **Neighbors.** Writing or reading one line never changes another, and a span's write or erase never changes a byte outside the span.
6. **Space.** A line takes 64 bytes, and nothing else records whether it's protected.
7. **Reports.** A coverage report counts each line of the memory or the span once, as it's really stored.
8. **Traces.** Every line that an erase wholly covers is then stored exactly as in a new memory, even if it was diverted or damaged. Once I've erased or overwritten a diverted line, no copy of its old bytes is left in space that the side table uses, or has ever used. The stack, the registers, my own bytes and a copy of the whole memory are beyond this.
9. **Releases.** A program in a project of its own can be released, whichever of the package's calls it makes, with nothing to do but add the package.

## Other rules that a user would notice
- If a word of a marker has two flips, none of the marker's flips add to `repaired_bits`, since it's written again and not repaired by its check bits.
- Once a line has been marked as damaged, `stored_bytes` shows the marker. A report never marks one.
- The report's text rounds its percentage down, and a memory with no lines is 100% protected.
- An empty span that starts past the memory's end panics too.
