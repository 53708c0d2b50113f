# Notes

## Open questions about the spec
There are none.

## Rules that must always hold
A *short burst* is any set of flips within four neighboring stored bits. A *garbled byte* is any set of flips within one stored byte. A *span* is a run of bytes, and *touches* each line that holds one of them.

1. When nothing has flipped, every byte reads back as I last wrote or erased it, however spans and whole lines are mixed, and even if its line resembles a protected one, or one after a burst.
2. If one flip or a short burst hits a protected or diverted line, I still read what I wrote.
3. A line that isn't raw never gives me wrong data, if all that hits it between reads is up to two flips, one short burst or one garbled byte. Once any call has failed with `Damaged` for a line, reads of it keep failing until I write or erase all of it, on the same terms.
4. A whole-line write fails only if it needs a place in a full side table, and then it changes nothing.
5. Writing or reading one line never changes another.
6. A line takes 64 bytes, and nothing else records whether it's protected.
7. A coverage report counts each line of the memory or the span once, as it's really stored.
8. A span's write or erase happens whole or not at all, and it never changes a byte outside the span. If it fails with `Damaged`, it leaves the line that it names, and `repaired_bits`, as a read of that line would, and changes nothing else. Any other failure changes nothing at all.
9. A span's write fails only if a line that it partly covers is damaged, if I insist on protection and a touched line wouldn't have it, or if the side table would be over its capacity once the whole write is done.
10. Writing or erasing part of a protected, diverted or damaged line never turns flips that a read would repair or report into wrong data.
11. After an erase succeeds, and until something flips or is written there, every byte of its span reads as zero.
12. Every line that an erase wholly covers is then stored exactly as in a new memory, with no trace of the old bytes, even if it was diverted or damaged.
13. An erase fails only if a line that it partly covers is damaged, or if the side table would be over its capacity once the whole erase is done.
14. A program in a project of its own can be released, whichever of the package's calls it makes, with nothing to do but add the package.
15. Once I've erased or overwritten a diverted line, no copy of its old bytes is left in space that the side table uses, or has ever used. The stack, the registers, my own bytes and a copy of the whole memory are beyond this.

## Other rules that a user would notice
- Whether a raw line is misleading depends on its address too, so the same bytes may be diverted at one address and raw at another.
- A diverted line isn't counted as protected, though it survives one or two flips, a short burst or a garbled byte in its marker.
- If a word of a marker has two flips, none of the marker's flips add to `repaired_bits`, since it's written again and not repaired by its check bits.
- A line with flips that can be repaired is still counted as protected.
- A report changes nothing, so a line is only marked as damaged by a read, a scrub, or a write or an erase whose failure names it. From then on, `stored_bytes` shows the marker and not what was left of the line.
- The report's text rounds its percentage down, and a memory with no lines is 100% protected.
- An empty span that starts past the memory's end panics too.
- Insisting on protection is about one write. A later write that doesn't insist can leave the same line raw.
