# Notes

## Open questions about the spec
None.

## Rules that must always hold
A *short burst* is any set of flips within four neighboring stored bits. A *garbled byte* is any set of flips within one stored byte.

1. When nothing has flipped, I read back exactly what I last wrote, even if it resembles a protected line, or one after a burst.
2. If one flip or a short burst hits a protected or diverted line, I still read what I wrote.
3. A line that isn't raw never gives me wrong data, if all that hits it between reads is up to two flips, one short burst or one garbled byte. After a failure, reads keep failing until I write the line, on the same terms.
4. A write fails only if it needs a place in a full side table, and then it changes nothing.
5. Writing or reading one line never changes another.
6. A line takes 64 bytes, and nothing else records whether it's protected.
7. The coverage report counts each line once, as it's really stored.

## Other rules that a user would notice
- Whether a raw line is misleading depends on its address too, so the same bytes may be diverted at one address and raw at another.
- A diverted line isn't counted as protected, though it survives one or two flips, a short burst or a garbled byte in its marker.
- If a word of a marker has two flips, none of the marker's flips add to `repaired_bits`, since it's written again and not repaired by its check bits.
- A line with flips that can be repaired is still counted as protected.
- A report changes nothing, so only a read or a scrub marks a line as damaged. From then on, `stored_bytes` shows the marker and not what was left of the line.
- The report's text rounds its percentage down, and a memory with no lines is 100% protected.
