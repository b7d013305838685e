# Notes

## Open questions about the spec
- **Is a grid always a whole number of repeats?** The spec doesn't say. We take it that it is, so the
  repeat's size divides the grid's. `##....##` is then a repeat of 8 with a float of 4 over its edge,
  and not a repeat of 6 that was cut short, which would hide that float. `--cropped` asks for the
  other reading, for a full-width grid that stops partway through a repeat.
- **How long is a long loose thread?** We flag one that passes more than 7 threads, on either side of
  the cloth, in the warp or the weft. `--max-float` changes the 7. Terry pile is loose on purpose,
  and isn't told apart.
- **Are all crossings worth the same?** We measure a merge's damage only by how many it changes.
- **Is the `merges:` line clear?** In "changing 300 crossings and leaving 2 loose threads in each
  repeat", the crossings are for the whole pattern, and only the threads are for each repeat. It could
  say so, but that would change a line that a script may read.
- **What counts as a damaged file?** Neither format has a checksum, so we can only refuse a file that
  isn't a pattern any more. A cell that became another cell, or a text that was cut off at the end of a
  row or inside its first one, is a valid pattern and is woven. The report's first line gives its size.
- **Should a file that another program has open for writing be refused?** We only refuse one whose size
  or time changes while it's read. That misses a save that has paused, a long write that had already
  begun, and a change within one tick of the disk's clock, so a half-saved pattern can still be woven.
  Linux can often tell that a file is open for writing, but we'd then also refuse a finished pattern
  that a design program keeps open.

## Rules that must always hold
1. Unless I accept the merges, the threading and the lift words weave exactly my pattern.
2. A merge changes exactly as many crossings as it says, and the merges together change their sum.
3. I'm told that my loom has too few shafts only when no threading could weave the pattern on it,
   and always then. Once I accept the merges, the draft fits the loom.
4. Every loose thread over my limit is flagged at its true length, even if it crosses the edge of the
   repeat, or a merge made it. No other is.
5. The repeat that I'm given rebuilds my pattern, and no smaller one does.
6. A damaged pattern file is refused, and never woven as something else.

## Other rules
- Shafts are numbered in the order that their first ends appear. When the loom is short, the kept
  shafts come first, so accepting the merges changes no kept shaft's number.
- An end that's never raised still takes a shaft.
- A merge never invents a column: every end is woven like some end that the designer drew.
- The same pattern and options always give the same merges.
- Loose threads are listed once, for the repeat that starts at end 1 and row 1. A thread that never
  changes sides is flagged under any limit.
- After merges are accepted, the loose threads are the merged cloth's. The repeat is still the
  pattern's, though the merged cloth may have a smaller one.
- A text pattern may have CR LF, a byte-order mark and blank lines at its end. Any other blank line, a
  space, or a row of another width is refused. So is a picture with any bytes after its last row.
- A file whose size or time changes while it's read is refused, and isn't read again. That goes for
  standard input too, if it's a whole file that's open only for reading.
