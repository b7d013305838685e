# Notes

## Open questions about the spec
- **Is a grid always a whole number of repeats?** The spec doesn't say. We take it that it is, so the
  repeat's size divides the grid's. `##....##` is then a repeat of 8 with a float of 4 over its edge,
  and not a repeat of 6 that was cut short, which would hide that float. `--cropped` asks for the
  other reading, for a full-width grid that stops partway through a repeat.
- **How long is a long loose thread?** We flag one that passes more than 7 threads, on either side of
  the cloth, in the warp or the weft. `--max-float` changes the 7. Terry pile is loose on purpose,
  and isn't told apart.
- **Are all crossings worth the same?** We measure a merge's damage only by how many it changes.

## Rules that must always hold
1. Unless I accept the merges, the threading and the lift words weave exactly my pattern.
2. A merge changes exactly as many crossings as it says, and the merges together change their sum.
3. I'm told that my loom has too few shafts only when no threading could weave the pattern on it,
   and always then. Once I accept the merges, the draft fits the loom.
4. Every loose thread over my limit is flagged at its true length, even if it crosses the edge of the
   repeat, or a merge made it. No other is.
5. The repeat that I'm given rebuilds my pattern, and no smaller one does.
6. A damaged pattern file is refused, and never woven as something else.
