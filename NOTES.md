# Notes

## Open questions about the spec
None.

## Rules that must always hold
1. Unless I accept the merges, the threading and the lift words weave exactly my pattern.
2. A merge changes exactly as many crossings as it says, and the merges together change their sum. The same
   pattern and options always give the same merges.
3. I'm told that my loom has too few shafts only when no threading could weave the pattern on it,
   and always then. Merges are then proposed, unless the selvedges alone need more shafts than the
   loom has. Once I accept the merges, the draft fits the loom.
4. Every loose thread over my limit is flagged at its true length, even if it crosses the edge of the
   repeat or a cropped grid's join, or a merge made it. With selvedges, it may instead be a copy of a
   flagged one, whole repeats away. A thread that never changes sides is over any limit, however narrow
   the towel. No other is flagged.
5. The repeat that I'm given, with any selvedges, rebuilds my pattern, and no smaller repeat does.
6. A damaged pattern file is refused, and never woven as something else, unless the damage leaves a valid
   pattern, or a save goes unseen as README.md describes.
7. No merge, proposed or accepted, changes a crossing of a selvedge end, or of a body end that's identical
   to one and so shares its shaft.
8. `--by-repeat` changes only how the draft is written. Once each repeat is counted out, the report and
   the exit code are just as they are without it.

## Other rules
- Shafts are numbered in the order that their first ends appear. When the loom is short, the kept
  shafts come first, so accepting the merges changes no kept shaft's number.
- An end that's never raised still takes a shaft.
- A merge's damage is measured only by how many crossings it changes.
- The limit on loose threads is the same for the warp and the weft, and for both sides of the cloth. Terry
  pile is loose on purpose, and isn't told apart.
- Without selvedges, loose threads are listed once, for the repeat that starts at end 1 and row 1.
- A thread that changes sides just at a cropped grid's join doesn't cross it. It's flagged at the length
  that it has in the repeat, which may be greater.
- A selvedge's width is written in digits alone, with no sign or space.
- With `--by-repeat`, a selvedge's ends stay outside the brackets, even if they carry on the repeat.
- A text pattern may have CR LF, a byte-order mark and blank lines at its end. Any other blank line, a
  space, or a row of another width is refused. So is a picture with any bytes after its last row.
- Standard input counts as a file, and so is refused if it changes while it's read, when it's a whole file
  that's open only for reading.
