# shafts

Turns a weaving pattern into a threading, and a lift word for each row. It finds the smallest repeat,
flags long loose threads, and proposes merges if the loom has too few shafts.

## Running it
Build it with `stet build -o shafts`. Here is a plain weave with a slip in its first end (an end is a
lengthwise thread), on a loom with two shafts:

    $ printf '#.#.#.\n##.#.#\n#.#.#.\n.#.#.#\n' | ./shafts --shafts 2 --max-float 2
    pattern: 6 ends, 4 rows
    repeat: 6 ends, 4 rows
    shafts: 3 needed, and the loom has 2
    merges: 1 proposed, changing 1 crossing and leaving 0 loose threads in each repeat
    merge shaft 3 into shaft 2: moves 1 end, changes 1 crossing
    loose threads: 2 longer than 2 in each repeat
    loose warp, end 1: 3 long on the face from row 1
    loose weft, row 2: 3 long on the back from end 6, across the edge
    threading: 3 1 2 1 2 1
    lift 1: 0x6
    lift 2: 0x5
    lift 3: 0x6
    lift 4: 0x1
    shafts: the loom has too few shafts; --accept-merges makes the draft fit

| Argument | Meaning |
|-|-|
| `PATTERN` | The pattern's file. With none, or `-`, it's read from standard input |
| `-s N`, `--shafts N` | How many shafts the loom has. Without this, it has as many as are needed |
| `--accept-merges` | Make all the proposed merges, so that the draft fits the loom |
| `--max-float N` | Flag a thread that passes more than N others. The default is 7 |
| `--cropped` | The grid may stop partway through a repeat. Otherwise the repeat divides it evenly |
| `--selvedge L,R` | The grid is a towel's full width, and its first L and last R ends are selvedges. `N` means `N,N` |
| `--by-repeat` | Write the draft's repeat once, and then how many times it comes |

**A pattern** is text with a line for each row, in which `#`, `X`, `x` or `1` is warp on top, and `.`,
`-` or `0` is weft on top. It can also be a raw PBM picture (P4), in which black is warp on top.

**A damaged file** is refused, within two limits:
- Neither format has a checksum, so any damage that leaves a valid pattern goes unnoticed, and that
  pattern is woven. For example, a cell may have become another, a text may have lost whole rows or been
  cut off inside its first, or a picture's header may say 12 for a width of 16, which drops its last four
  ends. The report's first line gives the size that was read.
- A file isn't refused for being open for writing, but only if its size or time changes while it's read.
  It isn't then read again. That test misses a save that has paused, a long write that had already begun,
  and a change within one tick of the disk's clock, so a half-saved pattern can still be woven.

**The threading** gives the shaft of each end, from the left. **A lift word** is hexadecimal, and
shaft 1 is its lowest bit. Row 1 is the top of the pattern.

**A merge** moves all of one shaft's ends to a shaft that's kept, so every end is still woven like one that
you drew. Its count is for the whole pattern, and doesn't depend on the other merges. Until you accept them,
the draft is the exact one. After that, the loose threads are the merged cloth's, but the repeat is still the
pattern's, though the merged cloth may have a smaller one.

**With `--cropped`,** the loom still goes round the whole grid, so threads are also measured across its join.
- If the rows aren't a whole number of repeats, warp is measured where the last row meets the first.
  That's for the first repeat's ends, and any selvedges'.
- If the ends aren't a whole number of repeats, and there's no `--selvedge`, the weft of the first
  repeat's rows is measured where the last end meets the first.
- A thread that crosses a join and is over the limit gets a line after the others of its end or row, as in
  `loose warp, end 1: 8 long on the face from row 8, across the join`. Its start is numbered in the whole
  pattern. It's listed even if the repeat has one like it, but a thread that never changes sides gets
  only its `never leaves` line.
- These threads count on the `loose threads:` line, and among those that merges leave. Once merges are
  accepted, they're the merged cloth's.

**With `--selvedge`,** the ends between the selvedges are the body, which needs at least one. Either
selvedge may have 0 ends, and even with `--selvedge 0` the weft stops at the grid's first and last ends.
Ends keep their numbers in the whole pattern, and the draft covers it all.
- The repeat has the fewest ends that rebuild the body, from its first end, and the fewest rows that
  rebuild every end, selvedges included.
- A shaft that holds a selvedge end is always kept, and others may be merged into it. If the selvedges
  alone need more shafts than the loom has, the report says `merges: none possible`, the draft is the
  exact one, and the exit code is 1, even with `--accept-merges`.
- Loose warp is listed for both selvedges and the body's first repeat.
- Weft is measured in each row of the repeat, straight from end 1 to the last end, and doesn't wrap
  round. Its line ends in `at the selvedge` if it passes a selvedge end, or else in `across the edge` if
  it passes ends of two or more repeats.
- A loose weft thread that lies wholly in the body is a copy if its row has another there of the same
  length, which starts just one repeat to its left. Copies aren't listed or counted.

**With `--by-repeat`,** the draft is shortened by the repeat on the `repeat:` line, even after merges
are accepted. Nothing else in the report changes.

    threading: 1 2 (3 4 5 6) x40 1 2
    lift 1: 0x0d
    lift 2: 0x1a
    lift 3: 0x31
    lift 4: 0x26
    lifts 1 to 4: 24 times

- Each count includes the repeat that's written. Ends that make fewer than two whole repeats get no
  brackets, and such rows get no `lifts` line.
- With `--cropped`, the ends and rows after the last whole repeat follow the count, and are written as
  they are without the option. Those rows keep their numbers.

The exit code is 0 if the draft fits the loom, even with loose threads, 1 if it needs more shafts, 2
for a bad pattern or option, and 3 if the output couldn't be written.

## How fast it is
On four cores, a towel of 8,192 ends by 2,048 rows takes 2 to 5 ms as a picture, and about 2 ms more
as text. Merges for 24 shafts add up to 6 ms, if nearly every column differs. It needs 5 to 7 MB.
16,384 by 16,384 takes 40 to 100 ms and up to about 80 MB, unless there are a great many loose threads
to list. A pipe is read on one core, so name a file if you can.

With `--selvedge`, the repeat's rows are searched at their full width. On the towel that adds up to
about 10 ms, if no row repeats and every row is full of loose threads, and on 16,384 by 16,384 up to
about 0.2 s.

Measuring a cropped grid's join adds up to about 4 ms on the towel.

Merges take longer for a larger loom, in proportion to its shafts and the pattern's size. For 2,688 shafts
that's up to about 1 s on the towel. On 16,384 by 16,384 it's 2 to 5 s, or up to about 10 s on a processor
without AVX-512.

`bench/load.py OLD NEW` times two builds on such towels, and checks that their reports agree.
`PROGRAM=shafts slow/merges.py` checks the time and the damage of merges on large looms.

## How sure it is
The numbers are those of the rules in NOTES.md. The claims for 1 to 5 and 7 are on `plan.make`, those
on how the draft is written are in src/report.stet, and the lemmas are in src/proofs/.

Three limits apply to all the proofs:
- Rules 1 to 5 and 7 start from the pattern that was read. That it's the one in your file is rule 6,
  which is only partly proved.
- Rules 2 to 5 stop at the numbers that the report is given. Writing those into its lines is only tested.
- They're about runs that finish. That none panics or hangs is only tested.

**Proved,** for every pattern and all options
1. **The draft.** Unless merges are accepted, it weaves every crossing as it was drawn.
   - The `threading:` and `lift` lines that are made ready to print are the draft's, byte for byte.
   - With `--by-repeat`, just the whole repeats are counted, wherever there are two or more. Counting them
     out gives the full draft again.
2. **Merges.** Each moves as many ends and changes as many crossings as it says. Any choice of them changes
   the sum of their counts, and the accepted draft has all of them made. That they do little damage isn't
   proved.
3. **Shafts.** The number that's said to be needed is enough, and no threading could do with fewer.
   - Identical columns share a shaft. Unless merges are accepted, the draft has just the needed shafts.
   - The selvedges are said to need one shaft for each different column in them.
   - Merges are proposed just when the loom has too few shafts for the pattern, but enough for the
     selvedges.
   - The draft is said to fit the loom just when the loom had enough shafts, or merges were proposed and
     accepted.
4. **Loose threads.** In the repeat of what the draft weaves, and across a cropped grid's join, just the
   loose threads are found and counted. Those are the ones over the limit, and any that never changes
   sides, however high the limit.
   - Each is found once, at its true length and on its true side, even across the repeat's edge.
   - The ends of the first repeat and of any selvedges are searched, and so are the first repeat's rows.
     Every other end and row is woven like one of those.
   - With selvedges, the weft is measured straight across the full width, and is rightly said to be at the
     selvedge or across the edge. Only copies are left out. For each copy, a thread as long and on the same
     side is found, whole repeats to its left.
   - Where a cropped grid's join is measured, every loose thread that crosses it, in any end or row, is
     found at its true start, length and side, in a searched end or row that's woven alike.
   - The number of loose threads that proposed merges would leave is right.
5. **The repeat,** with any selvedges, rebuilds the pattern, and none with fewer ends or fewer rows does.
   - Without `--cropped`, that's among the repeats that divide the body's ends and the rows evenly.
   - After merges are accepted it rebuilds the merged cloth too, though a smaller one may also do so.
6. **Reading,** in part. A pipe or a small file is read in order. A file of over 64 KB, as a full towel is,
   is normally read on several cores, and less of that is proved.
   - A picture that's read in order is accepted just when it's a valid header and exactly its rows. The
     pattern then has its pixels.
   - Lines of text that are read in order are accepted just when they're one or more rows of one width, and
     then only blank lines. The pattern then has their cells.
   - On several cores, a band of 64 rows is used only if its rows are whole and undamaged where they're
     expected. It then has their cells, if the file didn't change meanwhile. Finding the rows and joining
     the bands are only tested.

**Checked on every run** that gets that far, which stops with a panic if it's false
- The search for merges kept as many shafts as the loom has, and sent every other to one of those. From
  that check, the rest of rule 3 is proved: there's a merge for each shaft that the loom lacks, so accepting
  them makes the draft fit.
- It kept every shaft that holds a selvedge end. From that check, rule 7 is proved: no merge moves a
  selvedge end, and the draft weaves each one as it was drawn, whether or not merges are accepted.
- The cores that read a file stored as many cells as the pattern has.

**Only tested,** mostly against plain versions that go a cell at a time
- The rest of rule 6: telling text from a picture, splitting text into lines, the byte-order mark,
  working out where a large file's rows are and what may follow them, putting the cores' bands in
  their places, and going back to read a file in order. Both readers are tried on damaged files, and
  the one on several cores with a failing disk and with the cores in different orders.
- That a file which is saved over between two reads is refused.
- The options, the exit codes, and the report's lines before `threading:`. Also that each loose thread
  that's found gets a line, and that standard output is given each line once and nothing else, since no
  claim sees the calls of `add` and `visit`. Whole reports are compared with a plain version's, and the
  built program's are woven at full width.
- That `--by-repeat` leaves those lines and the exit code as they are, which is the rest of rule 8.
- That the fast search for merges chooses just what the plain one does.
- That the merges do little damage. On small patterns, no swap of a dropped shaft for a kept one that
  holds no selvedge end would change fewer crossings, though that isn't always the least possible. With
  many hundreds of different columns not every swap is tried. The search then tries the columns that are
  damaged most, and may end by keeping the most central column of each family of nearly alike ends.
  On designs that have a shaft for each such family, and strays besides, the damage is at most twice that
  of keeping one end of each family, on a loom of any size. That's tested on up to 6,000 shafts.
- That the time for merges is in proportion to the shafts and the pattern's size. The search goes in
  rounds that each do a bounded share of work, and stops at the first that saves no more than 1%.
