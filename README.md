# shafts

`shafts` is a command that works out how to set up a loom for a weaving pattern, such as a towel's.

Cloth is made of two sets of threads. The **warp** runs lengthwise, and each of its threads is an **end**.
The **weft** goes across it, one **row** at a time. A **pattern** is a grid that shows which of the two
lies on top at each crossing, as seen from the cloth's **face**. Its other side is the **back**.

A loom can't raise each end alone. Every end is threaded on a **shaft**, which is a frame that raises all
of its ends together, so only ends that are woven alike can share one. A **draft** is the loom's
instructions: which shaft holds each end, and which shafts each row raises.

The command turns a pattern into a draft. It also finds the pattern's smallest repeat, flags threads that
lie loose for too long, and proposes ways to merge shafts if the loom has too few.

## A first towel
This small towel is a twill between two **selvedges**, which are the ends at its left and right that bind
the weft. Each selvedge here has two ends. A `#` is warp on top, and a `.` is weft on top.

    $ stet build -o shafts
    $ cat > towel.txt <<'END'
    #.##..##..##..#.
    .#.##..##..##..#
    #...##..##..###.
    .##..##..##..#.#
    #.##..##..##..#.
    .#.##..##..##..#
    #...##..##..###.
    .##..##..##..#.#
    END
    $ ./shafts towel.txt --selvedge 2
    pattern: 16 ends, 8 rows
    selvedges: 2 ends on the left, 2 ends on the right
    repeat: 4 ends, 4 rows
    shafts: 6 needed
    loose threads: 0 longer than 7 in each repeat and the selvedges
    threading: 1 2 3 4 5 6 3 4 5 6 3 4 5 6 1 2
    lift 1: 0x0d
    lift 2: 0x1a
    lift 3: 0x31
    lift 4: 0x26
    lift 5: 0x0d
    lift 6: 0x1a
    lift 7: 0x31
    lift 8: 0x26

- The **repeat** is the smallest block that rebuilds the pattern between the selvedges, when it's laid
  again and again across and down.
- A **loose thread** passes too many others without changing sides, so it could snag. It's measured
  `across the edge` from one repeat into the next, as well as within one. This towel has none.
- The **threading** gives the shaft of each end, from the left.
- Each row has a **lift word**, which says which shafts it raises. Row 1 is the top of the pattern. The
  word is hexadecimal, and shaft 1 is its lowest bit, so `0x0d` raises shafts 1, 3 and 4.

Now suppose that the loom has only five shafts, and that no thread should pass more than two others. The
last option below writes the draft's repeat only once.

    $ ./shafts towel.txt --selvedge 2 --shafts 5 --max-float 2 --by-repeat
    pattern: 16 ends, 8 rows
    selvedges: 2 ends on the left, 2 ends on the right
    repeat: 4 ends, 4 rows
    shafts: 6 needed, and the loom has 5
    merges: 1 proposed, changing 12 crossings and leaving 5 loose threads in each repeat and the selvedges
    merge shaft 6 into shaft 1: moves 3 ends, changes 12 crossings
    loose threads: 2 longer than 2 in each repeat and the selvedges
    loose weft, row 3: 3 long on the face from end 2, at the selvedge
    loose weft, row 3: 3 long on the back from end 13, at the selvedge
    threading: 1 2 (3 4 5 6) x3 1 2
    lift 1: 0x0d
    lift 2: 0x1a
    lift 3: 0x31
    lift 4: 0x26
    lifts 1 to 4: 2 times
    shafts: the loom has too few shafts; --accept-merges makes the draft fit

A **merge** moves all of one shaft's ends to a shaft that's kept, so every end is still woven like one that
you drew. Its count of changed crossings is for the whole pattern, and doesn't depend on the other merges.
Until you accept the merges, the draft is the exact one. After that, the loose threads are the merged
cloth's, but the repeat is still the pattern's, though the merged cloth may have a smaller one.

## Options
| Argument | Meaning |
|-|-|
| `PATTERN` | The pattern's file. With none, or `-`, it's read from standard input |
| `-s N`, `--shafts N` | How many shafts the loom has. Without this, it has as many as are needed |
| `--accept-merges` | Make all the proposed merges, so that the draft fits the loom |
| `--max-float N` | Flag a thread that passes more than N others. The default is 7 |
| `--cropped` | The grid may stop partway through a repeat. Otherwise the repeat divides it evenly |
| `--selvedge L,R` | The grid is a towel's full width, and its first L and last R ends are selvedges. `N` means `N,N` |
| `--by-repeat` | Write the draft's repeat once, and then how many times it comes |

The exit code is 0 if the draft fits the loom, even with loose threads. It's 1 if the draft needs more
shafts, 2 for a bad pattern or option, and 3 if the output couldn't be written.

### Pattern files
A pattern is text with a line for each row, in which `#`, `X`, `x` or `1` is warp on top, and `.`,
`-` or `0` is weft on top. It can also be a raw PBM picture (P4), in which black is warp on top.

A damaged file is refused, within two limits:
- Neither format has a checksum, so any damage that leaves a valid pattern goes unnoticed, and that
  pattern is woven. For example, a cell may have become another, a text may have lost whole rows or been
  cut off inside its first, or a picture's header may say 12 for a width of 16, which drops its last four
  ends. The report's first line gives the size that was read.
- A file isn't refused for being open for writing, but only if its size or time changes while it's read.
  It isn't then read again. That test misses a save that has paused, a long write that had already begun,
  and a change within one tick of the disk's clock, so a half-saved pattern can still be woven.

### Cropped grids
With `--cropped`, the grid may stop partway through a repeat. The loom still goes round the whole grid, so
threads are also measured across its **join**, where it starts again.
- If the rows aren't a whole number of repeats, warp is measured where the last row meets the first.
  That's for the first repeat's ends, and any selvedges'.
- If the ends aren't a whole number of repeats, and there's no `--selvedge`, the weft of the first
  repeat's rows is measured where the last end meets the first.
- A thread that crosses a join and is over the limit gets a line after the others of its end or row, as in
  `loose warp, end 1: 8 long on the face from row 8, across the join`. Its start is numbered in the whole
  pattern. It's listed even if the repeat has one like it, but a thread that never changes sides gets
  only its `never leaves` line.
- These threads count on the `loose threads:` line, and among those that merges leave. Once merges are
  accepted, they're the merged cloth's.

### Selvedges
With `--selvedge`, the ends between the selvedges are the **body**, which needs at least one. Either
selvedge may have 0 ends, and even with `--selvedge 0` the weft stops at the grid's first and last ends.
Ends keep their numbers in the whole pattern, and the draft covers it all.
- The repeat has the fewest ends that rebuild the body, from its first end, and the fewest rows that
  rebuild every end, selvedges included.
- A shaft that holds a selvedge end is always kept, and others may be merged into it. If the selvedges
  alone need more shafts than the loom has, the report says `merges: none possible`, the draft is the
  exact one, and the exit code is 1, even with `--accept-merges`.
- Loose warp is listed for both selvedges and the body's first repeat.
- Weft is measured in each row of the repeat, straight from end 1 to the last end, and doesn't wrap
  round. Its line ends in `at the selvedge` if it passes a selvedge end, or else in `across the edge` if
  it passes ends of two or more repeats.
- A loose weft thread that lies wholly in the body is a copy if its row has another there of the same
  length, which starts just one repeat to its left. Copies aren't listed or counted.

### Writing the draft by its repeat
With `--by-repeat`, the draft is shortened by the repeat on the `repeat:` line, even after merges
are accepted. Nothing else in the report changes. In the example above, `(3 4 5 6) x3` and
`lifts 1 to 4: 2 times` are the counts.
- Each count includes the repeat that's written. Ends that make fewer than two whole repeats get no
  brackets, and such rows get no `lifts` line.
- With `--cropped`, the ends and rows after the last whole repeat follow the count, and are written as
  they are without the option. Those rows keep their numbers.

## How fast it is
On four cores, a towel of 8,192 ends by 2,048 rows takes 2 to 5 ms as a picture, and about 2 ms more
as text. Merges for 24 shafts add up to 6 ms, if nearly every column differs. It needs 5 to 7 MB.
16,384 by 16,384 takes 40 to 100 ms and up to about 80 MB, unless there are a great many loose threads
to list. A pipe is read on one core, so name a file if you can.

With `--selvedge`, the repeat's rows are searched at their full width. On the towel that adds up to
about 10 ms, if no row repeats and every row is full of loose threads, and on 16,384 by 16,384 up to
about 0.2 s.

Measuring a cropped grid's join adds up to about 4 ms on the towel.

Merges take longer for a larger loom, in proportion to its shafts and the pattern's size. For 2,688 shafts
that's up to about 1 s on the towel. On 16,384 by 16,384 it's 2 to 10 s, depending on the design and the
machine, and flecked designs are the slowest. A processor without AVX-512 can take two or three times as long.

`bench/load.py OLD NEW` times two builds on such towels, and checks that their reports agree.
`PROGRAM=shafts slow/merges.py` checks the time and the damage of merges on large looms.

## What is proved, and what is only tested
The compiler proves some of the program's promises for every pattern and all options. Others are checked
each time that it runs, and the rest are only tested. The main claims are on `make` in src/plan.stet, those
on how the draft is written are in src/report.stet, and the lemmas are in src/proofs/.

The proofs have three limits.
- The proofs about the draft, merges, shafts, loose threads, the repeat and selvedges start from the pattern
  that was read. That it's the one in your file is only partly proved, as "Reading" says below.
- Those about merges, shafts, loose threads and the repeat stop at the numbers that the report is given.
  Writing those numbers into its lines is only tested.
- They're all about runs that finish. That no run panics or hangs is only tested.

### Proved
**The draft.** Unless merges are accepted, it weaves every crossing as it was drawn.
- The `threading:` and `lift` lines that are made ready to print are the draft's, byte for byte.
- With `--by-repeat`, just the whole repeats are counted, wherever there are two or more. Counting them
  out gives the full draft again.

**Merges.** Each moves as many ends and changes as many crossings as it says. Any choice of them changes
the sum of their counts, and the accepted draft has all of them made. That they do little damage isn't
proved.

**Shafts.** The number that's said to be needed is enough, and no threading could do with fewer.
- Identical columns share a shaft. Unless merges are accepted, the draft has just the needed shafts.
- The selvedges are said to need one shaft for each different column in them.
- Merges are proposed just when the loom has too few shafts for the pattern, but enough for the
  selvedges.
- The draft is said to fit the loom just when the loom had enough shafts, or merges were proposed and
  accepted.

**Loose threads.** In the repeat of what the draft weaves, and across a cropped grid's join, just the
loose threads are found and counted. Those are the ones over the limit, and any that never changes
sides, however high the limit.
- Each is found once, at its true length and on its true side, even across the repeat's edge.
- The ends of the first repeat and of any selvedges are searched, and so are the first repeat's rows.
  Every other end and row is woven like one of those.
- With selvedges, the weft is measured straight across the full width, and is rightly said to be at the
  selvedge or across the edge. Only copies are left out. For each copy, a thread as long and on the same
  side is found, whole repeats to its left.
- Where a cropped grid's join is measured, every loose thread that crosses it, in any end or row, is
  found at its true start, length and side, in a searched end or row that's woven alike.
- The number of loose threads that proposed merges would leave is right.

**The repeat.** With any selvedges, it rebuilds the pattern, and none with fewer ends or fewer rows does.
- Without `--cropped`, that's among the repeats that divide the body's ends and the rows evenly.
- After merges are accepted it rebuilds the merged cloth too, though a smaller one may also do so.

**Reading.** This is only partly proved. A pipe or a small file is read in order. A file of over 64 KB, as a
full towel is, is normally read on several cores, and less of that is proved.
- A picture that's read in order is accepted just when it's a valid header and exactly its rows. The
  pattern then has its pixels.
- Lines of text that are read in order are accepted just when they're one or more rows of one width, and
  then only blank lines. The pattern then has their cells.
- On several cores, a band of 64 rows is used only if its rows are whole and undamaged where they're
  expected. It then has their cells, if the file didn't change meanwhile. Finding the rows and putting
  the bands together are only tested.

### Checked on every run
Each run that gets far enough checks these, and stops with a panic if one is false.
- The search for merges kept as many shafts as the loom has, and sent every other to one of those. From
  that check, it's proved that there's a merge for each shaft that the loom lacks, so accepting them makes
  the draft fit.
- The search kept every shaft that holds a selvedge end. From that check, it's proved that no merge moves a
  selvedge end, and that the draft weaves each one as it was drawn, whether or not merges are accepted.
- The cores that read a file stored as many cells as the pattern has.

### Only tested
Most of these tests compare the program with plain versions that go a cell at a time.
- The rest of reading is only tested. That's telling text from a picture, splitting text into lines, the
  byte-order mark, working out where a large file's rows are and what may follow them, putting the cores'
  bands in their places, and going back to read a file in order. Both readers are tried on damaged files,
  and the one on several cores with a failing disk and with the cores in different orders.
- A file that's saved over between two reads is refused.
- The options, the exit codes and the report's lines before `threading:` are as this page says. Each loose
  thread that's found gets a line, and standard output is given each line once and nothing else. No claim
  sees the last step of handing a thread or a line on. Whole reports are compared with a plain version's,
  and the built program's are woven at full width.
- `--by-repeat` leaves the lines before `threading:` and the exit code as they are.
- The fast search for merges chooses just what the plain one does.
- The merges do little damage. On small patterns, no swap of a dropped shaft for a kept one that
  holds no selvedge end would change fewer crossings, though that isn't always the least possible. With
  many hundreds of different columns not every swap is tried. The search then tries the columns that are
  damaged most, and may end by keeping the most central column of each family of nearly alike ends.
  On designs that have a shaft for each such family, and strays besides, the damage is at most twice that
  of keeping one end of each family, on a loom of any size. That's tested on up to 6,000 shafts.
- The time for merges is in proportion to the shafts and the pattern's size. The search goes in
  rounds that each do a bounded share of work, and stops at the first that saves no more than 1%.
