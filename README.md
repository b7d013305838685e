# shafts

Turns a weaving pattern into a threading, and a lift word for each row. It finds the smallest repeat,
flags long loose threads, and proposes merges if the loom has too few shafts.

## Running it
Build it with `stet build -o shafts`. Here is a plain weave with a slip in its first end (an end is a
lengthwise thread), on a loom with two shafts:

    $ printf '#.#.#.\n##.#.#\n#.#.#.\n.#.#.#\n' | ./shafts --shafts 2 --max-float 2
    pattern: 6 ends, 4 rows
    repeat: 6 ends, 4 rows
    shafts: 3 needed, and the loom has 2
    merges: 1 proposed, changing 1 crossing and leaving 0 loose threads in each repeat
    merge shaft 3 into shaft 2: moves 1 end, changes 1 crossing
    loose threads: 2 longer than 2 in each repeat
    loose warp, end 1: 3 long on the face from row 1
    loose weft, row 2: 3 long on the back from end 6, across the edge
    threading: 3 1 2 1 2 1
    lift 1: 0x6
    lift 2: 0x5
    lift 3: 0x6
    lift 4: 0x1
    shafts: the loom has too few shafts; --accept-merges makes the draft fit

| Argument | Meaning |
|-|-|
| `PATTERN` | The pattern's file. With none, or `-`, it's read from standard input |
| `-s N`, `--shafts N` | How many shafts the loom has. Without this, it has as many as are needed |
| `--accept-merges` | Make all the proposed merges, so that the draft fits the loom |
| `--max-float N` | Flag a thread that passes more than N others. The default is 7 |
| `--cropped` | The grid may stop partway through a repeat. Otherwise the repeat divides it evenly |

**A pattern** is text with a line for each row, in which `#`, `X`, `x` or `1` is warp on top, and `.`,
`-` or `0` is weft on top. It can also be a raw PBM picture (P4), in which black is warp on top.

**The threading** gives the shaft of each end, from the left. **A lift word** is hexadecimal, and
shaft 1 is its lowest bit. Row 1 is the top of the pattern.

**A merge** moves all of one shaft's ends to a shaft that's kept. Its count is for the whole pattern,
and doesn't depend on the other merges. Until you accept them, the draft is the exact one.

The exit code is 0 if the draft fits the loom, even with loose threads, 1 if it needs more shafts, 2
for a bad pattern or option, and 3 if the output couldn't be written.

## How fast it is
On four cores, a towel of 8,192 ends by 2,048 rows takes 2 to 5 ms as a picture, and about 2 ms more
as text. Merges for 24 shafts add up to 6 ms, if nearly every column differs. It needs 5 to 7 MB.
16,384 by 16,384 takes 40 to 100 ms and up to about 80 MB, unless there are a great many loose threads
to list. A pipe is read on one core, so name a file if you can.

`bench/load.py OLD NEW` times two builds on such towels, and checks that their reports agree.

## How sure it is
**Proved**
- When rows are compared to find the repeat, two are put in one group just when they're identical.
- Merges are proposed just when the loom has fewer shafts than were found to be needed. The draft
  fits the loom just when none were needed, or they were accepted.
- The period that's found for a sequence of ends or rows does repeat it. With `--cropped` it's the
  shortest that does, and otherwise it divides the sequence evenly. Making the repeat from the two
  periods is only tested, and so is stopping early when a sample of the ends doesn't repeat.

**Checked on every run,** by weaving the draft before it's printed
- Unless merges are accepted, the draft reproduces the pattern exactly.
- The merges together change exactly the total that's stated.

**Only tested,** mostly against plain versions that go a cell at a time
- The transpose and the weaving, which those checks rely on.
- That identical columns share a shaft, so that no more shafts are said to be needed than are. They're
  matched by a hash, and if weaving shows that it joined two different ones, they're compared whole.
- Reading patterns, in order or on several cores, refusing damaged ones, and printing. Tests weave
  the printed report, at full width too.
- Each single merge's count.
- Loose threads, within the repeat and across its edges.
- That no smaller repeat divides the pattern evenly.
- That the fast search for merges chooses just what the plain one does.
- That the merges do little damage. On small patterns, no swap of a kept shaft for a dropped one would
  change fewer crossings. That isn't always the least possible, and on a pattern with many hundreds of
  different columns, the search stops after a fixed amount of work.
