# Reviews
These are as they were written. Both bugs have been fixed since, gaps 4 to 6 are now flagged at the join, and
README.md covers gap 7.

## 2027-01-07, of b6449f2
I found one bug, which shows only on looms with thousands of shafts. I saw no wrong threading, lift word,
count, repeat or loose thread.

### Bug: on a jacquard-sized loom, merges do over three times the damage that they need to
**Input.** A design of 16,128 ends by 2,048 rows: 2,688 families of five ends that are a crossing away from
the family's first, and then 2,688 strays. The loom has a shaft for each family.

    $ cat > design.py <<'END'
    import random
    rng = random.Random(1)
    bits = lambda: rng.getrandbits(2048)
    firsts = [int("01" * 1024, 2) ^ (bits() & bits()) for _ in range(2688)]
    ends = firsts + [end ^ (1 << rng.randrange(2048)) for _ in range(4) for end in firsts]
    ends += [bits() for _ in range(2688)]
    for row in zip(*(format(end, "02048b") for end in ends)): print("".join(row))
    END
    $ python3 design.py > design.txt
    $ tmp/main design.txt --shafts 2688 | grep '^merges'

**The right answer** changes at most 5,156,048 crossings. SPEC.md asks for low-damage merges, and README.md
allows such a design "at most twice" the damage of keeping one end of each family. Keeping
the first 2,688 ends changes 2,578,024, by my own count and by the program's with `--selvedge 2688,0`.

**The program** proposes merges that change 8,945,576 crossings, which is 3.5 times as many, and makes them
with `--accept-merges`. The count is true, but nothing warns that far less would do.

Designs of the same kind came to 2.8 times on 3,072 shafts, and 2.15 on 4,096. On 8,192 ends the worst was
1.97, on 2,048 shafts. From 24 to 1,024 shafts, none was over 1.08.

### Known gaps that could hurt, for the owner to decide
README.md or NOTES.md allows each of these, and each exits with 0.
1. **A half-saved pattern can be woven.** I overwrote a 16 MB text in place, with one write, at about the
   time that the command started. In 35 of 150 tries the report was of neither version. That never
   happened when the save renamed a new file over it, or emptied the file first.
2. **A text that's cut off at the end of a row is woven.** A plain weave cut to three rows,
   `#.#.` `.#.#` `#.#.`, gets a repeat of 3 rows, so the loom would weave two like rows together at every
   join. Only the size on the report's first lines shows it.
3. **An accepted merge can leave a thread that's never woven in.** The twill `#..` `.#.` `..#` with
   `-s 2 --accept-merges` gets `lift 3: 0x0`. The report flags the row, but a script that goes by the exit
   code won't see that. Damage is counted only in crossings, so the search doesn't try to avoid it.
4. **`--cropped` can hide a loose thread if the grid wasn't cropped.** `####.#.####` over `....#.#....` has
   two wefts that are 8 long across the edge. With `--cropped`, its like sides are taken for a repeat of
   7 ends, and nothing is flagged, though the threading still has all 11.

### What I tried
- **Whole reports:** 20,000 generated patterns, with all the options mixed, matched a model that I wrote
  from README.md and NOTES.md. It took only the choice of merges from the program. They were text and
  pictures, in files and pipes, with sizes and limits on both sides of 64 and 128.
- **Reading:** 3,000 files, most of them over 64 KB and damaged, gave the same answer by name and by pipe,
  and just the invalid ones were refused. I also tried links, odd names, closed streams, a part-read
  standard input, a byte-order mark split between writes, huge numbers in headers and options, and the
  program piped into itself.
- **Merges:** on 3,674 small patterns no single swap would have helped, and 28 missed the least possible
  damage, at worst by 3 crossings against 2. A large design got the same report on one, two and four cores.
- **Size:** 16,384 by 16,384, 4,096 by 40,000 and 70 million by 2, with no panic. The slowest run that I timed
  took 8 s, for 200,000 ends on 2,688 shafts.
- **Not counted as bugs:** a PBM with a comment straight after its height is refused. A line has no
  longest length, so `/dev/zero` is read until memory runs out.

## 2027-01-07, of dd89487
I looked where the review above didn't, and found one more bug, which is of time alone. The code is the same,
so that review's bug is still open too.

### Bug: proposing merges for a large flecked design takes minutes, where a second would do
**Input.** A plain weave with flecks in its border, and small motifs in its field that vary a little from end
to end. It has no loose threads.

    $ cat > flecks.py <<'END'
    import random, sys
    ENDS, ROWS = map(int, sys.argv[1:])
    rng = random.Random(1)
    flecks = lambda count, rows: sum(1 << row for row in rng.sample(rows, count))
    border, field = range(ROWS // 8), range(ROWS // 8, ROWS)
    ends = [0] * 16
    while len(ends) < ENDS:
        ends += [flecks(8, border)] * 4
        motif = flecks(13, field)
        ends += [motif ^ flecks(1, field) for _ in range(12)]
    plain = [int(pair * (ROWS // 2), 2) for pair in ("01", "10")]
    cells = "".join(format(end ^ plain[x % 2], f"0{ROWS}b") for x, end in enumerate(ends))
    for row in range(ROWS): print(cells[row::ROWS])
    END
    $ python3 flecks.py 16384 16384 > flecks.txt
    $ time tmp/main flecks.txt --shafts 2688 | grep '^merges'

**The right answer** comes in a few seconds. SPEC.md asks for full-width patterns "instantly", and README.md
says that merges take time "in proportion to its shafts and the pattern's size". Sixteen other designs of this
size took 0.8 to 2.2 s on this loom.

**The program** had printed nothing after 9½ minutes, with one core busy, and I stopped it. The time isn't in
proportion to either the shafts or the size:

| Ends by rows | Shafts | Time |
|-|-|-|
| 16,384 by 16,384 | 1,152 | 0.8 s |
| | 1,200 | 26 s |
| | 1,536 | 92 s |
| | 2,688 | over 570 s |
| 8,192 by 32,000 | 640 | 0.8 s |
| 8,192 by 40,000 | 640 | 226 s |

I built this design to be hard, after reading the code. Three variants of it took from 5 s to over 100 s. On a
towel of 8,192 by 2,048, no design took over 0.5 s. On 24 shafts, none that I tried took over 0.6 s.

### More known gaps that could hurt, for the owner to decide
Each exits with 0, and the numbers go on from those above.

5. **`--cropped` can hide a loose thread even in a grid that was cropped,** since it can't be given for the
   width alone. Take 5 ends of `#.#.#` four times, then `.#.#.` `#.#.#` `.#.#.`, and `#.#.#` four times more.
   Its like hems are taken for a repeat of 7 rows, and nothing is flagged. The draft has all 11 rows, and where
   they go round, every end is loose for 8.
6. **A cropped draft's leftover rows can make a loose thread,** which bears on the open question in NOTES.md.
   The twill `##..` `.##.` `..##` `#..#`, twice and one row more, with `--cropped --by-repeat --max-float 2`,
   gets `lift 9` after the count, and nothing is flagged. Going round all nine lifts leaves threads 3 long.
7. **Some damage that README.md doesn't name is woven too.** A text that has lost a whole row from its middle
   is woven. So is a picture whose header has `12` for a width of `16`, and its last four ends are dropped.

### What I tried
- **Merges on designs like a mill's:** dots, speckles, lozenges and curves, on plain, satin and blank grounds,
  on the towel for 24 to 5,376 shafts, and on 16,384 by 16,384 for up to 2,688. Only the flecked ones were slow.
- **The limits inside the search:** 94 patterns, at and around 32,767 and 65,535 rows, 65,535 ends on a shaft and
  4,095 shafts, or with different columns that were made to have one hash. I wove each accepted draft myself.
  Every total was true, and every end was on its nearest kept shaft.
- **Streams:** non-blocking pipes, a socket, a terminal, and being stopped and continued all gave the right
  report. A reset socket or a terminal that hung up gave exit code 2, and a full disk or a limit on file size
  gave 3. A signal never gave 0.
- **Machines:** sixteen runs at once agreed. So did two large reports with and without AVX-512.
- **Options:** about 35 odd or repeated forms, and file names in Urdu and Latin-1.
- **Not counted as bugs:** if an option is given twice, the last one wins. `--help` on a full disk exits with 101.
