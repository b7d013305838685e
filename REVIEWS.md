# Reviews

## 2027-01-07, of b6449f2
I found one bug, which shows only on looms with thousands of shafts. I saw no wrong threading, lift word,
count, repeat or loose thread.

### Bug: on a jacquard-sized loom, merges do over three times the damage that they need to
**Input.** A design of 16,128 ends by 2,048 rows: 2,688 families of five ends that are a crossing away from
the family's first, and then 2,688 strays. The loom has a shaft for each family.

    $ cat > design.py <<'END'
    import random
    rng = random.Random(1)
    bits = lambda: rng.getrandbits(2048)
    firsts = [int("01" * 1024, 2) ^ (bits() & bits()) for _ in range(2688)]
    ends = firsts + [end ^ (1 << rng.randrange(2048)) for _ in range(4) for end in firsts]
    ends += [bits() for _ in range(2688)]
    for row in zip(*(format(end, "02048b") for end in ends)): print("".join(row))
    END
    $ python3 design.py > design.txt
    $ tmp/main design.txt --shafts 2688 | grep '^merges'

**The right answer** changes at most 5,156,048 crossings. SPEC.md asks for low-damage merges, and README.md
allows such a design "at most twice" the damage of keeping one end of each family. Keeping
the first 2,688 ends changes 2,578,024, by my own count and by the program's with `--selvedge 2688,0`.

**The program** proposes merges that change 8,945,576 crossings, which is 3.5 times as many, and makes them
with `--accept-merges`. The count is true, but nothing warns that far less would do.

Designs of the same kind came to 2.8 times on 3,072 shafts, and 2.15 on 4,096. On 8,192 ends the worst was
1.97, on 2,048 shafts. From 24 to 1,024 shafts, none was over 1.08.

### Known gaps that could hurt, for the owner to decide
README.md or NOTES.md allows each of these, and each exits with 0.
1. **A half-saved pattern can be woven.** I overwrote a 16 MB text in place, with one write, at about the
   time that the command started. In 35 of 150 tries the report was of neither version. That never
   happened when the save renamed a new file over it, or emptied the file first.
2. **A text that's cut off at the end of a row is woven.** A plain weave cut to three rows,
   `#.#.` `.#.#` `#.#.`, gets a repeat of 3 rows, so the loom would weave two like rows together at every
   join. Only the size on the report's first lines shows it.
3. **An accepted merge can leave a thread that's never woven in.** The twill `#..` `.#.` `..#` with
   `-s 2 --accept-merges` gets `lift 3: 0x0`. The report flags the row, but a script that goes by the exit
   code won't see that. Damage is counted only in crossings, so the search doesn't try to avoid it.
4. **`--cropped` can hide a loose thread if the grid wasn't cropped.** `####.#.####` over `....#.#....` has
   two wefts that are 8 long across the edge. With `--cropped`, its like sides are taken for a repeat of
   7 ends, and nothing is flagged, though the threading still has all 11.

### What I tried
- **Whole reports:** 20,000 generated patterns, with all the options mixed, matched a model that I wrote
  from README.md and NOTES.md. It took only the choice of merges from the program. They were text and
  pictures, in files and pipes, with sizes and limits on both sides of 64 and 128.
- **Reading:** 3,000 files, most of them over 64 KB and damaged, gave the same answer by name and by pipe,
  and just the invalid ones were refused. I also tried links, odd names, closed streams, a part-read
  standard input, a byte-order mark split between writes, huge numbers in headers and options, and the
  program piped into itself.
- **Merges:** on 3,674 small patterns no single swap would have helped, and 28 missed the least possible
  damage, at worst by 3 crossings against 2. A large design got the same report on one, two and four cores.
- **Size:** 16,384 by 16,384, 4,096 by 40,000 and 70 million by 2, with no panic. The slowest run that I timed
  took 8 s, for 200,000 ends on 2,688 shafts.
- **Not counted as bugs:** a PBM with a comment straight after its height is refused. A line has no
  longest length, so `/dev/zero` is read until memory runs out.
