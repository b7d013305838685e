# Helps the scripts that try the merges which the built program, $PROGRAM, proposes for large looms.
import os
import random
import re
import subprocess

# Without --thorough, `stet test` gives scripts a build that's about eight times slower.
MAX_SECONDS = 60


def save_picture(name, ends, height):
    """Each end is a number whose highest bit is the first row."""
    padded = ends + [0] * (-len(ends) % 8)
    with open(name, "wb") as file:
        file.write(b"P4 %d %d\n" % (len(ends), height))
        for stop in range(height, 0, -512):
            rows = min(stop, 512)
            cells = "".join(f"{end >> stop - rows & (1 << rows) - 1:0{rows}b}" for end in padded)
            for y in range(rows):
                file.write(int(cells[y::rows], 2).to_bytes(len(padded) // 8, "big"))


def propose(name, shafts, *options):
    arguments = [os.environ["PROGRAM"], name, "--shafts", str(shafts), "--max-float", "99", *options]
    result = subprocess.run(arguments, capture_output=True, text=True, timeout=MAX_SECONDS)
    assert result.returncode == 1, (arguments, result.returncode, result.stderr)
    return result.stdout


def damage(report):
    return int(re.search(r"^merges: \d+ proposed, changing (\d+) ", report, re.M)[1])


def flecks(rng, count, rows):
    return sum(1 << row for row in rng.sample(rows, count))


def check_families(ends, height, families, times=2):
    """The first ends are one of each family, and a selvedge of those shows what keeping them costs."""
    save_picture("design.pbm", ends, height)
    enough = damage(propose("design.pbm", families, "--selvedge", f"{families},0"))
    save_picture("shuffled.pbm", random.Random(1).sample(ends, len(ends)), height)
    for name in ["design.pbm", "shuffled.pbm"]:
        changed = damage(propose(name, families))
        assert changed <= times * enough, (name, len(ends), families, changed, enough)
    return enough


def drawn_design(rng, families, strays):
    """Returns the ends and the height of any design that README.md makes its promise for."""
    height = rng.choice([400, 512, 1000])
    rows, bits = range(height), lambda: rng.getrandbits(height)

    # The strays are further out than the families, so the first choice favors them.
    first, stray = rng.choice([
        (lambda: bits() & bits(), bits),
        (lambda: flecks(rng, 40, rows), lambda: flecks(rng, 50, rows)),
    ])
    firsts = [first() for _ in range(families)]

    # It also favors any end of a family that has more slips than the rest.
    largest, slips = 1 + min(15000 // families, 100), rng.choice([[1], [1, 2, 3], [2] * 50 + [4]])
    smallest = rng.choice([2, largest, largest])
    others = [
        end ^ flecks(rng, rng.choice(slips), rows)
        for end in firsts
        for _ in range(rng.randint(smallest, largest) - 1)
    ]
    return firsts + others + [stray() for _ in range(strays)], height


def flecked(width, height):
    """A plain weave with flecks in its border, and motifs that vary a little from end to end."""
    rng = random.Random(1)
    border, field = range(height // 8), range(height // 8, height)
    ends = [0] * 16
    while len(ends) < width:
        ends += [flecks(rng, 8, border)] * 4
        motif = flecks(rng, 13, field)
        ends += [motif ^ flecks(rng, 1, field) for _ in range(12)]
    plain = [int(pair * (height // 2), 2) for pair in ("01", "10")]
    return [end ^ plain[x % 2] for x, end in enumerate(ends)]


def large_families(rng, families, size, slips):
    """Keeping any end but a family's first does nearly twice the damage, and its second does more."""
    firsts = [flecks(rng, 300, range(4096)) for _ in range(families)]
    counts = [slips + 1] + [slips] * (size - 2)
    return firsts + [end ^ flecks(rng, count, range(4096)) for end in firsts for count in counts], 4096
