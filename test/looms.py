# Draws designs for large looms, and checks the merges that the built program proposes for them.
import random
import re

from program import run, save_picture


def rows_of(ends, height):
    """Each end is a number whose highest bit is the first row."""
    rows = []
    for stop in range(height, 0, -512):
        count = min(stop, 512)
        cells = "".join(f"{end >> stop - count & (1 << count) - 1:0{count}b}" for end in ends)
        rows += [int(cells[y::count], 2) for y in range(count)]
    return rows


def save_design(name, ends, height):
    save_picture(name, len(ends), rows_of(ends, height))


def propose(name, shafts, *options, max_seconds, cores=None):
    arguments = [name, "--shafts", shafts, "--max-float", 99, *options]
    return run(*arguments, exit_code=1, max_seconds=max_seconds, cores=cores).stdout


def damage(report):
    return int(re.search(r"^merges: \d+ proposed, changing (\d+) ", report, re.M)[1])


def flecks(rng, count, rows):
    return sum(1 << row for row in rng.sample(rows, count))


def check_families(ends, height, families, *, max_seconds, times=2):
    """The first ends are one of each family, and a selvedge of those shows what keeping them costs."""
    save_design("design.pbm", ends, height)
    selvedge = ["--selvedge", f"{families},0"]
    enough = damage(propose("design.pbm", families, *selvedge, max_seconds=max_seconds))
    save_design("shuffled.pbm", random.Random(1).sample(ends, len(ends)), height)
    for name in ["design.pbm", "shuffled.pbm"]:
        changed = damage(propose(name, families, max_seconds=max_seconds))
        assert changed <= times * enough, (name, len(ends), families, changed, enough)
    return enough


def drawn_design(rng, families, strays):
    """Returns the ends and the height of any design that README.md makes its promise for."""
    height = rng.choice([400, 512, 1000])
    rows, bits = range(height), lambda: rng.getrandbits(height)

    # The strays are further out than the families, so the first choice favors them.
    first, stray = rng.choice([
        (lambda: bits() & bits(), bits),
        (lambda: flecks(rng, 40, rows), lambda: flecks(rng, 50, rows)),
    ])
    firsts = [first() for _ in range(families)]

    # It also favors any end of a family that has more slips than the rest.
    largest, slips = 1 + min(15000 // families, 100), rng.choice([[1], [1, 2, 3], [2] * 50 + [4]])
    smallest = rng.choice([2, largest, largest])
    others = [
        end ^ flecks(rng, rng.choice(slips), rows)
        for end in firsts
        for _ in range(rng.randint(smallest, largest) - 1)
    ]
    return firsts + others + [stray() for _ in range(strays)], height


def flecked(width, height):
    """A plain weave with flecks in its border, and motifs that vary a little from end to end."""
    rng = random.Random(1)
    border, field = range(height // 8), range(height // 8, height)
    ends = [0] * 16
    while len(ends) < width:
        ends += [flecks(rng, 8, border)] * 4
        motif = flecks(rng, 13, field)
        ends += [motif ^ flecks(rng, 1, field) for _ in range(12)]
    plain = [int(pair * (height // 2), 2) for pair in ("01", "10")]
    return [end ^ plain[x % 2] for x, end in enumerate(ends)]


def large_families(rng, families, size, slips):
    """Keeping any end but a family's first does nearly twice the damage, and its second does more."""
    firsts = [flecks(rng, 300, range(4096)) for _ in range(families)]
    counts = [slips + 1] + [slips] * (size - 2)
    return firsts + [end ^ flecks(rng, count, range(4096)) for end in firsts for count in counts], 4096
