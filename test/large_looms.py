#!/usr/bin/env python3
# Tries the damage and the time of merges on looms with thousands of shafts.
import random

from looms import check_families, drawn_design, flecks, propose, save_picture


def jacquard(families, size):
    """Families of ends that are a crossing away from their first, and then as many strays."""
    rng = random.Random(1)
    bits = lambda: rng.getrandbits(2048)
    firsts = [int("01" * 1024, 2) ^ (bits() & bits()) for _ in range(families)]
    ends = firsts + [end ^ (1 << rng.randrange(2048)) for _ in range(size - 1) for end in firsts]
    return ends + [bits() for _ in range(families)]


assert check_families(jacquard(2688, 5), 2048, 2688) == 2578024
check_families(jacquard(4096, 3), 2048, 4096)

# slow/family_designs.py draws many more of these.
rng = random.Random(2)
for families, strays in [(24, 8), (150, 0), (1000, 10), (3500, 3500)]:
    check_families(*drawn_design(rng, families, strays), families)


def flecked(width, height):
    """A plain weave with flecks in its border, and motifs that vary a little from end to end."""
    rng = random.Random(1)
    border, field = range(height // 8), range(height // 8, height)
    ends = [0] * 16
    while len(ends) < width:
        ends += [flecks(rng, 8, border)] * 4
        motif = flecks(rng, 13, field)
        ends += [motif ^ flecks(rng, 1, field) for _ in range(12)]
    plain = [int(pair * (height // 2), 2) for pair in ("01", "10")]
    return [end ^ plain[x % 2] for x, end in enumerate(ends)]


# One kept shaft after another is the second choice of nearly all the others.
for width, height, looms in [(16384, 16384, [1152, 1200, 2688]), (8192, 40000, [640])]:
    save_picture("flecked.pbm", flecked(width, height), height)
    for shafts in looms:
        propose("flecked.pbm", shafts)
