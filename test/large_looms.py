#!/usr/bin/env python3
# Tries the damage and the time of merges on looms with thousands of shafts.
import os
import random

from looms import check_families, drawn_design, flecked, large_families, propose, save_picture


def jacquard(families, size):
    """Families of ends that are a crossing away from their first, and then as many strays."""
    rng = random.Random(1)
    bits = lambda: rng.getrandbits(2048)
    firsts = [int("01" * 1024, 2) ^ (bits() & bits()) for _ in range(families)]
    ends = firsts + [end ^ (1 << rng.randrange(2048)) for _ in range(size - 1) for end in firsts]
    return ends + [bits() for _ in range(families)]


assert check_families(jacquard(2688, 5), 2048, 2688) == 2578024
check_families(jacquard(4096, 3), 2048, 4096)

# With no strays, each family is found at its center.
check_families(*large_families(random.Random(1), 64, 250, 2), 64, times=1)

# slow/merges.py draws many more of these.
rng = random.Random(2)
for families, strays in [(24, 8), (150, 0), (1000, 10), (3500, 3500)]:
    check_families(*drawn_design(rng, families, strays), families)

# However the work is shared out, the merges are the same.
save_picture("flecked.pbm", flecked(2048, 40000), 40000)
reports = set()
for cores in ["1", "3", "8"]:
    os.environ["STET_CORES"] = cores
    reports.add(propose("flecked.pbm", 100))
del os.environ["STET_CORES"]
assert len(reports) == 1

# One kept shaft after another is the second choice of nearly all the others, so a search that lets
# every swap through takes minutes. slow/merges.py holds such designs to ten seconds.
save_picture("flecked.pbm", flecked(8192, 40000), 40000)
propose("flecked.pbm", 640)
