#!/usr/bin/env python3
# Tries the damage and the time of merges on looms with thousands of shafts.
import random

from looms import check_families, drawn_design, flecked, large_families, propose, save_design

# Without --thorough, `stet test` gives scripts a build that's about eight times slower.
MAX_SECONDS = 60


def jacquard(families, size):
    """Families of ends that are a crossing away from their first, and then as many strays."""
    rng = random.Random(1)
    bits = lambda: rng.getrandbits(2048)
    firsts = [int("01" * 1024, 2) ^ (bits() & bits()) for _ in range(families)]
    ends = firsts + [end ^ (1 << rng.randrange(2048)) for _ in range(size - 1) for end in firsts]
    return ends + [bits() for _ in range(families)]


def check_jacquards():
    assert check_families(jacquard(2688, 5), 2048, 2688, max_seconds=MAX_SECONDS) == 2578024
    check_families(jacquard(4096, 3), 2048, 4096, max_seconds=MAX_SECONDS)


def check_centers():
    """With no strays, each family is found at its center."""
    ends, height = large_families(random.Random(1), 64, 250, 2)
    check_families(ends, height, 64, max_seconds=MAX_SECONDS, times=1)


def check_drawn_designs():
    """slow/merges.py draws many more of these."""
    rng = random.Random(2)
    for families, strays in [(24, 8), (150, 0), (1000, 10), (3500, 3500)]:
        check_families(*drawn_design(rng, families, strays), families, max_seconds=MAX_SECONDS)


def check_any_number_of_cores():
    """However the work is shared out, the merges are the same."""
    save_design("flecked.pbm", flecked(2048, 40000), 40000)
    reports = {propose("flecked.pbm", 100, max_seconds=MAX_SECONDS, cores=cores) for cores in [1, 3, 8]}
    assert len(reports) == 1


def check_flecked_time():
    """One kept shaft after another is the second choice of nearly all the others.

    So a search that lets every swap through takes minutes. slow/merges.py allows ten seconds.
    """
    save_design("flecked.pbm", flecked(8192, 40000), 40000)
    propose("flecked.pbm", 640, max_seconds=MAX_SECONDS)


check_jacquards()
check_centers()
check_drawn_designs()
check_any_number_of_cores()
check_flecked_time()
