#!/usr/bin/env python3
"""Tries README.md's promises of quick merges and low damage, which takes over a minute.

    PROGRAM=shafts slow/merges.py [SEED]

It needs what `stet build` makes, and four cores to itself.
"""
import os
import random
import sys
import tempfile

sys.path.insert(0, os.path.join(os.path.dirname(os.path.abspath(__file__)), "..", "test"))
from looms import check_families, drawn_design, flecked, large_families, propose, save_design

MAX_SECONDS = 10


def check_flecked_times():
    for width, height, shaft_counts in [(16384, 16384, [1152, 1200, 2688]), (8192, 40000, [640])]:
        save_design("flecked.pbm", flecked(width, height), height)
        for shafts in shaft_counts:
            propose("flecked.pbm", shafts, max_seconds=MAX_SECONDS)


def check_drawn_designs(rng):
    for families in [24, 150, 1000, 3500, 6000]:
        for strays in [0, 10, families // 3, families]:
            check_families(*drawn_design(rng, families, strays), families, max_seconds=MAX_SECONDS)


def check_large_families(rng):
    check_families(*large_families(random.Random(1), 300, 300, 5), 300, max_seconds=MAX_SECONDS)
    for families in [24, 32, 33, 64, 150, 500]:
        for slips in [2, rng.randint(3, 20)]:
            ends, height = large_families(rng, families, 30000 // families, slips)
            check_families(ends, height, families, max_seconds=MAX_SECONDS)


rng = random.Random(int(sys.argv[1]) if sys.argv[1:] else 1)
with tempfile.TemporaryDirectory() as folder:
    os.chdir(folder)
    check_flecked_times()
    check_drawn_designs(rng)
    check_large_families(rng)
