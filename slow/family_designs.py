#!/usr/bin/env python3
"""Tries README.md's promise of low damage on drawn designs, which takes over a minute.

    PROGRAM=shafts slow/family_designs.py [SEED]
"""
import os
import random
import sys
import tempfile

sys.path.insert(0, os.path.join(os.path.dirname(os.path.abspath(__file__)), "..", "test"))
from looms import check_families, drawn_design

os.environ["PROGRAM"] = os.path.abspath(os.environ["PROGRAM"])
rng = random.Random(int(sys.argv[1]) if sys.argv[1:] else 1)
with tempfile.TemporaryDirectory() as folder:
    os.chdir(folder)
    for families in [24, 150, 1000, 3500, 6000]:
        for strays in [0, 10, families // 3, families]:
            check_families(*drawn_design(rng, families, strays), families)
