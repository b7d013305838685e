#!/usr/bin/env python3
"""Times builds on a batch of full-width towels, and checks that they print the same reports.

    bench/load.py OLD NEW

The builds take turns, so a busy machine slows them alike. Each time is a median, in milliseconds.
"""
import math
import os
import random
import statistics
import sys
import tempfile
import time

ENDS, ROWS = 8192, 2048
ROUNDS = 21
OPTIONS = [[], ["--shafts", "24"], ["--shafts", "24", "--accept-merges"]]


def diamond():
    """A twill on 28 shafts that turns back on itself every 32 ends and rows."""
    twill = "1110010011000101101000111010"
    point = [min(i, 64 - i) for i in range(64)]
    tile = [[twill[(x + y) % len(twill)] for x in point] for y in point]
    return [tile[y % 64] * (ENDS // 64) for y in range(ROWS)]


def strays():
    """The diamond with plain-weave selvedges and 300 stray cells."""
    rows = diamond()
    for y, row in enumerate(rows):
        for x in [*range(16), *range(ENDS - 16, ENDS)]:
            row[x] = "01"[(x + y) % 2]

    rng = random.Random(1)
    for _ in range(300):
        row, x = rng.choice(rows), rng.randrange(ENDS)
        row[x] = "0" if row[x] == "1" else "1"
    return rows


def satin():
    """A five-end satin that's warp-faced inside large curved shapes, and weft-faced outside."""

    def is_figure(x, y):
        across = math.sin(x / 310 + 1.7 * math.sin(y / 270))
        along = math.cos(y / 190 + 1.3 * math.sin(x / 437))
        return across + along + math.sin((x + 2 * y) / 523) / 2 > 0.2

    return [
        ["01"[((2 * x + y) % 5 == 0) != is_figure(x, y)] for x in range(ENDS)] for y in range(ROWS)
    ]


def save(design):
    """Writes a design as text and as a picture, and returns the two names."""
    rows = ["".join(row) for row in design()]
    text, picture = f"{design.__name__}.txt", f"{design.__name__}.pbm"
    with open(text, "w") as file:
        file.writelines(row.replace("0", ".").replace("1", "#") + "\n" for row in rows)
    with open(picture, "wb") as file:
        file.write(b"P4\n%d %d\n" % (ENDS, ROWS))
        file.writelines(int(row, 2).to_bytes(ENDS // 8, "big") for row in rows)
    return text, picture


def run(build, arguments):
    """Returns a run's milliseconds, and its exit status and report."""
    with tempfile.TemporaryFile(dir=".") as report:
        streams = [
            (os.POSIX_SPAWN_DUP2, report.fileno(), 1),
            (os.POSIX_SPAWN_OPEN, 2, os.devnull, os.O_WRONLY, 0),
        ]
        started = time.perf_counter()
        _, status = os.waitpid(os.posix_spawn(build, [build, *arguments], {}, file_actions=streams), 0)
        milliseconds = 1000 * (time.perf_counter() - started)
        report.seek(0)
        return milliseconds, (status, report.read())


def compare(builds, arguments):
    _, expected = run(builds[0], arguments)
    times = [[] for _ in builds]
    for _ in range(ROUNDS):
        for build, its_times in zip(builds, times):
            milliseconds, result = run(build, arguments)
            assert result == expected, f"{build} gives another report for {arguments}"
            its_times.append(milliseconds)
    return [statistics.median(its_times) for its_times in times]


def show(name, times):
    print(f"{name:42}", *(f"{milliseconds:7.1f}" for milliseconds in times))


builds = [os.path.abspath(build) for build in sys.argv[1:]] or sys.exit(__doc__)
with tempfile.TemporaryDirectory() as folder:
    os.chdir(folder)
    batch = []
    for name in [*save(diamond), *save(strays), *save(satin)]:
        for options in OPTIONS:
            batch.append(compare(builds, [name, *options]))
            show(" ".join([name, *options]), batch[-1])
    show("the batch", map(sum, zip(*batch)))
