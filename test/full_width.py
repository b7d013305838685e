#!/usr/bin/env python3
# Runs full-width patterns through the built program, $PROGRAM, and weaves what it prints.
import random
import re

from program import run, save_picture

# A run takes well under a second. This leaves room for a busy machine, and still catches a search
# that compares every column with every other.
MAX_SECONDS = 10


def report_of(*arguments, **options):
    return run(*arguments, max_seconds=MAX_SECONDS, **options).stdout


def changed_crossings(report, rows, among=-1):
    """Weaves the report's draft, and compares it with rows whose first end is the highest bit.

    `among` has a bit for each end to compare.
    """
    threading = re.search(r"^threading: (.*)", report, re.M)[1].split()
    ends_on = {}
    for bit, shaft in enumerate(reversed(threading)):
        ends_on[int(shaft) - 1] = ends_on.get(int(shaft) - 1, 0) | 1 << bit

    lifts = [int(word, 16) for word in re.findall(r"^lift \d+: (.*)", report, re.M)]
    assert len(lifts) == len(rows)
    woven = (sum(ends for shaft, ends in ends_on.items() if lift >> shaft & 1) for lift in lifts)
    return sum(bin((row ^ woven_row) & among).count("1") for row, woven_row in zip(rows, woven))


def stated_changes(report):
    return sum(map(int, re.findall(r"^merge shaft .* changes (\d+) ", report, re.M)))


def check_merges(report, columns):
    """Each merge's line has to agree with the columns that the exact threading puts on its shafts."""
    on_shaft = {}
    for shaft, column in zip(re.search(r"^threading: (.*)", report, re.M)[1].split(), columns):
        on_shaft.setdefault(shaft, []).append(int(column, 2))

    merges = re.findall(r"^merge shaft (\d+) into shaft (\d+): moves (\d+) .* (\d+) ", report, re.M)
    for moved, kept, ends, changes in merges:
        assert int(ends) == len(on_shaft[moved])
        assert int(changes) == sum(bin(end ^ on_shaft[kept][0]).count("1") for end in on_shaft[moved])
    return len(merges)


def loose_lines(name, other, face, threads, limit):
    """The lines for threads of 0s and 1s, none of which stays on one side."""
    for number, cells in enumerate(threads, 1):
        size = len(cells)
        for found in re.finditer("0{%d,}|1{%d,}" % (limit + 1, limit + 1), cells * 3):
            start, length = found.start() - size, len(found[0])
            if 0 <= start < size:
                side = "face" if found[0][0] == face else "back"
                edge = ", across the edge" if start + length > size else ""
                yield f"{name} {number}: {length} long on the {side} from {other} {start + 1}{edge}"


def join_lines(name, other, face, threads, limit):
    """The lines for whole threads of a cropped grid, none of which stays on one side."""
    for number, cells in enumerate(threads, 1):
        start = len(cells.rstrip(cells[0]))
        length = 2 * len(cells) - start - len(cells.lstrip(cells[0]))
        if start < len(cells) and length > limit:
            side = "face" if cells[0] == face else "back"
            yield f"{name} {number}: {length} long on the {side} from {other} {start + 1}, across the join"


def towel_lines(weft, left, right, repeat, limit):
    """The weft's lines for a towel's rows of 0s and 1s, none of which stays on one side."""
    for number, cells in enumerate(weft, 1):
        runs = re.finditer("0{%d,}|1{%d,}" % (limit + 1, limit + 1), cells)
        spans = [found.span() for found in runs]
        in_body = {(start, stop) for start, stop in spans if left <= start and stop <= len(cells) - right}
        for start, stop in spans:
            if (start, stop) not in in_body:
                where = ", at the selvedge"
            elif (start - repeat, stop - repeat) in in_body:
                continue
            else:
                where = ", across the edge" if (start - left) // repeat < (stop - 1 - left) // repeat else ""
            side = "face" if cells[start] == "0" else "back"
            yield f"loose weft, row {number}: {stop - start} long on the {side} from end {start + 1}{where}"


def counted_out(report):
    """Turns a report that's written by its repeat into the whole one."""
    report = re.sub(r"\((.*)\) x(\d+)", lambda found: " ".join([found[1]] * int(found[2])), report)
    lines, words = [], []
    for line in report.splitlines():
        if found := re.fullmatch(r"lifts 1 to (\d+): (\d+) times", line):
            assert len(words) == int(found[1])
            words *= int(found[2])
        elif found := re.fullmatch(r"lift (\d+): (.*)", line):
            words.append(found[2])
            assert len(words) == int(found[1])
        else:
            lines.append(line)
    lines += [f"lift {row}: {word}" for row, word in enumerate(words, 1)]
    return "\n".join(lines) + "\n"


def twill(width, height):
    first_row = "1110010011011000" * (width // 16 + 1)
    return [int(first_row[y % 16 : y % 16 + width], 2) for y in range(height)]


random.seed(1)

# A towel's full width, as text.
rows = twill(8192, 2048)
with open("twill.txt", "w") as file:
    file.writelines(f"{row:08192b}\n" for row in rows)
report = report_of("twill.txt", "--shafts", "16")
assert "repeat: 16 ends, 16 rows\nshafts: 16 needed" in report
assert changed_crossings(report, rows) == 0

# Several cores read a file at once, and a pipe is read in order. They all have to agree.
noise = [random.getrandbits(4000) for _ in range(1000)]
text = "".join(f"{row:04000b}\r\n" for row in noise).encode()
with open("noise.txt", "wb") as file:
    file.write(text)
piped = report_of(input=text.decode())
assert changed_crossings(piped, noise) == 0
for cores in [1, 2, 8]:
    assert report_of("noise.txt", cores=cores) == piped

# Whichever core comes on a fault first, it's the file's first that's reported.
with open("noise.txt", "r+b") as file:
    for line in [1000, 513, 512]:
        file.seek((line - 1) * 4002 + 6)
        file.write(b"?")
        file.flush()
        refused = run("noise.txt", exit_code=2, max_seconds=MAX_SECONDS)
        assert refused.stdout == "" and f"line {line}, column 7: expected" in refused.stderr

# The twill with 300 slips of the pen, which are just what the merges should undo.
for end in random.sample(range(8192), 300):
    rows[random.randrange(2048)] ^= 1 << end
save_picture("slips.pbm", 8192, rows)
assert changed_crossings(report_of("slips.pbm", "--shafts", "16", exit_code=1), rows) == 0
report = report_of("slips.pbm", "--shafts", "16", "--accept-merges")
assert changed_crossings(report, rows) == stated_changes(report) == 300
assert changed_crossings(report, twill(8192, 2048)) == 0

# A ground on 32 shafts with a slip in every end, and a label of 100 ends that are like no other.
# It's enough to mend the slips and give up the label, so no part of the ground should be lost.
ground = [random.getrandbits(32).to_bytes(4, "big") * 256 for _ in range(8192)]
ground = [int.from_bytes(row, "big") for row in ground]
rows = [row ^ random.getrandbits(100) ^ 1 << y for y, row in enumerate(ground)]
save_picture("label.pbm", 8192, rows)
report = report_of("label.pbm", "--shafts", "32", "--accept-merges")
enough = sum(bin(row ^ plain).count("1") for row, plain in zip(rows, ground))
assert changed_crossings(report, rows) == stated_changes(report)
assert stated_changes(report) < 1.1 * enough, (stated_changes(report), enough)

# Every line about a merge or a loose thread, in a report whose bands each fill several pieces.
rows = [random.getrandbits(9000) for _ in range(200)]
save_picture("wide.pbm", 9000, rows)
report = report_of("wide.pbm", "--shafts", "24", exit_code=1)
weft = [f"{row:09000b}" for row in rows]
warp = ["".join(column) for column in zip(*weft)]
assert changed_crossings(report, rows) == 0
assert check_merges(report, warp) == 9000 - 24
loose = [
    *loose_lines("loose warp, end", "row", "1", warp, 7),
    *loose_lines("loose weft, row", "end", "0", weft, 7),
]
assert re.findall(r"^loose w.*", report, re.M) == loose
assert f"loose threads: {len(loose)} longer than 7 " in report

# A towel with plain selvedges, whose body is a design on 24 of its ends that's set 340 times.
design = [f"{random.getrandbits(24):024b}" for _ in range(200)]
weft = [edge + cells * 340 + edge for edge, cells in zip(["01" * 8, "10" * 8] * 100, design)]
rows = [int(cells, 2) for cells in weft] * 10
save_picture("towel.pbm", 8192, rows)
report = report_of("towel.pbm", "--selvedge", "16", "--max-float", "3")
assert "repeat: 24 ends, 200 rows\nshafts: 26 needed" in report
assert changed_crossings(report, rows) == 0
warp = ["".join(column) for column in zip(*weft)]
loose = [*loose_lines("loose warp, end", "row", "1", warp[:40], 3), *towel_lines(weft, 16, 16, 24, 3)]
assert re.findall(r"^loose w.*", report, re.M) == loose
assert f"loose threads: {len(loose)} longer than 3 in each repeat and the selvedges" in report

# The selvedges' shafts have the fewest ends, so they're the first to go unless they're named.
selvedges = int("1" * 16 + "0" * 8160 + "1" * 16, 2)
assert changed_crossings(report_of("towel.pbm", "--shafts", "24", "--accept-merges"), rows, selvedges) > 0
report = report_of("towel.pbm", "--selvedge", "16", "--shafts", "24", "--accept-merges")
assert changed_crossings(report, rows, selvedges) == 0
assert changed_crossings(report, rows) == stated_changes(report)

# By its repeat, that towel's draft is short, and it's the same draft once it's counted out.
short = report_of("towel.pbm", "--selvedge", "16", "--shafts", "24", "--accept-merges", "--by-repeat")
assert re.search(r"^threading:( \d+){16} \((\d+ ){23}\d+\) x340( \d+){16}$", short, re.M)
assert short.endswith("\nlifts 1 to 200: 10 times\n") and counted_out(short) == report

# A cropped repeat that's so large that it, and what's left over, each fill several pieces.
design = [f"{random.getrandbits(20000):020000b}" for _ in range(300)]
save_picture("cropped.pbm", 56000, [int((design[y % 300] * 3)[:56000], 2) for y in range(850)])
options = ["cropped.pbm", "--cropped", "--max-float", "30"]
short = report_of(*options, "--by-repeat")
assert ") x2 1 2 " in short and "\nlifts 1 to 300: 2 times\nlift 601: " in short
assert counted_out(short) == report_of(*options)

# The threads at its joins are measured over the whole grid.
weft = [(design[y % 300] * 3)[:56000] for y in range(850)]
warp = ["".join(column) for column in zip(*(cells[:20000] for cells in weft))]
loose = [
    *join_lines("loose warp, end", "row", "1", warp, 7),
    *join_lines("loose weft, row", "end", "0", weft[:300], 7),
]
assert loose[0].startswith("loose warp") and loose[-1].startswith("loose weft")
assert re.findall(r"^.*join$", report_of("cropped.pbm", "--cropped", "--by-repeat"), re.M) == loose

# Far larger than a loom, and with every column different.
rows = [random.getrandbits(16384) for _ in range(16384)]
save_picture("noise.pbm", 16384, rows)
report = report_of("noise.pbm", "--shafts", "24", "--accept-merges", "--max-float", "30")
assert "shafts: 16384 needed" in report and "merges: 16360 accepted" in report
assert changed_crossings(report, rows) == stated_changes(report)
report = report_of("noise.pbm", "--selvedge", "8", "--shafts", "24", "--accept-merges", "--max-float", "30")
assert changed_crossings(report, rows, int("1" * 8 + "0" * 16368 + "1" * 8, 2)) == 0
assert changed_crossings(report, rows) == stated_changes(report)
