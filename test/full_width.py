#!/usr/bin/env python3
# Runs full-width patterns through the built program, $PROGRAM, and weaves what it prints.
import random
import re

from program import run, save_picture

# A run takes well under a second. This leaves room for a busy machine, and still catches a search
# that compares every column with every other.
MAX_SECONDS = 10


def report_of(*arguments, **options):
    return run(*arguments, max_seconds=MAX_SECONDS, **options).stdout


def changed_crossings(report, rows, among=-1):
    """Weaves the report's draft, and compares it with rows whose first end is the highest bit.

    `among` has a bit for each end to compare.
    """
    threading = re.search(r"^threading: (.*)", report, re.M)[1].split()
    ends_on = {}
    for bit, shaft in enumerate(reversed(threading)):
        ends_on[int(shaft) - 1] = ends_on.get(int(shaft) - 1, 0) | 1 << bit

    lifts = [int(word, 16) for word in re.findall(r"^lift \d+: (.*)", report, re.M)]
    assert len(lifts) == len(rows)
    woven = (sum(ends for shaft, ends in ends_on.items() if lift >> shaft & 1) for lift in lifts)
    return sum(bin((row ^ woven_row) & among).count("1") for row, woven_row in zip(rows, woven))


def stated_changes(report):
    return sum(map(int, re.findall(r"^merge shaft .* changes (\d+) ", report, re.M)))


def count_true_merges(report, columns):
    """Each merge's line has to agree with the columns that the exact threading puts on its shafts."""
    on_shaft = {}
    for shaft, column in zip(re.search(r"^threading: (.*)", report, re.M)[1].split(), columns):
        on_shaft.setdefault(shaft, []).append(int(column, 2))

    merges = re.findall(r"^merge shaft (\d+) into shaft (\d+): moves (\d+) .* (\d+) ", report, re.M)
    for moved, kept, ends, changes in merges:
        assert int(ends) == len(on_shaft[moved])
        assert int(changes) == sum(bin(end ^ on_shaft[kept][0]).count("1") for end in on_shaft[moved])
    return len(merges)


def loose_lines(name, other, face, threads, limit):
    """The lines for threads of 0s and 1s, none of which stays on one side."""
    for number, cells in enumerate(threads, 1):
        size = len(cells)
        for found in re.finditer("0{%d,}|1{%d,}" % (limit + 1, limit + 1), cells * 3):
            start, length = found.start() - size, len(found[0])
            if 0 <= start < size:
                side = "face" if found[0][0] == face else "back"
                edge = ", across the edge" if start + length > size else ""
                yield f"{name} {number}: {length} long on the {side} from {other} {start + 1}{edge}"


def join_lines(name, other, face, threads, limit):
    """The lines for whole threads of a cropped grid, none of which stays on one side."""
    for number, cells in enumerate(threads, 1):
        start = len(cells.rstrip(cells[0]))
        length = 2 * len(cells) - start - len(cells.lstrip(cells[0]))
        if start < len(cells) and length > limit:
            side = "face" if cells[0] == face else "back"
            yield f"{name} {number}: {length} long on the {side} from {other} {start + 1}, across the join"


def towel_lines(weft, left, right, repeat, limit):
    """The weft's lines for a towel's rows of 0s and 1s, none of which stays on one side."""
    for number, cells in enumerate(weft, 1):
        runs = re.finditer("0{%d,}|1{%d,}" % (limit + 1, limit + 1), cells)
        spans = [found.span() for found in runs]
        in_body = {(start, stop) for start, stop in spans if left <= start and stop <= len(cells) - right}
        for start, stop in spans:
            if (start, stop) not in in_body:
                where = ", at the selvedge"
            elif (start - repeat, stop - repeat) in in_body:
                continue
            else:
                where = ", across the edge" if (start - left) // repeat < (stop - 1 - left) // repeat else ""
            side = "face" if cells[start] == "0" else "back"
            yield f"loose weft, row {number}: {stop - start} long on the {side} from end {start + 1}{where}"


def counted_out(report):
    """Turns a report that's written by its repeat into the whole one."""
    report = re.sub(r"\((.*)\) x(\d+)", lambda found: " ".join([found[1]] * int(found[2])), report)
    lines, words = [], []
    for line in report.splitlines():
        if found := re.fullmatch(r"lifts 1 to (\d+): (\d+) times", line):
            assert len(words) == int(found[1])
            words *= int(found[2])
        elif found := re.fullmatch(r"lift (\d+): (.*)", line):
            words.append(found[2])
            assert len(words) == int(found[1])
        else:
            lines.append(line)
    lines += [f"lift {row}: {word}" for row, word in enumerate(words, 1)]
    return "\n".join(lines) + "\n"


def twill(width, height):
    first_row = "1110010011011000" * (width // 16 + 1)
    return [int(first_row[y % 16 : y % 16 + width], 2) for y in range(height)]


def warp_of(weft):
    return ["".join(column) for column in zip(*weft)]


def listed(report):
    return re.findall(r"^loose w.*", report, re.M)


def selvedge_bits(width, ends):
    return int("1" * ends + "0" * (width - 2 * ends) + "1" * ends, 2)


def save_noise_text(rng):
    """Saves noise.txt, with 4,000 ends and CR LF, and returns its rows and its text."""
    rows = [rng.getrandbits(4000) for _ in range(1000)]
    text = "".join(f"{row:04000b}\r\n" for row in rows)
    with open("noise.txt", "wb") as file:
        file.write(text.encode())
    return rows, text


def save_towel(rng):
    """Saves towel.pbm, and returns its repeat's rows as text and all its rows as numbers.

    It has plain selvedges of 16 ends, and its body is a design on 24 ends that's set 340 times.
    """
    design = [f"{rng.getrandbits(24):024b}" for _ in range(200)]
    weft = [edge + cells * 340 + edge for edge, cells in zip(["01" * 8, "10" * 8] * 100, design)]
    rows = [int(cells, 2) for cells in weft] * 10
    save_picture("towel.pbm", 8192, rows)
    return weft, rows


def save_cropped(rng):
    """Saves cropped.pbm, whose repeat is 20,000 ends by 300 rows, and returns its rows as text."""
    design = [f"{rng.getrandbits(20000):020000b}" for _ in range(300)]
    weft = [(design[y % 300] * 3)[:56000] for y in range(850)]
    save_picture("cropped.pbm", 56000, [int(cells, 2) for cells in weft])
    return weft


def check_twill_text():
    """A towel's full width, as text."""
    rows = twill(8192, 2048)
    with open("twill.txt", "w") as file:
        file.writelines(f"{row:08192b}\n" for row in rows)
    report = report_of("twill.txt", "--shafts", "16")
    assert "repeat: 16 ends, 16 rows\nshafts: 16 needed" in report
    assert changed_crossings(report, rows) == 0


def check_readers_agree(rng):
    """Several cores read a file at once, and a pipe is read in order. They all have to agree."""
    rows, text = save_noise_text(rng)
    piped = report_of(input=text)
    assert changed_crossings(piped, rows) == 0
    for cores in [1, 2, 8]:
        assert report_of("noise.txt", cores=cores) == piped


def check_first_fault(rng):
    """Whichever core comes on a fault first, it's the file's first that's reported."""
    save_noise_text(rng)
    with open("noise.txt", "r+b") as file:
        for line in [1000, 513, 512]:
            file.seek((line - 1) * 4002 + 6)
            file.write(b"?")
            file.flush()
            refused = run("noise.txt", exit_code=2, max_seconds=MAX_SECONDS)
            assert refused.stdout == "" and f"line {line}, column 7: expected" in refused.stderr


def check_slips(rng):
    """A twill with 300 slips of the pen, which are just what the merges should undo."""
    rows = twill(8192, 2048)
    for end in rng.sample(range(8192), 300):
        rows[rng.randrange(2048)] ^= 1 << end
    save_picture("slips.pbm", 8192, rows)
    assert changed_crossings(report_of("slips.pbm", "--shafts", "16", exit_code=1), rows) == 0
    report = report_of("slips.pbm", "--shafts", "16", "--accept-merges")
    assert changed_crossings(report, rows) == stated_changes(report) == 300
    assert changed_crossings(report, twill(8192, 2048)) == 0


def check_label(rng):
    """A ground on 32 shafts with a slip in every end, and a label of 100 ends that are like no other.

    It's enough to mend the slips and give up the label, so no part of the ground should be lost.
    """
    lifts = [rng.getrandbits(32).to_bytes(4, "big") for _ in range(8192)]
    ground = [int.from_bytes(lift * 256, "big") for lift in lifts]
    rows = [row ^ rng.getrandbits(100) ^ 1 << y for y, row in enumerate(ground)]
    save_picture("label.pbm", 8192, rows)
    report = report_of("label.pbm", "--shafts", "32", "--accept-merges")
    enough = sum(bin(row ^ plain).count("1") for row, plain in zip(rows, ground))
    assert changed_crossings(report, rows) == stated_changes(report)
    assert stated_changes(report) < 1.1 * enough, (stated_changes(report), enough)


def check_long_report(rng):
    """Every line about a merge or a loose thread, in a report whose bands each fill several pieces."""
    rows = [rng.getrandbits(9000) for _ in range(200)]
    save_picture("wide.pbm", 9000, rows)
    report = report_of("wide.pbm", "--shafts", "24", exit_code=1)
    weft = [f"{row:09000b}" for row in rows]
    warp = warp_of(weft)
    assert changed_crossings(report, rows) == 0
    assert count_true_merges(report, warp) == 9000 - 24
    loose = [
        *loose_lines("loose warp, end", "row", "1", warp, 7),
        *loose_lines("loose weft, row", "end", "0", weft, 7),
    ]
    assert listed(report) == loose
    assert f"loose threads: {len(loose)} longer than 7 " in report


def check_towel_loose_threads(rng):
    weft, rows = save_towel(rng)
    report = report_of("towel.pbm", "--selvedge", "16", "--max-float", "3")
    assert "repeat: 24 ends, 200 rows\nshafts: 26 needed" in report
    assert changed_crossings(report, rows) == 0
    loose = [
        *loose_lines("loose warp, end", "row", "1", warp_of(weft)[:40], 3),
        *towel_lines(weft, 16, 16, 24, 3),
    ]
    assert listed(report) == loose
    assert f"loose threads: {len(loose)} longer than 3 in each repeat and the selvedges" in report


def check_towel_merges(rng):
    """The selvedges' shafts have the fewest ends, so they're the first to go unless they're named."""
    _, rows = save_towel(rng)
    options = ["towel.pbm", "--shafts", "24", "--accept-merges"]
    selvedges = selvedge_bits(8192, 16)
    assert changed_crossings(report_of(*options), rows, selvedges) > 0
    report = report_of(*options, "--selvedge", "16")
    assert changed_crossings(report, rows, selvedges) == 0
    assert changed_crossings(report, rows) == stated_changes(report)


def check_towel_by_repeat(rng):
    """By its repeat, a towel's draft is short, and it's the same draft once it's counted out."""
    save_towel(rng)
    options = ["towel.pbm", "--selvedge", "16", "--shafts", "24", "--accept-merges"]
    short = report_of(*options, "--by-repeat")
    assert re.search(r"^threading:( \d+){16} \((\d+ ){23}\d+\) x340( \d+){16}$", short, re.M)
    assert short.endswith("\nlifts 1 to 200: 10 times\n")
    assert counted_out(short) == report_of(*options)


def check_cropped_by_repeat(rng):
    """A cropped repeat that's so large that it, and what's left over, each fill several pieces."""
    save_cropped(rng)
    options = ["cropped.pbm", "--cropped", "--max-float", "30"]
    short = report_of(*options, "--by-repeat")
    assert ") x2 1 2 " in short and "\nlifts 1 to 300: 2 times\nlift 601: " in short
    assert counted_out(short) == report_of(*options)


def check_cropped_joins(rng):
    """The threads at a cropped grid's joins are measured over the whole grid."""
    weft = save_cropped(rng)
    loose = [
        *join_lines("loose warp, end", "row", "1", warp_of(cells[:20000] for cells in weft), 7),
        *join_lines("loose weft, row", "end", "0", weft[:300], 7),
    ]
    assert loose[0].startswith("loose warp") and loose[-1].startswith("loose weft")
    assert re.findall(r"^.*join$", report_of("cropped.pbm", "--cropped", "--by-repeat"), re.M) == loose


def check_largest(rng):
    """Far larger than a loom, and with every column different."""
    rows = [rng.getrandbits(16384) for _ in range(16384)]
    save_picture("noise.pbm", 16384, rows)
    options = ["noise.pbm", "--shafts", "24", "--accept-merges", "--max-float", "30"]
    report = report_of(*options)
    assert "shafts: 16384 needed" in report and "merges: 16360 accepted" in report
    assert changed_crossings(report, rows) == stated_changes(report)
    with_selvedges = report_of(*options, "--selvedge", "8")
    assert changed_crossings(with_selvedges, rows, selvedge_bits(16384, 8)) == 0
    assert changed_crossings(with_selvedges, rows) == stated_changes(with_selvedges)


check_twill_text()

# Each check has its own random numbers, so that it can be run alone.
for check in [
    check_readers_agree,
    check_first_fault,
    check_slips,
    check_label,
    check_long_report,
    check_towel_loose_threads,
    check_towel_merges,
    check_towel_by_repeat,
    check_cropped_by_repeat,
    check_cropped_joins,
    check_largest,
]:
    check(random.Random(1))
