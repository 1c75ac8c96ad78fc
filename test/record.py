#!/usr/bin/env python3
"""Keeps the record of a large book through real kills, signals and failed writes."""
import collections
import csv
import os
import re
import resource
import signal
import subprocess
import time

from large import has_loop, random_book

BOOK = random_book(100_000, 200, 20)
COMMAND = [os.environ["PROGRAM"], "book.csv", "firms.csv"]
BOTH = ["--record", "record.csv", "--remaining", "left.csv", "--wait", "1m"]


def book_text(sizes, negative=()):
    """The contracts at the positions in `negative` are written the other way round."""
    rows = []
    for at, ((seller, buyer, _, terms), units) in enumerate(zip(BOOK, sizes)):
        if at in negative:
            seller, buyer, units = buyer, seller, -units
        if units:
            rows.append(f"c{at},{seller},{buyer},{units},{terms}\n")
    return "id,seller,buyer,units,terms\n" + "".join(rows)


def read(path):
    with open(path) as file:
        return file.read()


def write(path, text):
    with open(path, "w") as file:
        file.write(text)


def write_script(*rows):
    write("firms.csv", "\n".join(["firm,contract,answer,after,valid_for", *rows, ""]))


def read_record():
    """Returns the whole loops, as (contracts, amount), and the units that they leave."""
    lines = read("record.csv").splitlines()
    assert lines[0] == "loop,id,seller,buyer,before,after,submitted"
    loops, left, legs = [], [contract[2] for contract in BOOK], []
    for row in csv.reader(lines[1:] if lines[-1].endswith("Z") else lines[1:-1]):
        number, contract, seller, buyer, before, after, submitted = row
        at = int(contract[1:])
        assert (int(number), seller, buyer, int(before)) == (len(loops) + 1, *BOOK[at][:2], left[at]), row
        assert re.fullmatch(r"\d{4}-\d\d-\d\dT\d\d:\d\d:\d\dZ", submitted), row
        legs.append((at, int(before) - int(after)))
        if buyer == BOOK[legs[0][0]][0]:
            for leg, units in legs:
                assert 0 < units == legs[0][1] <= left[leg], row
                left[leg] -= units
            loops.append((", ".join(f"c{leg}" for leg, _ in legs), legs[0][1]))
            legs = []

    change = collections.Counter()
    for (seller, buyer, units, terms), remaining in zip(BOOK, left):
        change[buyer, terms] += units - remaining
        change[seller, terms] -= units - remaining
    assert not any(change.values()), "a net position changed"
    return loops, left


def shown_as_agreed(progress):
    proposals = re.findall(r"^#(\d+) proposed: reduce (.*) by (\d+) \(", progress, re.M)
    by_number = {number: (contracts, int(units)) for number, contracts, units in proposals}
    return [by_number[number] for number in re.findall(r"^#(\d+) agreed", progress, re.M)]


def run(earlier, stop_by=None, most_bytes=None, negative=()):
    """Runs with both options, and checks all that it leaves. Returns the exit code and the loops."""

    def limit():
        if most_bytes:
            resource.setrlimit(resource.RLIMIT_FSIZE, (most_bytes, most_bytes))

    # A silent firm keeps the run from ending before its signal comes.
    write_script("F1,,silent,," if stop_by else "", "*,,consent,20ms,1h")
    with open("report", "w") as file:
        process = subprocess.Popen(
            COMMAND + BOTH, stdout=file, stderr=subprocess.PIPE, text=True, preexec_fn=limit
        )
    lines, agreed = [], 0
    for line in process.stderr:
        lines.append(line)
        if " agreed" in line:
            agreed += 1
            if stop_by and agreed == 3_000:
                process.send_signal(stop_by)
    code = process.wait(timeout=120)

    loops, left = read_record()
    shown = shown_as_agreed("".join(lines))
    assert loops[: len(earlier) + len(shown)] == earlier + shown, "a loop was lost or altered"
    if stop_by != signal.SIGKILL:
        report = read("report")
        assert len(loops) == len(earlier) + len(shown)
        assert report.startswith("Stopped early") == (code != 0)
        assert report.endswith(f"\n\nLoops on record: {len(loops)} ({len(shown)} new)\n")
        rows = re.findall(r"^  c(\d+) .* (\d+) +(\d+)$", report, re.M)
        changed = {at: (c[2], left[at]) for at, c in enumerate(BOOK) if left[at] != c[2]}
        assert {int(at): (int(before), int(after)) for at, before, after in rows} == changed
        assert read("left.csv") == book_text(left, negative)
    return code, loops


def interrupted(name, expected_code, **how):
    """Starts a new record, which a second run finishes."""
    code, loops = run([], **how)
    assert code == expected_code, code
    code, all_loops = run(loops)
    assert code == 0, code
    assert not has_loop(c for c, left in zip(BOOK, read_record()[1]) if left), "a loop was missed"
    print(f"{name}: {len(loops)} loops, and then {len(all_loops)}")
    os.remove("record.csv")


def changing_exports():
    """Each run is given the same contracts, but different ones have negative units."""
    sizes = [contract[2] for contract in BOOK]
    first, second = range(0, len(BOOK), 2), range(0, len(BOOK), 3)
    write("book.csv", book_text(sizes, first))
    code, loops = run([], stop_by=signal.SIGINT, negative=first)
    assert code == -signal.SIGINT, code

    write("book.csv", book_text(sizes, second))
    code, all_loops = run(loops, negative=second)
    assert code == 0, code
    assert not has_loop(c for c, left in zip(BOOK, read_record()[1]) if left), "a loop was missed"
    print(f"negative units: {len(loops)} loops, and then {len(all_loops)}")
    os.remove("record.csv")


def timed_run(options):
    """Returns the processor's time, and the progress."""
    start, before = time.monotonic(), resource.getrusage(resource.RUSAGE_CHILDREN)
    with open("progress", "w") as file:
        subprocess.run(COMMAND + options, check=True, stdout=subprocess.DEVNULL, stderr=file, timeout=60)
    after = resource.getrusage(resource.RUSAGE_CHILDREN)
    print(f"short consents {' '.join(options)}: {time.monotonic() - start:.1f} s")
    return after.ru_utime + after.ru_stime - before.ru_utime - before.ru_stime, read("progress")


def short_consents():
    write_script("*,,consent,20ms,200ms")
    plain, _ = timed_run([])
    recording, progress = timed_run(["--record", "record.csv"])
    assert recording < 2 * plain + 3, f"{recording:.1f} s with a record, and {plain:.1f} s without"

    # As in large.py, there are none on an idle machine.
    assert progress.count(" expired\n") * 20 < progress.count(" proposed: ")
    os.remove("record.csv")


write("book.csv", book_text([contract[2] for contract in BOOK]))
interrupted("a kill", -signal.SIGKILL, stop_by=signal.SIGKILL)
interrupted("Ctrl-C", -signal.SIGINT, stop_by=signal.SIGINT)
# There's room for the report and the remaining book, but not for the whole record.
interrupted("a failed write", 3, most_bytes=9_000_000)
short_consents()
changing_exports()
