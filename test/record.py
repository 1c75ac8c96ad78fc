#!/usr/bin/env python3
"""Keeps the record of a large book through real kills, signals and failed writes."""
import csv
import os
import re
import resource
import signal
import subprocess

from harness import (
    COMMAND, book_text, check_net_positions, has_loop, random_book, read, timed_run, write_book,
    write_script,
)

BOOK = random_book(100_000, 200, 20)
BOTH = ["--record", "record.csv", "--remaining", "left.csv", "--wait", "1m"]


def exported(sizes, negative):
    """Returns the book with these units, and the contracts in `negative` the other way round."""
    return [
        (buyer, seller, -units, terms) if at in negative else (seller, buyer, units, terms)
        for at, ((seller, buyer, _, terms), units) in enumerate(zip(BOOK, sizes))
    ]


def read_record():
    """Returns the whole loops, as (contracts, amount), and the units that they leave."""
    lines = read("record.csv").splitlines()
    assert lines[0] == "loop,id,seller,buyer,before,after,submitted"
    loops, left, legs = [], [contract[2] for contract in BOOK], []
    for row in csv.reader(lines[1:] if lines[-1].endswith("Z") else lines[1:-1]):
        number, contract, seller, buyer, before, after, submitted = row
        at = int(contract[1:])
        assert (int(number), seller, buyer, int(before)) == (len(loops) + 1, *BOOK[at][:2], left[at]), row
        assert re.fullmatch(r"\d{4}-\d\d-\d\dT\d\d:\d\d:\d\dZ", submitted), row
        legs.append((at, int(before) - int(after)))
        if buyer == BOOK[legs[0][0]][0]:
            for leg, units in legs:
                assert 0 < units == legs[0][1] <= left[leg], row
                left[leg] -= units
            loops.append((", ".join(f"c{leg}" for leg, _ in legs), legs[0][1]))
            legs = []

    check_net_positions(BOOK, left)
    return loops, left


def shown_as_agreed(progress):
    proposals = re.findall(r"^#(\d+) proposed: reduce (.*) by (\d+) \(", progress, re.M)
    by_number = {number: (contracts, int(units)) for number, contracts, units in proposals}
    return [by_number[number] for number in re.findall(r"^#(\d+) agreed", progress, re.M)]


def run(earlier, stop_by=None, most_bytes=None, negative=()):
    """Runs with both options, and checks all that it leaves. Returns the exit code and the loops."""

    def limit():
        if most_bytes:
            resource.setrlimit(resource.RLIMIT_FSIZE, (most_bytes, most_bytes))

    # A silent firm keeps the run from ending before its signal comes.
    write_script(["F1,,silent,," if stop_by else "", "*,,consent,20ms,1h"])
    with open("report", "w") as file:
        process = subprocess.Popen(
            COMMAND + BOTH, stdout=file, stderr=subprocess.PIPE, text=True, preexec_fn=limit
        )
    lines, agreed = [], 0
    for line in process.stderr:
        lines.append(line)
        if " agreed" in line:
            agreed += 1
            if stop_by and agreed == 3_000:
                process.send_signal(stop_by)
    code = process.wait(timeout=120)

    loops, left = read_record()
    shown = shown_as_agreed("".join(lines))
    assert loops[: len(earlier) + len(shown)] == earlier + shown, "a loop was lost or altered"
    if stop_by != signal.SIGKILL:
        report = read("report")
        assert len(loops) == len(earlier) + len(shown)
        assert report.startswith("Stopped early") == (code != 0)
        assert report.endswith(f"\n\nLoops on record: {len(loops)} ({len(shown)} new)\n")
        rows = re.findall(r"^  c(\d+) .* (\d+) +(\d+)$", report, re.M)
        changed = {at: (c[2], left[at]) for at, c in enumerate(BOOK) if left[at] != c[2]}
        assert {int(at): (int(before), int(after)) for at, before, after in rows} == changed
        assert read("left.csv") == book_text(exported(left, negative))
    return code, loops


def interrupted(name, expected_code, **how):
    """Starts a new record, which a second run finishes."""
    code, loops = run([], **how)
    assert code == expected_code, code
    code, all_loops = run(loops)
    assert code == 0, code
    assert not has_loop(c for c, left in zip(BOOK, read_record()[1]) if left), "a loop was missed"
    print(f"{name}: {len(loops)} loops, and then {len(all_loops)}")
    os.remove("record.csv")


def changing_exports():
    """Each run is given the same contracts, but different ones have negative units."""
    sizes = [contract[2] for contract in BOOK]
    first, second = range(0, len(BOOK), 2), range(0, len(BOOK), 3)
    write_book(exported(sizes, first))
    code, loops = run([], stop_by=signal.SIGINT, negative=first)
    assert code == -signal.SIGINT, code

    write_book(exported(sizes, second))
    code, all_loops = run(loops, negative=second)
    assert code == 0, code
    assert not has_loop(c for c, left in zip(BOOK, read_record()[1]) if left), "a loop was missed"
    print(f"negative units: {len(loops)} loops, and then {len(all_loops)}")
    os.remove("record.csv")


def short_consents():
    write_script(["*,,consent,20ms,200ms"])
    plain, recording = timed_run(timeout=60), timed_run("--record", "record.csv", timeout=60)
    times = f"{recording.cpu:.1f} s with a record, and {plain.cpu:.1f} s without"
    print(f"short consents: {times}")
    assert recording.cpu < 2 * plain.cpu + 3, times

    # As in large.py, there are none on an idle machine.
    assert recording.progress.count(" expired\n") * 20 < recording.progress.count(" proposed: ")
    os.remove("record.csv")


write_book(BOOK)
interrupted("a kill", -signal.SIGKILL, stop_by=signal.SIGKILL)
interrupted("Ctrl-C", -signal.SIGINT, stop_by=signal.SIGINT)
# There's room for the report and the remaining book, but not for the whole record.
interrupted("a failed write", 3, most_bytes=9_000_000)
short_consents()
changing_exports()
