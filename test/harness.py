"""What the scripts in this folder share. It isn't a test itself.

A book is a list of (seller, buyer, units, terms), whose contracts are named c0, c1 and so on. A
firms' script is a list of its rows.
"""
import collections
import os
import random
import re
import resource
import subprocess
import time

COMMAND = [os.environ["PROGRAM"], "book.csv", "firms.csv"]


def read(path):
    with open(path) as file:
        return file.read()


def write(path, text):
    with open(path, "w") as file:
        file.write(text)


def book_text(book):
    """A contract with no units is left out, as it is from a remaining book."""
    rows = [
        f"c{at},{seller},{buyer},{units},{terms}"
        for at, (seller, buyer, units, terms) in enumerate(book)
        if units
    ]
    return "\n".join(["id,seller,buyer,units,terms", *rows, ""])


def write_book(book):
    write("book.csv", book_text(book))


def write_script(script):
    write("firms.csv", "\n".join(["firm,contract,answer,after,valid_for", *script, ""]))


def random_book(size, firms, terms):
    rng = random.Random(1)
    pairs = (rng.sample(range(firms), 2) for _ in range(size))
    return [(f"F{a}", f"F{b}", rng.randint(1, 1000), f"t{rng.randrange(terms)}") for a, b in pairs]


# What a run that succeeded printed, the time that passed and the processor's time, in seconds.
Run = collections.namedtuple("Run", "report progress elapsed cpu")


def timed_run(*options, timeout):
    """Runs the program on the files that were written last."""
    start, before = time.monotonic(), resource.getrusage(resource.RUSAGE_CHILDREN)

    # Files never fill up, as a pipe may, and so can't hold the program up.
    with open("report", "w") as report, open("progress", "w") as progress:
        command = [*COMMAND, *options]
        subprocess.run(command, check=True, stdout=report, stderr=progress, timeout=timeout)

    elapsed, after = time.monotonic() - start, resource.getrusage(resource.RUSAGE_CHILDREN)
    cpu = after.ru_utime + after.ru_stime - before.ru_utime - before.ru_stime
    return Run(read("report"), read("progress"), elapsed, cpu)


def cost_per_line(book, script, *options, timeout):
    """Returns the processor's time for each line that's read, and each line of progress."""
    write_book(book)
    write_script(script)
    run = timed_run(*options, timeout=timeout)

    # A few milliseconds are too few to compare.
    return max(run.cpu, 0.05) / (len(book) + len(script) + run.progress.count("\n"))


def checked_run(name, book, script, *options, timeout=300):
    """Checks a run's report against its book and its progress.

    Returns the units left of each contract, the firms that never answered and the progress.
    """
    write_book(book)
    write_script(script)
    run = timed_run(*options, timeout=timeout)
    retired, reduced, silent = [part.splitlines() for part in run.report.split("\n\n")[:3]]
    print(f"{name}: {run.elapsed:.1f} s, {retired[0]}, {reduced[0]}, {silent[0]}")

    left = [units for _, _, units, _ in book]
    for line in retired[2:] + reduced[2:]:
        contract, _, _, _, before, after = line.split()
        at = int(contract[1:])
        assert left[at] == int(before) > int(after) >= 0, line
        left[at] = int(after)

    check_net_positions(book, left)
    assert replay(book, run.progress) == left, "the report doesn't match the progress"
    return left, [line.strip() for line in silent[1:]], run.progress


def check_net_positions(book, left):
    change = collections.Counter()
    for (seller, buyer, units, terms), remaining in zip(book, left):
        change[buyer, terms] += units - remaining
        change[seller, terms] -= units - remaining
    assert not any(change.values()), "a net position changed"


def replay(book, progress):
    """Checks each proposal's amount against the lines before it. Returns the units left."""
    free, still_open = [units for _, _, units, _ in book], {}
    for line in progress.splitlines():
        number, what = line.split(" ", 1)
        if proposed := re.match(r"proposed: reduce (.*) by (\d+) \(", what):
            legs = [int(contract[1:]) for contract in proposed[1].split(", ")]
            units, smallest = int(proposed[2]), min(free[leg] for leg in legs)
            assert units == smallest > 0, f"{line}, when {smallest} was free"
            still_open[number] = legs, units
            for leg in legs:
                free[leg] -= units
        else:
            legs, units = still_open.pop(number)
            if what.startswith("withdrawn: "):
                for leg in legs:
                    free[leg] += units
    assert not still_open, "a proposal was left open"
    return free


def has_loop(contracts):
    """Strips the firms that buy from nobody until none is left, or only loops are."""
    sales, purchases = collections.defaultdict(list), collections.Counter()
    for seller, buyer, _, terms in contracts:
        sales[seller, terms].append((buyer, terms))
        purchases[buyer, terms] += 1
    ready = [node for node in sales if not purchases[node]]
    while ready:
        for buyer in sales[ready.pop()]:
            purchases[buyer] -= 1
            if not purchases[buyer]:
                ready.append(buyer)
    return any(purchases.values())
