#!/usr/bin/env python3
"""Runs large books through the built program, and checks its report against the book."""
import collections
import os
import random
import re
import subprocess
import time


def run(name, book, script, *options, timeout=300):
    """Returns the units left of each contract, the firms that never answered and the progress."""
    with open("book.csv", "w") as file:
        file.write("id,seller,buyer,units,terms\n")
        for at, (seller, buyer, units, terms) in enumerate(book):
            file.write(f"c{at},{seller},{buyer},{units},{terms}\n")
    with open("firms.csv", "w") as file:
        file.write("firm,contract,answer,after,valid_for\n" + "\n".join(script) + "\n")

    start = time.monotonic()
    command = [os.environ["PROGRAM"], "book.csv", "firms.csv", *options]
    with open("progress", "w") as file:
        report = subprocess.run(
            command, check=True, stdout=subprocess.PIPE, stderr=file, text=True, timeout=timeout
        ).stdout
    retired, reduced, silent = [part.splitlines() for part in report.split("\n\n")[:3]]
    print(f"{name}: {time.monotonic() - start:.1f} s, {retired[0]}, {reduced[0]}, {silent[0]}")

    left = [units for _, _, units, _ in book]
    for line in retired[2:] + reduced[2:]:
        contract, _, _, _, before, after = line.split()
        at = int(contract[1:])
        assert left[at] == int(before) > int(after) >= 0, line
        left[at] = int(after)

    change = collections.Counter()
    for (seller, buyer, units, terms), remaining in zip(book, left):
        change[buyer, terms] += units - remaining
        change[seller, terms] -= units - remaining
    assert not any(change.values()), "a net position changed"
    with open("progress") as file:
        progress = file.read()
    assert replay(book, progress) == left, "the report doesn't match the progress"
    return left, [line.strip() for line in silent[1:]], progress


def replay(book, progress):
    """Checks each proposal's amount against the lines before it. Returns the units left."""
    free, still_open = [units for _, _, units, _ in book], {}
    for line in progress.splitlines():
        number, what = line.split(" ", 1)
        if proposed := re.match(r"proposed: reduce (.*) by (\d+) \(", what):
            legs = [int(contract[1:]) for contract in proposed[1].split(", ")]
            units, smallest = int(proposed[2]), min(free[leg] for leg in legs)
            assert units == smallest > 0, f"{line}, when {smallest} was free"
            still_open[number] = legs, units
            for leg in legs:
                free[leg] -= units
        else:
            legs, units = still_open.pop(number)
            if what.startswith("withdrawn: "):
                for leg in legs:
                    free[leg] += units
    assert not still_open, "a proposal was left open"
    return free


def random_book(size, firms, terms):
    rng = random.Random(1)
    pairs = (rng.sample(range(firms), 2) for _ in range(size))
    return [(f"F{a}", f"F{b}", rng.randint(1, 1000), f"t{rng.randrange(terms)}") for a, b in pairs]


def has_loop(contracts):
    """Strips the firms that buy from nobody until none is left, or only loops are."""
    sales, purchases = collections.defaultdict(list), collections.Counter()
    for seller, buyer, _, terms in contracts:
        sales[seller, terms].append((buyer, terms))
        purchases[buyer, terms] += 1
    ready = [node for node in sales if not purchases[node]]
    while ready:
        for buyer in sales[ready.pop()]:
            purchases[buyer] -= 1
            if not purchases[buyer]:
                ready.append(buyer)
    return any(purchases.values())


WILLING = "*,,consent,20ms,1h"
TROUBLES = ["F0,,refuse,10ms,", "F1,,silent,,", "F2,,consent,10ms,0s"]


def market(size, firms, terms):
    book = random_book(size, firms, terms)
    script = TROUBLES + [WILLING]
    left, silent, _ = run(f"{size} contracts, {firms} firms, {terms} terms", book, script, "--wait", "3s")
    assert silent == ["F1"], silent

    among_willing = []
    for contract, remaining in zip(book, left):
        if {"F0", "F1", "F2"} & set(contract[:2]):
            assert remaining == contract[2], "a contract was reduced without consent"
        elif remaining:
            among_willing.append(contract)
    assert not has_loop(among_willing), "a loop was missed"


def instant_answers(size, firms):
    """Refusals keep freeing units while searches run."""
    book = random_book(size, firms, 1)
    script = ["F0,,refuse,,", "*,,consent,,1h"]
    left, _, _ = run(f"{size} contracts, instant answers", book, script)
    among_willing = [c for c, remaining in zip(book, left) if remaining and "F0" not in c[:2]]
    assert not has_loop(among_willing), "a loop was missed"


def short_consents(size, firms, terms, troubles):
    """Willing firms answer together, so in their loops only the program can cause an expiry."""
    book = random_book(size, firms, terms)
    name = f"{size} contracts, short consents, {len(troubles)} troubled firms"
    _, silent, progress = run(name, book, troubles + ["*,,consent,20ms,200ms"], "--wait", "3s")
    assert silent == (["F1"] if troubles else []), silent

    troubled = {rule.split(",")[0] for rule in troubles}
    proposals = re.findall(r"^#(\d+) proposed: .* \((.*)\)$", progress, re.M)
    willing = {number for number, loop in proposals if not troubled & set(loop.split(" > "))}
    expired = willing & set(re.findall(r"^#(\d+) withdrawn: .* expired$", progress, re.M))

    # There are none on an idle machine, but a busy one may pause the program for 200 ms. When the
    # program heard no reply until it had sent every request, two proposals in three expired.
    assert len(expired) * 20 < len(willing), f"{len(expired)} of {len(willing)} proposals expired"


def ring(size):
    book = [(f"F{at}", f"F{(at + 1) % size}", 2**63 - 1, "t") for at in range(size)]
    assert not any(run(f"a ring of {size}", book, [WILLING])[0])
    assert all(run(f"a refused ring of {size}", book, ["F7,,refuse,,", WILLING])[0])


def hub(size):
    book = [("A", "B", size, "t")]
    for at in range(size):
        book += [("B", f"F{at}", 1, "t"), (f"F{at}", "A", 1, "t")]
    script = [f"F{at},,refuse,," for at in range(0, size, 2)] + [WILLING]
    assert run(f"one contract on {size} loops", book, script)[0][0] == size // 2


def three_firms(size):
    book = [("A", "B", 5, "t"), ("B", "C", 5, "t"), ("C", "A", 5, "t")] * (size // 3)
    assert not any(run(f"{size} contracts among three firms", book, [WILLING], timeout=30)[0])


def bank_and_clients(size, clients):
    rng = random.Random(1)
    pairs = (rng.sample(["Bank", f"F{rng.randrange(clients)}"], 2) for _ in range(size))
    book = [(seller, buyer, rng.randint(1, 1000), "t") for seller, buyer in pairs]
    left, _, _ = run(f"a bank with {clients} clients", book, [WILLING], timeout=30)
    assert not has_loop(c for c, remaining in zip(book, left) if remaining), "a loop was missed"


def refused_block(size):
    book = [("A", "B", size, "t")] + [("B", "C", 1, "t"), ("C", "A", 1, "t")] * size
    script = ["C,,refuse,20ms,", WILLING]
    assert all(run(f"one contract on {size} refused loops", book, script, timeout=30)[0])


def short_of_memory():
    """The book in book.csv has to be far too large for the limit."""
    command = [os.environ["PROGRAM"], "book.csv", "firms.csv", "-q"]
    limited = {**os.environ, "STET_MEMORY": "50M"}
    result = subprocess.run(command, capture_output=True, text=True, env=limited, timeout=30)
    assert result.returncode == 1 and result.stdout.startswith("Stopped early"), result.stderr


def long_script(size):
    book = random_book(size, 200, 20)
    script = [f"*,c{at},consent,20ms,1h" for at in range(size)]
    left, _, _ = run(f"a script of {size} rows", book, script, timeout=30)
    assert not has_loop(c for c, remaining in zip(book, left) if remaining), "a loop was missed"


if __name__ == "__main__":
    market(100_000, 200, 20)
    short_consents(100_000, 200, 20, [])
    short_consents(100_000, 200, 20, TROUBLES)
    instant_answers(2_000, 30)
    ring(2_000)
    hub(2_000)
    three_firms(600_000)
    short_of_memory()
    bank_and_clients(300_000, 100_000)
    refused_block(16_000)
    long_script(200_000)
