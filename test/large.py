#!/usr/bin/env python3
"""Runs large books through the built program, and checks its report against the book."""
import os
import random
import re
import subprocess

from harness import COMMAND, checked_run, has_loop, random_book, write_book, write_script

WILLING = "*,,consent,20ms,1h"
TROUBLES = ["F0,,refuse,10ms,", "F1,,silent,,", "F2,,consent,10ms,0s"]


def market(size, firms, terms):
    book = random_book(size, firms, terms)
    script = TROUBLES + [WILLING]
    name = f"{size} contracts, {firms} firms, {terms} terms"
    left, silent, _ = checked_run(name, book, script, "--wait", "3s")
    assert silent == ["F1"], silent

    among_willing = []
    for contract, remaining in zip(book, left):
        if {"F0", "F1", "F2"} & set(contract[:2]):
            assert remaining == contract[2], "a contract was reduced without consent"
        elif remaining:
            among_willing.append(contract)
    assert not has_loop(among_willing), "a loop was missed"


def instant_answers(size, firms):
    """Refusals keep freeing units while searches run."""
    book = random_book(size, firms, 1)
    script = ["F0,,refuse,,", "*,,consent,,1h"]
    left, _, _ = checked_run(f"{size} contracts, instant answers", book, script)
    among_willing = [c for c, remaining in zip(book, left) if remaining and "F0" not in c[:2]]
    assert not has_loop(among_willing), "a loop was missed"


def short_consents(size, firms, terms, troubles):
    """Willing firms answer together, so in their loops only the program can cause an expiry."""
    book = random_book(size, firms, terms)
    name = f"{size} contracts, short consents, {len(troubles)} troubled firms"
    script = troubles + ["*,,consent,20ms,200ms"]
    _, silent, progress = checked_run(name, book, script, "--wait", "3s")
    assert silent == (["F1"] if troubles else []), silent

    troubled = {rule.split(",")[0] for rule in troubles}
    proposals = re.findall(r"^#(\d+) proposed: .* \((.*)\)$", progress, re.M)
    willing = {number for number, loop in proposals if not troubled & set(loop.split(" > "))}
    expired = willing & set(re.findall(r"^#(\d+) withdrawn: .* expired$", progress, re.M))

    # There are none on an idle machine, but a busy one may pause the program for 200 ms. When the
    # program heard no reply until it had sent every request, two proposals in three expired.
    assert len(expired) * 20 < len(willing), f"{len(expired)} of {len(willing)} proposals expired"


def ring(size):
    book = [(f"F{at}", f"F{(at + 1) % size}", 2**63 - 1, "t") for at in range(size)]
    assert not any(checked_run(f"a ring of {size}", book, [WILLING])[0])
    assert all(checked_run(f"a refused ring of {size}", book, ["F7,,refuse,,", WILLING])[0])


def hub(size):
    book = [("A", "B", size, "t")]
    for at in range(size):
        book += [("B", f"F{at}", 1, "t"), (f"F{at}", "A", 1, "t")]
    script = [f"F{at},,refuse,," for at in range(0, size, 2)] + [WILLING]
    assert checked_run(f"one contract on {size} loops", book, script)[0][0] == size // 2


def triangle_book(size):
    return [("A", "B", 5, "t"), ("B", "C", 5, "t"), ("C", "A", 5, "t")] * (size // 3)


def three_firms(size):
    name = f"{size} contracts among three firms"
    assert not any(checked_run(name, triangle_book(size), [WILLING], timeout=30)[0])


def bank_and_clients(size, clients):
    rng = random.Random(1)
    pairs = (rng.sample(["Bank", f"F{rng.randrange(clients)}"], 2) for _ in range(size))
    book = [(seller, buyer, rng.randint(1, 1000), "t") for seller, buyer in pairs]
    left, _, _ = checked_run(f"a bank with {clients} clients", book, [WILLING], timeout=30)
    assert not has_loop(c for c, remaining in zip(book, left) if remaining), "a loop was missed"


def refused_block(size):
    book = [("A", "B", size, "t")] + [("B", "C", 1, "t"), ("C", "A", 1, "t")] * size
    script = ["C,,refuse,20ms,", WILLING]
    assert all(checked_run(f"one contract on {size} refused loops", book, script, timeout=30)[0])


def short_of_memory(size, limit):
    """The book has to be far too large for the limit."""
    write_book(triangle_book(size))
    write_script([WILLING])
    env = {**os.environ, "STET_MEMORY": limit}
    result = subprocess.run([*COMMAND, "-q"], capture_output=True, text=True, env=env, timeout=30)
    assert result.returncode == 1 and result.stdout.startswith("Stopped early"), result.stderr


def long_script(size):
    book = random_book(size, 200, 20)
    script = [f"*,c{at},consent,20ms,1h" for at in range(size)]
    left, _, _ = checked_run(f"a script of {size} rows", book, script, timeout=30)
    assert not has_loop(c for c, remaining in zip(book, left) if remaining), "a loop was missed"


market(100_000, 200, 20)
short_consents(100_000, 200, 20, [])
short_consents(100_000, 200, 20, TROUBLES)
instant_answers(2_000, 30)
ring(2_000)
hub(2_000)
three_firms(600_000)
short_of_memory(600_000, "50M")
bank_and_clients(300_000, 100_000)
refused_block(16_000)
long_script(200_000)
