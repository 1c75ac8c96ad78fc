#!/usr/bin/env python3
"""Runs the three hard shapes of growth_hard_shapes.py once each, at the sizes in README.md.

That script compares times, and this one checks the answers.
"""
from harness import checked_run

AT_ONCE = "*,,consent,,1h"
C_REFUSES = ["C,,refuse,,", AT_ONCE]


def refused_small_contract(size):
    book = [("A", "B", 100, "t")] + [("B", "C", 100, "t")] * size + [("C", "A", 100, "t")] * size
    name = f"one small contract on {size} refused loops"
    assert all(checked_run(name, book, C_REFUSES, timeout=30)[0])


def dealer_and_clients(size):
    book = [("Dealer", "Bank", 10**9, "t")]
    for at in range(size):
        book += [("Bank", f"R{at}", 100, "t"), (f"R{at}", "Bank", 60, "t")]
    for at in range(size):
        book += [("Bank", f"S{at}", 100, "t"), (f"S{at}", "Dealer", 100, "t")]
    name = f"a dealer, a bank and {2 * size} clients"
    left, _, _ = checked_run(name, book, [AT_ONCE], timeout=60)
    assert left == [10**9 - 100 * size] + [40, 0] * size + [0, 0] * size


def high_tries(size):
    book = [("A", "B", 100, "t"), ("B", "C", 100, "t"), ("C", "A", 100, "t")] * size
    options = ["--tries", str(size)]
    left, _, progress = checked_run(f"{size} tries", book, C_REFUSES, *options, timeout=90)
    assert all(left) and progress.count(" proposed: ") > 0.99 * size * size


refused_small_contract(10_000)
dealer_and_clients(100_000)
high_tries(1_000)
