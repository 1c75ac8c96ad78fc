#!/usr/bin/env python3
"""Draws books of many shapes, and checks that the work grows no faster than input and output do.

A shape is a few firms and the pairs that trade. Each pair has one block contract or very many small
ones, and one firm may stand for a crowd of clients.
"""
import os
import random
import resource
import subprocess

SHAPES = 10
SMALL, LARGE = 3_000, 48_000

# How much more a line may cost in the large book. For quadratic work it comes near 16.
MOST_GROWTH = 4


def draw(seed, size):
    """Returns the rows of a book and of a script. The shape depends on the seed alone."""
    rng = random.Random(seed)
    firms = "ABCD"[: rng.randint(2, 4)]
    pairs = list(zip(firms, firms[1:] + firms[0]))
    pairs += [tuple(rng.sample(firms, 2)) for _ in range(rng.randint(0, 2))]
    crowd, refuser = rng.choice([None, firms[-1]]), rng.choice([None, *firms[1:]])
    blocks = [crowd not in pair and rng.random() < 0.4 for pair in pairs]
    refuses_by_contract, is_shuffled = rng.random() < 0.5, rng.random() < 0.5

    def name(firm):
        return f"{firm}{rng.randrange(size // 2)}" if firm == crowd else firm

    book = []
    for (seller, buyer), is_block in zip(pairs, blocks):
        for _ in range(1 if is_block else size):
            book.append((name(seller), name(buyer), 5 * size if is_block else rng.randint(1, 9)))
    if is_shuffled:
        rng.shuffle(book)

    sales = [(at, row[0]) for at, row in enumerate(book) if row[0][0] == refuser]
    script = [
        f"{firm},c{at},refuse,," if refuses_by_contract else f"{firm},,refuse,,"
        for at, firm in sales[::2]
    ]
    rows = [f"c{at},{seller},{buyer},{units},t" for at, (seller, buyer, units) in enumerate(book)]
    return rows, script + ["*,,consent,,1h"]


def cost_per_line(seed, size):
    """Returns the processor's time for each line that's read, and each line of progress."""
    book, script = draw(seed, size)
    with open("book.csv", "w") as file:
        file.write("\n".join(["id,seller,buyer,units,terms", *book, ""]))
    with open("firms.csv", "w") as file:
        file.write("\n".join(["firm,contract,answer,after,valid_for", *script, ""]))

    before = resource.getrusage(resource.RUSAGE_CHILDREN)
    command = [os.environ["PROGRAM"], "book.csv", "firms.csv"]
    progress = subprocess.run(command, check=True, capture_output=True, timeout=120).stderr
    after = resource.getrusage(resource.RUSAGE_CHILDREN)
    seconds = after.ru_utime + after.ru_stime - before.ru_utime - before.ru_stime
    # A few milliseconds are too few to compare.
    return max(seconds, 0.05) / (len(book) + len(script) + progress.count(b"\n"))


growths = [cost_per_line(seed, LARGE) / cost_per_line(seed, SMALL) for seed in range(SHAPES)]
print("growth by shape:", " ".join(f"{growth:.1f}" for growth in growths))
assert max(growths) <= MOST_GROWTH, "the work grows too fast"
