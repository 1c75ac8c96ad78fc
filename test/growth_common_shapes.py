#!/usr/bin/env python3
"""Checks that the work grows no faster than the files and the progress, for everyday books.

Each shape is drawn at random, and run at two sizes. It's a few firms and the pairs that trade. Each
pair has one block contract or very many small ones, and one firm may stand for a crowd of clients.
"""
import random

from harness import cost_per_line

SHAPES = 10
SMALL, LARGE = 3_000, 48_000

# How much more a line may cost in the large book. For quadratic work it comes near 16.
MOST_GROWTH = 4


def draw(seed, size):
    """Returns a book and a script. The shape depends on the seed alone."""
    rng = random.Random(seed)
    firms = "ABCD"[: rng.randint(2, 4)]
    pairs = list(zip(firms, firms[1:] + firms[0]))
    pairs += [tuple(rng.sample(firms, 2)) for _ in range(rng.randint(0, 2))]
    crowd, refuser = rng.choice([None, firms[-1]]), rng.choice([None, *firms[1:]])
    blocks = [crowd not in pair and rng.random() < 0.4 for pair in pairs]
    refuses_by_contract, is_shuffled = rng.random() < 0.5, rng.random() < 0.5

    def name(firm):
        return f"{firm}{rng.randrange(size // 2)}" if firm == crowd else firm

    book = []
    for (seller, buyer), is_block in zip(pairs, blocks):
        for _ in range(1 if is_block else size):
            book.append((name(seller), name(buyer), 5 * size if is_block else rng.randint(1, 9)))
    if is_shuffled:
        rng.shuffle(book)

    sales = [(at, row[0]) for at, row in enumerate(book) if row[0][0] == refuser]
    script = [
        f"{firm},c{at},refuse,," if refuses_by_contract else f"{firm},,refuse,,"
        for at, firm in sales[::2]
    ]
    return [(*contract, "t") for contract in book], script + ["*,,consent,,1h"]


def growth(seed):
    small, large = [cost_per_line(*draw(seed, size), timeout=120) for size in (SMALL, LARGE)]
    return large / small


growths = [growth(seed) for seed in range(SHAPES)]
print("growth by shape:", " ".join(f"{one:.1f}" for one in growths))
assert max(growths) <= MOST_GROWTH, "the work grows too fast"
