#!/usr/bin/env python3
"""Checks that the work grows no faster than the files and the progress, for three hard shapes.

Each is made to send a search over the same ground again. It's run at two sizes, in every order of
rows, with equal or mixed units.
"""
import itertools
import random

from harness import cost_per_line

ORDERS = ["as written", "reversed", "shuffled", "shuffled after the first"]
SCALE = 8

# How much more a line may cost in the large book. For quadratic work it comes near SCALE.
MOST_GROWTH = 3


def small_contracts(rng, scale):
    """Every loop needs one of a few small contracts, and is refused by one firm or by clients."""
    size = 1_500 * scale
    per_client = rng.choice([size, 1, 2, 10])
    book = [("A", "B", 100)] * rng.choice([1, 1, 3])
    seller = rng.choice("BZ")
    if seller == "Z":
        # As README.md says, several small contracts beside a block stay slow.
        is_block = rng.random() < 0.5 and len(book) == 1
        book += [("B", "Z", 10**9)] if is_block else [("B", "Z", 100)] * size
        per_client = size
    for at in range(size):
        book += [(seller, f"C{at // per_client}", 100), (f"C{at // per_client}", "A", 100)]
    if rng.random() < 0.5:
        book += [(f"P{at}", f"Q{at}", 100) for at in range(size)]
    willing = [f"{firm},,consent,,1h" for firm in {"A", "B", seller}]
    return book, willing + ["*,,refuse,,"], 5


def idle_clients(rng, scale):
    """Half of a bank's clients lead back to a dealer, directly or not. The rest lead nowhere."""
    size = 4_000 * scale
    book = rng.choice([[("Dealer", "Bank", 10**9)], [("Dealer", "Bank", 100)] * size])
    buyer = rng.choice(["Dealer", "Broker"])
    if buyer == "Broker":
        book = [("Broker", "Dealer", 10**9)] + book
    for at in range(size):
        book += [("Bank", f"R{at}", 100), (f"R{at}", "Bank", 60)]
    for at in range(size):
        book += [("Bank", f"S{at}", 100), (f"S{at}", buyer, 100)]
    return book, ["*,,consent,,1h"], 5


def high_tries(rng, scale):
    """The book stays the same, and only the tries grow."""
    firms = rng.choice(["ABC", "ABCD"])
    book = [(seller, buyer, 100) for seller, buyer in zip(firms, firms[1:] + "A")] * 400
    return book, ["C,,refuse,,", "*,,consent,,1h"], 50 * scale


def cost(shape, order, is_mixed, scale):
    """Draws a book of this shape, and returns its cost per line."""
    rng = random.Random(f"{shape.__name__} {order} {is_mixed}")
    book, script, tries = shape(rng, scale)
    if is_mixed:
        book = [(a, b, units if units == 10**9 else rng.randint(1, 1000)) for a, b, units in book]
    if order == "reversed":
        book.reverse()
    elif order == "shuffled":
        rng.shuffle(book)
    elif order == "shuffled after the first":
        book[1:] = rng.sample(book[1:], len(book) - 1)

    book = [(*contract, "t") for contract in book]
    return cost_per_line(book, script, "--tries", str(tries), timeout=60)


def growth(*case):
    """A busy machine can only add to a time, so one that seems too long is measured again."""
    small, large = cost(*case, 1), cost(*case, SCALE)
    if large > MOST_GROWTH * small:
        large = min(large, cost(*case, SCALE))
    return large / small


for shape in [small_contracts, idle_clients, high_tries]:
    growths = [growth(shape, *rows) for rows in itertools.product(ORDERS, [False, True])]
    print(f"growth with {shape.__name__}:", " ".join(f"{one:.1f}" for one in growths))
    assert max(growths) <= MOST_GROWTH, "the work grows too fast"
