#!/usr/bin/env python3
"""Adds and subtracts strings of 16 million bits, and checks them with Python's own integers."""
import random

from helpers import calc, value

BITS = 16_000_000

random.seed(1)
a, b = (f"1{random.getrandbits(size):b}" for size in (BITS, BITS - 1001))
(ax, ay), (bx, by) = value(a), value(b)

total, difference, opposite = calc(f"{a} + {b}", f"{b} - {a}", f"-{a}").split()
assert value(total) == (ax + bx, ay + by)
assert value(difference) == (bx - ax, by - ay)
assert calc(f"{a} + {opposite}", f"{a} - {a}").split() == ["0", "0"]

# Many short terms don't each pay for the length of a long one.
total = calc(a + " + 1" * 100_000)
assert value(total) == (ax + 100_000, ay)

# Nor do they if a carry can run from one end of it to the other.
b = "10" * (BITS // 2)
total = calc(b + " + 1" * 100_000)
assert value(total) == (value(b)[0] + 100_000, value(b)[1])


def repeating(size):
    unit = "1" + "".join(random.choices("01", k=random.randint(0, 3)))
    return unit * (size // len(unit))


# So the time follows the line's length, whatever its strings are and whichever order they come in.
for _ in range(12):
    sizes = [BITS // 4] + random.sample([BITS // 4, BITS // 20, BITS // 100, 1000], random.randint(0, 2))
    long_terms = [(random.choice((1, -1)), repeating(size)) for size in sizes]
    steps = [f"{random.getrandbits(random.randint(1, 24)):b}" for _ in range(10)]
    terms = [(sign, step) for step in steps for sign in (1, -1)] * 2500
    for term in long_terms:
        terms.insert(random.choice((0, random.randrange(len(terms)))), term)
    total = calc("".join(("+" if sign > 0 else "-") + text for sign, text in terms))
    assert value(total) == tuple(sum(sign * value(text)[k] for sign, text in long_terms) for k in (0, 1))
