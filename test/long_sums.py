#!/usr/bin/env python3
"""Adds and subtracts strings of 16 million bits, and checks them with Python's own integers."""
import os
import random
import subprocess
import time

BITS = 16_000_000


def value(text):
    """Returns (x, y). Every eighth place is worth a power of 16 times the same power of i - 1."""
    text = text.zfill(-(-len(text) // 8) * 8)
    x = y = 0
    for place in range(8):
        x, y = int(text[place::8], 16) - x - y, x - y
    return x, y


def calc(*lines):
    start = time.monotonic()
    done = subprocess.run([os.environ["PROGRAM"], "calc", "--only", "bits"], check=True,
                          input="\n".join(lines), text=True, capture_output=True)
    seconds = time.monotonic() - start
    assert seconds < 5, f"it took {seconds:.1f} s"
    return done.stdout.split()


random.seed(1)
a, b = (f"1{random.getrandbits(size):b}" for size in (BITS, BITS - 1001))
(ax, ay), (bx, by) = value(a), value(b)

total, difference, opposite = calc(f"{a} + {b}", f"{b} - {a}", f"-{a}")
assert value(total) == (ax + bx, ay + by)
assert value(difference) == (bx - ax, by - ay)
assert calc(f"{a} + {opposite}", f"{a} - {a}") == ["0", "0"]

# Many short terms don't each pay for the length of a long one.
[total] = calc(a + " + 1" * 100_000)
assert value(total) == (ax + 100_000, ay)

# Nor do they if a carry can run from one end of it to the other.
b = "10" * (BITS // 2)
[total] = calc(b + " + 1" * 100_000)
assert value(total) == (value(b)[0] + 100_000, value(b)[1])
