#!/usr/bin/env python3
"""Multiplies, divides and raises long strings, and checks them with Python's own integers."""
import random

from helpers import calc, value

MOST_BITS = 4_000_000


def times(a, b):
    return a[0] * b[0] - a[1] * b[1], a[0] * b[1] + a[1] * b[0]


def power(base, exponent):
    total = 1, 0
    for bit in f"{exponent:b}":
        x, y = total
        total = (x + y) * (x - y), 2 * x * y
        if bit == "1":
            total = times(total, base)
    return total


def bits(size):
    return f"{random.getrandbits(size) | 1 << size - 1:b}"


def check_pair(left, right, b):
    a = value(left)
    assert value(calc(f"{left} * {right}")) == value(calc(f"{right} * {left}")) == times(a, b)
    multiple = times(value(calc(f"{left} / {right}")), b)
    remainder = value(calc(f"{left} % {right}"))
    assert (multiple[0] + remainder[0], multiple[1] + remainder[1]) == a

    # What rounding left out is from -1/2 up to, but not including, 1/2.
    norm = b[0] * b[0] + b[1] * b[1]
    assert all(-norm <= 2 * part < norm for part in times(remainder, (b[0], -b[1])))


random.seed(1)
for size in (1_000_000, 600_000):
    right = bits(size)
    check_pair(bits(1_000_000), right, value(right))

long, point = bits(16_000_000), (2**63 - 1, -(2**63))
check_pair(long, f"{point}", point)
assert calc(f"{long} / 10") == long[:-1]

# A power may be just as long as the limit. Products have none.
assert calc(f"10^{MOST_BITS - 1}") == "1" + "0" * (MOST_BITS - 1)
assert calc(f"{long[:MOST_BITS]}^1") == long[:MOST_BITS]
assert calc(f"{long[:MOST_BITS + 1]}^1") is None
assert calc(f"{long}^0") == "1"
assert value(calc("(2, 1)^1722700")) == power((2, 1), 1722700)
for exponent in range(1722703, 1722709):
    product = calc(f"(2, 1)^1722700 * (2, 1)^{exponent - 1722700}")
    assert calc(f"(2, 1)^{exponent}") == (product if len(product) <= MOST_BITS else None)

# Those that are far too long are refused without being worked out.
assert calc(f"{long}^{2**63 - 1}") is None
assert calc(f"10^{2**63 - 1}\n(3, 2)^2000000\n" * 1000) is None

# Short products and brackets don't each pay for the length of a long term beside them.
b = "10" * 4_000_000
x, y = value(b)
assert value(calc(b + " + (1) * (1)" * 100_000)) == (x + 100_000, y)
assert value(calc("11 * " + "(" * 100_000 + b + " + 1)" * 100_000)) == (-y, x + 100_000)
