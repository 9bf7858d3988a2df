#!/usr/bin/env python3
"""Checks that `calc` keeps its lines in order on several cores, and answers each as it arrives."""
import os
import random
import re
import select
import subprocess

CALC = [os.environ["PROGRAM"], "calc"]


def string(x, y):
    bits = ""
    while x or y:
        bit = (x + y) % 2
        bits, x, y = f"{bit}{bits}", (y - x + bit) // 2, -(x - bit + y) // 2
    return bits or "0"


def case(rng):
    """Returns a line and its answer, which is None for a mistake in column 3."""
    if rng.random() < 0.001:
        return "1 1", None
    line, x, y = "0", 0, 0
    for _ in range(rng.randint(1, 4)):
        sign, limit = rng.choice((1, -1)), 10 ** rng.randint(0, 18)
        dx, dy = rng.randint(-limit, limit), rng.randint(-limit, limit)
        line += f" {'+' if sign > 0 else '-'} {rng.choice((string(dx, dy), (dx, dy)))}"
        x, y = x + sign * dx, y + sign * dy
    return line, f"{string(x, y)} = ({x}, {y})"


generator = random.Random(1)
cases = [case(generator) for _ in range(10_000)] * 30
expected = [answer or f"twindragon: line {number}: column 3: expected +, -, *, /, % or ^"
            for number, (_, answer) in enumerate(cases, 1)]

for cores in ("1", "2", "4"):
    environment = {**os.environ, "STET_CORES": cores}
    done = subprocess.run(CALC, input="\n".join(line for line, _ in cases), text=True,
                          stdout=subprocess.PIPE, stderr=subprocess.STDOUT, env=environment)
    assert done.returncode == 1
    assert done.stdout.splitlines() == expected

    with subprocess.Popen(CALC, stdin=subprocess.PIPE, stdout=subprocess.PIPE, bufsize=0,
                          env=environment) as calc:
        for x in range(200):
            calc.stdin.write(f"({x}, 0)\n".encode())
            assert select.select([calc.stdout], [], [], 10)[0], "it's waiting for more input"
            assert calc.stdout.readline().decode() == f"{string(x, 0)} = ({x}, 0)\n"
    assert calc.returncode == 0

# The wider the answers, the more batches there are, so different lines come first in one.
for width in (64, 129, 1000):
    done = subprocess.run([*CALC, "--width", str(width)], text=True,
                          input="\n".join(line for line, _ in cases[:30_000]),
                          stdout=subprocess.PIPE, stderr=subprocess.STDOUT)
    assert done.returncode == 1
    assert done.stdout.splitlines() == [re.sub("^[01]+", lambda bits: bits[0].zfill(width), answer)
                                        for answer in expected[:30_000]]
