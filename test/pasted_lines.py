#!/usr/bin/env python3
"""Pastes lines into `calc` on a real terminal, which drops the end of one that's too long for it."""
import os
import pty
import random
import select
import subprocess
import termios

CTRL_D = "\x04"
LONGEST = 4094


def paste(keys):
    ours, theirs = pty.openpty()
    modes = termios.tcgetattr(theirs)
    modes[3] &= ~termios.ECHO
    termios.tcsetattr(theirs, termios.TCSANOW, modes)
    with subprocess.Popen([os.environ["PROGRAM"], "calc", "--only", "point"], stdin=theirs, text=True,
                          stdout=subprocess.PIPE, stderr=subprocess.PIPE) as calc:
        # Once calc has stopped reading, a blocking write would wait for ever.
        os.set_blocking(ours, False)
        left = keys.encode()
        while left and calc.poll() is None:
            if select.select([], [ours], [], 0.01)[1]:
                left = left[os.write(ours, left):]
        answers, messages = calc.communicate(timeout=20)
    os.close(ours)
    os.close(theirs)
    return calc.returncode, answers.splitlines(), messages


# What's left of this line is worth (2048, 0).
code, answers, messages = paste("1+" * 3000 + "1\n" + CTRL_D)
assert (code, answers) == (1, []) and "pipe" in messages, (code, answers, messages)


def draw_line(rng):
    """Returns a line and its answer. Cut off anywhere, it's worth something else."""
    size = rng.choice((rng.randint(1, LONGEST), LONGEST + rng.randint(-2, 3), rng.randint(1, 20_000)))
    ones = rng.choice((1, rng.randint(1, (size + 1) // 2)))
    return "+".join("1" * ones).zfill(size), f"({ones}, 0)"


# Every answer is for the whole of its line. It stops just if a line is too long, and says so.
generator = random.Random(1)
for _ in range(200):
    lines = [draw_line(generator) for _ in range(generator.randint(1, 3))]
    ending = generator.choice(("\n", CTRL_D))
    code, answers, messages = paste("\n".join(line for line, _ in lines) + ending + CTRL_D)
    whole = next((at for at, (line, _) in enumerate(lines) if len(line) > LONGEST), len(lines))
    context = [len(line) for line, _ in lines], ending, code, answers, messages
    assert answers == [answer for _, answer in lines[:whole]], context
    assert (code, "pipe" in messages) == ((0, False) if whole == len(lines) else (1, True)), context
