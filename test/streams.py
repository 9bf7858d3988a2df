#!/usr/bin/env python3
"""Checks what only real streams show: a terminal's size and colours, and input or output that fails."""
import os
import pty
import re
import subprocess
import termios

PROGRAM = os.environ["PROGRAM"]


def on_terminal(lines, columns, **variables):
    """Returns the lines of a picture that's drawn on a terminal of this size."""
    ours, theirs = pty.openpty()
    termios.tcsetwinsize(theirs, (lines, columns))
    with subprocess.Popen([PROGRAM, "paint", "--count", "1"], stdout=theirs,
                          stderr=subprocess.DEVNULL, env={"TERM": "xterm-256color", **variables}) as paint:
        os.close(theirs)
        drawn = b""
        try:
            while piece := os.read(ours, 65536):
                drawn += piece
        except OSError:  # This is how a terminal says that the other end has closed.
            pass
    os.close(ours)
    assert paint.returncode == 0
    return drawn.decode().splitlines()


# A single point grows to fill the room, which leaves three lines for the caption and the prompt.
for lines, columns, side in ((23, 100, 40), (50, 30, 30)):
    picture = on_terminal(lines, columns)
    assert all("\x1b[" in line for line in picture)
    assert [len(re.sub(r"\x1b\[[0-9;]*m", "", line)) for line in picture] == [side] * (side // 2)
assert not any("\x1b" in line for line in on_terminal(23, 100, NO_COLOR="1"))

folder = os.open(".", os.O_RDONLY)
done = subprocess.run([PROGRAM, "calc"], stdin=folder, capture_output=True, text=True)
assert done.returncode == 1 and done.stdout == "" and "standard input" in done.stderr, done

# Lost output is never a success.
with open("/dev/full", "w") as full:
    for command, code in ((["paint"], 1), (["calc", "1"], 101), (["calc"], 101)):
        done = subprocess.run([PROGRAM, *command], input="1\n", text=True, stdout=full,
                              stderr=subprocess.PIPE)
        assert done.returncode == code and done.stderr, done

    # Nor does a mistake in a line hide it.
    done = subprocess.run([PROGRAM, "calc"], input="1\n2\n1\n", text=True, stdout=full,
                          stderr=subprocess.PIPE)
    assert done.returncode == 101 and "standard output" in done.stderr, done

# A reader that leaves ends it quietly.
ours, theirs = os.pipe()
os.close(ours)
for command in (["calc", "1"], ["calc"]):
    done = subprocess.run([PROGRAM, *command], input="1\n", text=True, stdout=theirs,
                          stderr=subprocess.PIPE)
    assert done.returncode == 141 and done.stderr == "", done
