#!/usr/bin/env python3
"""Pastes lines into `calc` on a real terminal, which drops the end of one that's too long for it."""
import os
import pty
import subprocess
import termios

CTRL_D = "\x04"


def paste(keys):
    ours, theirs = pty.openpty()
    modes = termios.tcgetattr(theirs)
    modes[3] &= ~termios.ECHO
    termios.tcsetattr(theirs, termios.TCSANOW, modes)
    with subprocess.Popen([os.environ["PROGRAM"], "calc", "--only", "point"], stdin=theirs, text=True,
                          stdout=subprocess.PIPE, stderr=subprocess.PIPE) as calc:
        os.close(theirs)
        try:
            os.write(ours, keys.encode())
        except OSError:  # It has stopped reading.
            pass
        answers, messages = calc.communicate(timeout=20)
    os.close(ours)
    return calc.returncode, answers.splitlines(), messages


# What's left of this line is worth (2048, 0).
code, answers, messages = paste("1+" * 3000 + "1\n" + CTRL_D)
assert (code, answers) == (1, []) and "pipe" in messages, (code, answers, messages)
