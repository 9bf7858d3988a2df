"""What the scripts share. With no #! line, it isn't run as one of them."""
import os
import subprocess
import time

MOST_SECONDS = 5


def value(text):
    """Returns (x, y). Every eighth place is worth a power of 16 times the same power of i - 1."""
    text = text.zfill(-(-len(text) // 8) * 8)
    x = y = 0
    for place in range(8):
        x, y = int(text[place::8], 16) - x - y, x - y
    return x, y


def run_timed(*arguments, input=""):
    """Runs the built program, and fails if it's too slow."""
    start = time.monotonic()
    done = subprocess.run([os.environ["PROGRAM"], *arguments], input=input, text=True,
                          capture_output=True)
    seconds = time.monotonic() - start
    assert seconds < MOST_SECONDS, f"it took {seconds:.1f} s"
    return done


def calc(*lines):
    """Returns the bit strings, one to a line, or None if there are none as a power is too long."""
    done = run_timed("calc", "--only", "bits", input="\n".join(lines))
    if done.returncode == 1 and "too long" in done.stderr and not done.stdout:
        return None
    assert done.returncode == 0, done.stderr
    return done.stdout.strip()
