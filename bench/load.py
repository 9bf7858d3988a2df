"""Times builds of the program on a mix of calculating and painting, and checks that they agree.

    python3 bench/load.py FOLDER PROGRAM... [--only long|short|paint] [--rounds N] [--check]

The inputs take 4 GB, and are made in FOLDER if they aren't there yet.
"""
import argparse
import hashlib
import os
import random
import subprocess
import time


def bits(rng, size):
    return f"{rng.getrandbits(size) | 1 << size - 1:b}"


def long_lines(rng):
    for _ in range(200):
        left, right = (bits(rng, rng.randint(1_000_000, 16_000_000)) for _ in range(2))
        yield f"{left} {rng.choice('+-')} {right}\n"


def short_lines(rng):
    def coordinate():
        return rng.choice((1, -1)) * rng.randrange(10 ** rng.randint(1, 18))

    def term():
        if rng.random() < 0.5:
            return bits(rng, rng.randint(1, 120))
        return f"({coordinate()}, {coordinate()})"

    for _ in range(5_000_000):
        rest = (f" {rng.choice('+-')} {term()}" for _ in range(rng.randrange(4)))
        yield term() + "".join(rest) + "\n"


def paintings(rng):
    for _ in range(100):
        if rng.random() < 0.5:
            options = ["--bits", str(rng.randint(20, 26))]
        else:
            options = ["--count", str(rng.randint(1_000_000, 64_000_000))]
        if rng.random() < 0.5:
            options.append("--outline")
        reach = rng.choice((300, 3000, 10_000))
        for _ in range(rng.choice((0, 1, 3))):
            options += ["--shift", f"({rng.randint(-reach, reach)}, {rng.randint(-reach, reach)})"]
        if rng.random() < 0.8:
            options += ["--size", rng.choice(("2048", "8192")), "-o", "dragon.png"]
        yield options


def calculate(program, name, digest):
    reader = "md5sum" if digest else "cat > /dev/null"
    printed = subprocess.check_output(f"cat {name}.txt | {program} calc | {reader}", shell=True)
    if digest:
        digest.update(printed)


def paint(program, _name, digest):
    for options in paintings(random.Random(3)):
        done = subprocess.run([program, "paint", *options], check=True, capture_output=True)
        if digest:
            digest.update(done.stdout + done.stderr)
            if "-o" in options:
                with open("dragon.png", "rb") as file:
                    digest.update(file.read())


def main():
    parser = argparse.ArgumentParser()
    parser.add_argument("folder")
    parser.add_argument("programs", nargs="+", type=os.path.abspath)
    parser.add_argument("--only", choices=("long", "short", "paint"))
    parser.add_argument("--rounds", type=int, default=1)
    parser.add_argument("--check", action="store_true", help="hash the output, which takes longer")
    options = parser.parse_args()
    os.chdir(options.folder)

    for name, lines, run in (("long", long_lines, calculate), ("short", short_lines, calculate),
                             ("paint", None, paint)):
        if options.only not in (None, name):
            continue
        if lines and not os.path.exists(f"{name}.txt"):
            with open(f"{name}.txt", "w") as file:
                file.writelines(lines(random.Random(1)))

        times, hashes = {program: [] for program in options.programs}, set()
        for _ in range(options.rounds):
            for program in options.programs:
                digest = hashlib.md5() if options.check else None
                start = time.monotonic()
                run(program, name, digest)
                times[program].append(time.monotonic() - start)
                hashes.add(digest and digest.hexdigest())
        assert len(hashes) == 1, f"the programs disagree on {name}"
        for program, seconds in times.items():
            seconds.sort()
            print(f"{name:5} best {seconds[0]:6.3f} s, median {seconds[len(seconds) // 2]:6.3f} s"
                  f"  {program}")


if __name__ == "__main__":
    main()
