# Twin Dragon Calculator

In base i − 1, every grid point has its own string of zeros and ones, with no sign. This calculator
converts both ways, adds and subtracts by table, and paints the twin dragons that counting traces.

Build it with `stet build -o twindragon`.

## Calculating

    $ ./twindragon calc '(3, 2)'
    1001 = (3, 2)
    $ ./twindragon calc 11 + 111
    0 = (0, 0)
    $ ./twindragon calc --only point '1101 - ((3, -2) + 11)'
    (0, 1)

Bare digits are a bit string, and `(x, y)` is the point x + yi. Join them with `+`, `-` and brackets.
`--only bits` or `--only point` prints half of the answer. Strings may be any length, but
coordinates are signed 64-bit integers, and larger ones are reported as too large.

With no expression, it answers each line that you type or pipe in. That's the way to give it very
long strings, such as those in the files a and b:

    paste -d+ a b | ./twindragon calc --only bits > sum

## Painting

    ./twindragon paint
    ./twindragon paint --bits 10 --outline
    ./twindragon paint --count 3000000 -o dragon.png
    ./twindragon paint --bits 14 --outline --shift '(60, 20)' -o shifted.png
    ./twindragon paint --bits 16 --shift 0 --shift '(256, 0)' --shift '(0, 256)' -o tiles.png

It draws in the terminal, or saves a PNG with `-o`. `--size N` fits either in N by N pixels. The colour
follows the count, which shows the smaller dragons inside. `--outline` paints only the coastline.
Each `--shift` paints a copy with that expression added, over a grey shadow of where it came from.

## Speed

On four cores, adding two strings of 8 million bits takes about 0.01 s, and so does painting 64
million points at `--size 8192`. A painting's time depends on its pixels far more than on its count,
so even `--bits 62` takes under a second. `STET_CORES=1` keeps it to one core.

| bench/load.py, with `calc` piped in and out | Time | Memory |
|-|-|-|
| 200 sums of strings of 1 to 16 million bits (3.2 GB) | 1.6 s, nearly all in the pipes | 17 MB |
| 5 million short lines (550 MB) | 0.7 s | 13 MB |
| 100 paintings of 1 to 64 million points | 0.6 s | about 8 MB for a large one |

## How it adds

Since (i − 1)^8 is 16, a byte is a digit in base 16 whose value is a point. Only fifteen carries can
arise in adding, and fifteen in subtracting. At startup, it builds tables from a carry and two bytes to
a byte and the next carry. Those with the same total share an entry, so the tables take just 12 KB.
The last carry is a point too, so its own string finishes the sum.

## How it paints

It counts upwards a block at a time. The patterns that differ only in their lowest bits make a small
dragon, whose pixels are worked out once and then stamped wherever counting reaches one. It passes
over blocks that can't change the picture, which ends up as if each point had been plotted in turn.

## What's proved, and what's tested

Proved, for strings of any length, once they've been read into bytes:
- A point's string is worth that point in base i − 1, and converts back to it. Leading zeros aside,
  no other string is worth the same.
- A string gets its exact coordinates if both fit in 64 bits, and otherwise gets none.
- Table addition and subtraction agree with arithmetic on coordinates, and an answer of zero has no
  bits left over.
- Those conversions and sums always finish, and can't crash, short of running out of memory.

From standard input, most lines whose strings fit in 128 bits take a quicker way than those. Each step
of its sums is the same proved one. The rest of it, including both conversions, is only tested, against
the proved conversions and sums.

Only tested, mostly against slow, plain versions:
- That each operation has just fifteen carries.
- Reading expressions and coordinates, and reading and printing whole strings as text.
- Cutting input into lines, packing long strings as they arrive, and keeping answers in order.
- All of painting: the points, the coastline, the scale, shifts and their overflow, and the terminal
  and PNG output.
- Speed. The scripts in test/, which need Python 3, add strings of 16 million bits, answer 300,000
  lines and paint 4 million points, and check the results with Python's own integers and zlib.
