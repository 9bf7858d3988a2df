# Twin Dragon Calculator

In base i − 1, every grid point has its own string of zeros and ones, with no sign. This calculator
converts both ways, adds and subtracts by table, and paints the twin dragons that counting traces.

Build it with `stet build -o twindragon`.

## Calculating

    $ ./twindragon calc '(3, 2)'
    1001 = (3, 2)
    $ ./twindragon calc 11 + 111
    0 = (0, 0)
    $ ./twindragon calc --only point '1101 - ((3, -2) + 11)'
    (0, 1)

Bare digits are a bit string, and `(x, y)` is the point x + yi. Join them with `+`, `-` and brackets.
`--only bits` or `--only point` prints half of the answer. Strings may be any length, but
coordinates are signed 64-bit integers, and larger ones are reported as too large.

With no expression, it answers each line that you type or pipe in. That's the way to give it very
long strings, such as those in the files a and b:

    paste -d+ a b | ./twindragon calc --only bits > sum

## Painting

    ./twindragon paint
    ./twindragon paint --bits 10 --outline
    ./twindragon paint --count 3000000 -o dragon.png
    ./twindragon paint --bits 14 --outline --shift '(60, 20)' -o shifted.png
    ./twindragon paint --bits 16 --shift 0 --shift '(256, 0)' --shift '(0, 256)' -o tiles.png

It draws in the terminal, or saves a PNG with `-o`. `--size N` fits either in N by N pixels. The colour
follows the count, which shows the smaller dragons inside. `--outline` paints only the coastline.
Each `--shift` paints a copy with that expression added, over a grey shadow of where it came from.

On one core, adding two strings of 8 million bits takes about 0.03 s, and so does painting 4 million
points. Painting 2^32 points takes half a minute.

## How it adds

Since (i − 1)^8 is 16, a byte is a digit in base 16 whose value is a point. Only fifteen carries can
arise in adding, and fifteen in subtracting. At startup, each gets a table from a carry and two bytes
to a byte and the next carry. The last carry is a point too, so its own string finishes the sum.

## What's proved, and what's tested

Proved, for strings of any length, once they've been read into bytes:
- A point's string is worth that point in base i − 1, and converts back to it. Leading zeros aside,
  no other string is worth the same.
- A string gets its exact coordinates if both fit in 64 bits, and otherwise gets none.
- Table addition and subtraction agree with arithmetic on coordinates, and an answer of zero has no
  bits left over.
- Those conversions and sums always finish, and can't crash, short of running out of memory.

Checked at startup: that there are fifteen carries, and that they only lead to each other.

Only tested, mostly against slow, plain versions:
- Reading expressions and coordinates, and reading and printing whole strings as text.
- All of painting: the points, the coastline, the scale, shifts and their overflow, and the terminal
  and PNG output.
- Speed. The scripts in test/, which need Python 3, add strings of 16 million bits and paint 4 million
  points, and check the results with Python's own integers and zlib.
