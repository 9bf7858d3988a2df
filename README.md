# Twin Dragon Calculator

This is a terminal calculator for students and recreational mathematicians who want to explore base
i − 1. In that base, every grid point has its own string of zeros and ones, with no sign. The calculator
converts both ways, adds and subtracts by table, multiplies, divides and raises to powers. It also paints
the twin dragon, which is the shape that the points make as you count through the strings.

Build it with `stet build -o twindragon`.

## What a string is worth

The point (x, y) stands for the complex number x + yi. A string's last place is worth 1, and each place
before it is worth i − 1 times as much as the next, just as each is worth twice as much in binary.

| Place | `1000` | `100` | `10` | `1` |
|-|-|-|-|-|
| Worth | (i − 1)³ = 2 + 2i | (i − 1)² = −2i | −1 + i | 1 |

A string is worth the sum of the places that have a one. So `1001` is (2 + 2i) + 1, which is 3 + 2i, or
the point (3, 2).

## Calculating

`calc` works out an expression, and prints the answer as a string and as a point. With `--only bits` or
`--only point`, it prints just that half.

    $ ./twindragon calc '(3, 2)'
    1001 = (3, 2)
    $ ./twindragon calc 11 + 111
    0 = (0, 0)
    $ ./twindragon calc --only point '1101 - ((3, -2) + 11)'
    (0, 1)
    $ ./twindragon calc '11 * 11'
    11101 = (-1, 0)
    $ ./twindragon calc --only point '(27, -23) / (8, 1)'
    (3, -3)
    $ ./twindragon calc --only point '(27, -23) % (8, 1)'
    (0, -2)
    $ ./twindragon calc '10^10'
    10000000000 = (0, -32)

Bare digits are a bit string, and `(x, y)` is the point x + yi. Join them with brackets and the
operators below. Quote the expression, or the shell will take `*` for the names of files.

| Operators, tightest first | Meaning |
|-|-|
| `a ^ n` | This is a power. n is plain decimal digits, up to 9223372036854775807, and `a^0` is always 1. For a power of a power, write `(a^2)^3`. |
| `-a`, `+a` | A sign applies after a power, so `-11^2` is 1, and before a quotient, so `-a / b` divides minus a by b. |
| `a * b`, `a / b`, `a % b` | These go from left to right. `*` multiplies as complex numbers. `/` rounds each coordinate of the exact quotient to the nearest whole number, and halves upwards. `%` is `a - (a / b) * b`. |
| `a + b`, `a - b` | These go from left to right too. |

An expression is refused if it divides by zero, or has a power of more than 4,000,000 bits. Strings may
be any length, but coordinates are signed 64-bit integers, and larger ones are reported as too large.

## Painting

`paint` counts upwards through the strings 0, 1, 10, 11, 100 and so on, and plots each one's point. Here
are the 256 strings of up to eight bits. Each character holds two pixels, one above the other.

    $ NO_COLOR=1 ./twindragon paint --bits 8 --size 26
              ▀█▄ ▀█▄
            ▀███████▄
            ▀█▄ ▀███▄ ▀█▄
                ▀███████▄
      ▀█▄ ▀█▄ ▀███████▄
    ▀███████████████▄
    ▀█▄ ▀███████████▄ ▀█▄
        ▀███████████████▄
      ▀███████▄ ▀█▄ ▀█▄
    ▀███████▄
    ▀█▄ ▀███▄ ▀█▄
        ▀███████▄
        ▀█▄ ▀█▄
    256 points, x from -13 to 7, y from -14 to 11

Without `NO_COLOR`, a terminal shows it in colour. The colour follows the count, which shows the smaller
dragons inside.

- `--bits N` paints every string of up to N bits, and `--count N` paints the first N strings.
- `-o FILE` saves a PNG, in place of drawing in the terminal. `--size N` fits either in N by N pixels.
- `--outline` paints only the coastline.
- Each `--shift` paints a copy with that expression added, over a grey shadow of where it came from.

Here are some larger pictures to try.

    ./twindragon paint
    ./twindragon paint --bits 10 --outline
    ./twindragon paint --count 3000000 -o dragon.png
    ./twindragon paint --bits 14 --outline --shift '(60, 20)' -o shifted.png
    ./twindragon paint --bits 16 --shift 0 --shift '(256, 0)' --shift '(0, 256)' -o tiles.png

## More about `calc`

### Many lines, and long ones

With no expression, `calc` answers each line that you type or pipe in. A terminal only holds about 4,000
characters of a line, so pipe in very long strings. This adds the strings in two files, which could as
well have millions of bits each.

    $ echo 1001 > a; echo 11 > b
    $ paste -d+ a b | ./twindragon calc --only bits
    1100110

`calc` stops at a line that the terminal may have cut off. But if you erase part of such a line before
you enter it, with Backspace, Ctrl-W or in any other way, `calc` can't tell, and the answer can be wrong.

Only a line feed ends a line, and a carriage return is a blank, so the `paste` above works on files with
CR LF endings too. A file whose lines end with CR alone is read as one line, and can get a wrong answer.
Convert it first, as with `tr '\r' '\n'`.

### Lining answers up

`--width N` lines answers up, by putting zeros in front of each string until it has N digits. N is from
1 to 1000.

    $ printf '(%d, 0)\n' 0 1 2 4 | ./twindragon calc --width 9
    000000000 = (0, 0)
    000000001 = (1, 0)
    000001100 = (2, 0)
    111010000 = (4, 0)

A string of more than N bits is printed whole, so it sticks out, and that isn't a mistake. With
`--only point`, the width changes nothing.

### Options and minus signs

Options may come before, among or after the parts of an expression. A first `--` ends them if it comes
before the expression. Any other is two minus signs, so `calc 1101 -- 1` is (4, 0). Until the options
are ended, two dashes and a letter begin an option. So `--widht` is reported as unknown, while `--11`
and `-(3, 2)` are expressions.

## How it adds

Since (i − 1)^8 is 16, a byte is a digit in base 16 whose value is a point. Only fifteen carries can
arise in adding, and fifteen in subtracting. At startup, it builds tables from a carry and two bytes to
a byte and the next carry. Those with the same total share an entry, so the tables take just 12 KB.
The last carry is a point too, so its own string finishes the sum. On a line of many terms, short
ones are added together before they meet a long one, so a long carry isn't run again for each.

## How it multiplies

It turns strings into coordinates of any size, works on those, and turns each term back into a string
to add it. Products go by Karatsuba's method, quotients by long division, and powers by squaring.

## How it paints

It counts upwards a block at a time. A block is all the strings, or bit patterns, that differ only in
their lowest bits, and it makes a small dragon. That dragon's pixels are worked out once and kept as a
stamp, which is then copied into the picture wherever counting reaches such a block. Counting passes over
blocks that can't change the picture, which ends up as if each point had been plotted in turn.

## Speed

On four cores, adding two strings of 8 million bits takes about 0.01 s, and so does painting 64
million points at `--size 8192`. With many hundreds of points to a pixel each way, stamps stop paying, and
the time follows the number of pixels. So `--bits 62` takes about 0.1 s at the default size, 2 s at
`--size 8192` and 30 s at `--size 32768`. `STET_CORES=1` keeps it to one core.

| bench/load.py, with `calc` piped in and out | Time | Memory |
|-|-|-|
| 200 sums of strings of 1 to 16 million bits (3.2 GB) | 1.6 s, nearly all in the pipes | 17 MB |
| 5 million short lines (550 MB) | 0.7 s | 13 MB |
| 100 paintings of 1 to 64 million points | 0.6 s | about 8 MB for a large one |

Each product, quotient or power is worked out on one core. A remainder takes about as long as its
quotient. Dividing is slowest when both the divisor and the quotient are long.

| Lengths in bits | `*` | `/` |
|-|-|-|
| 1 million and 1 million | 0.07 s | 0.1 s |
| 1 million and 600,000 | 0.05 s | 0.2 s |
| 16 million and a typed point | 0.06 s | 0.08 s |
| a typed point and 16 million | 0.08 s | 2.4 s |
| 4 million and 2 million | 0.2 s | 1.5 s |
| 16 million and 1 million | 0.5 s | 6 s |
| 16 million and 8 million | 1.9 s | 33 s |
| 16 million and 16 million | 3.8 s | 4.2 s |

Those take under 30 MB. A power near the limit takes up to 0.4 s, whether it's answered or refused, and
one that's far beyond it is refused at once.

## What's proved, and what's tested

Five short files in src/ say what a right answer is, for the proofs: meaning, notation, grammar, reply
and counting. No running code uses them.

### Calculating

These are proved, from the text of a line to the text of its answer, for strings of any length:
- A line is answered with the value that ordinary arithmetic on x + yi gives it, with the order and the
  rounding above. It's refused just if it isn't an expression, has a typed coordinate or exponent beyond
  signed 64 bits, divides by zero, has a power whose string would have more than 4,000,000 bits, or needs
  coordinates for `--only point` that are too large. Blank lines of input are skipped.
- Unless b is zero, `(a / b) * b + a % b` is a, and the remainder's x² + y² is at most half of b's.
  `(a * b) / b` is a, with no remainder. Dividing by `10` drops a string's last bit.
- Without `--width`, the answer's string has no leading zeros, and no other such string is worth the
  same. A sum that cancels is `0`.
- With `--width N`, it's that same string, with zeros in front to make N digits if it has fewer.
- Its coordinates are exact if both fit in 64 bits, and otherwise none are shown.
- Either half of an answer, typed back in, is the same point, at any width.
- All of that holds for a line that stands anywhere in the input, and for arguments once they've been
  joined into one.
- If `calc`'s arguments are just a valid expression, quoted whole or split at any of its blanks, none
  is taken for an option. They're all kept, in order, except for a `--` that comes first.
- However the input is cut into pieces, it's split into the right lines. They're answered in batches,
  and each batch's answers are written to standard output whole and in order, unless writing fails.
- Splitting lines and working out their answers always finish, and can't crash, short of running out
  of memory. The one exception is counting a mistake's column, which could only overflow past 2^63.

The proofs of `*`, `/`, `%` and `^` rely on the claims of Stet's library for big integers.

The proofs stop at the loop in src/command/ that reads the pieces, hands batches to the cores and prints
them in order. These are only tested:
- That loop, and reporting input or output that fails.
- The rest of reading the command line: `--only`, `--width` and their defaults, options that are mistyped
  or stand among an expression's parts, and joining those parts into a line.
- The exit codes. A refused line is proved to set the code for a mistake, but not that the code is 1,
  or that the program then exits with it.
- Refusing a line that a terminal may have cut off. The proofs start from the bytes that arrive.
- A mistake's message and column, and printing it on standard error.
- That ordinary short lines take the faster of the two ways to an answer, both of which are proved right.
- That a power that's far too long is refused quickly.
- That adding and subtracting each have just fifteen carries.

### Painting

Parts of painting are proved, but nothing is proved about the finished picture. These are proved for
every count up to 2^63 - 1:
- Each step of counting by blocks goes into a block or just past it, so it misses no pattern and meets
  none twice. Each block is placed at its first pattern's point, and has the smallest rectangle around
  its points.
- A point is judged to be on the coast just if it is. A block that's passed over as inland, or as above
  or below the rows being painted, has nothing to paint there.
- A shift is the value of its expression. It's refused just if `calc --only point` would refuse it, or
  if it would take some point of the dragon beyond 64 bits.
- The part of the grid that's chosen for the picture holds every point of every shifted copy. It fits
  the size at the largest whole scale, with a margin of at most a 64th of the size on each side. With no
  shift, it's the smallest rectangle around the dragon.
- The column and row that are worked out for a point there are right, with y upwards. No two columns or
  rows share a pixel.

These are only tested:
- Putting ink in the pixels: stamps, plotting, covering a small block at once, colours, the order of
  copies, the shadow and the axes. Up to 32,768 points, whole pictures are compared with plotting each
  point. From there to 2^63 - 1, a separate search finds each pixel's last point, in whole pictures of
  40 by 40 and in some rows of larger ones, both filled and outlined.
- Sharing the rows out among the cores, and that a picture with shifts is cropped to its dragons.
- Reading the options, the terminal and PNG output, the caption and the default sizes.

Nothing proves that painting finishes or can't crash. Its indexes and arithmetic are checked at run
time wherever the compiler couldn't prove them.

### The built program

The scripts in test/, which need Python 3.11, add strings of 16 million bits, multiply and divide them by
a point, and do the same to pairs of a million bits. They raise powers on both sides of the limit, answer
300,000 lines on several cores and paint 4 million points, and check the results with Python's own
integers and zlib. They also draw on a real terminal, and paste lines into one. They fail if a long
calculation or a picture takes 5 seconds, which is the only check on speed.
