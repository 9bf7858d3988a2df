# Notes

## Open questions
None.

## Rules that must always hold
1. A point that I convert to bits and back is the same point, and no two strings name one point,
   leading zeros aside.
2. A sum, a difference, a product or a power is exactly what ordinary arithmetic on x + yi gives, at any
   length. A sum always finishes, and one that cancels is just `0`.
3. Unless b is zero, `(a / b) * b + a % b` is a, and the remainder's x² + y² is at most half of b's.
4. I'm never shown coordinates that wrapped around. I'm told that they're too large, and only if
   they are.
5. An answer has no leading zeros but those that `--width` asks for, and `--width` changes nothing else.
6. A line gets the same answer at a given width, whether it's quoted as one argument, is split into
   arguments at its blanks, or stands anywhere in the input.
7. A mistyped long option is reported as a bad command line, and no valid expression is ever taken for
   an option.
8. A picture shows the points that counting reaches, where they belong, and an outline shows exactly
   those on the coast.
9. Strings of millions of bits, and pictures of millions of points, take seconds at most. For
   multiplying and dividing, that's two strings of up to a million bits, or one of 16 million and a
   typed point. It's also any one power, whether it's answered or refused.

## Other rules

### The command line
- The exit code is 1 for a mistake in an expression, a shift that's too large, or a picture or input
  that can't be written or read. It's 2 for a bad command line, and 101 if `calc` can't write its
  answers, even if some lines had mistakes. Then it stops at once and says why. If a pipe's reader
  leaves, it stops quietly with 141.
- Options are read from left to right, so `--help` before a mistyped one gives the help. `-help`, `-only`
  and `-width` are a bad command line, and are said to need two dashes.
- An option's number may have leading zeros or a plus sign, so `08` and `+8` are both 8.
- Any argument of `calc` that isn't an option or an option's value begins the expression, even an empty
  one. A `--` that ends the options isn't counted in a mistake's column.

### Calculating
- A value may pass beyond 64 bits partway through an expression. An answer that's too large for
  coordinates still has its bits, so `calc` prints those, says so and succeeds, unless it's `--only point`.
- An exponent may have leading zeros. The limit on a power's length holds even for `a^1`, but products
  and sums have none.
- Dividing by zero and "too long" give their operator's column, and refuse the whole line, even if
  that part is then multiplied by zero. If a line has several mistakes, any one may be reported.
- The blanks in an expression are spaces, tabs, carriage returns and line feeds. A form feed there is a
  mistake, but a line of input that has only blanks and form feeds is skipped.
- `calc` carries on after a line with a mistake. It answers each line as soon as it has arrived, though
  lines that arrive together may be answered together. It drops a byte-order mark at the start of its
  input.
- A line that's typed or pasted at a terminal may have up to 4,094 bytes. At a longer one, `calc` says
  to pipe it in, and exits with 1. It has no line editor.
- `calc` doesn't notice if it's appending to its own input, so `calc --only bits < f >> f` can answer
  its own answers until the disk is full.

### Painting
- A point is on the coast if the one to its left or right, or above or below it, isn't reached.
  Diagonals don't count.
- `--bits` goes up to 62, and `--count` up to 2^63 - 1. `--size` is from 2 to 32,768, at which a
  picture that's drawn as text takes up to about 2.5 gigabytes of memory. A PNG takes far less.
- A picture has x to the right and y upwards, and is cropped to its dragons. Its scale is a whole
  number of points to a pixel, or of pixels to a point. Where points share a pixel, the last one wins.
- Later shifts cover earlier ones, and hues repeat after seven. The shadow is left out if a shift is
  zero, or if it would make the picture's longer side four times as long.
- Output that isn't a terminal, or has NO_COLOR set, gets plain blocks with no axes. If it isn't a
  terminal, it fits in 80 by 80 pixels.
- A caption on standard error gives one dragon's count, and the whole picture's range and scale.
