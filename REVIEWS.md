# Reviews

## 2027-01-06, after `--width` (922b61b)

No bug found. Three gaps that README.md or NOTES.md already names are below, for the owner to decide.

### What I tried
All of it was on the built program.
- Every width from 1 to 1000, with and without `--only`, against Python's integers. That was 12,000
  random expressions, repeated to make 1.5 million piped lines and 3,000 command lines. The input came in
  random pieces, with blank lines, mistakes, CR LF and a byte-order mark. Strings and coordinates were
  on both sides of 64 bits, and strings of 128 and 1000 bits too.
- Bad and repeated widths, expressions that look like options, and the columns of 1,500 mistakes among
  long strings.
- For time and crashes: powers on both sides of the limit, strings of 16 million bits, a million nested
  brackets, ten million signs, and a million bad lines. The slowest were long chains of products, such as
  100,000 factorial, which took 7.5 s.
- 1,500 PNGs of up to a million points, against plotting each point, with outlines and with shifts near
  the ends of 64 bits. Another 27,000, with counts up to 2^63 - 1, were checked just for a valid file in
  under 5 s. In 200 more, a true-colour terminal's pixels matched the PNG's.
- Typing and pasting at a terminal, tiny terminals, piping `calc` into itself, a reader or a writer that
  stalls, a full device and closed streams. `-o` went to links, pipes, a folder and odd names.

### For the owner to decide, worst first
1. **Editing a very long pasted line gives a wrong answer, with no warning.** Run `calc` at a terminal,
   paste 5,000 zeros and then `11`, and press Backspace and Enter. What's left is worth `1 = (1, 0)`,
   which is its answer when it's piped in. It printed `0 = (0, 0)` and exited with 0. Is README.md's
   warning enough?
2. **Appending to the input can fill the disk.** With a million lines of `1` in f,
   `calc --only bits < f >> f` grew f from 2 MB to 295 MB in the second before I stopped it. Small files
   can end with extra answers and exit code 0: one line became 34, where 2 would be right. Should `calc`
   refuse this, as `cat` does?
3. **An answer that's wider than `--width` passes as a success.** `calc --width 3 '(4, 0)'` prints
   `111010000 = (4, 0)` and exits with 0. The value is right, but the ticket says that each string is
   printed as N digits, so a script that cuts out N columns would get another point, unwarned. This is
   the open question in NOTES.md.

## 2027-01-06, a second look (75279dd)

No bug found. Three small things are below, for the owner to decide.

### What I tried
All of it was on the built program, and is what the review above left out.
- 13,700 PNGs and their captions, against plotting each point, on one to four cores. Most had 7 to 200
  shifts, so that hues repeat. About 100 had sizes from 4,000 to 32,768, and about 160 had from a million
  to 3.8 billion points. I compared no pixels at larger counts.
- 1,500 pictures on terminals of many shapes, with 16 colours, 256 or none, against the same plotting.
- 200,000 lines, with long powers and mistakes among them, and `STET_CORES` at 1, 2, 3, 4 and 16. They
  went through files, sockets and non-blocking pipes, and through a `calc` that was stopped and resumed.
  Answers, messages and line numbers were exact and in order. A caller that waits for each answer got it.
- Input that breaks in the middle of a line, a terminal that hangs up, and a limit on a file's size.
  Each was reported, and no half line was answered.
- Six `paint`s saving one file at once, and 500 sent a fatal signal at a random moment. The file was
  always a whole picture.
- For time and memory: remainders and powers of 16 million bits, a million lines of products or powers,
  1,024 shifts, and text at `--size 32768`. All were within what README.md and NOTES.md say. The slowest
  was again a long chain of products: `((1*10+1)*10+0)...` for 100,000 bits took 8 s.

### For the owner to decide, worst first
1. **Ctrl-W opens the same gap as Backspace, and README.md names only Backspace.** Run `calc` at a
   terminal, paste `1 +1 +1 ...` with 2,003 ones, erase the last with Ctrl-W, type it again and press
   Enter. That's (2003, 0). It answered (1365, 0) and exited with 0. Should the warning name any erasing?
2. **Lines that end with CR alone are read as one line.** That's usually reported as a mistake, but not
   if each later line starts with a sign. `printf '(1, 0)\r-(2, 0)\r' | calc` prints just
   `11101 = (-1, 0)`, and exits with 0. Nothing promises to read such files.
3. **`calc` can take an option for an expression, and the reverse.** `calc --widht 8` says "column 3:
   expected a bit string" and exits with 1, where `paint` says "unknown option" and exits with 2. And an
   unquoted `--` ends the options, as is usual, so it isn't read as two signs: `calc 0 -- +1/1100` gives
   1, where the same line gives 0 if it's quoted or piped in.

The ticket in c9b902a has already accepted the first two gaps in the review above.
