# Reviews

## 2027-01-06, after `--width` (922b61b)

No bug found. Three gaps that README.md or NOTES.md already names are below, for the owner to decide.

### What I tried
All of it was on the built program.
- Every width from 1 to 1000, with and without `--only`, against Python's integers. That was 12,000
  random expressions, repeated to make 1.5 million piped lines and 3,000 command lines. The input came in
  random pieces, with blank lines, mistakes, CR LF and a byte-order mark. Strings and coordinates were
  on both sides of 64 bits, and strings of 128 and 1000 bits too.
- Bad and repeated widths, expressions that look like options, and the columns of 1,500 mistakes among
  long strings.
- For time and crashes: powers on both sides of the limit, strings of 16 million bits, a million nested
  brackets, ten million signs, and a million bad lines. The slowest were long chains of products, such as
  100,000 factorial, which took 7.5 s.
- 1,500 PNGs of up to a million points, against plotting each point, with outlines and with shifts near
  the ends of 64 bits. Another 27,000, with counts up to 2^63 - 1, were checked just for a valid file in
  under 5 s. In 200 more, a true-colour terminal's pixels matched the PNG's.
- Typing and pasting at a terminal, tiny terminals, piping `calc` into itself, a reader or a writer that
  stalls, a full device and closed streams. `-o` went to links, pipes, a folder and odd names.

### For the owner to decide, worst first
1. **Editing a very long pasted line gives a wrong answer, with no warning.** Run `calc` at a terminal,
   paste 5,000 zeros and then `11`, and press Backspace and Enter. What's left is worth `1 = (1, 0)`,
   which is its answer when it's piped in. It printed `0 = (0, 0)` and exited with 0. Is README.md's
   warning enough?
2. **Appending to the input can fill the disk.** With a million lines of `1` in f,
   `calc --only bits < f >> f` grew f from 2 MB to 295 MB in the second before I stopped it. Small files
   can end with extra answers and exit code 0: one line became 34, where 2 would be right. Should `calc`
   refuse this, as `cat` does?
3. **An answer that's wider than `--width` passes as a success.** `calc --width 3 '(4, 0)'` prints
   `111010000 = (4, 0)` and exits with 0. The value is right, but the ticket says that each string is
   printed as N digits, so a script that cuts out N columns would get another point, unwarned. This is
   the open question in NOTES.md.
