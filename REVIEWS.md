# Reviews

## 2027-01-09, at 4fd94a3: no bug found

Tried on the built program:
- About 248,000 random grids and legends, beside a new model that isn't committed. They used every
  form of line, both kinds of edge, remarks, several kinds of blank, CR LF and a byte-order mark.
  The listing was followed along every path, and the map, the warnings and the exit code were
  compared exactly. None differed, and none crashed. The owner's 23 cases match too.
- Bad `remarks` lines, words that look like the listing's own, text that's cut short or isn't UTF-8,
  a link, a folder, and the program's output as its input.
- Input and output that stall for 70 seconds, non-blocking pipes, and a closed standard output. The
  slow pipes lost none of 50,000 warnings.
- A million cells in a row or a column, chains of 100,000 tests, a legend of 40,000 lines and a
  remark of 80 MB, each in about a second or less. A 200 by 200 grid of four-way choices takes 10 to
  13 seconds, which fits what README.md says about nested loops.

### For the owner to decide

These follow the ticket, README.md or NOTES.md, so they aren't counted as bugs, but each could hurt
a user. The worst is first. The legend is the built-in one plus `remarks ;`, unless one is given.

1. **A path that crosses a remark obeys its prose, with no warning.** This grid lists `2:6 ↓  swap`,
   from the `s` of "swaps", and exits with 0. The map has a `.` in the remark, where the ticket asks
   for a blank (the open question in NOTES.md). Should a path through a remark be pointed out?

       1    v
       ; it swaps
            .
            @

2. **A start symbol in a remark takes over the program.** The legend is `remarks ;`, `edges stop`,
   `$ start east`, `a do wave` and `@ stop`. For this grid the whole listing is
   `1:14 →  stop: off the edge`, the real program is marked `XXX`, and the exit code is 0. The ticket
   forbids the `remarks` line to change the listing, so only you can change this.

       ; paid in US$
       $a@

3. **A remark symbol in quoted text hides dead code.** `"a;b"@ 123` has 0 unused symbols, though
   `123` is never reached and wasn't meant as a remark. So does `a;a@ aaa`, where the legend has
   `remarks ;`, `; do emit`, `a do wave` and `@ stop`. Should a `;` that the pointer lands on begin a
   remark?

4. **Ordinary prose in a remark can get the whole grid refused.** A tab before the `;` does, and so
   does a right-to-left mark (U+200F), which pasted Hebrew or Arabic often has. Both exit with 2, and
   say "a tab or a control character can't be in a grid" with the right cell. The mark can't be seen,
   and the message doesn't name it.
