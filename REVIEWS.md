# Reviews

Nothing below is still open. The ticket "Five faults in remarks, refusals and lost warnings" had the
bug fixed, and answered each question. README.md and NOTES.md say what holds now.

## 2027-01-09, at 4fd94a3: no bug found

Tried on the built program:
- About 248,000 random grids and legends, beside a new model that isn't committed. They used every
  form of line, both kinds of edge, remarks, several kinds of blank, CR LF and a byte-order mark.
  The listing was followed along every path, and the map, the warnings and the exit code were
  compared exactly. None differed, and none crashed. The owner's 23 cases match too.
- Bad `remarks` lines, words that look like the listing's own, text that's cut short or isn't UTF-8,
  a link, a folder, and the program's output as its input.
- Input and output that stall for 70 seconds, non-blocking pipes, and a closed standard output. The
  slow pipes lost none of 50,000 warnings.
- A million cells in a row or a column, chains of 100,000 tests, a legend of 40,000 lines and a
  remark of 80 MB, each in about a second or less. A 200 by 200 grid of four-way choices takes 10 to
  13 seconds, which fits what README.md says about nested loops.

### For the owner to decide

These follow the ticket, README.md or NOTES.md, so they aren't counted as bugs, but each could hurt
a user. The worst is first. The legend is the built-in one plus `remarks ;`, unless one is given.

1. **A path that crosses a remark obeys its prose, with no warning.** This grid lists `2:6 ↓  swap`,
   from the `s` of "swaps", and exits with 0. The map has a `.` in the remark, where the ticket asks
   for a blank (the open question in NOTES.md). Should a path through a remark be pointed out?

       1    v
       ; it swaps
            .
            @

2. **A start symbol in a remark takes over the program.** The legend is `remarks ;`, `edges stop`,
   `$ start east`, `a do wave` and `@ stop`. For this grid the whole listing is
   `1:14 →  stop: off the edge`, the real program is marked `XXX`, and the exit code is 0. The ticket
   forbids the `remarks` line to change the listing, so only you can change this.

       ; paid in US$
       $a@

3. **A remark symbol in quoted text hides dead code.** `"a;b"@ 123` has 0 unused symbols, though
   `123` is never reached and wasn't meant as a remark. So does `a;a@ aaa`, where the legend has
   `remarks ;`, `; do emit`, `a do wave` and `@ stop`. Should a `;` that the pointer lands on begin a
   remark?

4. **Ordinary prose in a remark can get the whole grid refused.** A tab before the `;` does, and so
   does a right-to-left mark (U+200F), which pasted Hebrew or Arabic often has. Both exit with 2, and
   say "a tab or a control character can't be in a grid" with the right cell. The mark can't be seen,
   and the message doesn't name it.

## 2027-01-09, at 78b65f5: one small bug

Tried on the built program, where the review above didn't look:
- Every Unicode character, in dead code and in quoted text. Every one that's accepted and isn't a
  blank was also tried as an undefined symbol, as a defined one and in a legend's words.
- 30,000 known flow graphs, drawn as grids, with the printed listing read back and every edge
  compared. They had up to about 150 steps that do something. None differed or crashed, and none
  that was made from ordinary `if`s and loops got an `entry` variable.
- About 40 command lines, with odd file names, `/dev/stdin` and full disks. Also a terminal as input,
  a limit on file size, a small stack, and signals while it reads, works and writes.
- 2,500 repeating patterns of 8,000 columns, in search of slow shapes. The 25 that took over 0.6
  seconds all nest loops deeply, as README.md warns. Five 1,000 by 1,000 grids kept within its
  figures: the tangle took 66 seconds and 1.9 GB, and the others 6 seconds or less.

### Bugs

1. **128 private-use characters get a grid refused, as "a tab or a control character".** They're
   U+10FE80 to U+10FEFF. Few users will meet this, but a font of one's own symbols could use them.

   - Input: `printf '"\364\217\272\200"@\n' | tmp/main`, which is U+10FE80 between quotes.
   - Right answer: a `push` of that text, then `stop`, and exit code 0, as for U+10FE7F. README.md
     lists what gets a grid refused, adds "Nothing else in its text gets it refused", and calls that
     proved. These characters are valid UTF-8, and are none of the kinds that it lists.
   - What it did: it printed no listing, exited with 2, and said
     `untangle: standard input: 1:2: a tab or a control character can't be in a grid`.

   A legend that defines U+10FE80 is refused too, with "a control character can't be in a legend".

### For the owner to decide

These aren't counted as bugs. The first two follow NOTES.md, but give a listing that a user wouldn't
expect, with no warning and exit code 0. The legend is the built-in one, unless one is given.

1. **Wide characters and combining accents move the rest of their row.** In a terminal, this `v` is
   right above the `1`. But it's counted as column 7, and the `1` as column 9, so the listing ends in
   a loop that does nothing, and `1.@` is marked unused. The same happens with `"é",v` if the accent
   is a code point of its own, though the one-code-point `é` looks the same and works. Should such a
   grid get a warning?

       "你好",,v
               1
               .
               @

2. **A trailing space, an empty last line or a remark can change what a skip at the edge does.** This
   grid loops forever, since `#` jumps over the `@`. With a space after the `#`, it pushes 1 and
   stops. So it does with `remarks ;` in the legend and ` ; hi` after the `v`, since that widens the
   grid. An empty last line does the same to a skip off the bottom. So writing a remark, or an editor
   that trims spaces, can change the program.

        v
       @>1#

3. **Lost warnings don't give exit code 3.** `echo x | tmp/main 2>/dev/full` exits with 1, though
   README.md says "3 if output was lost". The listing still has its `fail:` line.

4. **A legend accepts some line endings that NOTES.md says are refused.** `1 do wave\n\r@ stop\r` is
   accepted, and read rightly. Commit 08e1ab4 meant that, so it's NOTES.md's "Any other line ending is
   refused" that says too much. A grid that ends in a lone CR is refused.
