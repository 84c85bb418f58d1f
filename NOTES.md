# Notes

## Rules that must always hold
1. The listing does what my grid does: the same actions in the same order, whichever way each test
   or choice comes out.
2. Both outcomes of every test and every move of every choice are followed, and no cell on those
   paths is marked unused.
3. A symbol that no path touches is marked unused, unless it's in a remark, where it's left blank.
   The map's count is the number of its `X`s.
4. A cell that's crossed in two directions, or both inside and outside quotes, is two separate
   steps. No step is listed twice, and none is listed that can't be reached.
5. A symbol that a path reads inside quotes is only text. It never turns, tests or stops that path,
   and it never begins a remark.
6. Translation always finishes, even if my program would loop forever.
7. With `edges stop`, no path, skip or text ever comes back in at the opposite edge.
8. Swapping one kind of blank for another in a grid never changes the paths, the map's marks and
   count, or the exit code.
9. Adding a valid `remarks` line never changes the listing, the warnings about undefined symbols,
   or the exit code of a run whose output is all written.
10. Every reached cell with an undefined symbol is reported once, in a way that tells me which
    character it is.
11. Each remark whose prose a path lands on gets exactly one warning, and no other remark gets one.

## Other rules
- A byte-order mark is ignored, and lines may end in CR LF. Any other line ending is refused, even
  in a legend's comment, except that a legend ignores a CR or a form feed at either end of a line.
- A legend's tabs separate its words, so its refusal for a control character never names one.
- In quoted text, and in the grid that's shown beside the map, a blank is printed as it was drawn.
- A blank can't be given a meaning, or be named for remarks.
- A `start` is its symbol's one plain line.
- A second `edges` or `remarks` line is refused even if it agrees with the first.
- A start symbol's line for a heading applies at the very first step too.
- A choice's moves only have to differ in name, so `ahead,east` is allowed.
- A warning with three headings reads `heading north or east or south`. A `remarks` line doesn't
  make a warning about its symbol name any.
- A text's closing quote is read inside quotes, and its opening one isn't. That matters if the same
  symbol is named for remarks.
- A symbol that the legend lacks is fine in quoted text. Where a path meets one outside quotes, that
  path ends, and the others are still translated.
- Quoted text has no escapes. If it isn't closed, it runs around the grid to its own opening quote.
  One that runs off an edge that stops has the blanks that fill a short row.
- A legend's words get backticks if they begin with a backtick, if they have a brace, an unmatched
  parenthesis or the name `entry` or `choice`, or if their first name is `if`, `else`, `while`,
  `loop`, `break`, `continue`, `not`, `stop`, `fail`, `do` or a label such as `loop1`. A name is a
  run of letters, digits and `_`, and characters that can't be seen are ignored. Words that are
  spelled with look-alike letters, such as `stop` with a Cyrillic `о`, get none.
- A `{` that's a quote symbol, is undefined or ends an open text is listed bare, though it opens
  nothing.
- A negated condition is in parentheses, unless it's one name of ASCII letters, digits and `_`.
- The grid is shown beside its map only if it has 36 columns or fewer.
- Lines that are nested more than 40 deep are indented no further.
