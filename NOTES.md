# Notes

## Open questions
- **What is at the grid's edge?** The spec doesn't say. The pointer starts at the top left, heading
  east, and comes back in at the opposite edge.
- **Is a skipped cell used?** It lies on a path, and yet it never runs. The map gives it a mark of
  its own, and doesn't count it as unused.
- **What if the pointer reaches a symbol that the legend lacks?** That path ends there. The rest is
  still translated, since a real run may never take that path, and the exit code is 1.
- **What if a legend's words look like the listing's own,** as in `do break`? They're accepted, and
  listed in backticks, since rule 1 would be broken if they were listed bare. Words that only
  look alike, such as `stop` spelled with a Cyrillic `о`, are still listed bare.
- **Do loops that nest thousands deep have to be quick?** They finish, in a time that grows with the
  square of the depth: 40,000 cells of `?_` take about 50 seconds. A faster way to find loops would
  mean rewriting src/loops.stet, and could change the listing of loops with several entries.
- **Should a no-break space in a grid be a blank?** It's a symbol like any other, so if it's reached,
  the warning names a character that can't be seen. It could be a blank, or be refused like a tab.

## Rules that must always hold
1. The listing does what my grid does: the same actions in the same order, whichever way each test
   comes out.
2. Both outcomes of every test are followed, and no cell on those paths is marked unused.
3. A cell that no path touches is marked unused, and no step is listed that can't be reached.
4. A cell that's crossed in two directions, or both inside and outside quotes, is two separate
   steps, and no step is listed twice.
5. A symbol inside quotes is only text. It never turns, tests or stops.
6. Translation always finishes, even if my program would loop forever.

## Other rules
- A cell is one Unicode code point, however wide a terminal draws it. A byte-order mark is ignored,
  and lines may end in CR LF. Any other line ending is refused, even in a legend's comment.
- A grid with no cells is refused. Empty lines count as rows, even at the end.
- A blank can't be given a meaning, and a symbol can't be defined twice.
- A symbol that the legend lacks is fine in quoted text or where it's never reached.
- Quoted text has no escapes. If it isn't closed, it runs around the grid to its own opening quote.
- A legend's words get backticks if they begin with a backtick, if they have a brace, an unmatched
  parenthesis or the name `entry`, or if their first name is `if`, `else`, `while`, `loop`, `break`,
  `continue`, `not`, `stop`, `fail`, `do` or a label such as `loop1`. A name is a run of letters,
  digits and `_`, and characters that can't be seen are ignored.
- A negated condition is in parentheses, unless it's one name of ASCII letters, digits and `_`.
- An unused blank stays blank on the map, and isn't counted.
- The grid is shown beside its map only if it has 36 columns or fewer.
- Lines that are nested more than 40 deep are indented no further.
