# untangle

Translates a program that's drawn on a grid, in a language of your own invention, into an ordinary
listing of blocks, loops and choices. A map of the unused cells follows the listing.

Build it with `stet release -o out/untangle`. Then:

    out/untangle examples/countdown.grid
    out/untangle examples/robot.grid --legend examples/robot.legend
    echo '"Hi",,@' | out/untangle
    out/untangle --show-legend

The first of those prints:

     2:2 →  read number
            loop {
     2:4 →    duplicate
     2:7 →    if pop = 0 { break }
     3:7 →    duplicate
     3:8 →    print number
     3:9 →    push 1
    3:10 →    subtract
            }
    1:15 ←  push "!oG"
    1:10 ←  print character
     1:9 ←  print character
     1:8 ←  print character
     1:7 ←  stop

    Map: 7 unused symbols  (X unused, . used, ~ only skipped)
      12345678901234567890123456
    1 .     ..........  XXXX XXX   v     @,,,"Go!"<  lift off
    2 ................             >&>:#v_        ^
    3   .  ......~.                  ^  >:.1-#9v
    4   ...........                  ^         <

The exit code is 0 if all is well, 1 if a path reaches a symbol that the legend lacks (the listing
is still printed), 2 if the input or an option is wrong, and 3 if output was lost. That includes any
warning that can't be written, though the listing and the map are still printed.

Each reached cell whose symbol the legend lacks gets one warning on standard error, in order of row
and then column. A symbol outside ASCII is followed by its code point:

    untangle: 1:3: the legend doesn't define é (U+00E9)

If the symbol has lines only for other headings, the warning ends with each direction in which the
cell is reached and undefined:

    untangle: 2:3: the legend doesn't define - heading north or south

If a control character gets a grid or a legend refused, the message ends with its code point:

    untangle: my.grid: 1:8: a tab or a control character can't be in a grid (U+200F)

## The language

A grid is UTF-8 text, with one character to a cell and no tabs. Short rows are filled with blanks,
which do nothing. Unless the legend says otherwise, the pointer starts at the top left, heading
east, and opposite edges are joined.

A grid can't have a control character. That covers tabs, Unicode's line and paragraph separators,
and the invisible marks that set the direction of text. Private-use characters are ordinary symbols.

A blank is any of Unicode's space separators (category Zs), such as the no-break space in pasted
text. It takes one cell in a grid, and in a legend it counts as an ordinary space.

A legend has a line for each symbol, such as `> go east`, and `//` begins a comment line.
`--show-legend` prints the built-in one, which is like Befunge's. Yours replaces it whole.

| After the symbol | Meaning |
|-|-|
| `go MOVE` | MOVE is `north`, `east`, `south` or `west`; `left`, `right`, `back` or `ahead`, as the pointer sees them; or `skip` |
| `mirror SHAPE` | Bounces off `/`, `\`, `\|` or `-`. The pointer passes along the last two. |
| `skip` | Jumps over the next cell. |
| `test MOVE MOVE CONDITION` | Makes the first move if the condition holds, and else the second. |
| `choose MOVE,MOVE WORDS` | Makes one of two or more different moves, which are joined by commas without spaces. |
| `quote WORDS` | Begins text, which runs straight on until the same symbol. |
| `do WORDS` | Any other action. |
| `stop` | Ends the program. |
| `start DIRECTION` | The pointer begins here, as if it had arrived heading `north`, `east`, `south` or `west`. Crossing it does nothing. |
| `heading DIRECTION MEANING` | Any meaning above but `start`, for when the pointer arrives heading that way. |

WORDS and CONDITION are only copied into the listing. Nothing is ever run or evaluated.

A symbol may have one plain line, and one `heading` line for each direction, which overrides the
plain one whichever is written first. Where none applies, the symbol is undefined for that step
only.

The pointer begins on the grid's first start symbol in reading order, **even if that's drawn between
quotes**. If the grid has none, it begins at the top left, heading east.

A legend may have one line, anywhere, that says `edges wrap`, which is the default, or `edges stop`.
With `stop`, leaving the grid ends the program, and isn't a failure. A skip that leaves ends at the
first place outside. A text that's still open is listed up to the edge, with no closing symbol.

examples/coin.legend has a start, a choice, a heading and edges that stop:

    edges stop
    $  start east
    ?  choose north,south toss a coin
    /  mirror /
    *  do cheer
    *  heading south do groan

`out/untangle examples/coin.grid --legend examples/coin.legend` prints:

    2:4 →  choice := toss a coin
           if choice = north {
    1:5 →    cheer
    1:6 →    stop: off the edge
           }
    3:4 ↓  groan
    4:4 ↓  stop: off the edge

    Map: 0 unused symbols  (X unused, . used, ~ only skipped)
      12345
    1    ..      /*
    2  ...     $ ?
    3    .       *

A legend may have one line, anywhere, that names the symbol that begins a remark. On each row, a
remark runs from the first such symbol, itself included, to the end of the row. It's left blank on
the map, and isn't counted among the unused symbols. With this legend:

    remarks ;
    a  do wave
    @  stop

the grid `a@ aa ; waves` has this map:

    Map: 2 unused symbols  (X unused, . used, ~ only skipped)
      1234567890123
    1 .. XX           a@ aa ; waves

The symbol is any one character that a legend can define. The line isn't a meaning, so the symbol
may have lines of its own too.

Where any path reads the symbol inside quotes, it's only text, even if another path crosses it
outside quotes. The row's remark then begins at its first other such symbol, if it has one. **In a
text that's never reached, the symbol still begins a remark**, which hides any dead code after it.

**A remark is still part of the grid**, so the line never changes the listing, the warnings about
undefined symbols, or the exit code of a run whose output is all written. The pointer can run into a
remark, or begin on a start symbol that's in one. The cells that it lands on or jumps over are then
marked `.` or `~`, as they are anywhere else.

If a path lands on a symbol in a remark, inside quotes or not, or begins on one, you get a warning:

    untangle: 2:6: a path runs into a remark

Blanks, cells that are only jumped over, and the symbol that begins the remark don't count. A remark
gets one warning at most, for its leftmost such cell. These come in order of row, after all the
warnings about undefined symbols.

## Reading the listing

A *step* is a cell, the direction that the pointer arrives in, and whether it's inside quotes. The
margin has each step's `row:column` and direction. A cell that's crossed two ways is listed twice.
Steps that only move the pointer have no line, and a quoted text is one line.

- `break` and `continue` are for the innermost loop, unless they name a label such as `loop1`.
  `break block1` goes to the end of the block `block1: { … }`.
- A loop that can be entered at several places begins by testing the variable `entry`, which
  `entry := 2` sets. That isn't part of your program, and it's why no `goto` is needed.
- `choice := WORDS` is a `choose` step. The tests after it, such as `choice = north`, have no
  margin. There's one for each move in the legend's order, but for the last, which is what remains.
- `stop: off the edge` is where the pointer leaves the grid. Its margin has the first place outside,
  whose row or column is 0 or one past the last. Each such place is listed once, and isn't on the
  map.
- `loop { do nothing }` is where the pointer circles forever without any action.
- Words from your legend that could be taken for the listing's own are put in backticks, so
  `do break` is listed as `` `break` ``.

## What's proved, and what's tested

The claims on `translate`, in src/translation.stet, are the place to start.

Proved, for every grid and legend, once they've been read:
- The pointer begins on the first start symbol in reading order, or else at the top left, heading
  east.
- Arrows, turns, mirrors, skips and edges send the pointer where geometry says, and a test makes its
  first move when its condition holds.
- With `edges stop`, no path, skip or text comes back in at the opposite edge, and each place
  outside the grid is one step (src/edges_proofs.stet).
- A symbol inside quotes never turns, tests or stops the pointer.
- Tracing finds exactly the steps that can be reached, with both outcomes of every test and every
  move of every choice, and finds each once.
- The listing is made from a *flow graph*, which says which step can follow which. That graph does
  what the grid does: the same actions, tests, choices and quoted texts in the same order, whichever
  way each test or choice comes out. It has each step that does something once, and no step that
  can't be reached. The added variables `choice` and `entry` change none of that.
- The map has `.` on each cell that the pointer can land on, `~` on each that it can only jump over,
  and `X` on every other symbol that isn't in a remark. The rest is blank. Its count is the number
  of `X`s.
- A remark begins at its row's first remark symbol that no path reads inside quotes.
- Naming a symbol for remarks changes neither the paths, what each step does, nor which cells are
  reached and undefined. On the map, it only blanks the `X`s in remarks (src/remarks_proofs.stet).
- Swapping one kind of blank for another in a grid changes no path and no mark, and so neither the
  count nor the exit code (src/blanks_proofs.stet).
- There's one warning for each reached cell with an undefined symbol, in order of row and then
  column. Then there's one for each remark whose prose a path lands on, for its leftmost such cell,
  in order of row. There are no others. Each is sent to standard error, even if the listing or an
  earlier warning can't be written.

Proved about the command as a whole:
- A translation exits with 0 or 1 only if it wrote the listing, the map and every warning. The code
  is then 1 just if a path reaches an undefined symbol. If it only lost a warning, the code is 3. A
  refused input or another failed write exits with 2 or 3.
- A grid in UTF-8 is refused if it has no cells, or has a control character, even in a remark.
  Nothing else in its text gets it refused. Which characters those are is only tested.
- Parsing and translation never run forever, even if the drawn program would. Parsing never crashes,
  and translation can only crash if one of the checks below fails.

Checked on every run, which crashes if a check fails:
- That the listing's blocks, loops, choices and jumps follow the flow graph, and have each of its
  steps once. The code that arranges them isn't proved, but the check is proved to accept no wrong
  arrangement. src/control.stet says what each kind of line means.
- Three things that this code assumes: the start reaches every step, each loop has been given one
  entry, and the dominators form a tree. Stet's graph library also checks its own work in ten
  functions, which `translate` lists.

Only tested:
- That none of those checks ever fails, and so that every valid grid and legend get a listing. The
  tests translate thousands of random grids and legends, and every flow graph of up to five steps.
- Reading the files and the legend, including which legends are refused, and looking up a cell's
  symbol and its meaning. The proofs trust this for which of a symbol's lines applies, which symbols
  are starts, which one is for remarks, whether the edges stop, and which move each name stands for.
- Turning each checked line into text: its words, keywords, `not`, label, coordinates and arrow. The
  tests run the printed text along every path, beside a separate model of the language.
- Which of a legend's words get backticks. It's only proved that they never come out as `stop`,
  `stop: off the edge`, `do nothing` or a jump, begin with `not `, `fail: ` or `}`, or end with `{`.
- That the tests of `choice` are in the legend's order, with none for the last move.
- That a `remarks` line leaves the listing and the warnings about undefined symbols the same to the
  letter.
- Which characters are blanks, and which are control characters. Tests try every character.
- The map's ruler, and the grid that's shown beside it.
- The text of each warning and refusal, including the cell, the symbol and the code point that it
  names, and which failures other than a lost warning exit with 2 and which with 3.

The only limits on size are memory, which no proof covers, and the graph library's billion nodes or
edges. A million cells in a line take about a second. But time grows with the number of steps times
how deeply loops nest. A row of 10,000 `_` between a `>` and an `@` takes 5 seconds, and one twice
as long takes four times that. A random 1,000 by 1,000 tangle of tests and mirrors takes one or two
minutes and 2 GB.
