# untangle

Translates a program that's drawn on a grid, in a language of your own invention, into an ordinary
listing of blocks, loops and choices. A map of the unused cells follows the listing.

Build it with `stet release -o out/untangle`. Then:

    out/untangle examples/countdown.grid
    out/untangle examples/robot.grid --legend examples/robot.legend
    echo '"Hi",,@' | out/untangle
    out/untangle --show-legend

The first of those prints:

     2:2 →  read number
            loop {
     2:4 →    duplicate
     2:7 →    if pop = 0 { break }
     3:7 →    duplicate
     3:8 →    print number
     3:9 →    push 1
    3:10 →    subtract
            }
    1:15 ←  push "!oG"
    1:10 ←  print character
     1:9 ←  print character
     1:8 ←  print character
     1:7 ←  stop

    Map: 7 unused symbols  (X unused, . used, ~ only skipped)
      12345678901234567890123456
    1 .     ..........  XXXX XXX   v     @,,,"Go!"<  lift off
    2 ................             >&>:#v_        ^
    3   .  ......~.                  ^  >:.1-#9v
    4   ...........                  ^         <

The exit code is 0 if all is well, 1 if a path reaches a symbol that the legend lacks (the listing
is still printed), 2 if the input or an option is wrong, and 3 if output was lost.

## The language

A grid is UTF-8 text, with one character to a cell and no tabs. Short rows are filled with blanks,
which do nothing. The pointer starts at the top left, heading east, and opposite edges are joined.

A legend has a line for each symbol, such as `> go east`, and `//` begins a comment line.
`--show-legend` prints the built-in one, which is like Befunge's. Yours replaces it whole.

| After the symbol | Meaning |
|-|-|
| `go MOVE` | MOVE is `north`, `east`, `south` or `west`; `left`, `right`, `back` or `ahead`, as the pointer sees them; or `skip` |
| `mirror SHAPE` | Bounces off `/`, `\`, `\|` or `-`. The pointer passes along the last two. |
| `skip` | Jumps over the next cell. |
| `test MOVE MOVE CONDITION` | Makes the first move if the condition holds, and else the second. |
| `quote WORDS` | Begins text, which runs straight on until the same symbol. |
| `do WORDS` | Any other action. |
| `stop` | Ends the program. |

WORDS and CONDITION are only copied into the listing. Nothing is ever run or evaluated.

## Reading the listing

A *step* is a cell, the direction that the pointer arrives in, and whether it's inside quotes. The
margin has each step's `row:column` and direction. A cell that's crossed two ways is listed twice.
Steps that only move the pointer have no line, and a quoted text is one line.

- `break` and `continue` are for the innermost loop, unless they name a label such as `loop1`.
  `break block1` goes to the end of the block `block1: { … }`.
- A loop that can be entered at several places begins by testing the variable `entry`, which
  `entry := 2` sets. That isn't part of your program, and it's why no `goto` is needed.
- `loop { do nothing }` is where the pointer circles forever without any action.
- Words from your legend that could be taken for the listing's own are put in backticks, so
  `do break` is listed as `` `break` ``.

## What's proved, and what's tested

Proved, for every grid and legend:
- Tracing finds exactly the steps that can be reached, with both outcomes of every test, and finds
  each once.
- The map leaves a cell unused exactly when no such step lands on it or jumps over it.
- A symbol inside quotes never turns, tests or stops the pointer.
- Parsing and translation never run forever, even if the drawn program would.

Only tested:
- That the listing does what the grid does, and has each step that does something once. The tests
  run the printed text beside a separate model of the language, along every path, for thousands of
  grids, and beside every flow graph of up to five steps.
- What the proofs build on: reading the grid and the legend, which way each arrow and mirror sends
  the pointer, and which cell is next. Also the map's layout and its count.
- That translation doesn't crash. Its inner assumptions are checked at run time, such as that each
  round of the search for loops has fewer steps left.

There's no limit on size but memory. A million cells in a line take about a second. Time grows with
how deeply loops nest, so a random 1,000 by 1,000 tangle of tests and mirrors takes about a minute
and 2 GB.
