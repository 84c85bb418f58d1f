# untangle

untangle is for people who invent two-dimensional programming languages, in which a pointer travels
across a grid of symbols. You give it a program's *grid*, and a *legend* that says what each symbol
means. It follows every path that the pointer can take, and prints the program as an ordinary
*listing* of blocks, loops and `if`s. Then it prints a *map* of the cells that no path uses. It
never runs your program, so it finishes even if that would loop forever.

## A first translation

Build the command, in this folder:

    stet release -o out/untangle

The file examples/countdown.grid reads a number and counts down from it. It uses the built-in
legend, which is like Befunge's:

    v     @,,,"Go!"<  lift off
    >&>:#v_        ^
      ^  >:.1-#9v
      ^         <

`out/untangle examples/countdown.grid` prints:

     2:2 →  read number
            loop {
     2:4 →    duplicate
     2:7 →    if pop = 0 { break }
     3:7 →    duplicate
     3:8 →    print number
     3:9 →    push 1
    3:10 →    subtract
            }
    1:15 ←  push "!oG"
    1:10 ←  print character
     1:9 ←  print character
     1:8 ←  print character
     1:7 ←  stop

    Map: 7 unused symbols  (X unused, . used, ~ only skipped)
      12345678901234567890123456
    1 .     ..........  XXXX XXX   v     @,,,"Go!"<  lift off
    2 ................             >&>:#v_        ^
    3   .  ......~.                  ^  >:.1-#9v
    4   ...........                  ^         <

The margin gives the row and column of each line's cell, and the direction that the pointer arrives
in. The map shows that no path reaches the words "lift off".

You can also name a legend of your own, pipe a grid in, or print the built-in legend:

    out/untangle examples/robot.grid --legend examples/robot.legend
    echo '"Hi",,@' | out/untangle
    out/untangle --show-legend

## The grid

A grid is UTF-8 text, with one symbol to a cell. Unless the legend says otherwise, the pointer
starts at the top left, heading east, and opposite edges are joined.

Short rows are filled with blanks, which do nothing. A blank is any of Unicode's space separators
(category Zs), such as the no-break space in pasted text.

A grid can't have a control character. That covers tabs, Unicode's line and paragraph separators,
and the invisible marks that set the direction of text. Private-use characters are ordinary symbols.

A grid isn't always what it looks like in an editor:
- **A cell is one code point,** however wide it's drawn. So a wide character or a combining accent
  shifts the rest of its row, and symbols that seem to line up may be in different columns.
- **Trailing blanks, remarks and empty rows count toward the grid's size,** even at the end of the
  file. So they can change which cell a skip jumps over at a joined edge.

## The legend

A legend has a line for each symbol, such as `> go east`. Yours replaces the built-in one whole. Any
blank in it counts as an ordinary space.

| After the symbol | Meaning |
|-|-|
| `go MOVE` | MOVE is `north`, `east`, `south` or `west`; `left`, `right`, `back` or `ahead`, as the pointer sees them; or `skip` |
| `mirror SHAPE` | Bounces off `/`, `\`, `\|` or `-`. The pointer passes along the last two. |
| `skip` | Jumps over the next cell. |
| `test MOVE MOVE CONDITION` | Makes the first move if the condition holds, and else the second. |
| `choose MOVE,MOVE WORDS` | Makes one of two or more different moves, which are joined by commas without spaces. |
| `quote WORDS` | Begins text, which runs straight on until the same symbol. |
| `do WORDS` | Any other action. |
| `stop` | Ends the program. |
| `start DIRECTION` | The pointer begins here, as if it had arrived heading `north`, `east`, `south` or `west`. Crossing it does nothing. |
| `heading DIRECTION MEANING` | Any meaning above but `start`, for when the pointer arrives heading that way. |

WORDS and CONDITION are only copied into the listing, and are never evaluated.

A line that begins with `//` is a comment. **A comment is always a whole line,** so
`a do wave // twice` keeps `// twice` in its words.

A symbol may have one plain line, and one `heading` line for each direction, which overrides the
plain one whichever is written first. Where none applies, the symbol is undefined for that step
only.

The pointer begins on the grid's first start symbol in reading order, **even if that's drawn between
quotes**. If the grid has none, it begins at the top left, heading east.

A legend may have one line, anywhere, that says `edges wrap`, which is the default, or `edges stop`.
With `stop`, leaving the grid ends the program, and isn't a failure. A skip that leaves ends at the
first place outside. A text that's still open is listed up to the edge, with no closing symbol.

examples/coin.legend has a start, a choice, a heading and edges that stop:

    edges stop
    $  start east
    ?  choose north,south toss a coin
    /  mirror /
    *  do cheer
    *  heading south do groan

examples/coin.grid is drawn with it:

       /*
     $ ?
       *

`out/untangle examples/coin.grid --legend examples/coin.legend` prints:

    2:4 →  choice := toss a coin
           if choice = north {
    1:5 →    cheer
    1:6 →    stop: off the edge
           }
    3:4 ↓  groan
    4:4 ↓  stop: off the edge

    Map: 0 unused symbols  (X unused, . used, ~ only skipped)
      12345
    1    ..      /*
    2  ...     $ ?
    3    .       *

## Remarks

A remark is a note that you write in a grid, which the map leaves blank and doesn't count as
unused. To have remarks, name the symbol that begins them, in one line anywhere in the legend:

    remarks ;
    a  do wave
    @  stop

With that legend, the grid `a@ aa ; waves` has this map:

    Map: 2 unused symbols  (X unused, . used, ~ only skipped)
      1234567890123
    1 .. XX           a@ aa ; waves

You can name any one character that a legend can define, and it may have a meaning of its own too.

A remark begins at its row's first remark symbol that no path reads inside quotes, and runs to the
end of the row. So the `;` in `"a;b"` is only text if any path reads that text, even if another path
crosses it outside quotes. **If the text is never reached, its `;` begins a remark,** which hides
any dead code after it.

**A remark is still part of the grid.** The pointer can run into one, or begin on a start symbol
that's in one, and it then obeys what it finds. Those cells are listed and marked as they are
anywhere else, so a `remarks` line never changes the listing, the warnings about undefined symbols,
or the exit code of a run whose output is all written. But you get a warning if a path lands on a
remark's prose.

## Reading the listing

A *step* is a cell, the direction that the pointer arrives in, and whether it's inside quotes. The
margin has each step's `row:column` and direction. A cell that's crossed two ways is listed twice.
Steps that only move the pointer have no line, and a quoted text is one line.

- `break` and `continue` are for the innermost loop, unless they name a label such as `loop1`.
  `break block1` goes to the end of the block `block1: { … }`.
- A loop that can be entered at several places begins by testing the variable `entry`, which
  `entry := 2` sets. That isn't part of your program, and it's why no `goto` is needed.
- `choice := WORDS` is a `choose` step. The tests after it, such as `choice = north`, have no
  margin. There's one for each move in the legend's order, but for the last, which is what remains.
- `stop: off the edge` is where the pointer leaves the grid. Its margin has the first place outside,
  whose row or column is 0 or one past the last. Each such place is listed once, and isn't on the
  map.
- `loop { do nothing }` is where the pointer circles forever without any action.
- Words from your legend that could be taken for the listing's own are put in backticks, so
  `do break` is listed as `` `break` ``.

## Warnings, refusals and exit codes

Warnings go to standard error, and the listing and the map are still printed. There are two kinds,
which come in this order.

First, each reached cell whose symbol the legend lacks gets one warning, in order of row and then
column. A symbol outside ASCII is followed by its code point. If the symbol has lines only for other
headings, the warning ends with each direction in which the cell is reached and undefined.

    untangle: 1:3: the legend doesn't define é (U+00E9)
    untangle: 2:3: the legend doesn't define - heading north or south

Second, each remark whose prose a path lands on or begins on gets one warning, in order of row. It
names the leftmost such cell, whether or not the path is inside quotes there. A remark's prose is
all of it but its blanks and the symbol that begins it. Jumping over a cell isn't landing on it.

    untangle: 2:6: a path runs into a remark

A grid or a legend that can't be read is refused, with a message and no listing. If a control
character is the cause, the message ends with its code point.

    untangle: my.grid: 1:8: a tab or a control character can't be in a grid (U+200F)

| Exit code | Meaning |
|-|-|
| 0 | The grid was translated, and no path reaches an undefined symbol. |
| 1 | The grid was translated, but a path reaches a symbol that the legend lacks. |
| 2 | The input or an option is wrong. |
| 3 | Output was lost. If that was only a warning, the listing and the map are still printed. |

## Size and speed

The only limits on size are memory, which no proof covers, and the graph library's billion nodes or
edges. A million cells in a line take about a second. But time grows with the number of steps times
how deeply loops nest. A row of 10,000 `_` between a `>` and an `@` takes 5 seconds, and one twice
as long takes four times that. A random 1,000 by 1,000 tangle of tests and mirrors takes one or two
minutes and 2 GB.

## Where things are

Start with `translate`, in src/translation.stet. It calls the stages after reading, and its claims
say what they add up to.

| Stage | Where it is in src/ |
|-|-|
| Reading the input and printing the output | main.stet, grid.stet and legend.stet |
| Finding every step that the pointer can reach | tracing.stet, by the rules in pointer.stet and moves.stet |
| Making a *flow graph*, which says which step can follow which | flow.stet and quoting.stet |
| Adding the tests of `choice` and `entry` | choices.stet and entries.stet, which share chains.stet |
| Arranging the graph as blocks, loops and `if`s | loops.stet, outline.stet and structure.stet |
| Checking that arrangement | checking.stet and braces.stet |
| Writing the listing | listing.stet and wording.stet |
| Drawing the map | usage.stet and remarks.stet |
| Writing the warnings | warnings.stet and prose.stet |

The files whose names end in `_claims` or `_proofs` hold no code that runs, and nor do control.stet
and gliding.stet. Most modules have a `.tests` file beside them, and the files main*.tests run the
whole command. model.tests and reader.tests are a second, plain version of the language and a reader
of listings, which share no code with the program. The scripts in test/ try the built command.

`stet prove` checks the proofs, and `stet test --scripts` runs the tests.

## What's proved, and what's tested

These are proved for every grid and legend, once they've been read:
- The pointer begins on the first start symbol in reading order, or else at the top left, heading
  east.
- Arrows, turns, mirrors, skips and edges send the pointer where geometry says, and a test makes its
  first move when its condition holds.
- With `edges stop`, no path, skip or text comes back in at the opposite edge, and each place
  outside the grid is one step (src/edges_proofs.stet).
- A symbol inside quotes never turns, tests or stops the pointer.
- Tracing finds exactly the steps that can be reached, with both outcomes of every test and every
  move of every choice, and finds each once.
- The flow graph that the listing is made from does what the grid does: the same actions, tests,
  choices and quoted texts in the same order, whichever way each test or choice comes out. It has
  each step that does something once, and no step that can't be reached. The added variables
  `choice` and `entry` change none of that.
- The map has `.` on each cell that the pointer can land on, `~` on each that it can only jump over,
  and `X` on every other symbol that isn't in a remark. The rest is blank. Its count is the number
  of `X`s.
- A remark begins at its row's first remark symbol that no path reads inside quotes.
- Naming a symbol for remarks changes neither the paths, what each step does, nor which cells are
  reached and undefined. On the map, it only blanks the `X`s in remarks (src/remarks_proofs.stet).
- Swapping one kind of blank for another in a grid changes no path and no mark, and so neither the
  count nor the exit code (src/blanks_proofs.stet).
- There's one warning for each reached cell with an undefined symbol, in order of row and then
  column. Then there's one for each remark whose prose a path lands on, for its leftmost such cell,
  in order of row. There are no others. Each is sent to standard error, even if the listing or an
  earlier warning can't be written.

These are proved about the command as a whole:
- A translation exits with 0 or 1 only if it wrote the listing, the map and every warning. The code
  is then 1 just if a path reaches an undefined symbol. If it only lost a warning, the code is 3. A
  refused input or another failed write exits with 2 or 3.
- A grid in UTF-8 is refused if it has no cells, or has a control character, even in a remark.
  Nothing else in its text gets it refused. Which characters those are is only tested.
- Parsing and translation never run forever, even if the drawn program would. Parsing never crashes,
  and translation can only crash if one of the checks below fails.

These are checked on every run, which crashes if a check fails:
- The listing's blocks, loops, `if`s and jumps follow the flow graph, and have each of its steps
  once. The code that arranges them isn't proved, but the check is proved to accept no wrong
  arrangement. src/control.stet says what each kind of line means.
- The start reaches every step, each loop has been given one entry, and the dominators form a tree.
  The code that arranges the lines assumes all three. Stet's graph library also checks its own work
  in ten functions, which `translate` lists.

These are only tested:
- None of those checks ever fails, so every valid grid and legend get a listing. The tests translate
  thousands of random grids and legends, and every flow graph of up to five steps.
- The files and the legend are read rightly, the right legends are refused, and a cell's symbol and
  its meaning are looked up rightly. The proofs trust this for which of a symbol's lines applies,
  which symbols are starts, which one is for remarks, whether the edges stop, and which move each
  name stands for.
- Each checked line is printed with the right words, keywords, `not`, label, coordinates and arrow.
  The tests run the printed text along every path, beside a separate model of the language.
- The right words of a legend get backticks. It's only proved that they never come out as `stop`,
  `stop: off the edge`, `do nothing` or a jump, begin with `not `, `fail: ` or `}`, or end with `{`.
- The tests of `choice` are in the legend's order, with none for the last move.
- A `remarks` line leaves the listing and the warnings about undefined symbols the same to the
  letter.
- The right characters count as blanks and as control characters. Tests try every character.
- The map's ruler is right, and so is the grid that's shown beside it.
- Each warning and refusal has the right text, including the cell, the symbol and the code point
  that it names. Each failure other than a lost warning exits with the right one of 2 and 3.
