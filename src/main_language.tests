// What the command makes of each form of line in a legend, and of blanks and rare characters.
import server/scenarios { CommandResult, run_command }
import ./main { arrows, run_with, with_tool }

test "a symbol can mean something else for one heading" with scenarios {
  with_tool(() => {
    lines: List<Str> = [
      arrows,
      "T heading south test west east hot",
      "T go ahead",
      "T heading west do ring",
      "a do wave",
      "@ stop",
    ]
    expected = """
      1:2 →  wave
      2:3 ↓  if not hot \{
      2:5 →    stop
             }
      2:2 ←  ring
      2:1 ←  stop

      Map: 0 unused symbols  (X unused, . used, ~ only skipped)
        12345
      1 ...     Tav
      2 .....   @TTT@

      """
    expect run_with(lines, "Tav\n@TTT@\n") == CommandResult { stdout: expected }
  })
}

test "a SNUSP program begins at its $, and ends by leaving the grid" with scenarios {
  with_tool(() => {
    lines: List<Str> = [
      "$ start east",
      "/ mirror /",
      "\\ mirror \\",
      "! skip",
      "? test skip ahead cell = 0",
      "+ do increment",
      "- do decrement",
      ". do print",
      "edges stop",
    ]
    expected = """
       2:3 →  increment
       2:4 →  increment
       2:7 →  while not (cell = 0) \{
       1:7 ←    decrement
              }
       2:9 →  print
      2:11 →  stop: off the edge

      Map: 0 unused symbols  (X unused, . used, ~ only skipped)
        1234567890
      1      ...          /-\\
      2  .........    $++!\\?/.$

      """
    expect run_with(lines, "     /-\\\n $++!\\?/.$\n") == CommandResult { stdout: expected }
  })
}

test "a skip or a text ends at an edge that stops" with scenarios {
  with_tool(() => {
    lines: List<Str> = [
      "edges stop",
      "S start north",
      "\" quote say",
      "# skip",
      "_ test east west hot",
      "@ stop",
    ]
    expected = """
      1:3 ↑  if not hot \{
      1:0 ←    stop: off the edge
             }
      1:4 →  say "hi
      1:7 →  stop: off the edge

      Map: 1 unused symbol  (X unused, . used, ~ only skipped)
        123456
      1 ~.....   @#_"hi
      2   .        S
      3 X        S

      """
    expect run_with(lines, "@#_\"hi\n  S\nS\n") == CommandResult { stdout: expected }
  })
}

test "a die picks one of four directions" with scenarios {
  with_tool(() => {
    lines: List<Str> = [
      arrows,
      "? choose north,east,south,west random",
      "1 do push 1",
      "2 do push 2",
      "3 do push 3",
      "4 do push 4",
      ". do print number",
      "@ stop",
      "S start south",
      "T start east",
    ]
    expected = """
             loop \{
      2:3 →    choice := random
               if choice = north \{
      1:4 →      push 1
                 break
               }
               if choice = east \{
      2:4 →      push 2
                 break
               }
               if choice = south \{
      3:4 →      push 3
                 break
               }
             }
      3:6 →  print number
      3:7 →  stop

      Map: 1 unused symbol  (X unused, . used, ~ only skipped)
        1234567
      1   ...       >1v
      2 .....     T>?2v
      3   .....     >3>.@
      4   X         9

      """
    expect run_with(lines, "  >1v\nT>?2v\n  >3>.@\n  9\n") == CommandResult { stdout: expected }
  })
}

test "a choice can turn or skip off the edge" with scenarios {
  with_tool(() => {
    lines: List<Str> = [
      "edges stop",
      "% choose left,skip,right left hand",
      "a do wave",
      "b do make a choice",
      "@ stop",
    ]
    expected = """
      1:1 →  `make a choice`
      1:2 →  choice := left hand
             if choice = left \{
      0:2 ↑    stop: off the edge
             }
             if choice = skip \{
      1:4 →    stop: off the edge
             }
      2:2 ↓  wave
      3:2 ↓  stop: off the edge

      Map: 0 unused symbols  (X unused, . used, ~ only skipped)
        123
      1 ..~   b%a
      2  .     a

      """
    expect run_with(lines, "b%a\n a\n") == CommandResult { stdout: expected }
  })
}

test "any kind of blank takes one cell, and is printed as it was drawn" with scenarios {
  with_tool(() => {
    drawing = "\"a\u{a0}b\"\u{3000}#\u{2009},@\u{a0}9\n"
    expected = """
       1:1 →  push "a\u{a0}b"
       1:9 →  print character
      1:10 →  stop

      Map: 1 unused symbol  (X unused, . used, ~ only skipped)
        123456789012
      1 .......~.. X   {drawing}
      """
    expect run_command("", input: drawing) == CommandResult { stdout: expected }
    expect run_command("", input: "@\u{a0}").stdout.ends_with("\n1 .    @\u{a0}\n")
  })
}

test "any kind of blank separates a legend's words" with scenarios {
  with_tool(() => {
    lines: List<Str> = [
      "\u{a0}// Pasted",
      "a\u{a0} do\u{a0}step\u{3000}\u{a0}forward\u{a0}",
      "\u{a0}",
      "@\u{a0}stop",
    ]
    expected = """
      1:1 →  step forward
      1:2 →  stop

      Map: 0 unused symbols  (X unused, . used, ~ only skipped)
        12
      1 ..   a@

      """
    expect run_with(lines, "a@\n") == CommandResult { stdout: expected }
  })
}

test "a trailing blank widens the grid for a skip, and a legend has no comment after its words"
    with scenarios {
  with_tool(() => {
    lines: List<Str> = ["< go west", "v go south", "# skip", "a do wave // twice", "@ stop"]
    expected = """
      2:5 ←  wave // twice
      2:4 ←  stop

      Map: 0 unused symbols  (X unused, . used, ~ only skipped)
        123456
      1 ...        v
      2 .....~   # <@a

      """
    expect run_with(lines, "  v\n# <@a \n") == CommandResult { stdout: expected }
  })
}

test "a private-use character is a symbol like any other" with scenarios {
  with_tool(() => {
    (wave, text, unknown) = ("\u{10fe80}", "\u{10feff}", "\u{10fea0}")
    expected = """
      1:1 →  wave
      1:2 →  push "{text}"
      1:5 →  fail: undefined symbol {unknown}

      Map: 0 unused symbols  (X unused, . used, ~ only skipped)
        12345
      1 .....   {wave}"{text}"{unknown}

      """
    expect run_command("", input: "\"{wave}\"@").stdout.lines().first_items(2)
      == ["1:1 →  push \"{wave}\"", "1:4 →  stop"]
    expect run_with(["{wave} do wave", "\" quote push"], "{wave}\"{text}\"{unknown}\n")
      == CommandResult {
        exit_code: 1,
        stdout: expected,
        stderr: "untangle: 1:5: the legend doesn't define {unknown} (U+10FEA0)\n",
      }
  })
}
