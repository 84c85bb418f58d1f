// How the command's listing is arranged, and how a legend's words are kept apart from its own.
import server/scenarios { CommandResult, run_command }
import ./main { arrows, run_with, with_tool }

test "a test in another's second branch is an else if" with scenarios {
  with_tool(() => {
    lines: List<Str> = [
      arrows,
      "T test south ahead hot",
      "U test south ahead cold",
      "a do wave",
      "b do ring",
      "c do bow",
      "@ stop",
    ]
    expected = """
      1:1 →  if hot \{
      2:1 ↓    wave
      1:2 →  } else if cold \{
      2:2 ↓    ring
             } else \{
      1:3 →    bow
             }
      3:5 →  stop

      Map: 0 unused symbols  (X unused, . used, ~ only skipped)
        12345
      1 ....    TUcv
      2 .. .    ab
      3 .....   >> >@

      """
    expect run_with(lines, "TUcv\nab\n>> >@\n") == CommandResult { stdout: expected }
  })
}

test "a jump past a join leaves a named block" with scenarios {
  with_tool(() => {
    expected = """
             block1: \{
      1:1 →    if not (pop = 0) \{
      1:2 →      if pop = 0 \{ break block1 }
               }
      1:3 →    push 1
             }
      1:4 →  push 2
      1:5 →  stop

      Map: 0 unused symbols  (X unused, . used, ~ only skipped)
        12345
      1 .....   ??12@

      """
    expect run_command("", input: "??12@\n") == CommandResult { stdout: expected }
  })
}

test "a circle of moves is a loop that does nothing" with scenarios {
  with_tool(() => {
    expected = """
      1:1 →  push 1
             loop \{
      1:3 →    do nothing
             }

      Map: 0 unused symbols  (X unused, . used, ~ only skipped)
        123
      1 ...   1>v
      2  ..    ^<

      """
    expect run_command("", input: "1>v\n ^<\n") == CommandResult { stdout: expected }
  })
}

test "a break out of two loops names the outer one" with scenarios {
  with_tool(() => {
    lines: List<Str> = [
      arrows,
      "T test south ahead done",
      "U test south ahead again",
      "a do wave",
      "b do ring",
      "@ stop",
    ]
    expected = """
             loop1: loop \{
      1:2 →    wave
               loop \{
      1:4 →      ring
      1:5 →      if done \{ break loop1 }
      1:6 →      if not again \{ break }
               }
             }
      2:5 ↓  stop

      Map: 0 unused symbols  (X unused, . used, ~ only skipped)
        1234567
      1 .......   >a>bTUv
      2 . . ...       @
      3 . .....     ^  <
      4 .......   ^     <

      """
    expect run_with(lines, ">a>bTUv\n    @\n  ^  <\n^     <\n")
      == CommandResult { stdout: expected }
  })
}

test "a loop with two entries picks one by the variable entry" with scenarios {
  with_tool(() => {
    lines: List<Str> = [arrows, "T test ahead south hot", "a do wave", "b do ring"]
    expected = """
      1:1 →  if hot \{
               entry := 1
             } else \{
               entry := 2
             }
             loop \{
               if entry = 1 \{
      1:3 →      wave
                 entry := 2
               } else \{
      2:3 ←      ring
                 entry := 1
               }
             }

      Map: 0 unused symbols  (X unused, . used, ~ only skipped)
        1234
      1 ....   T>av
      2 ....    ^b<
      3 ....   >  ^

      """
    expect run_with(lines, "T>av\n ^b<\n>  ^\n") == CommandResult { stdout: expected }
  })
}

test "a legend's words that look like the listing's own are in backticks" with scenarios {
  with_tool(() => {
    lines: List<Str> = ["? test skip ahead not ready", "b do break", "s do stop", "@ stop"]
    expect run_with(lines, "?bs@").stdout.lines()[..5] == [
      "1:1 →  if not (`not ready`) \{",
      "1:2 →    `break`",
      "       }",
      "1:3 →  `stop`",
      "1:4 →  stop",
    ]
  })
}

test "words that differ from the listing's own only in spacing or punctuation are in backticks"
    with scenarios {
  with_tool(() => {
    words = each("stop\u{a0}", "\u{200b}stop", "break\u{a0}loop1", "break;", "entry:=2")
    listed = words.replace("\u{a0}", " ").trim()
    expect run_with(["a do {words}", "@ stop"], "a@").stdout.lines()[0] == "1:1 →  `{listed}`"
  })
}

test "a quoted text can't pass for the top of a loop" with scenarios {
  with_tool(() => {
    expect run_with(["\{ quote loop1: while", "@ stop"], "\{x \{@").stdout.lines()[0]
      == "1:1 →  `loop1: while` \{x \{"
  })
}

test "a condition can't close the parenthesis of its not" with scenarios {
  with_tool(() => {
    lines: List<Str> = ["? test skip ahead top is ) or top is (", "a do act", "@ stop"]
    expect run_with(lines, "?a@").stdout.lines()[0] == "1:1 →  if not (`top is ) or top is (`) \{"
  })
}
