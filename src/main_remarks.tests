// Where a remark begins, and how the command's map shows it.
import server/scenarios { CommandResult }
import ./legend
import ./main { arrows, run_with, with_tool }

test "a remark is left blank on the map, and isn't counted" with scenarios {
  with_tool(() => {
    expected = """
      1:1 →  wave
      1:2 →  stop

      Map: 2 unused symbols  (X unused, . used, ~ only skipped)
        1234567890123
      1 .. XX           a@ aa ; waves

      """
    expect run_with(["remarks ;", "a do wave", "@ stop"], "a@ aa ; waves\n")
      == CommandResult { stdout: expected }
  })
}

test "without a line for remarks, prose is unused" with scenarios {
  with_tool(() => {
    expected = """
      1:1 →  wave
      1:2 →  stop

      Map: 3 unused symbols  (X unused, . used, ~ only skipped)
        1234567
      1 .. X XX   a@ ; hi

      """
    expect run_with(["a do wave", "@ stop"], "a@ ; hi\n") == CommandResult { stdout: expected }
  })
}

test "a remark begins at its row's first such symbol, and no other symbol begins one"
    with scenarios {
  with_tool(() => {
    lines: List<Str> = ["v go south", "> go east", "# skip", "a do wave", "@ stop", "remarks %"]
    expected = """
      1:1 →  wave
      2:5 →  wave
      2:6 →  stop

      Map: 1 unused symbol  (X unused, . used, ~ only skipped)
        1234567890123
      1 ..              av    % 5% up
      2  ..~..           >#aa@%end
      3                 % a title
      4 X               ;

      """
    expect run_with(lines, "av    % 5% up\n >#aa@%end\n% a title\n;\n")
      == CommandResult { stdout: expected }
  })
}

test "the symbol for remarks may be outside ASCII, and have a meaning too" with scenarios {
  with_tool(() => {
    expected = """
      1:1 →  wave
      1:2 →  fail: undefined symbol Z

      Map: 0 unused symbols  (X unused, . used, ~ only skipped)
        123456789
      1 ..          aZ ※ café

      """
    expect run_with(["※ do ring", "remarks ※", "a do wave"], "aZ ※ café\n") == CommandResult {
      exit_code: 1,
      stdout: expected,
      stderr: "untangle: 1:2: the legend doesn't define Z\n",
    }
  })
}

test "a remark's symbol in a quoted text is only text" with scenarios {
  with_tool(() => {
    lines: List<Str> = [
      "remarks ;",
      "\" quote push",
      ", do print character",
      "9 do push 9",
      "@ stop",
    ]
    expected = """
      1:1 →  push "a;b"
      1:6 →  print character
      1:7 →  stop

      Map: 2 unused symbols  (X unused, . used, ~ only skipped)
        123456789012345
      1 ....... XX        "a;b",@ 99 ; hi

      """
    expect run_with(lines, "\"a;b\",@ 99 ; hi\n") == CommandResult { stdout: expected }
    expect run_with([legend.default_text, "remarks ;"], `"a;b",,,@ 99`).stdout
      .contains("Map: 2 unused symbols")
  })
}

test "a quoted symbol begins no remark even if a path crosses it, unless its text is never reached"
    with scenarios {
  with_tool(() => {
    lines: List<Str> = ["remarks ;", "edges stop", "; do emit", "\" quote push", arrows]
    expected = """
      1:1 →  push "a;b"
      1:3 ↑  emit
      0:3 ↑  stop: off the edge

      Map: 3 unused symbols  (X unused, . used, ~ only skipped)
        12345678
      1 ...... X   "a;b"v 9
      2   ....       ^  <
      3 XX         "c;d" 9

      """
    expect run_with(lines, "\"a;b\"v 9\n  ^  <\n\"c;d\" 9\n") == CommandResult { stdout: expected }
  })
}

test "a start symbol in a remark still counts, and the map shows where it leads" with scenarios {
  with_tool(() => {
    expected = """
      1:7 →  fail: undefined symbol 5

      Map: 2 unused symbols  (X unused, . used, ~ only skipped)
        123456789
      1      ..     ; is $5 x
      2 XX          $@

      """
    expect run_with(["remarks ;", "$ start east", "@ stop"], "; is $5 x\n$@\n") == CommandResult {
      exit_code: 1,
      stdout: expected,
      stderr: """
        untangle: 1:7: the legend doesn't define 5
        untangle: 1:6: a path runs into a remark

        """,
    }
  })
}

test "a SNUSP adder's dead code stands out from its remarks" with scenarios {
  with_tool(() => {
    lines: List<Str> = [
      "$ start east",
      "edges stop",
      "remarks ;",
      "/ mirror /",
      "\\ mirror \\",
      "! skip",
      "? test skip ahead cell = 0",
      "+ do increment",
      "- do decrement",
      "> do move right",
      "< do move left",
      ". do print",
      ", do read",
      "= go ahead",
      "| go ahead",
      "# stop",
    ]
    drawing = """
      ; adds two digits
      $,>,==!/==?\\<.#+ ; read two, print the sum
             |   -     ; take from the second
             \\>+</     ; give to the first

      """
    expected = """
       2:2 →  read
       2:3 →  move right
       2:4 →  read
      2:11 →  while not (cell = 0) \{
      3:12 ↓    decrement
      4:11 ←    move left
      4:10 ←    increment
       4:9 ←    move right
              }
      2:13 →  move left
      2:14 →  print
      2:15 →  stop

      Map: 1 unused symbol  (X unused, . used, ~ only skipped)
        123456789012345678901234567890123456789012
      1
      2 ...............X
      3        .   .
      4        .....

      """
    expect run_with(lines, drawing) == CommandResult { stdout: expected }
  })
}
