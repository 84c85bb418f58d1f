// The command's warnings: first those about undefined symbols, and then those about remarks.
import server/scenarios { CommandResult, run_command, start_command, write_file }
import ./legend
import ./main { arrows, run_with, with_tool }

test "an undefined symbol that's reached is reported once, and the rest is translated"
    with scenarios {
  with_tool(() => {
    result = run_command("", input: "_1é2\nnever reached")
    expect result.exit_code == 1
    expect result.stderr == "untangle: 1:3: the legend doesn't define é (U+00E9)\n"
    expect result.stdout.count("fail: undefined symbol é\n") == 2
    expect result.stdout.contains("Map: 12 unused symbols")
  })
}

const warnings_of_xy = """
  untangle: 1:2: the legend doesn't define x
  untangle: 1:3: the legend doesn't define y

  """

test "each reached cell with an undefined symbol gets a warning, in order" with scenarios {
  with_tool(() => {
    expected = """
      1:1 →  if pop = 0 \{
      1:2 →    fail: undefined symbol x
             }
      1:3 ←  fail: undefined symbol y

      Map: 0 unused symbols  (X unused, . used, ~ only skipped)
        123
      1 ...   _xy

      """
    expect run_command("", input: "_xy\n")
      == CommandResult { exit_code: 1, stdout: expected, stderr: warnings_of_xy }

    expect run_command("", input: "|\n_xx\nz\n_ y").stderr.lines() == [
      "untangle: 2:2: the legend doesn't define x",
      "untangle: 2:3: the legend doesn't define x",
      "untangle: 4:3: the legend doesn't define y",
    ]
  })
}

test "the warnings aren't lost with the listing" with scenarios {
  with_tool(() => {
    write_file("a.grid", "_xy")
    process = start_command("a.grid")
    process.close_output()
    expect process.wait_for_exit(1m) == 3
    expect process.stderr().starts_with("{warnings_of_xy}untangle: the output is incomplete")
  })
}

test "a warning gives the code point of a symbol outside ASCII" with scenarios {
  with_tool(() => {
    (symbol, code) = each(("\u{200b}", "200B"), ("о", "043E"), ("😀", "1F600"))
    expected = """
      1:1 →  push 1
      1:2 →  fail: undefined symbol {symbol}

      Map: 2 unused symbols  (X unused, . used, ~ only skipped)
        1234
      1 ..XX   1{symbol}.@

      """
    expect run_command("", input: "1{symbol}.@\n") == CommandResult {
      exit_code: 1,
      stdout: expected,
      stderr: "untangle: 1:2: the legend doesn't define {symbol} (U+{code})\n",
    }
  })
}

test "a cell that's undefined for two headings gets one warning" with scenarios {
  with_tool(() => {
    lines: List<Str> = [
      arrows,
      "? choose north,south,east toss",
      "- heading east go ahead",
      "- heading west go ahead",
      "@ stop",
      "S start east",
    ]
    expected = """
      2:2 →  choice := toss
             if choice = north \{
      2:3 ↓    fail: undefined symbol -
             }
             if choice = south \{
      2:3 ↑    fail: undefined symbol -
             }
      2:4 →  stop

      Map: 0 unused symbols  (X unused, . used, ~ only skipped)
        1234
      1  ..     >v
      2 ....   S?-@
      3  ..     >^

      """
    expect run_with(lines, " >v\nS?-@\n >^\n") == CommandResult {
      exit_code: 1,
      stdout: expected,
      stderr: "untangle: 2:3: the legend doesn't define - heading north or south\n",
    }
  })
}

test "a path that takes a remark's prose for code gets a warning" with scenarios {
  with_tool(() => {
    expected = """
      1:1 →  push 1
      2:6 ↓  swap
      3:6 ↓  print number
      4:6 ↓  stop

      Map: 0 unused symbols  (X unused, . used, ~ only skipped)
        1234567890
      1 ......       1    v
      2      .       ; it swaps
      3      .            .
      4      .            @

      """
    expect run_with([legend.default_text, "remarks ;"], "1    v\n; it swaps\n     .\n     @\n")
      == CommandResult { stdout: expected, stderr: "untangle: 2:6: a path runs into a remark\n" }
  })
}

test "a path that begins in a remark gets a warning" with scenarios {
  with_tool(() => {
    lines: List<Str> = ["remarks ;", "edges stop", "$ start east", "a do wave", "@ stop"]
    expected = """
      1:14 →  stop: off the edge

      Map: 3 unused symbols  (X unused, . used, ~ only skipped)
        1234567890123
      1             .   ; paid in US$
      2 XXX             $a@

      """
    expect run_with(lines, "; paid in US$\n$a@\n")
      == CommandResult { stdout: expected, stderr: "untangle: 1:13: a path runs into a remark\n" }
  })
}

test "a remark gets one warning, which isn't for its own symbol or a blank" with scenarios {
  with_tool(() => {
    expected = """
      1:1 →  wave
      1:2 →  emit
      1:4 →  wave
      1:5 →  stop

      Map: 0 unused symbols  (X unused, . used, ~ only skipped)
        123456789
      1 .....       a; a@ aaa

      """
    expect run_with(["remarks ;", "; do emit", "a do wave", "@ stop"], "a; a@ aaa\n")
      == CommandResult { stdout: expected, stderr: "untangle: 1:4: a path runs into a remark\n" }
  })
}
