// The input that the command refuses, and what it says then.
import server/scenarios { CommandResult, run_command, write_file }
import ./main { run_with, with_tool }
import ./model
import ./samples

fn refusal(message: Str) -> CommandResult {
  CommandResult { exit_code: 2, stderr: "untangle: {message}\n" }
}

test "a wrong option is refused" with scenarios {
  with_tool(() => {
    result = run_command("--unknown", input: "@")
    expect result.exit_code == 2 and result.stdout == ""
  })
}

test "a grid that can't be read is refused" with scenarios {
  with_tool(() => {
    write_file("tab.grid", "v\n>\t@\n")
    write_file("binary.grid", [u8(0xff)])
    expect run_command("missing") == refusal("missing: no such file or folder")
    expect run_command("binary.grid") == refusal("binary.grid: it isn't UTF-8 text")
    expect run_command("tab.grid")
      == refusal("tab.grid: 2:2: a tab or a control character can't be in a grid (U+0009)")
    for empty in ["\n", "\n\n"] {
      expect run_command("", input: empty) == refusal("standard input: the grid has no cells")
    }
  })
}

test "a legend that can't be read is refused" with scenarios {
  with_tool(() => {
    write_file("twice.legend", "@ stop\n@ skip\n")
    expect run_command("-l missing", input: "@") == refusal("missing: no such file or folder")
    expect run_command("-l twice.legend", input: "@")
      == refusal("twice.legend: line 2: this symbol is already defined")
  })
}

test "a legend whose lines end in CR alone is refused" with scenarios {
  with_tool(() => {
    text = each("a do act\r@ stop\r", "// Mine\ra do act\r@ stop\r")
    expect run_with([text], "a@") == refusal("my.legend: line 1: a line has to end in LF or CR LF")
  })
}

test "a no-break space can't be given a meaning" with scenarios {
  with_tool(() => {
    expect run_with(["@ stop", "\u{a0} go back"], "\u{a0}@\n")
      == refusal("my.legend: line 2: a symbol is one character, with a space after it")
  })
}

test "a second line for the edges is refused" with scenarios {
  with_tool(() => {
    expect run_with(["edges stop", "@ heading east stop", "@ stop", "edges stop"], "@\n")
      == refusal("my.legend: line 4: the edges are already set")
  })
}

test "a choice that repeats a move is refused" with scenarios {
  with_tool(() => {
    expect run_with(["@ stop", "? choose left,right,left toss"], "@\n")
      == refusal("my.legend: line 2: a choice's moves have to be different")
  })
}

test "a wrong line for remarks is refused, and so is a second one" with scenarios {
  with_tool(() => {
    expected = "expected one character, the symbol that begins a remark"
    expect run_with(["@ stop", "remarks ;;"], "@\n") == refusal("my.legend: line 2: {expected}")
    expect run_with(["@ stop", "// no symbol follows", "remarks"], "@\n")
      == refusal("my.legend: line 3: {expected}")
    expect run_with(["remarks ; too", "@ stop"], "@\n")
      == refusal("my.legend: line 1: expected the end of the line")
    expect run_with(["remarks ;", "@ stop", "remarks ;"], "@\n")
      == refusal("my.legend: line 3: the symbol for remarks is already set")
  })
}

test "a refusal names the character that can't be seen" with scenarios {
  with_tool(() => {
    expect run_with(["remarks ;", "1 do push 1", "@ stop"], "1@ ; hi\u{200f}\n")
      == refusal("standard input: 1:8: a tab or a control character can't be in a grid (U+200F)")
    expect run_with(["@ stop", "a do ring\u{7} twice\u{200e}"], "@\n")
      == refusal("my.legend: line 2: a control character can't be in a legend (U+0007)")
  })
}

// A legend's tabs and line endings aren't among the characters that this refusal is about.
test "a refusal names any control character, if it's the first of several" with scenarios {
  with_tool(() => {
    refused = samples.every_char().filter(symbol => model.is_refused(symbol) and symbol != '\n')
    for symbol in refused {
      ending = "({model.code_point_of(symbol)})"
      expect run_command("", input: "@\né{symbol}\u{1b}\n\u{7}")
        == refusal("standard input: 2:2: a tab or a control character can't be in a grid {ending}")

      if symbol is '\t'..='\r' | '\u{85}' | '\u{2028}' | '\u{2029}' { continue }
      for line in ["{symbol} do a\u{1b}", "\r\té\tdo\u{a0}a{symbol}\u{1b} \u{7}"] {
        expect run_with(["// \u{7}", line, "\u{7}"], "@")
          == refusal("my.legend: line 2: a control character can't be in a legend {ending}")
      }
    }
  })
}
