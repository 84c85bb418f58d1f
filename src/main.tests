// These tests run the real main on a simulated machine. Here are its input, its output and the
// examples, and each of the files main_*.tests has one more subject.
import server/scenarios { CommandResult, run_command, start_command, write_file }

pub fn with_tool(scene: fn()) { scenarios.run(main, autostart: false, scene) }

pub fn run_with(legend_lines: [Str], drawing: Str) -> CommandResult {
  write_file("my.legend", legend_lines.join("\n"))
  run_command("-l my.legend", input: drawing)
}

pub const arrows = "> go east\n< go west\n^ go north\nv go south"

test "the grid comes from a file or from standard input" with scenarios {
  with_tool(() => {
    write_file("a.grid", "\u{feff}1.@\n")
    from_file = run_command("a.grid")
    expect from_file.exit_code == 0 and from_file.stdout.ends_with("1 ...   1.@\n")
    expect run_command("", input: "1.@") == from_file
    expect run_command("-", input: "1.@\r\n") == from_file
  })
}

test "a byte-order mark and a CR LF aren't in a text that runs around the grid" with scenarios {
  with_tool(() => {
    write_file("my.grid", "\u{feff}\"@1\r\n")
    expected = """
      1:1 →  push "@1"
      1:2 →  stop

      Map: 0 unused symbols  (X unused, . used, ~ only skipped)
        123
      1 ...   "@1

      """
    expect run_command("my.grid") == CommandResult { stdout: expected }
  })
}

test "a legend of your own replaces the built-in one" with scenarios {
  with_tool(() => {
    expect run_with(["1 stop"], "1.@").stdout.ends_with("1 .XX   1.@\n")

    write_file("same.legend", run_command("--show-legend").stdout)
    expect run_command("--legend same.legend", input: "?1@2") == run_command("", input: "?1@2")
  })
}

test "the listing comes first, and then the map" with scenarios {
  with_tool(() => {
    expected = """
      1:1 →  push "Hi"
      1:7 →  print character
      1:8 →  stop

      Map: 1 unused symbol  (X unused, . used, ~ only skipped)
        123456789
      1 .....~..X   "Hi"#1,@2

      """
    expect run_command("", input: `"Hi"#1,@2`) == CommandResult { stdout: expected }
  })
}

test "a reader that goes away is reported as lost output" with scenarios {
  with_tool(() => {
    write_file("a.grid", "1.@")
    process = start_command("a.grid")
    process.close_output()
    expect process.wait_for_exit(1m) == 3
  })
}

const countdown_grid: Str = embed "../examples/countdown.grid"
const countdown_listing: Str = embed "../examples/countdown.listing"
const coin_grid: Str = embed "../examples/coin.grid"
const coin_legend: Str = embed "../examples/coin.legend"
const coin_listing: Str = embed "../examples/coin.listing"
const robot_grid: Str = embed "../examples/robot.grid"
const robot_legend: Str = embed "../examples/robot.legend"
const robot_listing: Str = embed "../examples/robot.listing"

test "each grid in examples/ gives its listing" with scenarios {
  with_tool(() => {
    expect run_command("", input: countdown_grid) == CommandResult { stdout: countdown_listing }
    expect run_with([robot_legend], robot_grid) == CommandResult { stdout: robot_listing }
    expect run_with([coin_legend], coin_grid) == CommandResult { stdout: coin_listing }
  })
}

test "an example that's pasted with no-break spaces is translated as before" with scenarios {
  with_tool(() => {
    pasted = countdown_grid.replace(" ", "\u{a0}")

    // Only the grid that's shown beside the map is different.
    var expected: Text = countdown_listing
    for row in countdown_grid.lines() {
      expected = expected.replace("{row}\n", "{row.replace(" ", "\u{a0}")}\n")
    }

    expect run_command("", input: pasted) == CommandResult { stdout: expected }
  })
}
