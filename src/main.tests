// These tests run the real main on a simulated machine.
import server/scenarios { CommandResult, run_command, write_file }

fn with_tool(scene: fn()) { scenarios.run(main, autostart: false, scene) }

fn refusal(message: Str) -> CommandResult {
  CommandResult { exit_code: 2, stderr: "untangle: {message}\n" }
}

test "the grid comes from a file or from standard input" with scenarios {
  with_tool(() => {
    write_file("a.grid", "\u{feff}1.@\n")
    from_file = run_command("a.grid")
    expect from_file == CommandResult { stdout: "1 by 3\n" }
    expect run_command("", input: "1.@") == from_file
    expect run_command("-", input: "1.@\r\n") == from_file
  })
}

test "a grid that can't be read is refused" with scenarios {
  with_tool(() => {
    write_file("tab.grid", "v\n>\t@\n")
    write_file("binary.grid", [u8(0xff)])
    expect run_command("missing") == refusal("missing: no such file or folder")
    expect run_command("binary.grid") == refusal("binary.grid: it isn't UTF-8 text")
    expect run_command("tab.grid")
      == refusal("tab.grid: 2:2: a tab or a control character can't be in a grid")
    expect run_command("", input: "\n") == refusal("standard input: the grid has no cells")
  })
}
