// These tests run the real main on a simulated machine.
import server/scenarios { CommandResult, run_command, start_command }

fn with_tool(scene: fn()) {
  scenarios.run(main, autostart: false, files: [("checker", "ab\nba\n")], scene)
}

fn refusal(exit_code: Int, message: Str) -> CommandResult {
  CommandResult { exit_code, stderr: "outline: {message}\n" }
}

test "trace reads a file or standard input" with scenarios {
  with_tool(() => {
    expect run_command("trace checker") == CommandResult { stdout: "size 2 2\n" }
    expect run_command("trace", input: "ab\nba\n") == run_command("trace checker")
    expect run_command("trace -", input: "ab\nba\n") == run_command("trace checker")
  })
}

test "trace says what's wrong with its input" with scenarios {
  with_tool(() => {
    expect run_command("trace") == refusal(1, "line 1 has no cells")
    expect run_command("trace", input: "ab\na\n")
      == refusal(1, "line 2 has 1 cell, but line 1 has 2")
    expect run_command("trace", input: "a\tb\n")
      == refusal(1, "line 1, column 2: U+0009 is invisible, so it can't be a label")
    expect run_command("trace", input: [0xff]) == refusal(1, "the input isn't UTF-8")
    expect run_command("trace missing") == refusal(2, "\"missing\": no such file or folder")
  })
}

test "a reader that goes away ends the tool with 141" with scenarios {
  with_tool(() => {
    process = start_command("trace checker")
    process.close_output()
    expect process.wait_for_exit(1m) == 141
  })
}
