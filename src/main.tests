// These tests run the real main on a simulated machine.
import server/scenarios { CommandResult, run_command, start_command }

fn with_tool(scene: fn()) {
  scenarios.run(main, autostart: false, files: [("checker", "ab\nba\n")], scene)
}

fn refusal(exit_code: Int, message: Str) -> CommandResult {
  CommandResult { exit_code, stderr: "outline: {message}\n" }
}

const checker_outlines = """
  size 2 2

  border 1 left outside right 2 points 1,0 2,0 2,1
  border 2 left 2 right 1 points 1,0 1,1 2,1
  border 3 left 1 right outside points 1,0 0,0 0,1
  border 4 left 1 right 3 points 0,1 1,1 1,2
  border 5 left 3 right outside points 0,1 0,2 1,2
  border 6 left outside right 1 points 2,1 2,2 1,2

  region 1 'a' area 2 outer -3 +2 +6 -4
  region 2 'b' area 1 outer +1 -2
  region 3 'b' area 1 outer +4 -5

  """

test "trace reads a file or standard input" with scenarios {
  with_tool(() => {
    expect run_command("trace checker") == CommandResult { stdout: checker_outlines }
    expect run_command("trace", input: "ab\nba\n") == run_command("trace checker")
    expect run_command("trace -", input: "ab\nba\n") == run_command("trace checker")
  })
}

test "--priority decides who connects" with scenarios {
  with_tool(() => {
    expect run_command("trace checker --priority ab").stdout == checker_outlines
    expect run_command("trace checker --priority ba").stdout.contains("region 2 'b' area 2 ")
    expect run_command("trace -p '- b' checker").stdout.contains("region 2 'b' area 2 ")
    expect run_command("trace checker -p aba") == refusal(2, "--priority: 'a' is listed twice")
  })
}

test "trace says what's wrong with its input" with scenarios {
  with_tool(() => {
    expect run_command("trace") == refusal(1, "line 1 has no cells")
    expect run_command("trace", input: "ab\na\n")
      == refusal(1, "line 2 has 1 cell, but line 1 has 2")
    expect run_command("trace", input: "a\tb\n")
      == refusal(1, "line 1, column 2: U+0009 is invisible, so it can't be a label")
    expect run_command("trace", input: [0xff]) == refusal(1, "the input isn't UTF-8")
    expect run_command("trace missing") == refusal(2, "\"missing\": no such file or folder")
  })
}

test "a reader that goes away ends the tool with 141" with scenarios {
  with_tool(() => {
    process = start_command("trace checker")
    process.close_output()
    expect process.wait_for_exit(1m) == 141
  })
}
