// Runs the real main on a simulated machine. The tests here are of the command line as a whole, and
// those in commands/ use these helpers for each command and rule.
import server/scenarios { CommandResult, run_command, start_command }
import ./commands/samples { one_cell }

pub fn with_tool(scene: fn()) {
  scenarios.run(main, autostart: false, files: [("checker", "ab\nba\n")], scene)
}

pub fn refusal(exit_code: Int, message: Str) -> CommandResult {
  CommandResult { exit_code, stderr: "outline: {message}\n" }
}

pub fn expect_output(command: Str, input: Str, stdout: Str) {
  with_tool(() => expect run_command(command, input: input) == CommandResult { stdout })
}

// Both commands that read outlines refuse these, in these words.
pub fn expect_refusal(outlines: Str, problem: Str) {
  with_tool(() => {
    for command in ["fill", "svg"] {
      expect run_command(command, input: outlines) == refusal(1, problem)
    }
  })
}

pub fn svg_with_palette(colors: [u8], outlines: [u8], options: Str = "") -> CommandResult {
  scenarios.write_file("colors.txt", colors)
  run_command("svg --palette colors.txt {options}", input: outlines)
}

// The first line of an SVG, for a grid of this size.
pub fn svg_tag(width: Int, height: Int, scale: Int = 10) -> Text {
  `<svg xmlns="http://www.w3.org/2000/svg" `
    + "width=\"{width * scale}\" height=\"{height * scale}\" viewBox=\"0 0 {width} {height}\" "
    + "shape-rendering=\"crispEdges\">\n"
}

// None of these files exists, so reading one first would give another message.
test "an option that's given twice is refused, however it's spelled" with scenarios {
  (command, option) = each(
    ("trace -p b --priority=a", "--priority"),
    ("trace --priority b missing --priority a", "--priority"),
    ("trace --priority= -pa missing", "--priority"),
    ("trace -p a -p a missing", "--priority"),
    ("svg --palette base.txt --palette extra.txt", "--palette"),
    ("svg --palette=base.txt --scale 3 missing --palette base.txt", "--palette"),
    ("svg --scale 3 --scale 3", "--scale"),
    ("svg --scale=10 --palette base.txt missing --scale 3", "--scale"),
  )
  with_tool(() => {
    expect run_command(command, input: one_cell)
      == refusal(2, "{option} was given twice (see --help)")
  })
}

test "a reader that goes away ends the tool with 141" with scenarios {
  with_tool(() => {
    process = start_command("trace checker")
    process.close_output()
    expect process.wait_for_exit(1m) == 141
  })
}
