// The command line. This is the only module that reads or writes anything.
import cli
import io
import system
import ./picture

// Turns a grid of labeled cells into nested outlines.
data Options { command: Command }

type Command =
  | trace(file: cli.FileOrDash?)  // print the outlines of a grid

Options is cli.Cli { command as "COMMAND" }

// Each case holds the message for the user.
type Failure = invalid_input(Text) | read_failed(Text) | write_failed(Text)

fn read_input(file: cli.FileOrDash?) -> Text {
  bytes = io.reader_or_stdin(file?.path()).read_all() catch e { fail Failure.read_failed("{e}") }
  bytes.into_text() else fail Failure.invalid_input("the input isn't UTF-8")
}

fn print_outlines(file: cli.FileOrDash?) {
  input = read_input(file)
  grid = picture.parse(input) catch e { fail Failure.invalid_input(e.message()) }
  io.with_stdout(add => add("size {grid.width} {grid.height}\n")) catch e {
    fail Failure.write_failed("the output is incomplete: {e}")
  }
}

fn run(command: Command) {
  match command {
    :trace(file) => print_outlines(file)
  }
}

fn report(exit_code: u8, message: Str) -> u8 {
  io.report(exit_code, "outline: {system.unquoted_line(message)}")
}

fn main() -> u8 {
  options = cli.read<Options>("outline") catch e { return cli.report(e) }
  run(options.command) catch failure {
    return match failure {
      :invalid_input(message) => report(1, message)
      :read_failed(message) => report(2, message)
      :write_failed(message) => report(3, message)
    }
  }

  0
}
