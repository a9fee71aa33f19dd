// The command line. This is the only module that reads or writes anything.
import cli
import io
import system
import ./filling
import ./palette { Palette }
import ./picture
import ./priority
import ./reading
import ./svg
import ./tracing
import ./writing

// Turns a grid of labeled cells into nested outlines.
data Options { command: Command }

type Command =
  | trace(file: cli.FileOrDash?, TraceOptions)  // print the outlines of a grid
  | fill(file: cli.FileOrDash?)                 // print the grid that some outlines describe
  | svg(file: cli.FileOrDash?, SvgOptions)      // draw some outlines as SVG

data TraceOptions {
  priority: Text = "",  // which labels connect diagonally, highest first
}

data SvgOptions {
  palette: cli.File?,     // a line for each label, such as 'o' #ffcc00 or '.' none
  scale: svg.Scale = 10,  // how many pixels wide a cell is
}

Options is cli.Cli { command as "COMMAND" }
TraceOptions is cli.Cli { priority as "-p --priority LABELS" }
SvgOptions is cli.Cli { palette as "--palette FILE", scale as "--scale N" }

// Each case holds the message for the user.
type Failure = invalid_input(Text) | invalid_option(Text) | read_failed(Text) | write_failed(Text)

fn read_input(file: cli.FileOrDash?) -> Text {
  bytes = io.reader_or_stdin(file?.path()).read_all() catch e { fail Failure.read_failed("{e}") }
  bytes.into_text() else fail Failure.invalid_input("the input isn't UTF-8")
}

fn run_trace(file: cli.FileOrDash?, options: TraceOptions) {
  // What's written is the tracing of the grid that was read, by the priority list that was given.
  claim if succeeds { print_tracing returned _ }
  claim before print_tracing(written) {
    any read_input(_) returned text {
      written == tracing.trace(picture.parse(text), priority.parse(options.priority))
    }
  }

  order = priority.parse(options.priority) catch e {
    fail Failure.invalid_option("--priority: {e.message()}")
  }

  input = read_input(file)
  cells = picture.parse(input) catch e { fail Failure.invalid_input(e.message()) }
  traced = tracing.trace(cells, order)
  print_tracing(traced)
}

fn print_tracing(traced: tracing.Tracing) {
  proved require traced.is_printable()

  io.with_stdout(add => writing.write(traced, add)) catch e { fail lost_output(e) }
}

fn run_fill(file: cli.FileOrDash?) {
  // Nothing is printed unless the rings and the shapes have both passed their checks.
  claim never uses Stdout except [io.with_stdout]
  claim before io.with_stdout(_) { reading.read returned _ and filling.fill returned _ }
  claim if succeeds {
    any read_input(_) returned text {
      io.printed() == picture.to_text(filling.fill(reading.read(text))).bytes
    }
  }

  input = read_input(file)
  shapes = reading.read(input) catch e { fail Failure.invalid_input(e.message()) }
  cells = filling.fill(shapes) catch e { fail Failure.invalid_input(e.message()) }
  io.with_stdout(add => add(picture.to_text(cells))) catch e { fail lost_output(e) }
}

fn read_palette(given: cli.File?) -> Palette {
  file = given else return Palette {}
  text = io.read_text(file.path()) catch e { fail Failure.read_failed("--palette: {e}") }
  palette.parse(text) catch e {
    fail Failure.invalid_option("--palette: \"{file.text()}\": {e.message()}")
  }
}

fn run_svg(file: cli.FileOrDash?, options: SvgOptions) {
  // Nothing is printed unless the outlines that were read have passed the checks that `fill` makes.
  claim never uses Stdout except [io.with_stdout]
  claim before io.with_stdout(_) {
    any read_input(_) returned text {
      any reading.read_with_rings(parsed) returned ringed {
        parsed == text and any filling.fill(shapes) returned _ { shapes == ringed.shapes }
      }
    }
  }

  claim before read_input(_) { read_palette returned _ }

  colors = read_palette(options.palette)
  input = read_input(file)
  ringed = reading.read_with_rings(input) catch e { fail Failure.invalid_input(e.message()) }

  // Only filling finds a gap or an overlap.
  _ = filling.fill(ringed.shapes) catch e { fail Failure.invalid_input(e.message()) }
  io.with_stdout(add => svg.write(ringed, colors, options.scale, add)) catch e {
    fail lost_output(e)
  }
}

fn lost_output(error: io.Error) -> Failure { :write_failed("the output is incomplete: {error}") }

fn run(command: Command) {
  match command {
    :trace(file, options) => run_trace(file, options)
    :fill(file) => run_fill(file)
    :svg(file, options) => run_svg(file, options)
  }
}

fn report(exit_code: u8, message: Str) -> u8 {
  io.report(exit_code, "outline: {system.unquoted_line(message)}")
}

fn main() -> u8 {
  claim never panics

  options = cli.read<Options>("outline", reject_repeats: true) catch e { return cli.report(e) }
  run(options.command) catch failure {
    return match failure {
      :invalid_input(message) => report(1, message)
      :invalid_option(message) | :read_failed(message) => report(2, message)
      :write_failed(message) => report(3, message)
    }
  }

  0
}
