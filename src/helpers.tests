// Shortcuts through the program's own code, for tests. The models mustn't call these.
import ./palette
import ./picture
import ./priority
import ./reading
import ./svg
import ./tracing { Tracing }
import ./writing

pub fn traced(grid_text: Str, listed: Str = "") -> Tracing {
  tracing.trace(picture.parse(grid_text), priority.parse(listed))
}

// Returns what `trace` prints for the grid.
pub fn outline_text(grid_text: Str, listed: Str = "") -> Text {
  gathered(add => writing.write(traced(grid_text, listed), add))
}

// Returns what `svg` prints for the outlines, at a scale of 1.
pub fn svg_text(outlines: Str, colors: Str = "") -> Text {
  gathered(add => svg.write(reading.read_with_rings(outlines), palette.parse(colors), 1, add))
}

// Returns all the lines that a writer passes to `add`.
fn gathered<E>(write: fn(fn([u8])) fails E) -> Text {
  var output = List<u8>()
  write(line => output.extend(line))
  output.utf8_lossy()
}
