// A plain viewer for the SVG that README.md and NOTES.md describe. It calls none of the program's
// code, and fails the test on any other text.

// A path that covers a cell, with its group's label and color as they're written.
pub data Cover { region: Int, label: Text, color: Text }

// All the paths that cover each cell.
pub type View = List<List<List<Cover>>>

type Spot = (Int, Int)

fn number(word: Str) -> Int { word.parse_digits(10) else panic("it's a number") }

// Returns the attributes' values, in a line that has the pattern's text around them.
fn values_in(line: Str, pattern: Str) -> List<Text> {
  (parts, wanted) = (line.split('"').list(), pattern.split('"').list())
  expect parts.size == wanted.size
  var values = List<Text>()
  for at, part in parts {
    if wanted[at] == "*" { values.push(part) } else { expect part == wanted[at] }
  }

  values
}

// Takes a ring without its M and its Z.
fn spots_of(ring: Str) -> List<Spot> {
  numbers = ring.replace("H", " ").replace("V", " ").split(' ').map(word => number(word))
  moves = ring.bytes.filter(byte => byte is 'H' | 'V')
  expect numbers.size == moves.size + 2
  var spots: List<Spot> = [(numbers[0], numbers[1])]
  for at, move in moves {
    (x, y) = spots[at]
    spots.push(if move == 'H' { (numbers[at + 2], y) } else { (x, numbers[at + 2]) })
  }

  spots
}

// Checks where the ring starts, and that it turns at each point. Then it counts the times that the
// ring goes around each cell.
fn wind(spots: [Spot], edit counts: List<List<Int>>) {
  for at, (x, y) in spots {
    (last_x, last_y) = spots[(at + spots.size - 1) % spots.size]
    (next_x, next_y) = spots[(at + 1) % spots.size]
    expect at == 0 or (y, x) > (spots[0].1, spots[0].0)
    expect (x == next_x) != (y == next_y) and (x == next_x) != (x == last_x)
    for row in min(y, next_y)..max(y, next_y) {
      for west in 0..x { counts[row][west] += (next_y - y).sign() }
    }
  }
}

fn draw(edit cells: View, line: Str, label: Str, color: Str) {
  values = values_in(line, `    <path id="*" d="*"/>`)
  region = number(values[0].trim_prefix("region-"))
  expect values[1].starts_with("M") and values[1].ends_with("Z")
  var counts = cells.map(row => List.filled(row.size, 0))
  for ring in values[1][1..values[1].size - 1].split_text("Z M") {
    wind(spots_of(ring), edit counts)
  }

  for y, row in counts {
    for x, count in row {
      // With these counts, SVG's two fill rules agree.
      expect count is 0 | 1
      if count == 1 { cells[y][x].push(Cover { region, label, color }) }
    }
  }
}

const svg_tag = `<svg xmlns="http://www.w3.org/2000/svg" width="*" height="*" viewBox="*" `
  + `shape-rendering="crispEdges">`

pub fn view(svg: Str) -> View {
  lines = svg.lines()
  expect svg.ends_with("\n</svg>\n")
  size = values_in(lines[0], svg_tag)[2].split(' ').map(word => number(word))
  expect size is [0, 0, _, _]
  var cells = List.filled(size[3], List.filled(size[2], List<Cover>())), at = 1
  while at < lines.size - 1 {
    group = values_in(lines[at], `  <g data-label="*" fill="*">`)
    at += 1
    expect lines[at] != "  </g>"
    while lines[at] != "  </g>" {
      draw(edit cells, lines[at], group[0], group[1])
      at += 1
    }

    at += 1
  }

  cells
}

// Returns the labels that are seen, as a grid's text. No cell may have a gap or an overlap.
pub fn grid_of(svg: Str) -> Text {
  cells = view(svg)
  expect cells.all(row => row.all(covers => covers.size == 1))
  cells.map(row => row.map(covers => covers[0].label).join("") + "\n").join("")
}
