// Edits traced text as a user might, and compares `fill` with a plain model that paints each
// region's rings. The program fills by borders, so the two share no code and no method. An edit
// that fills has to give the same grid as SVG. Each edit is tried again with some rings left out.
import random
import ./filling
import ./helpers
import ./model
import ./picture
import ./reading
import ./viewer

type Spot = (Int, Int)

fn number(word: Str) -> Int { word.to_int() else panic("it's a number") }

fn spot(word: Str) -> Spot {
  (x, y) = word.cut(',')
  (number(x), number(y else panic("it's a point")))
}

// Returns each point that a line through these corners passes.
fn spots_along(corners: [Spot]) -> List<Spot> {
  var spots: List<Spot> = [corners[0]], (x, y) = corners[0]
  for (to_x, to_y) in corners {
    while (x, y) != (to_x, to_y) {
      (x, y) = (x + (to_x - x).sign(), y + (to_y - y).sign())
      spots.push((x, y))
    }
  }

  spots
}

// Returns the points around each of a region's rings, or none if one is open.
fn rings_of(words: [Text], borders: Map<Int, List<Spot>>) -> List<List<Spot>>? {
  var rings = List<List<Spot>>()
  for word in words {
    if word == "outer" or word == "hole" {
      rings.push([])
      continue
    }

    border = borders[number(word).abs()]
    spots = if word.starts_with("-") { border.reversed() } else { border }
    edit ring = rings[rings.size - 1]
    if ring.pop() is some(end) and end != spots[0] { return none }
    ring.extend(spots)
  }

  if rings.all(ring => ring.first() == ring.last()) { rings } else { none }
}

// Returns the points along each border that names the region, with the region on the right.
fn paths_beside(region: Str, lines: [List<Text>]) -> List<List<Spot>> {
  var paths = List<List<Spot>>()
  for line in lines.filter(line => line[0] == "border") {
    if line[5] == region { paths.push(spots_of(line)) }
    if line[3] == region { paths.push(spots_of(line).reversed()) }
  }

  paths
}

fn spots_of(border_line: [Text]) -> List<Spot> {
  spots_along(border_line[7..].map(word => spot(word)))
}

// Returns each point where more of the paths end than start.
fn dead_ends(paths: [List<Spot>]) -> List<Spot> {
  ends = paths.map(path => path[path.size - 1])
  ends.filter(end => ends.count(other => other == end) > paths.count(path => path[0] == end))
}

// Returns the paths around a region, or none if they're open. Without rings they aren't joined
// here, since they paint the same however that's done.
fn paths_around(
  line: [Text],
  lines: [List<Text>],
  borders: Map<Int, List<Spot>>,
) -> List<List<Spot>>? {
  if line.size > 5 { return rings_of(line[5..], borders) }

  paths = paths_beside(line[1], lines)
  if dead_ends(paths).is_empty() { paths } else { none }
}

// A region's rings go around a cell `count` times, which isn't 0.
data Paint { region: Int, label: u8, count: Int }

// All the paint that each cell has.
data Canvas { rows: List<List<List<Paint>>> }

fn Canvas.at(self, x: Int, y: Int) -> List<Paint> {
  if 0 <= y < @rows.size and 0 <= x < @rows[y].size { return @rows[y][x] }
  [Paint { region: 0, label: ' ', count: 1 }]
}

// Returns the cell's one region, which is 0 beyond the grid, or none at a gap or an overlap.
fn Canvas.region(self, x: Int, y: Int) -> Int? {
  if @at(x, y) is [paint] and paint.count == 1 { paint.region } else { none }
}

// Returns the grid, or none if it has a gap or an overlap.
fn Canvas.grid(self) -> Text? {
  if @rows.any(row => row.any(cell => cell.size != 1 or cell[0].count != 1)) { return none }
  @rows.map(row => row.map(cell => cell[0].label).utf8_lossy() + "\n").join("")
}

// The border on `line` goes along an edge that the one on `earlier_line` has drawn. Lines count
// from 1, and the two may be the same.
data Repeat { line: Int, earlier_line: Int, from: Spot, to: Spot }

fn first_repeat(lines: [List<Text>]) -> Repeat? {
  var drawn_on = Map<(Spot, Spot), Int>()
  for index, line in lines {
    if line[0] != "border" { continue }
    spots = spots_of(line)
    for at in 1..spots.size {
      (from, to) = (spots[at - 1], spots[at])
      if (drawn_on.get((from, to)) else drawn_on.get((to, from))) is some(earlier_line) {
        return Repeat { line: index + 1, earlier_line, from, to }
      }

      drawn_on[(from, to)] = index + 1
    }
  }

  none
}

// Returns none for an open ring, or an edge that's drawn twice.
fn painted(lines: [List<Text>]) -> Canvas? {
  if first_repeat(lines) is not none { return none }

  (width, height) = (number(lines[0][1]), number(lines[0][2]))
  var borders = Map<Int, List<Spot>>()
  for line in lines.filter(line => line[0] == "border") {
    borders[number(line[1])] = spots_of(line)
  }

  var rows = List.filled(height, List.filled(width, List<Paint>()))
  for line in lines.filter(line => line[0] == "region") {
    // A ring that goes down adds a coat to each cell on its west, and one that goes up takes it
    // off.
    var coats = List.filled(height, List.filled(width, 0))
    for ring in try paths_around(line, lines, borders) {
      for at in 1..ring.size {
        ((x, y), (_, next_y)) = (ring[at - 1], ring[at])
        if y != next_y {
          for west in 0..x { coats[min(y, next_y)][west] += next_y - y }
        }
      }
    }

    for y, row in coats {
      for x, count in row {
        if count != 0 {
          rows[y][x].push(Paint { region: number(line[1]), label: line[2][1], count })
        }
      }
    }
  }

  Canvas { rows }
}

// Moves one straight piece of one border sideways, to any grid line.
fn move_a_piece(edit lines: List<List<Text>>, width: Int, height: Int, edit rng: random.Rng) {
  edit line = lines[1 + rng.below(lines.count(each => each[0] == "border"))]
  at = 7 + rng.below(line.size - 8)
  is_vertical = spot(line[at]).0 == spot(line[at + 1]).0
  place = rng.below(1 + if is_vertical { width } else { height })
  for edit word in line[at..at + 2] {
    (x, y) = spot(word)
    word = if is_vertical { "{place},{y}" } else { "{x},{place}" }
  }
}

fn double_the_size(edit lines: List<List<Text>>) {
  for edit word in lines[0][1..] { word = "{2 * number(word)}" }
  for edit line in lines {
    if line[0] != "border" { continue }
    for edit word in line[7..] { word = "{2 * spot(word).0},{2 * spot(word).1}" }
  }
}

// Draws a rectangle, either way around, as a hole in any region or in none. It keeps to odd grid
// lines, so in a doubled picture it may cross other borders, but never runs along one.
fn add_an_island(edit lines: List<List<Text>>, width: Int, height: Int, edit rng: random.Rng) {
  (x, to_x) = two_odd_lines(width, edit rng)
  (y, to_y) = two_odd_lines(height, edit rng)
  edit host = lines[lines.size - 1 - rng.below(1 + lines.count(each => each[0] == "region"))]
  var left = "outside"
  if host[0] == "region" {
    left = host[1]
    host.append(["hole", "-999"])
  }

  points = "{x},{y} {to_x},{y} {to_x},{to_y} {x},{to_y} {x},{y}"
  lines.push(words_of("border 999 left {left} right 999 points {points}"))
  lines.push(words_of("region 999 'i' area 0 outer +999"))
}

fn two_odd_lines(extent: Int, edit rng: random.Rng) -> (Int, Int) {
  var places = List.filled_by(extent / 2, at => 2 * at + 1)
  rng.shuffle(edit places)
  (places[0], places[1])
}

fn words_of(line: Str) -> List<Text> { line.words().map(word => "{word}") }

type Outcome = unchanged | changed | bad_lines | shared_edge | own_edge | dead_end | gap | conflict

// Checks that what the error says of a cell is so, and that the fault is there or next to it.
fn check_error(error: filling.Error, canvas: Canvas?) -> Outcome {
  match error {
    :gap(cell) => {
      expect canvas?.at(cell.x, cell.y).size == 0
      :gap
    }
    :conflict(cell, found, named) => {
      expect canvas?.region(cell.x, cell.y) == found and named != found
      expect [(-1, 0), (1, 0), (0, -1), (0, 1)].any(
        ((dx, dy)) => canvas?.region(cell.x + dx, cell.y + dy) is none
      )
      :conflict
    }
    else => {
      expect canvas is none
      :bad_lines
    }
  }
}

fn seen_as_svg(text: Str) -> Text { viewer.grid_of(helpers.svg_text(text)) }

fn text_of(lines: [List<Text>]) -> Text { lines.map(line => line.join(" ")).join("\n") }
fn filled(lines: [List<Text>]) -> picture.Picture { filling.fill(reading.read(text_of(lines))) }

// Cuts every region's line short, or about a half or a third of them.
fn leave_out_rings(edit lines: List<List<Text>>, edit rng: random.Rng) {
  odds = 1 + rng.below(3)
  for edit line in lines {
    if line[0] == "region" and rng.below(odds) == 0 { line.truncate(3 + 2 * rng.below(2)) }
  }
}

// Checks that the line is a region's without rings, and that the message names a dead end of it,
// and a point where more of its borders start than end. A single gap has just one of each.
fn check_dead_end(line: [Text], problem: Str, lines: [List<Text>]) {
  expect line[0] == "region" and line.size <= 5
  paths = paths_beside(line[1], lines)
  expect dead_ends(paths).any(((x, y)) => problem.contains(" to {x},{y}, "))

  loose_starts = dead_ends(paths.map(path => path.reversed()))
  expect loose_starts.any(((x, y)) => problem.ends_with(" start than end at {x},{y}"))
}

// Checks that the message names the edge, and each border that draws it.
fn check_repeat(message: Str, repeat: Repeat, lines: [List<Text>]) -> Outcome {
  Repeat { line, earlier_line, from, to } = repeat
  edge = "line {line}: the edge from {from.0},{from.1} to {to.0},{to.1} is drawn twice"
  border = "border {lines[earlier_line - 1][1]}"
  if earlier_line == line {
    expect message == "{edge}: {border} runs over its own edge"
    return :own_edge
  }

  expect message == "{edge}: it's already on {border}, on line {earlier_line}"
  :shared_edge
}

fn check_edit(lines: [List<Text>], unedited: Str) -> Outcome {
  canvas = painted(lines)
  expected = canvas?.grid()
  shapes = reading.read(text_of(lines)) catch e {
    expect canvas is none
    if first_repeat(lines) is some(repeat) { return check_repeat(e.message(), repeat, lines) }
    if not e.problem.contains("don't join up") { return :bad_lines }
    check_dead_end(lines[e.line - 1], e.problem, lines)
    return :dead_end
  }

  cells = filling.fill(shapes) catch e { return check_error(e, canvas) }
  expect expected == picture.to_text(cells)
  expect expected == seen_as_svg(text_of(lines))
  if expected == unedited { :unchanged } else { :changed }
}

fn traced_lines(sample: model.Sample) -> List<List<Text>> {
  text = helpers.outline_text(sample.text(), sample.priority)
  text.lines().filter(line => not line.is_empty()).map(line => words_of(line))
}

fn check_edits(seed: u64) -> Set<Outcome> {
  sample = model.random_sample(seed)
  (width, height) = (sample.width(), sample.height())
  original = traced_lines(sample)
  expect painted(original)?.grid() == sample.text()

  var rng = random.new(seed), outcomes = Set<Outcome>()
  for round in 0..12 {
    var lines = copy original
    if round < 8 or min(width, height) == 1 {
      move_a_piece(edit lines, width, height, edit rng)
    } else {
      double_the_size(edit lines)
      add_an_island(edit lines, 2 * width, 2 * height, edit rng)
    }

    rng.shuffle(edit lines[1..])
    outcome = check_edit(lines, sample.text())
    outcomes.add(outcome)

    var shorter = copy lines
    leave_out_rings(edit shorter, edit rng)
    outcomes.add(check_edit(shorter, sample.text()))
    if outcome is :unchanged | :changed { expect filled(shorter) == filled(lines) }
  }

  outcomes
}

test "an edit is filled as its rings say, or refused for a fault that it has" (seed: u64) {
  _ = check_edits(seed)
}

test "the edits reach every outcome" {
  var outcomes = Set<Outcome>()
  for seed in 0..20 { outcomes.add_all(check_edits(u64(seed))) }
  expect outcomes == Set.of(Outcome.all)
}

// Returns the refusal for the first border whose region has no line, or has rings that lack it.
fn first_omission(lines: [List<Text>]) -> Text? {
  for index, line in lines {
    if line[0] != "border" { continue }
    for (region, side) in [(line[5], "+{line[1]}"), (line[3], "-{line[1]}")] {
      if region == "outside" { continue }
      start = "line {index + 1}: border {line[1]} names region {region}, but"
      own = lines.first_where(other => other[0] == "region" and other[1] == region)
        else return "{start} there's no line for that region"
      if own.size > 5 and not own.has(side) { return "{start} isn't in any ring of that region" }
    }
  }

  none
}

test "whatever lines and holes are forgotten, the refusal says which is missing" (seed: u64) {
  var rng = random.new(seed), lines = traced_lines(model.random_sample(seed))
  if each(false, true) { leave_out_rings(edit lines, edit rng) }
  if each(false, true) {
    lines.retain(line => line[0] != "region" or rng.below(3) > 0)
  }

  for edit line in lines {
    if line.find("hole") is some(at) and rng.below(2) == 0 { line.truncate(at) }
  }

  rng.shuffle(edit lines[1..])
  _ = reading.read(text_of(lines)) catch e {
    expect first_omission(lines) == e.message()
    return
  }

  expect first_omission(lines) is none
}
