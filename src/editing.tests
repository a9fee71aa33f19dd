// Edits traced text as a user might, and compares `fill` with a plain model that paints each
// region's rings. The program fills by borders, so the two share no code and no method.
import random
import ./filling
import ./model
import ./picture
import ./priority
import ./reading
import ./tracing
import ./writing

type Spot = (Int, Int)

fn number(word: Str) -> Int { word.to_int() else panic("it's a number") }

fn spot(word: Str) -> Spot {
  (x, y) = word.cut(',')
  (number(x), number(y else panic("it's a point")))
}

// Returns each point that a line through these corners passes.
fn spots_along(corners: [Spot]) -> List<Spot> {
  var spots: List<Spot> = [corners[0]], (x, y) = corners[0]
  for (to_x, to_y) in corners {
    while (x, y) != (to_x, to_y) {
      (x, y) = (x + (to_x - x).sign(), y + (to_y - y).sign())
      spots.push((x, y))
    }
  }

  spots
}

// Returns the points around each of a region's rings, or none if one is open.
fn rings_of(words: [Text], borders: Map<Int, List<Spot>>) -> List<List<Spot>>? {
  var rings = List<List<Spot>>()
  for word in words {
    if word == "outer" or word == "hole" {
      rings.push([])
      continue
    }

    border = borders[number(word).abs()]
    spots = if word.starts_with("-") { border.reversed() } else { border }
    edit ring = rings[rings.size - 1]
    if ring.pop() is some(end) and end != spots[0] { return none }
    ring.extend(spots)
  }

  if rings.all(ring => ring.first() == ring.last()) { rings } else { none }
}

// Returns the grid, or none for an open ring, an edge that's drawn twice, a gap or an overlap.
fn painted(lines: [List<Text>], width: Int, height: Int) -> Text? {
  var borders = Map<Int, List<Spot>>(), edges = Set<(Spot, Spot)>()
  for line in lines.filter(line => line[0] == "border") {
    spots = spots_along(line[7..].map(word => spot(word)))
    for at in 1..spots.size {
      edge = if spots[at - 1] < spots[at] {
        (spots[at - 1], spots[at])
      } else {
        (spots[at], spots[at - 1])
      }

      if edges.has(edge) { return none }
      edges.add(edge)
    }

    borders[number(line[1])] = spots
  }

  var rows = List.filled(height, List.filled(width, List<u8>()))
  for line in lines.filter(line => line[0] == "region") {
    // A ring that goes down adds a coat to each cell on its west, and one that goes up takes it
    // off.
    var coats = List.filled(height, List.filled(width, 0))
    for ring in try rings_of(line[5..], borders) {
      for at in 1..ring.size {
        ((x, y), (_, next_y)) = (ring[at - 1], ring[at])
        if y != next_y {
          for west in 0..x { coats[min(y, next_y)][west] += next_y - y }
        }
      }
    }

    for y, row in coats {
      for x, count in row {
        if count == 1 { rows[y][x].push(line[2][1]) } else if count != 0 { return none }
      }
    }
  }

  if rows.any(row => row.any(labels => labels.size != 1)) { return none }
  rows.map(row => row.flat_map(labels => labels).utf8_lossy() + "\n").join("")
}

// Moves one straight piece of one border sideways, to any grid line.
fn move_a_piece(edit lines: List<List<Text>>, width: Int, height: Int, edit rng: random.Rng) {
  edit line = lines[1 + rng.below(lines.count(each => each[0] == "border"))]
  at = 7 + rng.below(line.size - 8)
  is_vertical = spot(line[at]).0 == spot(line[at + 1]).0
  place = rng.below(1 + if is_vertical { width } else { height })
  for edit word in line[at..at + 2] {
    (x, y) = spot(word)
    word = if is_vertical { "{place},{y}" } else { "{x},{place}" }
  }
}

type Outcome = unchanged | changed | open_ring | bad_shapes

fn check_edits(seed: u64) -> Set<Outcome> {
  sample = model.random_sample(seed)
  (width, height) = (sample.width(), sample.height())
  var output = List<u8>()
  traced = tracing.trace(picture.parse(sample.text()), priority.parse(sample.priority))
  writing.write(traced, line => output.extend(line))
  text = output.utf8_lossy()
  original =
    text.lines().filter(line => not line.is_empty()).map(line => line.words().map(word => "{word}"))
  expect painted(original, width, height) == sample.text()

  var rng = random.new(seed), outcomes = Set<Outcome>()
  for _ in 0..8 {
    var lines = copy original
    move_a_piece(edit lines, width, height, edit rng)
    expected = painted(lines, width, height)
    edited = lines.map(line => line.join(" ")).join("\n")
    cells = filling.fill(reading.read(edited)) catch e {
      expect expected is none
      outcomes.add(if e is filling.Error(_) { :bad_shapes } else { :open_ring })
      continue
    }

    expect expected == picture.to_text(cells)
    outcomes.add(if expected == sample.text() { :unchanged } else { :changed })
  }

  outcomes
}

test "an edit is filled as its rings say, or refused if they don't make a grid" (seed: u64) {
  _ = check_edits(seed)
}

test "the edits reach every outcome" {
  var outcomes = Set<Outcome>()
  for seed in 0..20 { outcomes.add_all(check_edits(u64(seed))) }
  expect outcomes == Set.of(Outcome.all)
}
