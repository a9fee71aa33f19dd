// Reads the text that `writing` makes, which someone may have edited since. Borders and regions can
// then have any numbers and come in any order. Areas and indents follow from the shapes, so they're
// ignored, and an edit needn't keep them up to date.
import ./borders { Border }
import ./corners
import ./grid { Coordinate }
import ./picture { Label }
import ./regions { RegionId, outside, region_name }
import ./rings { Side, SideSet }
import ./steps { Point }
import ./tracing { Shapes }
import ./words { Error, Words }

type Number = Size where it >= 1

// What's been read so far.
type Document {
  shapes: Shapes,
  border_places: Map<Number, BorderPlace> = Map(),
  rings: List<WrittenRing> = [],
}

data BorderPlace { index: Size, line: Int }

// A ring as it's written, before its borders are looked up.
data WrittenRing { line: Int, region: RegionId, sides: List<WrittenSide> }
data WrittenSide { number: Number, is_reversed: Bool }

WrittenSide is Shown {
  fn text(self) -> Text { "{if @is_reversed { "-" } else { "+" }}{@number}" }
}

pub fn read(text: Str) -> Shapes {
  var started: Document? = none
  for index, line in text.lines() {
    var words = Words(index + 1, line)
    if words.is_empty() { continue }
    if edit started is some(document) {
      document.read_entry(edit words)
    } else {
      started = Document { shapes: read_size(edit words) }
    }

    if not words.is_empty() { fail words.expected("the end of the line") }
  }

  finished = take started else fail Words(1, "").expected("\"size\"")
  finished.check_rings()
  finished.shapes
}

fn read_size(edit words: Words) -> Shapes {
  words.keyword("size")
  width = words.read("a width from 1 to {Coordinate.max_value()}", parse_extent)
  height = words.read("a height from 1 to {Coordinate.max_value()}", parse_extent)
  Shapes { width, height, borders: [], labels: Map<RegionId, Label>() }
}

fn Document.read_entry(edit self, edit words: Words) {
  if words.skip_if("border") {
    @read_border(edit words)
  } else if words.skip_if("region") {
    @read_region(edit words)
  } else {
    fail words.expected("\"border\" or \"region\"")
  }
}

fn Document.read_border(edit self, edit words: Words) {
  number = words.read("a border's number", parse_number)
  if @border_places.has(number) { fail words.error("there's already a border {number}") }

  words.keyword("left")
  left = words.read("a region's number or \"outside\"", parse_region)
  words.keyword("right")
  right = words.read("a region's number or \"outside\"", parse_region)
  words.keyword("points")

  var points: List<Point> = [@read_point(edit words)]
  while not words.is_empty() { points.push(@read_point(edit words)) }

  path = corners.to_path(points) catch line {
    fail words.error("the line from {line.from} to {line.to} is slanted")
  }

  if path.is_empty() {
    fail words.error("border {number} needs two different points")
  }

  @border_places[number] = BorderPlace { index: @shapes.borders.size, line: words.line }
  @shapes.borders.push(Border { left, right, steps: path })
}

fn Document.read_point(self, edit words: Words) -> Point {
  claim if succeeds { corners.fits(result, @shapes.width, @shapes.height) }

  point = words.read("a point, such as 3,4", parse_point)
  if point.x > @shapes.width or point.y > @shapes.height {
    fail words.error("{point} is beyond the grid, which ends at {@shapes.width},{@shapes.height}")
  }

  point
}

fn Document.read_region(edit self, edit words: Words) {
  region = words.read("a region's number", parse_number)
  if @shapes.labels.has(region) { fail words.error("there's already a region {region}") }

  @shapes.labels[region] = words.label()
  if words.skip_if("area") { _ = words.read("an area", parse_whole) }

  words.keyword("outer")
  @rings.push(read_ring(edit words, region))
  while words.skip_if("hole") { @rings.push(read_ring(edit words, region)) }
}

fn read_ring(edit words: Words, region: RegionId) -> WrittenRing {
  var sides = List<WrittenSide>()
  while sides.is_empty() or not (words.is_empty() or words.peek() == "hole") {
    sides.push(words.read("a border with its direction, such as +3 or -3", parse_side))
  }

  WrittenRing { line: words.line, region, sides }
}

fn parse_whole(word: Str) -> Size? { Size.of(try word.parse_digits(10)) }
fn parse_number(word: Str) -> Number? { Number.of(try parse_whole(word)) }
fn parse_extent(word: Str) -> Coordinate? { Coordinate.of(try parse_number(word)) }

fn parse_region(word: Str) -> RegionId? {
  if word == "outside" { outside } else { try parse_number(word) }
}

fn parse_point(word: Str) -> Point? {
  (x, y) = word.cut(',')
  Point { x: try parse_whole(x), y: try parse_whole(try y) }
}

fn parse_side(word: Str) -> WrittenSide? {
  digits = try (word.strip_prefix("+") else word.strip_prefix("-"))
  WrittenSide { number: try parse_number(digits), is_reversed: word.starts_with("-") }
}

// Checks that each region's rings are closed, and are made of exactly the borders that name it.
// Filling by the borders is then the same as filling by the rings.
fn Document.check_rings(self) {
  var used = SideSet(@shapes.borders.size)
  for ring in @rings { @check_ring(ring, edit used) }

  for number, place in @border_places {
    for is_reversed in [false, true] {
      side = Side { border: place.index, is_reversed }
      region = side.region(@shapes.borders)
      if region != outside and not used.has(side) {
        problem = "border {number} names region {region}, but isn't in any ring of that region"
        fail Error { line: place.line, problem }
      }
    }
  }
}

fn Document.check_ring(self, ring: WrittenRing, edit used: SideSet) {
  list = @shapes.borders
  var sides = List<Side>()
  for written in ring.sides {
    place =
      @border_places.get(written.number) else fail ring.error("there's no border {written.number}")
    side = Side { border: place.index, is_reversed: written.is_reversed }
    if side.region(list) != ring.region {
      fail ring.error("{written} has {region_name(side.region(list))} on its right")
    }

    if used.has(side) { fail ring.error("{written} is used twice") }
    used.add(side)
    sides.push(side)
  }

  for at, side in sides {
    next = (at + 1) % sides.size
    (end, start) = (side.last_step(list).end(), sides[next].first_step(list).start())
    if end != start {
      fail ring.error(
        "the ring is open: {ring.sides[at]} ends at {end}, but {ring.sides[next]} starts at {start}"
      )
    }
  }
}

fn WrittenRing.error(self, problem: Str) -> Error { Error { line: @line, problem } }
