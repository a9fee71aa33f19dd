// Parses an outline file's lines. It refuses what's wrong with a line, given the lines above it.
// Rings are left unchecked, since they may name borders that come later.
part of reading

fn parse(text: Str) -> Document {
  claim never panics
  claim terminates

  var started: Document? = none, drawn = Set<Edge>()
  for index, line in text.lines() {
    invariant if started is some(so_far) { so_far.has_drawn(drawn) } else { drawn.is_empty() }

    var words = Words(index + 1, line)
    if words.is_empty() { continue }
    if edit started is some(document) {
      document.read_entry(edit words, edit drawn)
    } else {
      started = Document { shapes: read_size(edit words) }
    }

    if not words.is_empty() { fail words.expected("the end of the line") }
  }

  take started else fail Words(1, "").expected("\"size\"")
}

fn read_size(edit words: Words) -> Shapes {
  words.keyword("size")
  width = words.read("a width from 1 to {Coordinate.max_value()}", parse_extent)
  height = words.read("a height from 1 to {Coordinate.max_value()}", parse_extent)
  Shapes { width, height, borders: [], labels: Map<RegionId, Label>() }
}

// The borders so far have each edge in `drawn` once, and no other.
spec fn Document.has_drawn(self, drawn: Set<Edge>) -> Bool {
  every edge: Edge { times_stored(@shapes.borders, edge) == Int(drawn.has(edge)) }
}

fn Document.read_entry(edit self, edit words: Words, edit drawn: Set<Edge>) {
  proved require @has_drawn(drawn)
  claim if succeeds { @has_drawn(drawn) }

  // A border's line, as it's written, adds that very border, unless it repeats an edge.
  spec line = old words.remaining()
  claim every number: Number {
    every border: Border {
      every points: List<Point> {
        if line.size >= 2
            and line[0] == "border"
            and line[1] == signed_decimal(number)
            and not (old @border_places).has(number)
            and spelling.spells(line[2..], border, points)
            and are_on_grid(points, old @shapes)
            and corners.is_new(border.steps, old drawn) {
          succeeds and words.is_empty() and @shapes.borders == old @shapes.borders + [border]
        }
      }
    }
  }

  if words.skip_if("border") {
    @read_border(edit words, edit drawn)
  } else if words.skip_if("region") {
    @read_region(edit words)
  } else {
    fail words.expected("\"border\" or \"region\"")
  }
}

spec fn are_on_grid(points: [Point], shapes: Shapes) -> Bool {
  every point in points { corners.fits(point, shapes.width, shapes.height) }
}

fn Document.read_border(edit self, edit words: Words, edit drawn: Set<Edge>) {
  proved require @has_drawn(drawn)
  claim if succeeds { @has_drawn(drawn) }

  spec line = words.remaining()
  number = words.read("a border's number", parse_number)
  if @border_places.has(number) { fail words.error("there's already a border {number}") }

  words.keyword("left")
  left = words.read("a region's number or \"outside\"", parse_region)
  words.keyword("right")
  right = words.read("a region's number or \"outside\"", parse_region)
  words.keyword("points")

  prove line.size >= 6 and words.remaining() == line[6..]
  points = @read_points(edit words)
  path = corners.to_path(points, edit drawn) catch e { fail words.error(@path_problem(number, e)) }
  if path.is_empty() {
    fail words.error("border {number} needs two different points")
  }

  @border_places[number] = BorderPlace { index: @shapes.borders.size, line: words.line }
  @shapes.borders.push(Border { left, right, steps: path })
}

// Says what's wrong with the path of the border that's being read.
fn Document.path_problem(self, number: Number, error: corners.Error) -> Text {
  match error {
    :slanted(from, to) => "the line from {from} to {to} is slanted"
    :repeated(step) => "{edge_name(step)} is drawn twice: " + match @border_along(step.edge()) {
      some((earlier, place)) => "it's already on border {earlier}, on line {place.line}"
      none => "border {number} runs over its own edge"
    }
  }
}

// Only a refusal needs this, so it searches, and a sound file doesn't pay to keep each edge's
// border.
fn Document.border_along(self, edge: Edge) -> (Number, BorderPlace)? {
  for number, place in @border_places {
    if @shapes.borders[place.index].steps.any(step => step.edge() == edge) {
      return (number, place)
    }
  }

  none
}

fn Document.read_points(self, edit words: Words) -> List<Point> {
  claim if succeeds { words.is_empty() and are_on_grid(result, @shapes) }
  claim every written: List<Point> {
    if written.size > 0
        and old words.remaining() == spelling.point_words(written)
        and are_on_grid(written, @shapes) {
      succeeds and result == written
    }
  }

  var points = List<Point>()
  while points.is_empty() or not words.is_empty() {
    invariant points.size <= old words.remaining().size
      and words.remaining() == (old words.remaining())[points.size..]
    invariant every written: List<Point> {
      if old words.remaining() == spelling.point_words(written) and are_on_grid(written, @shapes) {
        points == written[..points.size]
      }
    }

    decreases words.remaining().size

    points.push(@read_point(edit words))
  }

  points
}

fn Document.read_point(self, edit words: Words) -> Point {
  claim if succeeds { corners.fits(result, @shapes.width, @shapes.height) }
  claim if succeeds {
    old words.remaining().size > 0 and words.remaining() == (old words.remaining())[1..]
  }

  claim every written: Point {
    if old words.remaining().first() == spelling.point_word(written)
        and corners.fits(written, @shapes.width, @shapes.height) {
      succeeds and result == written
    }
  }

  point = words.read("a point, such as 3,4", parse_point)
  if point.x > @shapes.width or point.y > @shapes.height {
    fail words.error("{point} is beyond the grid, which ends at {@shapes.width},{@shapes.height}")
  }

  point
}

fn Document.read_region(edit self, edit words: Words) {
  region = words.read("a region's number", parse_number)
  if @shapes.labels.has(region) { fail words.error("there's already a region {region}") }

  @shapes.labels[region] = words.label()
  if words.skip_if("area") { _ = words.read("an area", parse_whole) }
  if words.is_empty() {
    @ringless[region] = words.line
    return
  }

  words.keyword("outer")
  @rings.push(read_ring(edit words, region))
  while words.skip_if("hole") {
    decreases words.bytes_left()

    @rings.push(read_ring(edit words, region))
  }
}

fn read_ring(edit words: Words, region: Number) -> WrittenRing {
  claim if succeeds { result.sides.size > 0 }
  claim words.bytes_left() <= (old words).bytes_left()

  var sides = List<WrittenSide>()
  while sides.is_empty() or not (words.is_empty() or words.peek() == "hole") {
    sides.push(words.read("a border with its direction, such as +3 or -3", parse_side))
  }

  WrittenRing { line: words.line, region, sides }
}

fn parse_whole(word: Str) -> Size? {
  claim every number: Size {
    if word == signed_decimal(number) { result == number }
  }

  Size.of(try word.parse_digits(10))
}

fn parse_number(word: Str) -> Number? { Number.of(try parse_whole(word)) }
fn parse_extent(word: Str) -> Coordinate? { Coordinate.of(try parse_number(word)) }

fn parse_region(word: Str) -> RegionId? {
  claim every region: RegionId {
    if word == spelling.region_word(region) { result == region }
  }

  if word == "outside" { outside } else { try parse_number(word) }
}

fn parse_point(word: Str) -> Point? {
  claim every point: Point {
    if word == spelling.point_word(point)
        and corners.fits(point, Coordinate.max_value(), Coordinate.max_value()) {
      result == point
    }
  }

  (x, y) = word.cut(',')
  Point { x: try parse_whole(x), y: try parse_whole(try y) }
}

fn parse_side(word: Str) -> WrittenSide? {
  digits = try (word.strip_prefix("+") else word.strip_prefix("-"))
  WrittenSide { number: try parse_number(digits), is_reversed: word.starts_with("-") }
}
