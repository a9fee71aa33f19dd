// Reads the text that `writing` makes, which someone may have edited since. Borders and regions can
// then have any numbers and come in any order. Areas and indents follow from the shapes, so they're
// ignored, and an edit needn't keep them up to date. A region's rings can be left out too.
part proofs/reading

import ./borders { Border, times_stored }
import ./corners
import ./grid { Coordinate }
import ./joining
import ./picture { Label }
import ./regions { RegionId, outside, region_name }
import ./rings { Ring, Side, SideSet, is_ring_of, times_in }
import ./spelling
import ./steps { Edge, Point, edge_name }
import ./tracing { Shapes }
import ./words { Error, Words }

type Number = Size where it >= 1

// What's been read so far.
type Document {
  shapes: Shapes,
  border_places: Map<Number, BorderPlace> = Map(),
  rings: List<WrittenRing> = [],
  ringless: Map<RegionId, Int> = Map(),  // the line of each region that leaves out its rings
}
  claim every border in @shapes.borders { corners.is_unbroken(border.steps) }
  claim @border_places.size == @shapes.borders.size
  claim every index, entry in @border_places.entry_list() { entry.value.index == index }
  claim every ring in @rings { ring.sides.size > 0 and @shapes.labels.has(ring.region) }
  claim every ring in @rings { not @ringless.has(ring.region) }
  claim every region, _ in @ringless { region != outside and @shapes.labels.has(region) }

// A file's shapes, and each region's rings in the order that they're written or joined.
pub type Outlines { pub readonly shapes: Shapes, pub readonly rings: Map<RegionId, List<Ring>> }
  claim every border in @shapes.borders { corners.is_unbroken(border.steps) }
  claim are_closed(@rings, @shapes)

  // Each side of each border is once in the rings of the region that it names, and in no others.
  claim every region: Number {
    every side: Side {
      times_in(@rings.get(region) else [], side)
        == Int(side.is_in(@shapes.borders) and side.region(@shapes.borders) == region)
    }
  }

spec fn are_closed(by_region: Map<RegionId, List<Ring>>, shapes: Shapes) -> Bool {
  every region, list in by_region {
    shapes.labels.has(region) and every ring in list { is_ring_of(ring, shapes.borders, region) }
  }
}

data BorderPlace { index: Size, line: Int }

// A ring as it's written, before its borders are looked up.
data WrittenRing { line: Int, region: Number, sides: List<WrittenSide> }
data WrittenSide { number: Number, is_reversed: Bool }

WrittenSide is Shown {
  fn text(self) -> Text { "{if @is_reversed { "-" } else { "+" }}{@number}" }
}

// A number that no border has stands for a side that isn't in the list.
spec fn Document.side(self, written: WrittenSide) -> Side {
  border = @border_places.get(written.number)?.index else @shapes.borders.size
  Side { border, is_reversed: written.is_reversed }
}

spec fn Document.sides(self, ring: WrittenRing) -> [Side] {
  ring.sides.map(written => @side(written))
}

spec fn Document.times_used(self, written: [WrittenRing], side: Side) -> Int {
  written.sum(ring => @sides(ring).count_of(side))
}

// The side is of a region whose rings have to be written.
spec fn Document.needs_ring(self, side: Side) -> Bool {
  list = @shapes.borders
  side.is_in(list) and side.region(list) != outside and not @ringless.has(side.region(list))
}

// Each written ring is closed, and each side of each border is in one ring of the region that it
// names, unless that region leaves out its rings.
spec fn Document.has_sound_rings(self) -> Bool {
  list = @shapes.borders
  (every ring in @rings { is_ring_of(@sides(ring), list, ring.region) })
    and every side: Side { @times_used(@rings, side) == Int(@needs_ring(side)) }
}

spec fn is_side_of(side: Side, list: [Border], region: Int) -> Bool {
  side.is_in(list) and side.region(list) == region
}

spec fn are_sides_of(sides: [Side], list: [Border], region: Int) -> Bool {
  every side: Side { sides.count_of(side) == Int(is_side_of(side, list, region)) }
}

// These rings would be sound if they were written on the region's line.
spec fn are_rings_of(own: [Ring], list: [Border], region: Int) -> Bool {
  own.size > 0
    and (every ring in own { is_ring_of(ring, list, region) })
    and every side: Side { times_in(own, side) == Int(is_side_of(side, list, region)) }
}

spec fn can_have_rings(list: [Border], region: Int) -> Bool {
  opaque

  any own: List<Ring> { are_rings_of(own, list, region) }
}

// Each region that leaves out its rings could have had sound ones written.
spec fn Document.is_joinable(self) -> Bool {
  every region, _ in @ringless { can_have_rings(@shapes.borders, region) }
}

pub fn read(text: Str) -> Shapes {
  claim never panics
  claim terminates

  // An open ring is always refused, and sound rings never are, whether they're written or left out.
  claim if parse(text) returns document {
    if document.has_sound_rings() and document.is_joinable() {
      succeeds and result == document.shapes
    } else {
      fails
    }
  }

  claim if parse(text) fails { fails }

  document = parse(text)
  document.check_rings()
  _ = document.joined_rings()
  document.shapes
}

// Reads as `read` does, and keeps the rings, which filling has no use for.
pub fn read_outlines(text: Str) -> Outlines {
  claim never panics
  claim terminates
  claim if read(text) returns shapes { succeeds and result.shapes == shapes }
  claim if read(text) fails { fails }

  document = parse(text)
  document.check_rings()
  var by_region = document.joined_rings()
  document.add_written_rings(edit by_region)
  Outlines { shapes: take document.shapes, rings: by_region }
}

// This is `full` with the rings of some more regions left out.
spec fn Document.abridges(self, full: Document) -> Bool {
  @shapes == full.shapes
    and @border_places == full.border_places
    and @rings == full.rings.filter(ring => not @ringless.has(ring.region))
    and (every region, _ in full.ringless { @ringless.has(region) })
    and every region, _ in @ringless {
      full.ringless.has(region) or any ring in full.rings { ring.region == region }
    }
}

// Leaving out the rings of any regions gives the same shapes, which are all that `fill` is given.
pub proof fn rings_can_be_left_out(text: Str, shorter: Str) {
  claim if read_outlines(text) returns _ {
    if parse(text) returns full {
      if parse(shorter) returns abridged {
        if abridged.abridges(full) { read(shorter) == read(text) }
      }
    }
  }

  prove every outlines: Outlines {
    every full: Document {
      every abridged: Document {
        if outlines.shapes == full.shapes
            and full.has_sound_rings()
            and full.is_joinable()
            and abridged.abridges(full) {
          abridged.has_sound_rings() and abridged.is_joinable()
        }
      }
    }
  } by {
    stays_sound(full, abridged)
    stays_joinable(full, abridged, outlines)
  }
}

// Each side of a region without rings, and each use of a side in the written rings, is under the
// region that's on its right.
spec fn Document.are_grouped(
  self,
  written: [WrittenRing],
  by_region: Map<RegionId, List<Ring>>,
) -> Bool {
  every region: Number {
    every side: Side {
      is_own = side.is_in(@shapes.borders) and side.region(@shapes.borders) == region
      times_in(by_region.get(region) else [], side)
        == if is_own { Int(@ringless.has(region)) + @times_used(written, side) } else { 0 }
    }
  }
}

fn Document.add_written_rings(self, edit by_region: Map<RegionId, List<Ring>>) {
  proved require every ring in @rings { is_ring_of(@sides(ring), @shapes.borders, ring.region) }
  proved require are_closed(by_region, @shapes) and @are_grouped([], by_region)
  claim never panics
  claim terminates
  claim are_closed(by_region, @shapes) and @are_grouped(@rings, by_region)

  for at, ring in @rings {
    invariant are_closed(by_region, @shapes) and @are_grouped(@rings[..at], by_region)

    prove every i, written in ring.sides { @sides(ring)[i] == @side(written) }
    sides = ring.sides.map(written => Side {
      border: @border_places[written.number].index,
      is_reversed: written.is_reversed,
    })

    prove sides == @sides(ring)
    by_region.get_or_insert(ring.region, []).push(sides)
  }
}

// Returns the rings of each region that leaves them out.
fn Document.joined_rings(self) -> Map<RegionId, List<Ring>> {
  claim never panics
  claim terminates
  claim succeeds == @is_joinable()
  claim if succeeds { are_closed(result, @shapes) and @are_grouped([], result) }

  var by_region = Map<RegionId, List<Ring>>()
  if @ringless.is_empty() { return by_region }

  sides_by_region = @ringless_sides()
  for region, sides in sides_by_region {
    invariant every each: RegionId {
      by_region.has(each) == (@ringless.has(each) and not _rest.has(each))
    }

    invariant every each, own in by_region {
      are_rings_of(own, @shapes.borders, each) and can_have_rings(@shapes.borders, each)
    }

    by_region[region] = @join(region, sides)
  }

  by_region
}

// Returns the sides of each region that leaves out its rings.
fn Document.ringless_sides(self) -> Map<RegionId, List<Side>> {
  claim never panics
  claim terminates
  claim every region: RegionId { result.has(region) == @ringless.has(region) }
  claim every region, sides in result { are_sides_of(sides, @shapes.borders, region) }

  var by_region = Map<RegionId, List<Side>>()
  for region, _ in @ringless {
    invariant every each: RegionId {
      by_region.has(each) == (@ringless.has(each) and not _rest.has(each))
    }

    invariant every _, sides in by_region { sides.is_empty() }

    by_region[region] = []
  }

  for border in 0..@shapes.borders.size {
    for at, is_reversed in [false, true] {
      invariant every region: RegionId { by_region.has(region) == @ringless.has(region) }
      invariant every region, sides in by_region {
        every side: Side {
          sides.count_of(side) == Int(
            is_side_of(side, @shapes.borders, region)
              and 2 * side.border + Int(side.is_reversed) < 2 * border + at
          )
        }
      }

      side = Side { border, is_reversed }
      if edit by_region.get(side.region(@shapes.borders)) is some(sides) { sides.push(side) }
    }
  }

  by_region
}

fn Document.join(self, region: RegionId, sides: [Side]) -> List<Ring> {
  proved require @ringless.has(region), are_sides_of(sides, @shapes.borders, region)
  claim never panics
  claim terminates
  claim succeeds == can_have_rings(@shapes.borders, region)
  claim if succeeds { are_rings_of(result, @shapes.borders, region) }
  claim if fails error { error.line == @ringless[region] }

  if sides.is_empty() {
    fail Error { line: @ringless[region], problem: "no border names region {region}" }
  }

  spec list = @shapes.borders

  // Going by number, and not by line, means that reordering a file doesn't change its rings.
  by_number = sides.sorted_by(side => @number_of(side))
  joined = joining.join(by_number, @shapes.borders) catch dead_end {
    // No other way of joining them would have closed either.
    prove every own: List<Ring> {
      if joining.is_joining(own, by_number, list) { false }
    } by {
      joining.has_no_surplus(own, by_number, list, dead_end.point)
    }

    prove every own: List<Ring> {
      if are_rings_of(own, list, region) { joining.is_joining(own, by_number, list) }
    }

    loose_start = joining.loose_start(by_number, @shapes.borders)
    problem = "region {region}'s borders don't join up: border {@number_of(dead_end.side)} "
      + "leads to {dead_end.point}, and none is left to go on along; "
      + "with the region on the right, more of them start than end at {loose_start}"
    fail Error { line: @ringless[region], problem }
  }

  prove every ring in joined {
    every side in ring { times_in(joined, side) > 0 }
  }

  prove are_rings_of(joined, list, region)
  joined
}

fn Document.number_of(self, side: Side) -> Number { @border_places.key_at(side.border) }

fn parse(text: Str) -> Document {
  claim never panics
  claim terminates

  var started: Document? = none, drawn = Set<Edge>()
  for index, line in text.lines() {
    invariant if started is some(so_far) { so_far.has_drawn(drawn) } else { drawn.is_empty() }

    var words = Words(index + 1, line)
    if words.is_empty() { continue }
    if edit started is some(document) {
      document.read_entry(edit words, edit drawn)
    } else {
      started = Document { shapes: read_size(edit words) }
    }

    if not words.is_empty() { fail words.expected("the end of the line") }
  }

  take started else fail Words(1, "").expected("\"size\"")
}

fn read_size(edit words: Words) -> Shapes {
  words.keyword("size")
  width = words.read("a width from 1 to {Coordinate.max_value()}", parse_extent)
  height = words.read("a height from 1 to {Coordinate.max_value()}", parse_extent)
  Shapes { width, height, borders: [], labels: Map<RegionId, Label>() }
}

// The borders so far have each edge in `drawn` once, and no other.
spec fn Document.has_drawn(self, drawn: Set<Edge>) -> Bool {
  every edge: Edge { times_stored(@shapes.borders, edge) == Int(drawn.has(edge)) }
}

fn Document.read_entry(edit self, edit words: Words, edit drawn: Set<Edge>) {
  proved require @has_drawn(drawn)
  claim if succeeds { @has_drawn(drawn) }

  // A border's line, as it's written, adds that very border, unless it repeats an edge.
  spec line = old words.remaining()
  claim every number: Number {
    every border: Border {
      every points: List<Point> {
        if line.size >= 2
            and line[0] == "border"
            and line[1] == signed_decimal(number)
            and not (old @border_places).has(number)
            and spelling.spells(line[2..], border, points)
            and are_on_grid(points, old @shapes)
            and corners.is_new(border.steps, old drawn) {
          succeeds and words.is_empty() and @shapes.borders == old @shapes.borders + [border]
        }
      }
    }
  }

  if words.skip_if("border") {
    @read_border(edit words, edit drawn)
  } else if words.skip_if("region") {
    @read_region(edit words)
  } else {
    fail words.expected("\"border\" or \"region\"")
  }
}

spec fn are_on_grid(points: [Point], shapes: Shapes) -> Bool {
  every point in points { corners.fits(point, shapes.width, shapes.height) }
}

fn Document.read_border(edit self, edit words: Words, edit drawn: Set<Edge>) {
  proved require @has_drawn(drawn)
  claim if succeeds { @has_drawn(drawn) }

  spec line = old words.remaining()
  claim every number: Number {
    every border: Border {
      every points: List<Point> {
        if line.size >= 1
            and line[0] == signed_decimal(number)
            and not (old @border_places).has(number)
            and spelling.spells(line[1..], border, points)
            and are_on_grid(points, old @shapes)
            and corners.is_new(border.steps, old drawn) {
          succeeds and words.is_empty() and @shapes.borders == old @shapes.borders + [border]
        }
      }
    }
  }

  number = words.read("a border's number", parse_number)
  if @border_places.has(number) { fail words.error("there's already a border {number}") }

  words.keyword("left")
  left = words.read("a region's number or \"outside\"", parse_region)
  words.keyword("right")
  right = words.read("a region's number or \"outside\"", parse_region)
  words.keyword("points")

  prove line.size >= 6 and words.remaining() == line[6..]
  points = @read_points(edit words)
  path = corners.to_path(points, edit drawn) catch e { fail words.error(@path_problem(number, e)) }
  if path.is_empty() {
    fail words.error("border {number} needs two different points")
  }

  @border_places[number] = BorderPlace { index: @shapes.borders.size, line: words.line }
  @shapes.borders.push(Border { left, right, steps: path })
}

// Says what's wrong with the path of the border that's being read.
fn Document.path_problem(self, number: Number, error: corners.Error) -> Text {
  match error {
    :slanted(from, to) => "the line from {from} to {to} is slanted"
    :repeated(step) => "{edge_name(step)} is drawn twice: " + match @border_along(step.edge()) {
      some((earlier, place)) => "it's already on border {earlier}, on line {place.line}"
      none => "border {number} runs over its own edge"
    }
  }
}

// Only a refusal needs this, so it searches, and a sound file doesn't pay to keep each edge's
// border.
fn Document.border_along(self, edge: Edge) -> (Number, BorderPlace)? {
  for number, place in @border_places {
    if @shapes.borders[place.index].steps.any(step => step.edge() == edge) {
      return (number, place)
    }
  }

  none
}

fn Document.read_points(self, edit words: Words) -> List<Point> {
  claim if succeeds { words.is_empty() and are_on_grid(result, @shapes) }
  claim every written: List<Point> {
    if written.size > 0
        and old words.remaining() == spelling.point_words(written)
        and are_on_grid(written, @shapes) {
      succeeds and result == written
    }
  }

  var points = List<Point>()
  while points.is_empty() or not words.is_empty() {
    invariant points.size <= old words.remaining().size
      and words.remaining() == (old words.remaining())[points.size..]
    invariant every written: List<Point> {
      if old words.remaining() == spelling.point_words(written) and are_on_grid(written, @shapes) {
        points == written[..points.size]
      }
    }

    decreases words.remaining().size

    points.push(@read_point(edit words))
  }

  points
}

fn Document.read_point(self, edit words: Words) -> Point {
  claim if succeeds { corners.fits(result, @shapes.width, @shapes.height) }
  claim if succeeds {
    old words.remaining().size > 0 and words.remaining() == (old words.remaining())[1..]
  }

  claim every written: Point {
    if old words.remaining().first() == spelling.point_word(written)
        and corners.fits(written, @shapes.width, @shapes.height) {
      succeeds and result == written
    }
  }

  point = words.read("a point, such as 3,4", parse_point)
  if point.x > @shapes.width or point.y > @shapes.height {
    fail words.error("{point} is beyond the grid, which ends at {@shapes.width},{@shapes.height}")
  }

  point
}

fn Document.read_region(edit self, edit words: Words) {
  region = words.read("a region's number", parse_number)
  if @shapes.labels.has(region) { fail words.error("there's already a region {region}") }

  @shapes.labels[region] = words.label()
  if words.skip_if("area") { _ = words.read("an area", parse_whole) }
  if words.is_empty() {
    @ringless[region] = words.line
    return
  }

  words.keyword("outer")
  @rings.push(read_ring(edit words, region))
  while words.skip_if("hole") {
    decreases words.bytes_left()

    @rings.push(read_ring(edit words, region))
  }
}

fn read_ring(edit words: Words, region: Number) -> WrittenRing {
  claim if succeeds { result.sides.size > 0 }
  claim words.bytes_left() <= (old words).bytes_left()

  var sides = List<WrittenSide>()
  while sides.is_empty() or not (words.is_empty() or words.peek() == "hole") {
    sides.push(words.read("a border with its direction, such as +3 or -3", parse_side))
  }

  WrittenRing { line: words.line, region, sides }
}

fn parse_whole(word: Str) -> Size? {
  claim every number: Size {
    if word == signed_decimal(number) { result == number }
  }

  Size.of(try word.parse_digits(10))
}

fn parse_number(word: Str) -> Number? { Number.of(try parse_whole(word)) }
fn parse_extent(word: Str) -> Coordinate? { Coordinate.of(try parse_number(word)) }

fn parse_region(word: Str) -> RegionId? {
  claim every region: RegionId {
    if word == spelling.region_word(region) { result == region }
  }

  if word == "outside" { outside } else { try parse_number(word) }
}

fn parse_point(word: Str) -> Point? {
  claim every point: Point {
    if word == spelling.point_word(point)
        and corners.fits(point, Coordinate.max_value(), Coordinate.max_value()) {
      result == point
    }
  }

  (x, y) = word.cut(',')
  Point { x: try parse_whole(x), y: try parse_whole(try y) }
}

fn parse_side(word: Str) -> WrittenSide? {
  digits = try (word.strip_prefix("+") else word.strip_prefix("-"))
  WrittenSide { number: try parse_number(digits), is_reversed: word.starts_with("-") }
}

// Checks that each region's rings are closed, and are made of exactly the borders that name it.
// Filling by the borders is then the same as filling by the rings.
fn Document.check_rings(self) {
  claim never panics
  claim terminates
  claim succeeds == @has_sound_rings()

  var used = SideSet(@shapes.borders.size)
  for at, ring in @rings {
    invariant every side: Side { Int(used.holds(side)) == @times_used(@rings[..at], side) }
    invariant every done in @rings[..at] { is_ring_of(@sides(done), @shapes.borders, done.region) }

    prove every side: Side {
      @times_used(@rings[..at], side) + @sides(ring).count_of(side) <= @times_used(@rings, side)
    }

    @check_ring(ring, edit used)
  }

  @check_all_used(used)
}

fn Document.check_all_used(self, used: SideSet) {
  proved require used.is_for(@shapes.borders.size)
  claim never panics
  claim terminates
  claim succeeds == every side: Side {
    if @needs_ring(side) { used.holds(side) }
  }

  for number, place in @border_places {
    for is_reversed in [false, true] {
      side = Side { border: place.index, is_reversed }
      region = side.region(@shapes.borders)
      if region != outside and not used.has(side) and not @ringless.has(region) {
        problem = "border {number} names region {region}, but "
          + if @shapes.labels.has(region) {
            "isn't in any ring of that region"
          } else {
            "there's no line for that region"
          }

        fail Error { line: place.line, problem }
      }
    }
  }
}

fn Document.check_ring(self, ring: WrittenRing, edit used: SideSet) {
  proved require used.is_for(@shapes.borders.size), ring.sides.size > 0
  claim never panics
  claim terminates
  claim used.is_for(@shapes.borders.size)
  claim succeeds
    == (is_ring_of(@sides(ring), @shapes.borders, ring.region) and every side: Side {
      Int((old used).holds(side)) + @sides(ring).count_of(side) <= 1
    })

  claim if succeeds {
    every side: Side {
      Int(used.holds(side)) == Int((old used).holds(side)) + @sides(ring).count_of(side)
    }
  }

  list = @shapes.borders
  var sides = List<Side>()
  for at, written in ring.sides {
    invariant used.is_for(list.size) and sides == @sides(ring)[..at]
    invariant every side in sides { side.is_in(list) and side.region(list) == ring.region }
    invariant every side: Side {
      Int(used.holds(side)) == Int((old used).holds(side)) + sides.count_of(side)
    }

    prove @sides(ring)[at] == @side(written)
    place =
      @border_places.get(written.number) else fail ring.error("there's no border {written.number}")
    side = Side { border: place.index, is_reversed: written.is_reversed }
    if side.region(list) != ring.region {
      fail ring.error("{written} has {region_name(side.region(list))} on its right")
    }

    prove sides.count_of(side) < @sides(ring).count_of(side)
    if used.has(side) { fail ring.error("{written} is used twice") }
    used.add(side)
    sides.push(side)
  }

  for at, side in sides {
    invariant every i in 0..at {
      sides[i].end(list) == sides[if i + 1 == sides.size { 0 } else { i + 1 }].start(list)
    }

    next = (at + 1) % sides.size
    prove next == if at + 1 == sides.size { 0 } else { at + 1 }
    (end, start) = (side.last_step(list).end(), sides[next].first_step(list).start())
    if end != start {
      fail ring.error(
        "the ring is open: {ring.sides[at]} ends at {end}, but {ring.sides[next]} starts at {start}"
      )
    }
  }
}

fn WrittenRing.error(self, problem: Str) -> Error { Error { line: @line, problem } }
