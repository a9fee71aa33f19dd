// A plain model of `fill`, which paints each region's rings. The program fills by borders, so the
// two share no code and no method.
import ./drafts { BorderLine, Draft, RegionLine, Spot }

// Returns each point that the border passes.
fn spots_of(border: BorderLine) -> List<Spot> {
  var spots: List<Spot> = [border.corners[0]], (x, y) = border.corners[0]
  for (to_x, to_y) in border.corners {
    while (x, y) != (to_x, to_y) {
      (x, y) = (x + (to_x - x).sign(), y + (to_y - y).sign())
      spots.push((x, y))
    }
  }

  spots
}

// Returns the points around each of a region's written rings, or none if one is open.
fn rings_of(region: RegionLine, borders: Map<Int, List<Spot>>) -> List<List<Spot>>? {
  var rings = List<List<Spot>>()
  for sides in region.rings {
    var ring = List<Spot>()
    for side in sides {
      border = borders[side.abs()]
      spots = if side < 0 { border.reversed() } else { border }
      if ring.pop() is some(end) and end != spots[0] { return none }
      ring.extend(spots)
    }

    if ring.first() != ring.last() { return none }
    rings.push(ring)
  }

  rings
}

// Returns the points along each border that names the region, with the region on the right.
pub fn paths_beside(region: RegionLine, draft: Draft) -> List<List<Spot>> {
  var paths = List<List<Spot>>()
  for line in draft.lines {
    :border(border) = line else continue
    if border.right == region.number { paths.push(spots_of(border)) }
    if border.left == region.number { paths.push(spots_of(border).reversed()) }
  }

  paths
}

// Returns each point where more of the paths end than start.
pub fn dead_ends(paths: [List<Spot>]) -> List<Spot> {
  ends = paths.map(path => path[path.size - 1])
  ends.filter(end => ends.count(other => other == end) > paths.count(path => path[0] == end))
}

// Returns the paths around a region, or none if they're open. Without rings they aren't joined
// here, since they paint the same however that's done.
fn paths_around(
  region: RegionLine,
  draft: Draft,
  borders: Map<Int, List<Spot>>,
) -> List<List<Spot>>? {
  if not region.rings.is_empty() { return rings_of(region, borders) }

  paths = paths_beside(region, draft)
  if dead_ends(paths).is_empty() { paths } else { none }
}

// A region's rings go around a cell `count` times, which isn't 0.
pub data Paint { region: Int, label: u8, count: Int }

// All the paint that each cell has.
pub data Canvas { rows: List<List<List<Paint>>> }

pub fn Canvas.at(self, x: Int, y: Int) -> List<Paint> {
  if 0 <= y < @rows.size and 0 <= x < @rows[y].size { return @rows[y][x] }
  [Paint { region: 0, label: ' ', count: 1 }]
}

// Returns the cell's one region, which is 0 beyond the grid, or none at a gap or an overlap.
pub fn Canvas.region(self, x: Int, y: Int) -> Int? {
  if @at(x, y) is [paint] and paint.count == 1 { paint.region } else { none }
}

// Returns the grid, or none if it has a gap or an overlap.
pub fn Canvas.grid(self) -> Text? {
  if @rows.any(row => row.any(cell => cell.size != 1 or cell[0].count != 1)) { return none }
  @rows.map(row => row.map(cell => cell[0].label).utf8_lossy() + "\n").join("")
}

// Returns none for an open ring, or an edge that's drawn twice.
pub fn painted(draft: Draft) -> Canvas? {
  if first_repeat(draft) is not none { return none }

  borders = Map.of(draft.borders(), border => (border.number, spots_of(border)))
  var rows = List.filled(draft.height, List.filled(draft.width, List<Paint>()))
  for region in draft.regions() {
    // A ring that goes down adds a coat to each cell on its west, and one that goes up takes it
    // off.
    var coats = List.filled(draft.height, List.filled(draft.width, 0))
    for ring in try paths_around(region, draft, borders) {
      for at in 1..ring.size {
        ((x, y), (_, next_y)) = (ring[at - 1], ring[at])
        if y != next_y {
          for west in 0..x { coats[min(y, next_y)][west] += next_y - y }
        }
      }
    }

    for y, row in coats {
      for x, count in row {
        if count != 0 {
          rows[y][x].push(Paint { region: region.number, label: region.label, count })
        }
      }
    }
  }

  Canvas { rows }
}

// The border on `line` goes along an edge that `earlier_border` has drawn, on `earlier_line`. The
// two lines may be the same.
pub data Repeat { line: Int, earlier_border: Int, earlier_line: Int, from: Spot, to: Spot }

pub fn first_repeat(draft: Draft) -> Repeat? {
  var drawn_by = Map<(Spot, Spot), (Int, Int)>()
  for (line, border) in draft.numbered_borders() {
    spots = spots_of(border)
    for at in 1..spots.size {
      (from, to) = (spots[at - 1], spots[at])
      earlier = drawn_by.get((from, to)) else drawn_by.get((to, from))
      if earlier is some((earlier_border, earlier_line)) {
        return Repeat { line, earlier_border, earlier_line, from, to }
      }

      drawn_by[(from, to)] = (border.number, line)
    }
  }

  none
}

// Returns the refusal for the first border whose region has no line, or has rings that lack it.
pub fn first_omission(draft: Draft) -> Text? {
  regions = draft.regions()
  for (line, border) in draft.numbered_borders() {
    for (named, side) in [(border.right, border.number), (border.left, -border.number)] {
      number = named else continue
      start = "line {line}: border {border.number} names region {number}, but"
      own = regions.first_where(region => region.number == number)
        else return "{start} there's no line for that region"
      if not own.rings.is_empty() and not own.rings.any(ring => ring.has(side)) {
        return "{start} isn't in any ring of that region"
      }
    }
  }

  none
}
