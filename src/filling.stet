// Draws a picture from its shapes. People edit those, so nothing about them is taken on trust.
import ./borders { Border, describes, divides, is_true_to, left_of, right_of, times_stored }
import ./grid { Cell, Coordinate, Grid }
import ./picture { Label, Picture }
import ./priority { Priority }
import ./regions { RegionId, RegionMap, outside, region_at, region_name, shows }
import ./steps { Edge, Step, edge_name }
import ./tracing { Shapes, depicts }

// A user never sees `stored_twice` or `no_label`, since the reader refuses those faults first, with
// their lines. They stay because `fill` takes any Shapes, and claims to draw only sound ones.
pub type Error =
  | stored_twice(Step)
  | same_sides(Step)
  | no_border(Step)
  | gap(Cell)
  | conflict(cell: Cell, found: RegionId, named: RegionId)
  | no_label(RegionId)

pub fn Error.message(self) -> Text {
  match self {
    :stored_twice(step) => "{edge_name(step)} is drawn twice"
    :same_sides(step) => "{edge_name(step)} has the same region on both sides"
    :no_border(step) => "{edge_name(step)} is between two regions, but on no border"
    :gap(cell) => "cell {cell.x},{cell.y} is in no region"
    :conflict(cell, found, named) => "cell {cell.x},{cell.y} is in {region_name(found)}, "
      + "but a border beside it puts it in {region_name(named)}"
    :no_label(region) => "{region_name(region)} has no label"
  }
}

// The regions that a border names at one of its edges, as that edge is walked forward. A vertical
// edge then has its right on the west.
data Crossing { left: RegionId, right: RegionId }

type Crossings = Map<Edge, Crossing>

// Filling a picture's outlines never fails, and gives back that picture.
pub proof fn round_trip(cells: Picture, priority: Priority) {
  claim fill(tracing.trace(cells, priority).shapes) == cells
}

pub fn fill(shapes: Shapes) -> Picture {
  claim never panics
  claim terminates

  // It draws nothing but what the shapes say, and draws any shapes that agree with each other.
  claim if succeeds {
    any map: RegionMap { depicts(shapes, map, result) }
  }

  claim every map: RegionMap {
    every cells: Picture {
      if depicts(shapes, map, cells) { succeeds and result == cells }
    }
  }

  crossings = list_crossings(shapes.borders)
  map = scan_rows(shapes.width, shapes.height, crossings)
  check_sides(map, shapes.borders)
  check_no_border_is_missing(map, crossings)
  label_cells(map, shapes.labels)
}

// Each crossing is between the regions that `map` has there.
spec fn agrees_with(crossings: Crossings, map: RegionMap) -> Bool {
  every edge, crossing in crossings {
    crossing.left == left_of(map, edge.forward())
      and crossing.right == right_of(map, edge.forward())
  }
}

fn list_crossings(list: [Border]) -> Crossings {
  claim if succeeds {
    every edge: Edge { times_stored(list, edge) == Int(result.has(edge)) }
  }

  claim every map: RegionMap {
    if describes(list, map) { succeeds and agrees_with(result, map) }
  }

  var crossings = Map<Edge, Crossing>()
  for index, border in list {
    invariant every map: RegionMap {
      if describes(list, map) { agrees_with(crossings, map) }
    }

    for at, step in border.steps {
      invariant every edge: Edge {
        times_stored(list[..index], edge) + border.steps[..at].count(done => done.edge() == edge)
          == Int(crossings.has(edge))
      }

      prove if crossings.has(step.edge()) { times_stored(list, step.edge()) >= 2 }
      if crossings.has(step.edge()) { fail Error.stored_twice(step) }
      crossings[step.edge()] = if step.heading is :east | :south {
        Crossing { left: border.left, right: border.right }
      } else {
        Crossing { left: border.right, right: border.left }
      }
    }
  }

  crossings
}

// `map` has this size and no gaps, and `crossings` has each place where its region changes.
spec fn is_mapped_by(map: RegionMap, width: Int, height: Int, crossings: Crossings) -> Bool {
  map.width == width
    and map.height == height
    and agrees_with(crossings, map)
    and (every cell: Cell {
      if map.has(cell) { region_at(map, cell) != outside }
    })
    and every edge: Edge {
      if divides(map, edge.forward()) { crossings.has(edge) }
    }
}

// Goes along each row, and changes region at each border. It stops at the first fault, since it
// can't tell the regions of the cells after one. So a mistyped size doesn't use up memory either.
fn scan_rows(width: Coordinate, height: Coordinate, crossings: Crossings) -> RegionMap {
  claim if succeeds { result.width == width and result.height == height }
  claim if succeeds {
    every row in result.rows {
      every region in row { region != outside }
    }
  }

  claim every map: RegionMap {
    if is_mapped_by(map, width, height, crossings) { succeeds and result == map }
  }

  var rows = List<List<RegionId>>()
  for y in 0..height {
    invariant every map: RegionMap {
      if is_mapped_by(map, width, height, crossings) { rows == map.rows[..y] }
    }

    var row = List<RegionId>(), region = outside
    for x in 0..width {
      invariant every map: RegionMap {
        if is_mapped_by(map, width, height, crossings) {
          row == map.rows[y][..x] and region == region_at(map, Cell { x: x - 1, y })
        }
      }

      if crossings.get(Edge { x, y, is_vertical: true }) is some(crossing) {
        if crossing.right != region {
          fail Error.conflict(Cell { x: Int(x) - 1, y }, region, crossing.right)
        }

        region = crossing.left
      }

      if region == outside { fail Error.gap(Cell { x, y }) }
      row.push(region)
    }

    rows.push(row)
  }

  Grid.of_rows(width, height, rows)
}

fn check_sides(map: RegionMap, list: [Border]) {
  claim succeeds == every border in list { is_true_to(border, map) }

  for border in list {
    for step in border.steps {
      if border.left == border.right { fail Error.same_sides(step) }
      check_cell(map, step.left_cell(), border.left)
      check_cell(map, step.right_cell(), border.right)
    }
  }
}

fn check_cell(map: RegionMap, cell: Cell, named: RegionId) {
  found = region_at(map, cell)
  if found != named { fail Error.conflict(cell, found, named) }
}

// `found` has each edge between two regions that comes before the point x,y in reading order.
spec fn has_edges_before(x: Int, y: Int, found: Crossings, map: RegionMap) -> Bool {
  every edge: Edge {
    if (edge.y < y or (edge.y == y and edge.x < x)) and divides(map, edge.forward()) {
      found.has(edge)
    }
  }
}

fn check_no_border_is_missing(map: RegionMap, crossings: Crossings) {
  claim succeeds == every edge: Edge {
    if divides(map, edge.forward()) { crossings.has(edge) }
  }

  for y in 0..Int(map.height) + 1 {
    invariant has_edges_before(0, y, crossings, map)

    for x in 0..Int(map.width) + 1 {
      check_edge(map, crossings, Edge { x: Coordinate(x), y: Coordinate(y), is_vertical: false })
      check_edge(map, crossings, Edge { x: Coordinate(x), y: Coordinate(y), is_vertical: true })
    }
  }
}

fn check_edge(map: RegionMap, crossings: Crossings, edge: Edge) {
  if divides(map, edge.forward()) and not crossings.has(edge) {
    fail Error.no_border(edge.forward())
  }
}

fn label_cells(map: RegionMap, labels: Map<RegionId, Label>) -> Picture {
  claim if succeeds {
    result.width == map.width and result.height == map.height and every y, row in map.rows {
      every x, region in row { labels.get(region) == result.rows[y][x] }
    }
  }

  claim every cells: Picture {
    if shows(map, labels, cells) { succeeds and result == cells }
  }

  var rows = List<List<Label>>()
  for y, regions_in_row in map.rows {
    invariant every cells: Picture {
      if shows(map, labels, cells) { rows == cells.rows[..y] }
    }

    var row = List<Label>()
    for x, region in regions_in_row {
      invariant every cells: Picture {
        if shows(map, labels, cells) { row == cells.rows[y][..x] }
      }

      prove every cells: Picture {
        if shows(map, labels, cells) { labels.get(region) == cells.rows[y][x] }
      } by {
        label_of_cell(map, labels, cells, Cell { x, y })
      }

      row.push(labels.get(region) else fail Error.no_label(region))
    }

    rows.push(row)
  }

  Grid.of_rows(map.width, map.height, rows)
}

proof fn label_of_cell(map: RegionMap, labels: Map<RegionId, Label>, cells: Picture, cell: Cell) {
  require shows(map, labels, cells), map.has(cell)

  claim labels.get(map.rows[cell.y][cell.x]) == cells.rows[cell.y][cell.x]
}
