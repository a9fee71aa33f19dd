// Draws a picture from its shapes. People edit those, so nothing about them is taken on trust.
import ./borders { Border, divides }
import ./grid { Cell, Coordinate, Grid }
import ./picture { Label, Picture }
import ./regions { RegionId, RegionMap, outside, region_at, region_name }
import ./steps { Edge, Step }
import ./tracing { Shapes }

pub type Error =
  | stored_twice(Step)
  | same_sides(Step)
  | no_border(Step)
  | gap(Cell)
  | conflict(cell: Cell, found: RegionId, named: RegionId)
  | no_label(RegionId)

pub fn Error.message(self) -> Text {
  match self {
    :stored_twice(step) => "{edge_name(step)} is on more than one border, or twice on one"
    :same_sides(step) => "{edge_name(step)} has the same region on both sides"
    :no_border(step) => "{edge_name(step)} is between two regions, but on no border"
    :gap(cell) => "cell {cell.x},{cell.y} is in no region"
    :conflict(cell, found, named) =>
      "cell {cell.x},{cell.y} is in both {region_name(found)} and {region_name(named)}"
    :no_label(region) => "{region_name(region)} has no label"
  }
}

fn edge_name(step: Step) -> Text { "the edge from {step.start()} to {step.end()}" }

// For each edge that's on a border, the region below it or to the east of it.
type Crossings = Map<Edge, RegionId>

pub fn fill(shapes: Shapes) -> Picture {
  crossings = list_crossings(shapes.borders)
  map = scan_rows(shapes.width, shapes.height, crossings)
  check_sides(map, shapes.borders)
  check_no_border_is_missing(map, crossings)
  label_cells(map, shapes.labels)
}

fn list_crossings(list: [Border]) -> Crossings {
  var crossings = Map<Edge, RegionId>()
  for border in list {
    for step in border.steps {
      if crossings.has(step.edge()) { fail Error.stored_twice(step) }
      crossings[step.edge()] = if step.heading is :east | :north {
        border.right
      } else {
        border.left
      }
    }
  }

  crossings
}

// Goes along each row, and changes region at each border. It stops at the first gap, so a mistyped
// size doesn't use up memory.
fn scan_rows(width: Coordinate, height: Coordinate, crossings: Crossings) -> RegionMap {
  var rows = List<List<RegionId>>()
  for y in 0..height {
    var row = List<RegionId>(), region = outside
    for x in 0..width {
      region = crossings.get(Edge { x, y, is_vertical: true }) else region
      if region == outside { fail Error.gap(Cell { x, y }) }
      row.push(region)
    }

    rows.push(row)
  }

  Grid.of_rows(width, height, rows)
}

fn check_sides(map: RegionMap, list: [Border]) {
  for border in list {
    for step in border.steps {
      if border.left == border.right { fail Error.same_sides(step) }
      check_cell(map, step.left_cell(), border.left)
      check_cell(map, step.right_cell(), border.right)
    }
  }
}

fn check_cell(map: RegionMap, cell: Cell, named: RegionId) {
  found = region_at(map, cell)
  if found != named { fail Error.conflict(cell, found, named) }
}

fn check_no_border_is_missing(map: RegionMap, crossings: Crossings) {
  for y in 0..=map.height {
    for x in 0..=map.width {
      for is_vertical in [false, true] {
        edge = Edge { x, y, is_vertical }
        if divides(map, edge.forward()) and not crossings.has(edge) {
          fail Error.no_border(edge.forward())
        }
      }
    }
  }
}

fn label_cells(map: RegionMap, labels: Map<RegionId, Label>) -> Picture {
  var rows = List<List<Label>>()
  for regions_in_row in map.rows {
    var row = List<Label>()
    for region in regions_in_row {
      row.push(labels.get(region) else fail Error.no_label(region))
    }

    rows.push(row)
  }

  Grid.of_rows(map.width, map.height, rows)
}
