// Why the reader accepts traced borders, and why each cell has a region to be counted in.
part of tracing

// The corners that a user is given are on the grid, and each border's lead back to its steps.
pub proof fn corners_round_trip(cells: Picture, priority: Priority, index: Size) {
  claim if trace(cells, priority) returns traced {
    if traced.shapes.borders.get(index) is some(border) {
      (every point in corners.of_path(border.steps) {
        corners.fits(point, cells.width, cells.height)
      }) and corners.round_trip(border.steps, cells.width, cells.height)
    }
  }
}

// No traced border repeats an edge, of its own or of an earlier one, which the reader would refuse.
pub proof fn edges_are_new(cells: Picture, priority: Priority, index: Size, edge: Edge) {
  claim if trace(cells, priority) returns traced {
    if traced.shapes.borders.get(index) is some(border) {
      times_stored(traced.shapes.borders[..index], edge) + corners.times_along(border.steps, edge)
        <= 1
    }
  }
}

proof fn rows_are_numbered(map: RegionMap, labels: Map<RegionId, Label>, cells: Picture) {
  require regions.shows(map, labels, cells), regions.is_numbered(map, labels.size)
  claim every row in map.rows {
    every region in row { 0 < region <= labels.size }
  }

  prove every y in 0..map.rows.size {
    every region in map.rows[y] { 0 < region <= labels.size }
  } by {
    prove every x in 0..map.rows[y].size { 0 < map.rows[y][x] <= labels.size } by {
      cell_has_a_region(map, labels, cells, Cell { x, y })
    }
  }
}

proof fn cell_has_a_region(
  map: RegionMap,
  labels: Map<RegionId, Label>,
  cells: Picture,
  cell: Cell,
) {
  require regions.shows(map, labels, cells), regions.is_numbered(map, labels.size), map.has(cell)
  claim 0 < map.rows[cell.y][cell.x] <= labels.size
}
