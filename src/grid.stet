// A rectangle of cells. x grows to the right and y downward, from 0,0 at the top left.

// A width, a height, or one coordinate of a point where grid lines cross.
pub type Coordinate = u32

// A cell is named by its top left corner. It may lie beyond the grid, as a neighbor can.
pub data Cell { x: Int, y: Int }

pub type Grid<T: Plain> {
  pub readonly width: Coordinate,
  pub readonly height: Coordinate,
  pub readonly rows: List<List<T>>,
}
  claim @rows.size == @height
  claim every row in @rows { row.size == @width }

pub fn Grid.of_rows(width: Coordinate, height: Coordinate, take rows: List<List<T>>) -> Grid<T> {
  require rows.size == height, every row in rows { row.size == width }

  Grid { width, height, rows }
}

pub fn Grid.filled(width: Coordinate, height: Coordinate, value: T) -> Grid<T> {
  Grid { width, height, rows: List.filled(height, List.filled(width, value)) }
}

// A grid for proofs, with 1 in each marked cell and 0 in the others.
pub spec fn marking(
  width: Coordinate,
  height: Coordinate,
  is_marked: fn(Cell) -> Bool,
) -> Grid<Size> {
  opaque

  claim result.width == width and result.height == height
  claim every cell: Cell {
    if result.has(cell) { result.get(cell) == Int(is_marked(cell)) }
  }

  rows = range_list(0, height)
    .map(y => range_list(0, width).map(x => Size(Int(is_marked(Cell { x, y })))))
  Grid { width, height, rows }
}

pub fn Grid.has(self, cell: Cell) -> Bool { 0 <= cell.x < @width and 0 <= cell.y < @height }

pub fn Grid.get(self, cell: Cell) -> T? {
  if @has(cell) { @rows[cell.y][cell.x] } else { none }
}

pub fn Grid.set(edit self, cell: Cell, value: T) {
  require @has(cell)
  claim @width == old @width and @height == old @height
  claim every other: Cell {
    @get(other) == if other == cell { value } else { (old self).get(other) }
  }

  @rows[cell.y][cell.x] = value
}

test "a cell beyond any side of the grid holds nothing" {
  grid = Grid<Int>.of_rows(2, 1, [[7, 8]])
  expect grid.get(Cell { x: 1, y: 0 }) == 8
  (x, y) = each((-1, 0), (2, 0), (0, -1), (0, 1))
  expect grid.get(Cell { x, y }) is none
}
