// Groups a picture's cells into regions. A region is all the cells that a chain of connections
// leads to.
import ./grid { Cell, Grid }
import ./picture { Label, Picture }
import ./priority { Priority }

// Regions are numbered from 1, in the reading order of their first cells.
pub type RegionId = Size

// All that lies beyond the grid counts as one more region.
pub const outside: RegionId = 0

pub fn region_name(region: RegionId) -> Text {
  if region == outside { "the outside" } else { "region {region}" }
}

pub type RegionMap = Grid<RegionId>

pub data Regions { map: RegionMap, labels: Map<RegionId, Label> }

pub fn region_at(map: RegionMap, cell: Cell) -> RegionId { map.get(cell) else outside }

pub spec fn cell_count(rows: [List<RegionId>], region: Int) -> Int {
  rows.sum(row => row.count(id => id == region))
}

// Cells that connect are in the same region.
pub spec fn keeps_together(map: RegionMap, cells: Picture, priority: Priority) -> Bool {
  every a: Cell {
    every b: Cell {
      if priority.connects(cells, a, b) { region_at(map, a) == region_at(map, b) }
    }
  }
}

// Any two cells that share a region in `map` share one in `other` too.
pub spec fn is_finer(map: RegionMap, other: RegionMap) -> Bool {
  every a: Cell {
    every b: Cell {
      if region_at(map, a) != outside and region_at(map, a) == region_at(map, b) {
        region_at(other, a) == region_at(other, b)
      }
    }
  }
}

// Each cell is in a region that has the cell's label.
pub spec fn shows(map: RegionMap, labels: Map<RegionId, Label>, cells: Picture) -> Bool {
  map.width == cells.width and map.height == cells.height and every cell: Cell {
    if cells.has(cell) {
      region_at(map, cell) != outside and labels.get(region_at(map, cell)) == cells.get(cell)
    }
  }
}

// Region `id` starts at `first`: all the cells before that are in regions with lower numbers.
pub spec fn starts_at(map: RegionMap, id: Int, first: Cell) -> Bool {
  map.get(first) == id and every cell: Cell {
    if map.has(cell) and (cell.y < first.y or (cell.y == first.y and cell.x < first.x)) {
      0 < region_at(map, cell) < id
    }
  }
}

// The regions are 1 to `count`, in the reading order of their first cells.
pub spec fn is_numbered(map: RegionMap, count: Int) -> Bool {
  (every cell: Cell { region_at(map, cell) <= count }) and every id in 1..count + 1 {
    any first: Cell { starts_at(map, id, first) }
  }
}

pub proof fn cell_is_numbered(map: RegionMap, count: Int, cell: Cell) {
  require is_numbered(map, count)
  claim region_at(map, cell) <= count
}

pub fn find(cells: Picture, priority: Priority) -> Regions {
  claim never panics
  claim terminates
  claim is_numbered(result.map, result.labels.size)
  claim every id in 1..result.labels.size + 1 { result.labels.has(id) }
  claim shows(result.map, result.labels, cells)
  claim keeps_together(result.map, cells, priority)

  // Two cells share a region only if they have to, which is when a chain of connections joins them.
  claim every other: RegionMap {
    if keeps_together(other, cells, priority) { is_finer(result.map, other) }
  }

  var map = Grid.filled(cells.width, cells.height, outside), labels = Map<RegionId, Label>()
  for y in 0..Int(cells.height) {
    for x in 0..Int(cells.width) {
      invariant is_done_before(x, y, map, labels, cells, priority)
      invariant is_numbered(map, labels.size)
      invariant every id in 1..labels.size + 1 { labels.has(id) }

      if map.rows[y][x] == outside {
        id = labels.size + 1
        labels[id] = cells.rows[y][x]
        spec before = map
        flood(edit map, cells, priority, Cell { x, y }, id)
        prove starts_at(map, id, Cell { x, y })
        prove every earlier in 1..id {
          every first: Cell {
            if starts_at(before, earlier, first) { starts_at(map, earlier, first) }
          }
        }
      }
    }
  }

  Regions { map, labels }
}

// The cells before x,y have a region, and every region so far is whole.
spec fn is_done_before(
  x: Int,
  y: Int,
  map: RegionMap,
  labels: Map<RegionId, Label>,
  cells: Picture,
  priority: Priority,
) -> Bool {
  map.width == cells.width
    and map.height == cells.height
    and (every id, _ in labels { id <= labels.size })
    and (every cell: Cell {
      if region_at(map, cell) == outside {
        not cells.has(cell) or cell.y > y or (cell.y == y and cell.x >= x)
      } else {
        labels.get(region_at(map, cell)) == cells.get(cell)
      }
    })
    and keeps_together(map, cells, priority)
    and every other: RegionMap {
      if keeps_together(other, cells, priority) { is_finer(map, other) }
    }
}

// `map` differs from `before` only in cells that had no region, and that `first` leads to.
spec fn has_spread(
  before: RegionMap,
  map: RegionMap,
  cells: Picture,
  priority: Priority,
  first: Cell,
  id: RegionId,
) -> Bool {
  map.width == before.width
    and map.height == before.height
    and region_at(map, first) == id
    and (every cell: Cell {
      if region_at(map, cell) == id {
        region_at(before, cell) == outside and cells.get(cell) == cells.get(first)
      } else {
        region_at(map, cell) == region_at(before, cell)
      }
    })
    and every other: RegionMap {
      if keeps_together(other, cells, priority) {
        every cell: Cell {
          if region_at(map, cell) == id { region_at(other, cell) == region_at(other, first) }
        }
      }
    }
}

// Gives `id` to every cell that's connected to `first`. Cells that have no region yet hold
// `outside`.
fn flood(edit map: RegionMap, cells: Picture, priority: Priority, first: Cell, id: RegionId) {
  proved require map.width == cells.width, map.height == cells.height, map.get(first) == outside
  proved require id != outside, every cell: Cell { region_at(map, cell) != id }
  proved require keeps_together(map, cells, priority)
  claim never panics
  claim terminates
  claim has_spread(old map, map, cells, priority, first, id)
  claim keeps_together(map, cells, priority)

  map.set(first, id)
  var pending: List<Cell> = [first]
  while pending.pop() is some(cell) {
    invariant has_spread(old map, map, cells, priority, first, id)
    invariant every waiting in pending { region_at(map, waiting) == id }
    invariant every a: Cell {
      every b: Cell {
        if region_at(map, a) == id and priority.connects(cells, a, b) {
          region_at(map, b) == id or pending.has(a)
        }
      }
    }

    decreases cell_count(map.rows, outside) + pending.size

    around = neighbors(cell)
    spec work_left = cell_count(map.rows, outside) + pending.size
    for at, neighbor in around {
      invariant cell_count(map.rows, outside) + pending.size == work_left
      invariant has_spread(old map, map, cells, priority, first, id)
      invariant region_at(map, cell) == id
      invariant every waiting in pending { region_at(map, waiting) == id }
      invariant every i in 0..at {
        if priority.connects(cells, cell, around[i]) { region_at(map, around[i]) == id }
      }

      invariant every a: Cell {
        every b: Cell {
          if region_at(map, a) == id and priority.connects(cells, a, b) {
            region_at(map, b) == id or pending.has(a) or a == cell
          }
        }
      }

      if map.get(neighbor) == outside and priority.connects(cells, cell, neighbor) {
        map.set(neighbor, id)
        pending.push(neighbor)
      }
    }
  }
}

fn neighbors(cell: Cell) -> [Cell; 8] {
  Cell { x, y } = cell
  [
    Cell { x: x - 1, y: y - 1 },
    Cell { x, y: y - 1 },
    Cell { x: x + 1, y: y - 1 },
    Cell { x: x - 1, y },
    Cell { x: x + 1, y },
    Cell { x: x - 1, y: y + 1 },
    Cell { x, y: y + 1 },
    Cell { x: x + 1, y: y + 1 },
  ]
}
