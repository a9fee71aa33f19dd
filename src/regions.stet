// Groups a picture's cells into regions. A region is all the cells that a chain of connections
// leads to.
import ./grid { Cell, Grid }
import ./picture { Label, Picture }
import ./priority { Priority }

// Regions are numbered from 1, in the reading order of their first cells.
pub type RegionId = Size

// All that lies beyond the grid counts as one more region.
pub const outside: RegionId = 0

pub fn region_name(region: RegionId) -> Text {
  if region == outside { "the outside" } else { "region {region}" }
}

pub type RegionMap = Grid<RegionId>

pub data Regions { map: RegionMap, labels: Map<RegionId, Label> }

pub fn region_at(map: RegionMap, cell: Cell) -> RegionId { map.get(cell) else outside }

pub fn find(cells: Picture, priority: Priority) -> Regions {
  var map = Grid.filled(cells.width, cells.height, outside), labels = Map<RegionId, Label>()
  for y in 0..Int(cells.height) {
    for x in 0..Int(cells.width) {
      if map.rows[y][x] == outside {
        id = labels.size + 1
        labels[id] = cells.rows[y][x]
        flood(edit map, cells, priority, Cell { x, y }, id)
      }
    }
  }

  Regions { map, labels }
}

// Gives `id` to every cell that's connected to `first`. Cells that have no region yet hold
// `outside`.
fn flood(edit map: RegionMap, cells: Picture, priority: Priority, first: Cell, id: RegionId) {
  map.set(first, id)
  var pending: List<Cell> = [first]
  while pending.pop() is some(cell) {
    for neighbor in neighbors(cell) {
      if map.get(neighbor) == outside and priority.connects(cells, cell, neighbor) {
        map.set(neighbor, id)
        pending.push(neighbor)
      }
    }
  }
}

fn neighbors(cell: Cell) -> [Cell; 8] {
  Cell { x, y } = cell
  [
    Cell { x: x - 1, y: y - 1 },
    Cell { x, y: y - 1 },
    Cell { x: x + 1, y: y - 1 },
    Cell { x: x - 1, y },
    Cell { x: x + 1, y },
    Cell { x: x - 1, y: y + 1 },
    Cell { x, y: y + 1 },
    Cell { x: x + 1, y: y + 1 },
  ]
}
