// Traces a picture: its regions first, then the borders between them, and then their rings.
import ./borders { Border, Terrain }
import ./corners { is_unbroken }
import ./grid { Coordinate }
import ./picture { Label, Picture }
import ./priority { Priority }
import ./regions { RegionId, RegionMap, cell_count }
import ./rings { Outline }

// All that it takes to draw a picture again.
pub data Shapes {
  width: Coordinate,
  height: Coordinate,
  borders: List<Border>,
  labels: Map<RegionId, Label>,
}

// Both lists start with region 1.
pub data Tracing { shapes: Shapes, outlines: List<Outline>, areas: List<Int> }

// The shapes are those of `cells`, whose regions are as in `map`.
pub spec fn depicts(shapes: Shapes, map: RegionMap, cells: Picture) -> Bool {
  shapes.width == map.width
    and shapes.height == map.height
    and borders.describes(shapes.borders, map)
    and regions.shows(map, shapes.labels, cells)
}

pub fn trace(cells: Picture, priority: Priority) -> Tracing {
  spec map = regions.find(cells, priority).map
  claim depicts(result.shapes, map, cells)
  claim every border in result.shapes.borders {
    is_unbroken(border.steps) and borders.breaks_at_junctions(border.steps, cells)
  }

  claim result.areas.size == result.shapes.labels.size
  claim every index, area in result.areas { area == cell_count(map.rows, index + 1) }

  found_regions = regions.find(cells, priority)
  terrain = Terrain { cells, priority, map: found_regions.map }
  prove terrain.is_sound() by { unfold terrain.is_sound() }
  found_borders = borders.find(terrain)
  outlines = rings.assemble(terrain, found_borders)
  areas = count_cells(found_regions.map, found_regions.labels.size)

  shapes = Shapes {
    width: cells.width,
    height: cells.height,
    borders: found_borders.list,
    labels: found_regions.labels,
  }

  Tracing { shapes, outlines, areas }
}

fn count_cells(map: RegionMap, region_count: Size) -> List<Int> {
  claim result.size == region_count
  claim every index, area in result { area == cell_count(map.rows, index + 1) }

  var areas = List.filled(region_count, 0)
  for row in map.rows {
    for region in row { areas[region - 1] += 1 }
  }

  areas
}
