// Traces a picture: its regions first, then the borders between them, and then their rings.
part proofs/tracing

import ./borders { Border, Terrain, times_stored }
import ./corners { is_unbroken }
import ./grid { Cell, Coordinate }
import ./picture { Label, Picture }
import ./priority { Priority }
import ./regions { RegionId, RegionMap, cell_count }
import ./rings { Outline }
import ./steps { Edge }

// All that it takes to draw a picture again.
pub data Shapes {
  width: Coordinate,
  height: Coordinate,
  borders: List<Border>,
  labels: Map<RegionId, Label>,
}

// Both lists start with region 1. A u64 can count the cells of the largest grid, and an Int can't.
pub data Tracing { shapes: Shapes, outlines: List<Outline>, areas: List<u64> }

// Each region has a label, an area and a place in the tree.
pub spec fn Tracing.is_printable(self) -> Bool {
  @outlines.size == @shapes.labels.size
    and @areas.size == @shapes.labels.size
    and rings.is_tree(@outlines)
    and every region in 1..@outlines.size + 1 { @shapes.labels.has(region) }
}

// The shapes are those of `cells`, whose regions are as in `map`.
pub spec fn depicts(shapes: Shapes, map: RegionMap, cells: Picture) -> Bool {
  shapes.width == map.width
    and shapes.height == map.height
    and borders.describes(shapes.borders, map)
    and regions.shows(map, shapes.labels, cells)
}

pub fn trace(cells: Picture, priority: Priority) -> Tracing {
  spec map = regions.find(cells, priority).map
  claim never panics
  claim terminates
  claim depicts(result.shapes, map, cells)
  claim every border in result.shapes.borders {
    is_unbroken(border.steps)
      and borders.breaks_at_junctions(border.steps, cells, priority)
      and borders.spares_winners(border.steps, cells, priority)
  }

  claim result.is_printable()
  claim every index, outline in result.outlines {
    outline.is_complete(result.shapes.borders, index + 1)
      and outline.encloses(result.shapes.borders, map, index + 1)
  }

  claim rings.is_nested(result.outlines, result.shapes.borders, map)
  claim every index, area in result.areas { area == cell_count(map.rows, index + 1) }

  found_regions = regions.find(cells, priority)
  terrain = Terrain { cells, priority, map: found_regions.map }
  found_borders = borders.find(terrain)
  outlines = rings.assemble(terrain, found_borders, proof_only(found_regions.labels.size))
  proof rows_are_numbered(found_regions.map, found_regions.labels, cells)
  areas = count_cells(found_regions.map, found_regions.labels.size)

  shapes = Shapes {
    width: cells.width,
    height: cells.height,
    borders: found_borders.list,
    labels: found_regions.labels,
  }

  Tracing { shapes, outlines, areas }
}

fn count_cells(map: RegionMap, region_count: Size) -> List<u64> {
  proved require every row in map.rows {
    every region in row { 0 < region <= region_count }
  }

  claim never panics
  claim terminates
  claim result.size == region_count
  claim every index, area in result { area == cell_count(map.rows, index + 1) }

  var areas = List.filled(region_count, u64(0))
  for y, row in map.rows {
    for x, region in row {
      invariant every area in areas { area <= y * Coordinate.max_value() + x }

      areas[region - 1] += 1
    }
  }

  areas
}
