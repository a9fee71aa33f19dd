// Why the tree is right. A ring never runs between cells that connect, so it goes around all of a
// region or none of it. So it's enough to look at each region's first cell, and the cell above it.
part of rings

// Each outer ring has its region's top edge, and each parent is as `outer_rings` describes.
spec fn is_placed(
  terrain: Terrain,
  found: Borders,
  outlines: [Outline],
  index: Int,
  top: Step,
) -> Bool {
  side = side_of(terrain, found, top)
  above = left_of(terrain.map, top)
  if not (above <= index < outlines.size) { return false }

  outline = outlines[index]
  is_beside = above != outside and outlines[above - 1].outer.has(side.opposite())
  is_cycle(terrain, found, outline.outer, index + 1)
    and outline.outer.has(side)
    and outline.parent <= index
    and outline.parent == if is_beside { outlines[above - 1].parent } else { above }
}

spec fn are_placed(terrain: Terrain, found: Borders, outlines: [Outline], tops: [Step]) -> Bool {
  outlines.size <= tops.size
    and every index in 0..outlines.size { is_placed(terrain, found, outlines, index, tops[index]) }
}

// A step is in a ring just when the next one is.
proof fn cycle_has_next_step(
  terrain: Terrain,
  found: Borders,
  ring: [Side],
  region: Int,
  step: Step,
) {
  require is_ready(terrain, found),
    is_cycle(terrain, found, ring, region),
    divides(terrain.map, step)

  claim ring.has(side_of(terrain, found, step))
    == ring.has(side_of(terrain, found, terrain.leads_to(step)))

  side = side_of(terrain, found, step)
  side_of_step(terrain, found, step)
  size = found.list[side.border].steps.size
  if range_list(0, size).first_where(at => step_at(side, found.list, at) == step) is some(at) {
    if at + 1 < size {
      side_is_whole(terrain, found, side, at)
      step_of_side(terrain, found, side, at + 1)
    } else {
      cycle_has_next(terrain, found, ring, region, side)
    }
  }
}

// The step heads for a corner that the cell on its right wins.
proof fn same_across_corner(
  terrain: Terrain,
  found: Borders,
  ring: [Side],
  region: Int,
  step: Step,
) {
  spec beyond = ahead_of(step.left_cell(), step.heading)

  require is_ready(terrain, found), is_cycle(terrain, found, ring, region)
  require terrain.priority.connects(terrain.cells, step.right_cell(), beyond)

  claim winding_of(ring, found.list, step.right_cell()) == winding_of(ring, found.list, beyond)

  borders.walks_turn_at_won_corners(terrain, step)
  next = terrain.leads_to(step)
  cycle_is_closed(terrain, found, ring, region)
  ring_jumps(terrain, found, ring, region, step)
  ring_jumps(terrain, found, ring, region, next)
  cycle_has_next_step(terrain, found, ring, region, step)
  cycle_has_next_step(terrain, found, ring, region, next.reversed())
  side_of_step(terrain, found, step)
  side_of_step(terrain, found, next)
}

proof fn same_if_connected(
  terrain: Terrain,
  found: Borders,
  ring: [Side],
  region: Int,
  a: Cell,
  b: Cell,
) {
  require is_ready(terrain, found), is_cycle(terrain, found, ring, region)
  require terrain.priority.connects(terrain.cells, a, b), a.x < b.x or (a.x == b.x and a.y < b.y)

  claim winding_of(ring, found.list, a) == winding_of(ring, found.list, b)

  prove region_at(terrain.map, a) == region_at(terrain.map, b)

  cycle_is_closed(terrain, found, ring, region)
  if a.x == b.x {
    ring_jumps(terrain, found, ring, region, Step {
      x: Coordinate(b.x),
      y: Coordinate(b.y),
      heading: :east,
    })
  } else if a.y == b.y {
    ring_jumps(terrain, found, ring, region, Step {
      x: Coordinate(b.x),
      y: Coordinate(b.y),
      heading: :south,
    })
  } else if a.y < b.y {
    same_across_corner(terrain, found, ring, region, Step {
      x: Coordinate(b.x),
      y: Coordinate(a.y),
      heading: :south,
    })
  } else {
    same_across_corner(terrain, found, ring, region, Step {
      x: Coordinate(a.x),
      y: Coordinate(a.y),
      heading: :east,
    })
  }
}

proof fn same_in_region(
  terrain: Terrain,
  found: Borders,
  ring: [Side],
  region: Int,
  like: Cell,
  cell: Cell,
) {
  require is_ready(terrain, found),
    is_cycle(terrain, found, ring, region),
    terrain.has_connected_regions()
  require region_at(terrain.map, like) == region_at(terrain.map, cell),
    region_at(terrain.map, cell) != outside

  claim winding_of(ring, found.list, like) == winding_of(ring, found.list, cell)

  // Cells that connect get the same mark, and regions are the finest grouping that keeps those
  // together. So no region has two marks.
  times = winding_of(ring, found.list, like)
  marks = grid.marking(
    terrain.map.width,
    terrain.map.height,
    each => winding_of(ring, found.list, each) == times,
  )

  prove every a: Cell {
    every b: Cell {
      if terrain.priority.connects(terrain.cells, a, b) {
        region_at(marks, a) == region_at(marks, b)
      }
    }
  } by {
    if a.x < b.x or (a.x == b.x and a.y < b.y) {
      same_if_connected(terrain, found, ring, region, a, b)
    } else {
      same_if_connected(terrain, found, ring, region, b, a)
    }
  }
}

// This goes from the cell to its region's first cell, and then up into an earlier region.
proof fn outer_surrounds(
  terrain: Terrain,
  found: Borders,
  outlines: [Outline],
  tops: [Step],
  index: Int,
  cell: Cell,
) {
  spec region = region_at(terrain.map, cell)

  require is_ready(terrain, found), terrain.has_connected_regions(), are_tops(tops, terrain.map)
  require are_placed(terrain, found, outlines, tops), 0 <= index < outlines.size
  require 0 < region <= outlines.size or cell.y < 0
  decreases region

  spec ring = outlines[index].outer
  claim winding_of(ring, found.list, cell) == Int(is_within(outlines, region, index + 1))

  if cell.y < 0 {
    ring_is_zero_above(ring, found.list, cell)
  } else {
    top = tops[region - 1]
    side = side_of(terrain, found, top)
    above = left_of(terrain.map, top)
    prove is_placed(terrain, found, outlines, region - 1, top)
    same_in_region(terrain, found, ring, index + 1, top.right_cell(), cell)
    outer_surrounds(terrain, found, outlines, tops, index, top.left_cell())
    cycle_is_closed(terrain, found, ring, index + 1)
    side_of_step(terrain, found, top)
    ring_jumps(terrain, found, ring, index + 1, top)

    // Crossing the top edge enters the ring if it's this region's.
    prove ring.has(side) == (region == index + 1)

    // It leaves the ring only if that belongs to the region above.
    prove if ring.has(side.opposite()) { above == index + 1 }

    // So the winding is that of the cell above, changed by those two crossings.
    prove winding_of(ring, found.list, cell)
      == Int(is_within(outlines, above, index + 1))
        + Int(region == index + 1)
        - Int(ring.has(side.opposite()))
  }
}

proof fn tree_is_right(terrain: Terrain, found: Borders, outlines: [Outline], tops: [Step]) {
  require is_ready(terrain, found), terrain.has_connected_regions(), are_tops(tops, terrain.map)
  require are_placed(terrain, found, outlines, tops), is_numbered(terrain.map, outlines.size)

  claim is_nested(outlines, found.list, terrain.map)

  prove every index, outline in outlines {
    every cell: Cell {
      if region_at(terrain.map, cell) != outside {
        winding_of(outline.outer, found.list, cell)
          == Int(is_within(outlines, region_at(terrain.map, cell), index + 1))
      }
    }
  } by {
    outer_surrounds(terrain, found, outlines, tops, index, cell)
  }
}
