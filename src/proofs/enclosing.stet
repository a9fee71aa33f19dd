// Why a region's rings go around just its cells. A ring's winding number is 0 above the grid, and
// changes from one cell to the next only where the ring runs between them.
part of rings

spec fn end_term(point: Point?, across: Step) -> Int {
  if point is some(place) { winding.end_term(place, across) } else { 0 }
}

// 1 if the ring has this step, -1 if it has the reverse, and else 0.
spec fn net_count(terrain: Terrain, found: Borders, sides: [Side], step: Step) -> Int {
  if not divides(terrain.map, step) { return 0 }

  side = side_of(terrain, found, step)
  sides.count_of(side) - sides.count_of(side.opposite())
}

proof fn border_has_step(terrain: Terrain, found: Borders, border: Size, step: Step) {
  require is_ready(terrain, found), border < found.list.size

  spec path = found.list[border].steps
  spec side = Side { border, is_reversed: false }
  claim is_unbroken(path)
  claim path.count_of(step)
    == Int(divides(terrain.map, step) and side_of(terrain, found, step) == side)

  prove path.count(taken => taken.edge() == step.edge())
    <= borders.times_stored(found.list, step.edge())
  if path.find(step) is some(at) { step_of_side(terrain, found, side, at) }
  if divides(terrain.map, step) { side_of_step(terrain, found, step) }
}

proof fn side_jumps(terrain: Terrain, found: Borders, side: Side, step: Step) {
  require is_ready(terrain, found), side.is_in(found.list)

  spec list = found.list
  claim side.winding(list, step.right_cell()) - side.winding(list, step.left_cell())
    == net_count(terrain, found, [side], step)
      + end_term(side.end(list), step)
      - end_term(side.start(list), step)

  border_has_step(terrain, found, side.border, step)
  border_has_step(terrain, found, side.border, step.reversed())
  winding.path_jumps(list[side.border].steps, step)
  if divides(terrain.map, step) { side_of_step(terrain, found, step) }
  unfold side.winding(list, step.right_cell())
  unfold side.winding(list, step.left_cell())
}

proof fn chain_jumps(terrain: Terrain, found: Borders, sides: [Side], step: Step) {
  require is_ready(terrain, found), is_chain(sides, found.list)
  require every side in sides { side.is_in(found.list) }
  decreases sides.size

  spec list = found.list
  claim winding_of(sides, list, step.right_cell()) - winding_of(sides, list, step.left_cell())
    == net_count(terrain, found, sides, step)
      + end_term(sides[sides.size - 1].end(list), step)
      - end_term(sides[0].start(list), step)

  (rest, last) = (sides[..sides.size - 1], sides[sides.size - 1])
  side_jumps(terrain, found, last, step)
  if sides.size > 1 { chain_jumps(terrain, found, rest, step) }
}

proof fn ring_jumps(terrain: Terrain, found: Borders, ring: [Side], region: Int, step: Step) {
  require is_ready(terrain, found), is_ring_of(ring, found.list, region)

  claim winding_of(ring, found.list, step.right_cell())
      - winding_of(ring, found.list, step.left_cell())
    == net_count(terrain, found, ring, step)

  chain_jumps(terrain, found, ring, step)
}

proof fn holes_jump(terrain: Terrain, found: Borders, holes: [Ring], region: Int, step: Step) {
  require is_ready(terrain, found), every hole in holes { is_ring_of(hole, found.list, region) }
  decreases holes.size

  spec side = side_of(terrain, found, step)
  claim holes.sum(hole => winding_of(hole, found.list, step.right_cell()))
      - holes.sum(hole => winding_of(hole, found.list, step.left_cell()))
    == if divides(terrain.map, step) {
      holes.sum(hole => hole.count_of(side)) - holes.sum(hole => hole.count_of(side.opposite()))
    } else {
      0
    }

  if holes.size > 0 {
    ring_jumps(terrain, found, holes[holes.size - 1], region, step)
    holes_jump(terrain, found, holes[..holes.size - 1], region, step)
  }
}

proof fn ring_is_zero_above(ring: [Side], list: [Border], cell: Cell) {
  require cell.y < 0
  claim winding_of(ring, list, cell) == 0
}

// This goes down the cell's column from above the grid.
proof fn outline_encloses(
  terrain: Terrain,
  found: Borders,
  outline: Outline,
  region: Int,
  cell: Cell,
) {
  require is_ready(terrain, found), outline.is_complete(found.list, region), region > 0
  require 0 <= cell.x < terrain.map.width, -1 <= cell.y < terrain.map.height
  decreases cell.y + 1

  claim outline.winding(found.list, cell) == Int(region_at(terrain.map, cell) == region)

  if cell.y < 0 {
    ring_is_zero_above(outline.outer, found.list, cell)
  } else {
    top = Step { x: Coordinate(cell.x), y: Coordinate(cell.y), heading: :east }
    outline_encloses(terrain, found, outline, region, top.left_cell())
    outline_jumps(terrain, found, outline, region, top)
  }
}

proof fn outline_jumps(
  terrain: Terrain,
  found: Borders,
  outline: Outline,
  region: Int,
  step: Step,
) {
  require is_ready(terrain, found), outline.is_complete(found.list, region)

  claim outline.winding(found.list, step.right_cell())
      - outline.winding(found.list, step.left_cell())
    == Int(right_of(terrain.map, step) == region) - Int(left_of(terrain.map, step) == region)

  ring_jumps(terrain, found, outline.outer, region, step)
  holes_jump(terrain, found, outline.holes, region, step)
  if divides(terrain.map, step) {
    side = side_of(terrain, found, step)
    side_of_step(terrain, found, step)

    // The rings run along the step if the region is on its right, and against it if on its left.
    prove outline.times_used(side) == Int(right_of(terrain.map, step) == region)
    prove outline.times_used(side.opposite()) == Int(left_of(terrain.map, step) == region)
  }
}

proof fn encloses_its_cells(terrain: Terrain, found: Borders, outline: Outline, region: Int) {
  require is_ready(terrain, found), outline.is_complete(found.list, region), region > 0

  claim outline.encloses(found.list, terrain.map, region)

  prove every cell: Cell {
    if terrain.map.has(cell) {
      outline.winding(found.list, cell) == Int(region_at(terrain.map, cell) == region)
    }
  } by {
    outline_encloses(terrain, found, outline, region, cell)
  }
}
