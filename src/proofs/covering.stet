// Why the rings of outlines that fill, traced or edited, show the grid that they fill to. A
// region's rings go around nothing at the grid's right edge, and going left from there, that
// changes just where the region does.
import ../borders { Border, describes, divides, left_of, right_of, times_stored }
import ../corners { is_unbroken, times_along }
import ../filling
import ../grid { Cell, Coordinate }
import ../reading { RingedShapes }
import ../regions { RegionId, RegionMap, outside, region_at }
import ../rings { Ring, Side, times_in, winding_of }
import ../steps { Step }
import ../winding

// How many times a region's rings go around the cell. `polygons.of_ring` claims that a ring's
// polygon goes around it as often as the ring does.
spec fn coats(ringed: RingedShapes, region: RegionId, cell: Cell) -> Int {
  times_around(ringed.rings.get(region) else [], ringed.shapes.borders, cell)
}

// The owner's rings go once around the cell, and no other region's go around it at all.
spec fn is_covered_by(ringed: RingedShapes, cell: Cell, owner: RegionId) -> Bool {
  every region: RegionId {
    if region != outside { coats(ringed, region, cell) == Int(region == owner) }
  }
}

pub proof fn each_cell_is_covered_once(ringed: RingedShapes, cell: Cell) {
  claim if filling.fill(ringed.shapes) returns cells {
    if cells.has(cell) {
      any owner: RegionId {
        is_covered_by(ringed, cell, owner) and ringed.shapes.labels.get(owner) == cells.get(cell)
      }
    }
  }

  prove every map: RegionMap {
    if describes(ringed.shapes.borders, map) and map.has(cell) {
      is_covered_by(ringed, cell, region_at(map, cell))
    }
  } by {
    prove every region: RegionId {
      if region != outside {
        coats(ringed, region, cell) == Int(region == region_at(map, cell))
      }
    } by {
      rings_enclose(ringed, map, region, cell)
    }
  }
}

spec fn times_around(own: [Ring], list: [Border], cell: Cell) -> Int {
  own.sum(ring => winding_of(ring, list, cell))
}

proof fn rings_enclose(ringed: RingedShapes, map: RegionMap, region: RegionId, cell: Cell) {
  require describes(ringed.shapes.borders, map), region != outside
  require 0 <= cell.x <= map.width, 0 <= cell.y < map.height
  decreases map.width - cell.x

  spec list = ringed.shapes.borders
  spec own = ringed.rings.get(region) else []
  claim times_around(own, list, cell) == Int(region_at(map, cell) == region)

  if cell.x == map.width {
    prove every side: Side { side.winding(list, cell) == 0 }
  } else {
    down = Step { x: Coordinate(cell.x + 1), y: Coordinate(cell.y), heading: :south }
    rings_enclose(ringed, map, region, down.left_cell())
    along = side_with(list, down)
    has_step(list, map, down)
    prove every side: Side {
      side.winding(list, cell) - side.winding(list, down.left_cell()) == net_count([side], along)
    } by {
      side_jumps(list, map, side, down)
    }

    rings_jump(own, list, along, cell, down.left_cell())
  }
}

// The side that takes this step, or none if no border is there.
spec fn side_with(list: [Border], step: Step) -> Side? {
  index = try list.find_where(border => times_along(border.steps, step.edge()) > 0)
  Side { border: try Size.of(index), is_reversed: not list[index].steps.has(step) }
}

spec fn net_count(sides: [Side], along: Side?) -> Int {
  if along is some(side) { sides.count_of(side) - sides.count_of(side.opposite()) } else { 0 }
}

proof fn has_step(list: [Border], map: RegionMap, step: Step) {
  require describes(list, map), list.size <= Size.max_items(), step.heading is :south
  claim if side_with(list, step) is some(side) {
    side.is_of(list, right_of(map, step)) and side.opposite().region(list) == left_of(map, step)
  } else {
    not divides(map, step)
  }

  prove times_stored(list, step.edge()) == Int(divides(map, step))
}

proof fn side_jumps(list: [Border], map: RegionMap, side: Side, down: Step) {
  require describes(list, map), list.size <= Size.max_items(), down.heading is :south
  require every border in list { is_unbroken(border.steps) }
  claim side.winding(list, down.right_cell()) - side.winding(list, down.left_cell())
    == net_count([side], side_with(list, down))

  unfold side.winding(list, down.right_cell())
  unfold side.winding(list, down.left_cell())
  prove times_stored(list, down.edge()) <= 1
  if side.is_in(list) {
    path = list[side.border].steps
    winding.path_jumps(path, down)
    prove times_along(path, down.edge()) == path.count_of(down) + path.count_of(down.reversed())
    sum_without(list, side.border, border => times_along(border.steps, down.edge()))
  }
}

proof fn rings_jump(own: [Ring], list: [Border], along: Side?, cell: Cell, next: Cell) {
  require every side: Side {
    side.winding(list, cell) - side.winding(list, next) == net_count([side], along)
  }

  decreases own.size

  claim times_around(own, list, cell) - times_around(own, list, next)
    == if along is some(side) { times_in(own, side) - times_in(own, side.opposite()) } else { 0 }

  if own.last() is some(ring) {
    prove winding_of(ring, list, cell) - winding_of(ring, list, next) == net_count(ring, along)
    rings_jump(own[..own.size - 1], list, along, cell, next)
  }
}
