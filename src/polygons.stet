// Joins the borders of a ring into one polygon, which no longer shows where they met.
import ./borders { Border }
import ./corners { is_unbroken }
import ./grid { Cell }
import ./rings { Side, is_closed, winding_of }
import ./steps { Point, Step }
import ./winding

// Each side's border is in the list, and has no breaks.
pub spec fn are_unbroken(sides: [Side], list: [Border]) -> Bool {
  every side in sides { side.is_in(list) and is_unbroken(list[side.border].steps) }
}

// Returns each point where the ring turns. The list starts and ends at the leftmost of its topmost
// points, where any ring has to turn.
pub fn of_ring(ring: [Side], list: [Border]) -> List<Point> {
  proved require is_closed(ring, list), are_unbroken(ring, list)
  claim never panics
  claim terminates
  claim result.size >= 2 and result[0] == result[result.size - 1] and corners.has_no_slant(result)
  claim every point in result { (result[0].y, result[0].x) <= (point.y, point.x) }
  claim every cell: Cell {
    winding.of_points(result, cell) == winding_of(ring, list, cell)
  }

  var path = steps_around(ring, list)
  first = path.find_min_by(step => (step.start().y, step.start().x)) else panic("a ring has a step")
  path.rotate_left(first)
  prove is_loop(path)
  points = corners.of_path(path)
  prove every cell: Cell {
    winding.of_points(points, cell) == winding.of_path(path, cell)
  } by {
    winding.corners_agree(path, points, cell)
  }

  points
}

spec fn is_loop(path: [Step]) -> Bool {
  is_unbroken(path) and path[0].start() == path[path.size - 1].end()
}

fn steps_around(ring: [Side], list: [Border]) -> List<Step> {
  proved require is_closed(ring, list), are_unbroken(ring, list)
  claim never panics
  claim terminates
  claim is_loop(result)
  claim every cell: Cell {
    winding.of_path(result, cell) == winding_of(ring, list, cell)
  }

  var path = List<Step>()
  for at, side in ring {
    invariant if at == 0 { path.is_empty() } else { leads(path, ring[0], ring[at - 1], list) }
    invariant every cell: Cell {
      winding.of_path(path, cell) == winding_of(ring[..at], list, cell)
    }

    path.append(steps_along(side, list))
  }

  path
}

// The path goes from the start of one side to the end of another.
spec fn leads(path: [Step], first: Side, last: Side, list: [Border]) -> Bool {
  is_unbroken(path)
    and first.start(list) == path[0].start()
    and last.end(list) == path[path.size - 1].end()
}

fn steps_along(side: Side, list: [Border]) -> List<Step> {
  proved require side.is_in(list), is_unbroken(list[side.border].steps)
  claim never panics
  claim terminates
  claim leads(result, side, side, list)
  claim every cell: Cell { winding.of_path(result, cell) == side.winding(list, cell) } by {
    winding.reversing_negates(list[side.border].steps, cell)
  }

  forward = list[side.border].steps
  if side.is_reversed { forward.reversed().map(step => step.reversed()) } else { forward }
}
