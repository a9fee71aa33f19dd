// Joins the borders of a ring into one polygon, which no longer shows where they met.
import ./borders { Border }
import ./corners
import ./rings { Side }
import ./steps { Point, Step }

// Returns each point where the ring turns. The list starts and ends at the leftmost of its topmost
// points, where any ring has to turn.
pub fn of_ring(ring: [Side], list: [Border]) -> List<Point> {
  proved require ring.size > 0, every side in ring { side.is_in(list) }
  claim never panics
  claim terminates

  var path = steps_around(ring, list)
  first = path.find_min_by(step => (step.start().y, step.start().x)) else panic("a ring has a step")
  path.rotate_left(first)
  corners.of_path(path)
}

fn steps_around(ring: [Side], list: [Border]) -> List<Step> {
  proved require every side in ring { side.is_in(list) }
  claim never panics
  claim terminates
  claim result.size >= ring.size

  var path = List<Step>()
  for side in ring {
    forward = list[side.border].steps
    if side.is_reversed {
      for step in reverse forward { path.push(step.reversed()) }
    } else {
      path.extend(forward)
    }
  }

  path
}
