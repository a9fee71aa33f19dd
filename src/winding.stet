// How many times a path goes around a cell. Only claims use this.
import ./corners { is_unbroken, joins, runs_straight }
import ./grid { Cell }
import ./steps { Point, Step }

// Looking east from the cell's center, this is 1 for a step that crosses going south, and -1 for
// one that crosses going north.
spec fn crossing(step: Step, cell: Cell) -> Int {
  if step.y == cell.y and step.x > cell.x { step.heading.dy } else { 0 }
}

// Summed over the paths of a closed ring, this is how often it goes clockwise around the cell.
pub spec fn of_path(path: [Step], cell: Cell) -> Int { path.sum(step => crossing(step, cell)) }

// What a path's end adds to the difference between the two cells beside `across`. Around a closed
// ring, the ends cancel.
pub spec fn end_term(point: Point, across: Step) -> Int {
  if point.y == across.y and point.x > across.x { -across.heading.dx } else { 0 }
}

proof fn step_jumps(step: Step, across: Step) {
  claim crossing(step, across.right_cell()) - crossing(step, across.left_cell())
    == Int(step == across)
      - Int(step == across.reversed())
      + end_term(step.end(), across)
      - end_term(step.start(), across)
}

// Apart from its ends, a path's count differs between two neighbors only if it runs between them.
pub proof fn path_jumps(path: [Step], across: Step) {
  require is_unbroken(path)
  decreases path.size

  claim of_path(path, across.right_cell()) - of_path(path, across.left_cell())
    == path.count_of(across)
      - path.count_of(across.reversed())
      + end_term(path[path.size - 1].end(), across)
      - end_term(path[0].start(), across)

  step_jumps(path[path.size - 1], across)
  if path.size > 1 { path_jumps(path[..path.size - 1], across) }
}

// The same count for a straight line, and then for the lines from each point to the next.
spec fn of_line(from: Point, to: Point, cell: Cell) -> Int {
  if from.x > cell.x { Int(from.y <= cell.y) - Int(to.y <= cell.y) } else { 0 }
}

pub spec fn of_points(points: [Point], cell: Cell) -> Int {
  if points.size <= 1 { return 0 }

  last = points.size - 1
  of_points(points[..last], cell) + of_line(points[last - 1], points[last], cell)
}

proof fn line_agrees(path: [Step], from: Point, to: Point, cell: Cell) {
  require runs_straight(path, from, to)
  decreases path.size

  claim of_path(path, cell) == of_line(from, to, cell)

  if path.last() is some(last) { line_agrees(path[..path.size - 1], from, last.start(), cell) }
}

// A path's corners go around the same cells as its steps.
pub proof fn corners_agree(path: [Step], points: [Point], cell: Cell) {
  require joins(path, points)
  decreases points.size

  claim of_points(points, cell) == of_path(path, cell)

  if points.size > 1 {
    (from, to) = (points[points.size - 2], points[points.size - 1])
    turn = path.size - corners.distance(from, to)
    line_agrees(path[turn..], from, to, cell)
    corners_agree(path[..turn], points[..points.size - 1], cell)
  }
}

pub proof fn reversing_negates(path: [Step], cell: Cell) {
  claim of_path(path.reversed().map(step => step.reversed()), cell) == -of_path(path, cell)
}
