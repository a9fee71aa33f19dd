// A path is kept as steps, but a user sees and edits just its corners. This turns each into the
// other.
import ./grid { Coordinate }
import ./steps { Edge, Heading, Point, Step }

pub type Error = slanted(from: Point, to: Point) | repeated(Step)

pub spec fn is_unbroken(path: [Step]) -> Bool {
  path.size > 0 and every at in 1..path.size { path[at].start() == path[at - 1].end() }
}

pub spec fn distance(from: Point, to: Point) -> Int {
  (to.x - from.x).abs() + (to.y - from.y).abs()
}

// The path is the straight line between two points.
pub spec fn runs_straight(path: [Step], from: Point, to: Point) -> Bool {
  (from.x == to.x or from.y == to.y)
    and path.size == distance(from, to)
    and every at, step in path {
      match step.heading {
        :east => from.x < to.x and step.x == from.x + at and step.y == from.y
        :west => from.x > to.x and step.x == from.x - at - 1 and step.y == from.y
        :south => from.y < to.y and step.y == from.y + at and step.x == from.x
        :north => from.y > to.y and step.y == from.y - at - 1 and step.x == from.x
      }
    }
}

// The path goes straight from each point to the next, and nowhere else.
pub spec fn joins(path: [Step], points: [Point]) -> Bool {
  if points.size <= 1 { return path.size == 0 }

  (from, to) = (points[points.size - 2], points[points.size - 1])
  turn = path.size - distance(from, to)
  turn >= 0
    and runs_straight(path[turn..], from, to)
    and joins(path[..turn], points[..points.size - 1])
}

pub spec fn has_no_slant(points: [Point]) -> Bool {
  every at in 1..points.size {
    points[at - 1].x == points[at].x or points[at - 1].y == points[at].y
  }
}

pub spec fn fits(point: Point, width: Int, height: Int) -> Bool {
  0 <= point.x <= width and 0 <= point.y <= height
}

// Returns the path's two ends, and each point between them where it turns.
pub fn of_path(path: [Step]) -> List<Point> {
  claim if is_unbroken(path) { joins(path, result) and has_no_slant(result) }
  claim if path.size > 0 {
    result.size >= 2
      and result[0] == path[0].start()
      and result[result.size - 1] == path[path.size - 1].end()
  }

  claim every point in result {
    any step in path { point == step.start() or point == step.end() }
  }

  var points = List<Point>()
  spec var turn = 0
  for at, step in path {
    invariant if at > 0 and is_unbroken(path) {
      0 <= turn < at
        and joins(path[..turn], points)
        and has_no_slant(points)
        and runs_straight(path[turn..at], points[points.size - 1], path[at - 1].end())
    }

    if at == 0 or step.heading != path[at - 1].heading {
      points.push(step.start())
      spec turn = at
    }
  }

  if path.last() is some(last) { points.push(last.end()) }
  points
}

pub spec fn times_along(path: [Step], edge: Edge) -> Int { path.count(step => step.edge() == edge) }

// The path has no edge twice, and none that's been drawn.
pub spec fn is_new(path: [Step], drawn: Set<Edge>) -> Bool {
  every edge: Edge { Int(drawn.has(edge)) + times_along(path, edge) <= 1 }
}

// Returns the steps that lead from each point to the next, and adds their edges to `drawn`. It
// stops at the first line that repeats an edge, or a few points could make far more steps than a
// grid has.
pub fn to_path(points: [Point], edit drawn: Set<Edge>) -> List<Step> {
  proved require every point in points {
    fits(point, Coordinate.max_value(), Coordinate.max_value())
  }

  claim never panics
  claim terminates
  claim if succeeds { has_no_slant(points) }
  claim if succeeds {
    every edge: Edge {
      Int(drawn.has(edge)) == Int((old drawn).has(edge)) + times_along(result, edge)
    }
  }

  claim if succeeds {
    joins(result, points) and (result.is_empty() or is_unbroken(result))
  }

  claim every other: List<Step> {
    if joins(other, points) and has_no_slant(points) and is_new(other, old drawn) {
      succeeds and result == other
    }
  }

  var path = List<Step>()
  for at, to in points {
    // The path leads through the points so far, and has reached the last of them.
    invariant joins(path, points[..at]) and has_no_slant(points[..at])
    invariant path.is_empty()
      or (at > 0 and is_unbroken(path) and path[path.size - 1].end() == points[at - 1])
    invariant every edge: Edge {
      Int(drawn.has(edge)) == Int((old drawn).has(edge)) + times_along(path, edge)
    }

    if at == 0 { continue }
    turn = path.size
    add_line(edit path, points[at - 1], to)
    prove every other: List<Step> {
      if joins(other, points) { path.is_prefix_of(other) }
    } by {
      starts_the_same(path, other, points, at + 1)
    }

    draw(path[turn..], edit drawn)
  }

  path
}

fn draw(line: [Step], edit drawn: Set<Edge>) {
  claim succeeds == is_new(line, old drawn)
  claim if succeeds {
    every edge: Edge {
      Int(drawn.has(edge)) == Int((old drawn).has(edge)) + times_along(line, edge)
    }
  }

  for at, step in line {
    invariant every edge: Edge {
      Int(drawn.has(edge)) == Int((old drawn).has(edge)) + times_along(line[..at], edge)
    }

    if not drawn.add(step.edge()) { fail Error.repeated(step) }
  }
}

// The path through the first few points is the start of the path through them all.
proof fn starts_the_same(start: [Step], whole: [Step], points: [Point], count: Int) {
  require 0 <= count <= points.size, joins(start, points[..count]), joins(whole, points)
  decreases points.size

  claim start.is_prefix_of(whole) and if count == points.size { start == whole }

  if points.size > 1 {
    last = points.size - 1
    length = distance(points[last - 1], points[last])
    kept = if count == points.size { start.size - length } else { start.size }
    starts_the_same(start[..kept], whole[..whole.size - length], points[..last], min(count, last))
  }
}

fn add_line(edit path: List<Step>, from: Point, to: Point) {
  proved require fits(from, Coordinate.max_value(), Coordinate.max_value())
  proved require fits(to, Coordinate.max_value(), Coordinate.max_value())
  claim never panics
  claim terminates
  claim succeeds == (from.x == to.x or from.y == to.y)
  claim (old path).is_prefix_of(path)
  claim if succeeds { runs_straight(path[old path.size..], from, to) }

  heading = heading_between(from, to) else fail Error.slanted(from, to)
  var reached = from
  while reached != to {
    invariant distance(from, reached) + distance(reached, to) == distance(from, to)
    decreases distance(reached, to)

    step = Step.leaving(reached, heading) else panic("both ends are on the grid")
    path.push(step)
    reached = step.end()
  }
}

fn heading_between(from: Point, to: Point) -> Heading? {
  if from.y == to.y {
    return if from.x < to.x { :east } else { :west }
  }

  if from.x == to.x {
    return if from.y < to.y { :south } else { :north }
  }

  none
}

// The corners of a path on a grid lead back to the very same steps. This is a function only
// because a lemma can't edit `drawn`.
pub fn round_trip(path: List<Step>, width: Coordinate, height: Coordinate) -> Bool {
  proved require is_unbroken(path), every edge: Edge { times_along(path, edge) <= 1 }
  proved require every step in path {
    fits(step.start(), width, height) and fits(step.end(), width, height)
  }

  claim succeeds and result

  var drawn = Set<Edge>()
  to_path(of_path(path), edit drawn) == path
}
