fn points_at(pairs: [(Int, Int)]) -> List<Point> { pairs.map(((x, y)) => Point { x, y }) }

test "only the ends and the turns of a path are corners" {
  path = to_path(points_at([(0, 0), (1, 0), (1, 0), (3, 0), (3, 2), (3, 1)]))
  expect path.map(step => step.heading) == [:east, :east, :east, :south, :south, :north]
  expect of_path(path) == points_at([(0, 0), (3, 0), (3, 2), (3, 1)])
}

test "a path can reach the last coordinate" {
  last = Int(Coordinate.max_value())
  points = points_at([(last - 1, last - 1), (last, last - 1), (last, last), (last - 1, last)])
  expect of_path(to_path(points)) == points
}

test "the first slanted line is the one that's refused" {
  points = points_at([(0, 0), (1, 0), (2, 1), (3, 2)])
  expect to_path(points) fails Slanted { from: Point { x: 1, y: 0 }, to: Point { x: 2, y: 1 } }
}
