fn points_at(pairs: [(Int, Int)]) -> List<Point> { pairs.map(((x, y)) => Point { x, y }) }

fn path_through(points: [Point]) -> List<Step> {
  var drawn = Set<Edge>()
  to_path(points, edit drawn)
}

test "only the ends and the turns of a path are corners" {
  path = path_through(points_at([(0, 0), (1, 0), (1, 0), (3, 0), (3, 2)]))
    + path_through(points_at([(3, 2), (3, 1)]))
  expect path.map(step => step.heading) == [:east, :east, :east, :south, :south, :north]
  expect of_path(path) == points_at([(0, 0), (3, 0), (3, 2), (3, 1)])
}

test "a path can reach the last coordinate" {
  last = Int(Coordinate.max_value())
  points = points_at([(last - 1, last - 1), (last, last - 1), (last, last), (last - 1, last)])
  expect of_path(path_through(points)) == points
}

test "the first slanted line is the one that's refused" {
  points = points_at([(0, 0), (1, 0), (2, 1), (3, 2)])
  expect path_through(points) fails Error.slanted(Point { x: 1, y: 0 }, Point { x: 2, y: 1 })
}
