// Moving along the grid's lines, one cell edge at a time. Left and right are a walker's, as the
// grid is seen on screen: someone who heads east has the row above on their left.
import ./grid { Cell, Coordinate }

pub table Heading | dx: Int | dy: Int {
  east            | 1       | 0
  south           | 0       | 1
  west            | -1      | 0
  north           | 0       | -1
}

pub table turn_right(heading: Heading) -> Heading {
  :east  => :south
  :south => :west
  :west  => :north
  :north => :east
}

pub fn turn_around(heading: Heading) -> Heading { turn_right(turn_right(heading)) }
pub fn turn_left(heading: Heading) -> Heading { turn_right(turn_around(heading)) }

// Where two grid lines cross.
pub data Point { x: Int, y: Int }

pub Point is Shown {
  fn text(self) -> Text { "{@x},{@y}" }
}

// The top or the left side of the cell at x,y.
pub data Edge { x: Coordinate, y: Coordinate, is_vertical: Bool }

// An edge with a direction. x and y are the edge's, so they're its top or left end whichever way
// the step goes.
pub data Step { x: Coordinate, y: Coordinate, heading: Heading }

pub fn Edge.forward(self) -> Step {
  Step { x: @x, y: @y, heading: if @is_vertical { :south } else { :east } }
}

// Returns none if the step would leave the range of coordinates.
pub fn Step.leaving(point: Point, heading: Heading) -> Step? {
  x = try Coordinate.of(point.x + min(heading.dx, 0))
  y = try Coordinate.of(point.y + min(heading.dy, 0))
  Step { x, y, heading }
}

pub fn Step.edge(self) -> Edge {
  Edge { x: @x, y: @y, is_vertical: @heading is :south | :north }
}

pub fn Step.reversed(self) -> Step { Step { ..self, heading: turn_around(@heading) } }

pub fn Step.start(self) -> Point {
  Point { x: Int(@x) - min(@heading.dx, 0), y: Int(@y) - min(@heading.dy, 0) }
}

pub fn Step.end(self) -> Point { @reversed().start() }

pub fn edge_name(step: Step) -> Text { "the edge from {step.start()} to {step.end()}" }

pub fn Step.right_cell(self) -> Cell {
  match @heading {
    :east | :north => Cell { x: @x, y: @y }
    :south => Cell { x: Int(@x) - 1, y: @y }
    :west => Cell { x: @x, y: Int(@y) - 1 }
  }
}

pub fn Step.left_cell(self) -> Cell { @reversed().right_cell() }

// The claims about borders rest on these helpers. A step is one cell long, and the centers of its
// two cells are half a cell to the left and to the right of its middle.
pub proof fn cells_are_beside(step: Step) {
  spec from = step.start()
  spec to = step.end()
  claim (to.x - from.x).abs() + (to.y - from.y).abs() == 1
  claim 2 * step.right_cell().x + 1 == from.x + to.x - (to.y - from.y)
  claim 2 * step.right_cell().y + 1 == from.y + to.y + (to.x - from.x)
  claim 2 * step.left_cell().x + 1 == from.x + to.x + (to.y - from.y)
  claim 2 * step.left_cell().y + 1 == from.y + to.y - (to.x - from.x)
}

// Two steps have the same edge just when they join the same two points.
pub proof fn edges_are_distinct(a: Step, b: Step) {
  spec is_same_way = a.start() == b.start() and a.end() == b.end()
  spec is_other_way = a.start() == b.end() and a.end() == b.start()
  claim (a.edge() == b.edge()) == (is_same_way or is_other_way)
}

pub fn ahead_of(cell: Cell, heading: Heading) -> Cell {
  Cell { x: cell.x + heading.dx, y: cell.y + heading.dy }
}

test "four right turns go around the cell on the right" {
  var point = Point { x: 3, y: 5 }, heading = Heading.east
  for _ in 0..4 {
    step = Step.leaving(point, heading) else panic("it's in range")
    expect step.start() == point and step.right_cell() == Cell { x: 3, y: 5 }
    expect step.left_cell() == ahead_of(step.right_cell(), turn_left(heading))
    expect step.edge() == step.reversed().edge()
    (point, heading) = (step.end(), turn_right(heading))
  }

  expect point == Point { x: 3, y: 5 }
}
